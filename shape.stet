// A schema as its author writes it, before it's compiled.

import ./value { Value }

// What a value has to look like.
pub type Shape =
  // Any value at all, which is passed on as it is.
  | anything
  | null
  | bool
  // A `Value.int`. A float is rejected, even if it's whole.
  | integer(Range<Int>)
  // An integer or a finite float.
  | number(Range<F64>)
  // Text whose length, in Unicode code points, is in the range.
  | text(Range<Size>)
  // One of these values.
  | one_of(List<Value>)
  | list(item: Shape, length: Range<Size>)
  | record(RecordShape)
  // Any of these alternatives.
  | either(List<Shape>)
  // The shape that's defined under this name. That's how a shape can contain itself.
  | named(Text)

// Both ends are included, and either can be left open.
pub data Range<T> { min: T? = none, max: T? = none }

pub data RecordShape { fields: List<Field>, unknown_fields: UnknownFields = :reject }

pub data Field { name: Text, shape: Shape, presence: Presence = :required }

// What happens if a field is left out. A field that's null hasn't been left out.
pub type Presence =
  | required
  | optional
  // The field gets this value, cleaned up as if it had been sent.
  | default(Value)

// What happens to a field that the schema doesn't name.
pub type UnknownFields = reject | drop | keep
