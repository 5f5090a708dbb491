// A schema as its author writes it, before it's compiled.

import ./value { Value }

// What a value has to look like.
pub type Shape =
  // Any value at all, which is passed on as it is.
  | anything
  | null
  | bool
  // A `Value.int`. A float is rejected, even if it's whole.
  | integer(Range<Int>)
  // An integer or a finite float.
  | number(Range<F64>)
  // Text whose length, in Unicode code points, is in the range.
  | text(Range<Size>)
  // One of these values.
  | one_of(List<Value>)
  | list(item: Shape, length: Range<Size>)
  | record(RecordShape)
  // Any of these alternatives.
  | either(List<Shape>)
  // The shape that's defined under this name. That's how a shape can contain itself.
  | named(Text)

// Both ends are included, and either can be left open.
pub data Range<T> { min: T? = none, max: T? = none }

pub data RecordShape {
  fields: List<Field>,
  unknown_fields: UnknownFields = :reject,
  comparisons: List<Comparison> = [],
  needs: List<Need> = [],
}

pub data Field { name: Text, shape: Shape, presence: Presence = :required }

// What happens if a field is left out. A field that's null hasn't been left out.
pub type Presence =
  | required
  | optional
  // The field gets this value, cleaned up as if it had been sent.
  | default(Value)

// What happens to a field that the schema doesn't name.
pub type UnknownFields = reject | drop | keep

// A rule between two fields of a record, which are both numbers or both text. Texts are ordered by
// their UTF-8 bytes. It doesn't apply if a field is null, or is left out and has no default.
pub data Comparison { left: Text, relation: Relation, right: Text }

pub table Relation | words: Str {
  less             | "must be less than"
  at_most          | "must be at most"
  equal            | "must equal"
  not_equal        | "must differ from"
  at_least         | "must be at least"
  greater          | "must be greater than"
}

// A record that has `field` must have the field `needs` too, whatever their values. It always has
// a field that has a default.
pub data Need { field: Text, needs: Text }
