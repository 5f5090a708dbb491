// A schema as its author writes it, before it's compiled.

import ./value { Value }

// What a value has to look like.
pub type Shape =
  // Any value at all, which is passed on as it is.
  | anything
  | null
  | bool
  // A `Value.int`. A float is rejected, even if it's whole.
  | integer(Range<Int>)
  // An integer or a finite float.
  | number(Range<F64>)
  // Text whose length, in Unicode code points, is in the range.
  | text(Range<Size>)
  // One of these values.
  | one_of(List<Value>)

// Both ends are included, and either can be left open.
pub data Range<T> { min: T? = none, max: T? = none }
