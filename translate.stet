// Turns shapes into forms, and refuses those that make no sense.

import ./flaw { Flaw, SchemaError }
import ./form { Form }
import ./shape { Range, Shape }

pub fn translate(shape: Shape, place: Str) -> Form {
  if own_flaw(shape) is some(flaw) { fail SchemaError { place, flaw } }

  match shape {
    :anything => :anything
    :null => :null
    :bool => :bool
    :integer(range) => :integer(range)
    :number(range) => :number(range)
    :text(length) => :text(length)
    :one_of(allowed) => :one_of(allowed)
  }
}

fn own_flaw(shape: Shape) -> Flaw? {
  match shape {
    :integer(Range { min: some(min), max: some(max) }) if min > max => :allows_nothing
    :number(range)
      if [range.min, range.max].any(end => end is some(limit) and not limit.is_finite()) =>
        :limit_not_finite
    :number(Range { min: some(min), max: some(max) }) if min > max => :allows_nothing
    :text(Range { min: some(min), max: some(max) }) if min > max => :allows_nothing
    :one_of([]) => :allows_nothing
    else => none
  }
}
