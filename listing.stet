// A list of allowed values, after it's compiled. It may be very long and have many users, so what
// they ask of it is worked out once.

import ./index { Index }
import ./value { Kind, Value, is_same }
import ./value_rules { are_same, is_of_kind }

pub type Listing { pub readonly values: List<Value>, kinds: List<Kind>, index: Index? }
  claim are_kinds_of(@kinds, @values)
  claim if @index is some(index) { index.describes(@values) }

// A list that's no longer than this is as quick to search from its start, and gets no index.
const short_size = 8

spec fn are_kinds_of(kinds: [Kind], values: [Value]) -> Bool {
  opaque
  every kind: Kind {
    kinds.has(kind) == any each in values { is_of_kind(each, kind) }
  }
}

pub fn Listing.of(take values: List<Value>) -> Listing {
  claim identical(result.values, old values)

  var kinds = List<Kind>()
  for at, value in values {
    invariant are_kinds_of(kinds, values[..at])

    kinds.push_unique(value.kind())
  }

  index = if values.size > short_size { Index.of(values) } else { none }
  Listing { values, kinds, index }
}

pub fn Listing.has(self, value: Value) -> Bool {
  claim result == any each in @values { are_same(each, value) }

  index = @index else return @values.any(each => is_same(each, value))
  index.finds(@values, value)
}

pub fn Listing.has_kind(self, kind: Kind) -> Bool {
  claim result == any each in @values { is_of_kind(each, kind) }

  @kinds.has(kind)
}
