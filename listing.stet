// A list of allowed values, after it's compiled. It may be very long and have many users, so what
// they ask of it is worked out once.

import ./value { Kind, Value }
import ./value_rules { is_of_kind }

pub type Listing { pub readonly values: List<Value>, kinds: List<Kind> }
  claim are_kinds_of(@kinds, @values)

spec fn are_kinds_of(kinds: [Kind], values: [Value]) -> Bool {
  opaque
  every kind: Kind {
    kinds.has(kind) == any each in values { is_of_kind(each, kind) }
  }
}

pub fn Listing.of(take values: List<Value>) -> Listing {
  claim identical(result.values, old values)

  kinds = Kind.all.filter(kind => values.any(value => value.kind() == kind))
  Listing { values, kinds }
}

pub fn Listing.has_kind(self, kind: Kind) -> Bool {
  claim result == any each in @values { is_of_kind(each, kind) }

  @kinds.has(kind)
}
