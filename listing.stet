// A list of allowed values, after it's compiled. It may be very long and have many users, so what
// they ask of it is worked out once.

import ./value { Kind, Value, digest, is_same, reach_of, same_values_share_a_digest }
import ./value_rules { are_same, is_of_kind }

pub type Listing { pub readonly values: List<Value>, kinds: List<Kind>, index: Index? }
  claim are_kinds_of(@kinds, @values)
  claim if @index is some(index) { is_index_of(index, @values) }

// The positions of the values that have each digest. The digests reach no further than the listed
// values do, so that one of a huge value which was sent is quick too.
type Index { positions: Map<u64, List<Size>>, reach: Int }

// A list that's no longer than this is as quick to search from its start, and gets no index.
const short_size = 8

spec fn are_kinds_of(kinds: [Kind], values: [Value]) -> Bool {
  opaque
  every kind: Kind {
    kinds.has(kind) == any each in values { is_of_kind(each, kind) }
  }
}

spec fn is_index_of(index: Index, values: [Value]) -> Bool {
  opaque
  (every _, alike in index.positions {
    every at in alike { at < values.size }
  })
    and every at, value in values {
      index.positions.get(digest(value, index.reach)) is some(alike) and alike.has(at)
    }
}

pub fn Listing.of(take values: List<Value>) -> Listing {
  claim identical(result.values, old values)

  kinds = Kind.all.filter(kind => values.any(value => value.kind() == kind))
  index = if values.size > short_size { index_of(values) } else { none }
  Listing { values, kinds, index }
}

fn index_of(values: [Value]) -> Index {
  claim is_index_of(result, values)

  reach = values.map(value => reach_of(value)).max() else 0
  var positions = Map<u64, List<Size>>()
  positions.reserve(values.size)
  for at, value in values { positions.get_or_insert(digest(value, reach), []).push(at) }
  Index { positions, reach }
}

pub fn Listing.has(self, value: Value) -> Bool {
  claim result == any each in @values { are_same(each, value) }

  index = @index else return @values.any(each => is_same(each, value))
  prove every each in @values {
    if are_same(each, value) { digest(each, index.reach) == digest(value, index.reach) }
  } by {
    same_values_share_a_digest(each, value, index.reach)
  }

  index.positions.get(digest(value, index.reach)) is some(alike)
    and alike.any(at => is_same(@values[at], value))
}

pub fn Listing.has_kind(self, kind: Kind) -> Bool {
  claim result == any each in @values { is_of_kind(each, kind) }

  @kinds.has(kind)
}
