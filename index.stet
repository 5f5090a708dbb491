// Groups values by their digests. A schema may list very many values, so a search for one only
// compares it with those in its own group.

import ./value { Value, digest, is_same, reach_of, same_values_share_a_digest }
import ./value_rules { are_same, has_same }

// The positions, in some list, of the values that have each digest.
pub type Index { positions: Map<u64, List<Size>> = Map(), reach: Int = Int.max_value() }

// The digests reach no further than these values do, so that one of a huge value which was sent is
// quick too.
pub fn Index.of(values: [Value]) -> Index {
  claim result.describes(values)

  var index = Index { reach: values.map(value => reach_of(value)).max() else 0 }
  index.positions.reserve(values.size)
  for at, value in values { index.group_for(value).push(at) }
  index
}

fn Index.group_for(edit self, value: Value) -> edit List<Size> {
  @positions.get_or_insert(digest(value, @reach), [])
}

// Says whether the value is the same as one of the `values` that this is an index of.
pub fn Index.finds(self, values: [Value], value: Value) -> Bool {
  proved require @describes(values)
  claim result == any each in values { are_same(each, value) }

  prove every each in values {
    if are_same(each, value) { digest(each, @reach) == digest(value, @reach) }
  } by {
    same_values_share_a_digest(each, value, @reach)
  }

  @positions.get(digest(value, @reach)) is some(group)
    and group.any(at => is_same(values[at], value))
}

pub spec fn Index.describes(self, values: [Value]) -> Bool {
  opaque
  @stays_below(values.size) and every at, value in values {
    @positions.get(digest(value, @reach)) is some(group) and group.has(at)
  }
}

spec fn Index.stays_below(self, size: Int) -> Bool {
  every _, group in @positions {
    every at in group { at < size }
  }
}

// Borrowed values, in the order that they were added, of which no two are the same.
pub type ValueSet { values: List<read Value> = [], index: Index = Index {} }
  claim @index.stays_below(@values.size)

pub fn ValueSet.new() -> ValueSet { ValueSet {} }

// Adds the value unless it's the same as one that's there, and returns its position either way.
pub fn ValueSet.add(edit self, take value: read Value) -> Size {
  edit group = @index.group_for(value)
  if group.first_where(at => is_same(@values[at], value)) is some(at) { return at }

  group.push(@values.size)
  @values.push(value)
  @values.size - 1
}

// Leaves out each value that's the same as an earlier one.
pub fn distinct(values: [Value]) -> List<Value> {
  claim every each in result {
    any value in values { identical(value, each) }
  }

  claim every value in values { has_same(result, value) }

  var kept = ValueSet()
  kept.values.reserve(values.size)
  for value in values { _ = kept.add(value) }
  kept.values.map(value => copy value)
}
