// What it means for a value to follow a schema as its author wrote it. rules.stet says the same of
// a compiled one, and compiling is proved to keep the meaning.

import ./rules { has_length, is_between, is_in_relation }
import ./shape { Comparison, Need, RecordShape, Shape }
import ./value { Value }
import ./value_rules { are_same, order_between }

pub type Definitions = Map<Text, Shape>

pub spec fn follows(definitions: Definitions, shape: Shape, value: Value) -> Bool {
  any alternative in candidates(definitions, shape) {
    is_alternative(definitions, shape, alternative)
      and follows_alternative(definitions, alternative, value)
  }
}

// A recursion can't range over all shapes, so it ranges over these, which have every alternative.
pub spec fn candidates(definitions: Definitions, shape: Shape) -> [Shape] {
  opaque
  flattened(shape) + definitions.values().flat_map(defined => flattened(defined))
}

pub spec fn flattened(shape: Shape) -> [Shape] {
  if shape is :either(shapes) { shapes.flat_map(each => flattened(each)) } else { [shape] }
}

pub spec data Steps { count: Int }

// The shape leads to this one through any number of names and `either`s, and it's neither of those.
pub spec fn is_alternative(definitions: Definitions, shape: Shape, alternative: Shape) -> Bool {
  opaque
  any steps: Steps { leads_to(definitions, shape, alternative, steps.count) }
}

pub spec fn leads_to(
  definitions: Definitions,
  shape: Shape,
  alternative: Shape,
  steps: Int,
) -> Bool {
  decreases max(steps + 1, 0)

  if steps < 0 { return false }
  match shape {
    :named(name) => definitions.get(name) is some(defined)
      and leads_to(definitions, defined, alternative, steps - 1)
    :either(shapes) => any each in shapes { leads_to(definitions, each, alternative, steps - 1) }
    else => identical(shape, alternative)
  }
}

pub spec fn follows_alternative(definitions: Definitions, shape: Shape, value: Value) -> Bool {
  match (shape, value) {
    (:anything, _) | (:null, :null) | (:bool, :bool(_)) => true
    (:integer(range), :int(number)) => (range.min else number) <= number <= (range.max else number)
    (:number(range), :int(_)) => is_between(range, value)
    (:number(range), :float(number)) => number.is_finite() and is_between(range, value)
    (:text(length), :text(text)) => has_length(length, text.char_count())
    (:one_of(allowed), _) => any each in allowed { are_same(each, value) }
    (:list(item_shape, length), :list(items)) => has_length(length, items.size)
      and every item in items { follows(definitions, item_shape, item) }
    (:record(record), :record(members)) => has_its_fields(record, members)
      and (every comparison in record.comparisons { keeps(comparison, record, members) })
      and (every need in record.needs { meets(need, record, members) })
      and every name, member in members {
        every field in record.fields {
          if field.name == name { follows(definitions, field.shape, member) }
        }
      }
    else => false
  }
}

pub spec fn has_its_fields(record: RecordShape, members: Map<Text, Value>) -> Bool {
  (every field in record.fields {
    if field.presence is :required { members.has(field.name) }
  })
    and if record.unknown_fields == :reject {
      every name, _ in members {
        any field in record.fields { field.name == name }
      }
    }
}

pub spec fn keeps(comparison: Comparison, record: RecordShape, members: Map<Text, Value>) -> Bool {
  left = sent_or_default(record, members, comparison.left) else return true
  right = sent_or_default(record, members, comparison.right) else return true
  if order_between(left, right) is some(order) { is_in_relation(comparison.relation, order) }
}

pub spec fn meets(need: Need, record: RecordShape, members: Map<Text, Value>) -> Bool {
  if sent_or_default(record, members, need.field) is not none {
    sent_or_default(record, members, need.needs) is not none
  }
}

pub spec fn sent_or_default(record: RecordShape, members: Map<Text, Value>, name: Str) -> Value? {
  if members.get(name) is some(member) { return member }
  at = try record.fields.find_where(field => field.name == name)
  if record.fields[at].presence is :default(default) { default } else { none }
}

// Every default that's written in the shape follows its own field's shape.
pub spec fn has_good_defaults(definitions: Definitions, shape: Shape) -> Bool {
  match shape {
    :either(shapes) => every each in shapes { has_good_defaults(definitions, each) }
    :list(item, _) => has_good_defaults(definitions, item)
    :record(record) => every field in record.fields {
      has_good_defaults(definitions, field.shape)
        and if field.presence is :default(default) { follows(definitions, field.shape, default) }
    }
    else => true
  }
}

// That goes for the definitions too, whether or not anything uses them.
pub spec fn has_only_good_defaults(definitions: Definitions, root: Shape) -> Bool {
  has_good_defaults(definitions, root)
    and every _, defined in definitions { has_good_defaults(definitions, defined) }
}
