// What it means for a value to be of a kind, and for two to be in order, or to be the same.
// value.stet's functions are proved to match these, so that a slip in one can't change both sides.

import ./value { Kind, Order, Value }

pub spec fn is_of_kind(value: Value, kind: Kind) -> Bool {
  match kind {
    :null => value is :null
    :bool => value is :bool(_)
    :number => value is :int(_) | :float(_)
    :text => value is :text(_)
    :list => value is :list(_)
    :record => value is :record(_)
  }
}

pub spec fn order_between(left: Value, right: Value) -> Order? {
  opaque
  if is_below(left, right) { return :less }
  if is_below(right, left) { return :greater }

  is_text = left is :text(_) and right is :text(_)
  if is_text or (is_number(left) and is_number(right)) { :same } else { none }
}

spec fn is_below(left: Value, right: Value) -> Bool {
  match (left, right) {
    (:int(a), :int(b)) => a < b
    (:text(a), :text(b)) => a < b
    (:float(a), :float(b)) => a < b
    (:int(a), :float(b)) if is_exact_as_float(a) => F64(a) < b
    (:float(a), :int(b)) if is_exact_as_float(b) => a < F64(b)

    // This restates the code. tests/value_model.tests checks it against the float's bits.
    (:int(a), :float(b)) => if b.to_int() is some(whole) {
      a < whole or (a == whole and F64(a) < b)
    } else {
      b > 0.0
    }
    (:float(a), :int(b)) => if a.to_int() is some(whole) {
      whole < b or (whole == b and a < F64(b))
    } else {
      a < 0.0
    }
    else => false
  }
}

spec fn is_exact_as_float(integer: Int) -> Bool { -(1 << 53) < integer < 1 << 53 }

spec fn is_number(value: Value) -> Bool {
  value is :int(_) or (value is :float(float) and not float.is_nan())
}

pub spec fn are_same(left: Value, right: Value) -> Bool {
  match (left, right) {
    (:null, :null) => true
    (:bool(a), :bool(b)) => a == b
    (:list(a), :list(b)) => a.size == b.size and every at, item in a { are_same(item, b[at]) }
    (:record(a), :record(b)) => a.size == b.size
      and every name, member in a { b.get(name) is some(other) and are_same(member, other) }
    else => order_between(left, right) == :same
  }
}

pub spec fn has_same(values: [Value], value: Value) -> Bool {
  any each in values { identical(each, value) or are_same(each, value) }
}

// How many values this one is made of, counting itself. A search of its parts ends since each has
// fewer.
pub spec fn value_count(value: Value) -> Int {
  claim result >= 1
  claim if value is :list(items) {
    every item in items { value_count(item) < result }
  }

  claim if value is :record(members) {
    every _, member in members { value_count(member) < result }
  }

  match value {
    :list(items) => 1 + items.sum(item => value_count(item))
    :record(members) => 1 + count_in_first(members, members.size)
    else => 1
  }
}

spec fn count_in_first(members: Map<Text, Value>, count: Int) -> Int {
  claim result >= 0
  claim if count <= members.size {
    every at in 0..count { value_count(members.value_at(at)) <= result }
  }

  if count <= 0 or count > members.size { return 0 }
  count_in_first(members, count - 1) + value_count(members.value_at(count - 1))
}
