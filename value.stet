// The data that partners send, once the caller has parsed it.

part proofs/value

import xxh
import ./value_rules { are_same, is_of_kind, order_between }

// A record, or any part of one.
pub type Value =
  | null
  | bool(Bool)
  | int(Int)
  | float(F64)
  | text(Text)
  | list(List<Value>)
  | record(Map<Text, Value>)

// What sort of value something is. Integers and floats are both numbers.
pub table Kind | noun: Str {
  null         | "null"
  bool         | "true or false"
  number       | "a number"
  text         | "text"
  list         | "a list"
  record       | "a record"
}

pub fn Value.kind(self) -> Kind {
  claim is_of_kind(self, result)

  match self {
    :null => :null
    :bool(_) => :bool
    :int(_) | :float(_) => :number
    :text(_) => :text
    :list(_) => :list
    :record(_) => :record
  }
}

// Says whether the value is NaN, or holds one at any depth.
pub fn Value.has_nan(self) -> Bool {
  match self {
    :float(number) => number.is_nan()
    :list(items) => items.any(item => item.has_nan())
    :record(members) => members.any((_, member) => member.has_nan())
    else => false
  }
}

pub type Order = less | same | greater

// Orders two numbers by their exact values, or two texts by their bytes. Any other pair has no
// order, and nor does a NaN.
pub fn compare(left: Value, right: Value) -> Order? {
  claim result == order_between(left, right)

  match (left, right) {
    (:int(a), :int(b)) => order_of(a < b, a > b)
    (:text(a), :text(b)) => order_of(a < b, a > b)
    (:float(a), :float(b)) => if a.is_nan() or b.is_nan() { none } else { order_of(a < b, a > b) }
    (:int(a), :float(b)) => compare_mixed(a, b)
    (:float(a), :int(b)) => (try compare_mixed(b, a)).reversed()
    else => none
  }
}

// Converting the integer to a float would round it above 2^53, so the float is split instead.
fn compare_mixed(integer: Int, float: F64) -> Order? {
  claim result == order_between(:int(integer), :float(float))

  if float.is_nan() { return none }
  whole = float.to_int() else return order_of(float > 0.0, float < 0.0)
  if integer != whole { return order_of(integer < whole, integer > whole) }

  order_of(F64(whole) < float, F64(whole) > float)
}

fn order_of(is_less: Bool, is_greater: Bool) -> Order {
  if is_less { :less } else if is_greater { :greater } else { :same }
}

fn Order.reversed(self) -> Order { order_of(self == :greater, self == :less) }

// Like `==`, except that 1 is the same as 1.0 at any depth, since many senders can't tell those
// apart.
pub fn is_same(left: Value, right: Value) -> Bool {
  claim result == are_same(left, right)
  claim if result { left.kind() == right.kind() }

  match (left, right) {
    (:null, :null) => true
    (:bool(a), :bool(b)) => a == b
    (:list(a), :list(b)) => a.size == b.size and every at, item in a { is_same(item, b[at]) }
    (:record(a), :record(b)) => a.size == b.size
      and a.all((name, member) => b.get(name) is some(other) and is_same(member, other))
    else => compare(left, right) == :same
  }
}

// Values that are the same have the same digest, and others seldom do. It leaves out the parts of
// a list or a record that has more than `reach` of them, where `reach` falls by one at each level.
pub fn digest(value: Value, reach: Int = Int.max_value()) -> u64 {
  match value {
    :bool(truth) => if truth { 1 } else { 2 }
    :int(number) => u64.wrap(number)
    :float(number) => if whole_of(number) is some(whole) { u64.wrap(whole) } else { number.bits() }
    :text(text) => xxh.xxh64(text)
    :list(items) if items.size <= reach => mixed(items.map(item => digest(item, reach - 1)))
    :record(members) if members.size <= reach =>
      mixed(members.keys().sorted().map(name => xxh.xxh64(name, digest(members[name], reach - 1))))
    else => 0
  }
}

// The least reach with which a digest leaves out no part of the value.
pub fn reach_of(value: Value) -> Int {
  reaches: List<Int> = match value {
    :list(items) => items.map(item => reach_of(item))
    :record(members) => members.map((_, member) => reach_of(member))
    else => return 0
  }

  inner = reaches.max() else return 0
  max(reaches.size, inner.checked_add(1) else panic("no value that fits in memory is 2^63 deep"))
}

fn mixed(digests: [u64]) -> u64 {
  var total: u64 = 0
  for each in digests { total = xxh.xxh64(each.le_bytes(), total) }
  total
}

// Returns the integer that a float is the same as, if there is one.
fn whole_of(number: F64) -> Int? {
  if number.to_int() is some(whole) and F64(whole) == number { whole } else { none }
}

// Writes a whole float as the integer that it's the same as. `"{number}"` would round the last
// digits of a large one, and so give another integer.
pub fn float_text(number: F64) -> Text {
  if whole_of(number) is some(whole) { "{whole}" } else { "{number}" }
}
