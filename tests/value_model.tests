// A slow model of how values compare. The other models use this one, and not value.stet.

import random { Rng }
import ./samples { pick }
import ../index { distinct }
import ../listing { Listing }
import ../value { Value, compare, is_same }

// Returns a number whose sign is that of `left - right`, or none if the two have no order.
pub fn difference(left: Value, right: Value) -> Int? {
  match (left, right) {
    (:float(x), _) if x.is_nan() => none
    (_, :float(x)) if x.is_nan() => none
    (:int(a), :int(b)) => sign_of(i128(a) - i128(b))
    (:float(a), :float(b)) => if a == b { 0 } else if a < b { -1 } else { 1 }
    (:int(a), :float(b)) => mixed_difference(a, b)
    (:float(a), :int(b)) => -mixed_difference(b, a)
    (:text(a), :text(b)) => {
      for at in 0..min(a.size, b.size) {
        if a[at] != b[at] { return Int(a[at]) - Int(b[at]) }
      }

      a.size - b.size
    }
    else => none
  }
}

// Reads the float's bits as `digits * 2^power`, so nothing is rounded.
fn mixed_difference(integer: Int, float: F64) -> Int {
  exponent = Int((float.bits() >> 52) & 0x7ff)
  magnitude = i128(float.bits() & 0xf_ffff_ffff_ffff) + if exponent == 0 { 0 } else { 1 << 52 }
  digits = if (float.bits() >> 63) == 1 { -magnitude } else { magnitude }

  // Beyond these powers, a float is past every integer, or else between -1 and 1.
  power = (exponent - 1075).clamp(-60, 20)
  sign_of(i128(integer) * i128(1 << max(-power, 0)) - digits * i128(1 << max(power, 0)))
}

fn sign_of(number: i128) -> Int {
  if number == 0 { 0 } else if number < 0 { -1 } else { 1 }
}

pub fn is_equal(left: Value, right: Value) -> Bool {
  match (left, right) {
    (:list(a), :list(b)) => a.size == b.size and every at, item in b { is_equal(a[at], item) }
    (:record(a), :record(b)) =>
      a.keys().sorted() == b.keys().sorted() and a.keys().all(name => is_equal(a[name], b[name]))
    (:null | :bool(_), _) => left == right
    else => difference(left, right) == 0
  }
}

// Leaves out each value that equals an earlier one.
pub fn without_repeats(values: [Value]) -> List<Value> {
  var kept = List<Value>()
  for value in values {
    if not kept.any(earlier => is_equal(earlier, value)) { kept.push(value) }
  }

  kept
}

fn expect_models_order(left: Value, right: Value) {
  expect compare(left, right).map(order => Int(order) - 1)
    == difference(left, right).map(n => n.sign())
  expect is_same(left, right) == is_equal(left, right)
}

test "any two values compare as the model's do" (left: Value, right: Value) {
  expect_models_order(left, right)
  expect_models_order(left, left)
}

test "any two texts compare as the model's do" (start: Text, left: Text, right: Text) {
  expect_models_order(:text(start + left), :text(start + right))
}

test "texts go by their bytes, and not by UTF-16 or by case" {
  texts = ["", "B", "a", "aa", "b", "é", "\u{ff5e}", "\u{1f600}"]
  for at in 1..texts.size {
    expect compare(:text(texts[at - 1]), :text(texts[at])) == :less
  }
}

// The integers around this one, and the floats around the nearest float.
fn neighbors(integer: Int) -> List<Value> {
  var values = List<Value>()
  for step in -2..=2 {
    if integer.checked_add(step) is some(near) { values.push(:int(near)) }
    values.push(:float(F64.from_bits(F64(integer).bits() +% u64.wrap(step))))
  }

  values
}

fn expect_models_orders(values: [Value]) {
  for left in values {
    for right in values { expect_models_order(left, right) }
  }
}

test "numbers that are next to each other compare as the model's do" (bits: u64, shift: u8) {
  expect_models_orders(neighbors(Int.wrap(bits *% 0x9e37_79b9_7f4a_7c15) >> (shift % 64)))
}

test "numbers around each power of two compare as the model's do" {
  ends = [Value.float(F64.infinity()), :float(-F64.infinity()), :float(-0.0), :float(0.0 / 0.0)]
  for shift in 0..64 {
    expect_models_orders(
      neighbors(Int.min_value() >> shift) + neighbors(Int.max_value() >> shift) + ends
    )
  }
}

// There are so few of these that two are often the same, or nearly so.
fn random_small_value(edit rng: Rng, depth: Int) -> Value {
  match rng.below(if depth == 0 { 1 } else { 3 }) {
    0 => pick(edit rng, [
      Value.int(0),
      :float(-0.0),
      :int(1),
      :float(1.0),
      :text("1"),
      :null,
      :bool(true),
    ])
    1 => :list(List.filled_by(rng.below(3), _ => random_small_value(edit rng, depth - 1)))
    else => {
      var members = Map<Text, Value>()
      for _ in 0..rng.below(3) {
        name = Text(pick(edit rng, ["a", "b"]))
        members[name] = random_small_value(edit rng, depth - 1)
      }

      :record(members)
    }
  }
}

test "lists and records are the same when the model's are" (seed: u64) {
  var rng = random.new(seed)
  values = List.filled_by(24, at => random_small_value(edit rng, 1 + at % 2))
  expect_models_orders(values)
  expect "{distinct(values)}" == "{without_repeats(values)}"
}

fn expect_models_members(values: [Value]) {
  for size in 1..values.size {
    listing = Listing.of(values[..size])
    for value in values {
      expect listing.has(value) == values[..size].any(each => is_equal(each, value))
    }
  }
}

test "a list of any length has just the values that the model finds in it" (seed: u64) {
  var rng = random.new(seed)
  expect_models_members(List.filled_by(24, at => random_small_value(edit rng, at % 3)))

  var numbers =
    neighbors(Int.min_value() >> rng.below(64)) + neighbors(Int.max_value() >> rng.below(64))
  rng.shuffle(edit numbers)
  expect_models_members(numbers)
}
