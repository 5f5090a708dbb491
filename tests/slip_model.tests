// A slow model of what the repairs read in a value, from README.md and NOTES.md.

import random { Rng }
import ./samples { pick }
import ../slips { as_number }
import ../value { Value }

// Returns sent text in lower case, without the spaces around it.
pub fn plain_text(value: Value) -> Text? {
  :text(text) = value else return none
  var chars = text.char_list()
  for _ in 0..2 {
    while chars.last() is some(' ' | '\t' | '\r' | '\n') { _ = chars.pop() }
    chars.reverse()
  }

  chars.map(char => "{char.lower_ascii()}").join("")
}

type Stage = start | after_minus | after_zero | in_whole | after_point | in_fraction

table next_stage(stage: Stage, char: Char) -> Stage? {
  :start                              | '-'       => :after_minus
  :start or :after_minus              | '0'       => :after_zero
  :start or :after_minus or :in_whole | '0'..='9' => :in_whole
  :after_zero or :in_whole            | '.'       => :after_point
  :after_point or :in_fraction        | '0'..='9' => :in_fraction
  _                                   | _         => none
}

pub fn number_in(value: Value) -> Value? {
  if value is :float(float) {
    whole = try float.to_int()
    return if F64(whole) == float and -(1 << 53) < whole < (1 << 53) {
      Value.int(whole)
    } else {
      none
    }
  }

  // The number is `digits / scale`. No sample has enough digits to overflow those.
  var stage = Stage.start, digits = i128(0), scale = i128(1), sign = i128(1), count = 0
  for char in (try plain_text(value)).chars {
    stage = try next_stage(stage, char)
    if stage == :after_minus { sign = -1 }
    if stage == :in_fraction { scale *= 10 }
    if char is '0'..='9' {
      digits = digits * 10 + sign * i128(Int(char) - 48)
      count += 1
    }
  }

  if stage is :start | :after_minus | :after_point { return none }
  if digits % scale == 0 { return Value.int(try Int.of(digits / scale)) }

  // Both of these are exact as floats, so their quotient is the nearest float.
  if count <= 15 { Value.float(F64(Int(digits)) / F64(Int(scale))) } else { none }
}

fn random_digits(edit rng: Rng, most: Int) -> Text {
  List.filled_by(rng.below(most + 1), _ => "{rng.below(2) * rng.below(10)}").join("")
}

test "text that's nearly decimal is read as the model reads it" (seed: u64) {
  var rng = random.new(seed)
  for _ in 0..100 {
    start =
      pick(edit rng, ["", "", "-", " ", "\n-", "+", "922337203685477580", "-922337203685477580"])
    whole = random_digits(edit rng, 8)
    point = pick(edit rng, ["", ".", ".", ".", ",", "e", "..", ". "])
    fraction = random_digits(edit rng, 10)
    sent = Value.text("{start}{whole}{point}{fraction}{pick(edit rng, ["", "", "\t", "\u{c}"])}")
    expect as_number(sent) == number_in(sent)
  }
}

test "any float is read as the model reads it" (float: F64, shift: u8) {
  for each in [float, float.floor(), F64(Int.max_value() >> (shift % 64))] {
    expect as_number(:float(each)) == number_in(:float(each))
  }
}
