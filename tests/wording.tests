// Partners do what an error's text says, so these read the text back as a partner would.

import ./helpers { errors, number, parse }
import ./value_model { is_equal }
import ../recordcheck { Schema }
import ../shape { Shape }
import ../value { Value }

// Expects one error, which is these words and then `meant` in JSON.
fn expect_told(shape: Shape, sent: Value, words: Str, meant: Value) {
  :rejected([error]) = Schema.compile(shape).check(sent) else panic("there isn't just one error")
  text = "{error}"
  given = text.strip_prefix(words) else panic("the error is: {text}")
  expect is_equal(parse(given), meant)
  expect errors(shape, given) == []
}

fn expect_exact_limits(limit: F64) {
  most = F64.max_value()
  if limit > -most {
    expect_told(number(min: limit), :float(-most), "must be at least ", :float(limit))
  }

  if limit < most {
    expect_told(number(max: limit), :float(most), "must be at most ", :float(limit))
  }

  listed = Value.list([:record(Map.of_pairs([(Text("n"), Value.float(limit))]))])
  expect_told(:one_of([listed]), :list([]), "must be ", listed)
}

test "the number that an error gives is exactly the schema's" (limit: F64) {
  // A schema with any other limit is refused.
  if limit.is_finite() { expect_exact_limits(limit) }
}

test "so is each number around a power of two" {
  for power in -70..=70 {
    for step in -1..=1 {
      limit = F64.from_bits(2.0.powi(power).bits() +% u64.wrap(step))
      expect_exact_limits(limit)
      expect_exact_limits(-limit)
    }
  }
}
