// Checks random records without repairs, against the slow model in judge.tests.

import random
import ./helpers { define, either }
import ./judge { Judge }
import ./samples {
  random_either_of_lists, random_listing, random_record, random_shape, random_value,
}
import ../flaw { SchemaError }
import ../recordcheck { Schema }
import ../shape { Shape }

fn expect_models_outcomes(edit rng: random.Rng, root: Shape, node: Shape) {
  judge = Judge { definitions: define("Node", node) }

  // refusal_model.tests covers schemas that are refused.
  schema = Schema.compile(root, judge.definitions) catch SchemaError(_) { return }
  for _ in 0..8 {
    slip_odds = 4 << rng.below(3)
    sent = random_value(edit rng, root, node, slip_odds)
    judge.expect_outcomes(schema, root, sent)
  }
}

test "random schemas and records get the model's errors, or its cleaned record" (seed: u64) {
  var rng = random.new(seed)
  for _ in 0..4 {
    node = either([random_record(edit rng, 1), random_record(edit rng, 0)])
    root = random_shape(edit rng, 2)
    expect_models_outcomes(edit rng, root, node)
  }
}

test "record alternatives are ranked as the model ranks them" (seed: u64) {
  var rng = random.new(seed)
  for _ in 0..4 {
    node = either([random_record(edit rng, 0), random_record(edit rng, 0)])
    root = either(List.filled_by(2 + rng.below(3), at => random_record(edit rng, at % 2)))
    expect_models_outcomes(edit rng, root, node)
  }
}

test "alternatives that are lists of values give the model's allowed values" (seed: u64) {
  var rng = random.new(seed)
  for _ in 0..4 {
    node = either([random_listing(edit rng), random_listing(edit rng)])
    root = random_either_of_lists(edit rng, 2)
    expect_models_outcomes(edit rng, root, node)
  }
}
