// Checks random records with repairs, against the slow model and for harm that they could do.

import random { Rng }
import ./helpers { define, either, list, optional, record, required }
import ./judge { Judge }
import ./samples {
  exported, pick, random_either_of_lists, random_record, random_shape, random_value,
}
import ./selector_model { random_place }
import ../flaw { SchemaError }
import ../path { Step }
import ../recordcheck { Schema }
import ../repair { RepairSort }
import ../shape { Shape }
import ../value { Value }

fn random_allowed(edit rng: Rng) -> List<RepairSort> {
  var allowed = RepairSort.all.filter(_ => rng.below(4) > 0)
  rng.shuffle(edit allowed)
  allowed
}

// Lists the places where a value that was sent is in the cleaned record as something else.
fn altered_paths(sent: Value, cleaned: Value, path: List<Step>) -> List<List<Step>> {
  match (sent, cleaned) {
    (:list(before), :list(after)) if before.size == after.size => List
      .filled_by(before.size, at => altered_paths(before[at], after[at], path + [Step.index(at)]))
      .flat_map(paths => paths)
    (:record(before), :record(after)) => before.keys()
      .filter(name => after.has(name))
      .flat_map(name => altered_paths(before[name], after[name], path + [Step.field(name)]))
    else => if sent == cleaned { [] } else { [path] }
  }
}

// This knows nothing of how repairs are chosen, so it can't share a mistake with the model.
fn expect_no_harm(schema: Schema, allowed: [RepairSort], sent: Value) {
  outcome = schema.check_with_repairs_and_limit(sent, allowed, Int.max_value())
  if schema.check(sent) is :cleaned(cleaned) { expect outcome == :cleaned(cleaned, [], 0) }

  :cleaned(cleaned, repairs, total) = outcome else return
  expect schema.check(cleaned) == :cleaned(cleaned)
  expect total == repairs.size and repairs.all(repair => allowed.has(repair.sort))

  // Partners are shown every value that changed, and no change that wasn't made. A blank may be
  // missing, and so not among these, or the same as its default.
  altered = altered_paths(sent, cleaned, [])
  expect altered.all(path => repairs.count(repair => repair.path == path) == 1)
  expect repairs.all(repair => repair.sort == :blank or altered.has(repair.path))
}

fn expect_repairs(edit rng: Rng, root: Shape, node: Shape, records: [Value]) {
  definitions = define("Node", node)

  // refusal_model.tests covers schemas that are refused.
  schema = Schema.compile(root, definitions) catch SchemaError(_) { return }
  for each in records {
    odds = 1 + rng.below(3)
    sent = exported(edit rng, each, odds)
    allowed = random_allowed(edit rng)
    Judge { definitions, allowed }.expect_repair_outcomes(schema, root, sent)
    expect_no_harm(schema, allowed, sent)
  }
}

fn expect_repairs_of_samples(edit rng: Rng, root: Shape, node: Shape) {
  records = List.filled_by(8, at => random_value(edit rng, root, node, slip_odds: 8 << (at % 3)))
  expect_repairs(edit rng, root, node, records)
}

test "random schemas and records get the model's repairs" (seed: u64) {
  var rng = random.new(seed)
  node = either([random_record(edit rng, 1), random_record(edit rng, 0)])
  root = random_shape(edit rng, 2)
  expect_repairs_of_samples(edit rng, root, node)
}

test "record alternatives are ranked with repairs as the model ranks them" (seed: u64) {
  var rng = random.new(seed)
  node = random_shape(edit rng, 0)
  root = either(List.filled_by(2 + rng.below(3), at => random_record(edit rng, at % 2)))
  expect_repairs_of_samples(edit rng, root, node)
}

test "selectors go by repaired values as in the model" (seed: u64) {
  var rng = random.new(seed)
  place = random_place(edit rng)
  records = List.filled_by(6, _ => Value.record(place.random_members(edit rng)))
  expect_repairs(edit rng, either(place.alternatives), :anything, records)
}

// Texts here may match each other, or read as a number, a truth or a blank.
fn random_lookalikes(edit rng: Rng) -> Shape {
  texts = ["a", "A", "a ", "1", "1.0", "true", ""].map(text => Value.text(text))
  values = texts + [Value.int(1), :float(1.5), :bool(true), :bool(false)]
  :one_of(List.filled_by(1 + rng.below(3), _ => pick(edit rng, values)))
}

test "fields that share alternatives, each with others of its own, get the model's repairs" (
  seed: u64,
) {
  var rng = random.new(seed)
  node = either([random_lookalikes(edit rng), random_lookalikes(edit rng)])

  // A repair is only remembered once many fields have asked for it.
  count = pick(edit rng, [3, 3, 3, 12])
  root = either(List.filled_by(count, _ => {
    shape = either(
      [:named("Node"), random_lookalikes(edit rng), random_either_of_lists(edit rng, 0)][..1
        + rng.below(3)]
    )
    record([
      pick(edit rng, [required("a", shape), optional("a", shape)]),
      optional("b", list(shape)),
    ])
  }))

  expect_repairs_of_samples(edit rng, root, node)
}
