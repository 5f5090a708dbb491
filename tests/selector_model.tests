// Compares the errors from random alternatives with a slow model of selectors, which reads shapes
// as they're written.

import random { Rng }
import ./helpers { define, either, optional, record, required, text }
import ./judge { Judge }
import ./samples { pick, random_layout, random_value }
import ./value_model { is_equal, without_repeats }
import ../flaw { SchemaError }
import ../problem { RecordError }
import ../recordcheck { Outcome, Schema }
import ../shape { Field, Presence, Shape }
import ../value { Value }

// These fields are drawn so that they're often selectors.
const candidates: List<Text> = ["s", "t", "u"]

// The alternatives for one place, none of which is a name or an `either`.
pub data Place { alternatives: List<Shape> }

fn Place.records(self) -> List<Shape> { @alternatives.filter(shape => shape is :record(_)) }

fn Place.selectors(self) -> List<Text> {
  records = @records()
  [:record(first), _, ..] = records else return []
  names = first.fields.map(field => field.name)
  names.filter(name => records.all(record => {
    values = listed_for(record, name) else return false
    values.all(value => records.count(other => lists(other, name, value)) == 1)
  }))
}

// The errors in a record that no alternative fits.
fn Place.expected_errors(self, sent: Map<Text, Value>) -> List<RecordError> {
  selectors = @selectors()
  selecting = sent.filter((name, _) => selectors.has(name))
  most = @alternatives.map(shape => listed_count(shape, selecting)).max()
  leaders = @alternatives.filter(shape => listed_count(shape, selecting) == most)
  :rejected(found, _) = check_without_selectors(leaders, sent) else panic("an alternative fits")
  var errors = found
  for edit error in errors {
    if most == 0
        and error.problem is :not_listed(_)
        and error.path is [:field(name)]
        and selectors.has(name) {
      error.problem = :not_listed(@all_listed(name))
    }
  }

  errors
}

fn Place.all_listed(self, name: Str) -> List<Value> {
  without_repeats(@alternatives.flat_map(shape => listed_for(shape, name) else []))
}

// A second copy of a record lists all of its values again, so there's no selector. It comes last,
// so it's never the closest.
fn check_without_selectors(shapes: [Shape], sent: Map<Text, Value>) -> Outcome {
  root = if shapes is [only] { only } else { either(shapes + shapes) }
  Schema.compile(root, define("Node", :anything)).check(:record(sent))
}

fn listed_count(alternative: Shape, members: Map<Text, Value>) -> Int {
  members.count((name, value) => lists(alternative, name, value))
}

fn lists(alternative: Shape, name: Str, value: Value) -> Bool {
  listed_for(alternative, name) is some(values) and values.any(each => is_equal(each, value))
}

fn listed_for(alternative: Shape, name: Str) -> List<Value>? {
  :record(record) = alternative else return none
  listed((try record.fields.first_where(field => field.name == name)).shape)
}

fn listed(shape: Shape) -> List<Value>? {
  match shape {
    :one_of(values) => values
    :either([first, second]) => (try listed(first)) + (try listed(second))
    else => none
  }
}

// Each alternative mostly lists values of its own, so that selectors are common.
fn random_listed(edit rng: Rng, alternative: Int) -> Value {
  owner = if rng.below(12) == 0 { rng.below(3) } else { alternative }
  pick(edit rng, [Value.text("p{owner}"), :text("q{owner}"), :int(owner), :float(F64(owner))])
}

fn random_candidate(edit rng: Rng, name: Str, alternative: Int) -> Field {
  first = random_listed(edit rng, alternative)
  second = random_listed(edit rng, alternative)
  shape: Shape = match rng.below(16) {
    0 => either([:one_of([first]), pick(edit rng, [Shape.null, text()])])
    1..=3 => either([:one_of([first]), :one_of([second])])
    4..=9 => :one_of([first, second])
    else => :one_of([first])
  }

  Field { name, shape, presence: pick(edit rng, [Presence.required, :optional, :default(first)]) }
}

pub fn random_place(edit rng: Rng) -> Place {
  var alternatives = List<Shape>()
  for at in 0..1 + rng.below(4) {
    var layout = random_layout(edit rng, 0)
    for name in candidates {
      if rng.below(10) > 0 { layout.fields.push(random_candidate(edit rng, name, at)) }
    }

    alternatives.push(:record(layout))
  }

  if rng.below(2) == 0 {
    other = pick(edit rng, [Shape.null, text(), :one_of([:record(Map())])])
    alternatives.insert(rng.below(alternatives.size + 1), other)
  }

  Place { alternatives }
}

// Compiles the alternatives in their order, with some behind a name and some in a nested `either`.
fn Place.compile(self, edit rng: Rng) -> Schema {
  split = rng.below(@alternatives.size)
  var definitions = define("Node", :anything)
  definitions["Rest"] = either(@alternatives[split..])
  rest =
    pick(edit rng, [definitions["Rest"], :named("Rest"), either([:named("Rest"), :named("Rest")])])
  Schema.compile(either(@alternatives[..split] + [rest]), definitions)
}

// Makes a record for one alternative, and gives it some values that others list, or that none does.
pub fn Place.random_members(self, edit rng: Rng) -> Map<Text, Value> {
  shape = pick(edit rng, @records())
  :record(members) = random_value(edit rng, shape, :anything, slip_odds: 6) else return Map()
  var sent = members
  for name in candidates {
    owner = rng.below(6)
    if rng.below(2) == 0 { sent[name] = random_listed(edit rng, owner) }
  }

  sent
}

test "selectors give the model's errors, and have no effect on cleaning" (seed: u64) {
  var rng = random.new(seed)
  judge = Judge { definitions: define("Node", :anything) }
  for _ in 0..4 {
    place = random_place(edit rng)

    // refusal_model.tests covers schemas that are refused.
    schema = place.compile(edit rng) catch SchemaError(_) { continue }
    for _ in 0..5 {
      sent = place.random_members(edit rng)
      judge.expect_outcomes(schema, either(place.alternatives), :record(sent))
      outcome = schema.check(:record(sent))
      match outcome {
        :rejected(errors, _) => expect errors == place.expected_errors(sent)
        :cleaned(_) => expect outcome == check_without_selectors(place.alternatives, sent)
      }
    }
  }
}

test "fields that share alternatives, each with others of its own, get the model's outcome" (
  seed: u64,
) {
  var rng = random.new(seed)
  place = random_place(edit rng)
  var definitions = define("Node", :anything)
  definitions["Shared"] = either(place.alternatives)

  // An added record changes which fields are selectors. The other additions don't.
  root = either(List.filled_by(3, at => {
    added = pick(edit rng, [Shape.null, :one_of([:record(Map())]), pick(edit rng, place.records())])
    var shapes: List<Shape> = [:named("Shared"), added]
    rng.shuffle(edit shapes)
    record([required("of", either(shapes)), optional("{at}", :null)])
  }))

  // refusal_model.tests covers schemas that are refused.
  schema = Schema.compile(root, definitions) catch SchemaError(_) { return }
  for at in 0..3 {
    inner = pick(edit rng, [Value.record(place.random_members(edit rng)), :record(Map()), :null])
    sent = Value.record(Map.of_pairs([(Text("of"), inner), ("{at}", Value.null)]))
    Judge { definitions }.expect_outcomes(schema, root, sent)
  }
}

test "alternatives that name the same lists, or lists that overlap, get the model's outcome" (
  seed: u64,
) {
  var rng = random.new(seed)
  values = List.filled_by(12, at => if at < 10 { Value.int(at) } else { :float(F64(at - 10)) })
  lists = List.filled_by(
    8,
    _ => Shape.one_of(List.filled_by(1 + rng.below(2), _ => pick(edit rng, values))),
  )
  definitions = Map.of(List.filled_by(lists.size, at => at), at => ("{at}", lists[at]))
  root = either(List.filled_by(2 + rng.below(2), at => {
    fields = candidates.map(
      name => optional(
        name,
        either(List.filled_by(1 + rng.below(2), _ => Shape.named("{rng.below(lists.size)}"))),
      )
    )
    record(fields + [required("{at}", :null)])
  }))

  schema = Schema.compile(root, definitions)
  for name in candidates {
    for value in [Value.int(-1), pick(edit rng, values)] {
      Judge { definitions }.expect_outcomes(schema, root, :record(Map.of_pairs([(name, value)])))
    }
  }
}
