// A slow model of the flaws that a schema can have. A schema has to be refused exactly if it has
// one, and the flaw that's reported has to be there, at that place.

import random { Rng }
import ./helpers { defaulted, define, either, integer, list, number, record, text }
import ./judge { Judge, field_named }
import ./samples { pick, random_record, random_shape }
import ./value_model { is_equal }
import ../flaw { Flaw, SchemaError }
import ../recordcheck { Schema }
import ../shape { Comparison, Need, Range, RecordShape, Relation, Shape }

data Part { place: Text, shape: Shape }

// Lists a shape, and every shape that's written inside it.
fn parts_of(place: Str, shape: Shape) -> List<Part> {
  var parts: List<Part> = [Part { place, shape }]
  match shape {
    :either(shapes) => for at, each in shapes { parts += parts_of("{place}|{at}", each) }
    :list(item, _) => parts += parts_of("{place}[]", item)
    :record(layout) => for field in layout.fields {
      parts += parts_of("{place}.{field.name}", field.shape)
    }
    else => {}
  }

  parts
}

// Each sort of flaw can only be looked for in a schema that has none of the earlier sorts.
pub fn flaws(root: Shape, definitions: Map<Text, Shape>) -> List<SchemaError> {
  parts = parts_of("root", root) + definitions.map((name, shape) => parts_of(name, shape)).join([])
  in_shapes = parts.flat_map(part => shape_flaws(part, definitions))
  if not in_shapes.is_empty() { return in_shapes }

  judge = Judge { definitions }
  in_records = parts.flat_map(part => record_flaws(judge, part))
  if not in_records.is_empty() { return in_records }

  parts.flat_map(part => endless_defaults(judge, part, field_count: parts.size))
}

fn shape_flaws(part: Part, definitions: Map<Text, Shape>) -> List<SchemaError> {
  found: List<Flaw> = match part.shape {
    :number(range)
      if not (range.min else 0.0).is_finite() or not (range.max else 0.0).is_finite() => [
        :limit_not_finite,
      ]
    :number(Range { min: some(min), max: some(max) }) if max < min => [:allows_nothing]
    :integer(Range { min: some(min), max: some(max) }) if max < min => [:allows_nothing]
    :text(length) | :list(_, length) if length.max is some(max) and max < (length.min else 0) => [
      :allows_nothing,
    ]
    :one_of([]) | :either([]) => [:allows_nothing]
    :one_of(allowed) if allowed.any(value => not is_equal(value, value)) => [:lists_nan]
    :named(name) if not definitions.has(name) => [:undefined_name(name)]
    :named(name) if leads_to(definitions[name], name, definitions, steps: definitions.size) => [
      :circular_name(name),
    ]
    :record(layout) => return repeated_fields(part.place, layout) + bad_needs(part.place, layout)
    else => []
  }

  found.map(flaw => SchemaError { place: part.place, flaw })
}

fn repeated_fields(place: Str, layout: RecordShape) -> List<SchemaError> {
  layout.fields
    .filter(field => layout.fields.count(other => other.name == field.name) > 1)
    .map(field => SchemaError { place: "{place}.{field.name}", flaw: :repeated_field })
}

fn bad_needs(place: Str, layout: RecordShape) -> List<SchemaError> {
  undeclared = layout.needs
    .flat_map(need => [need.field, need.needs])
    .filter(name => field_named(layout, name) is none)
    .map(name => Flaw.undeclared_in_need(name))
  twice =
    layout.needs.filter(need => need.field == need.needs).map(need => Flaw.self_need(need.field))
  (undeclared + twice).map(flaw => SchemaError { place, flaw })
}

// Says whether a shape stands for this name, by way of at most `steps` others.
fn leads_to(shape: Shape, name: Str, definitions: Map<Text, Shape>, steps: Int) -> Bool {
  match shape {
    :either(shapes) => shapes.any(each => leads_to(each, name, definitions, steps))
    :named(other) => other == name
      or (steps > 0
        and definitions.get(other) is some(next)
        and leads_to(next, name, definitions, steps - 1))
    else => false
  }
}

fn record_flaws(judge: Judge, part: Part) -> List<SchemaError> {
  :record(layout) = part.shape else return []
  var found = layout.comparisons
    .filter_map(rule => comparison_flaw(judge, layout, rule))
    .map(flaw => SchemaError { place: part.place, flaw })
  for field in layout.fields {
    :default(default) = field.presence else continue
    errors = judge.errors(field.shape, default)
    if not errors.is_empty() {
      found.push(SchemaError { place: "{part.place}.{field.name}", flaw: :bad_default(errors) })
    }
  }

  found
}

fn comparison_flaw(judge: Judge, layout: RecordShape, rule: Comparison) -> Flaw? {
  left = field_named(layout, rule.left) else return :undeclared_field(rule.left)
  right = field_named(layout, rule.right) else return :undeclared_field(rule.right)
  if left.name == right.name { return :self_comparison(rule) }

  is_comparable = [integer(), text()].any(
    kind => [left, right].all(
      field => judge.kinds(either([field.shape, :null])) == judge.kinds(either([kind, :null]))
    )
  )

  if not is_comparable { return :incomparable(rule) }
  if judge.is_broken(rule, layout, Map()) { :conflicting_defaults(rule) } else { none }
}

// If defaults nest deeper than there are fields, one of them is inside itself.
fn endless_defaults(judge: Judge, part: Part, field_count: Int) -> List<SchemaError> {
  :record(layout) = part.shape else return []
  layout.fields
    .filter(
      field => field.presence is :default(default)
        and judge.cleaned(field.shape, default, field_count) is none
    )
    .map(field => SchemaError { place: "{part.place}.{field.name}", flaw: :endless_default })
}

// Changes about one part of a shape in `odds`, in a way that's often a flaw.
fn spoiled(edit rng: Rng, shape: Shape, odds: Int) -> Shape {
  if rng.below(odds) == 0 { return doubtful_shape(edit rng) }

  match shape {
    :either(shapes) => either(shapes.map(each => spoiled(edit rng, each, odds)))
    :list(item, length) => :list(spoiled(edit rng, item, odds), length)
    :record(original) => {
      var layout = original
      for edit field in layout.fields { field.shape = spoiled(edit rng, field.shape, odds) }
      if rng.below(odds) == 0 { layout.fields.push(defaulted("a", :null, `null`)) }

      names = ["a", "b", "c"]
      if rng.below(odds) == 0 {
        layout.needs.push(Need { field: pick(edit rng, names), needs: pick(edit rng, names) })
      }

      if rng.below(odds) < 2 {
        layout.comparisons.push(Comparison {
          left: pick(edit rng, names),
          relation: pick(edit rng, Relation.all),
          right: pick(edit rng, names),
        })
      }

      :record(layout)
    }
    else => shape
  }
}

fn doubtful_shape(edit rng: Rng) -> Shape {
  (low, high) = (rng.below(2), rng.below(2))
  pick(edit rng, [
    integer(low, high),
    number(F64(low), F64(high)),
    number(min: -F64.infinity()),
    number(max: 0.0 / 0.0),
    text(low, high),
    list(:null, low, high),
    :one_of([]),
    :one_of([:float(0.0 / 0.0)]),
    :one_of([:text("a"), :list([:float(0.0 / 0.0)])]),
    :one_of([:float(F64.infinity())]),
    either([]),
    :named("Node"),
    :named("Other"),
    :named("Unknown"),
  ])
}

// A record whose defaults lead to the definitions, and so often back to themselves.
fn looping_record(edit rng: Rng) -> Shape {
  record(
    ["a", "b"][..1 + rng.below(2)].map(name => {
      target = Shape.named(pick(edit rng, ["Node", "Other"]))
      default = pick(edit rng, [
        `null`,
        `{}`,
        `{"a": null}`,
        `{"a": null, "b": null}`,
        `{"a": {}}`,
        `{"a": null, "x": 1}`,
      ])
      if rng.below(3) == 0 {
        defaulted(name, either([:null, list(either([:null, target]))]), "[null, {default}]")
      } else {
        defaulted(name, either([:null, target]), default)
      }
    }),
    :drop,
  )
}

fn random_definition(edit rng: Rng) -> Shape {
  match rng.below(6) {
    0 => either([:named(pick(edit rng, ["Node", "Other"])), random_record(edit rng, 0)])
    1 | 2 => looping_record(edit rng)
    3 => either([looping_record(edit rng), looping_record(edit rng)])
    else => either([random_record(edit rng, 1), random_record(edit rng, 0)])
  }
}

// Compiles a random schema, and returns the flaw that it's refused for.
fn checked_refusal(edit rng: Rng) -> Flaw? {
  var definitions = define("Node", spoiled(edit rng, random_definition(edit rng), odds: 60))
  definitions["Other"] = spoiled(edit rng, random_definition(edit rng), odds: 60)
  root = spoiled(edit rng, random_shape(edit rng, 1), odds: 15)
  expected = flaws(root, definitions)
  _ = Schema.compile(root, definitions) catch SchemaError(e) {
    expect expected.has(e)
    return e.flaw
  }

  expect expected == []
  none
}

test "a random schema is refused exactly if the model finds a flaw, and for one of those" (
  seed: u64,
) {
  var rng = random.new(seed)
  for _ in 0..6 { _ = checked_refusal(edit rng) }
}

test "the random schemas have every sort of flaw, and many have none" {
  var rng = random.new(1)
  refusals = List.filled_by(600, _ => checked_refusal(edit rng))
  sorts = refusals.filter_map(flaw => flaw.map(sort_of))
  expect Set.of(sorts).size == 14
  expect sorts.size < 500
}

table sort_of(flaw: Flaw) -> Int {
  :allows_nothing          => 0
  :limit_not_finite        => 1
  :repeated_field          => 2
  :undefined_name(_)       => 3
  :circular_name(_)        => 4
  :bad_default(_)          => 5
  :endless_default         => 6
  :undeclared_field(_)     => 7
  :incomparable(_)         => 8
  :conflicting_defaults(_) => 9
  :lists_nan               => 10
  :self_comparison(_)      => 11
  :undeclared_in_need(_)   => 12
  :self_need(_)            => 13
}
