// Random schemas, and records that nearly fit them. They draw on so few names and numbers that
// alternatives overlap, limits are met exactly, and comparisons go both ways.

import random { Rng }
import ./helpers { either, integer, list, number, one_of, text }
import ../shape { Comparison, Field, Presence, RecordShape, Relation, Shape, UnknownFields }
import ../value { Value }

const names: List<Text> = ["a", "b", "c"]

pub fn pick<T: Copy>(edit rng: Rng, options: [T]) -> T { options[rng.below(options.size)] }

// The shape may refer to the definition "Node".
pub fn random_shape(edit rng: Rng, depth: Int) -> Shape {
  match rng.below(if depth == 0 { 8 } else { 18 }) {
    0 => pick(edit rng, [Shape.anything, :null, :bool])
    1 | 2 => integer(rng.below(2), 1 + rng.below(2))
    3 => number(0.5, 2.0)
    4 => text(rng.below(2), 1)
    5 | 6 => one_of([pick(edit rng, names)])
    7 => :named("Node")
    8 | 9 => list(random_shape(edit rng, depth - 1), rng.below(2), 2)
    10..=13 => either([random_record(edit rng, depth - 1), random_shape(edit rng, depth - 1)])
    else => :record(random_layout(edit rng, depth - 1))
  }
}

pub fn random_record(edit rng: Rng, depth: Int) -> Shape { :record(random_layout(edit rng, depth)) }

pub fn random_layout(edit rng: Rng, depth: Int) -> RecordShape {
  var fields = List<Field>()
  for name in names {
    if rng.below(3) == 0 { continue }
    shape = random_shape(edit rng, depth)
    presence: Presence = match rng.below(3) {
      0 => :required
      1 => :optional
      else => :default(
        random_value(edit rng, shape, node: :record(RecordShape { fields: [] }), slip_odds: 40)
      )
    }

    fields.push(Field { name, shape, presence })
  }

  comparisons: List<Comparison> = if fields.filter(field => field.shape is :integer(_) | :number(_))
      is [left, right, ..] {
    [Comparison { left: left.name, relation: pick(edit rng, Relation.all), right: right.name }]
  } else {
    []
  }

  RecordShape { fields, unknown_fields: pick(edit rng, UnknownFields.all), comparisons }
}

// Makes a value for the shape, with a slip in about one part out of `slip_odds`. `node` is the
// shape that "Node" stands for, which is followed only one level down.
pub fn random_value(edit rng: Rng, shape: Shape, node: Shape, slip_odds: Int) -> Value {
  if rng.below(slip_odds) == 0 { return stray_value(edit rng) }

  match shape {
    :anything => stray_value(edit rng)
    :null => :null
    :bool => :bool(true)
    :integer(range) => :int(pick(edit rng, [range.min else 0, range.max else 0]))
    :number(_) => pick(edit rng, [Value.float(0.5), :int(1), :float(1.0), :int(2)])
    :text(_) => :text(pick(edit rng, names))
    :one_of(allowed) => pick(edit rng, allowed)
    :named(_) => random_value(edit rng, node, :record(RecordShape { fields: [] }), slip_odds)
    :either(shapes) => {
      alternative = pick(edit rng, shapes)
      random_value(edit rng, alternative, node, slip_odds)
    }
    :list(item, _) => {
      size = 1 + rng.below(2)
      :list(List.filled_by(size, _ => random_value(edit rng, item, node, slip_odds)))
    }
    :record(record) => {
      var members = Map<Text, Value>()
      if rng.below(slip_odds) < 2 { members["x"] = stray_value(edit rng) }
      for field in record.fields {
        odds_of_leaving_out = if field.presence is :required { slip_odds } else { 2 }
        if rng.below(odds_of_leaving_out) == 0 { continue }
        members[field.name] = random_value(edit rng, field.shape, node, slip_odds)
      }

      :record(members)
    }
  }
}

fn stray_value(edit rng: Rng) -> Value {
  match rng.below(6) {
    0 => :null
    1 => :int(rng.below(5) - 1)
    2 => :float(pick(edit rng, [0.25, 1.0, 2.5]))
    3 => :text("a".repeat(rng.below(3)))
    4 => :list(List.filled(rng.below(4), Value.int(1)))
    else => :record(Map())
  }
}
