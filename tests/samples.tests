// Random schemas, and records that nearly fit them. They draw on so few names and numbers that
// alternatives overlap, limits are met exactly, and comparisons go both ways.

import random { Rng }
import ./helpers { either, integer, list, number, one_of, text }
import ../shape { Comparison, Field, Need, Presence, RecordShape, Relation, Shape, UnknownFields }
import ../value { Value }

const names: List<Text> = ["a", "b", "c"]

pub fn pick<T: Copy>(edit rng: Rng, options: [T]) -> T { options[rng.below(options.size)] }

// The shape may refer to the definition "Node".
pub fn random_shape(edit rng: Rng, depth: Int) -> Shape {
  match rng.below(if depth == 0 { 9 } else { 22 }) {
    0 => pick(edit rng, [Shape.anything, :null, :bool])
    1..=3 => random_number_shape(edit rng)
    4 => random_text_shape(edit rng)
    5 | 6 => one_of([pick(edit rng, names)])
    7 => random_listing(edit rng)
    8 => :named("Node")
    9..=11 => list(random_shape(edit rng, depth - 1), rng.below(2), 2)
    12..=15 => either([random_record(edit rng, depth - 1), random_shape(edit rng, depth - 1)])
    16 | 17 => either(List.filled_by(1 + rng.below(3), _ => random_shape(edit rng, depth - 1)))
    else => :record(random_layout(edit rng, depth - 1))
  }
}

fn random_number_shape(edit rng: Rng) -> Shape {
  match rng.below(8) {
    0..=3 => integer(rng.below(2), 1 + rng.below(2))
    4 | 5 => number(0.5, 2.0)
    6 => pick(edit rng, [integer(min: 1), integer(max: 1), number(min: 1.0), number(max: 1.0)])
    else => :one_of([:int(1), :float(2.0)])
  }
}

fn random_text_shape(edit rng: Rng) -> Shape {
  pick(edit rng, [text(0, 1), text(1, 1), text(min: 1), one_of(["a", "b"])])
}

pub fn random_listing(edit rng: Rng) -> Shape {
  :one_of(List.filled_by(1 + rng.below(3), _ => random_listed_value(edit rng)))
}

// Mostly lists of values, with other shapes, a name and more alternatives among them.
pub fn random_either_of_lists(edit rng: Rng, depth: Int) -> Shape {
  either(List.filled_by(1 + rng.below(3), _ => match rng.below(6) {
    0 => random_shape(edit rng, 1)
    1 => Shape.named("Node")
    2 if depth > 0 => random_either_of_lists(edit rng, depth - 1)
    else => random_listing(edit rng)
  }))
}

fn random_listed_value(edit rng: Rng) -> Value {
  one = pick(edit rng, [Value.int(1), :float(1.0)])
  members = Map.of_pairs([(Text(pick(edit rng, names)), one)])
  pick(edit rng, [one, :null, :text("a"), :list([one]), :record(members), :record(Map())])
}

// A shape that takes just numbers, or just text, and maybe null too.
fn random_comparable(edit rng: Rng, is_text: Bool) -> Shape {
  shape = if is_text { random_text_shape(edit rng) } else { random_number_shape(edit rng) }
  pick(edit rng, [shape, shape, either([:null, shape]), either([shape, :one_of([:null])])])
}

pub fn random_record(edit rng: Rng, depth: Int) -> Shape { :record(random_layout(edit rng, depth)) }

pub fn random_layout(edit rng: Rng, depth: Int) -> RecordShape {
  is_comparing = rng.below(3) == 0
  is_text = rng.below(2) == 0
  var fields = List<Field>(), compared = List<Text>()
  for name in names {
    if rng.below(3) == 0 { continue }
    is_compared = is_comparing and rng.below(6) > 0
    if is_compared { compared.push(name) }
    shape = if is_compared {
      random_comparable(edit rng, is_text)
    } else {
      random_shape(edit rng, depth)
    }

    presence: Presence = match rng.below(3) {
      0 => :required
      1 => :optional
      else => :default(
        random_value(edit rng, shape, node: :record(RecordShape { fields: [] }), slip_odds: 40)
      )
    }

    fields.push(Field { name, shape, presence })
  }

  rng.shuffle(edit compared)
  var comparisons = List<Comparison>()
  for at in 1..compared.size {
    relation = pick(edit rng, Relation.all)
    comparisons.push(Comparison { left: compared[at - 1], relation, right: compared[at] })
  }

  needs = if rng.below(3) == 0 { random_needs(edit rng, fields) } else { [] }
  RecordShape { fields, unknown_fields: pick(edit rng, UnknownFields.all), comparisons, needs }
}

// These may form a chain or a circle, or repeat each other.
pub fn random_needs(edit rng: Rng, fields: [Field]) -> List<Need> {
  if fields.size < 2 { return [] }

  List.filled_by(1 + rng.below(3), _ => {
    var shuffled = fields.map(field => field.name)
    rng.shuffle(edit shuffled)
    Need { field: shuffled[0], needs: shuffled[1] }
  })
}

// Makes a value for the shape, with a slip in about one part out of `slip_odds`. `node` is the
// shape that "Node" stands for, which is followed only one level down.
pub fn random_value(edit rng: Rng, shape: Shape, node: Shape, slip_odds: Int) -> Value {
  if rng.below(slip_odds) == 0 { return stray_value(edit rng) }

  match shape {
    :anything => stray_value(edit rng)
    :null => :null
    :bool => :bool(true)
    :integer(range) => :int(pick(edit rng, [range.min else 0, range.max else 2]))
    :number(range) =>
      respelled(edit rng, :float(pick(edit rng, [range.min else 0.5, 1.0, range.max else 2.0])))
    :text(_) => :text(pick(edit rng, ["a", "b", "é"]))
    :one_of(allowed) => respelled(edit rng, pick(edit rng, allowed))
    :named(_) => random_value(edit rng, node, :record(RecordShape { fields: [] }), slip_odds)
    :either(shapes) => {
      alternative = pick(edit rng, shapes)
      random_value(edit rng, alternative, node, slip_odds)
    }
    :list(item, _) => {
      size = 1 + rng.below(2)
      :list(List.filled_by(size, _ => random_value(edit rng, item, node, slip_odds)))
    }
    :record(record) => {
      var members = Map<Text, Value>()
      if rng.below(slip_odds) < 2 { members["x"] = stray_value(edit rng) }
      for field in if rng.below(2) == 0 { record.fields } else { record.fields.reversed() } {
        odds_of_leaving_out = if field.presence is :required { slip_odds } else { 2 }
        if rng.below(odds_of_leaving_out) == 0 { continue }
        members[field.name] = random_value(edit rng, field.shape, node, slip_odds)
      }

      :record(members)
    }
  }
}

// Writes some of a value's whole numbers the other way, as 1.0 for 1.
fn respelled(edit rng: Rng, value: Value) -> Value {
  match value {
    :int(n) if rng.below(2) == 0 => :float(F64(n))
    :float(x) if x == x.floor() and x.to_int() is some(n) and rng.below(2) == 0 => :int(n)
    :list(items) => :list(items.map(item => respelled(edit rng, item)))
    :record(members) => :record(
      Map.of_pairs(members.map((name, member) => (Text(name), respelled(edit rng, member))))
    )
    else => value
  }
}

// Writes about one part in `odds` as a spreadsheet might.
pub fn exported(edit rng: Rng, value: Value, odds: Int) -> Value {
  if rng.below(odds * 4) == 0 { return pick(edit rng, [Value.null, :text(""), :text(" ")]) }

  is_slip = rng.below(odds) == 0
  match value {
    :bool(truth) if is_slip => :text(pick(edit rng, ["{truth}", "TRUE", " False"]))
    :int(n) if is_slip => pick(edit rng, [Value.text("{n}"), :text(" {n}.0"), :float(F64(n))])
    :float(x) if is_slip => :text("{x}")
    :text(text) if is_slip => :text(pick(edit rng, [text.upper_ascii(), "{text} "]))
    :list(items) => :list(items.map(item => exported(edit rng, item, odds)))
    :record(members) => :record(
      Map.of_pairs(members.map((name, member) => (Text(name), exported(edit rng, member, odds))))
    )
    else => value
  }
}

fn stray_value(edit rng: Rng) -> Value {
  match rng.below(7) {
    0 => :null
    1 => :int(rng.below(5) - 1)
    2 => :float(pick(edit rng, [0.25, 1.0, 2.5, F64.infinity()]))
    3 => :text("a".repeat(rng.below(3)))
    4 => :list(List.filled(rng.below(4), Value.int(1)))
    5 => random_listed_value(edit rng)
    else => :record(Map())
  }
}
