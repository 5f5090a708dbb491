// Compares the library with a slow model, which reads shapes as they're written. So it also covers
// the translation from shapes to forms.

import random
import ./helpers { define, either, tag }
import ./refusal_model { flaws }
import ./samples { random_layout, random_record, random_shape, random_value }
import ./value_model { difference, is_equal }
import ../flaw { SchemaError }
import ../problem { RecordError }
import ../recordcheck { Schema }
import ../shape { Comparison, Need, Range, RecordShape, Shape }
import ../value { Value }

// `node` is the shape that the samples' one name stands for.
type Model { node: Shape }

fn Model.accepts(self, shape: Shape, value: Value) -> Bool {
  match (shape, value) {
    (:anything, _) | (:null, :null) | (:bool, :bool(_)) => true
    (:named(_), _) => @accepts(@node, value)
    (:either(shapes), _) => shapes.any(alternative => @accepts(alternative, value))
    (:one_of(allowed), _) => allowed.any(each => is_equal(each, value))
    (:integer(range), :int(n)) => (range.min else n) <= n <= (range.max else n)
    (:number(range), _) =>
      as_float(value) is some(x) and x.is_finite() and (range.min else x) <= x <= (range.max else x)
    (:text(length), :text(text)) => has_length(length, text.char_count())
    (:list(item, length), :list(items)) =>
      has_length(length, items.size) and items.all(each => @accepts(item, each))
    (:record(record), :record(members)) => record.fields.all(
      field => if members.get(field.name) is some(member) {
        @accepts(field.shape, member)
      } else {
        field.presence is not :required
      }
    )
      and (record.unknown_fields != :reject or members.all((name, _) => is_declared(record, name)))
      and record.comparisons.all(comparison => holds(comparison, completed(record, members)))
      and record.needs.all(need => is_met(need, completed(record, members)))
    else => false
  }
}

// Says whether `cleaned` is what some alternative that accepts `sent` makes of it.
fn Model.cleans_to(self, shape: Shape, sent: Value, cleaned: Value) -> Bool {
  @accepts(shape, sent) and match (shape, sent, cleaned) {
    (:named(_), _, _) => @cleans_to(@node, sent, cleaned)
    (:either(shapes), _, _) => shapes.any(alternative => @cleans_to(alternative, sent, cleaned))
    (:list(item, _), :list(before), :list(after)) => before.size == after.size
      and List
        .filled_by(before.size, at => @cleans_to(item, before[at], after[at]))
        .all(is_right => is_right)
    (:record(record), :record(members), :record(after)) => {
      before = completed(record, members)
      before.size == after.size and before.all((name, member) => {
        field = record.fields.first_where(each => each.name == name)
        after.get(name) is some(result)
          and @cleans_to(field?.shape else Shape.anything, member, result)
      })
    }
    else => sent == cleaned
  }
}

fn Model.has_bad_default(self, shape: Shape) -> Bool {
  match shape {
    :either(shapes) => shapes.any(alternative => @has_bad_default(alternative))
    :list(item, _) => @has_bad_default(item)
    :record(record) => record.fields.any(
      field => @has_bad_default(field.shape)
        or (field.presence is :default(default) and not @accepts(field.shape, default))
    )
    else => false
  }
}

fn completed(record: RecordShape, members: Map<Text, Value>) -> Map<Text, Value> {
  var all = members.filter((name, _) => record.unknown_fields != :drop or is_declared(record, name))
  for field in record.fields {
    if field.presence is :default(default) and not all.has(field.name) { all[field.name] = default }
  }

  all
}

fn is_declared(record: RecordShape, name: Str) -> Bool {
  record.fields.any(field => field.name == name)
}

fn has_length(range: Range<Size>, size: Int) -> Bool {
  (range.min else 0) <= size <= (range.max else size)
}

fn as_float(value: Value) -> F64? {
  match value {
    :int(n) => F64(n)
    :float(x) => x
    else => none
  }
}

fn holds(comparison: Comparison, members: Map<Text, Value>) -> Bool {
  left = members.get(comparison.left) else return true
  right = members.get(comparison.right) else return true
  sign = difference(left, right) else return true
  match comparison.relation {
    :less => sign < 0
    :at_most => sign <= 0
    :equal => sign == 0
    :not_equal => sign != 0
    :at_least => sign >= 0
    :greater => sign > 0
  }
}

fn is_met(need: Need, members: Map<Text, Value>) -> Bool {
  members.has(need.needs) or not members.has(need.field)
}

fn is_located(error: RecordError, sent: Value) -> Bool {
  is_about_a_gap = error.problem is :missing | :required_with(_)
  var here = sent
  for at, step in error.path {
    match (copy here, step) {
      (:list(items), :index(index)) if index < items.size => here = items[index]
      (:record(members), :field(name)) =>
        here = members.get(name) else return is_about_a_gap and at == error.path.size - 1
      else => return false
    }
  }

  not is_about_a_gap
}

test "random schemas and records get the model's verdicts" (seed: u64) {
  var rng = random.new(seed)
  for _ in 0..10 {
    model = Model { node: either([random_record(edit rng, 1), random_record(edit rng, 0)]) }
    root = random_shape(edit rng, 2)
    has_bad_default = model.has_bad_default(root) or model.has_bad_default(model.node)
    schema = Schema.compile(root, define("Node", model.node)) catch SchemaError(e) {
      expect e.flaw is :endless_default | :conflicting_defaults(_)
        or (e.flaw is :bad_default(_) and has_bad_default)
      expect flaws(root, define("Node", model.node)).has(e)
      continue
    }

    expect not has_bad_default
    for _ in 0..10 {
      sent = random_value(edit rng, root, model.node, slip_odds: 8)
      match schema.check(sent) {
        :cleaned(cleaned) => {
          expect model.cleans_to(root, sent, cleaned)
          expect schema.check(cleaned) == :cleaned(cleaned)
        }
        :rejected(errors, _) => {
          expect not model.accepts(root, sent)
          expect not errors.is_empty() and errors.all(error => is_located(error, sent))
        }
      }
    }
  }
}

test "a record with the right tag is treated as if its alternative were the only one" (seed: u64) {
  var rng = random.new(seed)
  node = define("Node", :anything)
  for _ in 0..10 {
    shapes = ["p", "q", "r"].map(word => {
      var layout = random_layout(edit rng, 0)
      layout.fields.retain(field => field.shape is not :one_of(_))
      layout.comparisons = layout.comparisons.filter(
        rule => is_declared(layout, rule.left) and is_declared(layout, rule.right)
      )
      layout.needs = layout.needs.filter(
        need => is_declared(layout, need.field) and is_declared(layout, need.needs)
      )
      layout.fields.push(tag("type", word))
      Shape.record(layout)
    })

    // The other test covers schemas that are refused.
    all = Schema.compile(either(shapes), node) catch SchemaError(_) { continue }

    // The rest of the record was made for the first alternative, whichever the tag names.
    :record(members) = random_value(edit rng, shapes[0], :anything, slip_odds: 4) else continue
    for at, word in ["p", "q", "r"] {
      var tagged = members
      tagged["type"] = :text(word)
      expect all.check(:record(tagged)) == Schema.compile(shapes[at], node).check(:record(tagged))
    }
  }
}
