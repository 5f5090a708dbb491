// Short ways to write schemas and records in tests.

import json
import ../flaw { SchemaError }
import ../recordcheck { Schema }
import ../shape { Field, Range, RecordShape, Shape, UnknownFields }
import ../value { Value }

pub fn integer(min: Int? = none, max: Int? = none) -> Shape { :integer(Range { min, max }) }
pub fn number(min: F64? = none, max: F64? = none) -> Shape { :number(Range { min, max }) }
pub fn text(min: Size? = none, max: Size? = none) -> Shape { :text(Range { min, max }) }
pub fn one_of(words: [Str]) -> Shape { :one_of(words.map(word => Value.text(word))) }

pub fn list(item: Shape, min: Size? = none, max: Size? = none) -> Shape {
  :list(item, Range { min, max })
}

pub fn record(fields: [Field], unknown_fields: UnknownFields = :reject) -> Shape {
  :record(RecordShape { fields, unknown_fields })
}

pub fn either(shapes: [Shape]) -> Shape { :either(shapes) }

// The order of the alternatives only matters in a tie, so the tests try both.
pub fn in_both_orders(shapes: [Shape]) -> Shape {
  either(if each(true, false) { shapes } else { shapes.reversed() })
}

pub fn define(name: Str, shape: Shape) -> Map<Text, Shape> { Map.of_pairs([(Text(name), shape)]) }

pub fn tag(name: Str, word: Str) -> Field { required(name, one_of([word])) }
pub fn required(name: Str, shape: Shape) -> Field { Field { name, shape } }
pub fn optional(name: Str, shape: Shape) -> Field { Field { name, shape, presence: :optional } }

pub fn defaulted(name: Str, shape: Shape, default: Str) -> Field {
  Field { name, shape, presence: :default(parse(default)) }
}

pub fn parse(source: Str) -> Value {
  document = json.parse(source) catch e { panic("a test's JSON is wrong: {e}") }
  value_of(document.root())
}

fn value_of(node: json.Node) -> Value {
  match node.value() {
    :null => :null
    :bool(truth) => :bool(truth)
    :number(digits) => if digits.to_int() is some(whole) {
      :int(whole)
    } else {
      :float(digits.to_float() else panic("not a number"))
    }
    :text(words) => :text(words)
    :list(items) => :list(items.map(value_of))
    :object(members) =>
      :record(Map.of_pairs(members.map(member => (Text(member.name), value_of(member.value)))))
    :missing | :raw => panic("the whole document was parsed")
  }
}

// Returns the text of each error in a record that's given as JSON.
pub fn errors(shape: Shape, source: Str, definitions: Map<Text, Shape> = Map()) -> List<Text> {
  match Schema.compile(shape, definitions).check(parse(source)) {
    :cleaned(_) => []
    :rejected(found, _) => found.map(error => "{error}")
  }
}

// Cleans a record that's given as JSON, and expects the result to pass again unchanged.
pub fn cleaned(shape: Shape, source: Str, definitions: Map<Text, Shape> = Map()) -> Value {
  schema = Schema.compile(shape, definitions)
  :cleaned(value) = schema.check(parse(source)) else panic("the record was rejected")
  expect schema.check(value) == :cleaned(value)
  value
}

// Returns why a schema is refused, or none if it isn't.
pub fn refusal(shape: Shape, definitions: Map<Text, Shape> = Map()) -> Text? {
  _ = Schema.compile(shape, definitions) catch SchemaError(e) { return "{e}" }
  none
}
