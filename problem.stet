// What can be wrong with a record.

import json
import ./path { Step, is_invisible, name_text, part_at, path_text, quote_escaping }
import ./shape { Relation }
import ./value { Kind, Value, float_text }

// A problem, and its location in the record as that was sent. The whole record's path is empty.
pub data RecordError { path: List<Step>, problem: Problem }

pub RecordError is Shown {
  fn text(self) -> Text {
    if @path.is_empty() { "{@problem}" } else { "{path_text(@path)}: {@problem}" }
  }
}

// The most errors that a rejection may list, and the most repairs that a cleaned record may.
pub type ErrorLimit = Int where it >= 1

// A :missing error leads to a record that exists, and names a field that isn't in it. So does a
// :required_with error, unless that field was taken as left out. Any other leads to a value that
// exists.
pub spec fn RecordError.points_into(self, whole: Value) -> Bool {
  if @problem is not :missing | :required_with(_) { return part_at(whole, @path) is not none }

  @path.last() is some(:field(name))
    and part_at(whole, @path[..@path.size - 1]) is some(:record(members))
    and (not members.has(name) or @problem is :required_with(_))
}

pub fn field_error(name: Str, take problem: Problem) -> RecordError {
  RecordError { path: [:field(name)], problem }
}

// What's wrong with a value. Its text never quotes that value, so it doesn't leak into logs.
pub type Problem =
  | missing
  | unknown_field
  | wrong_kind(expected: List<Kind>, found: Kind)
  | not_an_integer
  | not_finite
  | too_small(min: Value)
  | too_large(max: Value)
  | too_short(min: Size)
  | too_long(max: Size)
  | not_listed(allowed: List<Value>)
  // The field isn't in this relation to the field `other`, of the same record.
  | comparison(relation: Relation, other: Text)
  // The field is left out, though the record has the field `other`, which needs it.
  | required_with(other: Text)

pub Problem is Shown {
  fn text(self) -> Text {
    match self {
      :missing => "is required"
      :unknown_field => "isn't a known field"
      :wrong_kind(expected, found) =>
        "must be {expected.map(kind => kind.noun).join(" or ")}, not {found.noun}"
      :not_an_integer => "must be an integer"
      :not_finite => "must be a finite number"
      :too_small(min) => "must be at least {literal(min)}"
      :too_large(max) => "must be at most {literal(max)}"
      :too_short(min) => "must have a length of at least {min}"
      :too_long(max) => "must have a length of at most {max}"
      :comparison(relation, other) => "{relation.words} {name_text(other)}"
      :required_with(other) => "is required with {name_text(other)}"
      :not_listed(allowed) => "must be {allowed.map(literal).join(" or ")}"
    }
  }
}

// Writes a value from the schema much as JSON would.
fn literal(value: Value) -> Text {
  match value {
    :null => "null"
    :bool(truth) => "{truth}"
    :int(number) => "{number}"
    :float(number) => float_text(number)
    :text(text) => json.quote(text)
    :list(items) => "[{items.map(literal).join(", ")}]"
    :record(members) => {
      pairs =
        members.map((name, member) => "{quote_escaping(name, is_invisible)}: {literal(member)}")
      "\{{pairs.join(", ")}}"
    }
  }
}
