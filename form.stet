// A schema after it's compiled.

import ./shape { Presence, Range, UnknownFields }
import ./value { Kind, Value }

// All of a schema's forms, which refer to each other by their positions here.
pub data Forms { all: List<Form> = [] }

pub type FormId = Size

pub fn Forms.form(self, id: FormId) -> read Form { @all[id] }

// The alternatives for one place in a record. A shape that isn't an `either` has just one, and an
// `either` inside another is merged into it, so that all of the alternatives compete directly.
pub type Choice = List<FormId>

// A compiled shape that has no alternatives at its top.
pub type Form =
  | anything
  | null
  | bool
  | integer(Range<Int>)
  | number(Range<F64>)
  | text(Range<Size>)
  | one_of(List<Value>)
  | list(item: Choice, length: Range<Size>)
  | record(Layout)

// A compiled record shape, with a slot for each field's name.
pub data Layout { slots: Map<Text, Slot>, unknown_fields: UnknownFields }

// `place` says where the field is in the schema, for a SchemaError.
pub data Slot { choice: Choice, presence: Presence, place: Text }

pub fn Form.takes(self, kind: Kind) -> Bool {
  match self {
    :anything => true
    :null => kind == :null
    :bool => kind == :bool
    :integer(_) | :number(_) => kind == :number
    :text(_) => kind == :text
    :one_of(allowed) => allowed.any(value => value.kind() == kind)
    :list(_, _) => kind == :list
    :record(_) => kind == :record
  }
}
