// A schema after it's compiled.

import ./shape { Presence, Range, UnknownFields }
import ./value { Kind, Value }

// All of a schema's forms, which refer to each other by their positions here.
pub data Forms { all: List<Form> = [] }

pub type FormId = Size

pub fn Forms.form(self, id: FormId) -> read Form { @all[id] }

// A compiled shape.
pub type Form =
  | anything
  | null
  | bool
  | integer(Range<Int>)
  | number(Range<F64>)
  | text(Range<Size>)
  | one_of(List<Value>)
  | list(item: FormId, length: Range<Size>)
  | record(Layout)

// A compiled record shape, with a slot for each field's name.
pub data Layout { slots: Map<Text, Slot>, unknown_fields: UnknownFields }

pub data Slot { form: FormId, presence: Presence }

pub fn Form.takes(self, kind: Kind) -> Bool {
  match self {
    :anything => true
    :null => kind == :null
    :bool => kind == :bool
    :integer(_) | :number(_) => kind == :number
    :text(_) => kind == :text
    :one_of(allowed) => allowed.any(value => value.kind() == kind)
    :list(_, _) => kind == :list
    :record(_) => kind == :record
  }
}
