// A schema after it's compiled.

import ./shape { Range }
import ./value { Kind, Value }

// A compiled shape.
pub type Form =
  | anything
  | null
  | bool
  | integer(Range<Int>)
  | number(Range<F64>)
  | text(Range<Size>)
  | one_of(List<Value>)

pub fn Form.takes(self, kind: Kind) -> Bool {
  match self {
    :anything => true
    :null => kind == :null
    :bool => kind == :bool
    :integer(_) | :number(_) => kind == :number
    :text(_) => kind == :text
    :one_of(allowed) => allowed.any(value => value.kind() == kind)
  }
}
