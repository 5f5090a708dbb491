// A schema after it's compiled.

import ./error_rules { form_lists_exactly, has_all_listed }
import ./form_rules { is_linked_choice }
import ./index { distinct }
import ./listing { Listing }
import ./rules { is_for_kind, takes_kind }
import ./shape { Comparison, Need, Presence, Range, UnknownFields }
import ./spellings { Spellings, no_spellings }
import ./value { Kind, Value }

// All of a schema's forms and pools, which are referred to by their positions here, and the
// spellings that Listed mustn't pick between.
pub data Forms {
  all: List<Form> = [],
  pools: List<List<FormId>> = [],
  spellings: Spellings = no_spellings,
}

pub type FormId = Size
pub type PoolId = Size

pub fn Forms.form(self, id: FormId) -> read Form {
  proved require id < @all.size

  @all[id]
}

// The alternatives for one place in a record. A shape that isn't an `either` has just one, and an
// `either` inside another is merged into it, so that all of the alternatives compete directly.
pub data Choice {
  ids: List<FormId>,

  // The names of the fields that tell its record alternatives apart. See selectors.stet.
  selectors: Set<Text> = Set(),

  // The alternatives that compete for each kind of value, if any are shared. See pools.stet.
  pools: Map<Kind, PoolId> = Map(),

  // The name of the field that this is for. A list's items and the root have none.
  field: Text? = none,
}

// A compiled shape that has no alternatives at its top.
pub type Form =
  | anything
  | null
  | bool
  | integer(Range<Int>)
  | number(Range<F64>)
  | text(Range<Size>)
  | one_of(Listing)
  | list(item: Choice, length: Range<Size>)
  | record(Layout)

// A compiled record shape, with a slot for each field's name. `place` says where it is in the
// schema, for a SchemaError.
pub data Layout {
  slots: Map<Text, Slot>,
  unknown_fields: UnknownFields,
  comparisons: List<Comparison>,
  needs: List<Need>,
  place: Text,
}

pub data Slot { choice: Choice, presence: Presence }

pub fn Layout.place_of(self, name: Str) -> Text { "{@place}.{name}" }

// Lists the kinds of value that any of the alternatives takes.
pub fn Forms.kinds(self, choice: Choice) -> List<Kind> {
  proved require is_linked_choice(self, choice)
  claim every kind: Kind { result.has(kind) == takes_kind(self, choice, kind) }

  var kinds = List<Kind>()
  for at, kind in Kind.all {
    invariant every each: Kind {
      kinds.has(each) == (Int(each) < at and takes_kind(self, choice, each))
    }

    if @takes(choice, kind) { kinds.push(kind) }
  }

  kinds
}

// Lists the values that any of the alternatives lists, each once, in the schema's order.
pub fn Forms.allowed_values(self, choice: Choice) -> List<Value> {
  proved require every id in choice.ids { id < @all.size }
  claim has_all_listed(result, self, choice)
  claim every each in result {
    any id in choice.ids { form_lists_exactly(@all[id], each) }
  }

  var values = List<Value>()
  for at, id in choice.ids {
    invariant every earlier in choice.ids[..at] {
      every each: Value {
        if form_lists_exactly(@all[earlier], each) {
          any value in values { identical(value, each) }
        }
      }
    }

    if @form(id) is :one_of(listing) { values.extend(listing.values) }
  }

  distinct(values)
}

pub fn Forms.takes(self, choice: Choice, kind: Kind) -> Bool {
  proved require is_linked_choice(self, choice)
  claim result == takes_kind(self, choice, kind)

  // Many fields may share very many alternatives. If any of those takes the kind, then so does the
  // first in its pool.
  ids = if choice.pools.get(kind) is some(pool) { @pools[pool][..] } else { choice.ids[..] }
  ids.any(id => @form(id).takes(kind))
}

pub fn Form.takes(self, kind: Kind) -> Bool {
  claim result == is_for_kind(self, kind)

  match self {
    :anything => true
    :null => kind == :null
    :bool => kind == :bool
    :integer(_) | :number(_) => kind == :number
    :text(_) => kind == :text
    :one_of(listing) => listing.has_kind(kind)
    :list(_, _) => kind == :list
    :record(_) => kind == :record
  }
}
