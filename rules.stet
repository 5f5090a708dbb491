// What it means for a value to follow a schema. The claims are stated in these terms, and none of
// this is ever run.

import ./form { Choice, Form, FormId, Forms, Layout }
import ./repair { RepairSort }
import ./repair_rules { as_read, counts_as_left_out, passes_as, repair_for }
import ./shape { Comparison, Need, Range, Relation }
import ./value { Kind, Order, Value }
import ./value_rules { are_same, is_of_kind, order_between }

// The value follows the schema, though it may need cleaning.
pub spec fn is_valid(forms: Forms, choice: Choice, value: Value) -> Bool {
  any id in choice.ids { is_valid_as(forms, id, value) }
}

pub spec fn is_valid_as(forms: Forms, id: FormId, value: Value) -> Bool {
  form = forms.all.get(id) else return false
  keeps_limits(forms, form, value) and match (form, value) {
    (:list(choice, _), :list(items)) => every item in items { is_valid(forms, choice, item) }
    (:record(layout), :record(members)) => has_valid_members(forms, layout, members)
    else => true
  }
}

pub spec fn has_valid_members(forms: Forms, layout: Layout, members: Map<Text, Value>) -> Bool {
  every name, member in members {
    if layout.slots.get(name) is some(slot) { is_valid(forms, slot.choice, member) }
  }
}

// The value follows the schema, and has no default left to fill in and no field left to drop.
pub spec fn is_clean(forms: Forms, choice: Choice, value: Value) -> Bool {
  any id in choice.ids { is_clean_as(forms, id, value) }
}

pub spec fn is_clean_as(forms: Forms, id: FormId, value: Value) -> Bool {
  form = forms.all.get(id) else return false
  keeps_limits(forms, form, value) and match (form, value) {
    (:list(choice, _), :list(items)) => every item in items { is_clean(forms, choice, item) }
    (:record(layout), :record(members)) =>
      is_complete(layout, members) and has_clean_members(forms, layout, members)
    else => true
  }
}

pub proof fn clean_is_valid(forms: Forms, choice: Choice, value: Value) {
  claim if is_clean(forms, choice, value) { is_valid(forms, choice, value) }

  match value {
    :list(items) => prove every item in items {
      every inner: Choice {
        if is_clean(forms, inner, item) { is_valid(forms, inner, item) }
      }
    } by {
      clean_is_valid(forms, inner, item)
    }
    :record(members) => prove every _, member in members {
      every inner: Choice {
        if is_clean(forms, inner, member) { is_valid(forms, inner, member) }
      }
    } by {
      clean_is_valid(forms, inner, member)
    }
    else => {}
  }
}

pub spec fn has_clean_members(forms: Forms, layout: Layout, members: Map<Text, Value>) -> Bool {
  every name, member in members {
    if layout.slots.get(name) is some(slot) { is_clean(forms, slot.choice, member) }
  }
}

pub spec fn is_complete(layout: Layout, members: Map<Text, Value>) -> Bool {
  (every name, slot in layout.slots {
    if slot.presence is :default(_) { members.has(name) }
  }) and (layout.unknown_fields != :drop or has_only_known_fields(layout, members))
}

// `cleaned` is `sent` with nothing added but defaults, nothing missing but unknown fields that the
// schema drops and blanks that count as left out, and nothing altered but by its place's repair.
// Unless it needed no cleaning, one alternative that takes it has done all of its own cleaning, and
// not just enough for the result to fit another. That one needs no repairs, if any needs none.
pub spec fn is_faithful(
  forms: Forms,
  allowed: [RepairSort],
  choice: Choice,
  sent: Value,
  cleaned: Value,
) -> Bool {
  if identical(sent, cleaned) and is_clean(forms, choice, sent) { return true }
  if repair_for(forms, allowed, choice, sent) is not none {
    return identical(cleaned, as_read(forms, allowed, choice, sent))
  }

  any id in choice.ids {
    passes_as(forms, allowed, id, sent)
      and (is_valid_as(forms, id, sent) or not is_valid(forms, choice, sent))
      and match (forms.all.get(id), sent, cleaned) {
        (some(:list(item_choice, _)), :list(before), :list(after)) =>
          has_faithful_items(forms, allowed, item_choice, before, after)
        (some(:record(layout)), :record(before), :record(after)) => has_faithful_members(
          forms, allowed, layout, before, after,
        )
          and is_complete(layout, after)
          and every name, member in before {
            after.has(name) or may_be_removed(forms, allowed, layout, name, member)
          }
        else => false
      }
  }
}

pub spec fn has_faithful_items(
  forms: Forms,
  allowed: [RepairSort],
  choice: Choice,
  sent: [Value],
  cleaned: [Value],
) -> Bool {
  sent.size == cleaned.size
    and every at, item in cleaned { is_faithful(forms, allowed, choice, sent[at], item) }
}

pub spec fn has_faithful_members(
  forms: Forms,
  allowed: [RepairSort],
  layout: Layout,
  sent: Map<Text, Value>,
  cleaned: Map<Text, Value>,
) -> Bool {
  every name, member in cleaned {
    if layout.slots.get(name) is some(slot) {
      if sent.get(name) is some(source) and not counts_as_left_out(forms, allowed, slot, source) {
        is_faithful(forms, allowed, slot.choice, source, member)
      } else {
        slot.presence is :default(default) and is_faithful(forms, [], slot.choice, default, member)
      }
    } else {
      identical(sent.get(name), some(member))
    }
  }
}

pub spec fn may_be_removed(
  forms: Forms,
  allowed: [RepairSort],
  layout: Layout,
  name: Str,
  member: Value,
) -> Bool {
  slot = layout.slots.get(name) else return layout.unknown_fields == :drop
  counts_as_left_out(forms, allowed, slot, member)
}

// No default breaks its own field's limits.
pub spec fn has_valid_defaults(forms: Forms) -> Bool {
  every form in forms.all {
    if form is :record(layout) { has_valid_own_defaults(forms, layout) }
  }
}

pub spec fn has_valid_own_defaults(forms: Forms, layout: Layout) -> Bool {
  every _, slot in layout.slots {
    if slot.presence is :default(default) { is_valid(forms, slot.choice, default) }
  }
}

// The value keeps the form's own limits, leaving aside the shapes of its parts.
pub spec fn keeps_limits(forms: Forms, form: Form, value: Value) -> Bool {
  match (form, value) {
    (:anything, _) | (:null, :null) | (:bool, :bool(_)) => true
    (:integer(range), :int(number)) => (if range.min is some(min) { min <= number })
      and (if range.max is some(max) { number <= max })
    (:number(range), :int(_)) => is_between(range, value)
    (:number(range), :float(number)) => number.is_finite() and is_between(range, value)
    (:text(length), :text(text)) => has_length(length, text.char_count())
    (:one_of(listing), _) => any each in listing.values { are_same(each, value) }
    (:list(_, length), :list(items)) => has_length(length, items.size)
    (:record(layout), :record(members)) => keeps_layout(forms, layout, members)
    else => false
  }
}

pub spec fn is_between(range: Range<F64>, number: Value) -> Bool {
  (if range.min is some(min) { order_between(number, :float(min)) != :less })
    and (if range.max is some(max) { order_between(number, :float(max)) != :greater })
}

pub spec fn has_length(range: Range<Size>, length: Int) -> Bool {
  (if range.min is some(min) { min <= length }) and (if range.max is some(max) { length <= max })
}

pub spec fn keeps_layout(forms: Forms, layout: Layout, members: Map<Text, Value>) -> Bool {
  has_right_names(layout, members)
    and (every comparison in layout.comparisons { holds(forms, comparison, layout, members) })
    and every need in layout.needs { is_met(need, layout, members) }
}

pub spec fn is_met(need: Need, layout: Layout, members: Map<Text, Value>) -> Bool {
  if field_value(layout, members, need.field) is not none {
    field_value(layout, members, need.needs) is not none
  }
}

pub spec fn has_right_names(layout: Layout, members: Map<Text, Value>) -> Bool {
  (every name, slot in layout.slots {
    if slot.presence is :required { members.has(name) }
  }) and (layout.unknown_fields != :reject or has_only_known_fields(layout, members))
}

spec fn has_only_known_fields(layout: Layout, members: Map<Text, Value>) -> Bool {
  every name, _ in members { layout.slots.has(name) }
}

pub spec fn holds(
  forms: Forms,
  comparison: Comparison,
  layout: Layout,
  members: Map<Text, Value>,
) -> Bool {
  left = field_value(layout, members, comparison.left)
  right = field_value(layout, members, comparison.right)
  holds_between(forms, comparison, layout, left, right)
}

// A comparison only applies to values of its fields' kind. Any others break the schema anyway.
pub spec fn holds_between(
  forms: Forms,
  comparison: Comparison,
  layout: Layout,
  left_field: Value?,
  right_field: Value?,
) -> Bool {
  left = left_field else return true
  right = right_field else return true
  if layout.slots.get(comparison.left) is some(slot)
      and not takes_kind(forms, slot.choice, left.kind()) {
    return true
  }

  if order_between(left, right) is some(order) { is_in_relation(comparison.relation, order) }
}

pub spec fn takes_kind(forms: Forms, choice: Choice, kind: Kind) -> Bool {
  any id in choice.ids { forms.all.get(id) is some(form) and is_for_kind(form, kind) }
}

// The form is meant for values of this kind, though it may have limits that they break.
pub spec fn is_for_kind(form: Form, kind: Kind) -> Bool {
  match (form, kind) {
    (:anything, _) | (:null, :null) | (:bool, :bool) | (:integer(_) | :number(_), :number) => true
    (:text(_), :text) | (:list(_, _), :list) | (:record(_), :record) => true
    (:one_of(listing), _) => any each in listing.values { is_of_kind(each, kind) }
    else => false
  }
}

pub proof fn valid_is_taken(forms: Forms, choice: Choice, value: Value) {
  claim if is_valid(forms, choice, value) { takes_kind(forms, choice, value.kind()) }
}

pub spec fn field_value(layout: Layout, members: Map<Text, Value>, name: Str) -> Value? {
  if members.get(name) is some(member) { member } else { default_of(layout, name) }
}

pub spec fn default_of(layout: Layout, name: Str) -> Value? {
  if layout.slots.get(name) is some(slot) and slot.presence is :default(default) {
    default
  } else {
    none
  }
}

pub spec fn is_in_relation(relation: Relation, order: Order) -> Bool {
  match relation {
    :less => order == :less
    :at_most => order != :greater
    :equal => order == :same
    :not_equal => order != :same
    :at_least => order != :less
    :greater => order == :greater
  }
}
