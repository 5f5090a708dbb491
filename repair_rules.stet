// What it means for a value to follow a schema once it's repaired. What a text says as a number, a
// truth or a blank is taken from slips.stet, and is only tested.

import ./form { Choice, Form, FormId, Forms, Layout, Slot }
import ./repair { RepairSort, kind_given }
import ./rules {
  clean_is_valid, default_of, has_clean_members, is_clean, has_right_names, has_valid_members,
  holds_between, is_valid, keeps_limits, takes_kind,
}
import ./shape { Comparison, Need }
import ./slips { as_number, as_truth, is_ambiguous, is_blank, matches }
import ./value { Value }

// The value follows the schema, as it was sent or after the allowed repairs.
pub spec fn passes(forms: Forms, allowed: [RepairSort], choice: Choice, value: Value) -> Bool {
  repair_for(forms, allowed, choice, value) is not none
    or any id in choice.ids { passes_as(forms, allowed, id, value) }
}

// The value follows this alternative, after any repairs that its parts get under it.
pub spec fn passes_as(forms: Forms, allowed: [RepairSort], id: FormId, value: Value) -> Bool {
  form = forms.all.get(id) else return false
  keeps_limits_as_read(forms, allowed, form, value) and match (form, value) {
    (:list(choice, _), :list(items)) => every item in items { passes(forms, allowed, choice, item) }
    (:record(layout), :record(members)) => has_passing_members(forms, allowed, layout, members)
    else => true
  }
}

pub spec fn has_passing_members(
  forms: Forms,
  allowed: [RepairSort],
  layout: Layout,
  members: Map<Text, Value>,
) -> Bool {
  every name, member in members {
    if layout.slots.get(name) is some(slot) {
      counts_as_left_out(forms, allowed, slot, member)
        or passes(forms, allowed, slot.choice, member)
    }
  }
}

// The first allowed repair whose result the place accepts, unless it accepts the value as sent.
pub spec fn repair_for(
  forms: Forms,
  allowed: [RepairSort],
  choice: Choice,
  sent: Value,
) -> RepairSort? {
  if is_valid(forms, choice, sent) { return none }
  if allowed.has(:listed) and is_accepted(forms, choice, :listed, sent) { return :listed }
  if allowed.has(:number) and is_accepted(forms, choice, :number, sent) { return :number }
  if allowed.has(:truth) and is_accepted(forms, choice, :truth, sent) { return :truth }

  none
}

pub spec fn is_accepted(forms: Forms, choice: Choice, sort: RepairSort, sent: Value) -> Bool {
  result_of(forms, choice.ids, sort, sent) is some(value)
    and is_valid(forms, choice, value)
    and not is_ambiguous(forms, choice, value)
}

// What a repair makes of a value among these alternatives, whether or not they accept that.
pub spec fn result_of(forms: Forms, ids: [FormId], sort: RepairSort, sent: Value) -> Value? {
  opaque

  claim if result is some(value) {
    sent is :text(_) | :float(_)
      and value is not :list(_) | :record(_)
      and value.kind() == kind_given(sort)
  }

  match sort {
    :listed => only_match(forms, ids, sent)
    :number => as_number(sent)
    :truth => as_truth(sent)
    :blank => none
  }
}

pub spec fn only_match(forms: Forms, ids: [FormId], sent: Value) -> Value? {
  opaque

  claim if result is some(value) { is_only_match(forms, ids, sent, value) }
  claim every value: Value {
    if is_only_match(forms, ids, sent, value) { identical(result, some(value)) }
  }

  id = try ids.first_where(id => any each in values_in_form(forms, id) {
    is_only_match(forms, ids, sent, each)
  })

  values_in_form(forms, id).first_where(each => is_only_match(forms, ids, sent, each))
}

// It's a listed text that the sent one matches, and there's no other.
pub spec fn is_only_match(forms: Forms, ids: [FormId], sent: Value, value: Value) -> Bool {
  is_a_match(forms, ids, sent, value) and every id in ids {
    every each in values_in_form(forms, id) {
      if matches(sent, each) { identical(each, value) }
    }
  }
}

pub spec fn is_a_match(forms: Forms, ids: [FormId], sent: Value, value: Value) -> Bool {
  matches(sent, value) and any id in ids {
    any each in values_in_form(forms, id) { identical(each, value) }
  }
}

// The values that a form lists. Only a `one_of` has any.
pub spec fn values_in_form(forms: Forms, id: FormId) -> [Value] {
  if forms.all.get(id) is some(:one_of(listing)) { listing.values } else { [] }
}

// What a value is judged as at its place.
pub spec fn as_read(forms: Forms, allowed: [RepairSort], choice: Choice, sent: Value) -> Value {
  if repair_for(forms, allowed, choice, sent) is some(sort) {
    return result_of(forms, choice.ids, sort, sent) else sent
  }

  if not is_valid(forms, choice, sent)
      and allowed.has(:number)
      and takes_kind(forms, choice, :number) {
    return result_of(forms, choice.ids, :number, sent) else sent
  }

  sent
}

pub spec fn counts_as_left_out(
  forms: Forms,
  allowed: [RepairSort],
  slot: Slot,
  sent: Value,
) -> Bool {
  allowed.has(:blank)
    and slot.presence is not :required
    and is_blank(sent)
    and not is_valid(forms, slot.choice, sent)
    and repair_for(forms, allowed, slot.choice, sent) is none
}

// What a record's field is judged as, or none if it's left out or counts as left out.
pub spec fn member_as_read(
  forms: Forms,
  allowed: [RepairSort],
  layout: Layout,
  members: Map<Text, Value>,
  name: Str,
) -> Value? {
  member = try members.get(name)
  slot = layout.slots.get(name) else return member
  if counts_as_left_out(forms, allowed, slot, member) { return none }

  as_read(forms, allowed, slot.choice, member)
}

pub spec fn field_as_read(
  forms: Forms,
  allowed: [RepairSort],
  layout: Layout,
  members: Map<Text, Value>,
  name: Str,
) -> Value? {
  member_as_read(forms, allowed, layout, members, name) else default_of(layout, name)
}

pub spec fn holds_as_read(
  forms: Forms,
  allowed: [RepairSort],
  comparison: Comparison,
  layout: Layout,
  members: Map<Text, Value>,
) -> Bool {
  left = field_as_read(forms, allowed, layout, members, comparison.left)
  right = field_as_read(forms, allowed, layout, members, comparison.right)
  holds_between(forms, comparison, layout, left, right)
}

pub spec fn is_met_as_read(
  forms: Forms,
  allowed: [RepairSort],
  need: Need,
  layout: Layout,
  members: Map<Text, Value>,
) -> Bool {
  if field_as_read(forms, allowed, layout, members, need.field) is not none {
    field_as_read(forms, allowed, layout, members, need.needs) is not none
  }
}

// Of a form's own limits, only comparisons and needs look at values that may be repaired.
pub spec fn keeps_limits_as_read(
  forms: Forms,
  allowed: [RepairSort],
  form: Form,
  value: Value,
) -> Bool {
  match (form, value) {
    (:record(layout), :record(members)) => keeps_layout_as_read(forms, allowed, layout, members)
    else => keeps_limits(forms, form, value)
  }
}

pub spec fn keeps_layout_as_read(
  forms: Forms,
  allowed: [RepairSort],
  layout: Layout,
  members: Map<Text, Value>,
) -> Bool {
  has_right_names(layout, members)
    and (every comparison in layout.comparisons {
      holds_as_read(forms, allowed, comparison, layout, members)
    })
    and every need in layout.needs { is_met_as_read(forms, allowed, need, layout, members) }
}

pub proof fn valid_members_are_read_as_sent(
  forms: Forms,
  allowed: [RepairSort],
  form: Form,
  value: Value,
) {
  claim if form is :record(layout)
      and value is :record(members)
      and (allowed.is_empty()
        or has_valid_members(forms, layout, members)
        or has_clean_members(forms, layout, members)) {
    keeps_limits_as_read(forms, allowed, form, value) == keeps_limits(forms, form, value)
  }

  (:record(layout), :record(members)) = (form, value) else return
  prove every name, member in members {
    if layout.slots.get(name) is some(slot) and is_clean(forms, slot.choice, member) {
      is_valid(forms, slot.choice, member)
    }
  } by {
    if layout.slots.get(name) is some(known) { clean_is_valid(forms, known.choice, member) }
  }
}

pub proof fn passing_is_valid_without_repairs(
  forms: Forms,
  allowed: [RepairSort],
  choice: Choice,
  value: Value,
) {
  require allowed.is_empty()
  claim passes(forms, allowed, choice, value) == is_valid(forms, choice, value)

  match value {
    :list(items) => prove every item in items {
      every inner: Choice {
        passes(forms, allowed, inner, item) == is_valid(forms, inner, item)
      }
    } by {
      passing_is_valid_without_repairs(forms, allowed, inner, item)
    }
    :record(members) => prove every _, member in members {
      every inner: Choice {
        passes(forms, allowed, inner, member) == is_valid(forms, inner, member)
      }
    } by {
      passing_is_valid_without_repairs(forms, allowed, inner, member)
    }
    else => {}
  }

  prove every form in forms.all {
    keeps_limits_as_read(forms, allowed, form, value) == keeps_limits(forms, form, value)
  }
}
