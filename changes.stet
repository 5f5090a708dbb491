// A record's fields as its comparisons and needs see them, which is after any repairs.

import ./descent { work_left }
import ./form { Form, Forms, Layout }
import ./form_rules { is_linked_form, is_usable }
import ./memo { Memo, describe_parts }
import ./reading { is_left_out, read_value }
import ./repair { RepairSort }
import ./repair_rules { member_as_read }
import ./value { Value }

// What each of a record's fields is read as, if that isn't what was sent. It's none for one that
// counts as left out.
pub type Changes = Map<Text, Value?>

pub const no_changes: Changes = Map()

// Finds the changes that a record's comparisons and needs have to go by. The record isn't copied
// with them made, since that would copy its parts again at each level, for each alternative.
pub fn changes_in_fields(
  forms: Forms,
  allowed: [RepairSort],
  form: Form,
  value: Value,
  edit parts: List<Memo>,
) -> Changes {
  decreases work_left(value, :changes_in_fields)
  proved require is_usable(forms) and is_linked_form(forms, form)
  proved require describe_parts(parts, forms, allowed, value)
  claim describe_parts(parts, forms, allowed, value)
  claim are_changes_in(result, forms, allowed, form, value)

  var changes = Changes()
  (:record(layout), :record(members)) = (form, value) else return changes
  if allowed.is_empty() or (layout.comparisons.is_empty() and layout.needs.is_empty()) {
    return changes
  }

  for at in 0..members.size {
    invariant describe_parts(parts, forms, allowed, value)
    invariant every name, _ in changes { members.position(name) is some(i) and i < at }
    invariant every i in 0..at {
      is_change(changes, forms, allowed, layout, members, members.key_at(i))
    }

    name = members.key_at(at)
    slot = layout.slots.get(name) else continue
    member = members.value_at(at)
    if is_left_out(forms, allowed, slot, member, edit parts[at]) {
      changes[name] = none
    } else if read_value(forms, allowed, slot.choice, member, edit parts[at]).substitute
        is some(substitute) {
      changes[name] = substitute
    }
  }

  changes
}

// A field that was sent counts as what it's read as.
pub fn sent_member(members: Map<Text, Value>, changes: Changes, name: Str) -> read Value? {
  if changes.get(name) is some(changed) { changed } else { members.get(name) }
}

// A field that's left out counts as its default, so a verdict is the same after cleaning.
pub fn sent_or_default(
  members: Map<Text, Value>,
  changes: Changes,
  layout: Layout,
  name: Str,
) -> read Value? {
  if sent_member(members, changes, name) is some(member) { return member }
  slot = try layout.slots.get(name)
  if slot.presence is :default(default) { default } else { none }
}

pub spec fn are_changes(
  changes: Changes,
  forms: Forms,
  allowed: [RepairSort],
  layout: Layout,
  members: Map<Text, Value>,
) -> Bool {
  (every comparison in layout.comparisons {
    is_change(changes, forms, allowed, layout, members, comparison.left)
      and is_change(changes, forms, allowed, layout, members, comparison.right)
  })
    and every need in layout.needs {
      is_change(changes, forms, allowed, layout, members, need.field)
        and is_change(changes, forms, allowed, layout, members, need.needs)
    }
}

spec fn is_change(
  changes: Changes,
  forms: Forms,
  allowed: [RepairSort],
  layout: Layout,
  members: Map<Text, Value>,
  name: Str,
) -> Bool {
  expected = member_as_read(forms, allowed, layout, members, name)
  if changes.get(name) is some(changed) {
    identical(changed, expected)
  } else {
    identical(members.get(name), expected)
  }
}

pub spec fn are_changes_in(
  changes: Changes,
  forms: Forms,
  allowed: [RepairSort],
  form: Form,
  value: Value,
) -> Bool {
  if (form, value) is (:record(layout), :record(members)) {
    are_changes(changes, forms, allowed, layout, members)
  }
}
