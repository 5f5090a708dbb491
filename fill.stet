// Cleans up a value that has no errors.

import ./form { Choice, Forms, Layout }
import ./form_rules { is_linked_choice, is_linked_form, is_usable }
import ./memo { Memo, describe_items, describe_members }
import ./plans { FieldPlans, Plan, Plans, are_field_plans, are_member_plans, are_plans, is_plan }
import ./reading { Reading, is_left_out, read_value }
import ./repair { RepairSort }
import ./repair_rules { as_read, has_passing_members, keeps_layout_as_read, passes }
import ./rules {
  has_clean_members, has_faithful_items, has_faithful_members, is_clean, is_complete, is_faithful,
  keeps_layout, may_be_removed,
}
import ./value { Value }

// Returns the value with its repairs made and its defaults filled in, and without the fields that
// the schema drops.
pub fn fill(
  forms: Forms,
  plans: Plans,
  allowed: [RepairSort],
  choice: Choice,
  value: Value,
  edit memo: Memo,
) -> Value {
  proved require is_usable(forms) and is_linked_choice(forms, choice)
  proved require are_plans(plans, forms) and passes(forms, allowed, choice, value)
  proved require memo.describes(forms, allowed, value)
  claim memo.describes(forms, allowed, value)
  claim is_clean(forms, choice, result)
  claim is_faithful(forms, allowed, choice, value, result)
  claim if result is :list(_) | :record(_) {
    value.kind() == result.kind()
  } else {
    identical(result, as_read(forms, allowed, choice, value))
  }

  claim if is_clean(forms, choice, value) { identical(result, value) }

  Reading { best, substitute, .. } = read_value(forms, allowed, choice, value, edit memo)
  if substitute is some(repaired) { return repaired }
  if best.score.fit == :exact { return value }

  match (forms.form(best.id), value) {
    (:list(item_choice, _), :list(items)) =>
      :list(fill_items(forms, plans, allowed, item_choice, items, edit memo.parts))
    (:record(layout), :record(members)) => :record(
      fill_members(forms, plans, plans[best.id], allowed, layout, members, none, edit memo.parts)
    )
    else => never  // Only a list or a record can need cleaning.
  }
}

fn fill_items(
  forms: Forms,
  plans: Plans,
  allowed: [RepairSort],
  choice: Choice,
  items: [Value],
  edit parts: List<Memo>,
) -> List<Value> {
  proved require is_usable(forms) and is_linked_choice(forms, choice)
  proved require are_plans(plans, forms)
    and every item in items { passes(forms, allowed, choice, item) }
  proved require describe_items(parts, forms, allowed, items)
  claim describe_items(parts, forms, allowed, items)
  claim every item in result { is_clean(forms, choice, item) }
  claim has_faithful_items(forms, allowed, choice, items, result)

  var filled = List<Value>()
  for at, item in items {
    filled.push(fill(forms, plans, allowed, choice, item, edit parts[at]))
  }

  filled
}

// Cleans a record. The members of one that's in a default are `planned`, and need no `memos`.
// This is inlined, so that neither caller pays for the other's case.
inline fn fill_members(
  forms: Forms,
  plans: Plans,
  own_plans: FieldPlans,
  allowed: [RepairSort],
  layout: Layout,
  members: Map<Text, Value>,
  planned: [Plan]?,
  edit memos: List<Memo>,
) -> Map<Text, Value> {
  proved require is_usable(forms) and is_linked_form(forms, :record(layout))
  proved require are_plans(plans, forms) and are_field_plans(own_plans, forms, layout)
  proved require keeps_layout_as_read(forms, allowed, layout, members)
    and has_passing_members(forms, allowed, layout, members)
  proved require if planned is some(parts) {
    allowed.is_empty() and are_member_plans(parts, forms, layout, members)
  } else {
    describe_members(memos, forms, allowed, members)
  }

  claim if planned is none { describe_members(memos, forms, allowed, members) }
  claim has_cleaned_members(forms, allowed, layout, members, result)
  claim is_complete(layout, result)
  claim keeps_layout(forms, layout, result)

  var filled = Map<Text, Value>()
  for at in 0..members.size {
    invariant if planned is none { describe_members(memos, forms, allowed, members) }
    invariant has_cleaned_first(forms, allowed, layout, members, filled, at)

    name = members.key_at(at)
    member = members.value_at(at)
    slot = layout.slots.get(name) else {
      if layout.unknown_fields == :keep { filled[name] = member }
      continue
    }

    if planned is some(parts) {
      filled[name] = fill_by_plan(forms, plans, parts[at], slot.choice, member)
    } else if not is_left_out(forms, allowed, slot, member, edit memos[at]) {
      filled[name] = fill(forms, plans, allowed, slot.choice, member, edit memos[at])
    }
  }

  add_defaults(
    forms,
    plans,
    own_plans,
    layout,
    edit filled,
    proof_only(allowed),
    proof_only(members),
  )
  filled
}

// Completes a record whose members that were `sent` are cleaned already.
inline fn add_defaults(
  forms: Forms,
  plans: Plans,
  own_plans: FieldPlans,
  layout: Layout,
  edit filled: Map<Text, Value>,
  allowed: ProofOnly<List<RepairSort>>,
  sent: ProofOnly<Map<Text, Value>>,
) {
  proved require is_usable(forms) and is_linked_form(forms, :record(layout))
  proved require are_plans(plans, forms) and are_field_plans(own_plans, forms, layout)
  proved require keeps_layout_as_read(forms, allowed, layout, sent)
  proved require has_cleaned_members(forms, allowed, layout, sent, filled)
  claim has_cleaned_members(forms, allowed, layout, sent, filled)
  claim is_complete(layout, filled)
  claim keeps_layout(forms, layout, filled)

  for name, slot in layout.slots {
    invariant has_cleaned_members(forms, allowed, layout, sent, filled)
    invariant every each, other in layout.slots {
      if other.presence is :default(_) { filled.has(each) or _rest.has(each) }
    }

    if slot.presence is :default(default) and not filled.has(name) {
      filled[name] = fill_by_plan(forms, plans, own_plans[name], slot.choice, default)
    }
  }
}

// Cleans a default, or a part of one.
fn fill_by_plan(forms: Forms, plans: Plans, plan: Plan, choice: Choice, value: Value) -> Value {
  proved require is_usable(forms)
    and are_plans(plans, forms)
    and is_plan(plan, forms, choice, value)
  claim is_clean(forms, choice, result) and is_faithful(forms, [], choice, value, result)
  claim if result is :list(_) | :record(_) {
    value.kind() == result.kind()
  } else {
    identical(result, value)
  }

  :by_form(id, parts) = plan else return value
  match (forms.form(id), value) {
    (:list(item_choice, _), :list(items)) => :list(
      List.filled_by(
        items.size,
        at => fill_by_plan(forms, plans, parts[at], item_choice, items[at]),
      )
    )
    (:record(layout), :record(members)) => {
      var no_memos = List<Memo>()
      :record(fill_members(forms, plans, plans[id], [], layout, members, parts, edit no_memos))
    }
    else => never  // Only a list or a record can need cleaning.
  }
}

// Each member that's filled in is clean, and each that was sent is there unless it may be removed.
spec fn has_cleaned_members(
  forms: Forms,
  allowed: [RepairSort],
  layout: Layout,
  sent: Map<Text, Value>,
  filled: Map<Text, Value>,
) -> Bool {
  has_cleaned_first(forms, allowed, layout, sent, filled, sent.size)
}

// The same, when only the first `count` of those that were sent have been seen to.
spec fn has_cleaned_first(
  forms: Forms,
  allowed: [RepairSort],
  layout: Layout,
  sent: Map<Text, Value>,
  filled: Map<Text, Value>,
  count: Int,
) -> Bool {
  has_clean_members(forms, layout, filled)
    and has_faithful_members(forms, allowed, layout, sent, filled)
    and (every name, _ in filled { layout.slots.has(name) or layout.unknown_fields == :keep })
    and every at in 0..min(count, sent.size) {
      filled.has(sent.key_at(at))
        or may_be_removed(forms, allowed, layout, sent.key_at(at), sent.value_at(at))
    }
}
