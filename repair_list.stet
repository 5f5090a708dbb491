// Lists the repairs that `fill` makes, each with its location.

import ./form { Choice, Forms }
import ./form_rules { is_linked_choice, is_usable }
import ./memo { Memo }
import ./path { Step, part_at }
import ./problem { ErrorLimit }
import ./reading { Reading, is_left_out, read_value }
import ./repair { Repair, RepairSort }
import ./repair_rules { passes, passes_as, valid_members_are_read_as_sent }
import ./rules { is_valid }
import ./value { Value }

// Returns the first repairs, up to the limit, in the order that errors at those values would have.
pub fn repairs_in(
  forms: Forms,
  allowed: [RepairSort],
  choice: Choice,
  value: Value,
  limit: ErrorLimit,
  edit memo: Memo,
) -> List<Repair> {
  proved require is_usable(forms) and is_linked_choice(forms, choice)
  proved require memo.describes(forms, allowed, value) and passes(forms, allowed, choice, value)
  claim memo.describes(forms, allowed, value)
  claim result.size <= limit and result.is_empty() == is_valid(forms, choice, value)
  claim every repair in result {
    allowed.has(repair.sort) and part_at(value, repair.path) is not none
  }

  var path = List<Step>(), repairs = List<Repair>()
  add_repairs(
    forms,
    allowed,
    choice,
    value,
    limit,
    edit memo,
    edit path,
    edit repairs,
    proof_only(value),
  )
  repairs
}

// Adds the repairs in `value`, which is at `path` in `whole`, while there's room.
fn add_repairs(
  forms: Forms,
  allowed: [RepairSort],
  choice: Choice,
  value: Value,
  limit: ErrorLimit,
  edit memo: Memo,
  edit path: List<Step>,
  edit repairs: List<Repair>,
  whole: ProofOnly<Value>,
) {
  proved require is_usable(forms) and is_linked_choice(forms, choice)
  proved require memo.describes(forms, allowed, value) and passes(forms, allowed, choice, value)
  proved require identical(part_at(whole, path), some(value)) and repairs.size < limit
  proved require every repair in repairs {
    allowed.has(repair.sort) and part_at(whole, repair.path) is not none
  }

  claim memo.describes(forms, allowed, value) and path == old path and repairs.size <= limit
  claim every repair in repairs {
    allowed.has(repair.sort) and part_at(whole, repair.path) is not none
  }

  claim if is_valid(forms, choice, value) {
    repairs.size == old repairs.size
  } else {
    repairs.size > old repairs.size
  }

  Reading { best, repair, .. } = read_value(forms, allowed, choice, value, edit memo)
  if best.score.fit != :after_repairs { return }
  if repair is some(sort) {
    repairs.push(Repair { path, sort })
    return
  }

  // Without this step, the proof takes a long search to see that each part passes.
  prove passes_as(forms, allowed, best.id, value)
  proof valid_members_are_read_as_sent(forms, allowed, forms.all[best.id], value)
  match (forms.form(best.id), value) {
    (:list(item_choice, _), :list(items)) => for index, item in items {
      invariant repairs.size > old repairs.size
        or every i in 0..index { is_valid(forms, item_choice, items[i]) }

      if repairs.size == limit { return }
      path.push(:index(index))
      add_repairs(
        forms,
        allowed,
        item_choice,
        item,
        limit,
        edit memo.parts[index],
        edit path,
        edit repairs,
        whole,
      )
      _ = path.pop()
    }
    (:record(layout), :record(members)) => for at in 0..members.size {
      // Without these first two, the proof takes a long search.
      invariant memo.describes(forms, allowed, value) and path == old path and repairs.size <= limit
      invariant every each in repairs {
        allowed.has(each.sort) and part_at(whole, each.path) is not none
      }

      invariant repairs.size > old repairs.size or every i in 0..at {
        if layout.slots.get(members.key_at(i)) is some(slot) {
          is_valid(forms, slot.choice, members.value_at(i))
        }
      }

      if repairs.size == limit { return }
      slot = layout.slots.get(members.key_at(at)) else continue
      member = members.value_at(at)

      // The proof is slow to find this by itself.
      prove memo.parts[at].describes(forms, allowed, member)
      path.push(:field(members.key_at(at)))
      if is_left_out(forms, allowed, slot, member, edit memo.parts[at]) {
        repairs.push(Repair { path, sort: :blank })
      } else {
        add_repairs(
          forms,
          allowed,
          slot.choice,
          member,
          limit,
          edit memo.parts[at],
          edit path,
          edit repairs,
          whole,
        )
      }

      _ = path.pop()
    }
    else => never  // Only a list or a record has parts to repair.
  }
}
