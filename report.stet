// Lists the repairs that `fill` makes, each with its location.

import ./form { Choice, Forms }
import ./path { Step }
import ./problem { ErrorLimit }
import ./reading { Reading, is_left_out, read_value }
import ./repair { Repair, RepairSort }
import ./score { Memo }
import ./value { Value }

// Returns the first repairs, up to the limit, in the order that errors at those values would have.
pub fn repairs_in(
  forms: Forms,
  allowed: [RepairSort],
  choice: Choice,
  value: Value,
  limit: ErrorLimit,
  edit memo: Memo,
) -> List<Repair> {
  var path = List<Step>(), repairs = List<Repair>()
  report(forms, allowed, choice, value, limit, edit memo, edit path, edit repairs)
  repairs
}

// Adds the repairs in `value`, which is at `path`, while there's room.
fn report(
  forms: Forms,
  allowed: [RepairSort],
  choice: Choice,
  value: Value,
  limit: ErrorLimit,
  edit memo: Memo,
  edit path: List<Step>,
  edit repairs: List<Repair>,
) {
  Reading { best, repair, .. } = read_value(forms, allowed, choice, value, edit memo)
  if best.score.fit != :after_repairs { return }
  if repair is some(sort) {
    repairs.push(Repair { path, sort })
    return
  }

  match (forms.form(best.id), value) {
    (:list(item_choice, _), :list(items)) => for index, item in items {
      if repairs.size == limit { return }
      path.push(:index(index))
      report(
        forms,
        allowed,
        item_choice,
        item,
        limit,
        edit memo.parts[index],
        edit path,
        edit repairs,
      )
      _ = path.pop()
    }
    (:record(layout), :record(members)) => for at in 0..members.size {
      if repairs.size == limit { return }
      slot = layout.slots.get(members.key_at(at)) else continue
      member = members.value_at(at)
      path.push(:field(members.key_at(at)))
      if is_left_out(forms, allowed, slot, member, edit memo.parts[at]) {
        repairs.push(Repair { path, sort: :blank })
      } else {
        report(
          forms,
          allowed,
          slot.choice,
          member,
          limit,
          edit memo.parts[at],
          edit path,
          edit repairs,
        )
      }

      _ = path.pop()
    }
    else => never  // Only a list or a record has parts to repair.
  }
}
