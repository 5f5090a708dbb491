// Decides how a value is read at its place: as it was sent, or after a repair.

import ./attempts { attempt }
import ./descent { work_left }
import ./form { Choice, Forms, Slot }
import ./form_rules { is_linked_choice, is_usable }
import ./memo { Memo }
import ./ranking { closest }
import ./repair { RepairSort }
import ./repair_rules { as_read, counts_as_left_out, is_accepted, passes, repair_for }
import ./rules { is_clean, is_valid, takes_kind }
import ./score { Closest, Score, is_right }
import ./slips { is_blank }
import ./value { Value }

pub data Reading {
  // The alternative that's closest to the value as it's read.
  best: Closest,

  // The repair of the value itself. A list or a record only has those of its parts.
  repair: RepairSort? = none,

  // What the value is read as, if that isn't what was sent. With no repair, it's a number that
  // breaks the place's limits.
  substitute: Value? = none,
}

spec fn Reading.is_right(
  self,
  forms: Forms,
  allowed: [RepairSort],
  choice: Choice,
  sent: Value,
) -> Bool {
  Closest { id, score } = @best
  value = @substitute else sent
  @repair == repair_for(forms, allowed, choice, sent)
    and identical(value, as_read(forms, allowed, choice, sent))
    and choice.ids.has(id)
    and score.counts_repairs()
    and score.fit.passes() == passes(forms, allowed, choice, sent)
    and score.fit.passes_as_sent() == is_valid(forms, choice, sent)
    and (score.fit == :exact) == is_clean(forms, choice, sent)
    and (score.fit != :other_kind) == takes_kind(forms, choice, value.kind())
    and if @substitute is none {
      @repair is none and is_right(score, forms, allowed, id, sent)
    } else {
      sent is :text(_) | :float(_)
        and value is not :list(_) | :record(_)
        and forms.all.get(id) is some(form)
        and form.takes(value.kind())
        and score.fit == (if @repair is none { :faulty } else { :after_repairs })
        and score.fit.passes() == is_valid(forms, choice, value)
    }
}

// This is inlined, as is `is_left_out`, so that a check with no repairs doesn't pay for them.
pub inline fn read_value(
  forms: Forms,
  allowed: [RepairSort],
  choice: Choice,
  value: Value,
  edit memo: Memo,
) -> Reading {
  decreases work_left(value, :read_value)
  proved require is_usable(forms) and is_linked_choice(forms, choice)
  proved require memo.describes(forms, allowed, value)
  claim memo.describes(forms, allowed, value)
  claim result.is_right(forms, allowed, choice, value)

  best = closest(forms, allowed, choice, value, edit memo)
  if best.score.fit.passes() or allowed.is_empty() or value is not :text(_) | :float(_) {
    return Reading { best }
  }

  try_repairs(forms, allowed, choice, value, edit memo) else Reading { best }
}

// Returns none if the value is judged as it was sent.
fn try_repairs(
  forms: Forms,
  allowed: [RepairSort],
  choice: Choice,
  value: Value,
  edit memo: Memo,
) -> Reading? {
  proved require is_usable(forms) and is_linked_choice(forms, choice)
  proved require value is :text(_) | :float(_) and not is_valid(forms, choice, value)
  proved require memo.describes(forms, allowed, value)
  claim memo.describes(forms, allowed, value)
  claim if result is some(reading) {
    reading.is_right(forms, allowed, choice, value)
  } else {
    repair_for(forms, allowed, choice, value) is none
      and identical(as_read(forms, allowed, choice, value), value)
  }

  is_often_tried = memo.attempts.begin_try()
  var unrepaired: Reading? = none
  for at, sort in RepairSort.all {
    invariant memo.describes(forms, allowed, value)
    invariant every earlier: RepairSort {
      if Int(earlier) < at and allowed.has(earlier) {
        not is_accepted(forms, choice, earlier, value)
      }
    }

    invariant if unrepaired is some(reading) {
      at > Int(RepairSort.number)
        and if repair_for(forms, allowed, choice, value) is none {
          reading.is_right(forms, allowed, choice, value)
        }
    } else {
      if at > Int(RepairSort.number) and repair_for(forms, allowed, choice, value) is none {
        identical(as_read(forms, allowed, choice, value), value)
      }
    }

    // Blank gives no value to try. `is_left_out` sees to it.
    if sort == :blank or not allowed.has(sort) { continue }
    outcome = if is_often_tried {
      memo.attempts.cached(forms, choice, sort, value)
    } else {
      attempt(forms, choice.ids, sort, value)
    }

    tried = outcome else continue
    if tried.is_accepted(forms, choice) { return repaired(sort, tried.best, tried.value) }

    // "150" is told that it's too large, and not that it has to be a number.
    if sort == :number and tried.best.score.fit == :faulty {
      unrepaired = Reading { best: tried.best, substitute: tried.value }
    }
  }

  unrepaired
}

// Says whether a field counts as left out. Blank is the last repair, so any other comes first.
pub inline fn is_left_out(
  forms: Forms,
  allowed: [RepairSort],
  slot: Slot,
  value: Value,
  edit memo: Memo,
) -> Bool {
  decreases work_left(value, :is_left_out)
  proved require is_usable(forms) and is_linked_choice(forms, slot.choice)
  proved require memo.describes(forms, allowed, value)
  claim memo.describes(forms, allowed, value)
  claim result == counts_as_left_out(forms, allowed, slot, value)

  allowed.has(:blank)
    and slot.presence is not :required
    and is_blank(value)
    and not read_value(forms, allowed, slot.choice, value, edit memo).best.score.fit.passes()
}

fn repaired(sort: RepairSort, best: Closest, take substitute: Value?) -> Reading {
  score = Score { fit: :after_repairs, recognized: best.score.recognized, repairs: 1 }
  Reading { best: Closest { id: best.id, score }, repair: sort, substitute }
}
