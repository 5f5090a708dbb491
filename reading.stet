// Decides how a value is read at its place: as it was sent, or after a repair.

import ./form { Choice, Forms }
import ./repair { RepairSort }
import ./score { Closest, Memo, Score, closest }
import ./slips { as_truth }
import ./value { Value }

pub data Reading {
  // The alternative that's closest to the value as it's read.
  best: Closest,

  // The repair of the value itself. A list or a record only has those of its parts.
  repair: RepairSort? = none,

  // What the value is read as, if that isn't what was sent.
  substitute: Value? = none,
}

pub fn read_value(
  forms: Forms,
  allowed: [RepairSort],
  choice: Choice,
  value: Value,
  edit memo: Memo,
) -> Reading {
  best = closest(forms, allowed, choice, value, edit memo)
  if best.score.fit.passes() or allowed.is_empty() { return Reading { best } }

  if allowed.has(:truth)
      and attempt(forms, choice, value) is some(truth)
      and truth.best.score.fit.passes() {
    return repaired(:truth, truth.best, truth.value)
  }

  Reading { best }
}

fn repaired(sort: RepairSort, best: Closest, take substitute: Value?) -> Reading {
  score = Score { fit: :after_repairs, recognized: best.score.recognized, repairs: 1 }
  Reading { best: Closest { id: best.id, score }, repair: sort, substitute }
}

// What a repair makes of a value, and the alternative that's closest to that.
data Attempt { value: Value, best: Closest }

fn attempt(forms: Forms, choice: Choice, sent: Value) -> Attempt? {
  value = try as_truth(sent)
  var memo = Memo.of(value)
  Attempt { best: closest(forms, [], choice, value, edit memo), value }
}
