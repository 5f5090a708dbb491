// Decides how a value is read at its place: as it was sent, or after a repair.

import ./form { Choice, FormId, Forms, PoolId, Slot }
import ./form_rules { are_ids, is_linked_choice, is_pool, is_usable }
import ./repair { RepairSort, kind_given }
import ./repair_rules {
  as_read, counts_as_left_out, is_accepted, is_only_match, passes, repair_for, result_of,
}
import ./rules { is_clean, is_valid, takes_kind }
import ./score { Closest, Memo, Score, closest, closest_scalar, fits_best, is_right }
import ./slips { as_listed, as_number, as_truth, is_ambiguous, is_blank }
import ./value { Value }
import ./value_rules { value_count }

pub data Reading {
  // The alternative that's closest to the value as it's read.
  best: Closest,

  // The repair of the value itself. A list or a record only has those of its parts.
  repair: RepairSort? = none,

  // What the value is read as, if that isn't what was sent. With no repair, it's a number that
  // breaks the place's limits.
  substitute: Value? = none,
}

spec fn Reading.is_right(
  self,
  forms: Forms,
  allowed: [RepairSort],
  choice: Choice,
  sent: Value,
) -> Bool {
  Closest { id, score } = @best
  value = @substitute else sent
  @repair == repair_for(forms, allowed, choice, sent)
    and identical(value, as_read(forms, allowed, choice, sent))
    and choice.ids.has(id)
    and score.counts_repairs()
    and score.fit.passes() == passes(forms, allowed, choice, sent)
    and score.fit.passes_as_sent() == is_valid(forms, choice, sent)
    and (score.fit == :exact) == is_clean(forms, choice, sent)
    and (score.fit != :other_kind) == takes_kind(forms, choice, value.kind())
    and if @substitute is none {
      @repair is none and is_right(score, forms, allowed, id, sent)
    } else {
      sent is :text(_) | :float(_)
        and value is not :list(_) | :record(_)
        and forms.all.get(id) is some(form)
        and form.takes(value.kind())
        and score.fit == (if @repair is none { :faulty } else { :after_repairs })
        and score.fit.passes() == is_valid(forms, choice, value)
    }
}

// This is inlined, as is `is_left_out`, so that a check with no repairs doesn't pay for them.
pub inline fn read_value(
  forms: Forms,
  allowed: [RepairSort],
  choice: Choice,
  value: Value,
  edit memo: Memo,
) -> Reading {
  decreases (value_count(value), 6)
  proved require is_usable(forms) and is_linked_choice(forms, choice)
  proved require memo.describes(forms, allowed, value)
  claim memo.describes(forms, allowed, value)
  claim result.is_right(forms, allowed, choice, value)

  best = closest(forms, allowed, choice, value, edit memo)
  if best.score.fit.passes() or allowed.is_empty() or value is not :text(_) | :float(_) {
    return Reading { best }
  }

  try_repairs(forms, allowed, choice, value, edit memo) else Reading { best }
}

// A value that only one field asks about seldom has its repairs tried more often. To remember
// them sooner would cost memory for every value that's repaired.
const usual_tries = 8

// Returns none if the value is judged as it was sent.
fn try_repairs(
  forms: Forms,
  allowed: [RepairSort],
  choice: Choice,
  value: Value,
  edit memo: Memo,
) -> Reading? {
  proved require is_usable(forms) and is_linked_choice(forms, choice)
  proved require value is :text(_) | :float(_) and not is_valid(forms, choice, value)
  proved require memo.describes(forms, allowed, value)
  claim memo.describes(forms, allowed, value)
  claim if result is some(reading) {
    reading.is_right(forms, allowed, choice, value)
  } else {
    repair_for(forms, allowed, choice, value) is none
      and identical(as_read(forms, allowed, choice, value), value)
  }

  is_contested = memo.tries >= usual_tries
  if not is_contested { memo.tries += 1 }

  var unrepaired: Reading? = none
  for at, sort in RepairSort.all {
    invariant memo.describes(forms, allowed, value)
    invariant every earlier: RepairSort {
      if Int(earlier) < at and allowed.has(earlier) {
        not is_accepted(forms, choice, earlier, value)
      }
    }

    invariant if unrepaired is some(reading) {
      at > Int(RepairSort.number)
        and if repair_for(forms, allowed, choice, value) is none {
          reading.is_right(forms, allowed, choice, value)
        }
    } else {
      if at > Int(RepairSort.number) and repair_for(forms, allowed, choice, value) is none {
        identical(as_read(forms, allowed, choice, value), value)
      }
    }

    if not allowed.has(sort) { continue }
    outcome = if is_contested {
      cached_attempt(forms, choice, sort, value, edit memo.attempts)
    } else {
      attempt(forms, choice.ids, sort, value)
    }

    tried = outcome else continue
    if tried.is_accepted(forms, choice) { return repaired(sort, tried.best, tried.value) }

    // "150" is told that it's too large, and not that it has to be a number.
    if sort == :number and tried.best.score.fit == :faulty {
      unrepaired = Reading { best: tried.best, substitute: tried.value }
    }
  }

  unrepaired
}

// Says whether a field counts as left out. Blank is the last repair, so any other comes first.
pub inline fn is_left_out(
  forms: Forms,
  allowed: [RepairSort],
  slot: Slot,
  value: Value,
  edit memo: Memo,
) -> Bool {
  decreases (value_count(value), 7)
  proved require is_usable(forms) and is_linked_choice(forms, slot.choice)
  proved require memo.describes(forms, allowed, value)
  claim memo.describes(forms, allowed, value)
  claim result == counts_as_left_out(forms, allowed, slot, value)

  allowed.has(:blank)
    and slot.presence is not :required
    and is_blank(value)
    and not read_value(forms, allowed, slot.choice, value, edit memo).best.score.fit.passes()
}

// Says whether the place accepts what one of the allowed repairs makes of a value.
pub fn can_repair(forms: Forms, allowed: [RepairSort], choice: Choice, value: Value) -> Bool {
  proved require is_usable(forms) and is_linked_choice(forms, choice)
  claim result == any sort in allowed { is_accepted(forms, choice, sort, value) }

  allowed.any(
    sort => attempt(forms, choice.ids, sort, value) is some(tried)
      and tried.is_accepted(forms, choice)
  )
}

fn repaired(sort: RepairSort, best: Closest, take substitute: Value?) -> Reading {
  score = Score { fit: :after_repairs, recognized: best.score.recognized, repairs: 1 }
  Reading { best: Closest { id: best.id, score }, repair: sort, substitute }
}

// What a repair makes of a value, and the alternative that's closest to that.
pub data Attempt { value: Value, best: Closest }

// An attempt may be shared by fields of several names, so it doesn't say whether it's ambiguous.
fn Attempt.is_accepted(self, forms: Forms, choice: Choice) -> Bool {
  @best.score.fit.passes() and not is_ambiguous(forms, choice, @value)
}

// What each repair has made of one value in each pool, if anything.
pub type Attempts = Map<(RepairSort, PoolId), Attempt?>

pub spec fn are_attempts(attempts: Attempts, forms: Forms, sent: Value) -> Bool {
  every key, tried in attempts {
    forms.pools.get(key.1) is some(pool) and is_attempt(tried, forms, pool, key.0, sent)
  }
}

spec fn is_attempt(
  tried: Attempt?,
  forms: Forms,
  ids: [FormId],
  sort: RepairSort,
  sent: Value,
) -> Bool {
  made = tried else return result_of(forms, ids, sort, sent) is none
  identical(result_of(forms, ids, sort, sent), some(made.value))
    and fits_best(made.best, forms, [], ids, made.value)
}

// The alternatives that a pool leaves out make no difference to a repair.
proof fn pool_has_the_same_attempt(
  tried: Attempt?,
  forms: Forms,
  ids: [FormId],
  pool: [FormId],
  sort: RepairSort,
  sent: Value,
) {
  require kind_given(sort) is some(kind) and is_pool(forms.all, ids, kind, pool)
  require is_attempt(tried, forms, pool, sort, sent)
  claim is_attempt(tried, forms, ids, sort, sent)

  prove if sort == :listed {
    every value: Value {
      is_only_match(forms, pool, sent, value) == is_only_match(forms, ids, sent, value)
    }
  }

  prove identical(result_of(forms, pool, sort, sent), result_of(forms, ids, sort, sent))
}

// Many fields may share the same alternatives, and this only tries a repair on those once.
fn cached_attempt(
  forms: Forms,
  choice: Choice,
  sort: RepairSort,
  sent: Value,
  edit attempts: Box<Attempts>?,
) -> Attempt? {
  proved require is_usable(forms) and is_linked_choice(forms, choice)
  proved require if attempts is some(known) { are_attempts(known.value, forms, sent) }
  claim if attempts is some(known) { are_attempts(known.value, forms, sent) }
  claim is_attempt(result, forms, choice.ids, sort, sent)

  pool = choice.pools.get(try kind_given(sort)) else return attempt(forms, choice.ids, sort, sent)
  var known = attempts.take() else Box.of(Attempts())
  if not known.value.has((sort, pool)) {
    known.value[(sort, pool)] = attempt(forms, forms.pools[pool], sort, sent)
  }

  tried = copy known.value[(sort, pool)]
  attempts = known
  proof pool_has_the_same_attempt(tried, forms, choice.ids, forms.pools[pool], sort, sent)
  tried
}

fn attempt(forms: Forms, ids: [FormId], sort: RepairSort, sent: Value) -> Attempt? {
  proved require is_usable(forms) and are_ids(ids, forms.all.size)
  claim is_attempt(result, forms, ids, sort, sent)

  value = try match sort {
    :listed => as_listed(forms, ids, sent)
    :number => as_number(sent)
    :truth => as_truth(sent)
    :blank => none
  }

  Attempt { best: closest_scalar(forms, ids, value), value }
}
