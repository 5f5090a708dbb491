// Decides how a value is read at its place: as it was sent, or after a repair.

import ./form { Choice, Form, FormId, Forms, PoolId, Slot }
import ./repair { RepairSort }
import ./score { Closest, Memo, Score, closest, closest_scalar }
import ./slips { as_listed, as_number, as_truth, is_blank }
import ./value { Kind, Value }

pub data Reading {
  // The alternative that's closest to the value as it's read.
  best: Closest,

  // The repair of the value itself. A list or a record only has those of its parts.
  repair: RepairSort? = none,

  // What the value is read as, if that isn't what was sent. With no repair, it's a number that
  // breaks the place's limits.
  substitute: Value? = none,
}

// This is inlined, as is `is_left_out`, so that a check with no repairs doesn't pay for them.
pub inline fn read_value(
  forms: Forms,
  allowed: [RepairSort],
  choice: Choice,
  value: Value,
  edit memo: Memo,
) -> Reading {
  best = closest(forms, allowed, choice, value, edit memo)
  if best.score.fit.passes() or allowed.is_empty() or value is not :text(_) | :float(_) {
    return Reading { best }
  }

  try_repairs(forms, allowed, choice, value, edit memo) else Reading { best }
}

// Returns none if the value is judged as it was sent.
fn try_repairs(
  forms: Forms,
  allowed: [RepairSort],
  choice: Choice,
  value: Value,
  edit memo: Memo,
) -> Reading? {
  var unrepaired: Reading? = none
  for sort in RepairSort.all {
    if not allowed.has(sort) { continue }
    tried = cached_attempt(forms, choice, sort, value, edit memo) else continue
    if tried.best.score.fit.passes() { return repaired(sort, tried.best, tried.value) }

    // "150" is told that it's too large, and not that it has to be a number.
    if sort == :number and tried.best.score.fit == :faulty {
      unrepaired = Reading { best: tried.best, substitute: tried.value }
    }
  }

  unrepaired
}

// Says whether a field counts as left out. Blank is the last repair, so any other comes first.
pub inline fn is_left_out(
  forms: Forms,
  allowed: [RepairSort],
  slot: Slot,
  value: Value,
  edit memo: Memo,
) -> Bool {
  allowed.has(:blank)
    and slot.presence is not :required
    and is_blank(value)
    and not read_value(forms, allowed, slot.choice, value, edit memo).best.score.fit.passes()
}

// Says whether the place accepts what one of the allowed repairs makes of a value.
pub fn can_repair(forms: Forms, allowed: [RepairSort], choice: Choice, value: Value) -> Bool {
  allowed.any(
    sort => attempt(forms, choice.ids, sort, value) is some(tried) and tried.best.score.fit.passes()
  )
}

fn repaired(sort: RepairSort, best: Closest, take substitute: Value?) -> Reading {
  score = Score { fit: :after_repairs, recognized: best.score.recognized, repairs: 1 }
  Reading { best: Closest { id: best.id, score }, repair: sort, substitute }
}

// What a repair makes of a value, and the alternative that's closest to that.
pub data Attempt { value: Value, best: Closest }

// What each repair has made of one value in each pool, if anything.
pub type Attempts = Map<(RepairSort, PoolId), Attempt?>

// Only the alternatives for this kind have a say in the repair. Blank gives no value.
table kind_given(sort: RepairSort) -> Kind? {
  :listed => :text
  :number => :number
  :truth  => :bool
  :blank  => none
}

// Many fields may share the same alternatives, and a repair is only tried on those once.
fn cached_attempt(
  forms: Forms,
  choice: Choice,
  sort: RepairSort,
  sent: Value,
  edit memo: Memo,
) -> Attempt? {
  pool = choice.pools.get(try kind_given(sort)) else return attempt(forms, choice.ids, sort, sent)
  if memo.attempts is some(known) and known.value.get((sort, pool)) is some(tried) { return tried }

  tried = attempt(forms, forms.pools[pool], sort, sent)
  var known = memo.attempts.take() else Box.of(Attempts())
  known.value[(sort, pool)] = tried
  memo.attempts = known
  tried
}

fn attempt(forms: Forms, ids: [FormId], sort: RepairSort, sent: Value) -> Attempt? {
  value = try match sort {
    :listed => as_listed(forms, ids, sent)
    :number => as_number(sent)
    :truth => as_truth(sent)
    :blank => none
  }

  Attempt { best: closest_scalar(forms, ids, value), value }
}

// What each of a record's fields is read as, if that isn't what was sent. It's none for one that
// counts as left out.
pub type Changes = Map<Text, Value?>

pub const no_changes: Changes = Map()

// Finds the changes that a record's comparisons have to go by. The record isn't copied with them
// made, since that would copy its parts again at each level, for each alternative.
pub fn changes_to_compare(
  forms: Forms,
  allowed: [RepairSort],
  form: Form,
  value: Value,
  edit parts: List<Memo>,
) -> Changes {
  var changes = Changes()
  (:record(layout), :record(members)) = (form, value) else return changes
  if allowed.is_empty() or layout.comparisons.is_empty() { return changes }

  for at in 0..members.size {
    name = members.key_at(at)
    slot = layout.slots.get(name) else continue
    member = members.value_at(at)
    if is_left_out(forms, allowed, slot, member, edit parts[at]) {
      changes[name] = none
    } else if read_value(forms, allowed, slot.choice, member, edit parts[at]).substitute
        is some(substitute) {
      changes[name] = substitute
    }
  }

  changes
}
