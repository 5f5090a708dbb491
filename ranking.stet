// Decides which alternative a value belongs to, or was most likely meant for.

import ./changes { changes_in_fields, no_changes }
import ./descent { work_left }
import ./form { Choice, FormId, Forms }
import ./form_rules { are_ids, is_linked_choice, is_pool, is_usable }
import ./memo { Memo, describe_parts }
import ./reading { is_left_out, read_value }
import ./repair { RepairSort }
import ./repair_rules { counts_as_left_out, passes, passes_as, valid_members_are_read_as_sent }
import ./rules { is_clean, is_valid, takes_kind }
import ./score { Closest, Score, fits_best, is_right, own_score }
import ./selectors { selected }
import ./value { Value }

// Finds the alternative that's closest to the value. Only the value's parts may be repaired here.
pub fn closest(
  forms: Forms,
  allowed: [RepairSort],
  choice: Choice,
  value: Value,
  edit memo: Memo,
) -> Closest {
  decreases work_left(value, :closest)
  proved require is_usable(forms) and is_linked_choice(forms, choice)
  proved require memo.describes(forms, allowed, value)
  claim memo.describes(forms, allowed, value)
  claim choice.ids.has(result.id) and is_right(result.score, forms, allowed, result.id, value)
  claim result.score.fit.passes() == any id in choice.ids { passes_as(forms, allowed, id, value) }
  claim result.score.fit.passes_as_sent() == is_valid(forms, choice, value)
  claim (result.score.fit == :exact) == is_clean(forms, choice, value)
  claim (result.score.fit != :other_kind) == takes_kind(forms, choice, value.kind())

  pool = choice.pools.get(value.kind())
    else return closest_among(forms, allowed, choice, choice.ids, value, edit memo)
  if memo.winners.get(pool) is some(winner) { return winner }

  // Choices with the same pool for records have the same selectors, so this holds for them all.
  winner = closest_among(forms, allowed, choice, forms.pools[pool], value, edit memo)
  memo.winners[pool] = winner
  winner
}

fn closest_among(
  forms: Forms,
  allowed: [RepairSort],
  choice: Choice,
  pool: [FormId],
  value: Value,
  edit memo: Memo,
) -> Closest {
  decreases work_left(value, :closest_among)
  proved require is_usable(forms) and is_linked_choice(forms, choice)
  proved require is_pool(forms.all, choice.ids, value.kind(), pool)
    and memo.describes(forms, allowed, value)
  claim memo.describes(forms, allowed, value) and fits_best(result, forms, allowed, pool, value)

  // Selectors only count when nothing fits. They aren't part of a score, since a form's score is
  // remembered for every choice that it's in, and each of those has its own selectors.
  best = best_scoring(forms, allowed, pool, value, edit memo)
  if best.score.fit.passes() or choice.selectors.is_empty() { return best }

  :record(members) = value else return best
  ids = selected(forms, allowed, choice, members)
  if ids.is_empty() { best } else { best_scoring(forms, allowed, ids, value, edit memo) }
}

// In a tie, the earlier alternative wins.
fn best_scoring(
  forms: Forms,
  allowed: [RepairSort],
  ids: [FormId],
  value: Value,
  edit memo: Memo,
) -> Closest {
  decreases work_left(value, :best_scoring)
  proved require is_usable(forms) and are_ids(ids, forms.all.size)
  proved require memo.describes(forms, allowed, value)
  claim memo.describes(forms, allowed, value) and fits_best(result, forms, allowed, ids, value)

  var best = Closest { id: ids[0], score: cached_score(forms, allowed, ids[0], value, edit memo) }
  for at in 1..ids.size {
    score = cached_score(forms, allowed, ids[at], value, edit memo)
    if score.is_closer_than(best.score) { best = Closest { id: ids[at], score } }
  }

  best
}

// Like `best_scoring`, for a value that has no parts and so needs no memo.
pub fn closest_scalar(forms: Forms, ids: [FormId], value: Value) -> Closest {
  proved require is_usable(forms) and are_ids(ids, forms.all.size)
  proved require value is not :list(_) | :record(_)
  claim fits_best(result, forms, [], ids, value)

  var best = Closest {
    id: ids[0],
    score: own_score(forms, forms.form(ids[0]), value, no_changes, proof_only([])),
  }

  for at in 1..ids.size {
    score = own_score(forms, forms.form(ids[at]), value, no_changes, proof_only([]))
    if score.is_closer_than(best.score) { best = Closest { id: ids[at], score } }
  }

  best
}

fn cached_score(
  forms: Forms,
  allowed: [RepairSort],
  id: FormId,
  value: Value,
  edit memo: Memo,
) -> Score {
  decreases work_left(value, :cached_score)
  proved require is_usable(forms) and id < forms.all.size
  proved require memo.describes(forms, allowed, value)
  claim memo.describes(forms, allowed, value) and is_right(result, forms, allowed, id, value)

  if memo.scores.get(id) is some(score) { return score }
  score = score_form(forms, allowed, id, value, edit memo.parts)

  // A value with no parts is quicker to score again than to remember.
  if not memo.parts.is_empty() { memo.scores[id] = score }
  score
}

fn score_form(
  forms: Forms,
  allowed: [RepairSort],
  id: FormId,
  value: Value,
  edit parts: List<Memo>,
) -> Score {
  decreases work_left(value, :score_form)
  proved require is_usable(forms) and id < forms.all.size
  proved require describe_parts(parts, forms, allowed, value)
  claim describe_parts(parts, forms, allowed, value) and is_right(result, forms, allowed, id, value)

  form = forms.form(id)

  // With no repairs there are no changes. Asking anyway would make and drop a map for each value
  // and each alternative, which adds up to a tenth to a check.
  var score = if allowed.is_empty() {
    own_score(forms, form, value, no_changes, proof_only(allowed))
  } else {
    changes = changes_in_fields(forms, allowed, form, value, edit parts)
    own_score(forms, form, value, changes, proof_only(allowed))
  }

  spec fit = score.fit
  match (form, value) {
    (:list(choice, _), :list(items)) => for at, item in items {
      invariant score.fit.passes()
        == (fit.passes() and every i in 0..at { passes(forms, allowed, choice, items[i]) })
      invariant score.fit.passes_as_sent()
        == (fit.passes() and every i in 0..at { is_valid(forms, choice, items[i]) })
      invariant (score.fit == :exact)
        == (fit == :exact and every i in 0..at { is_clean(forms, choice, items[i]) })

      score.add_part(read_value(forms, allowed, choice, item, edit parts[at]).best.score)
    }
    (:record(layout), :record(members)) => for at in 0..members.size {
      invariant describe_parts(parts, forms, allowed, value) and score.fit != :other_kind
      invariant score.fit.passes()
        == (fit.passes() and every i in 0..at {
          if layout.slots.get(members.key_at(i)) is some(slot) {
            counts_as_left_out(forms, allowed, slot, members.value_at(i))
              or passes(forms, allowed, slot.choice, members.value_at(i))
          }
        })

      invariant score.fit.passes_as_sent()
        == (fit.passes() and every i in 0..at {
          if layout.slots.get(members.key_at(i)) is some(slot) {
            is_valid(forms, slot.choice, members.value_at(i))
          }
        })

      invariant (score.fit == :exact)
        == (fit == :exact and every i in 0..at {
          if layout.slots.get(members.key_at(i)) is some(slot) {
            is_clean(forms, slot.choice, members.value_at(i))
          }
        })

      slot = layout.slots.get(members.key_at(at)) else continue
      member = members.value_at(at)
      score.recognized += 1
      if is_left_out(forms, allowed, slot, member, edit parts[at]) {
        score.add_part(Score { fit: :after_repairs, repairs: 1 })
        continue
      }

      part = read_value(forms, allowed, slot.choice, member, edit parts[at]).best.score
      score.add_part(part)
      if part.fit.passes() and is_tag(forms, slot.choice) { score.tags += 1 }
    }
    else => {}
  }

  proof valid_members_are_read_as_sent(forms, allowed, form, value)
  score
}

// A tag is a field that allows just one value, such as `method: "card"`.
fn is_tag(forms: Forms, choice: Choice) -> Bool {
  proved require is_linked_choice(forms, choice)

  choice.ids is [id] and forms.form(id) is :one_of(listing) and listing.values.size == 1
}
