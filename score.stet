// Decides which alternative a value belongs to, or was most likely meant for.

import ./attempts { Attempts }
import ./changes { Changes, are_changes_in, changes_in_fields, no_changes }
import ./form { Choice, Form, FormId, Forms, PoolId }
import ./form_rules {
  are_ids, defaults_agree, is_linked_choice, is_linked_form, is_pool, is_usable,
}
import ./limits { own_errors }
import ./reading { is_left_out, read_value }
import ./repair { RepairSort }
import ./repair_rules {
  counts_as_left_out, keeps_limits_as_read, passes, passes_as, valid_members_are_read_as_sent,
}
import ./rules { is_clean, is_clean_as, is_complete, is_valid, is_valid_as, takes_kind }
import ./selectors { selected }
import ./value { Value }
import ./value_rules { value_count }

// How well a value fits a form, from best to worst. An exact fit needs no cleaning. It has to
// rank first, or a cleaned record could be taken for another alternative and be cleaned again.
pub type Fit = exact | after_cleaning | after_repairs | faulty | other_kind

pub fn Fit.passes(self) -> Bool { self is :exact | :after_cleaning | :after_repairs }

pub spec fn Fit.passes_as_sent(self) -> Bool { self is :exact | :after_cleaning }

pub data Score {
  fit: Fit = :exact,

  // How many of the record's own tags are right. Nested ones don't count here, since they could
  // outvote the tag that the sender put on the record itself.
  tags: Int = 0,

  // How many field names and listed values the form knows, at any depth.
  recognized: Int = 0,

  // How many errors there are at any depth, whether or not a rejection has room for them.
  errors: Int = 0,

  // How many values are repaired, at any depth.
  repairs: Int = 0,
}

// Signs of what the sender meant come before the number of errors. Otherwise a small alternative
// that has nothing to do with the record would beat the right one with a few mistakes in it.
fn Score.is_closer_than(self, other: Score) -> Bool {
  if @fit != other.fit { return Int(@fit) < Int(other.fit) }

  (@tags, @recognized, other.slips()) > (other.tags, other.recognized, @slips())
}

// Repairs only count against an alternative that passes, since a rejection makes none.
fn Score.slips(self) -> Int {
  if @fit.passes() { @repairs } else { @errors }
}

fn Score.add_part(edit self, part: Score) {
  fit: Fit = if part.fit.passes() { part.fit } else { :faulty }
  if Int(fit) > Int(@fit) { @fit = fit }
  @recognized = add_counts(@recognized, part.recognized)
  @errors = add_counts(@errors, part.errors)
  @repairs = add_counts(@repairs, part.repairs)
}

fn add_counts(count: Int, more: Int) -> Int {
  count.checked_add(more)
    else panic("no record that fits in memory has 2^63 fields, errors or repairs")
}

// The scores that one value has had so far. Several alternatives may lead to the same part of a
// record, so without this, each level of nesting could double the work.
pub data Memo {
  scores: Map<FormId, Score> = Map(),

  // The closest in each pool. Without this, each of n alternatives that contain the same n would
  // rank them all again.
  winners: Map<PoolId, Closest> = Map(),

  attempts: Attempts = Attempts(),

  // A memo for each of the value's items or members, in the same order.
  parts: List<Memo> = [],
}

// Every score in the memo is right about the value, and so on down through its parts.
pub spec fn Memo.describes(self, forms: Forms, allowed: [RepairSort], value: Value) -> Bool {
  (every id, score in @scores { is_right(score, forms, allowed, id, value) })
    and (every id, winner in @winners {
      forms.pools.get(id) is some(pool) and fits_best(winner, forms, allowed, pool, value)
    })
    and @attempts.describe(forms, value)
    and describe_parts(@parts, forms, allowed, value)
}

pub spec fn describe_parts(
  parts: [Memo],
  forms: Forms,
  allowed: [RepairSort],
  value: Value,
) -> Bool {
  match value {
    :list(items) => describe_items(parts, forms, allowed, items)
    :record(members) => describe_members(parts, forms, allowed, members)
    else => true
  }
}

pub spec fn describe_items(
  parts: [Memo],
  forms: Forms,
  allowed: [RepairSort],
  items: [Value],
) -> Bool {
  parts.size == items.size and every at, part in parts { part.describes(forms, allowed, items[at]) }
}

pub spec fn describe_members(
  parts: [Memo],
  forms: Forms,
  allowed: [RepairSort],
  members: Map<Text, Value>,
) -> Bool {
  parts.size == members.size
    and every at, part in parts { part.describes(forms, allowed, members.value_at(at)) }
}

pub spec fn is_right(
  score: Score,
  forms: Forms,
  allowed: [RepairSort],
  id: FormId,
  value: Value,
) -> Bool {
  score.fit.passes() == passes_as(forms, allowed, id, value)
    and score.fit.passes_as_sent() == is_valid_as(forms, id, value)
    and score.counts_repairs()
    and (score.fit == :exact) == is_clean_as(forms, id, value)
    and forms.all.get(id) is some(form)
    and (score.fit != :other_kind) == form.takes(value.kind())
}

pub spec fn Score.counts_repairs(self) -> Bool {
  @repairs >= 0 and if @fit.passes() { (@repairs > 0) == (@fit == :after_repairs) }
}

// It's one of these alternatives, and no other fits the value better.
pub spec fn fits_best(
  best: Closest,
  forms: Forms,
  allowed: [RepairSort],
  ids: [FormId],
  value: Value,
) -> Bool {
  ids.has(best.id)
    and is_right(best.score, forms, allowed, best.id, value)
    and best.score.fit.passes() == (any id in ids { passes_as(forms, allowed, id, value) })
    and best.score.fit.passes_as_sent() == (any id in ids { is_valid_as(forms, id, value) })
    and (best.score.fit == :exact) == (any id in ids { is_clean_as(forms, id, value) })
    and (best.score.fit != :other_kind)
      == any id in ids { forms.all.get(id) is some(form) and form.takes(value.kind()) }
}

pub fn Memo.of(value: Value) -> Memo {
  claim every forms: Forms {
    every allowed: List<RepairSort> { result.describes(forms, allowed, value) }
  }

  match value {
    :list(items) => Memo { parts: items.map(item => Memo.of(item)) }
    :record(members) => Memo { parts: members.map((_, member) => Memo.of(member)) }
    else => Memo {}
  }
}

pub data Closest { id: FormId, score: Score }

// Finds the alternative that's closest to the value. Only the value's parts may be repaired here.
pub fn closest(
  forms: Forms,
  allowed: [RepairSort],
  choice: Choice,
  value: Value,
  edit memo: Memo,
) -> Closest {
  decreases (value_count(value), 5)
  proved require is_usable(forms) and is_linked_choice(forms, choice)
  proved require memo.describes(forms, allowed, value)
  claim memo.describes(forms, allowed, value)
  claim choice.ids.has(result.id) and is_right(result.score, forms, allowed, result.id, value)
  claim result.score.fit.passes() == any id in choice.ids { passes_as(forms, allowed, id, value) }
  claim result.score.fit.passes_as_sent() == is_valid(forms, choice, value)
  claim (result.score.fit == :exact) == is_clean(forms, choice, value)
  claim (result.score.fit != :other_kind) == takes_kind(forms, choice, value.kind())

  pool = choice.pools.get(value.kind())
    else return closest_among(forms, allowed, choice, choice.ids, value, edit memo)
  if memo.winners.get(pool) is some(winner) { return winner }

  // Choices with the same pool for records have the same selectors, so this holds for them all.
  winner = closest_among(forms, allowed, choice, forms.pools[pool], value, edit memo)
  memo.winners[pool] = winner
  winner
}

fn closest_among(
  forms: Forms,
  allowed: [RepairSort],
  choice: Choice,
  pool: [FormId],
  value: Value,
  edit memo: Memo,
) -> Closest {
  decreases (value_count(value), 4)
  proved require is_usable(forms) and is_linked_choice(forms, choice)
  proved require is_pool(forms.all, choice.ids, value.kind(), pool)
    and memo.describes(forms, allowed, value)
  claim memo.describes(forms, allowed, value) and fits_best(result, forms, allowed, pool, value)

  // Selectors only count when nothing fits. They aren't part of a score, since a form's score is
  // remembered for every choice that it's in, and each of those has its own selectors.
  best = best_scoring(forms, allowed, pool, value, edit memo)
  if best.score.fit.passes() or choice.selectors.is_empty() { return best }

  ids = selected(forms, allowed, choice, value)
  if ids.is_empty() { best } else { best_scoring(forms, allowed, ids, value, edit memo) }
}

// In a tie, the earlier alternative wins.
fn best_scoring(
  forms: Forms,
  allowed: [RepairSort],
  ids: [FormId],
  value: Value,
  edit memo: Memo,
) -> Closest {
  decreases (value_count(value), 3)
  proved require is_usable(forms) and are_ids(ids, forms.all.size)
  proved require memo.describes(forms, allowed, value)
  claim memo.describes(forms, allowed, value) and fits_best(result, forms, allowed, ids, value)

  var best = Closest { id: ids[0], score: cached_score(forms, allowed, ids[0], value, edit memo) }
  for at in 1..ids.size {
    score = cached_score(forms, allowed, ids[at], value, edit memo)
    if score.is_closer_than(best.score) { best = Closest { id: ids[at], score } }
  }

  best
}

// Like `best_scoring`, for a value that has no parts and so needs no memo.
pub fn closest_scalar(forms: Forms, ids: [FormId], value: Value) -> Closest {
  proved require is_usable(forms) and are_ids(ids, forms.all.size)
  proved require value is not :list(_) | :record(_)
  claim fits_best(result, forms, [], ids, value)

  var best = Closest {
    id: ids[0],
    score: own_score(forms, forms.form(ids[0]), value, no_changes, proof_only([])),
  }

  for at in 1..ids.size {
    score = own_score(forms, forms.form(ids[at]), value, no_changes, proof_only([]))
    if score.is_closer_than(best.score) { best = Closest { id: ids[at], score } }
  }

  best
}

fn cached_score(
  forms: Forms,
  allowed: [RepairSort],
  id: FormId,
  value: Value,
  edit memo: Memo,
) -> Score {
  decreases (value_count(value), 2)
  proved require is_usable(forms) and id < forms.all.size
  proved require memo.describes(forms, allowed, value)
  claim memo.describes(forms, allowed, value) and is_right(result, forms, allowed, id, value)

  if memo.scores.get(id) is some(score) { return score }
  score = score_form(forms, allowed, id, value, edit memo.parts)

  // A value with no parts is quicker to score again than to remember.
  if not memo.parts.is_empty() { memo.scores[id] = score }
  score
}

fn score_form(
  forms: Forms,
  allowed: [RepairSort],
  id: FormId,
  value: Value,
  edit parts: List<Memo>,
) -> Score {
  decreases (value_count(value), 1)
  proved require is_usable(forms) and id < forms.all.size
  proved require describe_parts(parts, forms, allowed, value)
  claim describe_parts(parts, forms, allowed, value) and is_right(result, forms, allowed, id, value)

  form = forms.form(id)

  // With no repairs there are no changes. Asking anyway would make and drop a map for each value
  // and each alternative, which adds up to a tenth to a check.
  var score = if allowed.is_empty() {
    own_score(forms, form, value, no_changes, proof_only(allowed))
  } else {
    changes = changes_in_fields(forms, allowed, form, value, edit parts)
    own_score(forms, form, value, changes, proof_only(allowed))
  }

  spec fit = score.fit
  match (form, value) {
    (:list(choice, _), :list(items)) => for at, item in items {
      invariant score.fit.passes()
        == (fit.passes() and every i in 0..at { passes(forms, allowed, choice, items[i]) })
      invariant score.fit.passes_as_sent()
        == (fit.passes() and every i in 0..at { is_valid(forms, choice, items[i]) })
      invariant (score.fit == :exact)
        == (fit == :exact and every i in 0..at { is_clean(forms, choice, items[i]) })

      score.add_part(read_value(forms, allowed, choice, item, edit parts[at]).best.score)
    }
    (:record(layout), :record(members)) => for at in 0..members.size {
      invariant describe_parts(parts, forms, allowed, value) and score.fit != :other_kind
      invariant score.fit.passes()
        == (fit.passes() and every i in 0..at {
          if layout.slots.get(members.key_at(i)) is some(slot) {
            counts_as_left_out(forms, allowed, slot, members.value_at(i))
              or passes(forms, allowed, slot.choice, members.value_at(i))
          }
        })

      invariant score.fit.passes_as_sent()
        == (fit.passes() and every i in 0..at {
          if layout.slots.get(members.key_at(i)) is some(slot) {
            is_valid(forms, slot.choice, members.value_at(i))
          }
        })

      invariant (score.fit == :exact)
        == (fit == :exact and every i in 0..at {
          if layout.slots.get(members.key_at(i)) is some(slot) {
            is_clean(forms, slot.choice, members.value_at(i))
          }
        })

      slot = layout.slots.get(members.key_at(at)) else continue
      member = members.value_at(at)
      score.recognized += 1
      if is_left_out(forms, allowed, slot, member, edit parts[at]) {
        score.add_part(Score { fit: :after_repairs, repairs: 1 })
        continue
      }

      part = read_value(forms, allowed, slot.choice, member, edit parts[at]).best.score
      score.add_part(part)
      if part.fit.passes() and is_tag(forms, slot.choice) { score.tags += 1 }
    }
    else => {}
  }

  proof valid_members_are_read_as_sent(forms, allowed, form, value)
  score
}

// Scores a value by the form's own limits, leaving aside its parts.
inline fn own_score(
  forms: Forms,
  form: Form,
  value: Value,
  changes: Changes,
  allowed: ProofOnly<List<RepairSort>>,
) -> Score {
  proved require is_linked_form(forms, form)
    and if form is :record(layout) { defaults_agree(forms, layout) }
  proved require are_changes_in(changes, forms, allowed, form, value)
  claim result.fit != :after_repairs and result.repairs == 0
  claim (result.fit != :other_kind) == form.takes(value.kind())
  claim result.fit.passes() == keeps_limits_as_read(forms, allowed, form, value)
  claim (result.fit == :after_cleaning)
    == (result.fit.passes()
      and (form, value) is (:record(layout), :record(members))
      and not is_complete(layout, members))

  if not form.takes(value.kind()) { return Score { fit: :other_kind, errors: 1 } }

  // Its error would hold a copy of the list, and each value that Listed repairs fails here first.
  if form is :one_of(listing) {
    return if listing.has(value) {
      Score { recognized: 1 }
    } else {
      Score { fit: :faulty, errors: 1 }
    }
  }

  errors = own_errors(forms, form, value, changes, limit: 0, allowed: allowed).total
  if errors > 0 { return Score { fit: :faulty, errors } }

  Score { fit: if needs_own_cleaning(form, value) { :after_cleaning } else { :exact } }
}

// Says whether a record has a default to fill in or a field to drop, leaving aside its parts.
fn needs_own_cleaning(form: Form, value: Value) -> Bool {
  (:record(layout), :record(members)) = (form, value) else return false

  layout.slots.any((name, slot) => slot.presence is :default(_) and not members.has(name))
    or (layout.unknown_fields == :drop and members.any((name, _) => not layout.slots.has(name)))
}

// A tag is a field that allows just one value, such as `method: "card"`.
fn is_tag(forms: Forms, choice: Choice) -> Bool {
  proved require is_linked_choice(forms, choice)

  choice.ids is [id] and forms.form(id) is :one_of(listing) and listing.values.size == 1
}
