// How well a value fits one alternative, and which of two it fits better.

import ./changes { Changes, are_changes_in }
import ./form { Form, FormId, Forms }
import ./form_rules { defaults_agree, is_linked_form }
import ./limits { own_errors }
import ./repair { RepairSort }
import ./repair_rules { keeps_limits_as_read, passes_as }
import ./rules { is_clean_as, is_complete, is_valid_as }
import ./value { Value }

// How well a value fits a form, from best to worst. An exact fit needs no cleaning. It has to
// rank first, or a cleaned record could be taken for another alternative and be cleaned again.
pub type Fit = exact | after_cleaning | after_repairs | faulty | other_kind

pub fn Fit.passes(self) -> Bool { self is :exact | :after_cleaning | :after_repairs }

pub spec fn Fit.passes_as_sent(self) -> Bool { self is :exact | :after_cleaning }

pub data Score {
  fit: Fit = :exact,

  // How many of the record's own tags are right. Nested ones don't count here, since they could
  // outvote the tag that the sender put on the record itself.
  tags: Int = 0,

  // How many field names and listed values the form knows, at any depth.
  recognized: Int = 0,

  // How many errors there are at any depth, whether or not a rejection has room for them.
  errors: Int = 0,

  // How many values are repaired, at any depth.
  repairs: Int = 0,
}

// Signs of what the sender meant come before the number of errors. Otherwise a small alternative
// that has nothing to do with the record would beat the right one with a few mistakes in it.
pub fn Score.is_closer_than(self, other: Score) -> Bool {
  if @fit != other.fit { return Int(@fit) < Int(other.fit) }

  (@tags, @recognized, other.slips()) > (other.tags, other.recognized, @slips())
}

// Repairs only count against an alternative that passes, since a rejection makes none.
fn Score.slips(self) -> Int {
  if @fit.passes() { @repairs } else { @errors }
}

pub fn Score.add_part(edit self, part: Score) {
  fit: Fit = if part.fit.passes() { part.fit } else { :faulty }
  if Int(fit) > Int(@fit) { @fit = fit }
  @recognized = add_counts(@recognized, part.recognized)
  @errors = add_counts(@errors, part.errors)
  @repairs = add_counts(@repairs, part.repairs)
}

fn add_counts(count: Int, more: Int) -> Int {
  count.checked_add(more)
    else panic("no record that fits in memory has 2^63 fields, errors or repairs")
}

// The alternative that ranks first, and its score.
pub data Closest { id: FormId, score: Score }

// Scores a value by the form's own limits, leaving aside its parts.
pub inline fn own_score(
  forms: Forms,
  form: Form,
  value: Value,
  changes: Changes,
  allowed: ProofOnly<List<RepairSort>>,
) -> Score {
  proved require is_linked_form(forms, form)
    and if form is :record(layout) { defaults_agree(forms, layout) }
  proved require are_changes_in(changes, forms, allowed, form, value)
  claim result.fit != :after_repairs and result.repairs == 0
  claim (result.fit != :other_kind) == form.takes(value.kind())
  claim result.fit.passes() == keeps_limits_as_read(forms, allowed, form, value)
  claim (result.fit == :after_cleaning)
    == (result.fit.passes()
      and (form, value) is (:record(layout), :record(members))
      and not is_complete(layout, members))

  if not form.takes(value.kind()) { return Score { fit: :other_kind, errors: 1 } }

  // Its error would hold a copy of the list, and each value that Listed repairs fails here first.
  if form is :one_of(listing) {
    return if listing.has(value) {
      Score { recognized: 1 }
    } else {
      Score { fit: :faulty, errors: 1 }
    }
  }

  errors = own_errors(forms, form, value, changes, limit: 0, allowed: allowed).total
  if errors > 0 { return Score { fit: :faulty, errors } }

  Score { fit: if needs_own_cleaning(form, value) { :after_cleaning } else { :exact } }
}

// Says whether a record has a default to fill in or a field to drop, leaving aside its parts.
fn needs_own_cleaning(form: Form, value: Value) -> Bool {
  (:record(layout), :record(members)) = (form, value) else return false

  layout.slots.any((name, slot) => slot.presence is :default(_) and not members.has(name))
    or (layout.unknown_fields == :drop and members.any((name, _) => not layout.slots.has(name)))
}

// The score says truly how this value fits this form.
pub spec fn is_right(
  score: Score,
  forms: Forms,
  allowed: [RepairSort],
  id: FormId,
  value: Value,
) -> Bool {
  score.fit.passes() == passes_as(forms, allowed, id, value)
    and score.fit.passes_as_sent() == is_valid_as(forms, id, value)
    and score.counts_repairs()
    and (score.fit == :exact) == is_clean_as(forms, id, value)
    and forms.all.get(id) is some(form)
    and (score.fit != :other_kind) == form.takes(value.kind())
}

pub spec fn Score.counts_repairs(self) -> Bool {
  @repairs >= 0 and if @fit.passes() { (@repairs > 0) == (@fit == :after_repairs) }
}

// It's one of these alternatives, and no other fits the value better.
pub spec fn fits_best(
  best: Closest,
  forms: Forms,
  allowed: [RepairSort],
  ids: [FormId],
  value: Value,
) -> Bool {
  ids.has(best.id)
    and is_right(best.score, forms, allowed, best.id, value)
    and best.score.fit.passes() == (any id in ids { passes_as(forms, allowed, id, value) })
    and best.score.fit.passes_as_sent() == (any id in ids { is_valid_as(forms, id, value) })
    and (best.score.fit == :exact) == (any id in ids { is_clean_as(forms, id, value) })
    and (best.score.fit != :other_kind)
      == any id in ids { forms.all.get(id) is some(form) and form.takes(value.kind()) }
}
