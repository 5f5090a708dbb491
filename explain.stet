// Lists a value's errors, each with its location.

part proofs/explain

import ./changes { changes_in_fields }
import ./error_rules {
  form_lists_exactly, has_all_listed, inner_choice, is_choice_at, is_form_at, is_true,
}
import ./form { Choice, FormId, Forms, Slot }
import ./form_rules { is_linked, is_linked_choice, is_usable }
import ./limits { is_true_by_itself, own_errors }
import ./memo { Memo }
import ./path { Step, part_at }
import ./problem { ErrorLimit, RecordError }
import ./reading { Reading, is_left_out, read_value }
import ./repair { RepairSort }
import ./repair_rules { as_read, counts_as_left_out, passes }
import ./rules { is_valid, takes_kind }
import ./selector_rules { cannot_select, field_lists_exactly, forms_of_field }
import ./selectors { selected, selector_values }
import ./value { Kind, Value }
import ./value_rules { has_same }

// Returns the first errors in a value, up to the limit. A list's or a record's own errors come
// before those of its parts.
pub fn errors_in(
  forms: Forms,
  allowed: [RepairSort],
  choice: Choice,
  value: Value,
  limit: ErrorLimit,
  edit memo: Memo,
) -> List<RecordError> {
  proved require is_usable(forms) and is_linked_choice(forms, choice)
  proved require memo.describes(forms, allowed, value)
  claim memo.describes(forms, allowed, value)
  claim terminates
  claim result.is_empty() == passes(forms, allowed, choice, value)
  claim result.size <= limit
  claim every error in result { error.points_into(value) }
  claim every error in result { is_true(error, forms, allowed, choice, value) }

  var path = List<Step>(), errors = List<RecordError>()
  explain(
    forms,
    allowed,
    choice,
    value,
    limit,
    edit memo,
    edit path,
    edit errors,
    proof_only(value),
    proof_only(choice),
  )
  errors
}

// Adds the errors in `value` while there's room. It's at `path` in `whole`, whose choice is `root`.
fn explain(
  forms: Forms,
  allowed: [RepairSort],
  choice: Choice,
  value: Value,
  limit: ErrorLimit,
  edit memo: Memo,
  edit path: List<Step>,
  edit errors: List<RecordError>,
  whole: ProofOnly<Value>,
  root: ProofOnly<Choice>,
) {
  proved require is_usable(forms) and is_linked_choice(forms, choice)
  proved require memo.describes(forms, allowed, value)
  proved require identical(part_at(whole, path), some(value))
    and is_choice_at(forms, root, path, choice)
  proved require every error in errors { error.points_into(whole) }
  proved require every error in errors { is_true(error, forms, allowed, root, whole) }
  proved require errors.size < limit
  claim memo.describes(forms, allowed, value) and path == old path
  claim errors.size <= limit
  claim every error in errors { error.points_into(whole) }
  claim every error in errors { is_true(error, forms, allowed, root, whole) }
  claim if passes(forms, allowed, choice, value) {
    errors.size == old errors.size
  } else {
    errors.size > old errors.size
  }

  Reading { best, substitute, .. } = read_value(forms, allowed, choice, value, edit memo)
  if best.score.fit.passes() { return }

  judged = substitute else value
  if best.score.fit == :other_kind {
    // No alternative is closer than another, so the sender is told of them all.
    errors.push(RecordError { path, problem: :wrong_kind(forms.kinds(choice), value.kind()) })
    proof wrong_kind_is_true(forms, allowed, root, whole, choice, judged, errors[errors.size - 1])
    return
  }

  proof forms_are_at(forms, root, path, choice)
  form = forms.form(best.id)
  if form is :one_of(_) {
    // The closest list's values alone would read as if there were no others.
    errors.push(RecordError { path, problem: :not_listed(forms.allowed_values(choice)) })
    proof unlisted_value_is_true(
      forms,
      allowed,
      root,
      whole,
      choice,
      judged,
      errors[errors.size - 1],
    )
    return
  }

  changes = changes_in_fields(forms, allowed, form, value, edit memo.parts)
  for error in own_errors(
    forms,
    form,
    judged,
    changes,
    limit - errors.size,
    proof_only(allowed),
  ).first {
    errors.push(RecordError { path: path + error.path, problem: error.problem })
    proof own_error_is_true(
      forms,
      allowed,
      root,
      whole,
      path,
      choice,
      best.id,
      judged,
      error,
      errors[errors.size - 1],
    )
  }

  is_unselected = selected(forms, allowed, choice, value).is_empty()
  spec size_before_parts = errors.size
  match (form, value) {
    (:list(item_choice, _), :list(items)) => for index, item in items {
      invariant errors.size > size_before_parts
        or every i in 0..index { passes(forms, allowed, item_choice, items[i]) }

      if errors.size == limit { return }
      path.push(:index(index))
      proof inner_choice_is_at(forms, root, path, best.id, item_choice)
      explain(
        forms,
        allowed,
        item_choice,
        item,
        limit,
        edit memo.parts[index],
        edit path,
        edit errors,
        whole,
        root,
      )
      _ = path.pop()
    }
    (:record(layout), :record(members)) => for at in 0..members.size {
      invariant errors.size > size_before_parts or every i in 0..at {
        if layout.slots.get(members.key_at(i)) is some(slot) {
          counts_as_left_out(forms, allowed, slot, members.value_at(i))
            or passes(forms, allowed, slot.choice, members.value_at(i))
        }
      }

      if errors.size == limit { return }
      name = members.key_at(at)
      slot = layout.slots.get(name) else continue
      member = members.value_at(at)
      if is_left_out(forms, allowed, slot, member, edit memo.parts[at]) { continue }

      path.push(:field(name))
      if is_unselected
          and choice.selectors.has(name)
          and is_unlisted(forms, allowed, slot, member, edit memo.parts[at]) {
        // The sender hasn't named any alternative, and so is told how to name each of them.
        errors.push(RecordError {
          path,
          problem: :not_listed(selector_values(forms, choice, name)),
        })

        proof unlisted_selector_is_true(
          forms,
          allowed,
          root,
          whole,
          old path,
          choice,
          best.id,
          name,
          member,
          errors[errors.size - 1],
        )
      } else {
        proof inner_choice_is_at(forms, root, path, best.id, slot.choice)
        explain(
          forms,
          allowed,
          slot.choice,
          member,
          limit,
          edit memo.parts[at],
          edit path,
          edit errors,
          whole,
          root,
        )
      }

      _ = path.pop()
    }
    else => {}
  }
}

// Says whether a selector's value fails for not being listed, and not for its kind.
fn is_unlisted(
  forms: Forms,
  allowed: [RepairSort],
  slot: Slot,
  value: Value,
  edit memo: Memo,
) -> Bool {
  proved require is_usable(forms) and is_linked_choice(forms, slot.choice)
  proved require memo.describes(forms, allowed, value)
  claim memo.describes(forms, allowed, value)
  claim if result { not passes(forms, allowed, slot.choice, value) }

  read_value(forms, allowed, slot.choice, value, edit memo).best.score.fit == :faulty
}
