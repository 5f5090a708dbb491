// Lists a value's errors, each with its location.

import ./form { Choice, Forms }
import ./form_rules { is_linked_choice, is_usable }
import ./limits { own_errors }
import ./path { Step, part_at }
import ./problem { RecordError }
import ./rules { is_valid }
import ./score { Memo, closest }
import ./selectors { selected, selector_values }
import ./value { Value }

// Returns the errors in a value. A list's or a record's own errors come before those of its parts.
pub fn errors_in(forms: Forms, choice: Choice, value: Value, edit memo: Memo) -> List<RecordError> {
  proved require is_usable(forms) and is_linked_choice(forms, choice)
  proved require memo.describes(forms, value)
  claim memo.describes(forms, value)
  claim terminates
  claim result.is_empty() == is_valid(forms, choice, value)
  claim every error in result { error.points_into(value) }

  var path = List<Step>(), errors = List<RecordError>()
  explain(forms, choice, value, edit memo, edit path, edit errors, proof_only(value))
  errors
}

// Adds the errors in `value`, which is at `path` in `whole`.
fn explain(
  forms: Forms,
  choice: Choice,
  value: Value,
  edit memo: Memo,
  edit path: List<Step>,
  edit errors: List<RecordError>,
  whole: ProofOnly<Value>,
) {
  proved require is_usable(forms) and is_linked_choice(forms, choice)
  proved require memo.describes(forms, value)
  proved require identical(part_at(whole, path), some(value))
  proved require every error in errors { error.points_into(whole) }
  claim memo.describes(forms, value) and path == old path
  claim every error in errors { error.points_into(whole) }
  claim if is_valid(forms, choice, value) {
    errors.size == old errors.size
  } else {
    errors.size > old errors.size
  }

  best = closest(forms, choice, value, edit memo)
  if best.score.fit.passes() { return }
  if best.score.fit == :other_kind {
    // No alternative is closer than another, so the sender is told of them all.
    errors.push(RecordError { path, problem: :wrong_kind(forms.kinds(choice), value.kind()) })
    return
  }

  form = forms.form(best.id)
  for error in own_errors(forms, form, value) {
    errors.push(RecordError { path: path + error.path, problem: error.problem })
  }

  is_unselected = selected(forms, choice, value).is_empty()
  spec size_before_parts = errors.size
  match (form, value) {
    (:list(item_choice, _), :list(items)) => for index, item in items {
      invariant errors.size > size_before_parts
        or every i in 0..index { is_valid(forms, item_choice, items[i]) }

      path.push(:index(index))
      explain(forms, item_choice, item, edit memo.parts[index], edit path, edit errors, whole)
      _ = path.pop()
    }
    (:record(layout), :record(members)) => for at in 0..members.size {
      invariant errors.size > size_before_parts or every i in 0..at {
        if layout.slots.get(members.key_at(i)) is some(slot) {
          is_valid(forms, slot.choice, members.value_at(i))
        }
      }

      name = members.key_at(at)
      slot = layout.slots.get(name) else continue
      member = members.value_at(at)
      path.push(:field(name))
      if is_unselected and choice.selectors.has(name) and forms.takes(slot.choice, member.kind()) {
        // The sender hasn't named any alternative, and so is told how to name each of them.
        errors.push(RecordError {
          path,
          problem: :not_listed(selector_values(forms, choice, name)),
        })
      } else {
        explain(forms, slot.choice, member, edit memo.parts[at], edit path, edit errors, whole)
      }

      _ = path.pop()
    }
    else => {}
  }
}
