// Lists a value's errors, each with its location.

import ./form { Choice, Forms }
import ./limits { own_errors }
import ./path { Step }
import ./problem { RecordError }
import ./score { Memo, closest }
import ./value { Value }

// Returns the errors in a value. A list's or a record's own errors come before those of its parts.
pub fn errors_in(forms: Forms, choice: Choice, value: Value, edit memo: Memo) -> List<RecordError> {
  proved require memo.describes(forms, value)
  claim memo.describes(forms, value)

  var path = List<Step>(), errors = List<RecordError>()
  explain(forms, choice, value, edit memo, edit path, edit errors)
  errors
}

// Adds the errors in `value`, which is at `path` in the record.
fn explain(
  forms: Forms,
  choice: Choice,
  value: Value,
  edit memo: Memo,
  edit path: List<Step>,
  edit errors: List<RecordError>,
) {
  proved require memo.describes(forms, value)
  claim memo.describes(forms, value)

  best = closest(forms, choice, value, edit memo)
  if best.score.fit.passes() { return }
  if best.score.fit == :other_kind {
    // No alternative is closer than another, so the sender is told of them all.
    errors.push(RecordError { path, problem: :wrong_kind(forms.kinds(choice), value.kind()) })
    return
  }

  form = forms.form(best.id)
  for error in own_errors(form, value) {
    errors.push(RecordError { path: path + error.path, problem: error.problem })
  }

  match (form, value) {
    (:list(item_choice, _), :list(items)) => for index, item in items {
      path.push(:index(index))
      explain(forms, item_choice, item, edit memo.parts[index], edit path, edit errors)
      _ = path.pop()
    }
    (:record(layout), :record(members)) => for at in 0..members.size {
      name = members.key_at(at)
      slot = layout.slots.get(name) else continue
      path.push(:field(name))
      explain(forms, slot.choice, members.value_at(at), edit memo.parts[at], edit path, edit errors)
      _ = path.pop()
    }
    else => {}
  }
}
