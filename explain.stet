// Lists a value's errors, each with its location.

import ./form { FormId, Forms }
import ./limits { own_errors }
import ./path { Step }
import ./problem { RecordError }
import ./value { Kind, Value }

// Adds the errors in `value`, which is at `path` in the record. A list's or a record's own errors
// come before those of its parts.
pub fn explain(
  forms: Forms,
  id: FormId,
  value: Value,
  edit path: List<Step>,
  edit errors: List<RecordError>,
) {
  form = forms.form(id)
  if not form.takes(value.kind()) {
    expected = Kind.all.filter(kind => form.takes(kind))
    errors.push(RecordError { path, problem: :wrong_kind(expected, value.kind()) })
    return
  }

  for error in own_errors(form, value) {
    errors.push(RecordError { path: path + error.path, problem: error.problem })
  }

  match (form, value) {
    (:list(item_form, _), :list(items)) => for index, item in items {
      path.push(:index(index))
      explain(forms, item_form, item, edit path, edit errors)
      _ = path.pop()
    }
    (:record(layout), :record(members)) => for name, member in members {
      slot = layout.slots.get(name) else continue
      path.push(:field(name))
      explain(forms, slot.form, member, edit path, edit errors)
      _ = path.pop()
    }
    else => {}
  }
}
