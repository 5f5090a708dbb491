// Refuses a schema whose defaults couldn't be filled in.

import ./explain { errors_in }
import ./flaw { SchemaError }
import ./form { Forms }
import ./score { Memo }

pub fn check_defaults_fit(forms: Forms) {
  for form in forms.all {
    :record(layout) = form else continue
    for _, slot in layout.slots {
      :default(default) = slot.presence else continue
      var memo = Memo.of(default)
      errors = errors_in(forms, slot.choice, default, edit memo)
      if not errors.is_empty() {
        fail SchemaError { place: slot.place, flaw: :bad_default(errors) }
      }
    }
  }
}
