// What it means for a record alternative to list a value for a field, and for a sender to name no
// alternative.

import ./error_rules { form_lists_exactly }
import ./form { Choice, FormId, Forms }
import ./repair { RepairSort }
import ./repair_rules { values_in_form }
import ./slips { as_number }
import ./value { Value }
import ./value_rules { are_same }

// The alternatives for one of a record's fields. There are none if it has no such field.
pub spec fn forms_of_field(forms: Forms, record: FormId, name: Str) -> [FormId] {
  some(:record(layout)) = forms.all.get(record) else return []
  if layout.slots.get(name) is some(slot) { slot.choice.ids } else { [] }
}

// The record lists this very value for the field, so 1 doesn't do for 1.0.
pub spec fn field_lists_exactly(forms: Forms, record: FormId, name: Str, value: Value) -> Bool {
  any id in forms_of_field(forms, record, name) {
    forms.all.get(id) is some(form) and form_lists_exactly(form, value)
  }
}

// A field with these alternatives lists neither the value nor a number that it may be read as.
pub spec fn cannot_select(
  forms: Forms,
  allowed: [RepairSort],
  field: [FormId],
  value: Value,
) -> Bool {
  every id in field {
    every each in values_in_form(forms, id) {
      not are_same(each, value)
        and if allowed.has(:number) and as_number(value) is some(number) {
          not are_same(each, number)
        }
    }
  }
}

// No selector value that was sent names any of the alternatives.
pub spec fn selects_nothing(
  forms: Forms,
  allowed: [RepairSort],
  choice: Choice,
  members: Map<Text, Value>,
) -> Bool {
  every id in choice.ids {
    every name in choice.selectors {
      if members.get(name) is some(member) {
        cannot_select(forms, allowed, forms_of_field(forms, id, name), member)
      }
    }
  }
}
