// Refuses a schema whose defaults couldn't be filled in.

import ./explain { errors_in }
import ./flaw { SchemaError }
import ./form { Choice, FormId, Forms }
import ./form_rules { is_linked_choice, is_usable }
import ./repair_rules { passing_is_valid_without_repairs }
import ./rules { has_valid_defaults }
import ./score { Memo, closest }
import ./value { Value }

pub fn check_defaults_fit(forms: Forms) {
  proved require is_usable(forms)
  claim succeeds == has_valid_defaults(forms)

  for form in forms.all {
    :record(layout) = form else continue
    for name, slot in layout.slots {
      :default(default) = slot.presence else continue
      var memo = Memo.of(default)
      errors = errors_in(forms, [], slot.choice, default, Int.max_value(), edit memo)
      proof passing_is_valid_without_repairs(forms, [], slot.choice, default)
      if not errors.is_empty() {
        fail SchemaError { place: layout.place_of(name), flaw: :bad_default(errors) }
      }
    }
  }
}

// Refuses a default that would have to be filled in again inside itself, such as `{}` for a field
// whose shape is its own record's. The search goes where `fill` would go, but builds nothing, and
// follows each default once.
pub fn check_defaults_end(forms: Forms) {
  proved require is_usable(forms)

  var search = Search {}
  for id, _ in forms.all { search.follow_defaults(forms, id, sent: Map()) }
}

type Progress = started | finished

// A default is known by its record's form and its field's name.
type Search { progress: Map<(FormId, Text), Progress> = Map() }

// Follows the defaults that a record of this form would get, if it had only the fields in `sent`.
fn Search.follow_defaults(edit self, forms: Forms, id: FormId, sent: Map<Text, Value>) {
  proved require is_usable(forms) and id < forms.all.size

  :record(layout) = forms.form(id) else return
  for name, slot in layout.slots {
    :default(default) = slot.presence else continue
    key = (id, Text(name))
    if sent.has(name) or @progress.get(key) == :finished { continue }
    if @progress.has(key) {
      fail SchemaError { place: layout.place_of(name), flaw: :endless_default }
    }

    @progress[key] = :started
    var memo = Memo.of(default)
    @follow_value(forms, slot.choice, default, edit memo)
    @progress[key] = :finished
  }
}

fn Search.follow_value(edit self, forms: Forms, choice: Choice, value: Value, edit memo: Memo) {
  proved require is_usable(forms) and is_linked_choice(forms, choice)
  proved require memo.describes(forms, [], value)
  claim memo.describes(forms, [], value)

  id = closest(forms, [], choice, value, edit memo).id
  match (forms.form(id), value) {
    (:list(item_choice, _), :list(items)) => for at, item in items {
      @follow_value(forms, item_choice, item, edit memo.parts[at])
    }
    (:record(layout), :record(members)) => {
      @follow_defaults(forms, id, sent: members)
      for at in 0..members.size {
        slot = layout.slots.get(members.key_at(at)) else continue
        @follow_value(forms, slot.choice, members.value_at(at), edit memo.parts[at])
      }
    }
    else => {}
  }
}
