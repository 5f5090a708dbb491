// Refuses a schema whose defaults couldn't be filled in.

import ./explain { errors_in }
import ./flaw { SchemaError }
import ./form { Choice, FormId, Forms }
import ./form_rules { is_usable }
import ./memo { Memo }
import ./plans { Plan, Plans, are_plans, is_plan }
import ./repair_rules { passing_is_valid_without_repairs }
import ./rules { has_valid_defaults }
import ./value { Value }

pub fn check_defaults_fit(forms: Forms) {
  proved require is_usable(forms)
  claim succeeds == has_valid_defaults(forms)

  for form in forms.all {
    :record(layout) = form else continue
    for name, slot in layout.slots {
      :default(default) = slot.presence else continue
      var memo = Memo.of(default)
      errors = errors_in(forms, [], slot.choice, default, Int.max_value(), edit memo)
      proof passing_is_valid_without_repairs(forms, [], slot.choice, default)
      if not errors.is_empty() {
        fail SchemaError { place: layout.place_of(name), flaw: :bad_default(errors) }
      }
    }
  }
}

// Refuses a default that would have to be filled in again inside itself, such as `{}` for a field
// whose shape is its own record's. The search goes where `fill_by_plan` would go, but builds
// nothing, and follows each default once.
pub fn check_defaults_end(forms: Forms, plans: Plans) {
  proved require are_plans(plans, forms)

  var search = Search {}
  for id, _ in forms.all { search.follow_defaults(forms, plans, id, sent: Map()) }
}

type Progress = started | finished

// A default is known by its record's form and its field's name.
type Search { progress: Map<(FormId, Text), Progress> = Map() }

// Follows the defaults that a record of this form would get, if it had only the fields in `sent`.
fn Search.follow_defaults(
  edit self,
  forms: Forms,
  plans: Plans,
  id: FormId,
  sent: Map<Text, Value>,
) {
  proved require are_plans(plans, forms) and id < forms.all.size

  :record(layout) = forms.form(id) else return
  for name, slot in layout.slots {
    :default(default) = slot.presence else continue
    key = (id, Text(name))
    if sent.has(name) or @progress.get(key) == :finished { continue }
    if @progress.has(key) {
      fail SchemaError { place: layout.place_of(name), flaw: :endless_default }
    }

    @progress[key] = :started
    @follow_plan(forms, plans, plans[id][name], default, proof_only(slot.choice))
    @progress[key] = :finished
  }
}

fn Search.follow_plan(
  edit self,
  forms: Forms,
  plans: Plans,
  plan: Plan,
  value: Value,
  choice: ProofOnly<Choice>,
) {
  proved require are_plans(plans, forms) and is_plan(plan, forms, choice, value)

  :by_form(id, parts) = plan else return
  match (forms.form(id), value) {
    (:list(item_choice, _), :list(items)) => for at, item in items {
      @follow_plan(forms, plans, parts[at], item, proof_only(item_choice))
    }
    (:record(layout), :record(members)) => {
      @follow_defaults(forms, plans, id, sent: members)
      for at in 0..members.size {
        slot = layout.slots.get(members.key_at(at)) else continue
        @follow_plan(forms, plans, parts[at], members.value_at(at), proof_only(slot.choice))
      }
    }
    else => {}
  }
}
