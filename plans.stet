// How each default is cleaned. That's decided in compiling, so filling one in checks nothing. The
// cleaned default isn't kept instead, since defaults inside defaults can make that enormous.

import ./form { Choice, FormId, Forms, Layout }
import ./form_rules { is_linked_choice, is_linked_form, is_usable }
import ./memo { Memo }
import ./ranking { closest }
import ./repair_rules { passes_as }
import ./rules { has_valid_defaults, has_valid_own_defaults, is_clean, is_valid, is_valid_as }
import ./value { Value }

pub type Plan =
  // The value needs no cleaning.
  | as_is
  // This alternative cleans it. There's a plan for each of its items or members, in the same order.
  | by_form(id: FormId, parts: List<Plan>)

// The plans for one record's defaults, by the names of their fields.
pub type FieldPlans = Map<Text, Plan>

// The plans for each form, in the same order.
pub type Plans = List<FieldPlans>

pub spec fn are_plans(plans: [FieldPlans], forms: Forms) -> Bool {
  plans.size == forms.all.size and every id, form in forms.all {
    if form is :record(layout) { are_field_plans(plans[id], forms, layout) }
  }
}

pub spec fn are_field_plans(plans: FieldPlans, forms: Forms, layout: Layout) -> Bool {
  every name, slot in layout.slots {
    if slot.presence is :default(default) {
      plans.get(name) is some(plan) and is_plan(plan, forms, slot.choice, default)
    }
  }
}

pub spec fn is_plan(plan: Plan, forms: Forms, choice: Choice, value: Value) -> Bool {
  :by_form(id, parts) = plan else return is_clean(forms, choice, value)
  choice.ids.has(id)
    and is_valid_as(forms, id, value)
    and passes_as(forms, [], id, value)
    and match (forms.all.get(id), value) {
      (some(:list(item_choice, _)), :list(items)) => parts.size == items.size
        and every at, part in parts { is_plan(part, forms, item_choice, items[at]) }
      (some(:record(layout)), :record(members)) => are_member_plans(parts, forms, layout, members)
      else => false
    }
}

pub spec fn are_member_plans(
  parts: [Plan],
  forms: Forms,
  layout: Layout,
  members: Map<Text, Value>,
) -> Bool {
  parts.size == members.size and every at, part in parts {
    if layout.slots.get(members.key_at(at)) is some(slot) {
      is_plan(part, forms, slot.choice, members.value_at(at))
    }
  }
}

pub fn plan_defaults(forms: Forms) -> Plans {
  proved require is_usable(forms) and has_valid_defaults(forms)
  claim are_plans(result, forms)

  forms.all.map(form => if form is :record(layout) {
    plan_fields(forms, layout)
  } else {
    FieldPlans()
  })
}

fn plan_fields(forms: Forms, layout: Layout) -> FieldPlans {
  proved require is_usable(forms) and is_linked_form(forms, :record(layout))
  proved require has_valid_own_defaults(forms, layout)
  claim are_field_plans(result, forms, layout)

  var plans = FieldPlans()
  for name, slot in layout.slots {
    :default(default) = slot.presence else continue
    var memo = Memo.of(default)
    plans[name] = plan_for(forms, slot.choice, default, edit memo)
  }

  plans
}

// A default is cleaned just as if it had been sent, but it's never repaired.
fn plan_for(forms: Forms, choice: Choice, value: Value, edit memo: Memo) -> Plan {
  proved require is_usable(forms) and is_linked_choice(forms, choice)
  proved require is_valid(forms, choice, value) and memo.describes(forms, [], value)
  claim memo.describes(forms, [], value) and is_plan(result, forms, choice, value)

  best = closest(forms, [], choice, value, edit memo)
  if best.score.fit == :exact { return :as_is }

  var parts = List<Plan>()
  match (forms.form(best.id), value) {
    (:list(item_choice, _), :list(items)) => for at, item in items {
      parts.push(plan_for(forms, item_choice, item, edit memo.parts[at]))
    }
    (:record(layout), :record(members)) => for at in 0..members.size {
      invariant memo.describes(forms, [], value) and parts.size == at
      invariant every i, part in parts {
        if layout.slots.get(members.key_at(i)) is some(slot) {
          is_plan(part, forms, slot.choice, members.value_at(i))
        }
      }

      parts.push(
        if layout.slots.get(members.key_at(at)) is some(slot) {
          plan_for(forms, slot.choice, members.value_at(at), edit memo.parts[at])
        } else {
          :as_is
        }
      )
    }
    else => never  // Only a list or a record can need cleaning.
  }

  :by_form(best.id, parts)
}
