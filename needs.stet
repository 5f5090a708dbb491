// Fields that a record has to have if it has another.

import ./changes { Changes, are_changes, sent_or_default }
import ./error_rules { is_true_of_name }
import ./flaw { Flaw }
import ./form { Forms, Layout }
import ./form_rules { has_linked_needs }
import ./problem { RecordError, field_error }
import ./repair { RepairSort }
import ./repair_rules { is_met_as_read }
import ./rules { has_right_names }
import ./shape { Need }
import ./value { Value }

pub fn need_error(
  need: Need,
  layout: Layout,
  members: Map<Text, Value>,
  changes: Changes,
  forms: ProofOnly<Forms>,
  allowed: ProofOnly<List<RepairSort>>,
) -> RecordError? {
  proved require has_linked_needs(layout) and layout.needs.has(need)
  proved require are_changes(changes, forms, allowed, layout, members)
  claim if has_right_names(layout, members) {
    (result is none) == is_met_as_read(forms, allowed, need, layout, members)
  }

  claim if result is some(error) {
    error.path is [:field(name)]
      and error.problem is :required_with(_)
      and is_true_of_name(error.problem, forms, allowed, layout, members, name)
  }

  if sent_or_default(members, changes, layout, need.field) is none
      or sent_or_default(members, changes, layout, need.needs) is not none {
    return none
  }

  // A required field that's missing has an error already.
  if layout.slots[need.needs].presence is :required { return none }

  field_error(need.needs, :required_with(need.field))
}

pub fn need_flaw(need: Need, layout: Layout) -> Flaw? {
  if not layout.slots.has(need.field) { return :undeclared_in_need(need.field) }
  if not layout.slots.has(need.needs) { return :undeclared_in_need(need.needs) }
  if need.field == need.needs { return :self_need(need.field) }

  none
}
