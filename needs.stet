// Fields that a record has to have if it has another.

import ./comparisons { sent_or_default }
import ./flaw { Flaw }
import ./form { Layout }
import ./problem { RecordError, field_error }
import ./reading { Changes }
import ./shape { Need }
import ./value { Value }

// A field that's left out counts as its default, so the verdict is the same after cleaning.
pub fn need_error(
  need: Need,
  layout: Layout,
  members: Map<Text, Value>,
  changes: Changes,
) -> RecordError? {
  if sent_or_default(members, changes, layout, need.field) is none
      or sent_or_default(members, changes, layout, need.needs) is not none {
    return none
  }

  // A required field that's missing has an error already.
  if layout.slots.get(need.needs) is some(slot) and slot.presence is :required { return none }

  field_error(need.needs, :required_with(need.field))
}

pub fn need_flaw(need: Need, layout: Layout) -> Flaw? {
  if not layout.slots.has(need.field) { return :undeclared_in_need(need.field) }
  if not layout.slots.has(need.needs) { return :undeclared_in_need(need.needs) }
  if need.field == need.needs { return :self_need(need.field) }

  none
}
