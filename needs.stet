// Fields that a record has to have if it has another.

import ./comparisons { sent_or_default }
import ./form { Layout }
import ./problem { RecordError, field_error }
import ./reading { Changes }
import ./shape { Need }
import ./value { Value }

// A field that's left out counts as its default, so the verdict is the same after cleaning.
pub fn need_error(
  need: Need,
  layout: Layout,
  members: Map<Text, Value>,
  changes: Changes,
) -> RecordError? {
  if sent_or_default(members, changes, layout, need.field) is none
      or sent_or_default(members, changes, layout, need.needs) is not none {
    return none
  }

  // A required field that's missing has an error already.
  if layout.slots.get(need.needs) is some(slot) and slot.presence is :required { return none }

  field_error(need.needs, :required_with(need.field))
}
