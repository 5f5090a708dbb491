// Why scoring a value and listing its errors end, though the functions that do so call each other.

import ./value { Value }
import ./value_rules { value_count }

// Each of these functions may hand its value on to one that's above it here. To call any other, it
// has to go down to one of the value's parts.
pub type Stage =
  // These score a value.
  | changes_in_fields
  | score_form
  | cached_score
  | best_scoring
  | closest_among
  | closest
  | read_value
  | is_left_out
  // These list its errors.
  | explain_items
  | explain_members
  | explain
  | explain_selector

// This falls with each call among those functions, so it's what they give to `decreases`.
pub spec fn work_left(value: Value, stage: Stage) -> Int {
  value_count(value) * Stage.all.size + Int(stage)
}
