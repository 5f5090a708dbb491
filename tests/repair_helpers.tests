// Short ways to check records with repairs in tests. Records are given as JSON.

import ./helpers { parse }
import ../recordcheck { Schema }
import ../repair { RepairSort }
import ../shape { Shape }
import ../value { Value }

// Returns the cleaned record and the text of each repair, and expects the record to pass again
// unchanged with no repairs allowed.
pub fn repaired(
  shape: Shape,
  source: Str,
  allowed: [RepairSort] = RepairSort.all,
) -> (Value, List<Text>) {
  schema = Schema.compile(shape)
  :cleaned(value, repairs, total) =
    schema.check_with_repairs(parse(source), allowed) else panic("the record was rejected")
  expect total == repairs.size
  expect schema.check(value) == :cleaned(value)
  (value, repairs.map(repair => "{repair}"))
}

// Returns the text of each error that the repairs don't remove.
pub fn errors_left(
  shape: Shape,
  source: Str,
  allowed: [RepairSort] = RepairSort.all,
) -> List<Text> {
  :rejected(errors, total) =
    Schema.compile(shape).check_with_repairs(parse(source), allowed) else panic("the record passed")
  expect total == errors.size
  errors.map(error => "{error}")
}

// Gives the same text for each of a list's first items.
pub fn for_items(count: Size, words: Str) -> List<Text> {
  List.filled_by(count, at => "[{at}]: {words}")
}
