import ./helpers { defaulted, in_both_orders, list, parse, record, required, text }
import ../recordcheck { Schema }
import ../repair { RepairSort }
import ../shape { Shape }
import ../value { Value }

// Repairs a record that's given as JSON, and expects the result to pass again unchanged.
fn repaired(shape: Shape, source: Str, allowed: [RepairSort] = RepairSort.all) -> Value {
  schema = Schema.compile(shape)
  :cleaned(value) =
    schema.check_with_repairs(parse(source), allowed) else panic("the record was rejected")
  expect schema.check(value) == :cleaned(value)
  value
}

// Returns the text of each error that the repairs don't remove.
fn errors_left(shape: Shape, source: Str, allowed: [RepairSort] = RepairSort.all) -> List<Text> {
  :rejected(errors, total) =
    Schema.compile(shape).check_with_repairs(parse(source), allowed) else panic("the record passed")
  expect total == errors.size
  errors.map(error => "{error}")
}

test "true and false are read in any case, and with spaces, tabs, CRs and LFs around them" {
  expect repaired(list(:bool), `["TRUE", " \t\r\nfalse\n ", true]`) == parse(`[true, false, true]`)
  expect errors_left(:bool, each(`"\ftrue"`, `"\u00a0true"`, `"tr ue"`, `"yes"`, `"1"`))
    == ["must be true or false, not text"]
}

test "a repair has to be allowed, and its result accepted" {
  expect errors_left(:bool, `"true"`, []) == ["must be true or false, not text"]
  expect errors_left(:one_of([:bool(true)]), `"false"`) == ["must be true or false, not text"]
}

test "a rejection gives only the errors that repairs don't remove" {
  expect errors_left(list(:bool), `["true", 1]`) == ["[1]: must be true or false, not a number"]
}

test "an alternative that needs no repair wins, even if it needs cleaning" {
  expect repaired(in_both_orders([:bool, text()]), `"true"`) == parse(`"true"`)

  as_text = record([required("a", text()), defaulted("b", :null, `null`)])
  expect repaired(in_both_orders([record([required("a", :bool)]), as_text]), `{"a": "true"}`)
    == parse(`{"a": "true", "b": null}`)
}
