import ./helpers { defaulted, either, in_both_orders, list, parse, record, required, text }
import ./repair_helpers { errors_left, repaired }

test "true and false are read in any case, and with spaces, tabs, CRs and LFs around them" {
  expect repaired(list(:bool), `["TRUE", " \t\r\nfalse\n ", true]`).0
    == parse(`[true, false, true]`)
  expect errors_left(:bool, each(`"\ftrue"`, `"\u00a0true"`, `"tr ue"`, `"yes"`, `"1"`))
    == ["must be true or false, not text"]
}

test "a repair has to be allowed, and its result accepted" {
  expect errors_left(:bool, `"true"`, []) == ["must be true or false, not text"]
  expect errors_left(:one_of([:bool(true)]), `"false"`) == ["must be true or false, not text"]
}

test "a rejection gives only the errors that repairs don't remove" {
  expect errors_left(list(:bool), `["true", 1]`) == ["[1]: must be true or false, not a number"]
}

test "an alternative that needs no repair wins, even if it needs cleaning" {
  expect repaired(in_both_orders([:bool, text()]), `"true"`) == (parse(`"true"`), [])

  as_text = record([required("a", text()), defaulted("b", :null, `null`)])
  expect repaired(in_both_orders([record([required("a", :bool)]), as_text]), `{"a": "true"}`)
    == (parse(`{"a": "true", "b": null}`), [])
}

test "repairs come in the order that the values were sent, with paths as in errors" {
  expect repaired(:bool, `"true"`).1 == ["was read as true or false"]

  shape = record(
    [required("a.b", :bool), required("c", list(:bool)), defaulted("d", :null, `null`)],
    :drop,
  )
  expect repaired(shape, `{"c": [true, "true"], "x": "true", "a.b": "true"}`).1
    == ["c[1]: was read as true or false", `["a.b"]: was read as true or false`]
}

test "fewer repairs break a tie, but only between alternatives that pass" {
  both = record([required("a", :bool), required("b", :bool)])
  one = record([required("a", :bool), required("b", text())])
  expect repaired(in_both_orders([both, one]), `{"a": "true", "b": "true"}`)
    == (parse(`{"a": true, "b": "true"}`), ["a: was read as true or false"])

  shape = either([
    record([required("a", :bool), required("b", :null)]),
    record([required("a", text()), required("c", :null)]),
  ])
  expect errors_left(shape, `{"a": "true"}`) == ["b: is required"]
}
