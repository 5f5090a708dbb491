import ./helpers {
  defaulted, either, errors, in_both_orders, integer, list, number, one_of, optional, parse, record,
  refusal, required, text,
}
import ./repair_helpers { errors_left, for_items, repaired }
import ./schemas { span }
import ../recordcheck { Schema }
import ../repair { RepairSort }
import ../shape { Shape }
import ../value { Value }

test "true and false are read in any case, and with spaces, tabs, CRs and LFs around them" {
  expect repaired(list(:bool), `["TRUE", " \t\r\nfalse\n ", true]`).0
    == parse(`[true, false, true]`)
  expect errors_left(:bool, each(`"\ftrue"`, `"\u00a0true"`, `"tr ue"`, `"yes"`, `"1"`))
    == ["must be true or false, not text"]
}

test "a repair has to be allowed, and its result accepted" {
  expect errors_left(:bool, `"true"`, []) == ["must be true or false, not text"]
  expect errors_left(:one_of([:bool(true)]), `"false"`) == ["must be true or false, not text"]
}

test "a rejection gives only the errors that repairs don't remove" {
  expect errors_left(list(:bool), `["true", 1]`) == ["[1]: must be true or false, not a number"]
}

test "an alternative that needs no repair wins, even if it needs cleaning" {
  expect repaired(in_both_orders([:bool, text()]), `"true"`) == (parse(`"true"`), [])

  as_text = record([required("a", text()), defaulted("b", :null, `null`)])
  expect repaired(in_both_orders([record([required("a", :bool)]), as_text]), `{"a": "true"}`)
    == (parse(`{"a": "true", "b": null}`), [])
}

test "repairs come in the order that the values were sent, with paths as in errors" {
  expect repaired(:bool, `"true"`).1 == ["was read as true or false"]

  shape = record(
    [required("a.b", :bool), required("c", list(:bool)), defaulted("d", :null, `null`)],
    :drop,
  )
  expect repaired(shape, `{"c": [true, "true"], "x": "true", "a.b": "true"}`).1
    == ["c[1]: was read as true or false", `["a.b"]: was read as true or false`]
}

test "fewer repairs break a tie, but only between alternatives that pass" {
  both = record([required("a", :bool), required("b", :bool)])
  one = record([required("a", :bool), required("b", text())])
  expect repaired(in_both_orders([both, one]), `{"a": "true", "b": "true"}`)
    == (parse(`{"a": true, "b": "true"}`), ["a: was read as true or false"])

  shape = either([
    record([required("a", :bool), required("b", :null)]),
    record([required("a", text()), required("c", :null)]),
  ])
  expect errors_left(shape, `{"a": "true"}`) == ["b: is required"]
}

test "a record that several alternatives could repair goes to the closest" {
  sent = `{"a": "1", "b": "2"}`
  numbers = record([required("a", integer()), required("b", integer())])
  mixed = record([required("a", integer()), required("b", text())])
  expect repaired(either([numbers, mixed]), sent)
    == (parse(`{"a": 1, "b": "2"}`), ["a: was read as a number"])

  expect repaired(either([record([required("a", integer())], :drop), numbers]), sent)
    == (parse(`{"a": 1, "b": 2}`), ["a: was read as a number", "b: was read as a number"])

  texts = record([required("a", text()), required("b", text()), defaulted("c", integer(), `0`)])
  expect repaired(either([numbers, texts]), sent) == (parse(`{"a": "1", "b": "2", "c": 0}`), [])
}

test "text isn't trimmed, and a number doesn't become text" {
  expect repaired(either([integer(), text()]), `"3"`) == (parse(`"3"`), [])
  expect errors_left(text(2, 2), `"DE "`) == ["must have a length of at most 2"]
  expect errors_left(text(), `3`) == ["must be text, not a number"]
}

test "a default is never repaired" {
  expect refusal(record([defaulted("n", integer(), `"3"`)]))
    == "root.n has a default that breaks its own limits: must be a number, not text"
}

test "a kept field, or a part of a listed value, is never repaired" {
  expect repaired(record([required("a", integer())], :keep), `{"a": "1", "b": "1"}`).0
    == parse(`{"a": 1, "b": "1"}`)
  expect errors_left(:one_of([parse(`[1]`)]), `["1"]`) == ["must be [1]"]
}

test "the limit applies to repairs, and they're all counted and made" {
  schema = Schema.compile(list(integer()))
  sent = Value.list(List.filled(101, Value.text("1")))
  (outcome, listed) = each(
    (schema.check_with_repairs(sent, RepairSort.all), 100),
    (schema.check_with_repairs_and_limit(sent, RepairSort.all, 2), 2),
    (schema.check_with_repairs_and_limit(sent, RepairSort.all, Int.max_value()), 101),
  )

  :cleaned(value, repairs, total) = outcome else panic("the record was rejected")
  expect value == :list(List.filled(101, Value.int(1))) and total == 101
  expect repairs.map(repair => "{repair}") == for_items(listed, "was read as a number")
}

test "a comparison goes by the repaired values" {
  expect repaired(span(), `{"min": "9", "max": "10"}`)
    == (parse(`{"min": 9, "max": 10}`), ["min: was read as a number", "max: was read as a number"])
  expect errors_left(span(), `{"min": "10", "max": "9"}`) == ["min: must be at most max"]
  expect errors_left(span(), `{"max": "0"}`) == ["max: must be at least min"]
}

test "a comparison goes by a value that's only judged as a number" {
  expect errors_left(span(), `{"min": "2.5", "max": 2}`)
    == ["min: must be at most max", "min: must be an integer"]
}

fn order() -> Shape {
  record([
    required("country", one_of(["DE", "FR"])),
    optional("gift", :bool),
    required("price", number(min: 0.0)),
    defaulted("quantity", integer(1, 99), `1`),
  ])
}

test "an order gets just the repairs that are allowed" {
  sent = `{"country": " de", "gift": "TRUE", "price": "19.90", "quantity": "3"}`
  expect repaired(order(), sent)
    == (
      parse(`{"country": "DE", "gift": true, "price": 19.9, "quantity": 3}`),
      [
        "country: was read as a listed value",
        "gift: was read as true or false",
        "price: was read as a number",
        "quantity: was read as a number",
      ],
    )

  words: List<Text> = [`country: must be "DE" or "FR"`, "gift: must be true or false, not text"]
  numbers: List<Text> = [
    "price: must be a number, not text",
    "quantity: must be a number, not text",
  ]
  expect errors_left(order(), sent, [:number]) == words
  expect errors_left(order(), sent, []) == words + numbers
  expect errors(order(), sent) == words + numbers
}

test "an order's blanks are left out, unless they're required" {
  expect repaired(order(), `{"country": "FR", "gift": null, "price": 5, "quantity": " "}`)
    == (
      parse(`{"country": "FR", "price": 5, "quantity": 1}`),
      ["gift: was taken as left out", "quantity: was taken as left out"],
    )

  expect errors_left(order(), `{"country": "fr", "price": "", "quantity": "150"}`)
    == ["price: must be a number, not text", "quantity: must be at most 99"]
}
