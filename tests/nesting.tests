import ./helpers { errors, integer, list, optional, parse, record, refusal, required, text }
import ../recordcheck { Schema }
import ../shape { Shape }

fn order() -> Shape {
  item = record([required("sku", text(1)), required("quantity", integer(1, 99))])
  record([required("id", integer()), optional("note", text()), required("items", list(item, 1, 3))])
}

test "a good record comes back as it was" {
  sent = parse(`{"items": [{"sku": "tea", "quantity": 2}], "id": 7}`)
  expect Schema.compile(order()).check(sent) == :cleaned(sent)
}

test "every error is reported, with its location" {
  sent = `{"items": [{"sku": "tea", "quantity": 0}, 5, {"qty": 1, "sku": ""}], "note": null}`
  expect errors(order(), sent) == [
    "id: is required",
    "items[0].quantity: must be at least 1",
    "items[1]: must be a record, not a number",
    "items[2].quantity: is required",
    "items[2].qty: isn't a known field",
    "items[2].sku: must have a length of at least 1",
    "note: must be text, not null",
  ]
}

test "a missing record is one error, and not one for each of its fields" {
  expect errors(record([required("order", order())]), `{}`) == ["order: is required"]
}

test "the items of a list of the wrong length are still checked" {
  expect errors(list(integer(), 1, 2), `[]`) == ["must have a length of at least 1"]
  expect errors(list(integer(), 1, 2), `[1, 2, "3"]`)
    == ["must have a length of at most 2", "[2]: must be a number, not text"]
}

test "unknown fields can be kept" {
  sent = parse(`{"extra": [1]}`)
  expect Schema.compile(record([], :keep)).check(sent) == :cleaned(sent)
}

test "an odd name can't pass for another location" {
  expect errors(record([]), `{"a.b": 1, "": 2, "x\ny": 3}`) == [
    `["a.b"]: isn't a known field`,
    `[""]: isn't a known field`,
    `["x\ny"]: isn't a known field`,
  ]
}

test "an odd name can't start a new line, or turn the rest of the error around" {
  expect errors(record([]), `{"a\u2028b": 1, "a\u0085b": 2, "a\u202eb": 3, "größe": 4}`) == [
    `["a\u2028b"]: isn't a known field`,
    `["a\u0085b"]: isn't a known field`,
    `["a\u202eb"]: isn't a known field`,
    `["größe"]: isn't a known field`,
  ]
}

test "a flaw is reported with its place in the schema" {
  twice = record([required("a", text()), optional("a", text())])
  expect refusal(record([required("rows", list(twice))])) == "root.rows[].a is declared twice"
  expect refusal(list(text(), 2, 1)) == "root allows no value at all"
}
