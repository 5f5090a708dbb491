import ./helpers {
  cleaned, defaulted, define, either, errors, integer, list, one_of, optional, parse, record,
  refusal, required, tag, text,
}
import ./repair_helpers { repaired }
import ../shape { Shape }

fn item() -> Shape {
  record([optional("note", text()), defaulted("quantity", integer(1), `1`)])
}

test "a default is filled in only where the field is left out" {
  expect cleaned(list(item()), `[{}, {"quantity": 5}]`)
    == parse(`[{"quantity": 1}, {"quantity": 5}]`)
}

test "a default doesn't replace a bad value or a null" {
  expect errors(item(), `{"quantity": 0}`) == ["quantity: must be at least 1"]
  expect errors(item(), `{"quantity": null}`) == ["quantity: must be a number, not null"]
}

test "a default gets its own fields' defaults, but an optional record stays out" {
  shape = record([defaulted("a", item(), `{}`), optional("b", item())])
  expect cleaned(shape, `{}`) == parse(`{"a": {"quantity": 1}}`)
}

test "unknown fields are dropped or kept, as each record says" {
  shape = record([required("inner", record([defaulted("n", integer(), `0`)], :keep))], :drop)
  expect cleaned(shape, `{"x": 1, "inner": {"y": 2}}`) == parse(`{"inner": {"y": 2, "n": 0}}`)
}

test "a cleaned record isn't taken for an earlier alternative that would add more" {
  earlier = record([required("a", integer()), defaulted("b", integer(), `2`)])
  later = record([defaulted("a", integer(), `1`)])
  expect cleaned(either([earlier, later]), `{}`) == parse(`{"a": 1}`)
}

test "of two alternatives that fit, the one that knows the sender's fields is used" {
  lossy = record([], :drop)
  meant = record([
    required("x", integer()),
    defaulted("y", integer(), `1`),
    defaulted("z", integer(), `2`),
  ])
  expect cleaned(either([lossy, meant]), `{"x": 0}`) == parse(`{"x": 0, "y": 1, "z": 2}`)
}

test "each item of a default is cleaned by its own alternative, even in place of a blank" {
  payment = either([
    record([tag("method", "card"), required("token", text())]),
    record([tag("method", "invoice"), defaulted("days", integer(), `30`)], :drop),
  ])
  default = `[{"method": "card", "token": "t"}, {"method": "invoice", "note": "x"}]`
  shape = record([defaulted("payments", list(payment), default)])
  expected =
    parse(`{"payments": [{"method": "card", "token": "t"}, {"method": "invoice", "days": 30}]}`)
  expect cleaned(shape, `{}`) == expected
  expect repaired(shape, `{"payments": " "}`) == (expected, ["payments: was taken as left out"])
}

test "an unknown field that a default keeps isn't repaired" {
  options = record([defaulted("gift", :bool, `false`)], :keep)
  expect repaired(record([defaulted("options", options, `{"wrap": "true"}`)]), `{}`)
    == (parse(`{"options": {"wrap": "true", "gift": false}}`), [])
}

test "an alternative that takes a record as it is keeps an earlier one from changing it" {
  shape = either([record([defaulted("n", integer(), `1`)]), :anything])
  expect cleaned(shape, `{}`) == parse(`{}`)
  expect repaired(shape, `{"n": "2"}`) == (parse(`{"n": "2"}`), [])
}

test "a default that breaks its field's limits is refused" {
  (shape, default, why) = each(
    (integer(1, 5), `0`, "must be at least 1"),
    (integer(), `null`, "must be a number, not null"),
    (text(max: 1), `"ab"`, "must have a length of at most 1"),
    (one_of(["EUR"]), `"USD"`, `must be "EUR"`),
    (list(integer(), min: 1), `[]`, "must have a length of at least 1"),
    (
      list(item()),
      `[{"quantity": 0, "x": 1}]`,
      "[0].x: isn't a known field; [0].quantity: must be at least 1",
    ),
    (either([:null, integer(1)]), `0`, "must be at least 1"),
  )

  expect refusal(record([defaulted("f", shape, default)]))
    == "root.f has a default that breaks its own limits: {why}"
}

test "a bad default is refused even where nothing uses it" {
  spare = define("Spare", either([:null, list(record([defaulted("n", integer(1), `0`)]))]))
  expect refusal(text(), spare)
    == "Spare|1[].n has a default that breaks its own limits: must be at least 1"
}

test "a default that would never finish is refused" {
  why = "has a default that would be filled in inside itself without end"
  (shape, default) = each(
    (Shape.named("Node"), `{}`),
    (list(:named("Node")), `[{}]`),
    (either([:null, :named("Node")]), `{"next": {}}`),
  )

  expect refusal(text(), define("Node", record([defaulted("next", shape, default)])))
    == "Node.next {why}"

  var pair = define("A", record([defaulted("b", :named("B"), `{}`)]))
  pair["B"] = record([defaulted("a", :named("A"), `{}`)])
  expect refusal(text(), pair) == "A.b {why}"
}

test "a recursive default that does finish is allowed" {
  node =
    define("Node", record([defaulted("next", either([:null, :named("Node")]), `{"next": null}`)]))
  expect cleaned(:named("Node"), `{}`, node) == parse(`{"next": {"next": null}}`)

  twice = record([defaulted("both", list(item()), `[{}, {}]`)])
  expect cleaned(twice, `{}`) == parse(`{"both": [{"quantity": 1}, {"quantity": 1}]}`)
}
