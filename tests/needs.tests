import ./helpers {
  cleaned, defaulted, define, either, errors, in_both_orders, integer, list, number, one_of,
  optional, parse, record, refusal, required, text,
}
import ./repair_helpers { errors_left, repaired }
import ../problem { RecordError }
import ../recordcheck { Schema }
import ../shape { Comparison, Field, Need, RecordShape, Shape }

// In each pair, the first field needs the second.
fn needing(fields: [Field], pairs: [(Str, Str)]) -> Shape {
  needs = pairs.map(((field, other)) => Need { field, needs: other })
  :record(RecordShape { fields, needs })
}

// An order whose discount and tip each need a currency.
fn order(more_needs: [(Str, Str)] = []) -> Shape {
  fields = [
    optional("currency", one_of(["EUR", "USD"])),
    optional("discount", integer(min: 0)),
    required("sku", text()),
    optional("tip", either([integer(), :null])),
  ]

  needing(fields, [("discount", "currency"), ("tip", "currency")] + more_needs)
}

fn a_needs_b(b: Field) -> Shape { needing([optional("a", integer()), b], [("a", b.name)]) }

test "a record may have neither of a need's fields, both, or just the second" {
  sent = each(
    `{"sku": "k"}`,
    `{"currency": "EUR", "sku": "k"}`,
    `{"currency": "EUR", "discount": 5, "sku": "k"}`,
  )

  expect cleaned(order(), sent) == parse(sent)
}

test "a field counts for a need whatever its value, even null" {
  expect errors(order(), `{"discount": 5, "sku": "k"}`) == ["currency: is required with discount"]
  expect errors(order(), `{"sku": "k", "tip": null}`) == ["currency: is required with tip"]
  expect errors(order(), `{"currency": "GBP", "discount": 5, "sku": "k"}`)
    == [`currency: must be "EUR" or "USD"`]
  expect errors(order(), `{"currency": null, "discount": 5, "sku": "k"}`)
    == ["currency: must be text, not null"]
}

test "a caller can get the first field's name from the problem" {
  error = RecordError { path: [:field("currency")], problem: :required_with("discount") }
  expect Schema.compile(order()).check(parse(`{"discount": 5, "sku": "k"}`))
    == :rejected([error], 1)
}

test "broken needs come before the errors of parts, and count under the limit" {
  sent = `{"discount": -1, "tip": 2, "x": 1}`
  expected: List<Text> = [
    "sku: is required",
    "x: isn't a known field",
    "currency: is required with discount",
    "currency: is required with tip",
    "discount: must be at least 0",
  ]

  limit = each(3, 100)
  expect Schema.compile(order()).check_with_limit(parse(sent), limit) is :rejected(found, 5)
    and found.map(error => "{error}") == expected.first_items(limit)
}

test "broken needs come in their written order, and one that's written twice counts twice" {
  fields = ["a", "b", "c"].map(name => optional(name, integer()))
  expect errors(needing(fields, [("a", "c"), ("a", "b"), ("a", "c")]), `{"a": 1}`)
    == ["c: is required with a", "b: is required with a", "c: is required with a"]
}

test "two fields may need each other, at any depth" {
  fields = [optional("lat", number()), optional("lon", number())]
  points = list(needing(fields, [("lat", "lon"), ("lon", "lat")]))
  expect errors(points, `[{}, {"lat": 1, "lon": 2}, {"lon": 2}]`)
    == ["[2].lat: is required with lon"]
}

test "needs follow comparisons, and a missing field needs nothing" {
  shape = Shape.record(RecordShape {
    fields: ["a", "b", "c"].map(name => optional(name, integer())),
    comparisons: [Comparison { left: "a", relation: :at_most, right: "c" }],
    needs: [Need { field: "a", needs: "b" }, Need { field: "b", needs: "c" }],
  })

  expect errors(shape, `{"a": 1}`) == ["b: is required with a"]
  expect errors(shape, `{"a": 2, "c": 1}`) == ["a: must be at most c", "b: is required with a"]
}

test "a need adds no error if the second field is required or has a default" {
  expect errors(a_needs_b(required("b", integer())), `{"a": 1}`) == ["b: is required"]
  expect cleaned(a_needs_b(defaulted("b", integer(), `7`)), `{"a": 1}`) == parse(`{"a": 1, "b": 7}`)
}

test "an alternative doesn't take a record that breaks its need" {
  other = record([optional("a", integer()), defaulted("c", integer(), `0`)])
  expect cleaned(in_both_orders([a_needs_b(optional("b", integer())), other]), `{"a": 1}`)
    == parse(`{"a": 1, "c": 0}`)
}

test "broken needs count in choosing the closest alternative" {
  two_broken =
    needing(["a", "b", "c"].map(name => optional(name, integer())), [("a", "b"), ("a", "c")])
  one_missing = record([optional("a", integer()), required("d", integer())])
  expect errors(in_both_orders([two_broken, one_missing]), `{"a": 1}`) == ["d: is required"]
}

test "the first field's name is written as in a comparison" {
  (name, written) = each(("5", `["5"]`), ("c.d", `["c.d"]`))
  shape = needing([optional(name, integer()), optional("b", integer())], [(name, "b")])
  expect errors(shape, "\{\"{name}\": 1}") == ["b: is required with {written}"]
}

test "a first field that gets its default needs the second, or the record couldn't pass again" {
  shape = needing([defaulted("a", integer(), `1`), optional("b", integer())], [("a", "b")])
  expect errors(shape, each(`{}`, `{"a": 1}`)) == ["b: is required with a"]
  expect cleaned(shape, `{"b": 2}`) == parse(`{"a": 1, "b": 2}`)
}

test "a default that breaks a need is refused" {
  shape = record([defaulted("inner", a_needs_b(optional("b", integer())), `{"a": 1}`)])
  expect refusal(shape)
    == "root.inner has a default that breaks its own limits: b: is required with a"
}

test "a need has to name two different fields of its record" {
  (need, words) = each(
    (("discount", "curency"), "curency, which isn't one of its fields"),
    (("rebate", "currency"), "rebate, which isn't one of its fields"),
    (("tip", "a.b"), `["a.b"], which isn't one of its fields`),
    (("tip", "tip"), "tip twice"),
    (("sku", "sku"), "sku twice"),
  )

  expect refusal(order([need])) == "root has a need that names {words}"
  expect refusal(:null, define("Unused", list(order([need]))))
    == "Unused[] has a need that names {words}"
}

test "needs apply with repairs too" {
  expect repaired(order(), `{"currency": "eur", "discount": "5", "sku": "k"}`)
    == (
      parse(`{"currency": "EUR", "discount": 5, "sku": "k"}`),
      ["currency: was read as a listed value", "discount: was read as a number"],
    )

  expect errors_left(order(), `{"discount": "5", "sku": "k"}`)
    == ["currency: is required with discount"]
}

test "a second field that's taken as left out breaks the need" {
  blank = each(`""`, `null`)
  expect errors_left(order(), "\{\"currency\": {blank}, \"discount\": 5, \"sku\": \"k\"}")
    == ["currency: is required with discount"]
}

test "a first field that's taken as left out needs nothing, unless it gets a default" {
  expect repaired(order(), `{"discount": "", "sku": "k"}`)
    == (parse(`{"sku": "k"}`), ["discount: was taken as left out"])

  shape = needing([defaulted("a", integer(), `1`), optional("b", integer())], [("a", "b")])
  expect errors_left(shape, `{"a": ""}`) == ["b: is required with a"]
}

test "a blank counts for a need if it stays, or gets a default" {
  expect errors_left(order(), `{"sku": "k", "tip": null}`) == ["currency: is required with tip"]
  expect repaired(a_needs_b(optional("b", text())), `{"a": "1", "b": ""}`).0
    == parse(`{"a": 1, "b": ""}`)
  expect repaired(a_needs_b(defaulted("b", integer(), `7`)), `{"a": 1, "b": ""}`).0
    == parse(`{"a": 1, "b": 7}`)
  expect errors_left(a_needs_b(required("b", integer())), `{"a": 1, "b": ""}`)
    == ["b: must be a number, not text"]
}
