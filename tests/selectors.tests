import ./helpers {
  defaulted, define, either, errors, in_both_orders, list, one_of, record, required, tag, text,
}
import ./repair_helpers { errors_left }
import ./schemas { payment }
import ../shape { Shape }
import ../value { Value }

fn card_or_sepa() -> Shape {
  in_both_orders([
    record([
      required("method", one_of(["visa", "amex"])),
      required("number", text(16, 16)),
      required("expiry", text()),
      required("currency", one_of(["EUR", "USD"])),
    ]),
    record([tag("method", "sepa"), required("iban", text(15, 34)), tag("currency", "EUR")]),
  ])
}

const short_visa = `{"method": "visa", "number": "1", "expiry": "12/29", "currency": "EUR"}`

test "a selector decides, even against a tag that's right for another alternative" {
  expect errors(card_or_sepa(), short_visa) == ["number: must have a length of at least 16"]
}

test "a field isn't a selector if two alternatives list one of its values" {
  expect errors(card_or_sepa(), `{"method": "sepa", "currency": "USD"}`)
    == ["iban: is required", `currency: must be "EUR"`]
}

test "a selector is found through a name, and beside alternatives that aren't records" {
  payments = list(either([:null, :named("Payment")]))
  expect errors(payments, "[null, {short_visa}]", define("Payment", card_or_sepa()))
    == ["[1].number: must have a length of at least 16"]
}

test "a field may be a selector in one place and not in another" {
  visa = record([required("method", one_of(["visa", "amex"])), required("number", text())])
  sepa = record([tag("method", "sepa"), tag("currency", "EUR")])
  definitions = Map.of_pairs([(Text("Visa"), visa), (Text("Sepa"), sepa)])
  closed = either([:named("Visa"), :named("Sepa")])
  open = either([closed, record([required("method", text())])])
  sent = `{"method": "visa", "currency": "EUR"}`
  expect errors(
    record([required("a", closed), required("b", open)]),
    "\{\"a\": {sent}, \"b\": {sent}}",
    definitions,
  ) == ["a.number: is required", "a.currency: isn't a known field", `b.method: must be "sepa"`]
}

test "a selector's value that nothing lists is told every alternative's values" {
  expect errors(payment(), `{"method": "paypal"}`)
    == [`method: must be "card" or "invoice" or "cash"`]
}

test "beside an unlisted selector, the other errors come from the closest alternative" {
  expect errors(payment(), `{"method": "Card", "token": "x"}`)
    == [`method: must be "card" or "invoice" or "cash"`, "token: must have a length of at least 8"]
}

test "a selector that's missing or of the wrong kind gets the usual error" {
  expect errors(payment(), `{"token": "12345678"}`) == ["method: is required"]
  expect errors(payment(), `{"method": 1}`) == ["method: must be text, not a number"]
}

test "once one selector names an alternative, the others are told only its values" {
  transfer = in_both_orders([
    record([tag("method", "ach"), tag("currency", "USD")]),
    record([tag("method", "sepa"), tag("currency", "EUR")]),
  ])

  expect errors(transfer, `{"method": "sepa", "currency": "GBP"}`) == [`currency: must be "EUR"`]
}

test "a selector's default names no alternative" {
  shape = either([
    record([defaulted("method", one_of(["ach"]), `"ach"`), tag("currency", "USD")]),
    record([tag("method", "sepa"), tag("currency", "EUR"), required("iban", text())]),
  ])

  expect errors(shape, `{"currency": "GBP", "iban": "x"}`)
    == ["method: is required", `currency: must be "USD" or "EUR"`]
}

test "the closest alternative says whether a selector is of the wrong kind" {
  shape = either([
    record([tag("method", "card")]),
    record([required("method", :one_of([:int(1), :float(1.0)])), required("code", text())]),
  ])

  expect errors(shape, `{"method": 2}`) == ["method: must be text, not a number"]
  expect errors(shape, `{"method": 2, "code": "x"}`) == [`method: must be "card" or 1`]
}

// A box has a size from 1 to 9, and a pallet has one of these.
fn box_or_pallet(pallet_sizes: [Value]) -> Shape {
  box_sizes = List.filled_by(9, at => Value.int(at + 1))
  either([
    record([required("size", :one_of(box_sizes)), required("box", text())]),
    record([required("size", :one_of(pallet_sizes)), required("pallet", text())]),
  ])
}

test "a selector finds a number in a long list, however that's written" {
  shape = box_or_pallet([:int(10), :float(1.5)])
  expected: List<Text> = ["box: is required", "pallet: isn't a known field"]
  expect errors(shape, each(`{"size": 1, "pallet": "p"}`, `{"size": 9.0, "pallet": "p"}`))
    == expected
  expect errors_left(shape, `{"size": "9", "pallet": "p"}`) == expected
}

test "a field isn't a selector if one alternative lists 9 and another 9.0" {
  expect errors(box_or_pallet([:int(10), :float(9.0)]), `{"size": 1, "pallet": "p"}`)
    == ["size: must be 10 or 9"]
}
