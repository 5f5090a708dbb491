import ./helpers {
  define, either, errors, in_both_orders, list, one_of, record, required, tag, text,
}
import ../shape { Shape }

fn card_or_sepa() -> Shape {
  in_both_orders([
    record([
      required("method", one_of(["visa", "amex"])),
      required("number", text(16, 16)),
      required("expiry", text()),
      required("currency", one_of(["EUR", "USD"])),
    ]),
    record([tag("method", "sepa"), required("iban", text(15, 34)), tag("currency", "EUR")]),
  ])
}

const short_visa = `{"method": "visa", "number": "1", "expiry": "12/29", "currency": "EUR"}`

test "a selector decides, even against a tag that's right for another alternative" {
  expect errors(card_or_sepa(), short_visa) == ["number: must have a length of at least 16"]
}

test "a field isn't a selector if two alternatives list one of its values" {
  expect errors(card_or_sepa(), `{"method": "sepa", "currency": "USD"}`)
    == ["iban: is required", `currency: must be "EUR"`]
}

test "a selector is found through a name, and beside alternatives that aren't records" {
  payments = list(either([:null, :named("Payment")]))
  expect errors(payments, "[null, {short_visa}]", define("Payment", card_or_sepa()))
    == ["[1].number: must have a length of at least 16"]
}

test "a field may be a selector in one place and not in another" {
  visa = record([required("method", one_of(["visa", "amex"])), required("number", text())])
  sepa = record([tag("method", "sepa"), tag("currency", "EUR")])
  definitions = Map.of_pairs([(Text("Visa"), visa), (Text("Sepa"), sepa)])
  closed = either([:named("Visa"), :named("Sepa")])
  open = either([closed, record([required("method", text())])])
  sent = `{"method": "visa", "currency": "EUR"}`
  expect errors(
    record([required("a", closed), required("b", open)]),
    "\{\"a\": {sent}, \"b\": {sent}}",
    definitions,
  ) == ["a.number: is required", "a.currency: isn't a known field", `b.method: must be "sepa"`]
}
