import ./helpers {
  either, errors, in_both_orders, integer, list, one_of, optional, record, refusal, required, tag,
  text,
}
import ../shape { Shape }

fn card() -> Shape {
  record([
    tag("method", "card"),
    required("number", text(16, 16)),
    required("expiry", text()),
    required("holder", text()),
  ])
}

fn transfer() -> Shape {
  record([tag("method", "transfer"), required("iban", text(15, 34))])
}

fn cash() -> Shape { record([tag("method", "cash")]) }

fn payment() -> Shape { in_both_orders([cash(), transfer(), card()]) }

test "any alternative may fit" {
  expect errors(
    payment(),
    each(`{"method": "cash"}`, `{"method": "transfer", "iban": "NO9386011117947"}`),
  ) == []
}

test "a tag decides, even if another alternative has fewer errors" {
  expect errors(payment(), `{"method": "card"}`)
    == ["number: is required", "expiry: is required", "holder: is required"]
}

test "a tag decides, even against the other fields" {
  expect errors(payment(), `{"method": "cash", "iban": "NO9386011117947"}`)
    == ["iban: isn't a known field"]
}

test "the field names decide if the tag is misspelled or left out" {
  (shape, methods) = each(
    (either([cash(), transfer(), card()]), `"cash" or "transfer" or "card"`),
    (either([card(), transfer(), cash()]), `"card" or "transfer" or "cash"`),
  )

  expect errors(shape, `{"method": "crad", "number": "1"}`) == [
    "expiry: is required",
    "holder: is required",
    "method: must be {methods}",
    "number: must have a length of at least 16",
  ]

  expect errors(payment(), `{"iban": "NO9386011117947"}`) == ["method: is required"]
}

test "a tag may have several spellings" {
  by_card = record([
    required("kind", one_of(["visa", "amex"])),
    required("a", text()),
    required("b", text()),
  ])
  by_bank = record([required("kind", one_of(["sepa", "ach"]))])
  expect errors(in_both_orders([by_card, by_bank]), `{"kind": "amex"}`)
    == ["a: is required", "b: is required"]
}

test "what's inside a list or a wrapper counts" {
  lists = in_both_orders([list(cash()), list(transfer())])
  expect errors(lists, `[{"method": "transfer", "iban": 1}]`)
    == ["[0].iban: must be text, not a number"]

  wrappers =
    in_both_orders([record([required("pay", cash())]), record([required("pay", transfer())])])
  expect errors(wrappers, `{"pay": {"method": "transfer"}}`) == ["pay.iban: is required"]
}

test "nested tags don't outvote the record's own" {
  single = record([tag("type", "single")])
  batch = record([tag("type", "batch"), required("all", list(cash()))])
  sent = `{"type": "single", "all": [{"method": "cash"}, {"method": "cash"}]}`
  expect errors(in_both_orders([single, batch]), sent) == ["all: isn't a known field"]
}

test "a tag that isn't a selector still decides, even against nested tags" {
  single = record([tag("type", "single")])
  untagged = record([required("all", list(cash()))])
  sent = `{"type": "single", "all": [{"method": "cash"}, {"method": "cash"}]}`
  expect errors(in_both_orders([single, untagged]), sent) == ["all: isn't a known field"]
}

test "with nothing else to go by, the fewest errors win, and then the first alternative" {
  small = record([required("x", integer())])
  large = record([required("x", integer()), required("y", integer())])
  expect errors(in_both_orders([small, large]), `{"x": true}`)
    == ["x: must be a number, not true or false"]
  expect errors(either([integer(1, 2), integer(8, 9)]), `5`) == ["must be at most 2"]
}

test "an alternative of the right kind beats one of another kind" {
  expect errors(in_both_orders([:null, transfer()]), `{}`)
    == ["method: is required", "iban: is required"]
}

test "if no alternative takes that kind, the error names every kind that would do" {
  expect errors(in_both_orders([payment(), :null, text()]), `5`)
    == ["must be null or text or a record, not a number"]
}

test "an alternative that fits beats a likelier one that doesn't" {
  loose = record([optional("note", text())], :keep)
  expect errors(in_both_orders([card(), loose]), `{"method": "card"}`) == []
}

test "a flaw in an alternative is refused" {
  expect refusal(either([])) == "root allows no value at all"
  expect refusal(either([text(), integer(1, 0)])) == "root|1 allows no value at all"
}
