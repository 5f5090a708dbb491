import ./helpers {
  define, either, in_both_orders, integer, list, one_of, optional, parse, record, required, tag,
  text,
}
import ./repair_helpers { errors_left, repaired }
import ./schemas { payment }
import ../recordcheck { Schema }
import ../shape { Shape }

test "text that matches one listed text becomes that text" {
  countries = either([one_of(["DE", "FR"]), one_of(["US", "DE"])])
  expect repaired(countries, each(`" de"`, `"De\r\n"`, `"\tDE"`))
    == (parse(`"DE"`), ["was read as a listed value"])
  expect repaired(countries, `"us"`).0 == parse(`"US"`)
}

test "text that matches two listed texts isn't repaired, even if they're in different lists" {
  units = each(one_of(["mW", "MW"]), either([one_of(["mW"]), one_of(["MW"])]))
  expect errors_left(units, each(`"mw"`, `"MW "`)) == [`must be "mW" or "MW"`]
  expect repaired(units, `"MW"`) == (parse(`"MW"`), [])
}

test "only ASCII case is ignored, and only the sent text's spaces" {
  expect errors_left(one_of(["é"]), `"É"`) == [`must be "é"`]
  expect errors_left(one_of([" a"]), `"a"`) == [`must be " a"`]
}

test "Listed comes before Number and Truth" {
  shape = either([integer(), :bool, one_of(["1", "true"])])
  expect repaired(shape, `" 1"`).0 == parse(`"1"`)
  expect repaired(shape, `"TRUE"`).0 == parse(`"true"`)
  expect repaired(shape, `" 1"`, [:truth, :number]).0 == parse(`1`)
  expect repaired(shape, `" 1"`, [:number, :listed]).0 == parse(`"1"`)
}

test "a selector goes by its repaired value" {
  expect errors_left(payment(), `{"days": "120", "method": "Invoice", "token": "abcdefgh"}`)
    == ["token: isn't a known field", "days: must be at most 90"]
  expect errors_left(payment(), `{"method": "PayPal"}`)
    == [`method: must be "card" or "invoice" or "cash"`]
}

test "a selector that lists numbers goes by its repaired value" {
  first = record([required("v", :one_of([:int(1), :int(2)]))])
  second = record([required("v", :one_of([:int(3), :int(4)])), required("a", text())])
  expect errors_left(either([first, second]), `{"v": "3"}`) == ["a: is required"]
  expect errors_left(either([first, second]), `{"v": "5"}`) == ["v: must be 1 or 2 or 3 or 4"]
}

test "a tag and a known listed value count once they're repaired" {
  other = record([required("type", text()), required("n", integer())])
  tagged =
    record([required("type", each(one_of(["a"]), one_of(["a", "b"]))), required("n", integer())])
  expect repaired(in_both_orders([other, tagged]), `{"type": "A", "n": "1"}`).0
    == parse(`{"type": "a", "n": 1}`)
}

test "Listed doesn't change one alternative's text to another's" {
  lower = record([tag("method", "card"), required("token", text())])
  shape = in_both_orders([lower, record([tag("method", "CARD")])])
  expect errors_left(shape, `{"method": "card"}`) == ["token: is required"]
  expect repaired(shape, `{"method": "card", "token": "t"}`).1 == []
}

fn milliwatts() -> Shape { record([required("n", integer(0, 5000)), tag("unit", "mW")]) }
fn megawatts() -> Shape { record([required("n", integer(0, 10)), tag("unit", "MW")]) }

test "50 megawatts aren't stored as 50 milliwatts" {
  power = either([milliwatts(), megawatts()])
  expect errors_left(power, `{"n": 50, "unit": "MW"}`) == ["n: must be at most 10"]
  expect errors_left(power, each(`{"n": 5, "unit": "mw"}`, `{"n": 5, "unit": " MW"}`))
    == [`unit: must be "mW" or "MW"`]
  expect repaired(power, `{"n": "5", "unit": "MW"}`)
    == (parse(`{"n": 5, "unit": "MW"}`), ["n: was read as a number"])
}

test "megawatts aren't stored as milliwatts if the alternatives part further up" {
  shape = either([milliwatts(), megawatts()].map(power => record([required("power", power)])))
  expect errors_left(shape, `{"power": {"n": 50, "unit": "MW"}}`) == ["power.n: must be at most 10"]
}

test "a text that's listed for a field of another name doesn't count for Listed" {
  shape =
    record([required("country", one_of(["DE", "FR"])), required("language", one_of(["de", "fr"]))])
  expect repaired(shape, `{"country": "de", "language": "FR"}`)
    == (
      parse(`{"country": "DE", "language": "fr"}`),
      ["country: was read as a listed value", "language: was read as a listed value"],
    )
}

test "a text that's listed for a field of the same name counts for Listed, wherever that is" {
  shape = record([
    required("country", record([required("code", one_of(["DE", "US"]))])),
    required("language", record([required("code", one_of(["de", "en"]))])),
  ])
  expect errors_left(shape, `{"country": {"code": "de"}, "language": {"code": "EN"}}`)
    == [`country.code: must be "DE" or "US"`]
}

test "a text that's listed in an unused definition counts for Listed" {
  schema = Schema.compile(milliwatts(), define("Spare", megawatts()))
  expect schema.check_with_repairs(parse(`{"n": 50, "unit": "MW"}`), [:listed]) is :rejected([e], 1)
    and "{e}" == `unit: must be "mW"`
}

test "Listed goes by the whole schema, even if a selector names one alternative" {
  small = record([tag("type", "small"), tag("unit", "mW")])
  sent = `{"type": "small", "unit": "mw"}`
  expect repaired(small, sent).1 == ["unit: was read as a listed value"]
  expect errors_left(
    either([small, record([tag("type", "other"), optional("of", megawatts())])]),
    sent,
  ) == [`unit: must be "mW"`]
}

test "a text that several alternatives list counts as one" {
  shape =
    either(["card", "cash"].map(word => record([tag("currency", "EUR"), tag("method", word)])))
  expect repaired(shape, `{"currency": "eur", "method": "Cash"}`)
    == (
      parse(`{"currency": "EUR", "method": "cash"}`),
      ["currency: was read as a listed value", "method: was read as a listed value"],
    )
}

test "a list's items go by their own place, and have no say in a field's" {
  shape =
    record([tag("unit", "mW"), required("in", record([required("unit", list(one_of(["MW"])))]))])
  expect repaired(shape, `{"unit": "mw", "in": {"unit": ["mw"]}}`).0
    == parse(`{"unit": "mW", "in": {"unit": ["MW"]}}`)
}

test "a name inside a listed record isn't a field, and has no say in a repair" {
  shape = record([tag("unit", "mW"), optional("preset", :one_of([parse(`{"unit": "MW"}`)]))])
  expect repaired(shape, `{"unit": "MW"}`)
    == (parse(`{"unit": "mW"}`), ["unit: was read as a listed value"])
}

test "a named list only has rivals in the fields whose name gives it some" {
  definitions = define("Unit", one_of(["mW"]))
  unit = Shape.named("Unit")
  fields = [optional("unit", unit), optional("other", unit), optional("of", megawatts())]
  schema = Schema.compile(either([unit, list(unit), record(fields)]), definitions)
  expect schema.check_with_repairs(parse(each(`"mw"`, `["mw"]`, `{"other": "mw"}`)), [:listed])
    is :cleaned(_, _, 1)
  expect schema.check_with_repairs(parse(`{"unit": "mw"}`), [:listed]) is :rejected(_, 1)
}

test "a text that Listed can't pick for may still get a later repair" {
  shape = record([
    required("on", either([one_of(["true"]), :bool])),
    optional("in", record([tag("on", "TRUE")])),
  ])
  expect repaired(shape, `{"on": "True"}`)
    == (parse(`{"on": true}`), ["on: was read as true or false"])
}
