import ./helpers {
  defaulted, either, in_both_orders, integer, one_of, parse, record, required, tag, text,
}
import ./repair_helpers { errors_left, repaired }
import ../shape { Shape }

test "text that matches one listed text becomes that text" {
  countries = either([one_of(["DE", "FR"]), one_of(["US", "DE"])])
  expect repaired(countries, each(`" de"`, `"De\r\n"`, `"\tDE"`))
    == (parse(`"DE"`), ["was read as a listed value"])
  expect repaired(countries, `"us"`).0 == parse(`"US"`)
}

test "text that matches two isn't repaired, even if they're in different lists" {
  units = each(one_of(["mW", "MW"]), either([one_of(["mW"]), one_of(["MW"])]))
  expect errors_left(units, each(`"mw"`, `"MW "`)) == [`must be "mW" or "MW"`]
  expect repaired(units, `"MW"`) == (parse(`"MW"`), [])
}

test "only ASCII case is ignored, and only the sent text's spaces" {
  expect errors_left(one_of(["é"]), `"É"`) == [`must be "é"`]
  expect errors_left(one_of([" a"]), `"a"`) == [`must be " a"`]
}

test "Listed comes before Number and Truth" {
  shape = either([integer(), :bool, one_of(["1", "true"])])
  expect repaired(shape, `" 1"`).0 == parse(`"1"`)
  expect repaired(shape, `"TRUE"`).0 == parse(`"true"`)
  expect repaired(shape, `" 1"`, [:truth, :number]).0 == parse(`1`)
  expect repaired(shape, `" 1"`, [:number, :listed]).0 == parse(`"1"`)
}

pub fn payment() -> Shape {
  either([
    record([tag("method", "card"), required("token", text(min: 8))]),
    record([tag("method", "invoice"), defaulted("days", integer(0, 90), `30`)]),
    record([tag("method", "cash")]),
  ])
}

test "a selector goes by its repaired value" {
  expect errors_left(payment(), `{"days": "120", "method": "Invoice", "token": "abcdefgh"}`)
    == ["token: isn't a known field", "days: must be at most 90"]
  expect errors_left(payment(), `{"method": "PayPal"}`)
    == [`method: must be "card" or "invoice" or "cash"`]
}

test "so does one that lists numbers" {
  first = record([required("v", :one_of([:int(1), :int(2)]))])
  second = record([required("v", :one_of([:int(3), :int(4)])), required("a", text())])
  expect errors_left(either([first, second]), `{"v": "3"}`) == ["a: is required"]
  expect errors_left(either([first, second]), `{"v": "5"}`) == ["v: must be 1 or 2 or 3 or 4"]
}

test "a tag and a known listed value count once they're repaired" {
  other = record([required("type", text()), required("n", integer())])
  tagged =
    record([required("type", each(one_of(["a"]), one_of(["a", "b"]))), required("n", integer())])
  expect repaired(in_both_orders([other, tagged]), `{"type": "A", "n": "1"}`).0
    == parse(`{"type": "a", "n": 1}`)
}

test "Listed can change one alternative's text to another's, if they differ only in case" {
  lower = record([tag("method", "card"), required("token", text())])
  shape = in_both_orders([lower, record([tag("method", "CARD")])])
  expect repaired(shape, `{"method": "card"}`)
    == (parse(`{"method": "CARD"}`), ["method: was read as a listed value"])
  expect repaired(shape, `{"method": "card", "token": "t"}`).1 == []
}
