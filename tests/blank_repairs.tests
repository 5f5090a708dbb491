import ./helpers {
  defaulted, either, integer, list, one_of, optional, parse, record, required, text,
}
import ./repair_helpers { errors_left, repaired }
import ./schemas { payment, span }

test "a blank that its field accepts stays" {
  shape = record([defaulted("n", either([integer(), :null]), `1`), optional("note", text())])
  expect repaired(shape, `{"n": null, "note": " "}`) == (parse(`{"n": null, "note": " "}`), [])
}

test "a list's item or an unknown field is never left out" {
  expect errors_left(list(integer()), `[null, ""]`)
    == ["[0]: must be a number, not null", "[1]: must be a number, not text"]
  expect errors_left(record([]), `{"x": ""}`) == ["x: isn't a known field"]
  expect repaired(record([], :keep), `{"x": null}`) == (parse(`{"x": null}`), [])
}

test "only null and empty text are blank" {
  shape = record([optional("n", :bool)])
  expect repaired(shape, `{"n": " \t\r\n"}`) == (parse(`{}`), ["n: was taken as left out"])
  expect errors_left(shape, each(`{"n": "\f"}`, `{"n": []}`, `{"n": {}}`, `{"n": 0}`)).size == 1
}

test "Listed comes before Blank" {
  expect repaired(record([optional("a", one_of([""]))]), `{"a": " "}`)
    == (parse(`{"a": ""}`), ["a: was read as a listed value"])
}

test "a blank record gets its default, and that default's own" {
  shape = record([defaulted("a", record([defaulted("b", integer(), `1`)]), `{}`)])
  expect repaired(shape, `{"a": ""}`) == (parse(`{"a": {"b": 1}}`), ["a: was taken as left out"])
}

test "a comparison uses a blank field's default, and blames the other field" {
  expect errors_left(span(), `{"min": "", "max": "0"}`) == ["max: must be at least min"]
}

test "a blank field's name is still known" {
  expect repaired(payment(), `{"days": "", "method": "Invoice"}`)
    == (
      parse(`{"days": 30, "method": "invoice"}`),
      ["days: was taken as left out", "method: was read as a listed value"],
    )

  narrow = record([required("a", integer())], :drop)
  wide = record([required("a", integer()), optional("b", integer())])
  expect repaired(either([narrow, wide]), `{"a": "1", "b": ""}`).1.size == 2
}

test "a blank selector names no alternative, and is no error" {
  first = record([optional("type", one_of(["a"])), required("x", :null)])
  second = record([defaulted("type", one_of(["b"]), `"b"`), required("y", :null)])
  expect errors_left(either([first, second]), `{"type": ""}`) == ["x: is required"]
}
