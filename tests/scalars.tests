import ./helpers { errors, integer, number, one_of, parse, refusal, text }
import ../recordcheck { Schema }
import ../shape { Shape }
import ../value { Value }

test "a value of the wrong kind isn't converted" {
  expect errors(integer(), `"3"`) == ["must be a number, not text"]
  expect errors(integer(), `3.0`) == ["must be an integer"]
  expect errors(text(), `null`) == ["must be text, not null"]
  expect errors(:bool, `1`) == ["must be true or false, not a number"]
  expect errors(:null, `[]`) == ["must be null, not a list"]
  expect errors(:anything, each(`null`, `1`, `[{"a": 1}]`)) == []
}

test "a range includes both of its ends" {
  expect errors(integer(1, 5), each(`1`, `5`)) == []
  expect errors(integer(1, 5), `0`) == ["must be at least 1"]
  expect errors(integer(1, 5), `6`) == ["must be at most 5"]
  expect errors(number(0.5, 2.0), each(`0.5`, `1`, `2`, `2.0`)) == []
  expect errors(number(0.5, 2.0), each(`0`, `0.49`)) == ["must be at least 0.5"]
  expect errors(number(0.5, 2.0), each(`3`, `2.01`)) == ["must be at most 2"]
}

test "a large limit is given with all of its digits" {
  limit = F64(1 << 60)
  expect errors(number(max: limit), `1152921504606846977`)
    == ["must be at most 1152921504606846976"]
  expect errors(:one_of([Value.float(limit)]), `1152921504606847000`)
    == ["must be 1152921504606846976"]
}

test "a number has to be finite" {
  float = each(0.0 / 0.0, F64.infinity(), -F64.infinity())
  expect Schema.compile(number()).check(:float(float)) is :rejected([error], 1)
    and "{error}" == "must be a finite number"
}

test "a text's length is in characters, not bytes" {
  expect errors(text(2, 3), each(`"ab"`, `"äöü"`)) == []
  expect errors(text(2, 3), `"ä"`) == ["must have a length of at least 2"]
  expect errors(text(2, 3), `"abcd"`) == ["must have a length of at most 3"]
}

test "only the listed values are allowed" {
  expect errors(one_of(["EUR", "USD"]), `"USD"`) == []
  expect errors(one_of(["EUR", "USD"]), `"usd"`) == [`must be "EUR" or "USD"`]
  expect errors(:one_of([Value.float(0.5), :float(1.0)]), `1`) == []
}

test "1 and 1.0 are one value inside a listed list or record too" {
  sizes = Shape.one_of([`[1.0, 2.5]`, `{"w": 1, "h": [2.0]}`].map(parse))
  expect errors(sizes, each(`[1, 2.5]`, `{"h": [2], "w": 1.0}`)) == []
  expect errors(
    sizes,
    each(
      `[2.5, 1]`,
      `[1]`,
      `[1, 2.5, 3]`,
      `{"w": 1}`,
      `{"w": 1, "x": [2]}`,
      `{"w": 1, "h": [2], "x": 3}`,
    ),
  ) == [`must be [1, 2.5] or {"w": 1, "h": [2]}`]
}

test "a schema that allows nothing is refused" {
  shape = each(integer(2, 1), number(2.0, 1.0), text(2, 1), one_of([]))
  expect refusal(shape) == "root allows no value at all"
  expect refusal(each(integer(1, 1), number(1.0, 1.0), text(0, 0))) is none
}

test "a limit has to be finite" {
  shape = each(number(min: 0.0 / 0.0), number(max: F64.infinity()))
  expect refusal(shape) == "root has a limit that isn't a finite number"
}

test "allowed values are written as JSON" {
  allowed = [`null`, `true`, `[1.5, {"a": "b"}]`].map(parse)
  expect errors(:one_of(allowed), `false`) == [`must be null or true or [1.5, {"a": "b"}]`]
}
