import ./helpers { either, integer, list, number, parse, text }
import ./repair_helpers { errors_left, for_items, repaired }

test "decimal text becomes an integer if it's whole, and otherwise a float" {
  expect repaired(list(number()), `["3", "3.00", " -0.5 ", "9007199254740993", 3.0]`)
    == (parse(`[3, 3, -0.5, 9007199254740993, 3.0]`), for_items(4, "was read as a number"))
}

test "text that isn't plain decimal isn't read as a number" {
  sent = `["007", "1,5", "1e3", "+1", ".5", "9223372036854775808", "0.1234567890123456"]`
  expect errors_left(list(number()), sent) == for_items(7, "must be a number, not text")

  odd = each(
    "",
    "-",
    "1.",
    "-.5",
    "--1",
    "- 1",
    "1 0",
    "1.2.3",
    "1.-2",
    "00",
    "-01.5",
    "1_0",
    "٣",
    "inf",
  )
  expect errors_left(number(), `"` + odd + `"`) == ["must be a number, not text"]
}

test "whole text has to fit in 64 bits, however many zeros follow its point" {
  sent = `["9223372036854775807.0", "-9223372036854775808", "-0", "-0.00000000000000000000"]`
  expect repaired(list(integer()), sent).0
    == parse(`[9223372036854775807, -9223372036854775808, 0, 0]`)
  expect errors_left(number(), `"-9223372036854775809"`) == ["must be a number, not text"]
}

test "decimal text that isn't whole may have 15 digits, counting each that's written" {
  expect repaired(list(number()), `["-0.12345678901234", "12345678901234.5"]`).0
    == parse(`[-0.12345678901234, 12345678901234.5]`)
  expect errors_left(
    list(number()),
    `["0.123456789012345", "123456789012345.6", "1.500000000000000"]`,
  ) == for_items(3, "must be a number, not text")
}

test "a whole float below 2^53 in size becomes an integer" {
  expect repaired(list(integer()), `[3.0]`) == (parse(`[3]`), ["[0]: was read as a number"])
  expect repaired(list(integer()), `[9007199254740991.0, -9007199254740991.0, -0.0]`).0
    == parse(`[9007199254740991, -9007199254740991, 0]`)
  expect errors_left(list(integer()), `["2.5", 9007199254740992.0, -9007199254740992.0, 2.5]`)
    == for_items(4, "must be an integer")
}

test "a number that isn't accepted is judged as that number, where numbers are taken" {
  shape = each(integer(1, 99), either([text(min: 5), integer(1, 99)]))
  expect errors_left(shape, each(`"150"`, `150.0`)) == ["must be at most 99"]
  expect errors_left(:one_of([:int(1), :int(2)]), `"3"`) == ["must be 1 or 2"]
}

test "decimal text is judged as sent where numbers aren't taken, or if Number isn't allowed" {
  expect errors_left(:bool, `"150"`) == ["must be true or false, not text"]
  expect errors_left(text(min: 5), `"150"`) == ["must have a length of at least 5"]
  expect errors_left(integer(1, 99), each(`"150"`, `"15"`), [:truth])
    == ["must be a number, not text"]
}
