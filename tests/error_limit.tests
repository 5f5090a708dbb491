import ./helpers { defaulted, in_both_orders, integer, list, parse, record, refusal, text }
import ../recordcheck { Outcome, Schema }
import ../value { Value }

fn zeros(count: Size) -> List<Value> { List.filled(count, Value.int(0)) }

fn told(outcome: Outcome) -> (List<Text>, Int) {
  :rejected(found, total) = outcome else panic("the record passed")
  (found.map(error => "{error}"), total)
}

fn too_small(count: Size) -> List<Text> {
  List.filled_by(count, at => "[{at}]: must be at least 1")
}

test "a rejection lists 100 errors at most, and counts them all" {
  count = each(100, 101)
  expect told(Schema.compile(list(integer(1, 9))).check(:list(zeros(count))))
    == (too_small(100), count)
}

test "a higher limit gives every error" {
  schema = Schema.compile(list(integer(1, 9)))
  limit = each(101, 1000, Int.max_value())
  expect told(schema.check_with_limit(:list(zeros(101)), limit)) == (too_small(101), 101)
}

test "a lower limit gives the first errors, and has no effect on a good record" {
  schema = Schema.compile(list(integer(1, 9), max: 3))
  expect told(schema.check_with_limit(parse(`[0, 5, "x", 10]`), 2))
    == (["must have a length of at most 3", "[0]: must be at least 1"], 4)
  expect schema.check_with_limit(parse(`[5]`), 1) == :cleaned(parse(`[5]`))
}

test "alternatives are compared by all of their errors" {
  schema = Schema.compile(in_both_orders([list(text()), list(integer())]))
  sent = Value.list(zeros(150) + List.filled(120, Value.text("x")))
  expect told(schema.check(sent))
    == (List.filled_by(100, at => "[{150 + at}]: must be a number, not text"), 120)
}

test "a bad default's refusal gives all of its errors" {
  default = "[{List.filled(150, Text("0")).join(", ")}]"
  expect refusal(record([defaulted("a", list(integer(1, 9)), default)]))
    == "root.a has a default that breaks its own limits: {too_small(150).join("; ")}"
}
