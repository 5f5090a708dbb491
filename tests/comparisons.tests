import ./helpers {
  cleaned, defaulted, define, either, errors, integer, list, number, optional, parse, refusal,
  required, text,
}
import ../shape { Comparison, Field, RecordShape, Relation, Shape }

// A record whose field `a` has to be in this relation to its field `b`.
fn comparing(relation: Relation, fields: [Field]) -> Shape {
  :record(RecordShape { fields, comparisons: [Comparison { left: "a", relation, right: "b" }] })
}

test "each relation allows what its name says, whichever field is sent" {
  (relation, allowed, on_a, on_b) = each(
    (Relation.less, [true, false, false], "be less than", "be greater than"),
    (Relation.at_most, [true, true, false], "be at most", "be at least"),
    (Relation.equal, [false, true, false], "equal", "equal"),
    (Relation.not_equal, [true, false, true], "differ from", "differ from"),
    (Relation.at_least, [false, true, true], "be at least", "be at most"),
    (Relation.greater, [false, false, true], "be greater than", "be less than"),
  )

  a = each(0..3)
  both = comparing(relation, [required("a", integer()), required("b", number())])
  expect errors(both, "\{\"a\": {a}, \"b\": 1.0}")
    == if allowed[a] { [] } else { ["a: must {on_a} b"] }

  only_b = comparing(relation, [defaulted("a", integer(), "{a}"), required("b", number())])
  expect errors(only_b, `{"b": 1}`) == if allowed[a] { [] } else { ["b: must {on_b} a"] }
}

test "dates are compared as text" {
  stays = list(comparing(:less, [required("a", text()), required("b", text())]))
  sent = `[{"a": "2027-01-06", "b": "2027-01-10"}, {"a": "2027-02-01", "b": "2027-01-10"}]`
  expect errors(stays, sent) == ["[1].a: must be less than b"]
}

test "a default takes part, so a record can't pass once and then fail" {
  shape = comparing(:at_most, [required("a", integer()), defaulted("b", integer(), `10`)])
  expect errors(shape, `{"a": 11}`) == ["a: must be at most b"]
  expect cleaned(shape, `{"a": 10}`) == parse(`{"a": 10, "b": 10}`)
}

test "a field that's absent, null or of the wrong kind isn't compared" {
  shape = comparing(:less, [required("a", integer()), optional("b", either([:null, integer()]))])
  expect errors(shape, each(`{"a": 1}`, `{"a": 1, "b": null}`)) == []
  expect errors(shape, `{"b": 1}`) == ["a: is required"]
  expect errors(shape, `{"a": 1, "b": "0"}`) == ["b: must be null or a number, not text"]
}

test "two fields that are both of the wrong kind aren't compared with each other" {
  numbers = comparing(:less, [required("a", integer()), required("b", integer())])
  expect errors(numbers, `{"a": "9", "b": "10"}`)
    == ["a: must be a number, not text", "b: must be a number, not text"]

  texts = comparing(:less, [required("a", text()), required("b", text())])
  expect errors(texts, `{"a": 2, "b": 1}`)
    == ["a: must be text, not a number", "b: must be text, not a number"]
}

test "the other field's name can't pass for a number, or for a nested field" {
  (name, written) = each(("5", `["5"]`), ("c.d", `["c.d"]`))
  shape = Shape.record(RecordShape {
    fields: [required("a", integer()), required(name, integer())],
    comparisons: [Comparison { left: "a", relation: :less, right: name }],
  })

  expect errors(shape, "\{\"a\": 3, \"{name}\": 1}") == ["a: must be less than {written}"]
}

test "a comparison's refusal quotes a name that could pass for a number" {
  shape = Shape.record(RecordShape {
    fields: [defaulted("a", integer(), `3`), defaulted("5", integer(), `1`)],
    comparisons: [Comparison { left: "a", relation: :less, right: "5" }],
  })

  expect refusal(shape) == `root has defaults that break a rule: a must be less than ["5"]`
}

test "a comparison can tell alternatives apart" {
  fields = [required("a", integer()), required("b", integer())]
  rising = comparing(:less, fields + [defaulted("trend", text(), `"up"`)])
  falling = comparing(:greater, fields + [defaulted("trend", text(), `"down"`)])
  expect cleaned(either([rising, falling]), `{"a": 2, "b": 1}`)
    == parse(`{"a": 2, "b": 1, "trend": "down"}`)
}

test "a comparison has to be between two fields of one kind" {
  expect refusal(comparing(:less, [required("a", text())]))
    == "root compares b, which isn't one of its fields"
  expect refusal(comparing(:less, [required("b", text())]))
    == "root compares a, which isn't one of its fields"

  mixed = either([integer(), text()])
  (a, b) =
    each((integer(), text()), (mixed, mixed), (Shape.bool, Shape.bool), (Shape.anything, integer()))
  expect refusal(comparing(:less, [required("a", a), required("b", b)]))
    == "root compares a and b, which aren't both numbers or both text"
}

test "two defaults can't break a comparison" {
  shape = comparing(:less, [defaulted("a", integer(), `1`), defaulted("b", integer(), `1`)])
  expect refusal(shape) == "root has defaults that break a rule: a must be less than b"
}

test "a field can't be compared with itself, whatever the relation or the field" {
  field = each(required("a", integer()), defaulted("a", integer(), `1`), optional("a", :bool))
  rule = Comparison { left: "a", relation: each(Relation.all), right: "a" }
  shape = Shape.record(RecordShape { fields: [field], comparisons: [rule] })
  expect refusal(shape) == "root compares a with itself"
  expect refusal(:null, define("Unused", list(shape))) == "Unused[] compares a with itself"
}
