import ./helpers {
  cleaned, defaulted, define, either, errors, integer, list, optional, parse, record, refusal,
  required, tag, text,
}
import ../recordcheck { Schema }
import ../repair { RepairSort }
import ../shape { Comparison, RecordShape, Shape }

test "a list can hold records of its own shape" {
  part = define("Part", record([required("sku", text()), optional("parts", list(:named("Part")))]))
  expect errors(:named("Part"), `{"sku": "a", "parts": [{"sku": "b", "parts": []}]}`, part) == []
  expect errors(:named("Part"), `{"sku": "a", "parts": [{"sku": "b", "parts": [{}]}]}`, part)
    == ["parts[0].parts[0].sku: is required"]
}

test "definitions can refer to each other, in any order" {
  var definitions = define("Folder", record([required("entries", list(:named("Entry")))]))
  definitions["Entry"] = either([text(), :named("Folder")])
  expect errors(:named("Entry"), `{"entries": ["a", {"entries": [1]}]}`, definitions)
    == ["entries[1].entries[0]: must be text or a record, not a number"]
}

test "a name has to be defined, even where nothing uses it" {
  expect refusal(list(:named("Part"))) == "root[] refers to Part, which isn't defined"
  expect refusal(text(), define("Spare", :named("Part")))
    == "Spare refers to Part, which isn't defined"
}

test "a name can't stand for itself" {
  expect refusal(text(), define("A", :named("A")))
    == "A refers back to A, with no list or record in between"
  expect refusal(text(), define("A", either([integer(), :named("A")])))
    == "A|1 refers back to A, with no list or record in between"
}

test "an alternative that's reached in many ways is only tried once" {
  var definitions = define("0", integer(max: 1))
  for level in 1..=80 {
    below = Shape.named("{level - 1}")
    definitions["{level}"] = either([below, below])
  }

  expect errors(:named("80"), `2`, definitions) == ["must be at most 1"]
}

test "alternatives that share a recursive field don't multiply the work" {
  inner = required("of", :named("Rule"))
  rule = define("Rule", either([
    integer(),
    record([inner, optional("a", text())]),
    record([inner, optional("b", text())]),
  ]))

  // Trying each alternative afresh would take 2^90 steps.
  (opening, closing) = (`{"of": `.repeat(90), "}".repeat(90))
  expect errors(:named("Rule"), "{opening}1{closing}", rule) == []
  expect errors(:named("Rule"), "{opening}1.5{closing}", rule)
    == ["{"of.".repeat(89)}of: must be an integer"]
}

test "recursive alternatives that are lists don't multiply the work" {
  rows =
    define("Rows", either([integer(), list(:named("Rows"), max: 1), list(:named("Rows"), min: 1)]))
  (opening, closing) = ("[".repeat(90), "]".repeat(90))
  expect errors(:named("Rows"), "{opening}1{closing}", rows) == []
  expect errors(:named("Rows"), "{opening}1.5{closing}", rows)
    == ["{"[0]".repeat(90)}: must be an integer"]
}

test "selectors or a default at every level don't multiply the work" {
  inner = optional("of", :named("Rule"))
  rule = define("Rule", either([
    record([tag("op", "not"), inner, defaulted("n", integer(), `0`)]),
    record([tag("op", "all"), inner]),
  ]))

  (opening, closing) = (`{"op": "not", "of": `.repeat(90), "}".repeat(90))
  expect errors(:named("Rule"), opening + `{"op": "nor"}` + closing, rule)
    == ["of.".repeat(90) + `op: must be "not" or "all"`]
  expect cleaned(:named("Rule"), opening + `{"op": "all"}` + closing, rule)
    == parse(opening + `{"op": "all"}` + `, "n": 0}`.repeat(90))
}

test "repairs at every level, and comparisons of them, don't multiply the work" {
  alternative = Shape.record(RecordShape {
    fields: [optional("of", :named("Rule")), required("a", integer()), required("b", integer())],
    comparisons: [Comparison { left: "a", relation: :less, right: "b" }],
  })

  schema = Schema.compile(:named("Rule"), define("Rule", either([alternative, alternative])))
  (opening, closing) = (`{"a": "9", "b": "10", "of": `.repeat(90), "}".repeat(90))
  expect schema.check_with_repairs(parse("{opening}null{closing}"), RepairSort.all)
    is :cleaned(_, _, 181)
  expect schema.check_with_repairs(parse("{opening}1{closing}"), RepairSort.all) is :rejected(_, 1)
}

test "defaults that share a definition are only searched once" {
  var definitions = define("0", record([]))
  for level in 1..=80 {
    below = Shape.named("{level - 1}")
    definitions["{level}"] = record([defaulted("a", below, `{}`), defaulted("b", below, `{}`)])
  }

  expect refusal(text(), definitions) is none
}
