// Partners do what an error's text says, so these read the text back as a partner would.

import json
import ./helpers { defaulted, errors, number, optional, parse, record, refusal, required }
import ./value_model { is_equal }
import ../flaw { SchemaError }
import ../path { name_text }
import ../problem { RecordError }
import ../recordcheck { Schema }
import ../shape { Comparison, Need, Range, RecordShape, Relation, Shape }
import ../value { Value }

fn only_error(shape: Shape, sent: Value) -> Text {
  :rejected([error], 1) = Schema.compile(shape).check(sent) else panic("there isn't just one error")
  "{error}"
}

// Expects one error, which is these words and then `meant` in JSON.
fn expect_told(shape: Shape, sent: Value, words: Str, meant: Value) {
  text = only_error(shape, sent)
  given = text.strip_prefix(words) else panic("the error is: {text}")
  expect is_equal(parse(given), meant)
  expect errors(shape, given) == []
}

fn expect_exact_limits(limit: F64) {
  most = F64.max_value()
  if limit > -most {
    expect_told(number(min: limit), :float(-most), "must be at least ", :float(limit))
  }

  if limit < most {
    expect_told(number(max: limit), :float(most), "must be at most ", :float(limit))
  }

  listed = Value.list([:record(Map.of_pairs([(Text("n"), Value.float(limit))]))])
  expect_told(:one_of([listed]), :list([]), "must be ", listed)
}

test "the number that an error gives is exactly the schema's" (limit: F64) {
  // A schema with any other limit is refused.
  if limit.is_finite() { expect_exact_limits(limit) }
}

test "an error gives exactly the schema's number, for each around a power of two" {
  for power in -70..=70 {
    for step in -1..=1 {
      limit = F64.from_bits(2.0.powi(power).bits() +% u64.wrap(step))
      expect_exact_limits(limit)
      expect_exact_limits(-limit)
    }
  }
}

// Reads a field's name, which is bare or else JSON in brackets.
fn name_in(text: Str) -> Text? {
  if text.bytes.any(byte => byte is '.' | '[' | ']' | ':' | ' ') {
    json.unquote(try (try text.strip_prefix("[")).strip_suffix("]"))
  } else {
    text
  }
}

fn expect_safely_named(name: Str) {
  text = only_error(record([]), :record(Map.of_pairs([(Text(name), Value.null)])))
  expect not text.char_list().any(char => char.is_unsafe_to_print())
  expect text.strip_suffix(": isn't a known field") is some(place) and name_in(place) == name
}

test "an unknown field's error is safe to print, and gives just that name" (name: Text) {
  expect_safely_named(name)
}

test "each character that's unsafe to print is escaped in an unknown field's error" {
  for code in 0..=0x10_ffff {
    if Char.of(u32(code)) is some(char) and char.is_unsafe_to_print() {
      expect_safely_named("a\\{char}0")
    }
  }
}

test "a character that can't be seen in a name is escaped" {
  (sent, told) = each(
    (`{"\ufeffsku": "k"}`, `["\ufeffsku"]: isn't a known field`),
    (`{"sku\u00a0": "k"}`, `["sku\u00a0"]: isn't a known field`),
    (`{"größe 1": "k"}`, `["größe 1"]: isn't a known field`),
  )

  expect errors(record([required("sku", :text(Range {}))]), sent) == ["sku: is required", told]
}

// The characters that NOTES.md says can't be seen, with Unicode's spaces written out.
fn is_invisible(char: Char) -> Bool {
  Int(char) is 0xfeff | 0xad | 0x200b..=0x200d | 0x2060..=0x2064 | 9..=13 | 0x85 | 0xa0 | 0x1680
    | 0x2000..=0x200a | 0x2028 | 0x2029 | 0x202f | 0x205f | 0x3000
}

// Returns one of each sort of text that gives a name in JSON.
fn texts_that_give(name: Str) -> List<Text> {
  fields = [defaulted("a", number(), `2`), optional(name, number())]
  rule = Comparison { left: "a", relation: :less, right: name }
  need = Need { field: name, needs: "b" }
  :cleaned(_, [repair], _) = Schema.compile(record(fields))
      .check_with_repairs(with_member(name, :text("1")), [:number])
    else panic("there isn't just one repair")
  both = Value.record(Map.of_pairs([(Text("a"), Value.int(2)), (name, :int(1))]))
  [
    "{repair}",
    only_error(record([]), with_member(name, :null)),
    only_error(:record(RecordShape { fields, comparisons: [rule] }), both),
    only_error(
      :record(RecordShape { fields: fields + [optional("b", :null)], needs: [need] }),
      both,
    ),
    only_error(:one_of([with_member(name, :null)]), :record(Map())),
    refusal(:record(RecordShape { fields, needs: [Need { field: name, needs: name }] }))
      else panic("the schema wasn't refused"),
  ]
}

fn with_member(name: Str, member: Value) -> Value { :record(Map.of_pairs([(Text(name), member)])) }

test "each character that can't be seen is escaped, wherever a name is given in JSON" {
  for code in 0..=0xffff {
    char = Char.of(u32(code)) else continue
    if not is_invisible(char) { continue }
    name = "n{char}"
    for text in texts_that_give(name) {
      expect not text.contains("{char}")
      expect json.unquote(`"` + (text.split('"').get(1) else "") + `"`) == name
    }
  }
}

test "a name's character that can be seen, and is safe to print, is given as it is" {
  for code in 0..=0x10_ffff {
    char = Char.of(u32(code)) else continue
    if is_invisible(char) or char.is_unsafe_to_print() or char is '"' | '\\' { continue }
    expect name_text("-{char}") == "[\"-{char}\"]"
  }
}

test "a path keeps the name as it was sent, and an allowed text isn't a name" {
  expect Schema.compile(record([])).check(with_member("\u{feff}sku", :null))
    == :rejected([RecordError { path: [:field("\u{feff}sku")], problem: :unknown_field }], 1)
  expect only_error(:one_of([:text("a\u{a0}")]), :text("b")) == "must be \"a\u{a0}\""
}

fn expect_named_as_the_other_field(name: Str) {
  left: Text = if name == "a" { "b" } else { "a" }
  shape = Shape.record(RecordShape {
    fields: [defaulted(left, number(), `0`), defaulted(name, number(), `1`)],
    comparisons: [Comparison { left, relation: :less, right: name }],
  })

  text = only_error(shape, :record(Map.of_pairs([(left, Value.int(2))])))
  expect text.cut_text(": must be less than ").1 is some(other)
    and name_in(other) == name
    and other.to_float() is none
}

test "a broken comparison gives just the other field's name, and never a number" (
  name: Text,
  whole: u16,
) {
  for odd in [name, "{whole}", "{whole}e1", "-{whole}", "{name}.{name}"] {
    expect_named_as_the_other_field(odd)
  }
}

test "a partner who sends any value that a schema lists gets through" (
  others: List<Value>,
  float: F64,
  wrappers: List<Bool>,
) {
  // Odd floats are seldom drawn deep inside a value, so one is put there.
  var nested = Value.float(float)
  for is_list in wrappers {
    nested = if is_list {
      :list([:null, nested])
    } else {
      :record(Map.of_pairs([(Text("n"), nested)]))
    }
  }

  // refusal_model.tests covers schemas that are refused.
  allowed = others + [nested]
  schema = Schema.compile(:one_of(allowed)) catch SchemaError(_) { return }
  for value in allowed { expect schema.check(value) is :cleaned(_) }
}

test "a partner can both meet and break any comparison of unlimited fields" {
  rule = Comparison { left: each("a", "b"), relation: each(Relation.all), right: each("a", "b") }
  fields = [required("a", number()), required("b", number())]

  // refusal_model.tests covers schemas that are refused.
  schema = Schema.compile(:record(RecordShape {
    fields,
    comparisons: [rule],
  })) catch SchemaError(_) {
    return
  }

  sent = [`{"a": 0, "b": 1}`, `{"a": 1, "b": 1}`, `{"a": 2, "b": 1}`]
  expect 0 < sent.count(source => schema.check(parse(source)) is :cleaned(_)) < sent.size
}
