test "distinct keeps the first of the values that are the same" (values: List<Value>) {
  twice = values + values.reversed()
  var expected = List<Value>()
  for at, value in twice {
    if not twice[..at].any(earlier => is_same(earlier, value)) { expected.push(value) }
  }

  // As text, since a NaN doesn't equal itself.
  expect "{distinct(twice)}" == "{expected}"
}

test "distinct goes by what a value is, and not by how it's written" {
  a = (Text("a"), Value.null)
  b = (Text("b"), Value.null)
  values: List<Value> = [
    :int(0),
    :float(-0.0),
    :text("0"),
    :float(0.5),
    :int(1 << 62),
    :int((1 << 62) + 1),
    :float(F64(1 << 62)),
    :list([:int(0)]),
    :list([:float(0.0)]),
    :list([:float(-0.0)]),
    :record(Map.of_pairs([a, b])),
    :record(Map.of_pairs([b, a])),
  ]

  for first in values {
    for second in values {
      expect distinct([first, second]).size == if is_same(first, second) { 1 } else { 2 }
    }
  }
}
