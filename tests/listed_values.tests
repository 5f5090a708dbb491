import ./helpers {
  defaulted, define, either, errors, integer, one_of, parse, record, refusal, required, tag,
}
import ../recordcheck { Schema }
import ../shape { Shape }
import ../value { Value }

fn listing(sources: [Str]) -> Shape { :one_of(sources.map(parse)) }

test "an unlisted value is told the values of all of its own alternatives" {
  shape =
    record([required("country", either([:named("Europe"), :null, one_of(["US", "FR", "CA"])]))])
  europe = define("Europe", one_of(["DE", "FR"]))
  expect errors(shape, `{"country": "XX"}`, europe)
    == [`country: must be "DE" or "FR" or "US" or "CA"`]
  expect errors(shape, `{"country": 5}`, europe) == ["country: must be null or text, not a number"]
}

test "an error's allowed values may be of any kind, and each is given once" {
  shape = either([one_of(["none"]), listing(["0", "1"]), listing(["1.0", "2"])])
  expect errors(shape, `3`) == [`must be "none" or 0 or 1 or 2`]
  expect errors(one_of(["a", "b", "a"]), `"c"`) == [`must be "a" or "b"`]
}

test "an error's allowed values leave out those for the same field in another record" {
  shape = either([
    record([tag("method", "ach"), tag("currency", "USD")]),
    record([
      tag("method", "sepa"),
      required("currency", either([one_of(["EUR"]), one_of(["CHF"])])),
    ]),
  ])

  expect errors(shape, `{"method": "sepa", "currency": "GBP"}`)
    == [`currency: must be "EUR" or "CHF"`]
}

test "allowed values are only given if a list of them is the closest alternative" {
  expect errors(either([integer(1, 2), listing(["7"]), listing(["8"])]), `5`)
    == ["must be at most 2"]
  expect errors(either([listing(["7"]), integer(1, 2), listing(["8"])]), `5`) == ["must be 7 or 8"]
}

test "an unlisted default is told the values of all of its own alternatives" {
  expect refusal(record([defaulted("a", either([one_of(["x"]), one_of(["y"])]), `"z"`)]))
    == `root.a has a default that breaks its own limits: must be "x" or "y"`
}

test "an allowed value can't be NaN, or hold one" {
  nan = Value.float(0.0 / 0.0)
  inside = Value.record(Map.of_pairs([(Text("n"), Value.list([:int(1), nan]))]))
  shape = each(Shape.one_of([nan]), :one_of([:text("a"), :list([nan])]), :one_of([inside, :null]))
  why = "has an allowed value that is or holds NaN, which nothing can match"
  expect refusal(shape) == "root {why}"
  expect refusal(record([required("a", either([:null, shape]))])) == "root.a|1 {why}"
  expect refusal(:null, define("Unused", shape)) == "Unused {why}"
}

test "an infinity may be listed" {
  infinity = Value.float(each(F64.infinity(), -F64.infinity()))
  expect Schema.compile(:one_of([infinity])).check(infinity) == :cleaned(infinity)
}
