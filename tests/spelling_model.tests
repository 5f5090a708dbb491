// Checks records against random schemas whose fields list the same words in different cases.

import random { Rng }
import ./helpers { define, either, integer, list, optional, record }
import ./judge { Judge }
import ./samples { pick }
import ../recordcheck { Schema }
import ../shape { Shape }
import ../value { Value }

const words: List<Text> = ["mW", "MW", "mw", "kW", "KW", "W", "é", "É"]

// Draws shapes, and notes each text that it lists for a field of each name.
type Author { rng: Rng, shared: List<List<Text>> = [], listed: Set<(Text, Text)> = Set() }

fn Author.words(edit self) -> List<Text> {
  List.filled_by(1 + @rng.below(2), _ => pick(edit @rng, words))
}

fn Author.listing(edit self, field: Text?) -> Shape {
  at = @rng.below(@shared.size * 2)
  texts = @shared.get(at) else @words()
  if field is some(name) {
    for text in texts { @listed.add((name, text)) }
  }

  if at < @shared.size { :named("{at}") } else { :one_of(texts.map(text => Value.text(text))) }
}

fn Author.shape(edit self, field: Text?, depth: Int) -> Shape {
  match @rng.below(if depth == 0 { 3 } else { 7 }) {
    0 | 1 => @listing(field)
    2 => either([@listing(field), integer(0, 1)])
    3 => list(@shape(none, depth - 1))
    4 => @record(depth - 1)
    else => either([@shape(field, depth - 1), @shape(field, depth - 1)])
  }
}

fn Author.record(edit self, depth: Int) -> Shape {
  var names: List<Text> = ["a", "b", "c", "d"]
  @rng.shuffle(edit names)
  record(names[..1 + @rng.below(2)].map(name => optional(name, @shape(name, depth))))
}

// Makes a value that has the shape's fields, with any of the words in them.
fn random_sent(edit rng: Rng, shape: Shape) -> Value {
  match shape {
    :either(shapes) => {
      alternative = pick(edit rng, shapes)
      random_sent(edit rng, alternative)
    }
    :list(item, _) => :list([random_sent(edit rng, item)])
    :record(layout) =>
      :record(Map.of(layout.fields, field => (field.name, random_sent(edit rng, field.shape))))
    else => :text(pick(edit rng, words) + pick(edit rng, ["", "", "", " "]))
  }
}

// A field's text is only changed if the partner can't have meant anything else by it.
fn Author.expect_no_guess(self, sent: Value, cleaned: Value) {
  match (sent, cleaned) {
    (:list(before), :list(after)) => for at, item in before { @expect_no_guess(item, after[at]) }
    (:record(before), :record(after)) => for name, member in before {
      if (member, after[name]) is (:text(text), :text(stored)) and stored != text {
        meant =
          words.filter(word => word.equals_no_case_ascii(text.trim()) and @listed.has((name, word)))
        expect meant == [stored]
      }

      @expect_no_guess(member, after[name])
    }
    else => {}
  }
}

fn Author.schema(edit self) -> (Shape, Map<Text, Shape>) {
  @shared = List.filled_by(2, _ => @words())
  var definitions = define("Unused", @record(0))
  for at, texts in @shared {
    definitions["{at}"] = :one_of(texts.map(text => Value.text(text)))
  }

  (either([@record(1), @record(1), @shape(none, 1)]), definitions)
}

test "Listed never picks between two texts that are listed for fields of one name" (seed: u64) {
  var author = Author { rng: random.new(seed) }
  (root, definitions) = author.schema()
  schema = Schema.compile(root, definitions)
  for _ in 0..40 {
    sent = random_sent(edit author.rng, root)
    if schema.check_with_repairs(sent, [:listed]) is :cleaned(cleaned, _, _) {
      author.expect_no_guess(sent, cleaned)
    }
  }
}

test "Listed makes just the model's repairs where words are listed in several cases" (seed: u64) {
  var author = Author { rng: random.new(seed) }
  (root, definitions) = author.schema()
  schema = Schema.compile(root, definitions)
  for _ in 0..8 {
    sent = random_sent(edit author.rng, root)
    Judge { definitions, allowed: [:listed] }.expect_repair_outcomes(schema, root, sent)
  }
}
