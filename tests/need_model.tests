// Needs where they're most likely to go wrong: among defaults, blanks and several alternatives.

import random { Rng }
import ./helpers { either, integer, list, parse }
import ./judge { Judge }
import ./samples { pick, random_needs }
import ../recordcheck { Schema }
import ../repair { RepairSort }
import ../shape { Field, Presence, RecordShape, Shape, UnknownFields }
import ../value { Value }

const names: List<Text> = ["a", "b", "c"]

fn random_needy_record(edit rng: Rng) -> RecordShape {
  fields = names.map(name => Field {
    name,
    shape: pick(edit rng, [integer(), either([integer(), :null])]),
    presence: pick(edit rng, [Presence.required, :default(:int(7)), :optional, :optional]),
  })

  unknown_fields = pick(edit rng, UnknownFields.all)
  RecordShape { fields, unknown_fields, needs: random_needs(edit rng, fields) }
}

fn random_members(edit rng: Rng) -> Value {
  var members = Map<Text, Value>()
  for name in names {
    if rng.below(3) == 0 { continue }
    members[name] = parse(pick(edit rng, [`1`, `1`, `"1"`, `""`, `null`, `[]`]))
  }

  :record(members)
}

test "record alternatives with needs get the model's outcome, with any repairs" (seed: u64) {
  var rng = random.new(seed)
  alternatives = List.filled_by(1 + rng.below(3), _ => Shape.record(random_needy_record(edit rng)))
  root = list(either(alternatives))
  schema = Schema.compile(root)
  for _ in 0..6 {
    sent = Value.list([random_members(edit rng)])
    allowed = RepairSort.all.filter(_ => rng.below(4) > 0)
    Judge { definitions: Map() }.expect_outcomes(schema, root, sent)
    Judge { definitions: Map(), allowed }.expect_repair_outcomes(schema, root, sent)
  }
}

// This doesn't ask what counts as having a field, so it can't share a mistake with the model.
test "no record is stored with a need's first field and without its second" (seed: u64) {
  var rng = random.new(seed)
  record = random_needy_record(edit rng)
  schema = Schema.compile(:record(record))
  for _ in 0..20 {
    sent = random_members(edit rng)
    allowed = RepairSort.all.filter(_ => rng.below(4) > 0)
    :cleaned(:record(stored), _, _) = schema.check_with_repairs(sent, allowed) else continue
    expect record.needs.all(need => stored.has(need.needs) or not stored.has(need.field))
    expect schema.check(:record(stored)) == :cleaned(:record(stored))
  }
}
