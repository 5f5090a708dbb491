// What a check remembers about a value, and about each of its parts.

import ./attempts { Attempts }
import ./form { FormId, Forms, PoolId }
import ./repair { RepairSort }
import ./score { Closest, Score, fits_best, is_right }
import ./value { Value }

// The scores that one value has had so far. Several alternatives may lead to the same part of a
// record, so without this, each level of nesting could double the work.
pub data Memo {
  scores: Map<FormId, Score> = Map(),

  // The closest in each pool. Without this, each of n alternatives that contain the same n would
  // rank them all again.
  winners: Map<PoolId, Closest> = Map(),

  // What its repairs gave, if they've often been tried.
  attempts: Attempts = Attempts(),

  // A memo for each of the value's items or members, in the same order.
  parts: List<Memo> = [],
}

pub fn Memo.of(value: Value) -> Memo {
  claim every forms: Forms {
    every allowed: List<RepairSort> { result.describes(forms, allowed, value) }
  }

  match value {
    :list(items) => Memo { parts: items.map(item => Memo.of(item)) }
    :record(members) => Memo { parts: members.map((_, member) => Memo.of(member)) }
    else => Memo {}
  }
}

// Every score in the memo is right about the value, and so on down through its parts.
pub spec fn Memo.describes(self, forms: Forms, allowed: [RepairSort], value: Value) -> Bool {
  (every id, score in @scores { is_right(score, forms, allowed, id, value) })
    and (every id, winner in @winners {
      forms.pools.get(id) is some(pool) and fits_best(winner, forms, allowed, pool, value)
    })
    and @attempts.describe(forms, value)
    and describe_parts(@parts, forms, allowed, value)
}

pub spec fn describe_parts(
  parts: [Memo],
  forms: Forms,
  allowed: [RepairSort],
  value: Value,
) -> Bool {
  match value {
    :list(items) => describe_items(parts, forms, allowed, items)
    :record(members) => describe_members(parts, forms, allowed, members)
    else => true
  }
}

pub spec fn describe_items(
  parts: [Memo],
  forms: Forms,
  allowed: [RepairSort],
  items: [Value],
) -> Bool {
  parts.size == items.size and every at, part in parts { part.describes(forms, allowed, items[at]) }
}

pub spec fn describe_members(
  parts: [Memo],
  forms: Forms,
  allowed: [RepairSort],
  members: Map<Text, Value>,
) -> Bool {
  parts.size == members.size
    and every at, part in parts { part.describes(forms, allowed, members.value_at(at)) }
}
