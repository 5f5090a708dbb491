// Cleans up a value that has no errors.

import ./form { Choice, Forms, Layout }
import ./score { Memo, closest, describe_items, describe_members }
import ./value { Value }

// Returns the value with its defaults filled in, and without the fields that the schema drops.
pub fn fill(forms: Forms, choice: Choice, value: Value, edit memo: Memo) -> Value {
  proved require memo.describes(forms, value)
  claim memo.describes(forms, value)

  best = closest(forms, choice, value, edit memo)
  if best.score.fit == :exact { return value }

  match (forms.form(best.id), value) {
    (:list(item_choice, _), :list(items)) =>
      :list(fill_items(forms, item_choice, items, edit memo.parts))
    (:record(layout), :record(members)) =>
      :record(fill_members(forms, layout, members, edit memo.parts))
    else => panic("only a list or a record can need cleaning")
  }
}

fn fill_items(forms: Forms, choice: Choice, items: [Value], edit parts: List<Memo>) -> List<Value> {
  proved require describe_items(parts, forms, items)
  claim describe_items(parts, forms, items)

  var filled = List<Value>()
  for at, item in items { filled.push(fill(forms, choice, item, edit parts[at])) }
  filled
}

fn fill_members(
  forms: Forms,
  layout: Layout,
  members: Map<Text, Value>,
  edit parts: List<Memo>,
) -> Map<Text, Value> {
  proved require describe_members(parts, forms, members)
  claim describe_members(parts, forms, members)

  var filled = Map<Text, Value>()
  for at in 0..members.size {
    name = members.key_at(at)
    if layout.slots.get(name) is some(slot) {
      filled[name] = fill(forms, slot.choice, members.value_at(at), edit parts[at])
    } else if layout.unknown_fields == :keep {
      filled[name] = members.value_at(at)
    }
  }

  for name, slot in layout.slots {
    if slot.presence is :default(default) and not members.has(name) {
      // A default is cleaned just as if it had been sent, so it gets its own fields' defaults.
      var memo = Memo.of(default)
      filled[name] = fill(forms, slot.choice, default, edit memo)
    }
  }

  filled
}
