// A selector is a field by which a sender names one of a place's record alternatives. There have to
// be two or more of those. All of them declare it, each allows only listed values for it, and no
// value is listed by two of them.

import ./attempts { can_repair }
import ./form { Choice, FormId, Forms }
import ./form_rules { is_selector_candidate, are_ids, is_linked, is_linked_choice, is_usable }
import ./overlaps { Overlaps, OwnedList }
import ./repair { RepairSort }
import ./selector_rules { cannot_select, field_lists_exactly, forms_of_field, selects_nothing }
import ./value { Value }
import ./value_rules { has_same }

// The selectors for each list of alternatives that has any.
pub type SelectorsByIds = Map<List<FormId>, Set<Text>>

pub spec fn are_selectors(selectors: SelectorsByIds, forms: Forms) -> Bool {
  every ids, names in selectors {
    every name in names { is_selector_candidate(forms, ids, name) }
  }
}

pub fn find_selectors(forms: Forms, choices: [List<FormId>]) -> SelectorsByIds {
  proved require is_linked(forms) and every ids in choices { are_ids(ids, forms.all.size) }
  claim are_selectors(result, forms)

  // Only the records matter to a selector, and many choices may have the same ones.
  (candidates, lists) = find_candidates(forms, choices)
  by_records = without_overlaps(forms, candidates, Overlaps.among(forms.all, lists))
  for_each_choice(forms, choices, by_records)
}

// Finds the fields for which all of a choice's records allow only listed values, and every list
// that those fields use.
fn find_candidates(forms: Forms, choices: [List<FormId>]) -> (SelectorsByIds, Set<FormId>) {
  claim are_selectors(result.0, forms)

  var by_records = SelectorsByIds(), lists = Set<FormId>()
  for ids in choices {
    records = records_among(forms, ids)
    if records.size < 2 or by_records.has(records) { continue }

    :record(first) = forms.form(records[0]) else never
    var names = Set<Text>()
    for name, _ in first.slots {
      owned = lists_for_field(forms, records, name) else continue
      for each in owned { lists.add(each.list) }
      names.add(name)
    }

    by_records[records] = names
  }

  (by_records, lists)
}

// Leaves out each field for which two of the records list the same value.
fn without_overlaps(
  forms: Forms,
  take candidates: SelectorsByIds,
  overlaps: Overlaps,
) -> SelectorsByIds {
  claim are_selectors(result, forms)

  for records, edit names in candidates {
    names.retain(
      name => lists_for_field(forms, records, name) is some(owned) and overlaps.are_apart(owned)
    )
  }

  candidates
}

// Gives each choice the selectors of its records.
fn for_each_choice(
  forms: Forms,
  choices: [List<FormId>],
  by_records: SelectorsByIds,
) -> SelectorsByIds {
  proved require are_selectors(by_records, forms)
  claim are_selectors(result, forms)

  var found = SelectorsByIds()
  for ids in choices {
    if ids.size < 2 { continue }
    if by_records.get(records_among(forms, ids)) is some(names) and not names.is_empty() {
      found[ids] = names
    }
  }

  found
}

fn records_among(forms: Forms, ids: [FormId]) -> List<FormId> {
  ids.filter(id => forms.all.get(id) is some(:record(_)))
}

// Finds the lists that the records among these alternatives have for a field. Returns none unless
// each of them has the field, and allows only listed values for it.
fn lists_for_field(forms: Forms, ids: [FormId], name: Str) -> List<OwnedList>? {
  claim (result is not none) == is_selector_candidate(forms, ids, name)
  claim if result is some(lists) {
    every each in lists {
      ids.has(each.owner) and forms_of_field(forms, each.owner, name).has(each.list)
    }
  }

  claim if result is some(lists) {
    every owner in ids {
      every list in forms_of_field(forms, owner, name) { lists.has(OwnedList { owner, list }) }
    }
  }

  var lists = List<OwnedList>()
  for owner in ids {
    some(:record(layout)) = forms.all.get(owner) else continue
    for list in (try layout.slots.get(name)).choice.ids {
      if forms.all.get(list) is not some(:one_of(_)) { return none }
      lists.push(OwnedList { owner, list })
    }
  }

  lists
}

// Returns the values that any alternative lists for a selector, in the schema's order.
pub fn selector_values(forms: Forms, choice: Choice, name: Str) -> List<Value> {
  proved require is_linked(forms) and is_linked_choice(forms, choice) and choice.selectors.has(name)
  claim every each in result {
    any id in choice.ids { field_lists_exactly(forms, id, name, each) }
  }

  claim every id in choice.ids {
    every each: Value {
      if field_lists_exactly(forms, id, name, each) { has_same(result, each) }
    }
  }

  lists = lists_for_field(forms, choice.ids, name) else never
  forms.allowed_values(Choice { ids: lists.map(each => each.list) })
}

// Returns the alternatives that list the most of the selector values that were sent, each after its
// own repairs. There are none if no such value is listed.
pub fn selected(
  forms: Forms,
  allowed: [RepairSort],
  choice: Choice,
  members: Map<Text, Value>,
) -> List<FormId> {
  proved require is_usable(forms) and is_linked_choice(forms, choice)
  claim every id in result { choice.ids.has(id) and forms.all.get(id) is some(:record(_)) }
  claim if result.is_empty() { selects_nothing(forms, allowed, choice, members) }

  var leaders = List<FormId>(), most = 0
  for id in choice.ids {
    invariant most >= 0 and leaders.is_empty() == (most == 0)

    :record(layout) = forms.form(id) else continue
    count = choice.selectors.count(
      name => members.get(name) is some(member)
        and selects(forms, allowed, layout.slots[name].choice, member)
    )

    prove count > 0 or every name in choice.selectors {
      if members.get(name) is some(member) {
        cannot_select(forms, allowed, forms_of_field(forms, id, name), member)
      }
    }

    if count > most {
      leaders.clear()
      most = count
    }

    if count == most and count > 0 { leaders.push(id) }
  }

  leaders
}

// Says whether a value names the record alternative that has this field, as sent or once repaired.
fn selects(forms: Forms, allowed: [RepairSort], field: Choice, value: Value) -> Bool {
  proved require is_usable(forms) and is_linked_choice(forms, field)
  claim result or cannot_select(forms, allowed, field.ids, value)

  is_listed = field.ids.any(id => forms.form(id) is :one_of(listing) and listing.has(value))

  is_listed or can_repair(forms, allowed, field, value)
}
