// A selector is a field by which a sender names one of a place's record alternatives. There have to
// be two or more of those. All of them declare it, each allows only listed values for it, and no
// value is listed by two of them.

import ./attempts { can_repair }
import ./error_rules { form_lists }
import ./form { Choice, FormId, Forms }
import ./form_rules { all_list, are_ids, is_linked, is_linked_choice, is_usable }
import ./index { distinct }
import ./overlaps { Overlaps, OwnedList }
import ./repair { RepairSort }
import ./slips { as_number }
import ./value { Value }
import ./value_rules { are_same, has_same }

// The selectors for each list of alternatives that has any.
pub type SelectorsByIds = Map<List<FormId>, Set<Text>>

pub spec fn are_selectors(selectors: SelectorsByIds, forms: Forms) -> Bool {
  every ids, names in selectors {
    every name in names { all_list(forms, ids, name) }
  }
}

pub fn find_selectors(forms: Forms, choices: [List<FormId>]) -> SelectorsByIds {
  proved require is_linked(forms) and every ids in choices { are_ids(ids, forms.all.size) }
  claim are_selectors(result, forms)

  // Only the records matter to a selector, and many choices may have the same ones.
  var by_records = SelectorsByIds(), lists = Set<FormId>()
  for ids in choices {
    records = records_among(forms, ids)
    if records.size < 2 or by_records.has(records) { continue }

    :record(first) = forms.form(records[0]) else never
    var names = Set<Text>()
    for name, _ in first.slots {
      owned = lists_for_field(forms, records, name) else continue
      for each in owned { lists.add(each.list) }
      names.add(name)
    }

    by_records[records] = names
  }

  overlaps = Overlaps.among(forms.all, lists)
  for records, edit names in by_records {
    names.retain(
      name => lists_for_field(forms, records, name) is some(owned) and overlaps.are_apart(owned)
    )
  }

  var found = SelectorsByIds()
  for ids in choices {
    if by_records.get(records_among(forms, ids)) is some(names) and not names.is_empty() {
      found[ids] = names
    }
  }

  found
}

fn records_among(forms: Forms, ids: [FormId]) -> List<FormId> {
  ids.filter(id => forms.all.get(id) is some(:record(_)))
}

// Returns none unless each of the records has this field, and allows only listed values for it.
fn lists_for_field(forms: Forms, records: [FormId], name: Str) -> List<OwnedList>? {
  claim if result is not none { all_list(forms, records, name) }

  var lists = List<OwnedList>()
  for owner in records {
    some(:record(layout)) = forms.all.get(owner) else return none
    for list in (try layout.slots.get(name)).choice.ids {
      if forms.all.get(list) is not some(:one_of(_)) { return none }
      lists.push(OwnedList { owner, list })
    }
  }

  lists
}

// The alternative is a record that has this very value in a list for this field.
pub spec fn offers(forms: Forms, alternative: FormId, name: Str, value: Value) -> Bool {
  forms.all.get(alternative) is some(:record(layout))
    and layout.slots.get(name) is some(slot)
    and any id in slot.choice.ids { forms.all.get(id) is some(form) and form_lists(form, value) }
}

// The alternative is a record that lists the same value as this one for this field.
pub spec fn lists_for(forms: Forms, alternative: FormId, name: Str, value: Value) -> Bool {
  forms.all.get(alternative) is some(:record(layout))
    and layout.slots.get(name) is some(slot)
    and has_listed(forms, slot.choice, value)
}

spec fn has_listed(forms: Forms, field: Choice, value: Value) -> Bool {
  any id in field.ids {
    forms.all.get(id) is some(:one_of(listing))
      and any each in listing.values { are_same(each, value) }
  }
}

pub spec fn lists_none(
  forms: Forms,
  allowed: [RepairSort],
  alternative: FormId,
  names: Set<Text>,
  members: Map<Text, Value>,
) -> Bool {
  every name in names {
    if members.get(name) is some(member) {
      is_unlisted_by(forms, allowed, alternative, name, member)
    }
  }
}

// The alternative lists neither the value nor a number that it may be read as.
pub spec fn is_unlisted_by(
  forms: Forms,
  allowed: [RepairSort],
  alternative: FormId,
  name: Str,
  value: Value,
) -> Bool {
  not lists_for(forms, alternative, name, value)
    and if allowed.has(:number) and as_number(value) is some(number) {
      not lists_for(forms, alternative, name, number)
    }
}

// Returns the values that any alternative lists for a selector, in the schema's order.
pub fn selector_values(forms: Forms, choice: Choice, name: Str) -> List<Value> {
  proved require is_linked(forms) and is_linked_choice(forms, choice) and choice.selectors.has(name)
  claim every each in result {
    any id in choice.ids { offers(forms, id, name, each) }
  }

  claim every id in choice.ids {
    every each: Value {
      if offers(forms, id, name, each) { has_same(result, each) }
    }
  }

  var values = List<Value>()
  for at, id in choice.ids {
    invariant every earlier in choice.ids[..at] {
      every each: Value {
        if offers(forms, earlier, name, each) {
          any value in values { identical(value, each) }
        }
      }
    }

    values.append(listed_values(forms, id, name) else [])
  }

  distinct(values)
}

// Returns none unless the alternative has this field, and allows only listed values for it.
fn listed_values(forms: Forms, alternative: FormId, name: Str) -> List<Value>? {
  proved require is_linked(forms) and alternative < forms.all.size
  claim if result is not none { all_list(forms, [alternative], name) }
  claim if result is some(values) {
    every each in values { offers(forms, alternative, name, each) }
  }

  claim every each: Value {
    if all_list(forms, [alternative], name) and offers(forms, alternative, name, each) {
      result is some(values) and any value in values { identical(value, each) }
    }
  }

  :record(layout) = forms.form(alternative) else return none
  slot = try layout.slots.get(name)
  var values = List<Value>()
  for id in slot.choice.ids {
    :one_of(listing) = forms.form(id) else return none
    values.extend(listing.values)
  }

  values
}

// Returns the alternatives that list the most of the selector values that were sent, each after its
// own repairs. There are none if no such value is listed.
pub fn selected(forms: Forms, allowed: [RepairSort], choice: Choice, value: Value) -> List<FormId> {
  proved require is_usable(forms) and is_linked_choice(forms, choice)
  claim every id in result {
    choice.ids.has(id) and forms.all.get(id) is some(:record(_)) and value is :record(_)
  }

  claim if result.is_empty() and value is :record(members) {
    every id in choice.ids { lists_none(forms, allowed, id, choice.selectors, members) }
  }

  :record(members) = value else return []
  var leaders = List<FormId>(), most = 0
  for id in choice.ids {
    invariant most >= 0 and leaders.is_empty() == (most == 0)

    :record(layout) = forms.form(id) else continue
    count = choice.selectors.count(
      name => members.get(name) is some(member)
        and lists(forms, allowed, layout.slots[name].choice, member)
    )

    prove count > 0 or lists_none(forms, allowed, id, choice.selectors, members)
    if count > most {
      leaders.clear()
      most = count
    }

    if count == most and count > 0 { leaders.push(id) }
  }

  leaders
}

fn lists(forms: Forms, allowed: [RepairSort], field: Choice, value: Value) -> Bool {
  proved require is_usable(forms) and is_linked_choice(forms, field)
  claim if not result { not has_listed(forms, field, value) }
  claim if not result and allowed.has(:number) and as_number(value) is some(number) {
    not has_listed(forms, field, number)
  }

  is_listed = field.ids.any(id => forms.form(id) is :one_of(listing) and listing.has(value))

  is_listed or can_repair(forms, allowed, field, value)
}
