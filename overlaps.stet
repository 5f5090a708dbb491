// Tells whether lists of allowed values have a value in common, without going through a long list
// again for each field that names it.

import ./form { Form, FormId }
import ./index { ValueSet }

// The values that are in just the same lists make up a group, so two lists overlap if they have a
// group in common. However long a list is, it usually has very few.
pub type Overlaps { groups: Map<FormId, Set<GroupId>> }

type GroupId = Size

pub fn Overlaps.among(forms: [Form], lists: Set<FormId>) -> Overlaps {
  var known = Set<List<FormId>>(), groups = Map<FormId, Set<GroupId>>()
  for holders in holders_of_each_value(forms, lists) {
    group = known.size
    if not known.add(holders) { continue }
    for id in holders { groups.get_or_insert(id, Set()).add(group) }
  }

  Overlaps { groups }
}

// For each value that any of these lists has, finds all of those that have it.
fn holders_of_each_value(forms: [Form], lists: Set<FormId>) -> List<List<FormId>> {
  var values = ValueSet(), holders = List<List<FormId>>()
  for id, form in forms {
    :one_of(listing) = form else continue
    if not lists.has(id) { continue }
    for value in listing.values {
      at = values.add(value)
      if at < holders.size { holders[at].push(id) } else { holders.push([id]) }
    }
  }

  holders
}

// A list, and the record alternative that has it.
pub data OwnedList { owner: FormId, list: FormId }

// Says whether no two owners list the same value.
pub fn Overlaps.are_apart(self, lists: [OwnedList]) -> Bool {
  // One list may overlap very many others in the schema, so its groups are only looked up.
  most = lists.max_by(each => @groups_of(each.list).size) else return true
  var owners = Map<GroupId, FormId>()
  for each in lists {
    if each == most { continue }
    for group in @groups_of(each.list) {
      if each.owner != most.owner and @groups_of(most.list).has(group) { return false }
      if owners.get_or_insert(group, each.owner) != each.owner { return false }
    }
  }

  true
}

fn Overlaps.groups_of(self, list: FormId) -> read Set<GroupId> {
  @groups.get(list) else panic("the list is one of those that were grouped, and isn't empty")
}
