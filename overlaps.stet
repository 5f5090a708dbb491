// Tells whether lists of allowed values have a value in common, without going through a long list
// again for each field that names it.

import ./form { Form, FormId }
import ./value { Value, digest, is_same }

// The values that are in just the same lists make up a group, so two lists overlap if they have a
// group in common. However long a list is, it usually has very few.
pub type Overlaps { groups: Map<FormId, Set<GroupId>> }

type GroupId = Size

// A value, and the lists that have it.
type Listed { value: read Value, lists: List<FormId> }

pub fn Overlaps.among(forms: [Form], lists: Set<FormId>) -> Overlaps {
  var by_digest = Map<u64, List<Listed>>()
  for id, form in forms {
    :one_of(listing) = form else continue
    if not lists.has(id) { continue }
    for value in listing.values {
      edit alike = by_digest.get_or_insert(digest(value), [])
      if alike.find_where(each => is_same(each.value, value)) is some(at) {
        alike[at].lists.push(id)
      } else {
        alike.push(Listed { value, lists: [id] })
      }
    }
  }

  var known = Set<List<FormId>>(), groups = Map<FormId, Set<GroupId>>()
  for _, alike in by_digest {
    for listed in alike {
      group = known.size
      if not known.add(listed.lists) { continue }
      for id in listed.lists { groups.get_or_insert(id, Set()).add(group) }
    }
  }

  Overlaps { groups }
}

// A list, and the record alternative that has it.
pub data OwnedList { owner: FormId, list: FormId }

// Says whether no two owners list the same value.
pub fn Overlaps.are_apart(self, lists: [OwnedList]) -> Bool {
  // One list may overlap very many others in the schema, so its groups are only looked up.
  most = lists.max_by(each => @groups_of(each.list).size) else return true
  var owners = Map<GroupId, FormId>()
  for each in lists {
    if each == most { continue }
    for group in @groups_of(each.list) {
      if each.owner != most.owner and @groups_of(most.list).has(group) { return false }
      if owners.get_or_insert(group, each.owner) != each.owner { return false }
    }
  }

  true
}

fn Overlaps.groups_of(self, list: FormId) -> read Set<GroupId> {
  @groups.get(list) else panic("the list is one of those that were grouped, and isn't empty")
}
