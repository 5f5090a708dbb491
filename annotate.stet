// Adds to each choice what can only be worked out once all of the forms are translated, since it
// may refer to later ones.

import ./form { Choice, Form, FormId, Forms }
import ./form_rules {
  all_list, are_alike, are_pools, is_alike, is_linked, is_linked_choice, is_linked_form,
}
import ./pools { PoolsByIds, find_pools }
import ./selectors { find_selectors }
import ./spellings { Spellings }

// Gives every choice its selectors and pools, and the forms their spellings.
pub fn annotate(edit forms: Forms, edit root: Choice) {
  proved require is_linked(forms) and is_linked_choice(forms, root)
  claim is_linked(forms) and is_linked_choice(forms, root)
  claim are_alike(forms, old forms) and root.ids == old root.ids

  forms.spellings = Spellings.of(forms.all)
  pools = find_pools(edit forms, root)

  spec pooled = forms
  var finder = Finder { forms, pools }
  finder.add_to(edit root)
  for at, edit form in forms.all {
    invariant every id in 0..at {
      is_alike(forms.all[id], pooled.all[id]) and is_linked_form(pooled, forms.all[id])
    }

    finder.add_within(edit form)
  }

  prove every choice: Choice {
    if is_linked_choice(pooled, choice) { is_linked_choice(forms, choice) }
  } by {
    stays_linked(pooled, forms, choice)
  }
}

proof fn stays_linked(before: Forms, after: Forms, choice: Choice) {
  require are_alike(after, before), before.pools.is_prefix_of(after.pools)
  require is_linked_choice(before, choice)
  claim is_linked_choice(after, choice)
}

// Many fields may use one named choice, so each list of alternatives is only searched once.
type Finder { forms: Forms, pools: PoolsByIds, found: Map<List<FormId>, Set<Text>> = Map() }
  claim is_linked(@forms)
  claim every ids, pools in @pools { are_pools(@forms, ids, pools) }
  claim every records, names in @found {
    every name in names { all_list(@forms, records, name) }
  }

fn Finder.add_within(edit self, edit form: Form) {
  proved require is_linked_form(@forms, form)
  claim identical(@forms, old @forms) and is_linked_form(@forms, form) and is_alike(form, old form)

  match edit form {
    :list(item, _) => @add_to(edit item)
    :record(layout) => for _, edit slot in layout.slots { @add_to(edit slot.choice) }
    else => {}
  }
}

fn Finder.add_to(edit self, edit choice: Choice) {
  proved require is_linked_choice(@forms, choice)
  claim identical(@forms, old @forms)
    and is_linked_choice(@forms, choice)
    and choice.ids == old choice.ids

  if @pools.get(choice.ids) is some(pools) { choice.pools = pools }

  records = choice.ids.filter(id => @forms.form(id) is :record(_))
  if records.size < 2 { return }

  if @found.get(records) is some(names) {
    choice.selectors = names
  } else {
    choice.selectors = find_selectors(@forms, records)
    @found[records] = choice.selectors
  }

  // Only the records matter to a selector.
  prove every id in choice.ids {
    if @forms.all[id] is :record(_) { records.has(id) }
  }
}
