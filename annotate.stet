// Adds to each choice what can only be worked out once all of the forms are translated, since it
// may refer to later ones.

import ./form { Choice, Form, FormId, Forms }
import ./form_rules {
  are_alike, are_ids, are_pools, is_alike, is_linked, is_linked_choice, is_linked_form,
}
import ./pools { PoolsByIds, find_pools }
import ./selectors { SelectorsByIds, are_selectors, find_selectors }
import ./spellings { Spellings }

// Gives every choice its selectors and pools, and the forms their spellings.
pub fn annotate(edit forms: Forms, edit root: Choice) {
  proved require is_linked(forms) and is_linked_choice(forms, root)
  claim is_linked(forms) and is_linked_choice(forms, root)
  claim are_alike(forms, old forms) and root.ids == old root.ids and root.field == old root.field
  claim forms.spellings.describe(forms.all)

  choices = all_alternatives(forms, root)
  pools = find_pools(edit forms, choices)
  selectors = find_selectors(forms, choices)

  spec pooled = forms
  findings = Findings { pools, selectors, forms: proof_only(forms) }
  findings.add_to(edit root)
  for at, edit form in forms.all {
    invariant every id in 0..at {
      is_alike(forms.all[id], pooled.all[id]) and is_linked_form(pooled, forms.all[id])
    }

    findings.add_within(edit form)
  }

  forms.spellings = Spellings.of(forms.all)
  prove every choice: Choice {
    if is_linked_choice(pooled, choice) { is_linked_choice(forms, choice) }
  } by {
    stays_linked(pooled, forms, choice)
  }
}

proof fn stays_linked(before: Forms, after: Forms, choice: Choice) {
  require are_alike(after, before), before.pools.is_prefix_of(after.pools)
  require is_linked_choice(before, choice)
  claim is_linked_choice(after, choice)
}

// Lists the alternatives of each choice in the schema.
fn all_alternatives(forms: Forms, root: Choice) -> List<List<FormId>> {
  proved require is_linked(forms) and is_linked_choice(forms, root)
  claim every ids in result { are_ids(ids, forms.all.size) }

  var choices: List<List<FormId>> = [root.ids]
  for form in forms.all {
    match form {
      :list(item, _) => choices.push(item.ids)
      :record(layout) => for _, slot in layout.slots { choices.push(slot.choice.ids) }
      else => {}
    }
  }

  choices
}

// What was found for each list of alternatives.
type Findings { pools: PoolsByIds, selectors: SelectorsByIds, forms: ProofOnly<Forms> }
  claim every ids, pools in @pools { are_pools(@forms, ids, pools) }
  claim are_selectors(@selectors, @forms)

fn Findings.add_within(self, edit form: Form) {
  proved require is_linked_form(@forms, form)
  claim is_linked_form(@forms, form) and is_alike(form, old form)

  match edit form {
    :list(item, _) => @add_to(edit item)
    :record(layout) => for _, edit slot in layout.slots { @add_to(edit slot.choice) }
    else => {}
  }
}

fn Findings.add_to(self, edit choice: Choice) {
  proved require is_linked_choice(@forms, choice)
  claim is_linked_choice(@forms, choice)
    and choice.ids == old choice.ids
    and choice.field == old choice.field

  if @pools.get(choice.ids) is some(pools) { choice.pools = pools }
  if @selectors.get(choice.ids) is some(names) { choice.selectors = names }
}
