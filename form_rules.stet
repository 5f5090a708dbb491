// What the code takes for granted about a compiled schema. Compiling is proved to bring it about.

import ./form { Choice, Form, FormId, Forms, Layout, PoolId }
import ./rules { holds, is_for_kind }
import ./value { Kind }

// Values can be checked against these forms.
pub spec fn is_usable(forms: Forms) -> Bool {
  is_linked(forms) and every form in forms.all {
    if form is :record(layout) { defaults_agree(forms, layout) }
  }
}

// The defaults don't break a comparison by themselves.
pub spec fn defaults_agree(forms: Forms, layout: Layout) -> Bool {
  every comparison in layout.comparisons { holds(forms, comparison, layout, Map()) }
}

// Every choice in the forms leads to other forms, and its selectors and pools are in them. It
// has its field's name, if it's for a field.
pub spec fn is_linked(forms: Forms) -> Bool {
  every form in forms.all { is_linked_form(forms, form) }
}

pub spec fn is_linked_form(forms: Forms, form: Form) -> Bool {
  match form {
    :list(item, _) => is_linked_choice(forms, item) and item.field is none
    :record(layout) => has_linked_needs(layout) and every name, slot in layout.slots {
      is_linked_choice(forms, slot.choice) and slot.choice.field == name
    }
    else => true
  }
}

// Each need names two of the record's own fields, so cleaning doesn't drop either as unknown.
pub spec fn has_linked_needs(layout: Layout) -> Bool {
  every need in layout.needs {
    layout.slots.has(need.field) and layout.slots.has(need.needs)
  }
}

pub spec fn is_linked_choice(forms: Forms, choice: Choice) -> Bool {
  are_ids(choice.ids, forms.all.size)
    and (every name in choice.selectors { is_selector_candidate(forms, choice.ids, name) })
    and are_pools(forms, choice.ids, choice.pools)
}

pub spec fn are_pools(forms: Forms, ids: [FormId], pools: Map<Kind, PoolId>) -> Bool {
  every kind, id in pools {
    forms.pools.get(id) is some(pool) and is_pool(forms.all, ids, kind, pool)
  }
}

// The pool is some of these alternatives, and leaves out none that takes this kind of value.
pub spec fn is_pool(forms: [Form], ids: [FormId], kind: Kind, pool: [FormId]) -> Bool {
  opaque
  not pool.is_empty() and (every id in pool { ids.has(id) }) and every id in ids {
    if forms.get(id) is some(form) and is_for_kind(form, kind) { pool.has(id) }
  }
}

// There's at least one id, and each is that of one of the first `count` forms.
pub spec fn are_ids(ids: [FormId], count: Int) -> Bool {
  not ids.is_empty() and every id in ids { id < count }
}

// Each of these alternatives that's a record has this field, and allows only listed values for it.
pub spec fn is_selector_candidate(forms: Forms, ids: [FormId], name: Str) -> Bool {
  every id in ids {
    if forms.all.get(id) is some(:record(layout)) {
      layout.slots.get(name) is some(slot)
        and every list in slot.choice.ids { forms.all.get(list) is some(:one_of(_)) }
    }
  }
}

// The forms differ in nothing but their selectors, pools and spellings.
pub spec fn are_alike(forms: Forms, others: Forms) -> Bool {
  forms.all.size == others.all.size
    and every id, form in forms.all { is_alike(form, others.all[id]) }
}

pub spec fn is_alike(form: Form, other: Form) -> Bool {
  match (form, other) {
    (:list(item, length), :list(other_item, other_length)) =>
      item.ids == other_item.ids and length == other_length
    (:record(layout), :record(other_layout)) => layout.unknown_fields == other_layout.unknown_fields
      and identical(layout.comparisons, other_layout.comparisons)
      and identical(layout.needs, other_layout.needs)
      and (every name, _ in other_layout.slots { layout.slots.has(name) })
      and every name, slot in layout.slots {
        other_layout.slots.get(name) is some(other_slot)
          and slot.choice.ids == other_slot.choice.ids
          and identical(slot.presence, other_slot.presence)
      }
    else => identical(form, other)
  }
}
