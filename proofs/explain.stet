// Why each sort of error that `explain` adds is true.

part of explain

proof fn forms_are_at(forms: Forms, root: Choice, path: [Step], choice: Choice) {
  require is_choice_at(forms, root, path, choice)
  claim every id in choice.ids { is_form_at(forms, root, path, id) }
}

proof fn inner_choice_is_at(forms: Forms, root: Choice, path: [Step], id: FormId, inner: Choice) {
  require not path.is_empty(),
    id < forms.all.size,
    is_form_at(forms, root, path[..path.size - 1], id)
  require identical(inner_choice(forms.all[id], path[path.size - 1]), some(inner))
  claim is_choice_at(forms, root, path, inner)
}

// What's at `path` is read as `value`, which doesn't follow `choice`, which the schema has for that
// place.
spec fn is_at_fault(
  forms: Forms,
  allowed: [RepairSort],
  root: Choice,
  whole: Value,
  path: [Step],
  choice: Choice,
  value: Value,
) -> Bool {
  is_choice_at(forms, root, path, choice)
    and part_at(whole, path) is some(sent)
    and identical(as_read(forms, allowed, choice, sent), value)
    and (value is not :record(_) or identical(sent, value))
    and not is_valid(forms, choice, value)
}

proof fn wrong_kind_is_true(
  forms: Forms,
  allowed: [RepairSort],
  root: Choice,
  whole: Value,
  choice: Choice,
  value: Value,
  error: RecordError,
) {
  require is_at_fault(forms, allowed, root, whole, error.path, choice, value),
    not takes_kind(forms, choice, value.kind())
  require error.problem is :wrong_kind(expected, found)
    and found == value.kind()
    and every kind: Kind { expected.has(kind) == takes_kind(forms, choice, kind) }
  claim is_true(error, forms, allowed, root, whole)
}

proof fn unlisted_value_is_true(
  forms: Forms,
  allowed: [RepairSort],
  root: Choice,
  whole: Value,
  choice: Choice,
  value: Value,
  error: RecordError,
) {
  require is_at_fault(forms, allowed, root, whole, error.path, choice, value),
    is_linked_choice(forms, choice)
  require error.problem is :not_listed(given)
    and has_all_listed(given, forms, choice)
    and every each in given {
      any id in choice.ids { form_lists_exactly(forms.all[id], each) }
    }

  claim is_true(error, forms, allowed, root, whole)
}

proof fn own_error_is_true(
  forms: Forms,
  allowed: [RepairSort],
  root: Choice,
  whole: Value,
  path: [Step],
  choice: Choice,
  id: FormId,
  value: Value,
  own: RecordError,
  error: RecordError,
) {
  require is_at_fault(forms, allowed, root, whole, path, choice, value),
    choice.ids.has(id),
    id < forms.all.size
  require forms.all[id] is not :one_of(_),
    is_true_by_itself(own, forms, allowed, forms.all[id], value)
  require error.path == path + own.path, identical(error.problem, own.problem)
  claim is_true(error, forms, allowed, root, whole)
}

proof fn unlisted_selector_is_true(
  forms: Forms,
  allowed: [RepairSort],
  root: Choice,
  whole: Value,
  path: [Step],
  choice: Choice,
  id: FormId,
  name: Text,
  member: Value,
  error: RecordError,
) {
  require is_linked(forms), is_linked_choice(forms, choice), choice.selectors.has(name)
  require is_choice_at(forms, root, path, choice),
    choice.ids.has(id),
    forms.all.get(id) is some(:record(_))
  require error.path == path + [Step.field(name)],
    identical(part_at(whole, error.path), some(member))
  require every other in choice.ids {
    cannot_select(forms, allowed, forms_of_field(forms, other, name), member)
  }

  require forms.all[id] is :record(layout)
    and layout.slots.get(name) is some(slot)
    and not passes(forms, allowed, slot.choice, member)
  require error.problem is :not_listed(given)
    and (every each: Value {
      if field_lists_exactly(forms, id, name, each) { has_same(given, each) }
    })
    and every each in given {
      any other in choice.ids { field_lists_exactly(forms, other, name, each) }
    }

  claim is_true(error, forms, allowed, root, whole)

  forms_are_at(forms, root, path, choice)
}
