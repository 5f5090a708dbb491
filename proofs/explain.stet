// What's known at each point of a search, and why the errors that it adds are true.

part of explain

// The search is back where it was `before`, and has only added errors.
spec fn Search.extends(self, before: Search) -> Bool {
  identical(@forms, before.forms)
    and identical(@allowed, before.allowed)
    and identical(@whole, before.whole)
    and identical(@root, before.root)
    and @limit == before.limit
    and @path == before.path
    and @errors.size >= before.errors.size
}

// The search has got to this value, and the schema has this choice for that place.
spec fn Search.is_at(self, choice: Choice, value: Value) -> Bool {
  is_linked_choice(@forms, choice)
    and is_choice_at(@forms, @root, @path, choice)
    and identical(part_at(@whole, @path), some(value))
}

// The search has got to this value, and the schema has this form for that place.
spec fn Search.is_in(self, id: FormId, value: Value) -> Bool {
  id < @forms.all.size
    and is_form_at(@forms, @root, @path, id)
    and identical(part_at(@whole, @path), some(value))
}

// What the search has got to is read as `judged`, which doesn't follow the choice for that place.
spec fn Search.is_at_fault(self, choice: Choice, judged: Value) -> Bool {
  part_at(@whole, @path) is some(sent)
    and @is_at(choice, sent)
    and identical(as_read(@forms, @allowed, choice, sent), judged)
    and (judged is not :record(_) or identical(sent, judged))
    and not is_valid(@forms, choice, judged)
}

// The search has got to a selector of `records`, for which the closest one, `id`, has the choice
// `field`. None of them lists its value.
spec fn Search.is_at_unlisted_selector(
  self,
  records: Choice,
  id: FormId,
  name: Str,
  field: Choice,
  value: Value,
) -> Bool {
  @path.last() == Step.field(name)
    and is_choice_at(@forms, @root, @path[..@path.size - 1], records)
    and is_linked_choice(@forms, records)
    and records.selectors.has(name)
    and records.ids.has(id)
    and identical(inner_choice(@forms.all[id], :field(name)), some(field))
    and every other in records.ids {
      cannot_select(@forms, @allowed, forms_of_field(@forms, other, name), value)
    }
}

spec fn Search.may_add(self, error: RecordError) -> Bool {
  is_true(error, @forms, @allowed, @root, @whole)
}

proof fn forms_are_at(forms: Forms, root: Choice, path: [Step], choice: Choice) {
  require is_choice_at(forms, root, path, choice)
  claim every id in choice.ids { is_form_at(forms, root, path, id) }
}

proof fn inner_choice_is_at(forms: Forms, root: Choice, path: [Step], id: FormId, inner: Choice) {
  require not path.is_empty(),
    id < forms.all.size,
    is_form_at(forms, root, path[..path.size - 1], id)
  require identical(inner_choice(forms.all[id], path[path.size - 1]), some(inner))
  claim is_choice_at(forms, root, path, inner)
}

proof fn unlisted_value_is_true(search: Search, choice: Choice, judged: Value, error: RecordError) {
  require search.is_at_fault(choice, judged), error.path == search.path
  require error.problem is :not_listed(given)
    and has_all_listed(given, search.forms, choice)
    and every each in given {
      any id in choice.ids { form_lists_exactly(search.forms.all[id], each) }
    }

  claim search.may_add(error)

  forms_are_at(search.forms, search.root, search.path, choice)
}

proof fn own_error_is_true(
  search: Search,
  choice: Choice,
  id: FormId,
  judged: Value,
  own: RecordError,
  error: RecordError,
) {
  require search.is_at_fault(choice, judged), choice.ids.has(id)
  require search.forms.all[id] is not :one_of(_),
    is_true_by_itself(own, search.forms, search.allowed, search.forms.all[id], judged)
  require error.path == search.path + own.path, identical(error.problem, own.problem)
  claim search.may_add(error)
}

proof fn unlisted_selector_is_true(
  search: Search,
  records: Choice,
  id: FormId,
  name: Str,
  field: Choice,
  value: Value,
  error: RecordError,
) {
  require search.is_at(field, value),
    search.is_at_unlisted_selector(records, id, name, field, value)
  require not passes(search.forms, search.allowed, field, value), error.path == search.path
  require error.problem is :not_listed(given)
    and (every each: Value {
      if field_lists_exactly(search.forms, id, name, each) { has_same(given, each) }
    })
    and every each in given {
      any other in records.ids { field_lists_exactly(search.forms, other, name, each) }
    }

  claim search.may_add(error)

  forms_are_at(search.forms, search.root, search.path[..search.path.size - 1], records)
}
