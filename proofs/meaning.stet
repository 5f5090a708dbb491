// Forms that correspond to shapes accept the same values.

part of translate

spec fn are_forms_of(definitions: Definitions, queue: [Queued], forms: Forms) -> Bool {
  forms.all.size == queue.size
    and every id, form in forms.all { is_form_of(definitions, queue, form, queue[id].shape) }
}

proof fn annotations_change_nothing(
  definitions: Definitions,
  queue: [Queued],
  before: Forms,
  after: Forms,
) {
  require are_forms_of(definitions, queue, before), are_alike(after, before)
  claim are_forms_of(definitions, queue, after)
}

spec fn includes(shapes: [Shape], shape: Shape) -> Bool {
  any each in shapes { identical(each, shape) }
}

proof fn is_written_somewhere(
  definitions: Definitions,
  shape: Shape,
  alternative: Shape,
  steps: Int,
) {
  decreases max(steps + 1, 0)
  claim if leads_to(definitions, shape, alternative, steps) {
    includes(flattened(shape), alternative)
      or any _, defined in definitions { includes(flattened(defined), alternative) }
  }

  if steps < 0 { return }
  match shape {
    :named(name) => if definitions.get(name) is some(defined) {
      is_written_somewhere(definitions, defined, alternative, steps - 1)
    }
    :either(shapes) => if shapes.find_where(
      each => leads_to(definitions, each, alternative, steps - 1)
    ) is some(at) {
      is_written_somewhere(definitions, shapes[at], alternative, steps - 1)
      prove if includes(flattened(shapes[at]), alternative) {
        includes(flattened(shape), alternative)
      }
    }
    else => {}
  }
}

proof fn is_a_candidate(definitions: Definitions, shape: Shape, alternative: Shape) {
  claim if is_alternative(definitions, shape, alternative) {
    includes(candidates(definitions, shape), alternative)
  }

  prove every steps: Steps {
    if leads_to(definitions, shape, alternative, steps.count) {
      includes(candidates(definitions, shape), alternative)
    }
  } by {
    is_written_somewhere(definitions, shape, alternative, steps.count)
  }
}

proof fn choice_means_shape(
  definitions: Definitions,
  queue: [Queued],
  forms: Forms,
  choice: Choice,
  shape: Shape,
  value: Value,
) {
  require are_forms_of(definitions, queue, forms), has_valid_defaults(forms)
  require stands_for(definitions, queue, choice.ids, shape)
  claim is_valid(forms, choice, value) == follows(definitions, shape, value)

  prove every id in choice.ids { includes(candidates(definitions, shape), queue[id].shape) } by {
    is_a_candidate(definitions, shape, queue[id].shape)
  }

  prove every id in 0..queue.size {
    is_valid_as(forms, id, value) == follows_alternative(definitions, queue[id].shape, value)
  } by {
    form_means_shape(definitions, queue, forms, id, value)
  }
}

proof fn form_means_shape(
  definitions: Definitions,
  queue: [Queued],
  forms: Forms,
  id: FormId,
  value: Value,
) {
  require are_forms_of(definitions, queue, forms), has_valid_defaults(forms), id < queue.size
  claim is_valid_as(forms, id, value) == follows_alternative(definitions, queue[id].shape, value)

  match (forms.all[id], queue[id].shape, value) {
    (:list(choice, _), :list(item_shape, _), :list(items)) => prove every item in items {
      is_valid(forms, choice, item) == follows(definitions, item_shape, item)
    } by {
      choice_means_shape(definitions, queue, forms, choice, item_shape, item)
    }
    (:record(layout), :record(record), :record(members)) => {
      prove every name, member in members {
        every field in record.fields {
          if field.name == name {
            is_valid(forms, layout.slots[name].choice, member)
              == follows(definitions, field.shape, member)
          }
        }
      } by {
        choice_means_shape(
          definitions,
          queue,
          forms,
          layout.slots[name].choice,
          field.shape,
          member,
        )
      }

      if has_valid_members(forms, layout, members) {
        layout_means_record(definitions, queue, forms, layout, record, members)
      }
    }
    else => {}
  }
}

proof fn layout_means_record(
  definitions: Definitions,
  queue: [Queued],
  forms: Forms,
  layout: Layout,
  record: RecordShape,
  members: Map<Text, Value>,
) {
  require is_form_of(definitions, queue, :record(layout), :record(record))
  require has_valid_own_defaults(forms, layout), has_valid_members(forms, layout, members)
  claim keeps_layout(forms, layout, members)
    == (has_its_fields(record, members)
      and (every comparison in record.comparisons { keeps(comparison, record, members) })
      and every need in record.needs { meets(need, record, members) })

  prove every name, slot in layout.slots {
    if field_value(layout, members, name) is some(value) {
      takes_kind(forms, slot.choice, value.kind())
    }
  } by {
    valid_is_taken(forms, slot.choice, field_value(layout, members, name) else Value.null)
  }
}

// Each of the shape's alternatives gets a form.
spec fn is_queued(definitions: Definitions, queue: [Queued], shape: Shape) -> Bool {
  every alternative: Shape {
    if is_alternative(definitions, shape, alternative) {
      any queued in queue { identical(queued.shape, alternative) }
    }
  }
}

proof fn defaults_are_good(definitions: Definitions, queue: [Queued], forms: Forms, shape: Shape) {
  require are_forms_of(definitions, queue, forms),
    has_valid_defaults(forms),
    is_queued(definitions, queue, shape)
  claim has_good_defaults(definitions, shape)

  if shape is :named(_) { return }
  if shape is :either(shapes) {
    prove every each in shapes { has_good_defaults(definitions, each) } by {
      prove every alternative: Shape {
        if is_alternative(definitions, each, alternative) {
          is_alternative(definitions, shape, alternative)
        }
      } by {
        either_alternative(definitions, shapes, alternative)
      }

      defaults_are_good(definitions, queue, forms, each)
    }

    return
  }

  id = queue.find_where(queued => identical(queued.shape, shape)) else never
  match (forms.all[id], shape) {
    (:list(_, _), :list(item, _)) => defaults_are_good(definitions, queue, forms, item)
    (:record(layout), :record(record)) => prove every field in record.fields {
      has_good_defaults(definitions, field.shape)
        and if field.presence is :default(default) { follows(definitions, field.shape, default) }
    } by {
      choice = layout.slots[field.name].choice
      stood_for_is_queued(definitions, queue, choice.ids, field.shape)
      defaults_are_good(definitions, queue, forms, field.shape)
      if field.presence is :default(default) {
        choice_means_shape(definitions, queue, forms, choice, field.shape, default)
      }
    }
    else => {}
  }
}

proof fn stood_for_is_queued(
  definitions: Definitions,
  queue: [Queued],
  ids: [FormId],
  shape: Shape,
) {
  require stands_for(definitions, queue, ids, shape)
  claim is_queued(definitions, queue, shape)
}

spec fn Translator.has_collected(self, name: Str) -> Bool { @choices.get(name) is some(some(_)) }

proof fn all_defaults_are_good(translator: Translator, forms: Forms, choice: Choice, root: Shape) {
  spec definitions = translator.definitions

  require are_forms_of(definitions, translator.queue, forms),
    stands_for(definitions, translator.queue, choice.ids, root)
  require every name, _ in definitions { translator.has_collected(name) }

  claim if has_valid_defaults(forms) { has_only_good_defaults(definitions, root) }

  if not has_valid_defaults(forms) { return }
  defaults_are_good(definitions, translator.queue, forms, root)
  prove every name, defined in definitions { has_good_defaults(definitions, defined) } by {
    collected = translator.choices[name] else never
    stood_for_is_queued(definitions, translator.queue, collected.ids, :named(name))

    // A name has the same alternatives as its definition, so those are all queued.
    defaults_are_good(definitions, translator.queue, forms, defined)
  }
}
