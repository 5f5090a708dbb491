// How forms correspond to the shapes in the translator's queue.

part of translate

// The queued shapes with these ids are exactly the shape's alternatives.
spec fn stands_for(definitions: Definitions, queue: [Queued], ids: [FormId], shape: Shape) -> Bool {
  opaque
  (every id in ids {
    id < queue.size and is_alternative(definitions, shape, queue[id].shape)
  })
    and every alternative: Shape {
      if is_alternative(definitions, shape, alternative) { is_among(queue, ids, alternative) }
    }
}

spec fn is_among(queue: [Queued], ids: [FormId], shape: Shape) -> Bool {
  any id in ids { id < queue.size and identical(queue[id].shape, shape) }
}

spec fn is_form_of(definitions: Definitions, queue: [Queued], form: Form, shape: Shape) -> Bool {
  match (form, shape) {
    (:anything, :anything) | (:null, :null) | (:bool, :bool) => true
    (:integer(range), :integer(written)) => identical(range, written)
    (:number(range), :number(written)) => identical(range, written)
    (:text(length), :text(written)) => identical(length, written)
    (:one_of(allowed), :one_of(written)) => identical(allowed, written)
    (:list(item, length), :list(item_shape, written)) =>
      identical(length, written) and stands_for(definitions, queue, item.ids, item_shape)
    (:record(layout), :record(record)) => layout.unknown_fields == record.unknown_fields
      and identical(layout.comparisons, record.comparisons)
      and are_slots_of(definitions, queue, layout.slots, record.fields)
    else => false
  }
}

spec fn are_slots_of(
  definitions: Definitions,
  queue: [Queued],
  slots: Map<Text, Slot>,
  fields: [Field],
) -> Bool {
  (every name, _ in slots {
    any field in fields { field.name == name }
  })
    and every field in fields {
      slots.get(field.name) is some(slot)
        and identical(slot.presence, field.presence)
        and stands_for(definitions, queue, slot.choice.ids, field.shape)
    }
}

proof fn plain_alternative(definitions: Definitions, shape: Shape, alternative: Shape) {
  require shape is not :either(_) | :named(_)
  claim is_alternative(definitions, shape, alternative) == identical(shape, alternative)

  prove leads_to(definitions, shape, shape, Steps { count: 0 }.count)

  found_in(definitions, shape, shape, Steps { count: 0 })
}

proof fn found_in(definitions: Definitions, shape: Shape, alternative: Shape, steps: Steps) {
  require leads_to(definitions, shape, alternative, steps.count)
  claim is_alternative(definitions, shape, alternative)
}

proof fn named_alternative(
  definitions: Definitions,
  name: Text,
  defined: Shape,
  alternative: Shape,
) {
  require identical(definitions.get(name), some(defined))
  claim is_alternative(definitions, :named(name), alternative)
    == is_alternative(definitions, defined, alternative)

  prove every steps: Steps {
    if leads_to(definitions, :named(name), alternative, steps.count) {
      is_alternative(definitions, defined, alternative)
    }
  } by {
    found_in(definitions, defined, alternative, Steps { count: steps.count - 1 })
  }

  prove every steps: Steps {
    if leads_to(definitions, defined, alternative, steps.count) {
      is_alternative(definitions, :named(name), alternative)
    }
  } by {
    found_in(definitions, :named(name), alternative, Steps { count: steps.count + 1 })
  }
}

proof fn either_alternative(definitions: Definitions, shapes: List<Shape>, alternative: Shape) {
  claim is_alternative(definitions, :either(shapes), alternative)
    == any each in shapes { is_alternative(definitions, each, alternative) }

  prove every steps: Steps {
    every each in shapes {
      if leads_to(definitions, each, alternative, steps.count - 1) {
        is_alternative(definitions, each, alternative)
      }
    }
  } by {
    found_in(definitions, each, alternative, Steps { count: steps.count - 1 })
  }

  prove every each in shapes {
    every steps: Steps {
      if leads_to(definitions, each, alternative, steps.count) {
        is_alternative(definitions, :either(shapes), alternative)
      }
    }
  } by {
    found_in(definitions, :either(shapes), alternative, Steps { count: steps.count + 1 })
  }
}

// Queueing more shapes doesn't change what an id stands for.
proof fn still_stands_for(
  definitions: Definitions,
  queue: [Queued],
  longer: [Queued],
  ids: [FormId],
  shape: Shape,
) {
  about stands_for(definitions, queue, ids, shape), queue.is_prefix_of(longer)
  claim if queue.is_prefix_of(longer) and stands_for(definitions, queue, ids, shape) {
    stands_for(definitions, longer, ids, shape)
  }
}

proof fn stands_for_itself(definitions: Definitions, queue: [Queued], id: FormId) {
  require id < queue.size
  claim stands_for(definitions, queue, [id], queue[id].shape)

  prove every alternative: Shape {
    is_alternative(definitions, queue[id].shape, alternative)
      == identical(queue[id].shape, alternative)
  } by {
    plain_alternative(definitions, queue[id].shape, alternative)
  }

  plain_alternative(definitions, queue[id].shape, queue[id].shape)
}

proof fn stands_for_name(
  definitions: Definitions,
  queue: [Queued],
  ids: [FormId],
  name: Text,
  defined: Shape,
) {
  require identical(definitions.get(name), some(defined)),
    stands_for(definitions, queue, ids, defined)
  claim stands_for(definitions, queue, ids, :named(name))

  prove every alternative: Shape {
    is_alternative(definitions, :named(name), alternative)
      == is_alternative(definitions, defined, alternative)
  } by {
    named_alternative(definitions, name, defined, alternative)
  }
}

// The queued shapes with these ids are exactly the alternatives of all of these shapes together.
spec fn stand_for_all(
  definitions: Definitions,
  queue: [Queued],
  ids: Set<FormId>,
  shapes: [Shape],
) -> Bool {
  opaque
  (every id in ids {
    id < queue.size and any shape in shapes { is_alternative(definitions, shape, queue[id].shape) }
  })
    and every shape in shapes {
      every alternative: Shape {
        if is_alternative(definitions, shape, alternative) {
          any id in ids { identical(queue[id].shape, alternative) }
        }
      }
    }
}

proof fn stand_for_one_more(
  definitions: Definitions,
  queue: [Queued],
  longer: [Queued],
  ids: Set<FormId>,
  added: [FormId],
  all: Set<FormId>,
  shapes: [Shape],
) {
  require not shapes.is_empty(), queue.is_prefix_of(longer)
  require stand_for_all(definitions, queue, ids, shapes[..shapes.size - 1])
  require stands_for(definitions, longer, added, shapes[shapes.size - 1])
  require every id in all { ids.has(id) or added.has(id) }
  require every id in ids { all.has(id) }
  require every id in added { all.has(id) }
  claim stand_for_all(definitions, longer, all, shapes)
}

proof fn stands_for_either(
  definitions: Definitions,
  queue: [Queued],
  ids: Set<FormId>,
  shapes: List<Shape>,
) {
  require stand_for_all(definitions, queue, ids, shapes)
  claim stands_for(definitions, queue, ids.keys(), :either(shapes))

  prove every alternative: Shape {
    is_alternative(definitions, :either(shapes), alternative)
      == any each in shapes { is_alternative(definitions, each, alternative) }
  } by {
    either_alternative(definitions, shapes, alternative)
  }
}
