// How forms correspond to the shapes in the translator's queue.

part of translate

// The queued shapes with these ids are exactly the shape's alternatives.
spec fn stands_for(definitions: Definitions, queue: [Queued], ids: [FormId], shape: Shape) -> Bool {
  opaque
  (every id in ids {
    id < queue.size and is_alternative(definitions, shape, queue[id].shape)
  })
    and every alternative: Shape {
      if is_alternative(definitions, shape, alternative) { is_among(queue, ids, alternative) }
    }
}

spec fn is_among(queue: [Queued], ids: [FormId], shape: Shape) -> Bool {
  any id in ids { id < queue.size and identical(queue[id].shape, shape) }
}

spec fn is_form_of(definitions: Definitions, queue: [Queued], form: Form, shape: Shape) -> Bool {
  match (form, shape) {
    (:anything, :anything) | (:null, :null) | (:bool, :bool) => true
    (:integer(range), :integer(written)) => identical(range, written)
    (:number(range), :number(written)) => identical(range, written)
    (:text(length), :text(written)) => identical(length, written)
    (:one_of(listing), :one_of(written)) => identical(listing.values, written)
    (:list(item, length), :list(item_shape, written)) =>
      identical(length, written) and stands_for(definitions, queue, item.ids, item_shape)
    (:record(layout), :record(record)) => layout.unknown_fields == record.unknown_fields
      and identical(layout.comparisons, record.comparisons)
      and identical(layout.needs, record.needs)
      and are_slots_of(definitions, queue, layout.slots, record.fields)
    else => false
  }
}

spec fn are_slots_of(
  definitions: Definitions,
  queue: [Queued],
  slots: Map<Text, Slot>,
  fields: [Field],
) -> Bool {
  (every name, _ in slots {
    any field in fields { field.name == name }
  })
    and every field in fields {
      slots.get(field.name) is some(slot)
        and identical(slot.presence, field.presence)
        and stands_for(definitions, queue, slot.choice.ids, field.shape)
    }
}

proof fn found_in(definitions: Definitions, shape: Shape, alternative: Shape, steps: Steps) {
  require leads_to(definitions, shape, alternative, steps.count)
  claim is_alternative(definitions, shape, alternative)
}

proof fn either_alternative(definitions: Definitions, shapes: List<Shape>, alternative: Shape) {
  claim is_alternative(definitions, :either(shapes), alternative)
    == any each in shapes { is_alternative(definitions, each, alternative) }

  prove every steps: Steps {
    every each in shapes {
      if leads_to(definitions, each, alternative, steps.count - 1) {
        is_alternative(definitions, each, alternative)
      }
    }
  } by {
    found_in(definitions, each, alternative, Steps { count: steps.count - 1 })
  }

  prove every each in shapes {
    every steps: Steps {
      if leads_to(definitions, each, alternative, steps.count) {
        is_alternative(definitions, :either(shapes), alternative)
      }
    }
  } by {
    found_in(definitions, :either(shapes), alternative, Steps { count: steps.count + 1 })
  }
}

// Queueing more shapes doesn't change what an id stands for.
proof fn still_stands_for(
  definitions: Definitions,
  queue: [Queued],
  longer: [Queued],
  ids: [FormId],
  shape: Shape,
) {
  about stands_for(definitions, queue, ids, shape), queue.is_prefix_of(longer)
  claim if queue.is_prefix_of(longer) and stands_for(definitions, queue, ids, shape) {
    stands_for(definitions, longer, ids, shape)
  }
}

proof fn stands_for_name(
  definitions: Definitions,
  queue: [Queued],
  ids: [FormId],
  name: Text,
  defined: Shape,
) {
  require identical(definitions.get(name), some(defined)),
    stands_for(definitions, queue, ids, defined)
  claim stands_for(definitions, queue, ids, :named(name))
}

// The queued shapes with these ids are exactly the alternatives of all of these shapes together.
spec fn stand_for_all(
  definitions: Definitions,
  queue: [Queued],
  ids: Set<FormId>,
  shapes: [Shape],
) -> Bool {
  opaque
  (every id in ids {
    id < queue.size and any shape in shapes { is_alternative(definitions, shape, queue[id].shape) }
  })
    and every shape in shapes {
      every alternative: Shape {
        if is_alternative(definitions, shape, alternative) {
          any id in ids { identical(queue[id].shape, alternative) }
        }
      }
    }
}

proof fn stands_for_either(
  definitions: Definitions,
  queue: [Queued],
  ids: Set<FormId>,
  shapes: List<Shape>,
) {
  require stand_for_all(definitions, queue, ids, shapes)
  claim stands_for(definitions, queue, ids.keys(), :either(shapes))

  prove every alternative: Shape {
    is_alternative(definitions, :either(shapes), alternative)
      == any each in shapes { is_alternative(definitions, each, alternative) }
  } by {
    either_alternative(definitions, shapes, alternative)
  }
}
