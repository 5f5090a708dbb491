// Turns shapes into forms, and refuses those that make no sense.

part proofs/translate, proofs/meaning

import ./annotate { annotate }
import ./flaw { Flaw, SchemaError }
import ./form { Choice, Form, FormId, Forms, Layout, Slot }
import ./form_rules { are_alike, are_ids, has_linked_needs, is_linked, is_linked_choice }
import ./listing { Listing }
import ./needs { need_flaw }
import ./rules {
  field_value, has_valid_defaults, has_valid_members, has_valid_own_defaults, is_valid, is_valid_as,
  keeps_layout, takes_kind, valid_is_taken,
}
import ./shape { Field, Range, RecordShape, Shape }
import ./shape_rules {
  Definitions, Steps, candidates, flattened, follows, follows_alternative, has_good_defaults,
  has_only_good_defaults, has_its_fields, is_alternative, keeps, leads_to, meets,
}
import ./value { Value }

// Returns all of the forms, and the root's alternatives. Definitions that nothing uses are checked
// too.
pub fn translate(root: Shape, definitions: Map<Text, Shape>) -> (Forms, Choice) {
  claim if succeeds { is_linked(result.0) and is_linked_choice(result.0, result.1) }
  claim if succeeds {
    result.0.spellings.describe(result.0.all) and result.1.field is none
  }

  claim if succeeds and has_valid_defaults(result.0) { has_only_good_defaults(definitions, root) }
  claim if succeeds and has_valid_defaults(result.0) {
    every value: Value {
      is_valid(result.0, result.1, value) == follows(definitions, root, value)
    }
  }

  var translator = Translator { definitions }
  var choice = translator.choice(root, "root")
  for name, _ in definitions { _ = translator.named_choice(name, name) }

  // Translating one shape may add more to the end of the queue.
  var forms = Forms {}
  while forms.all.size < translator.queue.size {
    invariant every form in forms.all { is_fresh_form(form, translator.queue.size) }

    // This is the heart of the proof: each form so far corresponds to its queued shape.
    invariant every id, form in forms.all {
      is_form_of(definitions, translator.queue, form, translator.queue[id].shape)
    }

    next = translator.queue[forms.all.size]
    forms.all.push(translator.form(next.shape, next.place))
  }

  spec bare = forms
  annotate(edit forms, edit choice)
  proof annotations_change_nothing(definitions, translator.queue, bare, forms)
  proof all_defaults_are_good(translator, forms, choice, root)
  prove every value: Value {
    if has_valid_defaults(forms) {
      is_valid(forms, choice, value) == follows(definitions, root, value)
    }
  } by {
    choice_means_shape(definitions, translator.queue, forms, choice, root, value)
  }

  (forms, choice)
}

type Translator {
  definitions: read Map<Text, Shape>,

  // A shape's position here is its form's id. It has that id before it's translated, so it can
  // contain itself.
  queue: List<Queued> = [],

  // Each name's alternatives, or none while they're being collected.
  choices: Map<Text, Choice?> = Map(),
}
  claim every name, known in @choices {
    if known is some(choice) {
      is_fresh(choice, @queue.size) and stands_for(@definitions, @queue, choice.ids, :named(name))
    }
  }

type Queued { shape: Shape, place: Text }
  claim @shape is not :either(_) | :named(_)

spec fn Translator.extends(self, earlier: Translator) -> Bool {
  identical(@definitions, earlier.definitions)
    and earlier.queue.is_prefix_of(@queue)
    and every name, _ in earlier.choices {
      if earlier.has_collected(name) { @has_collected(name) }
    }
}

spec fn is_fresh(choice: Choice, count: Int) -> Bool { is_fresh_for(choice, none, count) }

spec fn is_fresh_for(choice: Choice, field: Text?, count: Int) -> Bool {
  are_ids(choice.ids, count)
    and choice.selectors.is_empty()
    and choice.pools.is_empty()
    and choice.field == field
}

spec fn is_fresh_form(form: Form, count: Int) -> Bool {
  match form {
    :list(item, _) => is_fresh(item, count)
    :record(layout) => has_linked_needs(layout)
      and every name, slot in layout.slots { is_fresh_for(slot.choice, name, count) }
    else => true
  }
}

// Collects a shape's alternatives, and queues those that are new.
fn Translator.choice(edit self, shape: Shape, place: Str) -> Choice {
  claim @extends(old self)
  claim if succeeds { is_fresh(result, @queue.size) }
  claim if succeeds { stands_for(@definitions, @queue, result.ids, shape) }

  if own_flaw(shape) is some(flaw) { fail SchemaError { place, flaw } }

  match shape {
    :named(name) => @named_choice(name, place)
    :either(shapes) => {
      var ids = Set<FormId>()
      for index, alternative in shapes {
        invariant index == 0 or not ids.is_empty()

        // The ids so far are those of the alternatives so far.
        invariant stand_for_all(@definitions, @queue, ids, shapes[..index])

        ids.extend(@choice(alternative, "{place}|{index}").ids)
      }

      proof stands_for_either(@definitions, @queue, ids, shapes)
      Choice { ids: ids.keys() }
    }
    else => {
      @queue.push(Queued { shape, place })
      Choice { ids: [@queue.size - 1] }
    }
  }
}

fn Translator.named_choice(edit self, name: Str, place: Str) -> Choice {
  claim @extends(old self)
  claim if succeeds { is_fresh(result, @queue.size) }
  claim if succeeds {
    stands_for(@definitions, @queue, result.ids, :named(name)) and @has_collected(name)
  }

  if @choices.get(name) is some(known) {
    return known else fail SchemaError { place, flaw: :circular_name(name) }
  }

  shape = @definitions.get(name) else fail SchemaError { place, flaw: :undefined_name(name) }
  @choices[name] = none
  choice = @choice(shape, name)
  proof stands_for_name(@definitions, @queue, choice.ids, name, @definitions[name])
  @choices[name] = choice
  choice
}

fn Translator.form(edit self, shape: Shape, place: Str) -> Form {
  proved require shape is not :either(_) | :named(_)
  claim @extends(old self)
  claim if succeeds { is_fresh_form(result, @queue.size) }
  claim if succeeds { is_form_of(@definitions, @queue, result, shape) }

  match shape {
    :anything => :anything
    :null => :null
    :bool => :bool
    :integer(range) => :integer(range)
    :number(range) => :number(range)
    :text(length) => :text(length)
    :one_of(allowed) => :one_of(Listing.of(allowed))
    :list(item, length) => :list(@choice(item, "{place}[]"), length)
    :record(record) => :record(@layout(record, place))
    :either(_) | :named(_) => never
  }
}

fn Translator.layout(edit self, record: RecordShape, place: Str) -> Layout {
  claim @extends(old self)
  claim if succeeds { is_fresh_form(:record(result), @queue.size) }
  claim if succeeds {
    is_form_of(@definitions, @queue, :record(result), :record(record))
  }

  var layout = Layout {
    slots: Map(),
    unknown_fields: record.unknown_fields,
    comparisons: record.comparisons,
    needs: record.needs,
    place,
  }

  for at, field in record.fields {
    invariant are_slots_of(@definitions, @queue, layout.slots, record.fields[..at])

    field_place = layout.place_of(field.name)
    if layout.slots.has(field.name) {
      fail SchemaError { place: field_place, flaw: :repeated_field }
    }

    choice = @choice(field.shape, field_place)
    layout.slots[field.name] = Slot {
      choice: Choice { ..choice, field: field.name },
      presence: field.presence,
    }
  }

  for need in layout.needs {
    if need_flaw(need, layout) is some(flaw) { fail SchemaError { place, flaw } }
  }

  layout
}

fn own_flaw(shape: Shape) -> Flaw? {
  match shape {
    :integer(Range { min: some(min), max: some(max) }) if min > max => :allows_nothing
    :number(range)
      if [range.min, range.max].any(end => end is some(limit) and not limit.is_finite()) =>
        :limit_not_finite
    :number(Range { min: some(min), max: some(max) }) if min > max => :allows_nothing
    :text(length) | :list(_, length)
      if length is Range { min: some(min), max: some(max) } and min > max => :allows_nothing
    :one_of([]) | :either([]) => :allows_nothing
    :one_of(allowed) if allowed.any(value => value.has_nan()) => :lists_nan
    else => none
  }
}
