// Turns shapes into forms, and refuses those that make no sense.

import ./flaw { Flaw, SchemaError }
import ./form { Choice, Form, Forms, Layout, Slot }
import ./shape { Range, RecordShape, Shape }

// Returns all of the forms, and the root's alternatives.
pub fn translate(root: Shape) -> (Forms, Choice) {
  var translator = Translator {}
  choice = translator.add(root, "root")
  (translator.forms, choice)
}

type Translator { forms: Forms = Forms {} }

fn Translator.add(edit self, shape: Shape, place: Str) -> Choice {
  if own_flaw(shape) is some(flaw) { fail SchemaError { place, flaw } }

  form: Form = match shape {
    :anything => :anything
    :null => :null
    :bool => :bool
    :integer(range) => :integer(range)
    :number(range) => :number(range)
    :text(length) => :text(length)
    :one_of(allowed) => :one_of(allowed)
    :list(item, length) => :list(@add(item, "{place}[]"), length)
    :record(record) => :record(@layout(record, place))
    :either(shapes) => return @alternatives(shapes, place)
  }

  @forms.all.push(form)
  [@forms.all.size - 1]
}

fn Translator.alternatives(edit self, shapes: [Shape], place: Str) -> Choice {
  var choice = Choice()
  for index, shape in shapes { choice.append(@add(shape, "{place}|{index}")) }
  choice
}

fn Translator.layout(edit self, record: RecordShape, place: Str) -> Layout {
  var slots = Map<Text, Slot>()
  for field in record.fields {
    field_place = "{place}.{field.name}"
    if slots.has(field.name) {
      fail SchemaError { place: field_place, flaw: :repeated_field }
    }

    slots[field.name] = Slot { choice: @add(field.shape, field_place), presence: field.presence }
  }

  Layout { slots, unknown_fields: record.unknown_fields }
}

fn own_flaw(shape: Shape) -> Flaw? {
  match shape {
    :integer(Range { min: some(min), max: some(max) }) if min > max => :allows_nothing
    :number(range)
      if [range.min, range.max].any(end => end is some(limit) and not limit.is_finite()) =>
        :limit_not_finite
    :number(Range { min: some(min), max: some(max) }) if min > max => :allows_nothing
    :text(length) | :list(_, length)
      if length is Range { min: some(min), max: some(max) } and min > max => :allows_nothing
    :one_of([]) | :either([]) => :allows_nothing
    else => none
  }
}
