// What it means for an error to be true of the place that it points to.

import ./form { Choice, Form, FormId, Forms, Layout }
import ./path { Step, part_at }
import ./problem { Problem, RecordError }
import ./repair { RepairSort }
import ./repair_rules { as_read, field_as_read, holds_as_read, member_as_read }
import ./rules { is_in_relation, is_valid, takes_kind }
import ./shape { Comparison, Range, Relation }
import ./value { Kind, Value }
import ./value_rules { are_same, has_same, order_between }

// The schema has a rule for the error's place, and the record breaks it in the way that's said.
// Each value counts as what it's read as, which with no repairs allowed is what was sent.
pub spec fn is_true(
  error: RecordError,
  forms: Forms,
  allowed: [RepairSort],
  root: Choice,
  whole: Value,
) -> Bool {
  opaque
  if is_about_a_name(error.problem) {
    some(:field(name)) = error.path.last() else return false
    parent = error.path[..error.path.size - 1]
    return part_at(whole, parent) is some(:record(members)) and any id, form in forms.all {
      is_form_at(forms, root, parent, id)
        and form is :record(layout)
        and is_true_of_name(error.problem, forms, allowed, layout, members, name)
    }
  }

  part_at(whole, error.path) is some(sent) and any choice: Choice {
    is_choice_at(forms, root, error.path, choice)
      and is_true_at(error, forms, root, choice, as_read(forms, allowed, choice, sent))
  }
}

spec fn is_true_at(
  error: RecordError,
  forms: Forms,
  root: Choice,
  choice: Choice,
  value: Value,
) -> Bool {
  not is_valid(forms, choice, value) and match error.problem {
    :wrong_kind(expected, found) => found == value.kind()
      and not expected.has(found)
      and every kind: Kind { expected.has(kind) == takes_kind(forms, choice, kind) }
    :not_listed(allowed) => has_all_listed(allowed, forms, choice) and every each in allowed {
      not are_same(each, value) and is_listed_at(forms, root, error.path, each)
    }
    else => any id in choice.ids {
      forms.all.get(id) is some(form) and is_true_of_value(error.problem, form, value)
    }
  }
}

pub spec fn is_about_a_name(problem: Problem) -> Bool {
  problem is :missing | :unknown_field | :comparison(_, _) | :required_with(_)
}

pub spec fn is_true_of_value(problem: Problem, form: Form, value: Value) -> Bool {
  match (problem, form, value) {
    (:not_an_integer, :integer(_), :float(_)) => true
    (:not_finite, :number(_), :float(number)) => not number.is_finite()
    (:too_small(:int(min)), :integer(range), :int(number)) => range.min == min and number < min
    (:too_large(:int(max)), :integer(range), :int(number)) => range.max == max and number > max
    (:too_small(:float(min)), :number(range), _) =>
      identical(range.min, some(min)) and order_between(value, :float(min)) == :less
    (:too_large(:float(max)), :number(range), _) =>
      identical(range.max, some(max)) and order_between(value, :float(max)) == :greater
    (:not_listed(allowed), :one_of(listing), _) => identical(allowed, listing.values)
      and every each in allowed { not are_same(each, value) }
    (_, :text(range), :text(text)) => is_true_of_length(problem, range, text.char_count())
    (_, :list(_, range), :list(items)) => is_true_of_length(problem, range, items.size)
    else => false
  }
}

spec fn is_true_of_length(problem: Problem, range: Range<Size>, length: Int) -> Bool {
  match problem {
    :too_short(min) => range.min == min and length < min
    :too_long(max) => range.max == max and length > max
    else => false
  }
}

pub spec fn is_true_of_name(
  problem: Problem,
  forms: Forms,
  allowed: [RepairSort],
  layout: Layout,
  members: Map<Text, Value>,
  name: Str,
) -> Bool {
  match problem {
    :missing =>
      not members.has(name) and layout.slots.get(name) is some(slot) and slot.presence is :required
    :unknown_field =>
      members.has(name) and not layout.slots.has(name) and layout.unknown_fields == :reject
    :comparison(relation, other) => member_as_read(forms, allowed, layout, members, name)
        is some(member)
      and field_as_read(forms, allowed, layout, members, other) is some(other_value)
      and order_between(member, other_value) is some(order)
      and not is_in_relation(relation, order)
      and any rule in layout.comparisons {
        says(rule, name, relation, other)
          and not holds_as_read(forms, allowed, rule, layout, members)
      }
    :required_with(other) => member_as_read(forms, allowed, layout, members, name) is none
      and layout.slots.get(name) is some(slot)
      and slot.presence is :optional
      and field_as_read(forms, allowed, layout, members, other) is not none
      and any need in layout.needs { need.field == other and need.needs == name }
    else => false
  }
}

// The rule says that `name` has to be in this relation to `other`, from one side or the other.
spec fn says(rule: Comparison, name: Str, relation: Relation, other: Str) -> Bool {
  (rule.left == name and rule.right == other and rule.relation == relation)
    or (rule.right == name
      and rule.left == other
      and is_in_relation(relation, :less) == is_in_relation(rule.relation, :greater)
      and is_in_relation(relation, :same) == is_in_relation(rule.relation, :same)
      and is_in_relation(relation, :greater) == is_in_relation(rule.relation, :less))
}

// The form is one of those that the schema has for this place, under any of its alternatives.
pub spec fn is_form_at(forms: Forms, root: Choice, path: [Step], id: FormId) -> Bool {
  last = path.last() else return root.ids.has(id)
  any parent, form in forms.all {
    is_form_at(forms, root, path[..path.size - 1], parent)
      and inner_choice(form, last) is some(choice)
      and choice.ids.has(id)
  }
}

pub spec fn is_choice_at(forms: Forms, root: Choice, path: [Step], choice: Choice) -> Bool {
  opaque
  last = path.last() else return identical(choice, root)
  any parent, form in forms.all {
    is_form_at(forms, root, path[..path.size - 1], parent)
      and identical(inner_choice(form, last), some(choice))
  }
}

pub spec fn inner_choice(form: Form, step: Step) -> Choice? {
  match (form, step) {
    (:list(item, _), :index(_)) => item
    (:record(layout), :field(name)) => (try layout.slots.get(name)).choice
    else => none
  }
}

pub spec fn is_listed_at(forms: Forms, root: Choice, path: [Step], value: Value) -> Bool {
  any id, form in forms.all {
    is_form_at(forms, root, path, id) and form_lists_exactly(form, value)
  }
}

// No value that one of these alternatives lists is left out of `given`.
pub spec fn has_all_listed(given: [Value], forms: Forms, choice: Choice) -> Bool {
  every id in choice.ids {
    if forms.all.get(id) is some(:one_of(listing)) {
      every each in listing.values { has_same(given, each) }
    }
  }
}

// The form lists this very value, so 1 doesn't do for 1.0.
pub spec fn form_lists_exactly(form: Form, value: Value) -> Bool {
  form is :one_of(listing) and any each in listing.values { identical(each, value) }
}
