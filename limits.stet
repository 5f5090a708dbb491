// Tests a value against the limits of one form, without descending into the value's parts.

import ./changes { Changes, are_changes, are_changes_in }
import ./comparisons { comparison_error }
import ./error_rules { is_true_of_name, is_true_of_value }
import ./form { Form, Forms, Layout }
import ./form_rules { defaults_agree, is_linked_form }
import ./needs { need_error }
import ./problem { Problem, RecordError, field_error }
import ./repair { RepairSort }
import ./repair_rules { holds_as_read, is_met_as_read, keeps_layout_as_read, keeps_limits_as_read }
import ./rules { has_right_names }
import ./shape { Range }
import ./value { Value, compare }

// The error is about the value as a whole, or about one of its own fields.
pub spec fn is_own_error(error: RecordError, value: Value) -> Bool {
  if error.path.is_empty() { return error.problem is not :missing | :required_with(_) }
  value is :record(members) and is_about_a_field(error, members)
}

spec fn is_about_a_field(error: RecordError, members: Map<Text, Value>) -> Bool {
  error.path is [:field(name)]
    and (error.problem is :required_with(_) or members.has(name) == (error.problem is not :missing))
}

// The error is true of the value as a whole, or of one of its own fields.
pub spec fn is_true_by_itself(
  error: RecordError,
  forms: Forms,
  allowed: [RepairSort],
  form: Form,
  value: Value,
) -> Bool {
  opaque
  match (error.path, form, value) {
    ([], _, _) => is_true_of_value(error.problem, form, value)
    ([:field(name)], :record(layout), :record(members)) =>
      is_true_of_name(error.problem, forms, allowed, layout, members, name)
    else => false
  }
}

// A count of errors, of which only the first `limit` are kept.
pub type Tally {
  pub readonly limit: Int,
  pub readonly first: List<RecordError> = [],
  pub readonly total: Int = 0,
}
  claim @first.size == min(@total, @limit)

fn Tally.add(edit self, take error: RecordError) {
  claim @total == old @total + 1 and @limit == old @limit

  if @first.size < @limit { @first.push(error) }
  @total += 1
}

// Finds the errors in a value whose kind the form takes. Their paths start from that value.
pub fn own_errors(
  forms: Forms,
  form: Form,
  value: Value,
  changes: Changes,
  limit: Int,
  allowed: ProofOnly<List<RepairSort>>,
) -> Tally {
  proved require is_linked_form(forms, form)
    and if form is :record(layout) { defaults_agree(forms, layout) }
  proved require limit >= 0 and are_changes_in(changes, forms, allowed, form, value)
  claim result.limit == limit
  claim keeps_limits_as_read(forms, allowed, form, value)
    == (form.takes(value.kind()) and result.total == 0)
  claim every error in result.first { is_own_error(error, value) }
  claim if form.takes(value.kind()) {
    every error in result.first { is_true_by_itself(error, forms, allowed, form, value) }
  }

  if form is :record(layout) and value is :record(members) {
    return field_errors(forms, layout, members, changes, limit, allowed)
  }

  var errors = Tally { limit }
  if broken_limit(form, value) is some(problem) { errors.add(RecordError { path: [], problem }) }
  errors
}

fn field_errors(
  forms: Forms,
  layout: Layout,
  members: Map<Text, Value>,
  changes: Changes,
  limit: Int,
  allowed: ProofOnly<List<RepairSort>>,
) -> Tally {
  proved require is_linked_form(forms, :record(layout)) and defaults_agree(forms, layout)
  proved require limit >= 0 and are_changes(changes, forms, allowed, layout, members)
  claim result.limit == limit
  claim (result.total == 0) == keeps_layout_as_read(forms, allowed, layout, members)
  claim every error in result.first { is_about_a_field(error, members) }
  claim every error in result.first {
    is_true_by_itself(error, forms, allowed, :record(layout), :record(members))
  }

  var errors = Tally { limit }
  for name, slot in layout.slots {
    if slot.presence is :required and not members.has(name) {
      errors.add(field_error(name, :missing))
    }
  }

  if layout.unknown_fields == :reject {
    for name, _ in members {
      if not layout.slots.has(name) { errors.add(field_error(name, :unknown_field)) }
    }
  }

  for comparison in layout.comparisons {
    if comparison_error(forms, comparison, layout, members, changes, allowed) is some(error) {
      errors.add(error)
    }
  }

  prove (errors.total == 0)
    == (has_right_names(layout, members) and every comparison in layout.comparisons {
      holds_as_read(forms, allowed, comparison, layout, members)
    })

  spec total_before_needs = errors.total
  for at, need in layout.needs {
    invariant errors.limit == limit and errors.total >= total_before_needs
    invariant if total_before_needs == 0 {
      (errors.total == 0) == every earlier in layout.needs[..at] {
        is_met_as_read(forms, allowed, earlier, layout, members)
      }
    }

    invariant every error in errors.first { is_about_a_field(error, members) }
    invariant every error in errors.first {
      is_true_by_itself(error, forms, allowed, :record(layout), :record(members))
    }

    if need_error(need, layout, members, changes, proof_only(forms), allowed) is some(error) {
      errors.add(error)
    }
  }

  errors
}

fn broken_limit(form: Form, value: Value) -> Problem? {
  match (form, value) {
    (:integer(range), :int(number)) => integer_problem(range, number)
    (:integer(_), _) => :not_an_integer
    (:number(range), _) => number_problem(range, value)
    (:text(range), :text(text)) => length_problem(range, text.char_count())
    (:one_of(listing), _) if not listing.has(value) => :not_listed(listing.values)
    (:list(_, range), :list(items)) => length_problem(range, items.size)
    else => none
  }
}

fn integer_problem(range: Range<Int>, number: Int) -> Problem? {
  if range.min is some(min) and number < min { return :too_small(:int(min)) }
  if range.max is some(max) and number > max { return :too_large(:int(max)) }

  none
}

fn number_problem(range: Range<F64>, number: Value) -> Problem? {
  if number is :float(float) and not float.is_finite() { return :not_finite }
  if range.min is some(min) and compare(number, :float(min)) == :less {
    return :too_small(:float(min))
  }

  if range.max is some(max) and compare(number, :float(max)) == :greater {
    return :too_large(:float(max))
  }

  none
}

fn length_problem(range: Range<Size>, length: Int) -> Problem? {
  if range.min is some(min) and length < min { return :too_short(min) }
  if range.max is some(max) and length > max { return :too_long(max) }

  none
}
