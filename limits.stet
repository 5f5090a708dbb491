// Tests a value against the limits of one form.

import ./form { Form }
import ./problem { Problem }
import ./shape { Range }
import ./value { Value, compare, is_same }

// Returns the limit that the value breaks, given that the form takes its kind.
pub fn broken_limit(form: Form, value: Value) -> Problem? {
  match (form, value) {
    (:integer(range), :int(number)) => integer_problem(range, number)
    (:integer(_), _) => :not_an_integer
    (:number(range), _) => number_problem(range, value)
    (:text(range), :text(text)) => length_problem(range, text.char_count())
    (:one_of(allowed), _) if not allowed.any(each => is_same(each, value)) => :not_listed(allowed)
    else => none
  }
}

fn integer_problem(range: Range<Int>, number: Int) -> Problem? {
  if range.min is some(min) and number < min { return :too_small(:int(min)) }
  if range.max is some(max) and number > max { return :too_large(:int(max)) }

  none
}

fn number_problem(range: Range<F64>, number: Value) -> Problem? {
  if number is :float(float) and not float.is_finite() { return :not_finite }
  if range.min is some(min) and compare(number, :float(min)) == :less {
    return :too_small(:float(min))
  }

  if range.max is some(max) and compare(number, :float(max)) == :greater {
    return :too_large(:float(max))
  }

  none
}

fn length_problem(range: Range<Size>, length: Int) -> Problem? {
  if range.min is some(min) and length < min { return :too_short(min) }
  if range.max is some(max) and length > max { return :too_long(max) }

  none
}
