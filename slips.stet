// What a sender meant by a value that's written the wrong way.

import ./form { Choice, FormId, Forms }
import ./form_rules { are_ids }
import ./repair_rules { is_a_match, values_in_form, only_match }
import ./value { Value }

// `trim` would also remove form feeds.
const padding = ascii_set(" \t\r\n")

// The sent text is the listed one, apart from ASCII case and the padding around it.
pub spec fn matches(sent: Value, listed: Value) -> Bool {
  (sent, listed) is (:text(a), :text(b)) and a.trim_chars(padding).equals_no_case_ascii(b)
}

// Returns none unless just one text matches, however many of the alternatives list it.
pub fn as_listed(forms: Forms, ids: [FormId], value: Value) -> Value? {
  proved require are_ids(ids, forms.all.size)
  claim identical(result, only_match(forms, ids, value))

  :text(text) = value else return none
  sent = text.trim_chars(padding)
  var found: Str? = none
  for at, id in ids {
    invariant if found is some(first) { is_a_match(forms, ids, value, :text(first)) }

    :one_of(listing) = forms.form(id) else continue
    if not listing.has_kind(:text) { continue }
    for index, each in listing.values {
      invariant every earlier in ids[..at] {
        are_all_found(values_in_form(forms, earlier), value, found)
      }

      invariant are_all_found(listing.values[..index], value, found)

      :text(listed) = each else continue
      if not sent.equals_no_case_ascii(listed) { continue }
      if found is some(earlier) and earlier != listed { return none }
      found = listed
    }
  }

  :text(try found)
}

// No text among these matches the sent one, except the one that's been found.
spec fn are_all_found(listed: [Value], sent: Value, found: Str?) -> Bool {
  every each in listed {
    if matches(sent, each) { each is :text(text) and found == text }
  }
}

// Says whether a field's text could as well be another that's listed for a field of the same name.
pub fn is_ambiguous(forms: Forms, choice: Choice, listed: Value) -> Bool {
  listed is :text(text) and choice.field is some(name) and forms.spellings.has_rival(name, text)
}

// From 2^53 on, a float may be another integer that was rounded.
const exact_below = 9_007_199_254_740_992.0

pub fn as_number(value: Value) -> Value? {
  claim never panics
  claim if result is some(number) {
    value is :text(_) | :float(_) and number is :int(_) | :float(_)
  }

  match value {
    :float(float) if float.abs() < exact_below and float == float.floor() =>
      :int(try float.to_int())
    :text(text) => decimal_value(text.trim_chars(padding))
    else => none
  }
}

// A float can tell apart any two decimals of this many digits.
const max_digits = 15

// Reads an optional minus, digits with no needless leading zero, and perhaps a point and more
// digits.
fn decimal_value(text: Str) -> Value? {
  (whole, after_point) = text.cut('.')
  digits = whole.trim_prefix("-")
  fraction = after_point else "0"
  if not are_digits(digits) or not are_digits(fraction) { return none }
  if digits.size > 1 and digits[0] == '0' { return none }

  if fraction.bytes.all(digit => digit == '0') { return :int(try whole.to_int()) }
  if digits.size + fraction.size > max_digits { return none }

  :float(try text.to_float())
}

fn are_digits(text: Str) -> Bool {
  not text.is_empty() and text.bytes.all(byte => byte.is_digit())
}

pub fn as_truth(value: Value) -> Value? {
  :text(text) = value else return none
  sent = text.trim_chars(padding)
  if sent.equals_no_case_ascii("true") { return :bool(true) }
  if sent.equals_no_case_ascii("false") { return :bool(false) }

  none
}

pub fn is_blank(value: Value) -> Bool {
  value is :null or (value is :text(text) and text.trim_chars(padding).is_empty())
}
