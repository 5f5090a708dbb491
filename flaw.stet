// What can be wrong with a schema.

import ./path { name_text }
import ./problem { RecordError }
import ./shape { Comparison }

// Why a schema was refused.
pub type Flaw =
  // A range, a list of allowed values or a list of alternatives is empty.
  | allows_nothing
  // An end of a range is infinite or NaN. To have no limit, leave that end open.
  | limit_not_finite
  // A record has two fields with this name.
  | repeated_field
  // There's no definition with this name.
  | undefined_name(Text)
  // This definition stands for itself, with no list or record in between.
  | circular_name(Text)
  // The field's default would be rejected if it were sent. The paths start from the default.
  | bad_default(List<RecordError>)
  // Filling in the field's default would call for that same default again, inside itself.
  | endless_default
  // A comparison names a field that its record doesn't have.
  | undeclared_field(Text)
  // Apart from null, the two fields have to take only numbers, or only text.
  | incomparable(Comparison)
  // Both fields have defaults, and those break the comparison.
  | conflicting_defaults(Comparison)
  // An allowed value is NaN, or holds NaN at some depth.
  | lists_nan
  // A field is compared with itself, which either always fails or checks nothing.
  | self_comparison(Comparison)
  // A need names this field, which its record doesn't have.
  | undeclared_in_need(Text)
  // This field needs itself, which checks nothing.
  | self_need(Text)

pub Flaw is Shown {
  fn text(self) -> Text {
    match self {
      :allows_nothing => "allows no value at all"
      :limit_not_finite => "has a limit that isn't a finite number"
      :repeated_field => "is declared twice"
      :undefined_name(name) => "refers to {name}, which isn't defined"
      :circular_name(name) => "refers back to {name}, with no list or record in between"
      :endless_default => "has a default that would be filled in inside itself without end"
      :bad_default(errors) =>
        "has a default that breaks its own limits: {errors.map(error => "{error}").join("; ")}"
      :undeclared_field(name) => "compares {name}, which isn't one of its fields"
      :incomparable(rule) =>
        "compares {rule.left} and {rule.right}, which aren't both numbers or both text"
      :conflicting_defaults(rule) => "has defaults that break a rule: "
        + "{name_text(rule.left)} {rule.relation.words} {name_text(rule.right)}"
      :lists_nan => "has an allowed value that is or holds NaN, which nothing can match"
      :self_comparison(rule) => "compares {name_text(rule.left)} with itself"
      :undeclared_in_need(name) =>
        "has a need that names {name_text(name)}, which isn't one of its fields"
      :self_need(name) => "has a need that names {name_text(name)} twice"
    }
  }
}

// A flaw, and where in the schema it is, as in `root.items[].quantity`. A place starts with
// `root` or a definition's name, and `|0` means the first alternative.
pub data SchemaError { place: Text, flaw: Flaw }

pub SchemaError is Shown {
  fn text(self) -> Text { "{@place} {@flaw}" }
}
