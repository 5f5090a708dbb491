// What can be wrong with a schema.

// Why a schema was refused.
pub type Flaw =
  // A range, a list of allowed values or a list of alternatives is empty.
  | allows_nothing
  // An end of a range is infinite or NaN. To have no limit, leave that end open.
  | limit_not_finite
  // A record has two fields with this name.
  | repeated_field

pub Flaw is Shown {
  fn text(self) -> Text {
    match self {
      :allows_nothing => "allows no value at all"
      :limit_not_finite => "has a limit that isn't a finite number"
      :repeated_field => "is declared twice"
    }
  }
}

// A flaw, and where in the schema it is, as in `root.items[].quantity`. In a place, `|0` means
// the first alternative.
pub data SchemaError { place: Text, flaw: Flaw }

pub SchemaError is Shown {
  fn text(self) -> Text { "{@place} {@flaw}" }
}
