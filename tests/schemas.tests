// Schemas that the examples in several files use.

import ./helpers { defaulted, either, integer, record, required, tag, text }
import ../shape { Comparison, RecordShape, Shape }

// `method` is a selector.
pub fn payment() -> Shape {
  either([
    record([tag("method", "card"), required("token", text(min: 8))]),
    record([tag("method", "invoice"), defaulted("days", integer(0, 90), `30`)]),
    record([tag("method", "cash")]),
  ])
}

// `min` has to be at most `max`.
pub fn span() -> Shape {
  :record(RecordShape {
    fields: [defaulted("min", integer(), `1`), required("max", integer())],
    comparisons: [Comparison { left: "min", relation: :at_most, right: "max" }],
  })
}
