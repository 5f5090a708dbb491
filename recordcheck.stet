// Checks nested records against a compiled schema.

import ./flaw { SchemaError }
import ./form { Form }
import ./limits { broken_limit }
import ./problem { Problem }
import ./shape { Shape }
import ./translate { translate }
import ./value { Kind, Value }

// A compiled schema. It never changes, so threads can share one.
pub type Schema { root: Form }

pub type Outcome = cleaned(Value) | rejected(Problem)

// Compiles a schema for records of the shape `root`.
export fn Schema.compile(root: Shape) -> Schema fails SchemaError {
  Schema { root: translate(root, "root") }
}

// Returns the record cleaned up, or else what's wrong with it.
export fn Schema.check(self, record: Value) -> Outcome {
  if not @root.takes(record.kind()) {
    return :rejected(:wrong_kind(Kind.all.filter(kind => @root.takes(kind)), record.kind()))
  }

  if broken_limit(@root, record) is some(problem) { :rejected(problem) } else { :cleaned(record) }
}
