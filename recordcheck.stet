// Checks nested records against a compiled schema.

import ./explain { explain }
import ./flaw { SchemaError }
import ./form { Choice, Forms }
import ./path { Step }
import ./problem { RecordError }
import ./score { Memo }
import ./shape { Shape }
import ./translate { translate }
import ./value { Value }

// A compiled schema. It never changes, so threads can share one.
pub type Schema { forms: Forms, root: Choice }

pub type Outcome = cleaned(Value) | rejected(List<RecordError>)

// Compiles a schema for records of the shape `root`. `Shape.named` refers to the `definitions`.
export fn Schema.compile(root: Shape, definitions: Map<Text, Shape> = Map()) -> Schema
    fails SchemaError {
  (forms, choice) = translate(root, definitions)
  Schema { forms, root: choice }
}

// Returns the record cleaned up, or else all of its errors.
export fn Schema.check(self, record: Value) -> Outcome {
  var memo = Memo.of(record), path = List<Step>(), errors = List<RecordError>()
  explain(@forms, @root, record, edit memo, edit path, edit errors)
  if errors.is_empty() { :cleaned(record) } else { :rejected(errors) }
}
