// A slow model that works out a record's whole outcome from the shapes, as README.md and NOTES.md
// describe it. It uses none of the library's logic, and remembers nothing.

import ./helpers { either }
import ./slip_model { number_in, plain_text }
import ./value_model { difference, is_equal, without_repeats }
import ../path { Step }
import ../problem { Problem, RecordError }
import ../recordcheck { Outcome, RepairOutcome, Schema }
import ../repair { Repair, RepairSort }
import ../shape { Comparison, Field, Range, RecordShape, Relation, Shape }
import ../value { Kind, Value }

pub data Judge {
  definitions: Map<Text, Shape>,
  allowed: List<RepairSort> = [],

  // Every field in the schema, and the name of the one that's being judged, for Listed.
  all_fields: List<Field> = [],
  field: Text? = none,
}

// What one alternative makes of a value.
data Verdict {
  shape: Shape,
  errors: List<RecordError> = [],
  repairs: List<Repair> = [],
  needs_cleaning: Bool = false,
  selected: Int = 0,
  tags: Int = 0,
  recognized: Int = 0,
}

// README.md's list, in its order. The least is the closest.
fn Verdict.rank(self) -> List<Int> {
  if not @errors.is_empty() { return [3, -@selected, -@tags, -@recognized, @errors.size] }

  fit = if not @repairs.is_empty() { 2 } else if @needs_cleaning { 1 } else { 0 }
  [fit, -@tags, -@recognized, @repairs.size]
}

fn Verdict.add_part(edit self, step: Step, part: Verdict) {
  for error in part.errors {
    @errors.push(RecordError { ..error, path: [step] + error.path })
  }

  for repair in part.repairs {
    @repairs.push(Repair { ..repair, path: [step] + repair.path })
  }

  @needs_cleaning = @needs_cleaning or part.needs_cleaning
  @recognized += part.recognized
}

fn Judge.outcome(self, shape: Shape, value: Value, limit: Size) -> Outcome {
  errors = @errors(shape, value)
  if not errors.is_empty() { return :rejected(errors.first_items(limit), errors.size) }

  :cleaned(@cleaned(shape, value, max_defaults: 1000) else panic("a default has no end"))
}

fn Judge.repair_outcome(self, shape: Shape, value: Value, limit: Size) -> RepairOutcome {
  repairs = @closest(shape, value).repairs
  match @outcome(shape, value, limit) {
    :cleaned(cleaned) => :cleaned(cleaned, repairs.first_items(limit), repairs.size)
    :rejected(errors, total) => :rejected(errors, total)
  }
}

fn Judge.strict(self) -> Judge { Judge { ..self, allowed: [] } }

fn Judge.at(self, field: Text?) -> Judge { Judge { ..self, field } }

fn fields_in(shape: Shape) -> List<Field> {
  match shape {
    :either(shapes) => shapes.flat_map(fields_in)
    :list(item, _) => fields_in(item)
    :record(record) => record.fields + record.fields.flat_map(field => fields_in(field.shape))
    else => []
  }
}

fn Judge.accepts_as_sent(self, shape: Shape, value: Value) -> Bool {
  @strict().errors(shape, value).is_empty()
}

// Returns what a value is judged as, and the repair that makes it so, if there is one.
fn Judge.read(self, shape: Shape, value: Value) -> (Value, RepairSort?) {
  if @allowed.is_empty() or value is :list(_) | :record(_) or @accepts_as_sent(shape, value) {
    return (value, none)
  }

  text = plain_text(value)
  namesakes = @all_fields.filter(field => field.name == @field).map(field => field.shape)
  matches = without_repeats(@all_listed(either([shape] + namesakes)))
    .filter(each => each is :text(listed) and listed.lower_ascii() == text)
  if @allowed.has(:listed) and matches is [only] and @all_listed(shape).has(only) {
    return (only, :listed)
  }

  if @allowed.has(:number) and number_in(value) is some(number) {
    if @accepts_as_sent(shape, number) { return (number, :number) }
    if @kinds(shape).has(:number) { return (number, none) }
  }

  for truth in [true, false] {
    if @allowed.has(:truth) and text == "{truth}" and @accepts_as_sent(shape, :bool(truth)) {
      return (:bool(truth), :truth)
    }
  }

  (value, none)
}

// Returns a record's members as one alternative reads them, without those that are taken as blank.
fn Judge.read_members(self, record: RecordShape, members: Map<Text, Value>) -> Map<Text, Value> {
  var kept = Map<Text, Value>()
  for name, member in members {
    field = field_named(record, name) else Field { name, shape: :anything }
    value = @at(name).read(field.shape, member).0
    is_blank =
      (value is :null or plain_text(value) == "") and not @accepts_as_sent(field.shape, value)
    if not (@allowed.has(:blank) and is_blank and field.presence is not :required) {
      kept[name] = value
    }
  }

  kept
}

fn Judge.all_listed(self, shape: Shape) -> List<Value> {
  @alternatives(shape).flat_map(each => if each is :one_of(allowed) { allowed } else { [] })
}

pub fn Judge.errors(self, shape: Shape, value: Value) -> List<RecordError> {
  @closest(shape, value).errors
}

// Returns none if more than `max_defaults` defaults would be filled in, each inside the last.
pub fn Judge.cleaned(self, shape: Shape, value: Value, max_defaults: Int) -> Value? {
  if max_defaults < 0 { return none }

  match (@closest(shape, value).shape, value) {
    (:list(item, _), :list(items)) => {
      var cleaned = List<Value>()
      for each in items {
        cleaned.push(try @at(none).cleaned(item, each, max_defaults))
      }

      Value.list(cleaned)
    }
    (:record(record), :record(members)) => {
      kept = @read_members(record, members)
      var cleaned = kept.filter((_, _) => record.unknown_fields == :keep)
      for field in record.fields {
        if kept.get(field.name) is some(member) {
          cleaned[field.name] = try @at(field.name).cleaned(field.shape, member, max_defaults)
        } else if field.presence is :default(default) {
          cleaned[field.name] = try @strict().cleaned(field.shape, default, max_defaults - 1)
        }
      }

      Value.record(cleaned)
    }
    else => @read(shape, value).0
  }
}

// Lists a shape's alternatives. A name that's reached twice counts once.
fn Judge.alternatives(self, shape: Shape) -> List<Shape> {
  var found = List<Shape>(), waiting: List<Shape> = [shape], seen = Set<Text>()
  while waiting.pop() is some(next) {
    match next {
      :either(shapes) => waiting.append(shapes.reversed())
      :named(name) => if not seen.has(name) {
        seen.add(name)
        waiting.push(@definitions[name])
      }
      else => found.push(next)
    }
  }

  found
}

pub fn Judge.kinds(self, shape: Shape) -> List<Kind> {
  Kind.all.filter(kind => @alternatives(shape).any(each => takes(each, kind)))
}

fn Judge.closest(self, shape: Shape, sent: Value) -> Verdict {
  (value, repair) = @read(shape, sent)
  alternatives = @alternatives(shape)
  records = alternatives.filter(each => each is :record(_))
  selecting: Map<Text, Value> = if value is :record(members) {
    members.filter((name, _) => @is_selector(records, name))
  } else {
    Map()
  }

  verdicts = alternatives.filter(each => takes(each, kind_of(value))).map(each => Verdict {
    ..@verdict(each, value),
    selected: if each is :record(record) {
      @read_members(record, selecting).count((name, member) => @lists(each, name, member))
    } else {
      0
    },
  })

  var best = verdicts.sorted_by(verdict => verdict.rank()).first() else return Verdict {
    shape,
    errors: [RecordError { path: [], problem: :wrong_kind(@kinds(shape), kind_of(value)) }],
  }

  if repair is some(sort) { best.repairs.push(Repair { path: [], sort }) }
  if best.shape is :one_of(_) and not best.errors.is_empty() {
    best.errors[0].problem = :not_listed(without_repeats(@all_listed(shape)))
  }

  if verdicts.any(verdict => verdict.selected > 0) { return best }
  for edit error in best.errors {
    if error.problem is :not_listed(_) and error.path is [:field(name)] and selecting.has(name) {
      error.problem =
        :not_listed(without_repeats(records.flat_map(each => @listed(each, name) else [])))
    }
  }

  best
}

fn Judge.is_selector(self, records: [Shape], name: Str) -> Bool {
  records.size >= 2 and records.all(record => {
    values = @listed(record, name) else return false
    values.all(value => records.count(other => @lists(other, name, value)) <= 1)
  })
}

fn Judge.lists(self, alternative: Shape, name: Str, value: Value) -> Bool {
  @listed(alternative, name) is some(values) and values.any(each => is_equal(each, value))
}

// Returns none unless the alternative has this field, and allows only listed values for it.
fn Judge.listed(self, alternative: Shape, name: Str) -> List<Value>? {
  :record(record) = alternative else return none
  var values = List<Value>()
  for shape in @alternatives((try field_named(record, name)).shape) {
    :one_of(allowed) = shape else return none
    values.extend(allowed)
  }

  values
}

// Judges a value by one alternative, which takes its kind.
fn Judge.verdict(self, shape: Shape, value: Value) -> Verdict {
  var verdict = Verdict { shape }
  if problem_with(shape, value) is some(problem) {
    verdict.errors.push(RecordError { path: [], problem })
  }

  match (shape, value) {
    (:one_of(_), _) => verdict.recognized = 1 - verdict.errors.size
    (:list(item, _), :list(items)) => for at, each in items {
      verdict.add_part(:index(at), @at(none).closest(item, each))
    }
    (:record(record), :record(members)) => {
      kept = @read_members(record, members)
      verdict.errors = @field_errors(record, kept)
      verdict.needs_cleaning =
        record.fields.any(field => field.presence is :default(_) and not members.has(field.name))
      for name, member in members {
        field = field_named(record, name) else {
          if record.unknown_fields == :drop { verdict.needs_cleaning = true }
          continue
        }

        verdict.recognized += 1
        if not kept.has(name) {
          verdict.repairs.push(Repair { path: [:field(name)], sort: :blank })
          continue
        }

        part = @at(name).closest(field.shape, member)
        verdict.add_part(:field(name), part)
        if part.errors.is_empty() and @alternatives(field.shape) is [:one_of([_])] {
          verdict.tags += 1
        }
      }
    }
    else => {}
  }

  verdict
}

fn Judge.field_errors(self, record: RecordShape, members: Map<Text, Value>) -> List<RecordError> {
  missing =
    record.fields.filter(field => field.presence is :required and not members.has(field.name))
  unknown = members.keys()
    .filter(name => record.unknown_fields == :reject and field_named(record, name) is none)
  broken = record.comparisons.filter(rule => @is_broken(rule, record, members))
  defaulted = record.fields.filter(field => field.presence is :default(_)).map(field => field.name)
  unmet = record.needs.filter(
    need => (members.has(need.field) or defaulted.has(need.field))
      and not members.has(need.needs)
      and field_named(record, need.needs) is some(second)
      and second.presence is :optional
  )

  missing.map(field => error_on(field.name, :missing))
    + unknown.map(name => error_on(name, :unknown_field))
    + broken.map(rule => if members.has(rule.left) {
      error_on(rule.left, :comparison(rule.relation, rule.right))
    } else {
      mirror = Relation.all.first_where(
        each => signs(each) == signs(rule.relation).map(sign => -sign).sorted()
      )
      error_on(rule.right, :comparison(mirror else panic("each relation has a mirror"), rule.left))
    })
    + unmet.map(need => error_on(need.needs, :required_with(need.field)))
}

pub fn Judge.is_broken(
  self,
  rule: Comparison,
  record: RecordShape,
  members: Map<Text, Value>,
) -> Bool {
  left = @operand(record, members, rule.left) else return false
  right = @operand(record, members, rule.right) else return false
  difference(left, right) is some(number) and not signs(rule.relation).has(number.sign())
}

fn Judge.operand(self, record: RecordShape, members: Map<Text, Value>, name: Str) -> Value? {
  field = try field_named(record, name)
  if members.get(name) is some(member) {
    return if @kinds(field.shape).has(kind_of(member)) { member } else { none }
  }

  if field.presence is :default(default) { default } else { none }
}

// The signs that `left - right` may have.
table signs(relation: Relation) -> List<Int> {
  :less      => [-1]
  :at_most   => [-1, 0]
  :equal     => [0]
  :not_equal => [-1, 1]
  :at_least  => [0, 1]
  :greater   => [1]
}

fn problem_with(shape: Shape, value: Value) -> Problem? {
  match (shape, value) {
    (:integer(_), :float(_)) => :not_an_integer
    (:integer(range), _) =>
      range_problem(value, range.min.map(n => Value.int(n)), range.max.map(n => Value.int(n)))
    (:number(_), :float(x)) if x.is_nan() or x.abs() > F64.max_value() => :not_finite
    (:number(range), _) =>
      range_problem(value, range.min.map(x => Value.float(x)), range.max.map(x => Value.float(x)))
    (:text(range), :text(text)) => length_problem(text.char_list().size, range)
    (:list(_, range), :list(items)) => length_problem(items.size, range)
    (:one_of(allowed), _) if allowed.all(each => not is_equal(each, value)) => :not_listed(allowed)
    else => none
  }
}

fn range_problem(value: Value, min: Value?, max: Value?) -> Problem? {
  if min is some(end) and difference(value, end) is some(n) and n < 0 { return :too_small(end) }
  if max is some(end) and difference(value, end) is some(n) and n > 0 { return :too_large(end) }

  none
}

fn length_problem(length: Int, range: Range<Size>) -> Problem? {
  match range {
    Range { min: some(min), .. } if length < min => :too_short(min)
    Range { max: some(max), .. } if length > max => :too_long(max)
    else => none
  }
}

fn takes(alternative: Shape, kind: Kind) -> Bool {
  match (alternative, kind) {
    (:anything, _) | (:null, :null) | (:bool, :bool) | (:integer(_) | :number(_), :number) => true
    (:text(_), :text) | (:list(_, _), :list) | (:record(_), :record) => true
    (:one_of(allowed), _) => allowed.map(kind_of).has(kind)
    else => false
  }
}

table kind_of(value: Value) -> Kind {
  :null                => :null
  :bool(_)             => :bool
  :int(_) or :float(_) => :number
  :text(_)             => :text
  :list(_)             => :list
  :record(_)           => :record
}

pub fn field_named(record: RecordShape, name: Str) -> Field? {
  record.fields.first_where(field => field.name == name)
}

fn error_on(name: Str, problem: Problem) -> RecordError {
  RecordError { path: [:field(name)], problem }
}

// Tries the usual limit, and each other that could make a difference.
pub fn Judge.expect_outcomes(self, schema: Schema, root: Shape, sent: Value) {
  expect schema.check(sent) == @outcome(root, sent, limit: 100)
  for limit in 1..=@errors(root, sent).size + 1 {
    expect schema.check_with_limit(sent, limit) == @outcome(root, sent, limit)
  }
}

// Does the same for a check with this judge's repairs.
pub fn Judge.expect_repair_outcomes(self, schema: Schema, root: Shape, sent: Value) {
  judge = Judge { ..self, all_fields: fields_in(either([root] + @definitions.values())) }
  expect schema.check_with_repairs(sent, @allowed) == judge.repair_outcome(root, sent, limit: 100)

  verdict = judge.closest(root, sent)
  listed = if verdict.errors.is_empty() { verdict.repairs.size } else { verdict.errors.size }
  for limit in 1..=listed + 1 {
    expect schema.check_with_repairs_and_limit(sent, @allowed, limit)
      == judge.repair_outcome(root, sent, limit)
  }
}
