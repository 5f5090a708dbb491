// Checks nested records against a compiled schema.

// In every module, each index is proved to be in range and each `never` to be out of reach.
must only panic explicitly

import ./comparisons { check_comparisons }
import ./defaults { check_defaults_end, check_defaults_fit }
import ./error_rules { is_true }
import ./explain { errors_in }
import ./fill { fill }
import ./flaw { SchemaError }
import ./form { Choice, FormId, Forms }
import ./form_rules { is_linked_choice, is_usable }
import ./memo { Memo }
import ./path { part_at }
import ./plans { Plans, are_plans, plan_defaults }
import ./problem { ErrorLimit, RecordError }
import ./reading { read_value }
import ./repair { Repair, RepairSort }
import ./repair_list { repairs_in }
import ./repair_rules { as_read, is_a_match, passes, passing_is_valid_without_repairs, repair_for }
import ./rules { clean_is_valid, has_valid_defaults, is_clean, is_clean_as, is_faithful, is_valid }
import ./shape { Shape }
import ./shape_rules { follows, has_only_good_defaults }
import ./slips { matches }
import ./spelling_rules { are_rivals, is_listed_for, rivals_match_alike }
import ./spellings { finds_just_the_rivals }
import ./translate { translate }
import ./value { Value }

// A compiled schema. It never changes, so threads can share one.
pub type Schema { forms: Forms, root: Choice, plans: Plans }
  claim has_valid_defaults(@forms) and are_plans(@plans, @forms)
  claim is_usable(@forms) and is_linked_choice(@forms, @root)
  claim @forms.spellings.describe(@forms.all) and @root.field is none

pub type Outcome =
  | cleaned(Value)
  // The record's first errors, and how many it has in all, including those that are left out.
  | rejected(errors: List<RecordError>, total: Int)

// The outcome of a check that may repair the record.
pub type RepairOutcome =
  // The record, its first repairs, and how many it has in all, including those that are left out.
  | cleaned(record: Value, repairs: List<Repair>, total: Int)
  // The first errors that repairs don't remove, and how many there are in all.
  | rejected(errors: List<RecordError>, total: Int)

// Every sort of repair, for a caller who allows them all.
export const all_repairs: List<RepairSort> = RepairSort.all

const default_limit: ErrorLimit = 100

// Compiles a schema for records of the shape `root`. `Shape.named` refers to the `definitions`.
export fn Schema.compile(root: Shape, definitions: Map<Text, Shape> = Map()) -> Schema
    fails SchemaError {
  // A schema is refused if one of its defaults breaks that field's own limits.
  claim if succeeds { has_only_good_defaults(definitions, root) }

  // The compiled schema means what was written.
  claim if succeeds {
    every record: Value {
      is_valid(result.forms, result.root, record) == follows(definitions, root, record)
    }
  }

  (forms, choice) = translate(root, definitions)

  // Each of these relies on the ones before it.
  check_comparisons(forms)
  check_defaults_fit(forms)
  plans = plan_defaults(forms)
  check_defaults_end(forms, plans)
  Schema { forms, root: choice, plans }
}

// Returns the record cleaned up, or else its first 100 errors and a count of them all.
export fn Schema.check(self, record: Value) -> Outcome {
  // No record can make a rejection long.
  claim if result is :rejected(errors, _) { errors.size <= 100 }

  // All that's claimed of `check_with_limit` holds here too.
  claim identical(result, @check_with_limit(record, default_limit))

  @check_with_limit(record, default_limit)
}

// Like `check`, but lists up to `limit` errors.
export fn Schema.check_with_limit(self, record: Value, limit: ErrorLimit) -> Outcome {
  // A record is rejected exactly if it breaks the schema.
  claim (result is :rejected(_, _)) == not is_valid(@forms, @root, record)

  // A rejection keeps to the limit.
  claim if result is :rejected(errors, _) { errors.size <= limit }

  // Every error points to a real field, or to the place where a missing one belongs.
  claim if result is :rejected(errors, _) {
    not errors.is_empty() and every error in errors { error.points_into(record) }
  }

  // What an error says is true of that place.
  claim if result is :rejected(errors, _) {
    every error in errors { is_true(error, @forms, [], @root, record) }
  }

  // A cleaned record follows the schema, has all of its defaults, and keeps what was sent.
  claim if result is :cleaned(cleaned) {
    is_clean(@forms, @root, cleaned) and is_faithful(@forms, [], @root, record, cleaned)
  }

  // A record that needs no cleaning comes back as it is.
  claim if is_clean(@forms, @root, record) {
    result is :cleaned(cleaned) and identical(cleaned, record)
  }

  proof passing_is_valid_without_repairs(@forms, [], @root, record)
  match take @check_with_repairs_and_limit(record, [], limit) {
    :cleaned(cleaned, _, _) => :cleaned(cleaned)
    :rejected(errors, total) => :rejected(errors, total)
  }
}

// Like `check`, but makes the `allowed` sorts of repair, and lists the first 100 that it made.
export fn Schema.check_with_repairs(self, record: Value, allowed: [RepairSort]) -> RepairOutcome {
  // All that's claimed of `check_with_repairs_and_limit` holds here too.
  claim identical(result, @check_with_repairs_and_limit(record, allowed, default_limit))

  @check_with_repairs_and_limit(record, allowed, default_limit)
}

// Like `check_with_repairs`, but lists up to `limit` errors or repairs.
export fn Schema.check_with_repairs_and_limit(
  self,
  record: Value,
  allowed: [RepairSort],
  limit: ErrorLimit,
) -> RepairOutcome {
  // A record is rejected exactly if it still breaks the schema after the allowed repairs.
  claim (result is :rejected(_, _)) == not passes(@forms, allowed, @root, record)

  // Every error points into the record as it was sent, and is true of that place as it was read.
  claim if result is :rejected(errors, _) {
    1 <= errors.size <= limit and every error in errors {
      error.points_into(record) and is_true(error, @forms, allowed, @root, record)
    }
  }

  // A cleaned record follows the schema without repairs, and no value that was sent is changed
  // except by an allowed repair at its place.
  claim if result is :cleaned(cleaned, _, _) {
    is_clean(@forms, @root, cleaned) and is_faithful(@forms, allowed, @root, record, cleaned)
  }

  // A record that passes without repairs gets none, whichever are allowed.
  claim if is_valid(@forms, @root, record) { result is :cleaned(_, [], 0) }

  // Any other can't get through without a repair that's listed and counted.
  claim if result is :cleaned(_, repairs, total) and not is_valid(@forms, @root, record) {
    1 <= repairs.size <= limit and total >= 1
  }

  // Each repair is of an allowed sort, and points to a value that was sent.
  claim if result is :cleaned(_, repairs, _) {
    every repair in repairs {
      allowed.has(repair.sort) and part_at(record, repair.path) is not none
    }
  }

  // A record that needs no cleaning comes back as it is.
  claim if is_clean(@forms, @root, record) {
    result is :cleaned(cleaned, _, _) and identical(cleaned, record)
  }

  var memo = Memo.of(record)
  score = read_value(@forms, allowed, @root, record, edit memo).best.score
  if not score.fit.passes() {
    return :rejected(errors_in(@forms, allowed, @root, record, limit, edit memo), score.errors)
  }

  cleaned = fill(@forms, @plans, allowed, @root, record, edit memo)
  :cleaned(cleaned, repairs_in(@forms, allowed, @root, record, limit, edit memo), score.repairs)
}

// The verdict, the cleaned record and the count of errors are the same under every limit.
pub proof fn limit_only_affects_the_list(
  schema: Schema,
  record: Value,
  limit: ErrorLimit,
  other_limit: ErrorLimit,
) {
  claim if schema.check_with_limit(record, limit) returns outcome
      and schema.check_with_limit(record, other_limit) returns other {
    match (outcome, other) {
      (:rejected(_, total), :rejected(_, other_total)) => total == other_total
      else => identical(outcome, other)
    }
  }
}

// A cleaned record passes again unchanged.
pub proof fn passes_again_unchanged(schema: Schema, record: Value) {
  claim if schema.check(record) returns :cleaned(once) and schema.check(once) returns again {
    again is :cleaned(twice) and identical(twice, once)
  }
}

// A repaired record passes again unchanged, whichever repairs are then allowed, and even with none.
pub proof fn repaired_passes_again_unchanged(
  schema: Schema,
  record: Value,
  allowed: List<RepairSort>,
  then_allowed: List<RepairSort>,
  limit: ErrorLimit,
) {
  claim if schema.check_with_repairs_and_limit(record, allowed, limit) returns :cleaned(
    once, _, _,
  ) {
    (if schema.check(once) returns again { again is :cleaned(twice) and identical(twice, once) })
      and if schema.check_with_repairs(once, then_allowed) returns again {
        again is :cleaned(twice, [], 0) and identical(twice, once)
      }
  }
}

// With repairs too, the verdict, the cleaned record and the count are the same under every limit.
pub proof fn limit_only_affects_the_repairs_listed(
  schema: Schema,
  record: Value,
  allowed: List<RepairSort>,
  limit: ErrorLimit,
  other_limit: ErrorLimit,
) {
  claim if schema.check_with_repairs_and_limit(record, allowed, limit) returns outcome
      and schema.check_with_repairs_and_limit(record, allowed, other_limit) returns other {
    match (outcome, other) {
      (:rejected(_, total), :rejected(_, other_total)) => total == other_total
      (:cleaned(cleaned, _, total), :cleaned(other_cleaned, _, other_total)) =>
        identical(cleaned, other_cleaned) and total == other_total
      else => false
    }
  }
}

// A record is rejected exactly if it breaks the schema as that was written, and a cleaned one
// follows it.
pub proof fn verdicts_follow_the_shapes(root: Shape, definitions: Map<Text, Shape>, record: Value) {
  claim if Schema.compile(root, definitions) returns schema
      and schema.check(record) returns outcome {
    (outcome is :cleaned(_)) == follows(definitions, root, record)
      and if outcome is :cleaned(cleaned) { follows(definitions, root, cleaned) }
  }

  if Schema.compile(root, definitions) returns schema
      and schema.check(record) returns :cleaned(cleaned) {
    clean_is_valid(schema.forms, schema.root, cleaned)
  }
}

// A cleaned record is clean at every depth. So whichever alternative cleaned a record in it, that
// has no field without those that it needs, whatever was filled in, dropped or taken as left out.
pub proof fn clean_records_have_what_they_need(
  forms: Forms,
  id: FormId,
  members: Map<Text, Value>,
) {
  claim if is_clean_as(forms, id, :record(members)) and forms.all.get(id) is some(:record(layout)) {
    every need in layout.needs {
      if members.has(need.field) { members.has(need.needs) }
    }
  }
}

// Listed never picks between two texts that are listed for fields of one name. Where there's no
// second one to pick, it repairs a text that the field lists and doesn't accept as it was sent.
pub proof fn listed_never_picks(
  schema: Schema,
  allowed: List<RepairSort>,
  id: FormId,
  name: Text,
  sent: Value,
  text: Text,
) {
  spec forms = schema.forms

  claim if forms.all.get(id) is some(:record(layout)) and layout.slots.get(name) is some(slot) {
    (repair_for(forms, allowed, slot.choice, sent) == :listed
        and identical(as_read(forms, allowed, slot.choice, sent), :text(text)))
      == (allowed.has(:listed)
        and not is_valid(forms, slot.choice, sent)
        and is_a_match(forms, slot.choice.ids, sent, :text(text))
        and every other: Text {
          if is_listed_for(forms.all, name, other) and matches(sent, :text(other)) { other == text }
        })
  }

  some(:record(record)) = forms.all.get(id) else return
  field = record.slots.get(name) else return
  prove every other: Text {
    if is_a_match(forms, field.choice.ids, sent, :text(other)) {
      is_listed_for(forms.all, name, other)
    }
  }

  if not is_a_match(forms, field.choice.ids, sent, :text(text)) { return }
  finds_just_the_rivals(forms.spellings, forms.all, name, text)
  prove every other: Text {
    are_rivals(text, other) == (other != text and matches(sent, :text(other)))
  } by {
    rivals_match_alike(sent, text, other)
  }

  prove is_valid(forms, field.choice, :text(text))
}
