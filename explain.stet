// Lists a value's errors, each with its location.

part proofs/explain

import ./changes { Changes, are_changes_in, changes_in_fields }
import ./descent { work_left }
import ./error_rules {
  form_lists_exactly, has_all_listed, inner_choice, is_choice_at, is_form_at, is_true,
}
import ./form { Choice, FormId, Forms, Layout }
import ./form_rules { is_linked_choice, is_usable }
import ./limits { is_true_by_itself, own_errors }
import ./memo { Memo, describe_items, describe_members }
import ./path { Step, part_at }
import ./problem { ErrorLimit, RecordError }
import ./reading { Reading, is_left_out, read_value }
import ./repair { RepairSort }
import ./repair_rules {
  as_read, counts_as_left_out, has_passing_members, keeps_limits_as_read, passes,
}
import ./rules { is_valid, takes_kind }
import ./selector_rules { cannot_select, field_lists_exactly, forms_of_field }
import ./selectors { selected, selector_values }
import ./value { Value }
import ./value_rules { has_same }

// Returns the first errors in a value, up to the limit. A list's or a record's own errors come
// before those of its parts.
pub fn errors_in(
  forms: Forms,
  allowed: [RepairSort],
  choice: Choice,
  value: Value,
  limit: ErrorLimit,
  edit memo: Memo,
) -> List<RecordError> {
  proved require is_usable(forms) and is_linked_choice(forms, choice)
  proved require memo.describes(forms, allowed, value)
  claim memo.describes(forms, allowed, value)
  claim terminates
  claim result.is_empty() == passes(forms, allowed, choice, value)
  claim result.size <= limit
  claim every error in result { error.points_into(value) }
  claim every error in result { is_true(error, forms, allowed, choice, value) }

  var search = Search { forms, allowed, limit, whole: proof_only(value), root: proof_only(choice) }
  search.explain(choice, value, edit memo)
  search.errors
}

// A search for the errors in `whole`, whose choice is `root`.
type Search {
  forms: read Forms,
  allowed: [RepairSort],
  limit: ErrorLimit,

  // Where the search has got to, and what it has found so far.
  path: List<Step> = [],
  errors: List<RecordError> = [],

  whole: ProofOnly<Value>,
  root: ProofOnly<Choice>,
}
  claim is_usable(@forms) and @errors.size <= @limit
  claim every error in @errors { error.points_into(@whole) }
  claim every error in @errors { is_true(error, @forms, @allowed, @root, @whole) }

fn Search.has_room(self) -> Bool { @errors.size < @limit }

// Adds the errors in the value that the search has got to, while there's room. The helpers that
// every error passes through are inlined, since a call of each would slow a long rejection.
fn Search.explain(edit self, choice: Choice, value: Value, edit memo: Memo) {
  decreases work_left(value, :explain)
  proved require @has_room() and @is_at(choice, value) and memo.describes(@forms, @allowed, value)
  claim @extends(old self) and memo.describes(@forms, @allowed, value)
  claim (@errors.size == old @errors.size) == passes(@forms, @allowed, choice, value)

  Reading { best, substitute, .. } = read_value(@forms, @allowed, choice, value, edit memo)
  if best.score.fit.passes() { return }

  judged = substitute else value
  if best.score.fit == :other_kind { return @add_wrong_kind(choice, judged) }

  form = @forms.form(best.id)
  if form is :one_of(_) { return @add_unlisted(choice, proof_only(judged)) }

  changes = changes_in_fields(@forms, @allowed, form, value, edit memo.parts)
  @add_own_errors(proof_only(choice), best.id, judged, changes)
  match (form, value) {
    (:list(item_choice, _), :list(items)) =>
      @explain_items(item_choice, items, edit memo.parts, proof_only(best.id))
    (:record(layout), :record(members)) =>
      @explain_members(choice, layout, members, edit memo.parts, proof_only(best.id))
    else => {}
  }
}

// No alternative is closer than another, so the sender is told of them all.
fn Search.add_wrong_kind(edit self, choice: Choice, judged: Value) {
  proved require @has_room() and @is_at_fault(choice, judged)
  proved require not takes_kind(@forms, choice, judged.kind())
  claim @extends(old self) and @errors.size > old @errors.size

  error = RecordError { path: @path, problem: :wrong_kind(@forms.kinds(choice), judged.kind()) }
  @errors.push(error)
}

// The closest list's values alone would read as if there were no others, so this gives them all.
fn Search.add_unlisted(edit self, choice: Choice, judged: ProofOnly<Value>) {
  proved require @has_room() and @is_at_fault(choice, judged)
  claim @extends(old self) and @errors.size > old @errors.size

  error = RecordError { path: @path, problem: :not_listed(@forms.allowed_values(choice)) }
  proof unlisted_value_is_true(self, choice, judged, error)
  @errors.push(error)
}

// Adds the errors that the closest form finds by its own limits, leaving aside the value's parts.
inline fn Search.add_own_errors(
  edit self,
  choice: ProofOnly<Choice>,
  id: FormId,
  judged: Value,
  changes: Changes,
) {
  proved require @has_room() and @is_at_fault(choice, judged) and choice.ids.has(id)
  proved require @forms.all[id] is not :one_of(_) and @forms.all[id].takes(judged.kind())
  proved require are_changes_in(changes, @forms, @allowed, @forms.all[id], judged)
  claim @extends(old self)
  claim (@errors.size == old @errors.size)
    == keeps_limits_as_read(@forms, @allowed, @forms.all[id], judged)

  room = @limit - @errors.size
  found = own_errors(@forms, @forms.form(id), judged, changes, room, proof_only(@allowed))
  for at, own in found.first {
    invariant @extends(old self) and @errors.size == old @errors.size + at

    error = RecordError { path: @path + own.path, problem: own.problem }
    proof own_error_is_true(self, choice, id, judged, own, error)
    @errors.push(error)
  }
}

// `id` is that of the list's form, whose items have this `choice`.
inline fn Search.explain_items(
  edit self,
  choice: Choice,
  items: [Value],
  edit memos: List<Memo>,
  id: ProofOnly<FormId>,
) {
  decreases work_left(:list(items), :explain_items)
  proved require @is_in(id, :list(items)) and describe_items(memos, @forms, @allowed, items)
  proved require @forms.all[id] is :list(item_choice, _) and identical(item_choice, choice)
  claim @extends(old self) and describe_items(memos, @forms, @allowed, items)
  claim if (old self).has_room() and @errors.size == old @errors.size {
    every item in items { passes(@forms, @allowed, choice, item) }
  }

  for at, item in items {
    invariant @extends(old self) and describe_items(memos, @forms, @allowed, items)

    if not @has_room() { return }
    @path.push(:index(at))
    proof inner_choice_is_at(@forms, @root, @path, id, choice)
    @explain(choice, item, edit memos[at])
    _ = @path.pop()
  }
}

// `id` is that of the closest alternative in `choice`, which has this `layout`.
inline fn Search.explain_members(
  edit self,
  choice: Choice,
  layout: Layout,
  members: Map<Text, Value>,
  edit memos: List<Memo>,
  id: ProofOnly<FormId>,
) {
  decreases work_left(:record(members), :explain_members)
  proved require @is_at(choice, :record(members)) and choice.ids.has(id)
  proved require identical(@forms.all[id], :record(layout))
  proved require describe_members(memos, @forms, @allowed, members)
  claim @extends(old self) and describe_members(memos, @forms, @allowed, members)
  claim if (old self).has_room() and @errors.size == old @errors.size {
    has_passing_members(@forms, @allowed, layout, members)
  }

  proof forms_are_at(@forms, @root, @path, choice)
  is_unselected = selected(@forms, @allowed, choice, members).is_empty()
  for at in 0..members.size {
    invariant @extends(old self) and describe_members(memos, @forms, @allowed, members)
    invariant @errors.size > old @errors.size or every i in 0..at {
      if layout.slots.get(members.key_at(i)) is some(slot) {
        counts_as_left_out(@forms, @allowed, slot, members.value_at(i))
          or passes(@forms, @allowed, slot.choice, members.value_at(i))
      }
    }

    if not @has_room() { return }
    name = members.key_at(at)
    slot = layout.slots.get(name) else continue
    member = members.value_at(at)
    if is_left_out(@forms, @allowed, slot, member, edit memos[at]) { continue }

    @path.push(:field(name))
    proof inner_choice_is_at(@forms, @root, @path, id, slot.choice)
    if is_unselected and choice.selectors.has(name) {
      @explain_selector(choice, name, slot.choice, member, edit memos[at], id)
    } else {
      @explain(slot.choice, member, edit memos[at])
    }

    _ = @path.pop()
  }
}

// Like `explain`, for a selector in a record that names none of the alternatives in `records`.
// Unless its value is of the wrong kind, the sender is told how to name each of them.
inline fn Search.explain_selector(
  edit self,
  records: Choice,
  name: Str,
  field: Choice,
  value: Value,
  edit memo: Memo,
  id: ProofOnly<FormId>,
) {
  decreases work_left(value, :explain_selector)
  proved require @has_room() and @is_at(field, value) and memo.describes(@forms, @allowed, value)
  proved require @is_at_unlisted_selector(records, id, name, field, value)
  claim @extends(old self) and memo.describes(@forms, @allowed, value)
  claim (@errors.size == old @errors.size) == passes(@forms, @allowed, field, value)

  if read_value(@forms, @allowed, field, value, edit memo).best.score.fit != :faulty {
    return @explain(field, value, edit memo)
  }

  error = RecordError { path: @path, problem: :not_listed(selector_values(@forms, records, name)) }
  proof unlisted_selector_is_true(self, records, id, name, field, value, error)
  @errors.push(error)
}
