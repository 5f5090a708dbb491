// Comparisons between two fields of one record.

import ./changes { Changes, are_changes, no_changes, sent_member, sent_or_default }
import ./error_rules { is_true_of_name }
import ./flaw { Flaw, SchemaError }
import ./form { Forms, Layout, Slot }
import ./form_rules { is_linked, is_linked_choice, is_linked_form, is_usable }
import ./problem { RecordError, field_error }
import ./repair { RepairSort }
import ./repair_rules { holds_as_read }
import ./rules { holds }
import ./shape { Comparison, Relation }
import ./value { Kind, Order, Value, compare }

table allows(relation: Relation, order: Order) -> Bool {
  :less or :at_most or :not_equal     | :less    => true
  :at_most or :equal or :at_least     | :same    => true
  :greater or :at_least or :not_equal | :greater => true
  _                                   | _        => false
}

// Returns the relation that says the same with its two sides swapped.
table mirrored(relation: Relation) -> Relation {
  :less      => :greater
  :at_most   => :at_least
  :equal     => :equal
  :not_equal => :not_equal
  :at_least  => :at_most
  :greater   => :less
}

fn is_broken(
  forms: Forms,
  comparison: Comparison,
  layout: Layout,
  members: Map<Text, Value>,
  changes: Changes,
) -> Bool {
  proved require is_linked_form(forms, :record(layout))

  left = sent_or_default(members, changes, layout, comparison.left) else return false
  right = sent_or_default(members, changes, layout, comparison.right) else return false
  order = compare(left, right) else return false
  if allows(comparison.relation, order) { return false }

  // A value of the wrong kind gets its own error. Its order would mislead, as "9" comes after "10".
  slot = layout.slots.get(comparison.left) else return true
  forms.takes(slot.choice, left.kind())
}

// The error goes on a field that was sent, since the sender can't see a default.
pub fn comparison_error(
  forms: Forms,
  comparison: Comparison,
  layout: Layout,
  members: Map<Text, Value>,
  changes: Changes,
  allowed: ProofOnly<List<RepairSort>>,
) -> RecordError? {
  proved require is_linked_form(forms, :record(layout)) and holds(forms, comparison, layout, Map())
  proved require layout.comparisons.has(comparison)
    and are_changes(changes, forms, allowed, layout, members)
  claim (result is none) == holds_as_read(forms, allowed, comparison, layout, members)
  claim if result is some(error) {
    error.path is [:field(name)]
      and is_true_of_name(error.problem, forms, allowed, layout, members, name)
  }

  if not is_broken(forms, comparison, layout, members, changes) { return none }

  Comparison { left, relation, right } = comparison
  if sent_member(members, changes, left) is not none {
    return field_error(left, :comparison(relation, right))
  }

  if sent_member(members, changes, right) is not none {
    return field_error(right, :comparison(mirrored(relation), left))
  }

  never  // A schema is refused if two of its defaults break a comparison.
}

// Refuses a comparison that could be skipped by mistake, or that the defaults alone would break.
pub fn check_comparisons(forms: Forms) {
  proved require is_linked(forms)
  claim if succeeds { is_usable(forms) }

  for form in forms.all {
    :record(layout) = form else continue
    for comparison in layout.comparisons {
      if comparison_flaw(forms, layout, comparison) is some(flaw) {
        fail SchemaError { place: layout.place, flaw }
      }
    }
  }
}

fn comparison_flaw(forms: Forms, layout: Layout, comparison: Comparison) -> Flaw? {
  proved require is_linked_form(forms, :record(layout))

  left = layout.slots.get(comparison.left) else return :undeclared_field(comparison.left)
  right = layout.slots.get(comparison.right) else return :undeclared_field(comparison.right)
  if comparison.left == comparison.right { return :self_comparison(comparison) }

  kinds = kinds_besides_null(forms, left)
  if kinds is not [:number] | [:text] or kinds != kinds_besides_null(forms, right) {
    return :incomparable(comparison)
  }

  if is_broken(forms, comparison, layout, Map(), no_changes) {
    return :conflicting_defaults(comparison)
  }

  none
}

fn kinds_besides_null(forms: Forms, slot: Slot) -> List<Kind> {
  proved require is_linked_choice(forms, slot.choice)

  forms.kinds(slot.choice).filter(kind => kind != :null)
}
