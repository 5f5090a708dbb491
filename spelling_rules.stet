// What it means for a text to be listed for fields of one name, and to have a rival there.

import ./form { Form, FormId }
import ./slips { matches }
import ./value { Value }

// A field of this name, anywhere in the schema, lists this text.
pub spec fn is_listed_for(forms: [Form], name: Str, text: Str) -> Bool {
  any id in 0..forms.size { is_used_by(forms, name, id) and lists_text(forms[id], text) }
}

// A field of this name has this form among its own alternatives.
pub spec fn is_used_by(forms: [Form], name: Str, id: FormId) -> Bool {
  opaque
  any form in forms { has_alternative(form, name, id) }
}

pub spec fn has_alternative(record: Form, name: Str, id: FormId) -> Bool {
  record is :record(layout) and layout.slots.get(name) is some(slot) and slot.choice.ids.has(id)
}

pub spec fn lists_text(form: Form, text: Str) -> Bool {
  opaque
  form is :one_of(listing)
    and any each in listing.values { each is :text(listed) and listed == text }
}

pub spec fn are_rivals(text: Str, other: Str) -> Bool {
  text != other and text.lower_ascii() == other.lower_ascii()
}

pub proof fn rivals_match_alike(sent: Value, text: Text, other: Text) {
  require matches(sent, :text(text))
  claim matches(sent, :text(other)) == (text.lower_ascii() == other.lower_ascii())
}
