// The texts that are listed for all fields of one name, anywhere in the schema. Listed mustn't pick
// between two of them that differ only in case, such as "mW" and "MW", which are called rivals.

import xxh
import ./form { Form, FormId }

// Fields of many names may share a long list, so a name doesn't get its own copy of the texts.
// Instead, lists that are used under the same names share a table.
pub type Spellings { tables: List<Table> = [], tables_by_name: Map<Text, List<Size>> = Map() }
  claim every _, positions in @tables_by_name {
    every at in positions { at < @tables.size }
  }

// Each way that a text is listed, by its lower case.
type Table = Map<Text, Set<Text>>

pub const no_spellings = Spellings {}

// Says whether a field of this name lists a rival of a text, which the schema lists too.
pub fn Spellings.has_rival(self, name: Str, text: Str) -> Bool {
  positions = @tables_by_name.get(name) else return false
  lower = text.lower_ascii()
  positions.any(at => @tables[at].get(lower) is some(texts) and texts.any(each => each != text))
}

pub fn Spellings.of(forms: [Form]) -> Spellings {
  contested = contested_texts(forms)
  var tables = Map<List<Text>, Table>()
  for id, names in names_using(forms, contested) {
    edit table = tables.get_or_insert(names.keys().sorted(), Table())
    for text in contested[id] { table.get_or_insert(text.lower_ascii(), Set()).add(text) }
  }

  var tables_by_name = Map<Text, List<Size>>()
  for at in 0..tables.size {
    for name in tables.key_at(at) { tables_by_name.get_or_insert(name, []).push(at) }
  }

  Spellings { tables: tables.values(), tables_by_name }
}

// Finds each form's texts that may have a rival anywhere at all. Most schemas have none.
fn contested_texts(forms: [Form]) -> Map<FormId, List<Text>> {
  var first = Map<u64, Str>(), keys = Set<u64>()
  for form in forms {
    texts = texts_of(form)
    first.reserve(texts.size)
    for text in texts {
      key = caseless_digest(text)
      if first.get_or_insert(key, text) != text { keys.add(key) }
    }
  }

  var contested = Map<FormId, List<Text>>()
  if keys.is_empty() { return contested }
  for id, form in forms {
    for text in texts_of(form) {
      if keys.has(caseless_digest(text)) { contested.get_or_insert(id, []).push(text) }
    }
  }

  contested
}

fn caseless_digest(text: Str) -> u64 { xxh.xxh64(text.lower_ascii()) }

fn texts_of(form: Form) -> List<Str> {
  :one_of(listing) = form else return []
  listing.values.filter_map(value => if value is :text(text) { text[..] } else { none })
}

// Finds the names of the fields that have each of these forms as an alternative.
fn names_using(forms: [Form], contested: Map<FormId, List<Text>>) -> Map<FormId, Set<Text>> {
  claim every id, _ in result { contested.has(id) }

  var names = Map<FormId, Set<Text>>()
  for form in forms {
    :record(layout) = form else continue
    for name, slot in layout.slots {
      for id in slot.choice.ids {
        if contested.has(id) { names.get_or_insert(id, Set()).add(name) }
      }
    }
  }

  names
}
