// The texts that are listed for all fields of one name, anywhere in the schema. Listed mustn't pick
// between two of them that differ only in case, such as "mW" and "MW", which are called rivals.
// A text is contested if it has a rival anywhere in the schema, under whatever name.

part proofs/spellings

import xxh
import ./form { Form, FormId }
import ./spelling_rules { are_rivals, has_alternative, is_listed_for, is_used_by, lists_text }

// Fields of many names may share a long list, so a name doesn't get its own copy of the texts.
// Instead, lists that are used under the same names share a table.
pub type Spellings { tables: List<Table> = [], tables_by_name: Map<Text, List<Size>> = Map() }
  claim every _, positions in @tables_by_name {
    every at in positions { at < @tables.size }
  }

  claim every table in @tables { is_table(table) }

// Each way that a text is listed, by its lower case.
type Table = Map<Text, Set<Text>>

pub const no_spellings = Spellings {}

// Says whether a field of this name lists a rival of a text, which the schema lists too.
pub fn Spellings.has_rival(self, name: Str, text: Str) -> Bool {
  claim result == any other: Text { @keeps(name, other) and are_rivals(text, other) }

  positions = @tables_by_name.get(name) else return false
  lower = text.lower_ascii()
  positions.any(at => @tables[at].get(lower) is some(texts) and texts.any(each => each != text))
}

pub fn Spellings.of(forms: [Form]) -> Spellings {
  claim result.describe(forms)

  contested = contested_texts(forms)
  users = names_using(forms, contested)
  tables = tables_by_names(contested, users)
  spellings = Spellings {
    tables: tables.values(),
    tables_by_name: positions_by_name(tables.keys()),
  }

  // A table's texts are kept under each of its names, and so each form's are under each of its own.
  prove every at in 0..tables.size {
    every name in tables.key_at(at) {
      every text: Text {
        if is_in(tables.value_at(at), text) { spellings.keeps(name, text) }
      }
    }
  }

  prove every id, names in users {
    every name in names {
      every text in contested[id] { spellings.keeps(name, text) }
    }
  } by {
    prove names.keys().sorted().has(name)
    prove tables.position(names.keys().sorted()) is some(at) and is_in(tables.value_at(at), text)
  }

  spellings
}

// Gathers the texts of the forms that are used under just the same names.
fn tables_by_names(
  contested: Map<FormId, List<Text>>,
  users: Map<FormId, Set<Text>>,
) -> Map<List<Text>, Table> {
  proved require every id, _ in users { contested.has(id) }
  claim every _, table in result { is_table(table) }
  claim every names, table in result {
    every text: Text {
      if is_in(table, text) {
        any id, used in users { used.keys().sorted() == names and contested[id].has(text) }
      }
    }
  }

  claim every id, used in users {
    every text in contested[id] {
      result.get(used.keys().sorted()) is some(table) and is_in(table, text)
    }
  }

  var tables = Map<List<Text>, Table>()
  for id, names in users {
    add_texts(edit tables.get_or_insert(names.keys().sorted(), Table()), contested[id])
  }

  tables
}

fn add_texts(edit table: Table, texts: [Text]) {
  proved require is_table(table)
  claim is_table(table)
  claim every text: Text {
    is_in(table, text) == (is_in(old table, text) or texts.has(text))
  }

  for text in texts { table.get_or_insert(text.lower_ascii(), Set()).add(text) }
}

// Finds the positions of the lists that each name is in.
fn positions_by_name(lists: [List<Text>]) -> Map<Text, List<Size>> {
  claim every name, positions in result {
    every at in positions { at < lists.size and lists[at].has(name) }
  }

  claim every at, names in lists {
    every name in names { result.get(name) is some(positions) and positions.has(at) }
  }

  var positions = Map<Text, List<Size>>()
  for at, names in lists {
    for name in names { positions.get_or_insert(name, []).push(at) }
  }

  positions
}

// Finds each form's texts that may have a rival anywhere at all. Most schemas have none.
fn contested_texts(forms: [Form]) -> Map<FormId, List<Text>> {
  claim every id, texts in result {
    id < forms.size and every text in texts { lists_text(forms[id], text) }
  }

  claim every id, form in forms {
    every text: Text {
      if lists_text(form, text) and is_contested(forms, text) {
        result.get(id) is some(texts) and texts.has(text)
      }
    }
  }

  keys = contested_digests(forms)
  var contested = Map<FormId, List<Text>>()
  if keys.is_empty() { return contested }
  for id, form in forms {
    texts = texts_with(form, keys)
    if not texts.is_empty() { contested[id] = texts }
  }

  contested
}

fn texts_with(form: Form, keys: Set<u64>) -> List<Text> {
  claim every text: Text {
    result.has(text) == (lists_text(form, text) and keys.has(caseless_digest(text)))
  }

  texts_of(form).filter(text => keys.has(caseless_digest(text))).map(text => Text(text))
}

// Finds the digests that two different texts have. One that's shared by chance does no harm.
fn contested_digests(forms: [Form]) -> Set<u64> {
  claim every form in forms {
    every text: Text {
      if lists_text(form, text) and is_contested(forms, text) { result.has(caseless_digest(text)) }
    }
  }

  var first = Map<u64, Str>(), keys = Set<u64>()
  for id, form in forms {
    invariant every earlier in forms[..id] {
      every text: Text {
        if lists_text(earlier, text) { is_seen(first, keys, text) }
      }
    }

    texts = texts_of(form)
    first.reserve(texts.size)
    for at, text in texts {
      invariant every earlier in forms[..id] {
        every each: Text {
          if lists_text(earlier, each) { is_seen(first, keys, each) }
        }
      }

      invariant every each in texts[..at] { is_seen(first, keys, each) }

      key = caseless_digest(text)
      if first.get_or_insert(key, text) != text { keys.add(key) }
    }
  }

  keys
}

fn caseless_digest(text: Str) -> u64 { xxh.xxh64(text.lower_ascii()) }

fn texts_of(form: Form) -> List<Str> {
  claim every text in result { lists_text(form, text) }
  claim every text: Text {
    if lists_text(form, text) { result.has(text) }
  }

  :one_of(listing) = form else return []
  listing.values.filter_map(value => if value is :text(text) { text[..] } else { none })
}

// Finds the names of the fields that have each of these forms as an alternative.
fn names_using(forms: [Form], contested: Map<FormId, List<Text>>) -> Map<FormId, Set<Text>> {
  claim every id, names in result {
    contested.has(id) and every name in names { is_used_by(forms, name, id) }
  }

  claim every id, _ in contested {
    every name: Text {
      if is_used_by(forms, name, id) { result.get(id) is some(names) and names.has(name) }
    }
  }

  var names = Map<FormId, Set<Text>>()
  for at, form in forms {
    invariant every id, _ in contested {
      every name: Text {
        every earlier in forms[..at] {
          if has_alternative(earlier, name, id) { is_noted(names, id, name) }
        }
      }
    }

    :record(layout) = form else continue
    for name, slot in layout.slots {
      invariant every id, _ in contested {
        every each: Text {
          every earlier in forms[..at] {
            if has_alternative(earlier, each, id) { is_noted(names, id, each) }
          }
        }
      }

      invariant every id, _ in contested {
        every each: Text {
          if has_alternative(form, each, id) and not _rest.has(each) { is_noted(names, id, each) }
        }
      }

      note_name(edit names, name, slot.choice.ids.filter(id => contested.has(id)))
    }
  }

  names
}

fn note_name(edit names: Map<FormId, Set<Text>>, name: Str, ids: [FormId]) {
  claim every id, _ in names { (old names).has(id) or ids.has(id) }
  claim every id: FormId {
    every each: Text {
      is_noted(names, id, each) == (is_noted(old names, id, each) or (each == name and ids.has(id)))
    }
  }

  for id in ids { names.get_or_insert(id, Set()).add(name) }
}
