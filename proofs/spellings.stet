// Why the tables hold just the rivals that are listed for each name.

part of spellings

// Each text that's kept under a name is listed for it, and each that's listed for it and has a
// rival anywhere is kept.
pub spec fn Spellings.describe(self, forms: [Form]) -> Bool {
  opaque
  (every name: Text {
    every text: Text {
      if @keeps(name, text) { is_listed_for(forms, name, text) }
    }
  })
    and every name: Text {
      every text: Text {
        if is_listed_for(forms, name, text) and is_contested(forms, text) { @keeps(name, text) }
      }
    }
}

spec fn Spellings.keeps(self, name: Str, text: Str) -> Bool {
  @tables_by_name.get(name) is some(positions)
    and any at in positions { @tables.get(at) is some(table) and is_in(table, text) }
}

spec fn is_in(table: Table, text: Str) -> Bool {
  table.get(text.lower_ascii()) is some(texts) and texts.has(text)
}

spec fn is_table(table: Table) -> Bool {
  every lower, texts in table {
    every text in texts { text.lower_ascii() == lower }
  }
}

spec fn is_contested(forms: [Form], text: Str) -> Bool {
  opaque
  any form in forms {
    any other: Text { lists_text(form, other) and are_rivals(text, other) }
  }
}

pub proof fn finds_just_the_rivals(spellings: Spellings, forms: [Form], name: Text, text: Text) {
  require spellings.describe(forms), is_listed_for(forms, name, text)
  claim spellings.has_rival(name, text) == any other: Text {
    is_listed_for(forms, name, other) and are_rivals(text, other)
  }
}

spec fn is_seen(first: Map<u64, Str>, keys: Set<u64>, text: Str) -> Bool {
  first.get(caseless_digest(text)) is some(seen)
    and (seen == text or keys.has(caseless_digest(text)))
}

spec fn is_noted(names: Map<FormId, Set<Text>>, id: FormId, name: Str) -> Bool {
  names.get(id) is some(noted) and noted.has(name)
}
