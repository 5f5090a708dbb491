// Locations inside a record.

import json
import ./value { Value }

// One move down from a record or a list. Indexes count from 0.
pub type Step = field(Text) | index(Size)

// Writes a path as in `items[2].quantity`. A name that isn't a plain word is quoted, as in
// `["a.b"]`, so that a sender can't make one location read as another.
pub fn path_text(path: [Step]) -> Text {
  var text = ""
  for step in path {
    match step {
      :index(index) => text.add("[{index}]")
      :field(name) if not is_word(name) => text.add("[{quoted(name)}]")
      :field(name) => text.add(if text.is_empty() { name } else { ".{name}" })
    }
  }

  text
}

// Writes a field's name inside a sentence, where one such as `5` would read as a number.
pub fn name_text(name: Str) -> Text {
  if is_word(name) and not name[0].is_digit() { name } else { "[{quoted(name)}]" }
}

fn is_word(name: Str) -> Bool {
  not name.is_empty() and name.bytes.all(byte => byte.is_letter() or byte.is_digit() or byte == '_')
}

// JSON allows some characters that start a line, turn text around or can't be seen, so those are
// escaped too.
fn quoted(name: Str) -> Text {
  quote_escaping(name, char => char.is_unsafe_to_print() or is_invisible(char))
}

// With one of these in it, a name looks just like another.
pub fn is_invisible(char: Char) -> Bool {
  (char.is_space() and char != ' ')
    or char is '\u{feff}' | '\u{ad}' | '\u{200b}'..='\u{200d}' | '\u{2060}'..='\u{2064}'
}

// Writes a name in JSON, and escapes these characters besides those that JSON has to.
pub fn quote_escaping(name: Str, is_escaped: fn(Char) -> Bool) -> Text {
  var text = ""
  for char in json.quote(name).chars {
    if is_escaped(char) {
      var units = List<u16>()
      units.extend_utf16("{char}")
      for unit in units { text.add("\\u{Int(unit).hex(4)}") }
    } else {
      text.push_char(char)
    }
  }

  text
}

// The part of a value that a path leads to, if there is one.
pub spec fn part_at(whole: Value, path: [Step]) -> Value? {
  last = path.last() else return whole
  match (part_at(whole, path[..path.size - 1]), last) {
    (some(:list(items)), :index(index)) => items.get(index)
    (some(:record(members)), :field(name)) => members.get(name)
    else => none
  }
}
