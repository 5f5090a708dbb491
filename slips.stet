// What a sender meant by a value that's written the wrong way, whatever its place.

import ./value { Value }

// `trim` would also remove form feeds.
const padding = ascii_set(" \t\r\n")

pub fn as_truth(value: Value) -> Value? {
  :text(text) = value else return none
  if spells(text, "true") { return :bool(true) }
  if spells(text, "false") { return :bool(false) }

  none
}

fn spells(sent: Str, word: Str) -> Bool { sent.trim_chars(padding).equals_no_case_ascii(word) }
