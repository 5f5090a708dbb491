// The repairs that a caller may allow, and how one is reported.

import ./path { Step, path_text }
import ./value { Kind }

// The sorts of repair, in the order that they're tried. Each ignores ASCII case, and spaces, tabs,
// CRs and LFs around the sent text.
pub table RepairSort | words: Str {
  // Text that matches just one of the place's listed texts becomes that text. In a field, it also
  // has to match no other text that's listed for a field of that name, anywhere in the schema.
  listed             | "was read as a listed value"
  // A whole float below 2^53 in size becomes an integer, and decimal text becomes a number.
  number             | "was read as a number"
  // "true" or "false" becomes true or false.
  truth              | "was read as true or false"
  // Null or empty text, in a field that's optional or has a default, counts as left out.
  blank              | "was taken as left out"
}

// The kind of value that a repair gives. Only the alternatives for that kind have a say in it.
pub table kind_given(sort: RepairSort) -> Kind? {
  :listed => :text
  :number => :number
  :truth  => :bool
  :blank  => none
}

// A repair that was made, and its location in the record as that was sent. Its text never quotes
// the value, so that doesn't leak into logs.
pub data Repair { path: List<Step>, sort: RepairSort }

pub Repair is Shown {
  fn text(self) -> Text {
    if @path.is_empty() { @sort.words } else { "{path_text(@path)}: {@sort.words}" }
  }
}
