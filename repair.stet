// The repairs that a caller may allow.

// A sort of repair. Each ignores ASCII case, and spaces, tabs, CRs and LFs around the sent text.
pub type RepairSort =
  // "true" or "false" becomes true or false.
  | truth
