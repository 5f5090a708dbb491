# Notes

## Open questions about the spec
- **Does "cleaned up" include converting values,** such as the text "3" to the number 3? Taken as no, since a guess would hide a partner's mistake. Cleaning fills in defaults, and drops unknown fields where the schema asks for that.
- **Which fields can be compared?** Taken as two fields of the same record. A comparison can't reach into a nested record.
- **What if several alternatives fit?** One that takes the record just as it is always wins, even over an earlier one that would fill in a default. Otherwise a cleaned record could change when it's checked again.

## Rules that must always hold
1. A cleaned record passes again unchanged.
2. Every error points to a real field, or to the place where a missing one belongs.
3. A schema is refused if one of its defaults breaks that field's own limits.
4. A record that breaks the schema never gets through, and one that follows it is never rejected. A rejection has at least one error.
5. Cleaning never changes a value that the partner sent.
6. When no alternative fits, the errors come from the one that the sender most likely meant.
7. No record can hang the import service, however its alternatives nest.
