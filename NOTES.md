# Notes

## Open questions about the spec
- Do the names inside a listed record count as names of fields? For now they do for printing, so characters that can't be seen are escaped in them. They don't for Listed, which repairs nothing there: listing `{"unit": "MW"}` as a whole doesn't stop a `unit` field's "MW" from becoming "mW".

## Rules that must always hold
1. A cleaned record passes again unchanged. So does a repaired one, even with no repairs allowed.
2. Every error points to a real field, or to the place where a missing one belongs, in the record as it was sent.
3. A schema is refused if one of its defaults breaks that field's own limits. Defaults are never repaired.
4. A record that still breaks the schema after the allowed repairs never gets through, and one that follows it is never rejected. A rejection has at least one error.
5. No value that the partner sent is changed, except by an allowed repair at its place. A value that one of its place's own alternatives accepts as sent is never repaired.
6. When no alternative fits, the errors come from the one that the sender most likely meant. A rejected record whose selectors name just one alternative gets exactly the errors that it would get if that were the only one. Selectors go by the repaired values. The one exception is rule 15, which goes by the whole schema.
7. No record can hang the import service, however its alternatives nest.
8. Selectors only affect errors. They never decide whether a schema compiles, whether a record passes, or how it's cleaned.
9. What an error says is true of the place that it points to, as its value was read. If it gives allowed values, it leaves out none that the place's own alternatives list.
10. A rejection lists no more errors than the limit. They're the first of those that any higher limit would give, and none is left out while there's room for it. Those that are left out don't pile up in memory.
11. The count of all errors is exact. It, the verdict, the cleaned record and the closest alternative are the same under every limit.
12. A record that passes without repairs is cleaned the same way, with no repairs, whichever are allowed.
13. Every repair is counted, and listed while there's room. Rules 10 and 11 hold for a cleaned record's repairs as they do for a rejection's errors.
14. An alternative never accepts a record that breaks one of its needs, with or without repairs. So where it cleans a record to one with a need's first field, that has the second too.
15. Listed never picks between two texts that are listed for fields of one name, anywhere in the schema.
16. A long list of allowed values isn't paid for again by each default that's filled in, by each alternative's comparison, or, in compiling, by each field that names it.

## Other rules that a user would notice
- Unless a repair is allowed, cleaning never converts a value, such as the text "3" to the number 3. It fills in defaults, and drops unknown fields where the schema asks for that.
- A null is a value, and not a missing field. Unless Blank is allowed, it doesn't get the default, and needs a `Null` alternative.
- 3.0 isn't an integer, though Number can make it one. But 1 and 1.0 are equal in a comparison or a list of allowed values, even inside a listed list or record.
- A text's length is in Unicode code points. Texts are ordered by their bytes, which suits ISO dates, but not times whose zones or fractions differ.
- A default is cleaned as if it had been sent, so `{}` gets its own fields' defaults.
- A comparison is between two fields of the same record, and can't reach into a nested one.
- A comparison uses the default of a field that's left out. It's skipped if a field is null, is absent with no default, or is of the wrong kind, which is an error anyway.
- A broken comparison is reported on its left field, or on the right one if only that was sent. Its text gives the other field as `["5"]` if that name starts with a digit or isn't a plain word.
- A need's first field is always there if it has a default, and the schema isn't refused for that. A blank that's taken as left out is absent, on either side of a need.
- A need that's written twice gives its error twice.
- A record's or a list's own errors come before those of its parts. A record's are for missing fields, unknown fields, comparisons and then needs, each in the order that they were written or sent. A missing record is one error.
- If no alternative takes a value's kind, there's one error, which names all the kinds that would do.
- An alternative that takes a record as it is, such as `Anything`, keeps the others from filling in their defaults, even those that come before it.
- A tie goes to the first alternative, and not to the nearer limit. So under "1 to 2, or 80 to 90", 79 is told that it must be at most 2.
- A field that takes listed values or `Null` isn't a selector. It can be one if null is in the `OneOf`, and so can an `Either` of several `OneOf`s.
- A selector's value is of the wrong kind if the closest alternative lists none of that kind. So where the alternatives list "card" and 1, 2 may be told that it must be text.
- Listed ignores spaces around the sent text, and not around a listed one. A text that's listed twice counts as one, and a text that matches two isn't repaired, even if it has the case of one of them.
- A text that Listed doesn't repair, since it matches two, may still get a later repair, such as Truth.
- Every digit that's written counts toward the 15 that decimal text may have, so "0.12345678901234" is read as a number and "0.123456789012345" isn't.
- Nothing is repaired inside a listed list or record, or inside an unknown field that's kept.
- A value that's judged as a number, though no repair is accepted, is that number in a comparison too.
- A tag or a selector that's taken as left out doesn't name an alternative, even if its default would.
- An error's text never quotes a value that was sent. It does name an unknown field, with JSON escapes for control characters, line breaks and marks that change the text's direction, and for characters that can't be seen: U+FEFF, U+00AD, U+200B to U+200D, U+2060 to U+2064, and every Unicode space but the plain one. Those last are escaped wherever a name is given in JSON, even inside a listed record, but not in a listed text. A `path` keeps the name as it was sent.
- A schema is also refused for an empty range or list of choices, a limit that isn't finite, an allowed value that is or holds NaN, a repeated field, an undefined name, a name that stands for itself, a default that would be filled in without end, a comparison of a field with itself, a comparison whose fields aren't both numbers or both text, two defaults that break a comparison, or a need that names an undeclared field or the same field twice. Only the first flaw is reported, and unused definitions count. An infinity may be listed, and there's no further search for parts of a schema that can't be met.
