# Notes

## Rules that must always hold
1. A cleaned record passes again unchanged. So does a repaired one, even with no repairs allowed.
2. Every error points to a real field, or to the place where a missing one belongs, in the record as it was sent. What it says is true of that place, as its value was read. If it gives allowed values, it leaves out none that the place's own alternatives list.
3. A schema is refused if one of its defaults breaks that field's own limits. Defaults are never repaired.
4. A record that still breaks the schema after the allowed repairs never gets through, and one that follows it is never rejected. Needs are part of the schema, so where an alternative cleans a record to one with a need's first field, that has the second too.
5. No value that the partner sent is changed, except by an allowed repair at its place. A value that one of its place's own alternatives accepts as sent is never repaired, and a record that passes without repairs is cleaned the same way whichever are allowed.
6. Listed never picks between two texts that are listed for fields of one name, anywhere in the schema.
7. When no alternative fits, the errors come from the one that the sender most likely meant. A rejected record whose selectors, after any repairs, name just one alternative gets exactly the errors that it would get if that were the only one, except that rule 6 still goes by the whole schema. Selectors never decide whether a schema compiles, whether a record passes, or how it's cleaned.
8. A limit only shortens a list of errors or repairs. Those that are listed are the first ones, as many as there's room for, and a rejection has at least one. The rest are counted exactly, and don't pile up in memory. The count, the verdict, the cleaned record and the closest alternative are the same under every limit.
9. No record can hang the import service, however its alternatives nest. A long list of allowed values isn't paid for again by each default that's filled in, by each alternative's comparison, or, in compiling, by each field that names it.

## Other rules that a user would notice

### Values and defaults
- A null is a value, and not a missing field. Unless Blank is allowed, it doesn't get the default, and needs a `Null` alternative.
- 3.0 isn't an integer, though Number can make it one. But 1 and 1.0 are equal in a comparison or a list of allowed values, even inside a listed list or record.
- A text's length is in Unicode code points.
- A default is cleaned as if it had been sent, so `{}` gets its own fields' defaults.

### Comparisons and needs
- A comparison is between two fields of the same record, and can't reach into a nested one.
- A comparison uses the default of a field that's left out, and the number that a value is judged as, even if no repair is accepted. It's skipped if a field is null, is absent with no default, or is of the wrong kind, which is an error anyway.
- A broken comparison is reported on its left field, or on the right one if only that was sent. Its text gives the other field as `["5"]` if that name starts with a digit or isn't a plain word.
- A need goes one way, and two fields may need each other. It doesn't matter whether their values are right. Needs apply at any depth, with or without repairs.
- Each broken need is one error, at the place where the second field belongs, so one that's written twice gives its error twice. It adds none if the second field is required or has a default.
- A blank that's taken as left out is absent on either side of a need, unless it gets a default.

### Alternatives
- An alternative that takes a record as it is, such as `Anything`, keeps the others from filling in their defaults, even those that come before it.
- A tie isn't broken by the nearer limit. So under "1 to 2, or 80 to 90", 79 is told that it must be at most 2.
- A place only has selectors if it has two or more record alternatives. Those that are reached through `Named` or a nested `Either` count, and those that aren't records play no part. A selector may be required, optional or have a default.
- A field that takes listed values or `Null` isn't a selector. It can be one if null is in the `OneOf`, and so can an `Either` of several `OneOf`s.
- A tag or a selector that's taken as left out doesn't name an alternative, even if its default would.

### Repairs
- Repairs apply at any depth. Each record or list alternative is judged with its own repairs, and only the winner's are made. Errors, comparisons, needs, selectors, tags and the count of known listed values all go by the repaired values, and a blank field's name still counts as known.
- Repairs are listed in the order that errors at those values would have, and a rejection lists none. One prints as in `items[0].quantity: was read as a number`, and never quotes what was sent. Filling in a default or dropping an unknown field isn't a repair.
- Decimal text is an optional minus, ASCII digits with no needless leading zero, and perhaps a point and more digits. If it's whole, it becomes that exact integer, and has to fit in an `i64`. Otherwise it becomes the nearest float, and may have 15 digits at most, counting every one that's written.
- If no repair is accepted, but Number is allowed and can read the value, and the place takes numbers, it's judged as that number. So under "1 to 99", "150" is told that it must be at most 99. Any other value is judged as sent.
- Listed ignores spaces around the sent text, and not around a listed one. A text that's listed twice counts as one. Listed doesn't repair a text that matches two, even if it has the case of one of them, but a later repair such as Truth may.
- Nothing is repaired inside a listed list or record, or inside an unknown field that's kept. A name inside a listed record doesn't count as a field for Listed, so listing `{"unit": "MW"}` doesn't stop a `unit` field's "MW" from becoming "mW".

### Errors and refusals
- A record's or a list's own errors come before those of its parts. A record's are for missing fields, unknown fields, comparisons and then needs, each in the order that they were written or sent. A missing record is one error.
- If no alternative takes a value's kind, there's one error, which names all the kinds that would do.
- An error that a value isn't listed gives the values of every `OneOf` among that value's own alternatives, whatever their kind. They come in the schema's order, each once, as it was first written.
- A `OneOf` for the same field in another record alternative only counts if none of the selector values that were sent is listed by any alternative. An unlisted selector is then told the values of all of them, as in `method: must be "card" or "invoice" or "cash"`. The other errors still come from the closest alternative, as does the error for a selector that's missing or of the wrong kind.
- A selector's value is of the wrong kind if the closest alternative lists none of that kind. So where the alternatives list "card" and 1, 2 may be told that it must be text.
- An error's text never quotes a value that was sent. It does name an unknown field, with JSON escapes for control characters, line breaks and marks that change the text's direction. A `path` keeps the name as it was sent.
- Characters that can't be seen are escaped wherever a name is given in JSON, even inside a listed record, but not in a listed text. They are U+FEFF, U+00AD, U+200B to U+200D, U+2060 to U+2064, and every Unicode space but the plain one.
- Besides a bad default, a schema is refused for an empty range or list of choices, a limit that isn't finite, an allowed value that is or holds NaN (an infinity is fine), a repeated field, an undefined name, a name that stands for itself, a default that would be filled in without end, a comparison of a field with itself, a comparison whose fields aren't both numbers or both text, two defaults that break a comparison, or a need that names an undeclared field or the same field twice. Only the first flaw is reported, and unused definitions count.
