# Reviews

## 2027-01-07, at d7c588f
Two bugs, both of time. I found no wrong answer, lost data or panic.

### What I tried
All of it went through the built crate, from a Rust caller that isn't committed.
- 9.7 million random records, under 162,000 random schemas, against a model of my own. They had needs, comparisons, selectors, ties, shared and recursive names, every set of repairs, and three limits. Each cleaned record, error, repair and total agreed.
- Odd decimal text, floats around 2^53 and 2^63, and field names that are empty, digits or control characters.
- A million items, a million unknown fields, texts of 50 MB, the depth limit, a small stack, a chain of 100,000 names, and eight threads on one schema.
- Changing one thing in a large schema or record, and comparing the times. That found both bugs.

### Bugs
**1. With a comparison, numbers that are sent as text make a check take minutes.**
- Schema: `Stop` is a name for a `OneOf` of the integers 0 to 39,999. The root is a list of an `Either` of 100 records. Each is {`type`: its own tag, "t0" to "t99"; `from`: `Stop`; `to`: `Stop`}, where `from` must be less than `to`.
- Input: `check` of 20,000 times `{"type": "t1", "from": "20", "to": "100"}`, which is under 1 MB of JSON.
- Right answer: a rejection with 40,000 errors, in seconds. The same schema without the comparison gives it in 5.6 s, and NOTES.md says that a comparison of the wrong kind is skipped. README.md says that time grows with the record times the schema, and that alternatives which share a definition don't multiply it. See rule 7 in NOTES.md too.
- What it did: the right errors, after **162 s**. With `""` in both fields it took 148 s. With the integers 20 and 100 it passes in 0.7 s.
- A named `Either` does the same, though README.md says that it "counts once, however many fields use it". With n records, `Stop` as n integer ranges, and 2,000 of those items, n = 320 takes 0.7 s and n = 1,280 takes 13 s. Without the comparison they take 0.3 s and 1.1 s.

**2. A schema whose alternatives share a long list of codes takes minutes and gigabytes to compile.**
- Input: `Code` is a name for a `OneOf` of the 70,000 texts "C00000" to "C69999", about as many as there are diagnosis codes. The root is an `Either` of 300 records. Each is {`type`: its own tag; `code0` to `code7`: `Code`, optional}.
- Right answer: a schema, in a second or so, since the list is written once. If the first record alone has no code fields, the same schema compiles in 0.04 s and 40 MB. README.md warns of no cost in compiling.
- What it did: it compiled, after **153 s and 2 GB**. With 100 records it took 39 s and 800 MB. With 50 records and two code fields, it took 3.8 s and 470 MB.

### Gaps for the owner to decide
These follow the rules as they're written, so I don't count them as bugs. I saw each one.
1. **Blank text can meet a need.** If `currency` takes any text, `{"currency": "", "discount": 5}` passes, even with Blank allowed. So a discount is stored with no usable currency. The open question in NOTES.md only holds where `currency` refuses a blank, as a `OneOf` does.
2. **A broken need, or a slip that could be repaired, can end in a field being dropped without a word.** Take either {`sku`; `discount` and `currency`, optional, with the need} or {`sku`, with unknown fields dropped}. `{"sku": "k", "discount": 5}` is cleaned to `{"sku": "k"}`, with no error or repair. With an optional integer `quantity` in the first, `"quantity": "3"` is dropped too, though Number is allowed. If the second keeps unknown fields, the discount is stored without a currency.
3. **A repair can hide a missing field, and not just through case.** Under either {`id`: text; `token`: text} or {`id`: an integer}, `{"id": "12"}` is repaired to `{"id": 12}`, and isn't told about its token. The repair is listed.
4. **A default can make a need break.** If `discount` is 0 by default, `{"sku": "k"}` gets `currency: is required with discount`, though the partner sent no discount. That's the first open question in NOTES.md.
5. **A tie can read as if there were no other choice.** Under either the listed value 0 or an integer from 10 to 20, 21 gets `must be 0`. The rule for ties is settled, but its example is of two ranges.
6. **Costs that README.md names.** A good record with 200,000 small items, under 50 alternatives, takes 1.4 GB. Against 70,000 codes, 20,000 good values take up to 25 s, and 100 bad ones take 1.3 GB.

## 2027-01-07, a second review, at 5b23b93
One more bug, also of time. I found no wrong answer, leak or panic. The code hasn't changed since the review above, so its two bugs stand.

### What I tried
I looked where that review didn't, through the released crate, from a Rust caller that isn't committed.
- A service that stays up: over half a million checks and compiles, including rejections, refusals and calls that a limit stopped. Its memory stayed under 10 MB.
- 80,000 short-lived threads, 2,000 at once, 20,000 schemas at once, and schemas that are compiled on one thread and dropped on another.
- 12,000 memory limits, from four threads on one schema. Each call gave the whole answer or `TooLarge`.
- Lists up to 200,000 deep with the depth limit raised, on stacks of 64 KB to 512 MB. Each gave an answer or `TooDeep`.
- 5 million decimal texts against Rust's parser, 500,000 near matches for Listed, and every Unicode character in a field's name.
- The cost of large defaults, and of compiling a named `Either` that many fields use. The first found the bug.
- The gaps that README.md and NOTES.md name and that the review above didn't list.

### Bug
**1. A default that lists many allowed values makes a 1 KB record take minutes.**
- Schema: a list of {`ship_to`: a list of a `OneOf` of the 8,000 postcodes "10000" to "17999", by default all of them}.
- Input: `check` of 300 times `{}`.
- Right answer: the 300 items with their default filled in, in about a second. With text of length 5 in place of the `OneOf`, the same cleaned record takes 0.9 s, so its size isn't the reason. README.md says that time grows with the size of the record times that of the schema, and only warns that large defaults take memory. See rule 7 in NOTES.md too.
- What it did: it cleaned the record, after **183 s**. With 2,000 postcodes it took 13 s, so the time grows with the square of the schema. With only 250 codes, as for countries, 20,000 items take 13 s, against 1.9 s as text.

### Gaps for the owner to decide
These follow the rules as they're written, so I don't count them as bugs. I saw each one.
1. **A card payment can still be told to send an IBAN.** Take either {`method`: "visa" or "amex"; `number`: text of length 16; `expiry`: text; `currency`: "EUR" or "USD"} or {`method`: "sepa"; `iban`; `currency`: "EUR"}. A visa payment in EUR with a short number is told just that. Now add a saved card, {`method`: "visa" or "amex"; `token`; `currency`}. Two alternatives list "visa", so `method` is no longer a selector, and the same payment gets `iban: is required`, two unknown fields and `method: must be "sepa"`. A `method` that may also be `Null` can misdirect a payment in the same way.
2. **A good record can lose a field, though the first alternative would keep it all.** Take either {`country`, `currency` and `note`: text; `quantity`, by default 1} or {`country`: "DE" or "FR"; `currency`: "EUR" or "USD"; with unknown fields dropped}. `{"country": "DE", "currency": "EUR", "note": "fragile"}` comes back with no `note` or `quantity`, and no error or repair. With "US" it has both.
3. **Number reads "12.000" as 12.** A German spreadsheet means twelve thousand, and the smaller quantity passes. The repair is listed.
4. **Comparing by bytes suits dates, but not times.** Where `from` must be at most `to`, "2027-01-07T12:00:00Z" to "2027-01-07T13:00:00+05:00" passes, though it ends four hours before it starts. From the same time to "2027-01-07T12:00:00.5Z" is rejected.
5. **A memory limit doesn't bound the whole call.** Under a limit of 100 MB, 20,000 empty items that each get a default of 20 nested records were cleaned, and the process grew from 3 MB to 357 MB.
6. **An invisible character in a name is printed as it is.** If a CSV file's byte order mark ends up in its first name, the partner reads `sku: is required` and `["sku"]: isn't a known field`.
7. **A named `Either` only "counts once" in a check, and not in compiling.** Let `Code` be an `Either` of 70,000 `OneOf`s with one text each. One record with 2,400 fields that are each `Null` or `Code` takes 44 s and 3.9 GB to compile. If `Code` is a single `OneOf`, it takes 2.4 s and 40 MB. Try this beside a fix for the second bug above, since it needs no record alternatives.
8. **Costs that README.md names.** A good list of 5 million small integers takes 1.6 GB, or 2.9 GB if their shape is a name that another field uses too. Refusing a default of 4,000 codes that are all in the wrong case takes 2.1 GB, and the refusal's text is 192 MB.
