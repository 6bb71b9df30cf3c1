# Notes

## Open questions about the spec
- **Are hints ever soft?** The spec speaks of "hints about fields that belong together" and of fields "declared inseparable". They're taken as one thing, so every hint is binding.
- **May a long string or a wide object be cut?** The spec names only subtrees and list ranges. Both are cut, since refusing them would leave many oversized records unstorable. A hint keeps one whole.
- **What is "the wrong version" wrong against?** Against the root id that the reader is given. Keeping the current root id is the caller's job, and an old root id reads the old version.
- **Should a record be refused if it can't be cut for cheap edits?** No: what fits is accepted, and that outranks rule 7. So if the limit has no room to keep track of its groups, each inseparable value gets a link, and an edit to one rewrites every piece that links to its group. That happens at limits under about 300 bytes, when the ids of the groups in one object (about 75 bytes each) outgrow a piece, and when a measure finds a group over the limit only in the order that it's stored.
- **Is it a small edit to join two hints' values into one group, or to part them?** It's taken not to be. If two hints share only the currency, then adding or removing the currency may rewrite, once, the pieces that one hint's values came from. Changing the currency doesn't.
- **Is it a small edit if the hints change too?** It's taken not to be. A slot names its hint by its position in `inseparable`, so adding or removing a hint may rewrite every piece with slots for the later ones. That hurts a caller who makes a hint for each entry. Adding hints at the end, and leaving `[]` in place of one that goes, avoids it. Links in place of slots would too, but each takes about 85 bytes.

## Rules that must always hold
1. Every piece fits the limit by my own measure, links included.
2. I get back exactly the record that I split, down to the order of its fields and the spelling of its numbers.
3. Fields that I declared inseparable are in one piece, or the split is refused.
4. A piece that's missing, damaged or from another version is reported, and never read as part of my record.
5. The pieces named for a path are enough to read it, and none of them is spare.
6. After an edit, I'm never told to rewrite a piece that I have, or to delete one that the new version needs.
7. A small edit rewrites few pieces, whether or not it touches inseparable fields.
8. A version that an earlier copy of the package stored still reads back, whole or by path.

## Other rules
- A number or a field's name is never cut, so one that's over the limit is refused.
- A wide object may be refused if its names share a start longer than half the limit less about 100 bytes, since its links have to tell them apart.
- Ranges nest at most 998 deep. A measure that lets so little share a piece that a list needs more gets `no_room_for_links`.
- A hint's path that the record doesn't have is skipped, so that hints can name optional fields. One that isn't a JSON Pointer fails with `InvalidPath`.
- Hints that share a value, or of which one names a value inside the other's, are joined into one.
- In a hint, `*` is always a wildcard, and matches a field named `*` along with the rest. In a path to read, it's only that name.
- Inseparable values that have to move get a piece to themselves, as a JSON list, and are refused if that list, in the order of their hints, is over the limit. The piece may have them in another order.
- A field whose name starts with `$` takes one more byte in a piece.
- Whatever the limit, a body is under 1 GiB, which is the most that the JSON parser reads.
- Reading a path checks only the pieces that it needs, so damage elsewhere doesn't stop it.
- A root id is trusted. Forged pieces under a forged root fail as `malformed` or read as some record, which may be far larger than they are.
