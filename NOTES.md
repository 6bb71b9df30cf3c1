# Notes

## Open questions about the spec
- Is it enough that pieces are full, or should they also be as few as a fresh split's? Under a compressing measure, edits can make neighbors repeat each other. Giving 6,000 tokens one of 60 values leaves 78 pieces that are 59% full, where a fresh split has 14 that are 82% full. Today that's accepted, since finding it would have most edits fetch two more pieces.

## Rules that must always hold
1. Every piece fits the limit by my own measure, links included.
2. I get back exactly the record that I split, down to the order of its fields and the spelling of its numbers. An edited version reads back as if I'd made those edits to the whole record. After a move, it reads back as if I'd removed the value and added it at the destination.
3. Fields that I declared inseparable are in one piece, or the split or the edit is refused.
4. A piece that's missing, damaged or from another version is reported, and never read as part of my record.
5. The pieces named for a path are enough to read it, and none of them is spare.
6. After an edit, I'm never told to rewrite a piece that I say I have or that was just fetched, or to delete one that a version I keep needs.
7. A small edit rewrites few pieces, whether or not it touches inseparable fields. Made to a stored version, it also fetches few, however large the record is. A move ordinarily fetches and writes few, however large the value is. "Few" is an average.
8. A version that an earlier copy of the package stored still reads back, whole or by path, and can be edited.
9. After any number of edits, the pieces are about as full as a fresh split's by my own measure, a path needs about as few, and no removed value lingers in them.
10. Whatever hints I give to an edit, the call fails or its version reads back as the edited record, whole and by path. A version's own hints are never refused as differing.
11. A call's time follows what it fetches and edits, whatever positions my hints name.

## Other rules
- Rules 3, 7 and 9 hold for edits that are given the version's own rules.
- Every hint is binding.
- A long string or a wide object may be cut, unless a hint keeps it whole.
- A piece is from the wrong version if it isn't the one that the given root id leads to. Keeping the current root id is the caller's job, and an old root id reads the old version.
- What fits is accepted, and that outranks rule 7. So if the limit has no room to keep track of its groups, each inseparable value gets a link, and an edit to one rewrites every piece that links to its group. That happens at limits under about 300 bytes, when the ids of the groups in one object (about 75 bytes each) outgrow a piece, and when a measure finds a group over the limit only in the order that it's stored.
- It isn't a small edit to join two hints' values into one group, or to part them. If two hints share only the currency, then adding or removing the currency may rewrite, once, the pieces that one hint's values came from. Changing the currency doesn't.
- It isn't a small edit if the hints change too. A slot names its hint by its position in `inseparable`, so adding or removing a hint may rewrite every piece with slots for the later ones. Adding hints at the end, and leaving `[]` in place of one that goes, avoids it.
- A number or a field's name is never cut, so one that's over the limit is refused.
- A wide object may be refused if its names share a start longer than half the limit less about 100 bytes, since its links have to tell them apart.
- Ranges nest at most 998 deep. A measure that lets so little share a piece that a list needs more gets `no_room_for_links`.
- A hint's path that the record doesn't have is skipped, so that hints can name optional fields. One that isn't a JSON Pointer fails with `InvalidPath`.
- Hints that share a value, or of which one names a value inside the other's, are joined into one.
- In a hint, `*` is always a wildcard, and matches a field named `*` along with the rest. In a path to read or to edit, it's only that name.
- Inseparable values that have to move get a piece to themselves, as a JSON list, and are refused if that list, in the order of their hints, is over the limit. The piece may have them in another order.
- A field whose name starts with `$` takes one more byte in a piece.
- Whatever the limit, a body is under 1 GiB, which is the most that the JSON parser reads.
- Reading a path checks only the pieces that it needs, so damage elsewhere doesn't stop it.
- A root id is trusted. Forged pieces under a forged root fail as `malformed` or read as some record, which may be far larger than they are.
- Hints are the same only if they're the same paths in the same order, so even an added `[]` is a difference. A call that fetches nothing isn't refused for its hints.
- Edits apply in order, and all or nothing. The first that can't apply is the one that's named, and positions count from 0.
- Only the final record of a list of edits is held to the limit, the depth and the hints.
- An edit is refused only where a split would be, but may be accepted where one wouldn't: at a limit with barely room for links, or when a measure finds a group over the limit only in the order of its hints. A measure that finds a part larger than the whole may also refuse an edit that a split would accept.
- Refusing an edit's values as inseparable fetches the places of all of them, so as to name them.
- An edit to a stored version needn't part two hints' values that are no longer joined. They may share a piece until it's full.
- Nor need a move take values out of their group's piece when they leave their hint. They may stay until it's full, but no longer cause a refusal.
- An edit fetches only what it needs, so damage elsewhere doesn't stop it. Swapping the whole record fetches nothing, and nor does an empty list of edits, or moving the empty path to itself.
- In an edit's path, `-` means the end of a list only as the last step of an add, or of a move's destination. In an object it's a name.
- A call that only moves values onto themselves gives the old root and nothing to write, whatever edits made that version.
- Rules 2, 3 and 9 and the limit on depth outrank the cost of a move. It fetches as much of the value as it takes to keep them.
- Clearing lists each stored id that no kept version needs once, in the order given. It lists nothing if a needed piece is missing or damaged.
