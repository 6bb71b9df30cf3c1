# Notes

## Open questions about the spec
- **Are hints ever soft?** The spec speaks of "hints about fields that belong together" and of fields "declared inseparable". They're taken as one thing, so every hint is binding.
- **May a long string or a wide object be cut?** The spec names only subtrees and list ranges. Both are cut, since refusing them would leave many oversized records unstorable. A hint keeps one whole.
- **What is "the wrong version" wrong against?** Against the root id that the reader is given. Keeping the current root id is the caller's job, and an old root id reads the old version.

## Rules that must always hold
1. Every piece fits the limit by my own measure, links included.
2. I get back exactly the record that I split, down to the order of its fields and the spelling of its numbers.
3. Fields that I declared inseparable are in one piece, or the split is refused.
4. A piece that's missing, damaged or from another version is reported, and never read as part of my record.
5. The pieces named for a path are enough to read it, and none of them is spare.
6. After an edit, I'm never told to rewrite a piece that I have, or to delete one that the new version needs.
7. A small edit rewrites few pieces.
