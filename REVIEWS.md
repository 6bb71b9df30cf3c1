# Reviews

## 2027-01-09, of ae39ae4
One bug, of speed. No wrong answer, lost data or panic was found when `apply` had the version's own rules.

### Bug: a call with many edits takes minutes, if a hint names an item by position under a wildcard
**Input.** Split `{"cover":1,"albums":[…]}` at 64,000, under the hint `["/cover", "/albums/*/photos/0"]`. It has 20,000 albums, and album `i` is `{"title":"album <i>","photos":[1,2,3]}`. That's 809 KB, in 25 pieces. In one call of `apply`, move `/albums/<i>/photos/2` to `/albums/<i>/photos/0` for every `i`.

**Right answer.** The new version, in about a second or less. The call fetches 25 pieces and writes 25, and the ticket on editing (f022aa2) says that "time and memory follow what's fetched and added". README.md warns that such a shift fetches the places of the hint's values, but those are fetched once, and its only warning about slow hints is for thousands of them. Splitting the edited record takes 0.14 s. The same call takes 0.11 s with no hint, and 0.19 s under `["/albums/*/title", "/albums/*/photos/0"]`.

**What it did.** It took **194 s**, and gave the right record. Adding `7` at `/albums/<i>/photos/0` for every `i` took 203 s, so it isn't only moves. The time goes with the edits times the albums: the first 1,000 of those moves take 9 s, and 4,000 adds to 4,000 albums take 7 s. Adding at `/rows/<i>/0` under `["/head", "/rows/*/0"]` is slow in the same way.

### For the owner to decide
README.md names both of these, so they aren't counted as bugs.
1. **Forgetting the hints in a move can lose the record.** `inseparable` is optional, so `Rules { limit }` is an easy slip. Split `{"a":A,"b":B}` at 4,000 under `["/*/currency", "/*/lines/*/price"]`, where A and B are orders of 300 and 200 lines. Move `/a` to `/b/lines/0` with the same limit and no hints. `apply` succeeds, and so does `unneeded` with only the new root kept, but `reassemble` of that root fails as `malformed`. A caller who has cleared by then has no version that reads back. Should such a call be refused?
2. **Two everyday moves still fetch the whole value.** Renaming `/lines` to `/items` in the 8 MB order fetches all 171 pieces under `["/lines/*/sku", "/lines/*/price"]`, to write one. So does moving `/lines` to `/old/lines` with no hint, which is the open question in NOTES.md. Is the first acceptable too?

### What was tried
All of it went through the public calls, against a separate model of the edits and a separate decoder of the pieces.
- About 1.6 million generated calls of mixed edits and moves, at limits of 150 to 3,000. After each that succeeded, the store was cleared, and checked for the record, values by path, sizes, hints, spare pieces and removed values. Each refusal was compared with a split's. They covered:
  - hints that overlap, nest, repeat, name positions or come in pairs
  - repeated content, very long names, and measures by bytes, characters, blocks, escaped size and gzip (whose sizes weren't checked again)
  - versions stored by two earlier copies, 540d44e and d3271c4
  - wide objects that are sorted, nearly sorted or shuffled, with `$`, `~`, `/`, NUL and emoji in names, and values that look like links
- 3,400 long series of moves and removals, compared with a fresh split for the count of pieces and the length of paths.
- The cost of moves in records of up to 15 MB under a score of hints, and calls of up to 100,000 moves.
- Moves at the limit of 256 levels, odd numbers and malformed paths, and what a new split rewrites in repetitive lists and text.
- Nesting a value 40,000 levels deep by moves, moving it into a tied value and removing that, in one call. It succeeds, in 108 s. No real caller would do it.
