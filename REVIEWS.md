# Reviews

## 2027-01-09, of ae39ae4
One bug, of speed. No wrong answer, lost data or panic was found when `apply` had the version's own rules.

### Bug: a call with many edits takes minutes, if a hint names an item by position under a wildcard
**Input.** Split `{"cover":1,"albums":[…]}` at 64,000, under the hint `["/cover", "/albums/*/photos/0"]`. It has 20,000 albums, and album `i` is `{"title":"album <i>","photos":[1,2,3]}`. That's 809 KB, in 25 pieces. In one call of `apply`, move `/albums/<i>/photos/2` to `/albums/<i>/photos/0` for every `i`.

**Right answer.** The new version, in about a second or less. The call fetches 25 pieces and writes 25, and the ticket on editing (f022aa2) says that "time and memory follow what's fetched and added". README.md warns that such a shift fetches the places of the hint's values, but those are fetched once, and its only warning about slow hints is for thousands of them. Splitting the edited record takes 0.14 s. The same call takes 0.11 s with no hint, and 0.19 s under `["/albums/*/title", "/albums/*/photos/0"]`.

**What it did.** It took **194 s**, and gave the right record. Adding `7` at `/albums/<i>/photos/0` for every `i` took 203 s, so it isn't only moves. The time goes with the edits times the albums: the first 1,000 of those moves take 9 s, and 4,000 adds to 4,000 albums take 7 s. Adding at `/rows/<i>/0` under `["/head", "/rows/*/0"]` is slow in the same way.

### For the owner to decide
README.md names both of these, so they aren't counted as bugs.
1. **Forgetting the hints in a move can lose the record.** `inseparable` is optional, so `Rules { limit }` is an easy slip. Split `{"a":A,"b":B}` at 4,000 under `["/*/currency", "/*/lines/*/price"]`, where A and B are orders of 300 and 200 lines. Move `/a` to `/b/lines/0` with the same limit and no hints. `apply` succeeds, and so does `unneeded` with only the new root kept, but `reassemble` of that root fails as `malformed`. A caller who has cleared by then has no version that reads back. Should such a call be refused?
2. **Two everyday moves still fetch the whole value.** Renaming `/lines` to `/items` in the 8 MB order fetches all 171 pieces under `["/lines/*/sku", "/lines/*/price"]`, to write one. So does moving `/lines` to `/old/lines` with no hint, which is the open question in NOTES.md. Is the first acceptable too?

### What was tried
All of it went through the public calls, against a separate model of the edits and a separate decoder of the pieces.
- About 1.6 million generated calls of mixed edits and moves, at limits of 150 to 3,000. After each that succeeded, the store was cleared, and checked for the record, values by path, sizes, hints, spare pieces and removed values. Each refusal was compared with a split's. They covered:
  - hints that overlap, nest, repeat, name positions or come in pairs
  - repeated content, very long names, and measures by bytes, characters, blocks, escaped size and gzip (whose sizes weren't checked again)
  - versions stored by two earlier copies, 540d44e and d3271c4
  - wide objects that are sorted, nearly sorted or shuffled, with `$`, `~`, `/`, NUL and emoji in names, and values that look like links
- 3,400 long series of moves and removals, compared with a fresh split for the count of pieces and the length of paths.
- The cost of moves in records of up to 15 MB under a score of hints, and calls of up to 100,000 moves.
- Moves at the limit of 256 levels, odd numbers and malformed paths, and what a new split rewrites in repetitive lists and text.
- Nesting a value 40,000 levels deep by moves, moving it into a tied value and removing that, in one call. It succeeds, in 108 s. No real caller would do it.

## 2027-01-09, of 7b6adb7
The code is as in the review above, so its bug is still open. There's one new bug, of wasted pieces. No wrong answer, lost data or panic was found when `apply` had the version's own rules.

### Bug: under a measure of compressed bytes, edits can leave nearly every piece almost empty
**Input.** The limit is 4,000, the measure is `gzip.compress(body).size`, and there are no hints. Split `{"sessions":[…]}`, with 20,000 sessions. Session `i` is `{"id":<i>,"token":"<T>"}`, where T is the SHA-256 of `i` in decimal, as 64 hex digits. That gives 259 pieces. By `apply`, mask each `/sessions/<i>/token`, by replacing it with 64 asterisks. Then clear, with only the new root kept.

**Right answer.** About 14 pieces, of which a session needs 2, as in a fresh split of the edited record. Rule 9 in NOTES.md says that after any number of edits "the pieces are about as full as a fresh split's", and README.md that "Ranges stay about half full or more". README.md suggests this measure, and neither makes an exception for it.

**What it did.** It left **259 pieces**, and a session needs 3. The median piece measures 239 of its 4,000, where the fresh split's measures 2,995. So the store holds 18 times as many items, and each whole read fetches them all. The record reads back right. It's the same in one call, or with a call for each edit, in order or shuffled.

| The same, except | Pieces | In a fresh split |
|-|-|-|
| 100,000 sessions at a limit of 64,000, in one call | 79 | 5 |
| The tokens are the members of a wide object, in one call | 261 | 15 |
| 63 asterisks, with a call for each, in order | 55 | 16 |
| `"[redacted]"`, with a call for each, in order | 29 | 13 |
| 63 asterisks, in one call, which is right | 14 | 16 |

Counting characters shows it too. In a list of 20,000 different strings of 30 digits, at a limit of 4,000, replacing each with 10 Chinese characters leaves 226 pieces, where a fresh split has 90.

### More on the bug in the review above
The position needn't be under a wildcard. Split an order of 20,000 lines at 64,000, under `["/lines/0/sku", "/lines/*/price"]`, and remove `/lines/0` 15,000 times in one call. That takes **117 s**, against 0.06 s under `["/currency", "/lines/*/price"]`. The result is right.

### For the owner to decide
**Giving `apply` the same hints in another order can make `read` return other fields' values, with no error.** README.md forbids it, so it isn't counted as a bug, but it only warns of a version that "doesn't read back". Split `{"currency":"EUR","orders":[…]}` at 4,000, with 20 orders of 5 lines. The hints are `["/currency", "/orders/*/status"]` and then `["/orders/*/currency", "/orders/*/lines/*/price"]`. With those two swapped, append lines 5 to 64 to `/orders/0/lines` in one call. `apply` and `unneeded` both succeed. Then `/orders/0/status` reads `"EUR"`, `/orders/0/currency` reads `10`, and `/orders/0/lines/0/price` reads `11` in place of `10`. `reassemble` fails as `malformed`, so a caller who has cleared has lost the record. Tidying the list of hints is all that it takes. Should such a call be refused, like the move with no hints above?

### What was tried
All of it went through the public calls.
- About 1.1 million generated calls, under measures that count fields, kilobytes, blocks, characters or a key too. Some series began with edits by the copy from before moves (7ad7b5e). Each result was checked against a separate model for the record, values by path, sizes, the order of writes, spare pieces and, by a separate decoder, hints. Each refusal was compared with a split's.
- The time to split, read and clear ten shapes of record, of up to 15 MB and 240 levels, with and without hints, at limits of 400 to 1,000,000. Twelve more under gzip, of up to 58 MB.
- What one edit costs, by `apply` and by a new split, in 25 shapes with and without hints.
- 69 series of 8,000 calls, such as queues, sliding windows and orders that grow and are trimmed, against a fresh split. Counting bytes, the pieces stayed about as full.
- 28 calls with up to 500,000 edits, for time.
- Each piece that 13 calls of `apply` fetch, first missing and then swapped for another.
- The package as another project's dependency, with README.md's first example, every Unicode character, odd numbers, trees changed in place, the least and greatest limits, a measure that accepts only valid JSON, and 256 wide levels edited in tasks.
