# splitter
A Stet package for stores that cap the size of an item. It cuts one JSON record into linked pieces that each fit, keeps inseparable fields together, and rewrites few pieces after an edit. It can also edit a stored record without fetching all of it. It does no input or output itself.

Add it with `stet add PATH/TO/THIS/FOLDER you/splitter`, and then:

```stet
import json
import you/splitter { Rules }

fn main() {
  var record = json.parse(`{"price":12.50,"currency":"EUR"}`).tree()
  _ = record.put("log", :list(List.filled_by(2000, n => json.from_int(n))))
  rules = Rules { limit: 1000, inseparable: [["/price", "/currency"]] }

  // Store each record's pieces under its own key, and keep its root id.
  var store = Map<Text, Text>()
  first = splitter.split(record, rules)
  for id, piece in first.pieces { store["order-7/{id}"] = piece.body }

  // After an edit, write what's new, switch to the new root, and only then delete.
  _ = record.put("price", json.from_int(11))
  second = splitter.split(record, rules)
  changes = second.changes_from(first.pieces.keys())
  for piece in changes.write { store["order-7/{piece.id}"] = piece.body }
  root = second.root
  for id in changes.delete { _ = store.swap_remove("order-7/{id}") }

  entry = splitter.read(root, "/log/1500", id => store.get("order-7/{id}"))
  whole = splitter.reassemble(root, id => store.get("order-7/{id}"))
  Console.print("{changes.write.size} {entry?.json() else "absent"} {whole == record}")  // 1 1500 true
}
```

demo/main.stet is a longer example, with a measure of its own. Build it with `stet build demo/main.stet`.

## The calls
A record is a `json.Tree`, and a path is a JSON Pointer, such as `/orders/3/total`. `fetch` is your function from an id to the stored body, or none. Its own failures pass through.

| Call | What it does |
|-|-|
| `split(record, rules)` | Returns a `Split`, with a `root` id and its `pieces`, or fails with a `Refusal` that says where and why. |
| `reassemble(root, fetch)` | Returns the record, or fails with a `ReadError` that names a `missing` or `mismatched` piece. |
| `read(root, path, fetch)` | Returns one value, or none if the record has nothing there. It fetches only what the path needs. |
| `version.pieces_for(path)` | Lists the pieces that a path needs. |
| `pieces_for(root, path, fetch)` | The same for a stored version, which it has to fetch. The path `""` lists them all. |
| `version.changes_from(stored_ids)` | Says which pieces to `write`, `keep` and `delete`. |
| `apply(root, edits, rules, fetch, stored_ids = [])` | Edits a stored version, and returns the new `root` and the pieces to `write`. |
| `unneeded(roots, stored_ids, fetch)` | Lists the stored ids that none of those versions needs. It fetches each needed piece once. |

`Rules` has a `limit`, and two optional fields. `measure` is a function from a piece's body to its size, and counts bytes by default. Use it to add the key, or to count characters or compressed bytes. `inseparable` is a list of hints:

| Hint | What stays whole, in one piece |
|-|-|
| `["/id", "/meta/version"]` | Those two values. |
| `["/lines/*/price", "/lines/*/currency"]` | Each line's price, with that line's currency. |
| `["/currency", "/lines/*/price"]` | The currency, with all of the prices. |
| `["/photos/*"]` | Each photo, by itself. |

## Editing a stored record
```stet
import json
import you/splitter { Edit, Id, Rules }

fn mark_paid(edit store: Map<Id, Text>, root: Id, rules: Rules) -> Id {
  edits: List<Edit> = [:replace("/status", :text("paid")), :add("/log/-", json.from_int(7))]
  next = splitter.apply(root, edits, rules, id => store.get(id))
  for piece in next.write { store[piece.id] = piece.body }
  next.root
}

// Later, once nobody reads the older versions.
fn clear(edit store: Map<Id, Text>, keep: [Id]) {
  for id in splitter.unneeded(keep, store.keys(), id => store.get(id)) { _ = store.swap_remove(id) }
}
```

| Edit | What it does |
|-|-|
| `:replace(path, value)` | Changes a value that's there. A member keeps its place. |
| `:add(path, value)` | Gives an object a new last member, or replaces the one of that name. In a list, it inserts before that position, and the list's length or `-` appends. |
| `:remove(path)` | Takes out a member or an item. |
| `:move(from, to)` | Takes out the value at `from`, as a remove does, and then puts it at `to`, as an add does. So `to` is found after the removal. It can't be inside `from`. If they're the same, the value has to be there, and nothing changes. |

Edits apply in order, and all or nothing. At the path `""`, replace and add swap the whole record, and so does a move to there. One that's malformed or can't apply fails with `InvalidEdit`, which has its `position`, counting from 0, and its `path`. For a move, that's the source if it's malformed or has no value, and otherwise the destination. A missing or damaged piece fails as in a read, and the final record is refused as in a split. The old version stays readable until you clear it.

**Give `apply` the rules that the version was made with. Changing them takes a whole split:** `reassemble`, and then `split`. A stored version doesn't show its limit or its measure, so keeping those the same is your job. It does show its hints, as below.

An edit fetches and writes the pieces that lead to its path. Marking an 8 MB order of 171 pieces as paid takes one of each, and changing one of its lines takes two, and about a millisecond. It fetches more in these cases:
- A range that overflows, or shrinks to half a piece by your measure, is pooled with its two neighbors. If the measure counts in units of over a quarter of the limit, a change that it can't see counts as shrinking.
- Adding or removing a name in a wide object fetches its list of names, if it has one.
- Touching a value that has a slot fetches its group's piece. Touching one that has a link fetches the other values' places.
- A hint with a wildcard may have to be searched for, through all that the wildcard covers. That happens for the first value that it ties, and for the first edit to a group that has links, such as one of only two values or one that an earlier copy stored.
- Shifting an item that a hint names by position fetches the places of all that hint's values, and of those grouped with them. So does joining two groups, or outgrowing a group's piece.
- If a tight limit has no room for the links where they are, it fetches the whole record and splits it.

The pieces aren't those of a fresh split, so a later `split` may rewrite many of them. Ranges stay about half full or more by your measure. Two that are each over half full stay apart, even if they repeat each other so closely that they'd compress into one. A large member that has a piece to itself keeps it until an edit goes into it, even if there's room again beside the others.

A call's time follows what it fetches and edits, whatever positions the hints name. Reordering the photos of 20,000 albums under `["/cover", "/albums/*/photos/0"]` takes 0.4 s. Each edit is compared with each hint, so 15,000 edits under 1,000 hints take 1 to 2 s.

### If the hints differ
Whatever hints you give, the call fails or its version reads back as the edited record.

A split with hints puts a stamp of them in its root, which takes 63 bytes, or a piece of its own if the root is full. Edits carry it on. Given any other hints, or the same ones in another order, `apply` fails with `Refusal.hints_differ`. A call that starts by swapping the whole record fetches nothing, so it isn't refused, and its version has that call's hints.

**A version without a stamp can't show that the hints differ,** so the call goes ahead. The record still reads back, but inseparable values may be parted, or a removed one may linger, until you split it again. There's no stamp if:
- An earlier copy of the package split or edited it. Editing doesn't add one. **To get the protection, `reassemble` it, `split` it with its hints and save that.**
- It was split without hints.
- The limit has had no room for one, which takes a limit under 139 bytes.

### What a move costs
A move ordinarily costs about as much as a remove and a small add, since the value keeps its pieces. Renaming the lines of that 8 MB order fetches one piece and writes one, and so does moving the order from `/open/o1` to `/closed/o1`. Moving a line to the front takes three of each. Damage in a piece that it doesn't fetch goes unnoticed until that's read.

It fetches more of the value in these cases:
- **The value ends up deeper than it was,** as from `/lines` to `/old/lines`. A link doesn't say how deep its value is, so all of it is fetched, apart from long strings and lists of names, to hold the record to 256 levels. It isn't written again. For that order, it takes 171 fetches, one write and about 0.1 s.
- **A hint applies to it at the destination that didn't at the source.** It fetches all that the hint covers in the value. If those values need slots, the pieces that they come from are written again.
- **It leaves a hint that tied values wholly inside it,** as `/lines` leaves `["/lines/*/sku", "/lines/*/price"]`. It fetches what the hint covered, and writes again any pieces that had its slots or links.
- **It has slots for a group that it leaves altogether,** as an order's lines do for its currency when they move out of that order. The pieces with those slots are fetched and written again. If the lines are only renamed, they keep their slots, and reading a price still takes the group's piece.
- **A hint may tie it to something outside it,** and none of that hint's values has been seen yet. It's searched until one is found. If they have links, all of their places are fetched, as for other edits.
- A value that has a piece to itself has that piece fetched if it becomes an item of a list, or the whole record.

A hint that applies alike at both ends, such as `["/*/*/currency", "/*/*/lines/*/price"]`, doesn't make it fetch the value. Nor does a pair of hints that differ only in how they start, such as that one spelled with `/open/*` and again with `/closed/*`. If they tie several values, all hints with those endings have to be told apart by a name, and not by a wildcard or by their length.

## Using it with a real store
- A piece's id is the SHA-256 of its body, so store the body as an exact string. A store that reformats JSON breaks it.
- Two records with a part in common get the same id for it. That's why the keys above start with the record's own: otherwise deleting one record's old pieces could break another.
- Let one writer at a time save, edit or clear a record, since clearing doesn't know of a version that's still being written. To keep older versions, clear by `unneeded`, and not by `changes_from`.
- A reader that's still on the old root gets `missing` once its pieces are deleted, and should start again from the new root.
- Update readers before writers. A copy of the package that doesn't know slots or abridged orders (both below) reports them as `malformed`. One that doesn't know stamps reads past them, but may misread a version that has been edited under other hints.
- A newer copy of the package may cut a record in other places. It reads what's stored, but its first save may rewrite all of it.
- A link takes about 100 bytes, so a limit under about 300 may be refused. A record may be 256 levels deep.

## How it cuts
Whatever fits stays whole. An object that doesn't fit loses its largest members first. If it's still too wide, each member that fills a quarter of a piece keeps a piece to itself. A long list, a wide object or a long string is cut into ranges, at places chosen by their contents, so the same record and rules always give the same pieces. Those are about 70% full. An edit usually rewrites the piece that it's in and those that lead to it, which is two or three at a limit like 400 KB, and now and then a few neighbors. A wide object that isn't sorted also has a list of its names' order, which is abridged where a long streak of them is sorted. Adding, removing or moving a name rewrites a few pieces of that too.

Inseparable values that a cut would part move to a piece of their own. If there are more than two, each leaves a slot that doesn't name that piece. So changing, adding or removing one writes about as much as it would without the hint, plus that piece and those that lead to it. NOTES.md has the three exceptions, which are very tight limits, edits that join or part two hints' values, and changes to the list of hints. internal/format.stet describes the bodies.

On one core, 5 MB takes about 0.2 s to split and 0.05 s to read, and 100 MB takes 3 to 9 s to split. Splitting takes longer if the oversized part is deep, since it's measured again at each level. It also starts again whenever a cut parts inseparable values, so a hint for each few neighbors in a long list is slow: 39 MB with 50,000 such hints takes about 40 s. A call of `apply` that adds a million lines takes about 8 s.

## What's proved, and what isn't
**Proved:**
- If a split succeeds, every piece is within the limit by your measure, links included. Each piece is measured as it's added, and the proof is that none gets past that.
- Every piece that `apply` gives you to write is within the limit too, and isn't one that you said is stored. That it gives you all the pieces that the new version needs is only tested.
- An empty list of edits gives the old root and nothing to write. So does a call that succeeds and only moves values onto themselves.
- `unneeded` lists only stored ids. It never lists a root that you keep, or a piece that links lead to from one. With no roots, it lists them all. Finding the links in a piece is only tested.
- `changes_from` writes or keeps every piece of the new version, never writes one that's stored, and deletes exactly the stored ones that the new version doesn't have.
- A piece's id is the hash of its body. No call uses a fetched body unless it has the hash that was asked for, whatever your store answers.
- If `reassemble`, `read`, `pieces_for` or `unneeded` fetches a piece that's missing or has another hash, the call fails and names that piece. That `apply` does so too is only tested.
- When a long string is cut, its parts join up to the string.
- When a wide object is cut, the short name that's made to mark the cut sorts between the members on each side. That each range gets the right one of those names is only tested, and `read` relies on it.

None of that proves that you get the right value back, which is checked or tested as below. Telling versions apart by hash assumes that nobody can make SHA-256 collide. The proofs about fetching, some of which are in proved.stet, don't cover a `fetch` that itself calls this package.

**Checked on every call** of `split`, which panics if a check fails, and so returns no pieces:
- Its own pieces read back as exactly the record. It's proved that no split succeeds without this check, and that the check reads the whole record from those pieces, by the same call as `reassemble`.
- The values that each hint ties together are whole and in one piece. This check works from the pieces and the hints, and not from the cutter's notes. It's proved that no split succeeds without it. That it judges rightly is tested against a plain model.

It isn't proved that the cutter always passes these checks, or that nothing else panics. A proof of the round trip would have to go through the JSON text of the links, of which the `json` library claims too little. No input is known to cause a panic.

**Only tested,** on examples and on generated records, limits, measures and hints:
- A record which could be cut isn't refused, and a refusal of inseparable values names just those that don't fit together.
- `read` finds the right value, a path's pieces are enough and none is spare, and a failure of `fetch` itself passes through.
- Pieces come in a safe order to write.
- An edit rewrites few, with or without hints. That's an average and not a guarantee.
- An edited version reads back as the edited record, with inseparable values together and no removed value left. Unlike `split`, `apply` doesn't check this as it runs. It's tested against plain edits to the whole record, in which a move is a remove and an add, over generated series of calls.
- `apply` names the right edit and path, refuses a move that makes the record too deep, reports a missing or damaged piece, and under ordinary measures refuses a record only if a split would too. It fetches no piece twice, and writes none that it fetched.
- Under any hints, an edit is refused or reads back. It's refused for its hints just when they differ from a stamp's.
- An edit to a stored version fetches and writes few pieces, as an ordinary move does, and many edits leave them about as full and paths about as short, under measures of bytes, characters and compressed size. slow/masks.stet, which takes minutes and is run by hand, tries that with 20,000 calls.
- A call that shifts many items takes about as long under a hint that names a position as without it.
- `unneeded` lists every stored id that no kept version needs, once and in order.
- What an earlier copy stored still reads back, and can be edited. tests/ keeps seven stored versions, which between them have every part of the format.
