// How much is rewritten when a record changes.

import json { Tree }
import splitter { Id, Rules, Split }
import ../helpers { numbers, parse, split_json }
import ./records { Maker }

const limit = 2000

fn writes(before: Split, edited: Tree) -> Int {
  splitter.split(edited, Rules { limit }).changes_from(before.pieces.keys()).write.size
}

test "a new record is all written, and an unchanged one not at all" {
  cut = split_json(numbers(2000), limit)
  expect cut.changes_from([]).write == cut.pieces.values()
  again = split_json(numbers(2000), limit).changes_from(cut.pieces.keys())
  expect again.write.is_empty() and again.delete.is_empty() and again.keep == cut.pieces.keys()
}

test "changing a small field rewrites only the root" {
  var record = parse(`{"status":"open","log":` + numbers(3000) + "}")
  before = splitter.split(record, Rules { limit })
  _ = record.put("status", :text("closed"))
  after = splitter.split(record, Rules { limit })
  changes = after.changes_from(before.pieces.keys())
  expect changes.write.map(piece => piece.id) == [after.root] and changes.delete == [before.root]
}

type Shape = list | object | text

fn record_of(shape: Shape, lines: [Text]) -> Tree {
  match shape {
    :list => :list(lines.map(line => Tree.text(line)))
    :object => json.from_members(lines.map(line => (line[..], Tree.null)))
    :text => :text(lines.join("\n"))
  }
}

type Edit = insert | remove | replace

// An edit always rewrites its own piece and those above it, which here makes three. In an object
// it also changes the list of names, which makes five.
test "editing one entry rewrites about one piece at each level" {
  shape = each(Shape.all)
  lines = List.filled_by(1500, at => "{at * 7919 % 1500}: the parcel was scanned at the depot")
  before = splitter.split(record_of(shape, lines), Rules { limit })
  expect before.pieces.size > 40

  var total = 0
  for at in [0, 750, 1499] {
    for change in Edit.all {
      var edited = copy lines
      match change {
        :insert => edited.insert(at, "a new line")
        :remove => _ = edited.remove(at)
        :replace => edited[at] += " and found damaged"
      }

      total += writes(before, record_of(shape, edited))
    }
  }

  expect total <= 9 * if shape == :object { 6 } else { 4 }
}

test "a store that's updated by the changes always has a whole version, and nothing spare" (
  seed: u64,
) {
  var maker = Maker(seed), store = Map<Id, Text>(), record = json.from_members([])
  var stored: (Id, Tree)? = none
  for _ in 0..5 {
    _ = record.put("field {maker.rng.below(3)}", maker.value(1500))
    next = splitter.split(record, Rules { limit: 400 })
    changes = next.changes_from(store.keys())
    for piece in changes.write { store[piece.id] = piece.body }
    if stored is some((root, earlier)) {
      expect splitter.reassemble(root, id => store.get(id)) == earlier
    }

    for id in changes.delete { _ = store.swap_remove(id) }
    expect splitter.reassemble(next.root, id => store.get(id)) == record
    expect splitter.pieces_for(next.root, "", id => store.get(id)).size == store.size
    stored = (next.root, record)
  }
}
