// Times calls that shift many items of lists, under hints that name items by position.

import json { Tree }
import splitter { Edit, Rules }
import ./large_edits { lines, order }
import ./large_masks { Store, check }

const limit = 64_000

// Returns how long the call took.
fn timed(edit store: Store, changes: [Edit]) -> Duration {
  start = Clock.monotonic()
  store.apply(changes)
  Clock.monotonic() - start
}

fn record_in(store: Store) -> Tree { splitter.reassemble(store.root, id => store.bodies.get(id)) }

fn piece_at(store: Store, path: Str) -> Text {
  needed = splitter.pieces_for(store.root, path, id => store.bodies.get(id))
  store.bodies[needed[needed.size - 1]]
}

fn expect_quick(name: Str, edit store: Store, changes: [Edit], result: Tree) {
  time = timed(edit store, changes)
  Console.print("{name}: {time.ms()} ms")
  check(time < 5s, "{name} took too long")
  check(record_in(store) == result, "{name} didn't read back")
}

fn albums(photos: [Int]) -> Tree {
  list = List.filled_by(20_000, at => json.from_members([
    ("title", :text("album {at}")),
    ("photos", :list(photos.map(photo => json.from_int(photo)))),
  ]))

  json.from_members([("cover", json.from_int(1)), ("albums", :list(list))])
}

fn try_albums(name: Str, change: fn(Str) -> Edit, photos: [Int]) {
  rules = Rules { limit, inseparable: [["/cover", "/albums/*/photos/0"]] }
  var store = Store(albums([1, 2, 3]), rules)
  changes = List.filled_by(20_000, at => change("/albums/{at}/photos"))
  expect_quick(name, edit store, changes, albums(photos))
  check(
    piece_at(store, "/cover") == "[1" + ",{photos[0]}".repeat(20_000) + "]",
    "{name} parted them",
  )
}

fn try_removals() {
  rules = Rules { limit, inseparable: [["/lines/0/sku", "/lines/*/price"]] }
  var store = Store(order(lines(20_000)), rules)
  left = copy lines(20_000)[15_000..]
  expect_quick("removals", edit store, List.filled(15_000, Edit.remove("/lines/0")), order(left))
  prices = left.map(line => line.at("price").json()).join(",")
  check(piece_at(store, "/lines/0/sku") == "[\"S15000\",{prices}]", "the removals parted them")
}

fn main() {
  try_albums("reordered photos", photos => :move("{photos}/2", "{photos}/0"), [3, 1, 2])
  try_albums("new photos", photos => :add("{photos}/0", json.from_int(7)), [7, 1, 2, 3])
  try_removals()
}
