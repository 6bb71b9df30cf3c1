// Clearing lists just the stored pieces that no kept version needs.

import json
import splitter { Id, ReadError, Rules }
import ../helpers { numbers, split_json }
import ./costs { lines }
import ./hints { hints_for }
import ./records { Maker }
import ./stores { Store }

type Limit = Int where 300 <= it <= 1500

test "clearing agrees with reading each kept version, and fetches no piece twice" (
  seed: u64,
  limit: Limit,
) {
  var maker = Maker(seed, is_varied: true), store = Map<Id, Text>()
  var roots = List<Id>(), needed = Set<Id>()
  common = maker.value(2000)
  for _ in 0..3 {
    record = json.Tree.list([common, maker.value(1000)])
    rules = Rules { limit, inseparable: hints_for(record, edit maker) }
    cut = splitter.split(record, rules) catch _ { splitter.split(record, Rules { limit }) }
    for id, piece in cut.pieces { store[id] = piece.body }
    for _ in 0..maker.rng.below(3) {
      roots.push(cut.root)
      needed.extend(cut.pieces_for(""))
    }
  }

  var stored = store.keys(), fetched = List<Id>()
  maker.rng.shuffle(edit stored)
  listed = splitter.unneeded(roots, stored + stored.reversed(), id => {
    fetched.push(id)
    store.get(id)
  })

  expect listed == stored.filter(id => not needed.has(id))
  expect fetched.sorted() == needed.keys().sorted()
}

data Offline {}

test "clearing fails if any needed piece is missing or damaged, or the store fails" {
  cut = split_json(numbers(500), 300)
  stored = cut.pieces.keys()
  for lost in stored {
    expect splitter.unneeded([cut.root], stored, id => {
      if id == lost { none } else { cut.body(id) }
    }) fails ReadError.missing(lost)

    expect splitter.unneeded([cut.root], stored, id => {
      if id == lost { "[]" } else { cut.body(id) }
    }) fails ReadError.mismatched(lost)

    expect splitter.unneeded([cut.root], stored, id => {
      if id == lost { fail Offline {} }
      cut.body(id)
    }) fails Offline {}
  }
}

test "clearing after an edit keeps the pieces that a removed value shared with another" {
  record = json.from_members([("a", lines(3000)), ("b", lines(3000))])
  var store = Store(record, Rules { limit: 4000 })
  old_root = store.root
  _ = store.apply([:remove("/a")])
  stored = store.bodies.keys()
  expect splitter.unneeded([old_root, store.root], stored, id => store.bodies.get(id)).is_empty()
  expect splitter.unneeded([], stored, id => store.bodies.get(id)) == stored

  listed = splitter.unneeded([store.root], stored, id => store.bodies.get(id))
  expect listed.has(old_root)
  for id in listed { _ = store.bodies.swap_remove(id) }
  expect store.read() == json.from_members([("b", lines(3000))])
  expect store.pieces_for().sorted() == store.bodies.keys().sorted()
}
