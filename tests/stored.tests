// Versions that an earlier copy of the package stored. Stores hold pieces like these, so never make
// them again: when the format grows, add a version.
//
// NAME.txt has one body on each line, and NAME.json has the record that was split.

import codec
import json { Tree }
import sha256
import splitter { Id, ReadError, Rules }
import ../helpers { parse }
import ./histories { Mix, try_call }
import ./records { Maker, Spot }
import ./stores { Store }

const files = embed "stored/"

// The first three were split at a limit of 400, and the others at 500. In "slots-in-lists", a group
// for each order lies inside one that spans them all, and a pair of values has links.
const roots: List<(Text, Id)> = [
  ("abridged-order", "a17e91f0dd296799f274d7aeaa2d40cd89a22fb2852081007cc0dc93b34da0e5"),
  ("long-text", "8dd9f424c696900d5abe4f541c46f0836cd9fc1f67d55c5989fb4ddaa4c950d8"),
  ("wide-objects", "2c7393f786ca8e41061fc69a38362f86b9f9e11e780446c741a56c5a60b3c076"),
  ("slots-in-lists", "6fdca3fbbbabb56396aa351cd908dfa69c233405054a3de6a36c941aac696476"),
  ("slots-in-wide-object", "2f40943ce51e32ea78bea6264f9dee29e7fc25031a91dd767a17902f10226496"),
  ("stamped", "64e19fd0c98f444b82931b20a74b2d4ab87edd5ca344b67340db9f816b50efac"),
]

fn file(name: Str) -> Text {
  (_, bytes) = files.first_where(((other, _)) => other == name) else panic("no file {name}")
  bytes.trim().utf8_lossy()
}

fn store_of(name: Str) -> Map<Text, Text> {
  Map.of(file("{name}.txt").lines(), body => (codec.hex(sha256.sha256(body)), Text(body)))
}

test "a stored version reads back whole, from all of its pieces" {
  (name, root) = roots[each(0..roots.size)]
  store = store_of(name)
  expect splitter.reassemble(root, id => store.get(id)).json() == file("{name}.json")
  expect splitter.pieces_for(root, "", id => store.get(id)).size == store.size
}

test "each path of a stored version reads back from the pieces that are named for it" {
  (name, root) = roots[each(0..roots.size)]
  store = store_of(name)
  for spot in Spot { path: "", value: parse(file("{name}.json")) }.all_within() {
    needed = splitter.pieces_for(root, spot.path, id => store.get(id))
    expect splitter.read(root, spot.path, id => if needed.has(id) { store.get(id) } else { none })
      == spot.value
    expect splitter.read(root, "{spot.path}/nowhere", id => store.get(id)) is none
  }
}

// Reads from a store that has something else under one id.
fn reassemble_with(store: Map<Text, Text>, root: Id, replaced: Id, body: Text?) -> Tree {
  splitter.reassemble(root, id => if id == replaced { body } else { store.get(id) })
}

test "each piece of a stored version is reported if it's lost, or replaced by another" {
  (name, root) = roots[each(0..roots.size)]
  store = store_of(name)
  for lost in splitter.pieces_for(root, "", id => store.get(id)) {
    other = store.values().first_where(body => body != store[lost]) else panic("it has several")
    expect reassemble_with(store, root, lost, none) fails ReadError.missing(lost)
    expect reassemble_with(store, root, lost, other) fails ReadError.mismatched(lost)
  }
}

data Offline {}

test "a store's own failure at any piece reaches the caller" {
  (name, root) = roots[each(0..roots.size)]
  store = store_of(name)
  for spot in Spot { path: "", value: parse(file("{name}.json")) }.all_within() {
    for lost in splitter.pieces_for(root, spot.path, id => store.get(id)) {
      expect splitter.read(root, spot.path, id => {
        if id == lost { fail Offline {} }
        store.get(id)
      }) fails Offline {}
    }
  }
}

test "the stored versions have every part of the format" {
  part = each(
    "$link",
    "item",
    "$groups",
    "hints",
    "$slot",
    "slots",
    "$range",
    "$object",
    "from",
    "order",
    "next",
    "$text",
    "$$range",
  )
  expect roots.any(((name, _)) => file("{name}.txt").contains("\"{part}\":"))
}

test "clearing keeps every piece of a stored version, and none of the others" {
  (name, root) = roots[each(0..roots.size)]
  store = store_of(name)
  stored = roots.flat_map(((other, _)) => store_of(other).keys()).filter_map(id => Id.of(id))
  expect splitter.unneeded([root], stored, id => store.get(id))
    == Set.of(stored).keys().filter(id => not store.has(id))
}

fn rules_of(name: Str) -> Rules {
  match name {
    "slots-in-lists" => Rules {
      limit: 500,
      inseparable: [
        ["/orders/*/currency", "/orders/*/lines/*/price"],
        ["/year", "/orders/*/lines/*/tax"],
        ["/key", "/door/lock"],
      ],
    }
    "slots-in-wide-object" => Rules {
      limit: 500,
      inseparable: [["/lines/*/price", "/currency"], ["/lines/*/parts", "/$unit"]],
    }
    "stamped" => Rules { limit: 500, inseparable: [["/currency", "/lines/*/price"], [`/"é~1`]] }
    else => Rules { limit: 400 }
  }
}

test "a stored version can be edited" (seed: u64) {
  set_time_limit(120s)
  var maker = Maker(seed)
  (name, root) = roots[maker.rng.below(roots.size)]
  bodies = Map.of(store_of(name).entry_list(), entry => (Id(entry.key), entry.value))
  var store = Store { rules: rules_of(name), bodies, root, record: parse(file("{name}.json")) }
  mix = each(Mix.no_moves, :moves)
  for _ in 0..4 { try_call(edit store, edit maker, mix: mix) }
}
