// Keeps a parcel's record in a store whose items may have 1,000 bytes, and then edits it.

import json { Tree }
import splitter { Id, Rules }

// Stands in for a key-value store. A record's root id is under its key, and its pieces are under
// "KEY/ID", so that no two records share one.
type Store { items: Map<Text, Text> = Map() }

fn Store.root(self, key: Str) -> Id? {
  Id.of(try @items.get(key)) else panic("only save writes a record's key")
}

fn Store.fetch(self, key: Str, id: Id) -> Text? { @items.get("{key}/{id}") }

// The store counts an item's key too.
fn item_size(body: Str, key: Str) -> Int { key.size + 1 + 64 + body.size }

fn Store.save(edit self, key: Str, record: Tree) {
  rules = Rules {
    limit: 1000,
    measure: item_size(_, key),
    inseparable: [["/status", "/signed/by"], ["/scans/*/depot", "/scans/*/minute"]],
  }

  version = splitter.split(record, rules)
  stored: List<Id> = if @root(key) is some(root) {
    splitter.pieces_for(root, "", id => @fetch(key, id))
  } else {
    []
  }

  changes = version.changes_from(stored)

  // In this order, the root always leads to a whole version.
  for piece in changes.write { @items["{key}/{piece.id}"] = piece.body }
  @items[key] = version.root
  for id in changes.delete { _ = @items.swap_remove("{key}/{id}") }

  Console.print(
    "wrote {changes.write.size}, kept {changes.keep.size}, deleted {changes.delete.size}"
  )
}

fn scan(minute: Int) -> Tree {
  json.from_members([("depot", :text("depot {minute % 7}")), ("minute", json.from_int(minute))])
}

fn main() {
  var store = Store {}
  var parcel = json.parse(`{"status":"delivered","signed":{"by":"Ann"}}`).tree()
  _ = parcel.put("scans", :list(List.filled_by(150, minute => scan(minute))))
  store.save("parcel", parcel)

  _ = parcel.push_at(["scans"], scan(150))
  store.save("parcel", parcel)

  root = store.root("parcel") else panic("it was just saved")
  path = "/scans/100/depot"
  depot = splitter.read(root, path, id => store.fetch("parcel", id))
  needed = splitter.pieces_for(root, path, id => store.fetch("parcel", id))
  Console.print("{path} is {depot?.json() else "absent"}, from {needed.size} pieces")

  restored = splitter.reassemble(root, id => store.fetch("parcel", id))
  Console.print("the whole record came back: {restored == parcel}")

  store.items["parcel/{needed[1]}"] = "[]"
  _ = splitter.reassemble(root, id => store.fetch("parcel", id)) catch e { Console.print("{e}") }
}
