// Splits records of several megabytes for a store with items of 400 KB, and edits each once. Pass a
// number to multiply their size, which is how to time the package.

import json { Tree }
import splitter { Rules }

const limit = 400_000

type Shape = orders | numbers | zeros | index | text | deep

data Broken { shape: Shape, what: Text }

fn order(number: Int) -> Tree {
  json.from_members([
    ("id", json.from_int(number)),
    ("note", :text("left with the neighbor at number {number % 97}")),
    ("price", json.from_int(number * 31 % 9973)),
    ("currency", :text("EUR")),
  ])
}

// The edited record has one more entry, in the middle.
fn record_of(shape: Shape, count: Size, is_edited: Bool) -> Tree {
  var keys = List.filled_by(count, at => at * 7919 % count)
  if is_edited { keys.insert(count / 2, count) }
  match shape {
    :orders => :list(keys.map(key => order(key)))
    :numbers => :list(keys.flat_map(key => List.filled_by(10, at => json.from_int(key * 10 + at))))
    :zeros => :list(List.filled(keys.size * 10, json.from_int(0)))
    :index => {
      names = keys.map(key => "customer/{key}")
      json.from_members(List.filled_by(keys.size, at => (names[at][..], order(keys[at]))))
    }
    :text => :text(keys.map(key => order(key).json()).join("\n"))
    :deep => {
      var record = Tree.list(keys[count / 4..].map(key => order(key)))
      for _ in 0..250 { record = :list([record]) }
      record
    }
  }
}

fn try_shape(shape: Shape, count: Size) {
  rules = Rules { limit, inseparable: [["/*/price", "/*/currency"]] }
  record = record_of(shape, count, false)
  start = Clock.monotonic()
  before = splitter.split(record, rules)
  cut_at = Clock.monotonic()
  restored = splitter.reassemble(before.root, id => before.body(id))
  read_at = Clock.monotonic()
  after = splitter.split(record_of(shape, count, true), rules)
  written = after.changes_from(before.pieces.keys()).write.size

  Console.print(
    "{shape}: {record.json().size / 1000} KB in {before.pieces.size} pieces, split in {(cut_at - start).ms()} ms, "
      + "read in {(read_at - cut_at).ms()} ms, {written} rewritten after an insertion"
  )

  if restored != record { fail Broken { shape, what: "it didn't come back" } }
  if before.pieces.any((_, piece) => piece.body.size > limit) {
    fail Broken { shape, what: "a piece is too large" }
  }

  if written > 6 { fail Broken { shape, what: "too much was rewritten" } }
}

// An order with a price on each of 50,000 lines.
fn priced_order(middle_price: Int) -> Tree {
  lines = List.filled_by(50_000, at => json.from_members([
    ("sku", :text("S{at}")),
    ("price", json.from_int(if at == 25_000 { middle_price } else { 100 + at % 900 })),
    ("note", :text("line {at} of the order, packed at the north depot")),
  ]))

  json.from_members([("currency", :text("EUR")), ("lines", :list(lines))])
}

fn try_price_change() {
  rules = Rules { limit, inseparable: [["/currency", "/lines/*/price"]] }
  before = splitter.split(priced_order(800), rules)
  edited = priced_order(7)
  after = splitter.split(edited, rules)
  written = after.changes_from(before.pieces.keys()).write.size
  Console.print("one price: {written} of {after.pieces.size} pieces rewritten")

  if written > 6 {
    fail Broken { shape: :orders, what: "one price rewrote too much" }
  }

  if after.pieces.any((_, piece) => piece.body.size > limit)
      or splitter.reassemble(after.root, id => after.body(id)) != edited {
    fail Broken { shape: :orders, what: "a piece is too large, or it didn't come back" }
  }

  prices = (edited.list_at("lines") else []).map(line => line.at("price").int())
  together = `["EUR",` + prices.map(price => "{price}").join(",") + "]"
  if not after.pieces.any((_, piece) => piece.body == together) {
    fail Broken { shape: :orders, what: "its prices were parted" }
  }
}

fn main() {
  try_price_change()
  scale = Env.args().first()?.to_int() else 1
  for shape in Shape.all { try_shape(shape, 50_000 * scale) }
}
