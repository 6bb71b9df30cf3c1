// Large orders whose currency is inseparable from all of their prices.

import codec
import json { Tree }
import sha256
import splitter { Id, ReadError, Refusal, Rules, Split }
import ../helpers { bodies, order_line, order_lines, order_of, parse, prices, restored }
import ./stores { Store, replacing }

fn order_rules() -> Rules { Rules { limit: 64_000, inseparable: [prices] } }

// Returns the piece that's a list of just this order's currency and prices, in any order.
fn piece_of_prices(cut: Split, order: Tree) -> Id {
  currency = order.at("currency").tree().json()
  lines = match order.get("lines") else panic("an order has lines") {
    :list(items) => items
    :object(fields) => fields.values
    else => panic("lines are a list or an object")
  }

  wanted = (lines.map(line => "{line.at("price").int()}") + [currency]).sorted()
  found = cut.pieces.values().first_where(
    piece => parse(piece.body) is :list(items) and items.map(item => item.json()).sorted() == wanted
  )

  (found else panic("the currency and the prices are in one piece")).id
}

// Splits both versions of an order, checks the new one, and returns how many pieces it writes.
fn writes(order: Tree, edited: Tree) -> Int {
  before = splitter.split(order, order_rules())
  after = splitter.split(edited, order_rules())
  expect bodies(after).all(body => body.size <= 64_000) and restored(after) == edited.json()
  _ = piece_of_prices(after, edited)
  after.changes_from(before.pieces.keys()).write.size
}

fn long_order(line_5000_price: Int = 600) -> Tree {
  var lines = order_lines(10_000)
  _ = lines[5000].put("price", json.from_int(line_5000_price))
  order_of(:list(lines))
}

test "changing a price or the currency writes few pieces" {
  edited = each(long_order(7), order_of(:list(order_lines(10_000)), "USD"))
  expect writes(long_order(), edited) <= 6
}

test "adding or removing a line writes few pieces" {
  var lines = order_lines(10_000)
  match each(0..3) {
    0 => lines.push(order_line(10_000))
    1 => lines.insert(0, order_line(10_000))
    else => _ = lines.remove(5000)
  }

  expect writes(long_order(), order_of(:list(lines))) <= 6
}

test "an edit writes few pieces if the lines are a wide object" {
  var lines = json.from_members([])
  for number in 0..10_000 { _ = lines.put("S{number}", order_line(number)) }
  order = order_of(lines)
  match each(0..3) {
    0 => expect lines.put_at(["S5000", "price"], json.from_int(7))
    1 => _ = lines.put("S10000", order_line(10_000))
    else => _ = lines.remove("S0")
  }

  expect writes(order, order_of(lines)) <= 8
}

test "an edit writes few pieces if each of several orders has its own currency" {
  rules = Rules { limit: 64_000, inseparable: [["/orders/*/currency", "/orders/*/lines/*/price"]] }
  var lines = order_lines(8000, 20_000)
  var orders: List<Tree> = [long_order(), order_of(:list(lines), "USD")]
  before = splitter.split(json.from_members([("orders", :list(orders))]), rules)
  if each(true, false) {
    _ = lines[4000].put("price", json.from_int(7))
    orders[1] = order_of(:list(lines), "USD")
  } else {
    orders.insert(0, order_of(:list(order_lines(3))))
  }

  edited = json.from_members([("orders", :list(orders))])
  after = splitter.split(edited, rules)
  expect bodies(after).all(body => body.size <= 64_000) and restored(after) == edited.json()
  for order in orders[orders.size - 2..] { _ = piece_of_prices(after, order) }
  expect after.changes_from(before.pieces.keys()).write.size <= 6
}

// Reads from just the pieces that are named for the path, of which one has been replaced.
fn read_with(cut: Split, path: Str, replaced: Id, body: Text?) -> Text? {
  needed = cut.pieces_for(path)
  splitter
    .read(cut.root, path, id => {
      if not needed.has(id) { return none }
      if id == replaced { body } else { cut.body(id) }
    })
    ?.json()
}

test "an old price is never read in a new order" {
  before = splitter.split(long_order(), order_rules())
  after = splitter.split(long_order(7), order_rules())
  stale = before.body(piece_of_prices(before, long_order()))
  id = piece_of_prices(after, long_order(7))
  for (path, price) in [("/lines/5000/price", "7"), ("/lines/5001/price", "601")] {
    expect read_with(after, path, id, after.body(id)) == price
    expect read_with(after, path, id, stale) fails ReadError.mismatched(id)
    expect read_with(after, path, id, none) fails ReadError.missing(id)
  }

  for body in [stale, none] {
    expect read_with(after, "/lines/5000/note", id, body)
      == `"line 5000 of the order, packed at the north depot"`
  }
}

test "an order is refused just when its currency and prices don't fit in a piece" {
  expect splitter.split(order_of(:list(order_lines(15_998))), order_rules()) succeeds

  paths = List.filled_by(16_000, at => if at == 0 { "/currency" } else { "/lines/{at - 1}/price" })
  expect splitter.split(
    order_of(:list(order_lines(15_999))),
    order_rules(),
  ) fails Refusal.inseparable(paths)
}

test "an order without hints always gets the same root" {
  expect splitter.split(order_of(:list(order_lines(10_000))), Rules { limit: 64_000 }).root
    == "3becd75784edcebd3c8912744026ef906d0788300b42ef900206509fd6704241"
}

// One body on each line, from a split at a limit of 500. Stores hold pieces like these, so never
// make them again.
const stored_order: [u8] = embed "stored-order.txt"

test "a stored order in which each price is a link reads back" {
  stored = stored_order.trim().split('\n').map(body => body.utf8_lossy())
  store = Map.of(stored, body => (codec.hex(sha256.sha256(body)), body))
  root = "cc3fa4856d49598ebfe0ef3103bf0eb1764c201e26ba7a011a8b69d61fbb1e2a"
  expect splitter.reassemble(root, id => store.get(id)) == order_of(:list(order_lines(30)))
  expect splitter.read(root, "/lines/29/price", id => store.get(id))?.json() == "129"
}

test "a stored order in which each price is a link is fetched whole by its first edit alone" {
  stored = stored_order.trim().split('\n').map(body => body.utf8_lossy())
  var store = Store {
    rules: Rules { limit: 500, inseparable: [prices] },
    bodies: Map.of(stored, body => (splitter.Id(codec.hex(sha256.sha256(body))), body)),
    root: "cc3fa4856d49598ebfe0ef3103bf0eb1764c201e26ba7a011a8b69d61fbb1e2a",
    record: order_of(:list(order_lines(30))),
  }

  _ = store.apply([replacing("/lines/7/price", "5")])
  expect store.is_right() and store.pieces_for().all(id => not store.bodies[id].contains(",107,"))
  expect store.apply([replacing("/lines/20/price", "6")]).is_within(5, 5) and store.is_right()
}
