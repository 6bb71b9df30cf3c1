// Edits stored records of several megabytes, and counts what each call fetches and writes. Pass a
// number to multiply the size of the long calls at the end, which is how to time them.

import json { Tree }
import splitter { Edit, Id, ReadError, Refusal, Rules }

data Broken { what: Text }

fn check(is_right: Bool, what: Str) {
  if not is_right { fail Broken { what } }
}

fn line(number: Int) -> Tree {
  json.from_members([
    ("sku", :text("S{number}")),
    ("price", json.from_int(10 + number % 90)),
    ("note", :text("line {number} of the order for the north depot")),
  ])
}

pub fn lines(count: Size) -> List<Tree> { List.filled_by(count, number => line(number)) }

pub fn order(take items: List<Tree>) -> Tree {
  json.from_members([
    ("status", :text("open")),
    ("currency", :text("EUR")),
    ("lines", :list(items)),
  ])
}

data Version { rules: Rules, root: Id, bodies: Map<Id, Text> }

fn Version.new(record: Tree, take rules: Rules) -> Version {
  cut = splitter.split(record, rules)
  Version {
    rules,
    root: cut.root,
    bodies: Map.of(cut.pieces.values(), piece => (piece.id, piece.body)),
  }
}

// Returns the new version, with the old one's pieces still in its store.
fn Version.edited(
  self,
  name: Str,
  changes: [Edit],
  most_fetched: Int,
  most_written: Int,
) -> Version {
  var fetched = 0
  start = Clock.monotonic()
  next = splitter.apply(@root, changes, @rules, id => {
    fetched += 1
    @bodies.get(id)
  })

  Console.print(
    "{name}: {fetched} fetched, {next.write.size} written, {(Clock.monotonic() - start).ms()} ms"
  )
  check(fetched <= most_fetched and next.write.size <= most_written, "{name} cost too much")
  check(next.write.all(piece => piece.body.size <= @rules.limit), "{name} made too large a piece")
  var version = Version { ..self, root: next.root }
  for piece in next.write { version.bodies[piece.id] = piece.body }
  version
}

fn Version.expect_record(self, record: Tree) {
  check(splitter.reassemble(@root, id => @bodies.get(id)) == record, "it didn't read back")
}

fn Version.pieces_for(self, path: Str) -> List<Id> {
  splitter.pieces_for(@root, path, id => @bodies.get(id))
}

fn Version.read(self, path: Str) -> Tree? { splitter.read(@root, path, id => @bodies.get(id)) }

// One edit to an order's lines, and the same edit by hand.
type LineEdit = price(Size) | insert(Size, Int) | append(Int) | remove(Size)

fn Version.edit_lines(
  self,
  before: [Tree],
  change: LineEdit,
  fetches: Int,
  writes: Int,
) -> Version {
  var items = copy before
  stored_change: Edit = match change {
    :price(at) => {
      _ = items[at].put("price", json.from_int(5))
      :replace("/lines/{at}/price", json.from_int(5))
    }
    :insert(at, number) => {
      items.insert(at, line(number))
      :add("/lines/{at}", line(number))
    }
    :append(number) => {
      items.push(line(number))
      :add("/lines/-", line(number))
    }
    :remove(at) => {
      _ = items.remove(at)
      :remove("/lines/{at}")
    }
  }

  next = @edited("{change}", [stored_change], fetches, writes)
  next.expect_record(order(items))
  next
}

fn try_long_order(inseparable: List<List<Text>>) {
  items = lines(100_000)
  stored = Version(order(items), Rules { limit: 64_000, inseparable })
  check(stored.bodies.size == 171, "the order has 171 pieces")

  var paid = order(items), empty = order([])
  _ = paid.put("status", :text("paid"))
  _ = empty.remove("lines")
  pay: List<Edit> = [:replace("/status", :text("paid"))]
  stored.edited("status", pay, 3, 3).expect_record(paid)
  stored.edited("no lines", [:remove("/lines")], 3, 3).expect_record(empty)
  for change in [LineEdit.price(50_000), :append(100_000), :insert(0, 100_000), :remove(50_000)] {
    _ = stored.edit_lines(items, change, 8, 6)
  }

  lost = stored.pieces_for("/lines/50000").last() else panic("it has a root")
  for error in [ReadError.missing(lost), :mismatched(lost)] {
    var damaged = copy stored, failures = List<ReadError>()
    if error is :missing(_) {
      _ = damaged.bodies.swap_remove(lost)
    } else {
      damaged.bodies[lost] = "[]"
    }

    _ = damaged.edit_lines(items, :price(50_000), 8, 6) catch ReadError(e) { failures.push(e) }
    _ = splitter.unneeded(
      [damaged.root],
      damaged.bodies.keys(),
      id => damaged.bodies.get(id),
    ) catch e {
      failures.push(e)
    }

    check(failures == [error, error], "the damage wasn't reported")
    _ = damaged.edited("status beside damage", pay, 3, 3)
  }
}

// Returns the piece that has the currency and every price.
fn Version.prices(self) -> Text {
  record = splitter.reassemble(@root, id => @bodies.get(id))
  values: List<Text> = [record.at("currency").json()]
    + (record.list_at("lines") else []).map(item => item.at("price").json())
  body = "[{values.join(",")}]"
  check(@pieces_for("/currency").any(id => @bodies[id] == body), "the prices were parted")
  body
}

fn try_tied_prices() {
  items = lines(21_330)
  rules = Rules { limit: 64_000, inseparable: [["/currency", "/lines/*/price"]] }
  stored = Version(order(items), rules)
  check(stored.bodies.size == 42, "the order has 42 pieces")

  var in_dollars = order(items)
  _ = in_dollars.put("currency", :text("USD"))
  changed = stored.edited("currency", [:replace("/currency", :text("USD"))], 10, 8)
  changed.expect_record(in_dollars)
  _ = changed.prices()
  for change in [LineEdit.price(10_000), :remove(10_000)] {
    _ = stored.edit_lines(items, change, 10, 8).prices()
  }

  full = stored.edit_lines(items, :append(21_330), 10, 8)
  check(full.prices().size == 64_000, "the prices fill their piece")

  two_more: List<Edit> = [:add("/lines/-", line(21_330)), :add("/lines/-", line(21_331))]
  var is_refused = false
  _ = stored.edited("two more", two_more, 42, 42) catch Refusal.inseparable(_) { is_refused = true }
  check(is_refused, "the prices outgrew their piece")
  accepted = stored.edited("two more, one less", two_more + [Edit.remove("/lines/0")], 10, 8)
  accepted.expect_record(order(copy lines(21_332)[1..]))
  _ = accepted.prices()
}

// The same version, as a copy of the package stored it before roots kept a stamp of their hints.
fn Version.unstamped(take self, root: Id) -> Version {
  inner = @bodies[@root].cut_text(`"in":`).1 else panic("the stamp is around the record")
  @bodies[root] = inner.trim_suffix("}")
  @root = root
  self
}

fn try_stamp() {
  items = lines(20_000)
  rules = Rules { limit: 64_000, inseparable: [["/currency", "/lines/*/price"]] }
  stamped = Version(order(items), rules)
  earlier = stamped.unstamped("79a7d8d587a1d95b5e1bfa5014fce27575a8054bf02f4bac090b674089195112")
  var paid = order(items)
  _ = paid.put("status", :text("paid"))
  for stored in [stamped, earlier] {
    stored.edited("status", [:replace("/status", :text("paid"))], 2, 2).expect_record(paid)
    _ = stored.edit_lines(items, :price(10_000), 4, 3)
  }

  plain = splitter.split(order(lines(100_000)), Rules { limit: 64_000 })
  check(
    plain.root == "4d6728c328017e3f4373c2ab4baf133bf70aa96f6a7388835ebc5545feb2ec42",
    "a split without hints has changed",
  )
}

fn try_users() {
  names = List.filled_by(30_000, at => "u{at}")
  users = json.from_members(List.filled_by(names.size, at => (names[at][..], line(at))))
  record = json.from_members([("users", users)])
  stored = Version(record, Rules { limit: 64_000 })
  check(stored.bodies.size == 64, "the users have 64 pieces")

  var repriced = copy record, longer = copy record, shorter = copy record
  _ = repriced.put_at(["users", "u7", "price"], json.from_int(5))
  _ = longer.put_at(["users", "a"], json.from_int(1))
  _ = shorter.remove_at(["users", "u7"])
  stored.edited("a price", [:replace("/users/u7/price", json.from_int(5))], 6, 6)
    .expect_record(repriced)
  stored.edited("a new user", [:add("/users/a", json.from_int(1))], 16, 8).expect_record(longer)
  removed = stored.edited("a user less", [:remove("/users/u7")], 16, 8)
  removed.expect_record(shorter)
  for id in removed.pieces_for("") {
    check(not [`"u7"`, `"S7"`].any(text => removed.bodies[id].contains(text)), "u7 lingers")
  }

  _ = shorter.put_at(["users", "ann"], line(7))
  renamed = stored.edited("u7 to ann", [:move("/users/u7", "/users/ann")], 18, 8)
  renamed.expect_record(shorter)
  check(not renamed.pieces_for("").any(id => renamed.bodies[id].contains(`"u7"`)), "u7 lingers")
  stored.edited("users to people", [:move("/users", "/people")], 3, 3)
    .expect_record(json.from_members([("people", users)]))
}

fn try_moves_in_long_order() {
  items = lines(100_000)
  stored = Version(order(items), Rules { limit: 64_000 })
  var renamed = order([]), shifted = copy items
  _ = renamed.remove("lines")
  _ = renamed.put("items", :list(items))
  shifted.insert(0, shifted.remove(50_000))

  rename = Edit.move("/lines", "/items")
  to_front: List<Edit> = [:move("/lines/50000", "/lines/0")]
  stored.edited("lines to items", [rename], 3, 3).expect_record(renamed)
  stored.edited("lines to the root", [:move("/lines", "")], 3, 3).expect_record(:list(items))
  stored.edited("a line to the front", to_front, 10, 8).expect_record(order(shifted))

  five = json.from_int(5)
  _ = renamed.edit_at(["items"], list => {
    if edit list is :list(all) { _ = all[50_000].put("price", five) }
  })

  stored.edited("a rename and a price", [rename, :replace("/items/50000/price", five)], 8, 6)
    .expect_record(renamed)

  var damaged = copy stored, failures = List<ReadError>()
  lost = stored.pieces_for("/lines/50000").last() else panic("it has a root")
  _ = damaged.bodies.swap_remove(lost)
  _ = damaged.edited("a lost line", to_front, 10, 8) catch ReadError(e) { failures.push(e) }
  moved = damaged.edited("a rename around damage", [rename], 3, 3)
  check(moved.read("/items/0") == line(0), "the first line didn't read back")
  _ = moved.read("/items/50000") catch ReadError(e) { failures.push(e) }
  check(failures == [ReadError.missing(lost), :missing(lost)], "the loss wasn't reported")
}

fn try_closing_an_order() {
  (large, small) = (order(lines(100_000)), order(lines(1)))
  before = json.from_members([
    ("open", json.from_members([("o1", large), ("o2", small)])),
    ("closed", json.from_members([])),
  ])

  stored = Version(before, Rules { limit: 64_000 })
  check(stored.bodies.size == 171, "the orders have 171 pieces")
  var next = stored.edited("open to closed", [:move("/open/o1", "/closed/o1")], 4, 4)
  Version { ..next, root: stored.root }.expect_record(before)

  spare = splitter.unneeded([next.root], next.bodies.keys(), id => next.bodies.get(id))
  check(spare.size <= 4, "the move left too much to clear")
  for id in spare { _ = next.bodies.swap_remove(id) }
  next.expect_record(json.from_members([
    ("open", json.from_members([("o2", small)])),
    ("closed", json.from_members([("o1", large)])),
  ]))

  _ = stored.edited("one level deeper", [:move("/open", "/closed/old")], 171, 1)
}

// Calls with very many edits, or a very large one, which mustn't take quadratic time.
fn try_long_calls(count: Size) {
  any_number = Int.max_value()
  rules = Rules { limit: 400_000, inseparable: [["/lines/*/sku", "/lines/*/price"]] }
  empty = Version(order([]), rules)
  whole = order(lines(count))
  empty.edited("one large value", [:add("/lines", :list(lines(count)))], 1, any_number)
    .expect_record(whole)

  prepends = List.filled_by(count, at => Edit.add("/lines/0", line(count - 1 - at)))
  stored = empty.edited("{count} lines", prepends, 1, any_number)
  stored.expect_record(whole)
  removals = List.filled_by(count, at => Edit.remove("/lines/{(count - 1 - at) / 2}"))
  stored.edited("{count} removals", removals, any_number, 1).expect_record(order([]))
  reversal = List.filled_by(count, at => Edit.move("/lines/{at}", "/lines/0"))
  stored.edited("{count} moves", reversal, any_number, any_number)
    .expect_record(order(lines(count).reversed()))

  names = List.filled_by(count, at => "n{at * 7919 % count}")
  numbered = json.from_members(names.sorted().map(name => (name[..], json.from_int(0))))
  moves = names.flat_map(name => [Edit.remove("/{name}"), :add("/{name}", :null)])
  Version(numbered, Rules { limit: 400_000 })
    .edited("{count} names moved", moves, any_number, any_number)
    .expect_record(json.from_members(names.map(name => (name[..], Tree.null))))
}

// Each three edits wrap a value once more, until it's deeper than the stack.
fn try_deep_wrapping() {
  wrap: List<Edit> = [:add("/b", json.from_members([])), :move("/a", "/b/"), :move("/b", "/a")]
  changes = List.filled(100_000, wrap).flat_map(three => three) + [Edit.move("/a", "/tied")]
  stored =
    Version(json.from_members([("a", :null)]), Rules { limit: 1000, inseparable: [["/tied"]] })
  var is_refused = false
  _ = stored.edited("wrapping", changes, 1, 1) catch Refusal.too_deep { is_refused = true }
  check(is_refused, "the record grew too deep")
}

fn main() {
  try_long_order([])
  try_long_order([["/lines/*/sku", "/lines/*/price"]])
  try_tied_prices()
  try_stamp()
  try_users()
  try_moves_in_long_order()
  try_closing_an_order()
  try_deep_wrapping()
  try_long_calls(100_000 * (Env.args().first()?.to_int() else 1))
}
