// Times calls that shift many items of lists, under hints that name items by position.

import json { Tree }
import splitter { Edit, Rules }
import ./large_edits { lines, order }
import ./large_masks { Store, check }

const limit = 64_000

// Returns how long the call took.
fn timed(edit store: Store, changes: [Edit]) -> Duration {
  start = Clock.monotonic()
  store.apply(changes)
  Clock.monotonic() - start
}

fn record_in(store: Store) -> Tree { splitter.reassemble(store.root, id => store.bodies.get(id)) }

fn piece_at(store: Store, path: Str) -> Text {
  needed = splitter.pieces_for(store.root, path, id => store.bodies.get(id))
  store.bodies[needed[needed.size - 1]]
}

fn expect_quick(name: Str, edit store: Store, changes: [Edit], result: Tree) {
  time = timed(edit store, changes)
  Console.print("{name}: {time.ms()} ms")
  check(time < 5s, "{name} took too long")
  check(record_in(store) == result, "{name} didn't read back")
}

fn albums(photos: [Int]) -> Tree {
  list = List.filled_by(20_000, at => json.from_members([
    ("title", :text("album {at}")),
    ("photos", :list(photos.map(photo => json.from_int(photo)))),
  ]))

  json.from_members([("cover", json.from_int(1)), ("albums", :list(list))])
}

fn try_albums(name: Str, change: fn(Str) -> Edit, photos: [Int]) {
  rules = Rules { limit, inseparable: [["/cover", "/albums/*/photos/0"]] }
  var store = Store(albums([1, 2, 3]), rules)
  changes = List.filled_by(20_000, at => change("/albums/{at}/photos"))
  expect_quick(name, edit store, changes, albums(photos))
  check(
    piece_at(store, "/cover") == "[1" + ",{photos[0]}".repeat(20_000) + "]",
    "{name} parted them",
  )
}

fn try_removals() {
  rules = Rules { limit, inseparable: [["/lines/0/sku", "/lines/*/price"]] }
  var store = Store(order(lines(20_000)), rules)
  left = copy lines(20_000)[15_000..]
  expect_quick("removals", edit store, List.filled(15_000, Edit.remove("/lines/0")), order(left))
  prices = left.map(line => line.at("price").json()).join(",")
  check(piece_at(store, "/lines/0/sku") == "[\"S15000\",{prices}]", "the removals parted them")
}

const count = 2000

fn digit(at: Int) -> Tree { json.from_int(at % 10) }

fn cell(at: Int) -> Tree { json.from_members([("a", digit(at)), ("b", digit(at / 10))]) }

fn row(at: Int, cells: Size) -> Tree {
  list = List.filled_by(cells, number => cell(at + number))
  json.from_members([("id", digit(at)), ("tag", digit(0)), ("cells", :list(list))])
}

// The first two rows are long, and so is the list of them all.
fn grid() -> Tree {
  rows = List.filled_by(count, at => row(at, if at < 2 { count } else { 2 }))
  json.from_members([("head", digit(0)), ("unit", digit(0)), ("rows", :list(rows))])
}

type Shifts = drop_rows | pass_rows | swap_long_rows | drop_cells | rotate_cells | in_each_row

fn Shifts.edits(self, at: Int) -> List<Edit> {
  match self {
    :drop_rows => [:remove("/rows/0")]
    :pass_rows => [:add("/rows/0", row(at, 2)), :remove("/rows/0")]
    :swap_long_rows => List.filled(5, Edit.move("/rows/1", "/rows/0"))
    :drop_cells => [:remove("/rows/0/cells/0")]
    :rotate_cells => [:move("/rows/0/cells/0", "/rows/0/cells/-")]
    :in_each_row => [:move("/rows/{at}/cells/1", "/rows/{at}/cells/0")]
  }
}

// Hints that name a row, a cell or both by position, and tie that to things near and far.
fn hints_by_position() -> List<List<Text>> {
  places: List<(Text, Text)> = [("/rows/0", "*"), ("/rows/*", "0"), ("/rows/0", "0")]
  places.flat_map(((base, step)) => {
    place = "{base}/cells/{step}"
    hints: List<List<Text>> = [
      [place],
      ["{place}/a", "{place}/b"],
      ["{place}/a", "{base}/id"],
      ["{place}/a", "{base}/cells/*/b"],
      ["{place}/a", "/rows/*/id"],
      ["{place}/a", "/head"],
    ]

    hints
  })
}

// A hint may have all of the record fetched and cut again, which takes about as long as a split.
// Any work that's repeated for each edit takes hundreds of times that.
fn try_any_position() {
  record = grid()

  // The rows are in a group already, which a move has to look after as well.
  tags: List<Text> = ["/unit", "/rows/*/tag"]
  plain = Store(record, Rules { limit, inseparable: [tags] })
  for hint in hints_by_position() {
    start = Clock.monotonic()
    hinted = Store(record, Rules { limit, inseparable: [copy tags, hint] })
    split_time = Clock.monotonic() - start
    for shifts in Shifts.all {
      changes = List.filled_by(count - 1, at => shifts.edits(at)).flat_map(edits => edits)
      var without = copy plain, under = copy hinted
      allowed = (split_time + timed(edit without, changes)) * 10 + 200ms
      time = timed(edit under, changes)
      check(time < allowed, "{shifts} under {hint} took {time}, and not under {allowed}")
      check(record_in(under) == record_in(without), "{shifts} under {hint} didn't read back")
    }
  }
}

fn main() {
  try_any_position()
  try_albums("reordered photos", photos => :move("{photos}/2", "{photos}/0"), [3, 1, 2])
  try_albums("new photos", photos => :add("{photos}/0", json.from_int(7)), [7, 1, 2, 3])
  try_removals()
}
