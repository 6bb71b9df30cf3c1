// Series of generated edits to records whose hints overlap, nest and name positions, and whose
// groups are spread over many pieces. Hints that are drawn for any record seldom do that.

import json { Tree }
import splitter { Edit, Refusal, Rules }
import ./hints { hints_for }
import ./histories { Mix, edit_for, move_for, next_edit, try_call }
import ./promises { Measure, size_by }
import ./records { Maker }
import ./stores { Store, edited }

// The names are those that generated edits add.
const menu: List<List<Text>> = [
  ["/a", "/0/*/a"],
  ["/a", "/0/*/c/*/a"],
  ["/c", "/0/*/$b"],
  ["/0/*/a", "/0/*/$b"],
  ["/0/*/a", "/0/*/c/*/a"],
  ["/0/*/$b", "/0/*/c/*/$b"],
  ["/0/*/c/*/a", "/0/*/c/*/$b"],
  ["/0/*/c/0", "/0/*/c/2/a"],
  ["/0/0/a", "/0/2/$b"],
  ["/0/1/c/*/a", "/0/1/a"],
  ["/0/1/c/1", "/zz/*/a"],
  ["/0/3/a", "/c"],
  ["/zz/*/$b", "/a"],
  ["/zz/*/$b", "/0/*/c/*/zz"],
  ["/zz/*"],
  ["/0/*/a/*", "/c/0"],
  ["/0/1/c"],
]

fn Maker.hints(edit self) -> List<List<Text>> {
  List.filled_by(1 + @rng.below(4), _ => menu[@rng.below(menu.size)])
}

fn Maker.row(edit self, padding: Size) -> Tree {
  var row = json.from_members([])
  for name in ["a", "$b"] {
    if @rng.below(5) > 0 { _ = row.put(name, @value(@rng.below(20))) }
  }

  _ = row.put("pad", :text("p".repeat(@rng.below(padding))))
  row
}

fn Maker.ledger(edit self) -> Tree {
  var ledger = @row(300)
  _ = ledger.put("c", @value(@rng.below(20)))
  _ = ledger.put("0", :list(List.filled_by(@rng.below(8), _ => {
    var row = @row(250)
    _ = row.put("c", :list(List.filled_by(@rng.below(6), _ => @row(250))))
    row
  })))

  var wide = json.from_members([])
  for at in 0..@rng.below(16) { _ = wide.put("n{at * 7 % 16}", @row(60)) }
  _ = ledger.put("zz", wide)
  ledger
}

type Limit = Int where 250 <= it <= 900

test "edits under overlapping hints keep every promise" (
  seed: u64,
  limit: Limit,
  measure: Measure,
) {
  set_time_limit(120s)
  var maker = Maker(seed)
  inseparable = maker.hints()
  rules = Rules { limit, measure: size_by(_, measure), inseparable }
  var store = Store(maker.ledger(), rules) catch _ { return }
  for _ in 0..12 { try_call(edit store, edit maker) }
}

test "so do moves" (seed: u64, limit: Limit, measure: Measure) {
  set_time_limit(120s)
  var maker = Maker(seed)
  inseparable = maker.hints()
  rules = Rules { limit, measure: size_by(_, measure), inseparable }
  var store = Store(maker.ledger(), rules) catch _ { return }
  for _ in 0..12 {
    try_call(edit store, edit maker, refuses_as_a_split: measure != :noisy, mix: :moves)
  }
}

fn Maker.ledgers(edit self) -> Tree {
  json.from_members([
    ("a", :list([@ledger()])),
    ("c", json.from_members([("0", @ledger())])),
    ("zz", @value(0)),
  ])
}

// Where a hint from the menu applies, in a record of several ledgers.
const bases: List<List<Text>> = [
  ["/*/*"],
  ["/a/*", "/c/*"],
  ["/a/0", "/a/1", "/c/*"],
  ["/a/*"],
  ["/c/*", "/*/*/zz/*"],
]

fn Maker.ledger_hints(edit self) -> List<List<Text>> {
  @hints().flat_map(hint => {
    if @rng.below(4) == 0 { return [[Text("/zz")] + hint.map(path => "/*/*{path}")] }
    bases[@rng.below(bases.size)].map(base => hint.map(path => base + path))
  })
}

test "so do moves of whole groups, with edits to them on the way" (seed: u64, limit: Limit) {
  set_time_limit(120s)
  var maker = Maker(seed)
  record = maker.ledgers()
  var store = Store(record, Rules { limit, inseparable: maker.ledger_hints() }) catch _ { return }
  for _ in 0..5 { try_call(edit store, edit maker, mix: :shallow_moves) }
}

test "so do calls that shift items again and again, and move them between lists" (
  seed: u64,
  limit: Limit,
  has_several: Bool,
) {
  set_time_limit(120s)
  var maker = Maker(seed)
  record = if has_several { maker.ledgers() } else { maker.ledger() }
  inseparable = if has_several { maker.ledger_hints() } else { maker.hints() }
  var store = Store(record, Rules { limit, inseparable }) catch _ { return }
  for _ in 0..5 { try_call(edit store, edit maker, mix: :shifts) }
}

type Shape = any_record | ledger | ledgers

fn Shape.record(self, edit maker: Maker) -> Tree {
  match self {
    :any_record => maker.value(2000)
    :ledger => maker.ledger()
    :ledgers => maker.ledgers()
  }
}

fn Shape.hints(self, record: Tree, edit maker: Maker) -> List<List<Text>> {
  match self {
    :any_record => hints_for(record, edit maker)
    :ledger => maker.hints()
    :ledgers => maker.ledger_hints()
  }
}

// Makes a series of calls, each with the split's own hints or with any mix of those and others.
fn try_any_hints(edit store: Store, edit maker: Maker, shape: Shape, take is_stamped: Bool) {
  var own = copy store.rules.inseparable
  mix: Mix = if maker.rng.below(3) == 0 {
    :shifts
  } else if shape == :ledgers {
    :shallow_moves
  } else {
    :moves
  }

  for _ in 0..8 {
    var hints = own + shape.hints(store.record, edit maker)
    if maker.rng.below(2) == 0 { maker.rng.shuffle(edit hints) }
    hints.truncate(maker.rng.below(hints.size + 1))
    store.rules.inseparable = if maker.rng.below(4) == 0 { own } else { hints }

    var changes = List<Edit>(), record = copy store.record
    for _ in 0..1 + maker.rng.below(4) {
      change = next_edit(record, own + hints, edit maker, mix)
      record = edited(record, change) else continue
      if change != :move("", "") { changes.push(change) }
    }

    [first, ..] = changes else continue
    must_refuse = is_stamped and store.rules.inseparable != own and not swaps_record(first)
    _ = store.apply(changes) catch Refusal(refusal) {
      expect (refusal == :hints_differ) == must_refuse
      continue
    }

    expect not must_refuse
    if changes.any(change => swaps_record(change)) {
      own = store.rules.inseparable
      is_stamped = not own.is_empty()
    }

    expect store.is_right()
    for _ in 0..8 {
      spot = maker.spot(record)
      expect store.read(spot.path) == spot.value
    }
  }
}

fn swaps_record(change: Edit) -> Bool { change is :replace("", _) | :add("", _) }

type Origin = split_with_hints | split_without | earlier_copy

test "whatever hints each call is given, it's refused or its version reads back" (
  seed: u64,
  limit: Limit,
  shape: Shape,
  origin: Origin,
) {
  set_time_limit(120s)
  var maker = Maker(seed)
  record = shape.record(edit maker)
  inseparable = if origin == :split_without { [] } else { shape.hints(record, edit maker) }
  rules = Rules { limit, inseparable }
  var store = (if origin == :earlier_copy {
    Store.unstamped(record, rules)
  } else {
    Store(record, rules)
  }) catch _ {
    return
  }

  try_any_hints(edit store, edit maker, shape, is_stamped: origin == :split_with_hints)
}

test "an edit reports whichever piece it fetches that's missing or damaged" (
  seed: u64,
  limit: Limit,
) {
  set_time_limit(120s)
  var maker = Maker(seed), fetched = List<splitter.Id>()
  store = Store(maker.ledger(), Rules { limit, inseparable: maker.hints() }) catch _ { return }
  hints = store.rules.inseparable
  changes = [
    each(edit_for(store.record, hints, edit maker), move_for(store.record, hints, edit maker)),
  ]
  _ = splitter.apply(store.root, changes, store.rules, id => {
    fetched.push(id)
    store.bodies.get(id)
  }) catch _ {}

  for lost in fetched {
    expect splitter.apply(store.root, changes, store.rules, id => {
      if id == lost { none } else { store.bodies.get(id) }
    }) fails splitter.ReadError.missing(lost)

    expect splitter.apply(store.root, changes, store.rules, id => {
      if id == lost { " " } else { store.bodies.get(id) }
    }) fails splitter.ReadError.mismatched(lost)
  }
}
