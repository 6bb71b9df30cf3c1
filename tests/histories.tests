// Makes long series of generated edits to stored versions, and tries every promise after each call.

import json { Tree }
import splitter { Edit, Id, InvalidEdit, Refusal, Rules }
import ./hints { are_together_in, hints_for, ties }
import ./promises { AnyLimit, Limit, Measure, Whim, size_at_whim, size_by }
import ./records { Maker, Spot }
import ./stores { Store, edited, value_at }

const new_names: List<Text> = ["a", "c", "$b", "*", "-", "", "0", "b7", "order3", "zz", "é1"]

// An edit that nearly always applies. Half of them are near a path that a hint names.
pub fn edit_for(record: Tree, hints: [List<Text>], edit maker: Maker) -> Edit {
  spots = Spot { path: "", value: record }.all_within()
  tied = ties(record, hints).flat_map(values => values)
  among = if tied.is_empty() or maker.rng.below(2) == 0 { spots } else { tied }
  var path = among[maker.rng.below(among.size)].path
  while not path.is_empty() and maker.rng.below(4) == 0 { path = parent_of(path) }
  if path.is_empty() and maker.rng.below(8) > 0 { path = "/0" }

  // A copy of a neighbor is likely to have what a hint's wildcard matches.
  neighbors = spots.filter(spot => parent_of(spot.path) == parent_of(path))
  value = match maker.rng.below(8) {
    0..=2 if maker.rng.choice(neighbors) is some(spot) and spot.value.json().size < 1000 =>
      spot.value
    3 => maker.value(maker.rng.below(1500))
    else => maker.value(maker.rng.below(60))
  }

  match maker.rng.below(8) {
    0..=1 => :replace(path, value)
    2..=4 => :remove(path)
    5..=6 => :add(path, value)
    else => {
      is_list = spots.any(spot => spot.path == parent_of(path) and spot.value is :list(_))
      :add("{parent_of(path)}/{if is_list { "-" } else { new_names[maker.rng.below(11)] }}", value)
    }
  }
}

// A move between two paths that other edits might have. It's often to a place like the one that it
// leaves, or to one that a hint names.
pub fn move_for(record: Tree, hints: [List<Text>], edit maker: Maker) -> Edit {
  from = path_for(record, hints, edit maker)
  rest = edited(record, :remove(from)) else record
  var steps = from.split('/').map(step => Text(step))
  match maker.rng.below(5) {
    0..=1 => return :move(from, path_for(rest, hints, edit maker))
    2 if maker.rng.choice(hints.flat_map(hint => hint)) is some(pattern) => {
      steps = pattern.split('/').map(step => if step == "*" { Text("0") } else { Text(step) })
      steps.truncate(2 + maker.rng.below(max(steps.size - 1, 1)))
    }
    else => if steps.size > 1 {
      at = 1 + maker.rng.below(steps.size - 1)
      parent = steps[..at].join("/")
      others = Spot { path: "", value: rest }.all_within()
        .filter(spot => { not spot.path.is_empty() and parent_of(spot.path) == parent })

      if maker.rng.choice(others) is some(other) { steps[at] = other.path.cut_last('/').1 else "" }
    }
  }

  :move(from, steps.join("/"))
}

fn path_for(record: Tree, hints: [List<Text>], edit maker: Maker) -> Text {
  var path = ""
  for _ in 0..3 {
    path = match edit_for(record, hints, edit maker) {
      :replace(at, _) | :add(at, _) | :remove(at) | :move(at, _) => at
    }

    if value_at(record, path) is not none or maker.rng.below(2) == 0 { break }
  }

  path
}

fn parent_of(path: Str) -> Text { path.cut_last('/').0 }

// A move between two places that are one or two steps from the root.
fn shallow_move_for(record: Tree, edit maker: Maker) -> Edit {
  depth = if maker.rng.below(6) == 0 { 1 } else { 2 }
  paths = Spot { path: "", value: record }.all_within().map(spot => spot.path)
  from = maker.rng.choice(paths.filter(path => path.count("/") == depth)) else ""
  to = ["/a/0", "/a/-", "/c/0", "/c/1"][maker.rng.below(4)]
  :move(from, if depth == 1 { parent_of(to) } else { to })
}

// Removes, copies or moves one of the first few items or members of a value. It goes to one of the
// first few places in a value that's as deep, which is often the same one.
fn shift_for(record: Tree, edit maker: Maker) -> Edit {
  spots = Spot { path: "", value: record }.all_within()
    .filter(spot => ["/0", "/1", "/2", "/3"].any(step => spot.path.ends_with(step)))
  depths = Set.of(spots.map(spot => spot.path.count("/"))).keys()
  depth = maker.rng.choice(depths) else return :remove("/0")
  level = spots.filter(spot => spot.path.count("/") == depth)
  from = level[maker.rng.below(level.size)]
  other = if maker.rng.below(2) == 0 { from } else { level[maker.rng.below(level.size)] }
  parent = parent_of(other.path)
  to = parent + ["/0", "/0", "/1", "/2", "/-"][maker.rng.below(5)]
  change: Edit = match maker.rng.below(6) {
    0 => :remove(from.path)
    1 if from.value.json().size < 1000 => :add(to, from.value)
    else => :move(from.path, to)
  }

  if edited(record, change) is none { :add("{parent}/0", maker.value(0)) } else { change }
}

pub type Mix = no_moves | moves | shallow_moves | shifts

pub fn next_edit(record: Tree, hints: [List<Text>], edit maker: Maker, mix: Mix) -> Edit {
  match mix {
    :shallow_moves if maker.rng.below(2) == 0 => shallow_move_for(record, edit maker)
    :shifts if maker.rng.below(4) > 0 => shift_for(record, edit maker)
    :moves | :shallow_moves | :shifts if maker.rng.below(3) > 0 =>
      move_for(record, hints, edit maker)
    else => edit_for(record, hints, edit maker)
  }
}

// Makes one call of a few edits, which has to end as the plain edits and a split would.
pub fn try_call(
  edit store: Store,
  edit maker: Maker,
  refuses_as_a_split: Bool = true,
  mix: Mix = :no_moves,
) {
  var changes = List<Edit>(), record = copy store.record
  has_several = mix is :shallow_moves | :shifts or maker.rng.below(3) == 0
  for position in 0..if has_several { 1 + maker.rng.below(6) } else { 1 } {
    changes.push(next_edit(record, store.rules.inseparable, edit maker, mix))
    record = edited(record, changes[position]) else {
      expect store.apply(changes) fails InvalidEdit(named)
        and named == InvalidEdit { position, path: blamed(record, changes[position]) }
      return
    }
  }

  before = Set.of(store.bodies.keys())
  _ = store.apply(changes) catch Refusal {
    if refuses_as_a_split { expect splitter.split(record, store.rules) fails _ }
    return
  }

  expect store.is_right()
  needed = Set.of(store.pieces_for())
  expect store.bodies.all((id, _) => before.has(id) or needed.has(id))

  // Later calls have only what clearing leaves.
  for id in splitter.unneeded([store.root], store.bodies.keys(), id => store.bodies.get(id)) {
    _ = store.bodies.swap_remove(id)
  }

  expect Set.of(store.bodies.keys()) == needed
  for tied in ties(record, store.rules.inseparable) {
    expect are_together_in(store.root, store.bodies, tied)
  }

  spot = maker.spot(record)
  expect store.read(spot.path) == spot.value
  expect_nothing_lingers(store)
}

// The path that's named when an edit can't apply to this record.
fn blamed(record: Tree, change: Edit) -> Text {
  match change {
    :replace(path, _) | :add(path, _) | :remove(path) => path
    :move(from, to) => if value_at(record, from) is none { from } else { to }
  }
}

// A maker's numbers have seven digits, and nothing else in a body does, once its ids are gone.
fn expect_nothing_lingers(store: Store) {
  kept = Set.of(long_numbers(store.record.json()))
  for _, body in store.bodies { expect long_numbers(body).all(number => kept.has(number)) }
}

const punctuation = ascii_set(",:[]\{}")

fn long_numbers(text: Str) -> List<Text> {
  text.split_in(punctuation).filter_map(word => {
    if word.size == 7 and word.to_u64() is not none { Text(word) } else { none }
  })
}

test "edits without hints keep every promise" (seed: u64, limit: Limit, measure: Measure) {
  set_time_limit(120s)
  var maker = Maker(seed, is_varied: true)
  var store = Store(maker.value(3000), Rules { limit, measure: size_by(_, measure) })
  for _ in 0..8 { try_call(edit store, edit maker) }
}

test "edits under hints keep every promise" (seed: u64, limit: Limit, measure: Measure) {
  set_time_limit(120s)
  var maker = Maker(seed, is_varied: true)
  record = maker.value(2000)
  inseparable = hints_for(record, edit maker)
  var store = Store(record, Rules { limit, measure: size_by(_, measure), inseparable }) catch _ {
    return
  }

  for _ in 0..8 { try_call(edit store, edit maker) }
}

test "moves among other edits keep every promise" (seed: u64, limit: Limit, measure: Measure) {
  set_time_limit(120s)
  var maker = Maker(seed, is_varied: true)
  record = maker.value(2000)
  inseparable = if seed % 3 == 0 { [] } else { hints_for(record, edit maker) }
  var store = Store(record, Rules { limit, measure: size_by(_, measure), inseparable }) catch _ {
    return
  }

  // A noisy measure may find a part larger than the whole, and so refuse what a split wouldn't.
  for _ in 0..8 {
    try_call(edit store, edit maker, refuses_as_a_split: measure != :noisy, mix: :moves)
  }
}

test "whatever the measure, the limit and the hints, an edit is refused or keeps its promises" (
  seed: u64,
  limit: AnyLimit,
  whim: Whim,
) {
  set_time_limit(120s)
  var maker = Maker(seed, is_varied: true)
  record = maker.value(1000)
  inseparable = if seed % 4 == 0 { [] } else { hints_for(record, edit maker) }
  var store = Store(record, Rules {
    limit,
    measure: size_at_whim(_, whim, seed),
    inseparable,
  }) catch _ {
    return
  }

  // A whim may find a part too large that a split, having cut elsewhere, never asks it about.
  for _ in 0..8 { try_call(edit store, edit maker, refuses_as_a_split: false) }
  for _ in 0..4 {
    try_call(edit store, edit maker, refuses_as_a_split: false, mix: :moves)
  }
}
