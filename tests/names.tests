// Adding and removing the names of a stored object that's too wide for one piece.

import json { Tree }
import random
import splitter { Edit, Rules }
import ../helpers { object_of, parse }
import ./costs { line }
import ./stores { Store, adding, replacing }
import ./wear { expect_little_wear }

fn users(names: [Text]) -> Tree {
  json.from_members(List.filled_by(names.size, at => (names[at][..], line(at))))
}

fn has_anywhere(store: Store, text: Str) -> Bool {
  store.pieces_for().any(id => store.bodies[id].contains(text))
}

test "only adding or removing a name fetches the list of names" {
  var store = Store(users(List.filled_by(3000, at => "u{at}")), Rules { limit: 8000 })
  expect store.pieces_for().size > 40
  expect store.apply([replacing("/u7/price", "5")]).is_within(2, 2)
  expect store.apply([adding("/u8", "5")]).is_within(2, 2)
  expect store.apply([adding("/a", "1")]).is_within(10, 4)
  expect store.apply([:remove("/u7")]).is_within(10, 5)
  expect store.is_right() and not has_anywhere(store, `"u7"`) and not has_anywhere(store, `"S7"`)
}

test "a removed name doesn't linger in the link to its range" {
  names = List.filled_by(200, at => "{at}")
  var store = Store(parse(object_of(names.map(name => "u{name}"))), Rules { limit: 400 })
  for name in names {
    var next = copy store
    _ = next.apply([:remove("/u{name}")])
    expect next.is_right() and not has_anywhere(next, "\"u{name}\"")
  }
}

test "names that come and go in a sorted object leave it without a list, and fetch little" {
  names = List.filled_by(3000, at => "u{at.zero_pad(4)}")
  var store = Store(users(names), Rules { limit: 8000 })
  for name in ["a", "u0500x", "u2998x", "z"] {
    expect store.apply([adding("/{name}", "1")]).is_within(6, 5) and store.is_right()
    expect has_anywhere(store, `"order":`) == (name != "z")
    expect store.apply([:remove("/{name}")]).is_within(6, 5)
    expect store.is_right() and not has_anywhere(store, `"order":`)
  }
}

type Order = sorted | streaks | shuffled
type Limit = Int where 350 <= it <= 1000

test "a wide object keeps its order, whatever names come and go" (
  seed: u64,
  order: Order,
  limit: Limit,
) {
  var rng = random.new(seed), names = List.filled_by(150, at => "name {(2 * at).zero_pad(3)}")
  if order == :streaks { names = names[100..] + names[..10] + names[10..100] }
  if order == :shuffled { rng.shuffle(edit names) }
  var store = Store(parse(object_of(names)), Rules { limit }), present = Set.of(names)
  for _ in 0..10 {
    // Each call keeps to a few neighbors, so that it often has a name twice.
    near = edge_or_anywhere(edit rng)
    changes = List.filled_by(1 + rng.below(5), _ => {
      name = "name {(near + rng.below(4)).zero_pad(3)}"
      if present.swap_remove(name) { return Edit.remove("/{name}") }
      present.add(name)
      adding("/{name}", "0")
    })

    _ = store.apply(changes)
    expect store.is_right()
    for change in changes {
      if change is :add(path, _) | :remove(path) {
        expect store.read(path) == store.record.get(path[1..])
      }
    }
  }
}

fn edge_or_anywhere(edit rng: random.Rng) -> Int { [0, 197, 297, rng.below(300)][rng.below(4)] }

test "an object that grows wide and shrinks again wears little" {
  set_time_limit(120s)
  stride = each(1, 399, 37)
  var store = Store(parse(`{}`), Rules { limit: each(350, 1000) })
  paths = List.filled_by(400, at => "/name {(at * stride % 400).zero_pad(3)}")
  for at, path in paths { _ = store.apply([:add(path, line(at))]) }
  expect_little_wear(store, paths)
  for at, path in paths {
    if at % 10 > 0 { _ = store.apply([:remove(path)]) }
  }

  expect_little_wear(store, paths)
  for at in 2..40 { _ = store.apply([:remove(paths[10 * at])]) }
  expect store.is_right() and store.pieces_for().size == 1 and not has_anywhere(store, "$object")
}
