// Calls that go on editing after they've shifted an item that a hint names by position.
// test/large_shifts.stet times long ones.

import json
import splitter { Edit, Rules }
import ./costs { order }
import ./stores { Store, adding }
import ./tied_costs { keeps_hints }

// The first order in each list has its currency tied to a price in another piece.
fn lists_of_orders() -> Store {
  record = json.from_members([
    ("a", :list([order(60), order(61), order(62)])),
    ("b", :list([order(63)])),
    ("c", :list([])),
  ])

  Store(record, Rules { limit: 1000, inseparable: [["/*/0/currency", "/*/0/lines/30/price"]] })
}

test "an item that has shifted to a hint's position is tied, wherever it then moves" {
  var store = lists_of_orders()
  _ = store.apply([:remove("/a/0"), each(Edit.move("/a/0", "/c/0"), :move("/a", "/d"))])
  expect keeps_hints(store)
}

test "an item that moves to that position, and then shifts away, keeps no link to a group" {
  var store = lists_of_orders()
  _ = store.apply([adding("/a/0", "1"), :move("/b/0", "/a/0"), adding("/a/0", "2")])
  expect keeps_hints(store)
  expect store.pieces_for().all(id => not store.bodies[id].contains(`"item":`))
}

test "an item that only passes through that position isn't fetched" {
  var store = lists_of_orders()
  lost = store.pieces_for("/a/1/lines/30").last() else panic("it has a root")
  _ = store.bodies.swap_remove(lost)
  expect store.apply([:remove("/a/0"), adding("/a/0", "1")]) succeeds
}
