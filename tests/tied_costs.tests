// Edits to a stored version under hints: what they keep together, and what they fetch and write.

import json { Tree }
import splitter { Edit, Refusal, Rules }
import ../helpers { filler, parse }
import ./costs { line, lines, order }
import ./hints { are_together_in, ties }
import ./stores { Cost, Store, adding, replacing }

fn order_under(inseparable: List<List<Text>>, count: Size = 600) -> Store {
  Store(order(count), Rules { limit: 4000, inseparable })
}

fn keeps_hints(store: Store) -> Bool {
  store.is_right()
    and ties(store.record, store.rules.inseparable)
      .all(tied => are_together_in(store.root, store.bodies, tied))
}

test "a hint for each line costs an edit nothing" {
  var store = order_under([["/lines/*/sku", "/lines/*/price"]])
  change = each(
    replacing("/lines/300/price", "5"),
    :add("/lines/-", line(600)),
    :add("/lines/0", line(600)),
    :remove("/lines/300"),
  )

  expect store.apply([change]) == Cost { fetched: 2, written: 2 } and keeps_hints(store)
  expect store.apply([:remove("/lines")]) == Cost { fetched: 1, written: 1 }
}

test "a new value is tied to an old one in another piece, and a change relinks them" {
  var store = order_under([["/currency", "/lines/300/tax"]])
  expect store.apply([adding("/lines/300/tax", "1")]).is_within(2, 3) and keeps_hints(store)
  expect store.apply([replacing("/lines/300/note", "0")]).is_within(2, 2)

  change = each(replacing("/currency", "7"), :remove("/currency"), :remove("/lines"))
  expect store.apply([change]).is_within(3, 3) and keeps_hints(store)
  expect store.pieces_for().all(id => {
    store.bodies[id].contains("EUR") == false or change == :remove("/lines")
  })
}

test "a hint that names items by position follows the positions when items shift" {
  hint = each<List<Text>>(
    ["/lines/0/price", "/lines/599/price"],
    ["/currency", "/lines/300"],
    ["/lines/300/sku", "/lines/300/price"],
  )

  var store = order_under([hint])
  for change in [Edit.add("/lines/0", line(600)), :remove("/lines/200"), :remove("/lines/0")] {
    expect store.apply([change]).is_within(7, 6) and keeps_hints(store)
  }
}

test "a hint that matches nothing isn't searched for, unless an edit brings a match" {
  var store = order_under([["/total", "/lines/*/tax"]])
  change = each(replacing("/lines/300/note", "0"), :remove("/lines/300"), :add("/lines/-", line(1)))
  expect store.apply([change]) == Cost { fetched: 2, written: 2 }

  expect store.apply([adding("/lines/9/tax", "1")]).written == 2
  expect store.apply([adding("/lines/500/tax", "2")]).written <= 4 and keeps_hints(store)
}

test "an edit that makes inseparable values too large is refused, and names them" {
  var store = order_under([["/currency", "/lines/300/note"], ["/status"]])
  expect store.apply([replacing("/currency", filler("x", 3990))]) fails Refusal.inseparable([
    "/currency",
    "/lines/300/note",
  ])

  expect store.apply([replacing("/status", filler("x", 4001))]) fails Refusal.inseparable([
    "/status",
  ])
}
