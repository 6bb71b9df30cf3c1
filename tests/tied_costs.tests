// Edits to a stored version under hints: what they keep together, and what they fetch and write.

import json { Tree }
import splitter { Edit, Refusal, Rules }
import ../helpers { filler, object_of, parse, prices }
import ./costs { line, lines, order }
import ./hints { are_together_in, ties }
import ./stores { Cost, Store, adding, replacing }

pub fn order_under(inseparable: List<List<Text>>, count: Size = 600) -> Store {
  Store(order(count), Rules { limit: 4000, inseparable })
}

pub fn keeps_hints(store: Store) -> Bool {
  store.is_right()
    and ties(store.record, store.rules.inseparable)
      .all(tied => are_together_in(store.root, store.bodies, tied))
}

test "a hint for each line costs an edit nothing" {
  var store = order_under([["/lines/*/sku", "/lines/*/price"]])
  change = each(
    replacing("/lines/300/price", "5"),
    :add("/lines/-", line(600)),
    :add("/lines/0", line(600)),
    :remove("/lines/300"),
  )

  expect store.apply([change]) == Cost { fetched: 2, written: 2 } and keeps_hints(store)
  expect store.apply([:remove("/lines")]) == Cost { fetched: 1, written: 1 }
}

test "a new value is tied to an old one in another piece, and a change relinks them" {
  var store = order_under([["/currency", "/lines/300/tax"]])
  expect store.apply([adding("/lines/300/tax", "1")]).is_within(2, 3) and keeps_hints(store)
  expect store.apply([replacing("/lines/300/note", "0")]).is_within(2, 2)

  change = each(replacing("/currency", "7"), :remove("/currency"), :remove("/lines"))
  expect store.apply([change]).is_within(3, 3) and keeps_hints(store)
  expect store.pieces_for().all(id => {
    store.bodies[id].contains("EUR") == false or change == :remove("/lines")
  })
}

test "a hint that names items by position follows the positions when items shift" {
  hint = each<List<Text>>(
    ["/lines/0/price", "/lines/599/price"],
    ["/currency", "/lines/300"],
    ["/lines/300/sku", "/lines/300/price"],
  )

  var store = order_under([hint])
  for change in [Edit.add("/lines/0", line(600)), :remove("/lines/200"), :remove("/lines/0")] {
    expect store.apply([change]).is_within(7, 6) and keeps_hints(store)
  }
}

test "a hint that matches nothing isn't searched for, unless an edit brings a match" {
  var store = order_under([["/total", "/lines/*/tax"]])
  change = each(replacing("/lines/300/note", "0"), :remove("/lines/300"), :add("/lines/-", line(1)))
  expect store.apply([change]) == Cost { fetched: 2, written: 2 }

  expect store.apply([adding("/lines/9/tax", "1")]).written == 2
  expect store.apply([adding("/lines/500/tax", "2")]).written <= 4 and keeps_hints(store)
}

test "an edit that makes inseparable values too large is refused, and names them" {
  var store = order_under([["/currency", "/lines/300/note"], ["/status"]])
  expect store.apply([replacing("/currency", filler("x", 3990))]) fails Refusal.inseparable([
    "/currency",
    "/lines/300/note",
  ])

  expect store.apply([replacing("/status", filler("x", 4001))]) fails Refusal.inseparable([
    "/status",
  ])
}

test "an edit to one of many tied values fetches their piece, and not their places" {
  var store = order_under([prices])
  change = each(
    replacing("/currency", `"USD"`),
    replacing("/lines/300/price", "5"),
    :remove("/lines/300"),
    :remove("/lines/300/price"),
    :remove("/currency"),
    :add("/lines/-", line(600)),
    :add("/lines/0", line(600)),
  )

  expect store.apply([change]).is_within(3, 3) and keeps_hints(store)
}

test "an edit that touches no tied value doesn't need their piece" {
  var store = order_under([prices])
  _ = store.bodies.swap_remove(store.pieces_for("/currency")[1])
  expect store.apply([replacing("/lines/300/note", "0")]) == Cost { fetched: 2, written: 2 }
}

test "tied values go with the list that they were in, which isn't fetched" {
  var store = order_under([prices])
  expect store.apply([:remove("/lines")]).is_within(2, 2) and keeps_hints(store)
  expect store.pieces_for().all(id => not store.bodies[id].contains("10,11"))
}

test "tied values may fill their piece exactly, and only the final record counts" {
  var store = order_under([prices], 1330)
  expect store.apply([:add("/lines/-", line(1330))]).is_within(6, 6)
  expect store.bodies[store.pieces_for("/currency").last() else panic("it has one")].size == 4000

  expect store.apply([:add("/lines/-", line(1331))]) fails Refusal.inseparable(paths)
    and paths.size == 1333
  expect store.apply([:add("/lines/-", line(1331)), :remove("/lines/0")]).is_within(10, 8)
  expect store.is_right()
}

test "hints that share a value cost little more than one" {
  var store = order_under([prices, ["/currency", "/lines/*/sku"]], 300)
  for change in [
    replacing("/currency", `"USD"`),
    replacing("/lines/200/sku", "5"),
    :add("/lines/-", line(300)),
    :remove("/lines/100"),
  ] {
    expect store.apply([change]).is_within(4, 3) and keeps_hints(store)
  }
}

test "a new value joins two groups, and once it's gone, they may outgrow one piece" {
  var store = order_under([["/rate", "/lines/*/price"], ["/rate", "/lines/*/sku"]], 300)
  _ = store.apply([adding("/rate", "1")])
  expect keeps_hints(store)

  growth = replacing("/lines/0/price", filler("p", 2000))
  expect store.apply([growth]) fails Refusal.inseparable(_)
  _ = store.apply([:remove("/rate")])
  _ = store.apply([growth])
  expect keeps_hints(store)
}

test "a value behind a wildcard is searched for only once" {
  record = stores.edited(order(600), adding("/lines/500/tax", "1")) else panic("it applies")
  var store = Store(record, Rules { limit: 4000, inseparable: [["/currency", "/lines/*/tax"]] })
  expect store.apply([replacing("/currency", "1")]).written == 3
  expect store.apply([replacing("/currency", "2")]) == Cost { fetched: 2, written: 2 }
  expect keeps_hints(store)
}

test "a refusal names a wide object's values in the record's order, as a split's does" {
  var store = Store(parse(object_of(List.filled_by(200, at => "n{at * 7 % 200}"))), Rules {
    limit: 1000,
    inseparable: [["/n0", "/*"]],
  })

  change = adding("/a", filler("x", 500))
  record = stores.edited(store.record, change) else panic("it applies")
  _ = splitter.split(record, store.rules) catch Refusal.inseparable(paths) {
    expect store.apply([change]) fails Refusal.inseparable(named) and named == paths
    return
  }

  panic("a split is refused")
}
