// Edits whose hints aren't those that the version was made with.

import json
import splitter { Edit, Refusal, Rules }
import ./costs { line, order }
import ./records { Spot }
import ./stores { Store, replacing }
import ./tied_costs { keeps_hints }

fn reads_back(store: Store) -> Bool {
  Spot { path: "", value: store.record }.all_within()
    .all(spot => store.read(spot.path) == spot.value)
}

fn expect_no_loss(take store: Store, changes: [Edit], take hints: List<List<Text>>) {
  store.rules.inseparable = hints
  _ = store.apply(changes) catch Refusal(refusal) {
    expect "{refusal}".contains("the hints differ")
    return
  }

  expect reads_back(store)
}

test "an edit with the hints in another order doesn't lose the record" {
  orders = json.Tree.list(List.filled(20, order(5)))
  var store = Store(json.from_members([("currency", :text("EUR")), ("orders", orders)]), Rules {
    limit: 4000,
    inseparable: [
      ["/currency", "/orders/*/status"],
      ["/orders/*/currency", "/orders/*/lines/*/price"],
    ],
  })

  appends = List.filled_by(60, at => Edit.add("/orders/0/lines/-", line(5 + at)))
  expect_no_loss(store, appends, store.rules.inseparable.reversed())
  _ = store.apply(appends)
  expect keeps_hints(store)
}

test "nor does a move with the hints left out" {
  var store = Store(json.from_members([("a", order(300)), ("b", order(200))]), Rules {
    limit: 4000,
    inseparable: [["/*/currency", "/*/lines/*/price"]],
  })

  if each(false, true) { _ = store.apply([replacing("/b/status", `"paid"`)]) }
  nesting: List<Edit> = [:move("/a", "/b/lines/0")]
  expect_no_loss(store, nesting, [])
  _ = store.apply(nesting)
  expect keeps_hints(store)
}

test "nor does a new group around hidden ones that have its label" {
  orders = json.Tree.list(List.filled(9, order(30)))
  own: List<List<Text>> = [["/orders/*/currency", "/orders/*/lines/*/price"]]
  var store = Store(json.from_members([("currency", :text("EUR")), ("orders", orders)]), Rules {
    limit: 700,
    inseparable: own,
  })

  store.rules.inseparable = [["/currency", "/orders/*/status"]]
  _ = store.apply([replacing("/orders/0/status", "1"), replacing("/orders/8/status", "2")])
  expect reads_back(store)
  expect store.pieces_for().count(id => store.bodies[id].contains(`{"$groups":{"0":`)) > 1

  store.rules.inseparable = own
  _ = store.apply([replacing("/orders/4/lines/9/price", "3")])
  expect reads_back(store)
}
