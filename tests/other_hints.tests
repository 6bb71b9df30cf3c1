// Edits whose hints aren't those that the version was made with.

import json { Tree }
import splitter { Edit, Refusal, Rules }
import ../helpers { filler, prices }
import ./costs { line, order }
import ./records { Spot }
import ./stores { Store, adding, replacing }
import ./tied_costs { keeps_hints }

fn reads_back(store: Store) -> Bool {
  Spot { path: "", value: store.record }.all_within()
    .all(spot => store.read(spot.path) == spot.value)
}

// A version with a stamp refuses other hints, and one without takes them.
fn expect_no_loss(
  record: Tree,
  rules: Rules,
  first: [Edit],
  changes: [Edit],
  hints: List<List<Text>>,
) {
  is_stamped = each(true, false)
  var store = if is_stamped { Store(record, rules) } else { Store.unstamped(record, rules) }
  _ = store.apply(first)
  var slipped = Store { ..store, rules: Rules { ..rules, inseparable: hints } }
  if is_stamped {
    expect slipped.apply(changes) fails Refusal(refusal)
      and "{refusal}".contains("the hints differ")
  } else {
    _ = slipped.apply(changes)
    expect reads_back(slipped)
  }

  _ = store.apply(changes)
  expect keeps_hints(store)
}

test "an edit with the hints in another order doesn't lose the record" {
  record =
    json.from_members([("currency", :text("EUR")), ("orders", :list(List.filled(20, order(5))))])
  inseparable: List<List<Text>> = [
    ["/currency", "/orders/*/status"],
    ["/orders/*/currency", "/orders/*/lines/*/price"],
  ]

  appends = List.filled_by(60, at => Edit.add("/orders/0/lines/-", line(5 + at)))
  expect_no_loss(record, Rules { limit: 4000, inseparable }, [], appends, inseparable.reversed())
}

test "nor does a move with the hints left out" {
  record = json.from_members([("a", order(300)), ("b", order(200))])
  rules = Rules { limit: 4000, inseparable: [["/*/currency", "/*/lines/*/price"]] }
  first = each<List<Edit>>([], [replacing("/b/status", `"paid"`)])
  expect_no_loss(record, rules, first, [:move("/a", "/b/lines/0")], [])
}

test "nor does a new group around hidden ones that have its label" {
  orders = Tree.list(List.filled(9, order(30)))
  own: List<List<Text>> = [["/orders/*/currency", "/orders/*/lines/*/price"]]
  var store = Store.unstamped(
    json.from_members([("currency", :text("EUR")), ("orders", orders)]),
    Rules { limit: 700, inseparable: own },
  )

  store.rules.inseparable = [["/currency", "/orders/*/status"]]
  _ = store.apply([replacing("/orders/0/status", "1"), replacing("/orders/8/status", "2")])
  expect reads_back(store)
  expect store.pieces_for().count(id => store.bodies[id].contains(`{"$groups":{"0":`)) > 1

  store.rules.inseparable = own
  _ = store.apply([replacing("/orders/4/lines/9/price", "3")])
  expect reads_back(store)
}

test "a split without hints still takes none, after a call that was given some" {
  var store = Store(order(300), Rules { limit: 4000 })
  calls: List<List<List<Text>>> = [[prices], [], [["/status"], prices], []]
  for hints in calls {
    store.rules.inseparable = hints
    _ = store.apply([:remove("/lines/200")])
    expect store.is_right()
  }
}

test "the stamp lasts through any edit, as it moves to a piece of its own and back" {
  var store = Store(order(1), Rules { limit: 300, inseparable: [prices] })
  for (change, count) in [
    (adding("/note", filler("n", 150)), 2),
    (:remove("/note"), 1),
    (:move("/lines", ""), 1),
    (:replace("", order(1)), 1),
  ] {
    _ = store.apply([change])
    expect store.is_right() and store.pieces_for().size == count
    var slipped = Store { ..store, rules: Rules { limit: 300 } }
    expect slipped.apply([adding("/0", "1")]) fails Refusal.hints_differ
  }
}
