// How many pieces a move fetches and writes, with and without hints. test/large_edits.stet has the
// ticket's cases at full size.

import json { Tree }
import splitter { Edit, Refusal, Rules }
import ../helpers { filler, object_of, parse, prices }
import ./costs { lines, order }
import ./stores { Cost, Store, adding, replacing }
import ./tied_costs { keeps_hints, order_under }
import ./wear { expect_little_wear }

// One order is open, and none is closed.
fn orders_under(inseparable: List<List<Text>>) -> Store {
  record = parse(`{"rate":1,"open":{"o1":` + order(600).json() + `},"closed":{}}`)
  Store(record, Rules { limit: 4000, inseparable })
}

const close = Edit.move("/open/o1", "/closed/o1")

test "a value that moves no deeper isn't fetched" {
  var store = orders_under(each<List<List<Text>>>([], [["/rate", "/open/*/currency"]]))
  change = each(close, :move("/open", "/old"), :move("/open/o1/lines", "/lines"))
  expect store.apply([change]).is_within(1, 1) and keeps_hints(store)
}

test "a member keeps its own piece, and the piece may become the root" {
  record = `{"a":` + filler("a", 900) + `,"b":` + filler("b", 800) + "}"
  var store = Store(parse(record), Rules { limit: 1000 })
  expect store.apply([:move("/a", "/c")]) == Cost { fetched: 1, written: 1 }
  expect store.apply([:move("/c", "")]) == Cost { fetched: 2, written: 0 }
  expect store.is_right() and store.pieces_for().size == 1
}

test "a wide object moves without its list of names" {
  names = List.filled_by(2000, at => "n{at * 7 % 2000}")
  var store = Store(parse(`{"a":` + object_of(names) + "}"), Rules { limit: 4000 })
  expect store.apply([:move("/a", each("/b", ""))]) == Cost { fetched: 1, written: 1 }
  expect store.is_right()
}

test "a value that moves deeper is fetched, but not written again" {
  var store = orders_under([])
  all = store.bodies.size
  expect store.apply([:move("/open", "/closed/old")]) == Cost { fetched: all, written: 1 }
  expect store.is_right()
}

test "large members that move to a list come to share pieces" {
  members = List.filled_by(60, at => `"m` + "{at}\":" + filler("{at.zero_pad(2)}", 132))
  var store = Store(parse(`{"from":{` + members.join(",") + `},"to":[]}`), Rules { limit: 1000 })
  for at in 0..60 { _ = store.apply([:move("/from/m{at}", "/to/-")]) }
  expect_little_wear(store, List.filled_by(60, at => "/to/{at}"))
}

test "hints that apply alike at both ends cost a move nothing" {
  hint = each<List<Text>>(
    ["/*/*/currency", "/*/*/lines/*/price"],
    ["/*/*/lines/*/sku", "/*/*/lines/*/price"],
    ["/rate", "/*/*/lines/*/price"],
  )

  var store = orders_under([hint])
  expect store.apply([close]) == Cost { fetched: 1, written: 1 } and keeps_hints(store)

  // A value that's waiting to join its group goes along with it.
  changes = [adding("/closed/o1/lines/9", `{"sku":1,"price":2}`), :move("/closed/o1", "/open/o2")]
  expect store.apply(changes).is_within(3, 3) and keeps_hints(store)
}

test "nor do two hints that ask the same of the source and of the destination" {
  rests =
    each<List<Text>>(["currency", "lines/*/price"], ["lines/*/sku", "lines/*/price"], ["lines/*"])
  var store = orders_under([
    rests.map(rest => "/open/*/{rest}"),
    rests.reversed().map(rest => "/closed/*/{rest}"),
  ])

  var edited_first = copy store
  expect edited_first.apply([replacing("/open/o1/lines/9/price", "2"), close]).is_within(3, 3)
  expect keeps_hints(edited_first)

  expect store.apply([close]) == Cost { fetched: 1, written: 1 } and keeps_hints(store)
  expect store.apply([replacing("/closed/o1/lines/9/price", "2")]).is_within(3, 3)

  changes = [adding("/closed/o1/lines/9", `{"sku":1,"price":2}`), :move("/closed/o1", "/open/o2")]
  expect store.apply(changes).is_within(3, 3) and keeps_hints(store)
}

test "a line moves among others that it's tied to, without fetching their places" {
  var store = order_under([prices])
  expect store.apply([:move("/lines/300", "/lines/0")]).is_within(4, 4) and keeps_hints(store)

  // Its price leaves the group's piece when it's no longer tied, and comes back when it is.
  expect store.apply([:move("/lines/300", "/extra")]).is_within(3, 3)
  expect store.pieces_for("/extra").size == 1
  expect store.apply([:move("/extra", "/lines/0")]).is_within(3, 3) and keeps_hints(store)
}

test "a list keeps its slots when it leaves its hint, but they no longer bind it" {
  var store = order_under([prices])
  expect store.apply([:move("/lines", "/items")]) == Cost { fetched: 1, written: 1 }
  change = each(
    replacing("/currency", filler("x", 3900)),
    replacing("/items/300/price", filler("x", 5000)),
    :move("/items", ""),
    :move("/items", "/lines"),
  )

  _ = store.apply([adding("/items/0", `{"price":1}`), change])
  expect keeps_hints(store)
}

test "values that are tied at the destination are put together" {
  var store = orders_under([["/closed/*/lines/*/price", each("/closed/*/currency", "/rate")]])
  _ = store.apply([close])
  expect keeps_hints(store)
}

test "or else the move is refused" {
  var store = orders_under([["/rate", each("/closed/*/lines/*/note", "/closed/*", "/closed")]])
  expect store.apply([close]) fails Refusal.inseparable(_)
}

test "a value that's only tied to itself is searched for on arrival, and not on leaving" {
  record = `{"photos":[` + lines(600).json()[1..] + `,"drafts":[1,` + filler("x", 5000) + "]}"
  var store = Store(parse(record), Rules { limit: 4000, inseparable: [["/photos/*"]] })
  expect store.apply([:move("/drafts", "/photos")]) fails Refusal.inseparable(["/photos/1"])
  expect store.apply([:move("/photos", "/old")]) == Cost { fetched: 1, written: 1 }
}

test "a value that's removed after it has left its hint doesn't linger in a group's piece" {
  far = `{"b":"secret","pad":` + filler("q", 700) + "}"
  row = `{"a":1,"pad":` + filler("p", 550) + `,"in":` + far + "}"
  var store = Store(
    parse(`{"rows":[` + lines(100).json()[1..].trim_suffix("]") + ",{row}]}"),
    Rules { limit: 1000, inseparable: [["/rows/*/a", "/rows/*/in/b"]] },
  )

  expect store.bodies.values().has(`[1,"secret"]`)
  _ = store.apply([:move("/rows", "/old")])
  _ = store.apply([:remove("/old/100/in")])
  expect store.is_right() and store.pieces_for().all(id => not store.bodies[id].contains("secret"))
}

test "a group that moves inside another of the same hint isn't confused with it" {
  record = `{"a":` + order(300).json() + `,"b":` + order(200).json() + "}"
  var inseparable: List<List<Text>> = [["/*/currency", "/*/lines/*/price"]]
  if each<Text?>(none, "/*/lines/*/was", "/b/lines/100/was") is some(base) {
    inseparable.push(["{base}/currency", "{base}/lines/*/price"])
  }

  var store = Store(parse(record), Rules { limit: 4000, inseparable })
  _ = store.apply([:move("/a", "/b/lines/100/was")])
  expect keeps_hints(store)
}

test "nor is one that has only another hint's values left" {
  taxed = order(300).json().replace("price", "tax").replace("status", "z")
  var store = Store(parse(`{"a":{"k":` + order(300).json() + `,"j":` + taxed + "}}"), Rules {
    limit: 4000,
    inseparable: [
      ["/a/*/currency", "/a/*/lines/*/tax"],
      ["/a/k/currency", "/a/k/lines/*/price"],
      ["/a/j/z/currency", "/a/j/z/lines/*/price"],
    ],
  })

  _ = store.apply([:remove("/a/k/currency")])
  _ = store.apply([:move("/a/k", "/a/j/z")])
  expect keeps_hints(store)
}

// Two orders that don't fit in one piece, so that one of them hides its slots.
fn two_orders() -> Text {
  `{"o1":` + order(30).json() + `,"o2":` + order(31).json() + "}"
}

test "a value that moves inside a tied one brings its ties along" {
  var store = Store(parse(`{"rate":1,"open":` + two_orders() + `,"closed":{}}`), Rules {
    limit: 4000,
    inseparable: [["/rate", "/*/*/lines/*/price"], ["/closed"]],
  })

  _ = store.apply([:move(each("/open/o1", "/open/o2"), "/closed/o")])
  expect keeps_hints(store)
}

test "and if that's refused, they're named too" {
  var store = orders_under([["/rate", "/*/*/lines/*/price"], ["/closed"]])
  expect store.apply([close]) fails Refusal.inseparable(["/rate", "/closed"])
}

test "a value's ties aren't lost while it passes through one that has a slot" {
  rows = List.filled_by(20, _ => `{"tag":{},"pad":` + filler("p", 500) + "}")
  record = `{"a":[` + rows.join(",") + `],"w":{"x":{"y":{"z":` + order(600).json() + "}}}}"
  var store = Store(parse(record), Rules {
    limit: 4000,
    inseparable: [["/*/*/*/*/currency", "/*/*/*/*/lines/300/price"], ["/unit", "/a/*/tag"]],
  })

  _ = store.apply([
    :move("/a", "/b"),
    :move("/w/x/y/z", "/b/0/tag/z"),
    replacing("/b/0/tag/z/currency", "7"),
    :move("/b/0/tag/z", "/w/x/y/z"),
  ])

  expect keeps_hints(store)
}

test "what a call has found out about a value's ties moves with it" {
  var store =
    orders_under([["/*/*/currency", "/*/*/lines/*/price"], ["/rate", "/*/*/lines/*/price"]])
  expect store.apply([replacing("/open/o1/currency", "7"), close]).is_within(3, 3)
  expect keeps_hints(store)
}

test "and what it had found out about the one that's replaced is forgotten" {
  var store = orders_under([["/*/*/currency", "/*/*/lines/300/price"]])
  change = replacing("/closed/o1/currency", "7")
  _ = store.apply([adding("/closed/o1", `{"currency":1}`), change, close, change])
  expect keeps_hints(store)
}
