// How many pieces an edit to a stored version fetches and writes. test/large_edits.stet has the
// same at full size.

import json { Tree }
import splitter { Edit, ReadError, Refusal, Rules }
import ../helpers { filler, numbers, parse }
import ./stores { Cost, Store, adding, replacing }

pub fn line(number: Int) -> Tree {
  json.from_members([
    ("sku", :text("S{number}")),
    ("price", json.from_int(10 + number % 90)),
    ("note", :text("line {number} of the order for the north depot")),
  ])
}

pub fn lines(count: Size) -> Tree { :list(List.filled_by(count, number => line(number))) }

pub fn order(count: Size) -> Tree {
  json.from_members([
    ("status", :text("open")),
    ("currency", :text("EUR")),
    ("lines", lines(count)),
  ])
}

test "an edit beside a long list, or that drops it, fetches none of it" {
  var store = Store(order(2000), Rules { limit: 8000 })
  change = each(replacing("/status", `"paid"`), :remove("/lines"), adding("/lines", "[]"))
  expect store.apply([change]) == Cost { fetched: 1, written: 1 } and store.is_right()
}

test "an edit in a long list fetches and writes the pieces on its way" {
  var store = Store(order(2000), Rules { limit: 8000 })
  change = each(
    replacing("/lines/1000/price", "5"),
    :add("/lines/-", line(2000)),
    :add("/lines/0", line(2000)),
    :remove("/lines/1000"),
  )

  expect store.apply([change]) == Cost { fetched: 2, written: 2 } and store.is_right()
}

test "an edit deep in a record that changes nothing writes nothing" {
  var store = Store(order(500), Rules { limit: each(300, 1000) })
  root = store.root
  at = each(0, 250, 499)
  expect store.apply([:replace("/lines/{at}", line(at))]).written == 0 and store.root == root
}

test "a missing or damaged piece stops just the edits that need it" {
  var store = Store(order(2000), Rules { limit: 8000 })
  lost = store.pieces_for("/lines/1000").last() else panic("it has a root")
  (body, error) =
    each<(Text?, ReadError)>((none, ReadError.missing(lost)), ("[]", ReadError.mismatched(lost)))
  if body is some(other) { store.bodies[lost] = other } else { _ = store.bodies.swap_remove(lost) }
  expect store.apply([replacing("/lines/1000/price", "5")]) fails ReadError(e) and e == error
  expect store.apply([adding("/big", "9".repeat(8001))]) fails Refusal.too_large("/big")
  expect store.apply([replacing("/status", `"paid"`)]) succeeds
}

test "a large value isn't fetched to be replaced or removed" {
  photos = List.filled_by(9, at => filler("{at}", 900))
  var store = Store(
    parse(
      `{"a":` + filler("a", 990) + `,"b":` + filler("b", 5000) + `,"c":[` + photos.join(",") + "]}"
    ),
    Rules { limit: 1000 },
  )

  path = each("/a", "/b", "/c/4")
  others = Set.of(store.pieces_for("/c/3"))
  for id in store.pieces_for(path) {
    if not others.has(id) { _ = store.bodies.swap_remove(id) }
  }

  _ = store.apply([each(replacing(path, "1"), :remove(path))])
  expect store.is_right()
}
