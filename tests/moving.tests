// What a move means, and when one fails.

import json { Tree }
import splitter { Edit, InvalidEdit, Refusal, Rules }
import ../helpers { filler, numbers, object_of, parse }
import ./stores { Cost, Store, adding, replacing }

const small = `{"id":7,"tags":["a","b","c"],"price":12.50,"meta":{"by":"ann"}}`

fn small_store() -> Store { Store(parse(small), Rules { limit: 1000 }) }

test "a move takes a value out, and then adds it" {
  var store = small_store()
  (from, to, expected) = each<(Text, Text, Text)>(
    ("/price", "/prices", `{"id":7,"tags":["a","b","c"],"meta":{"by":"ann"},"prices":12.50}`),
    ("/price", "/id", `{"id":12.50,"tags":["a","b","c"],"meta":{"by":"ann"}}`),
    ("/meta/by", "/meta", `{"id":7,"tags":["a","b","c"],"price":12.50,"meta":"ann"}`),
    ("/tags/0", "/tags/2", `{"id":7,"tags":["b","c","a"],"price":12.50,"meta":{"by":"ann"}}`),
    ("/tags/0", "/tags/-", `{"id":7,"tags":["b","c","a"],"price":12.50,"meta":{"by":"ann"}}`),
    ("/tags/2", "/tags/0", `{"id":7,"tags":["c","a","b"],"price":12.50,"meta":{"by":"ann"}}`),
    ("/tags", "", `["a","b","c"]`),
  )

  _ = store.apply([:move(from, to)])
  expect store.read()?.json() == expected and store.is_right()
}

test "the destination is found after the removal" {
  var store = Store(parse(`[1,{"a":2},{"b":3}]`), Rules { limit: 1000 })
  expect store.apply([:move("/0", "/2/x")]) fails InvalidEdit { position: 0, path: "/2/x" }
  _ = store.apply([:move("/0", "/1/x")])
  expect store.read()?.json() == `[{"a":2},{"b":3,"x":1}]`
}

test "a move to the same path gives the old root and nothing to write" {
  var store = small_store()
  path = each("/id", "", "/tags/2")
  expect store.apply([:move(path, path)]).written == 0 and store.root == small_store().root
  _ = store.apply([:move(path, path), :remove("/price")])
  expect store.is_right()
}

test "so it does where cutting again would give other pieces" {
  record = `{"a":{"in":` + filler("a", 700) + `},"b":` + filler("b", 600) + "}"
  var store = Store(parse(record), Rules { limit: 1000 })
  _ = store.apply([:remove("/b")])
  root = store.root
  expect store.apply([:move("/a/in", "/a/in")]).written == 0 and store.root == root
}

test "a move that can't apply names its source, if that's malformed or has no value" {
  var store = small_store()
  (from, to) = each(("/x", "/x"), ("/x", "y"), ("/tags/-", "/x"), ("id", "/x"), ("/x", "/x/y"))
  expect store.apply([:move(from, to)]) fails InvalidEdit { position: 0, path: from }
}

test "and otherwise its destination" {
  var store = small_store()
  (from, to) = each(
    ("/tags/0", "/tags/3"),
    ("/meta", "/meta/old"),
    ("", "/x"),
    ("/id", "/x/y"),
    ("/id", "x"),
    ("", "x"),
  )

  expect store.apply([:move(from, to)]) fails InvalidEdit { position: 0, path: to }
}

test "a destination inside the source can't apply, whatever the removal would leave there" {
  var store = Store(parse(`[{"a":1},{"b":2}]`), Rules { limit: 1000 })
  expect store.apply([:move("/0", "/0/x")]) fails InvalidEdit { position: 0, path: "/0/x" }
}

test "a later edit finds the value at its new path" {
  var store = small_store()
  expect store.apply([:move("/id", "/no"), :remove("/id")]) fails InvalidEdit {
    position: 1,
    path: "/id",
  }

  _ = store.apply([:move("/tags", "/meta/tags"), adding("/meta/tags/-", "1"), :move("/meta", "")])
  expect store.read()?.json() == `{"by":"ann","tags":["a","b","c",1]}`
}

test "an object's names keep their order if it moves after some have come and gone" {
  names = List.filled_by(each(3, 300), at => "n{at * 7 % 300}")
  var store = Store(parse(`{"a":` + object_of(names) + "}"), Rules { limit: 1000 })
  _ = store.apply([:move("/a/n0", "/a/first"), :move("/a", each("/b", "")), adding("/z", "1")])
  expect store.is_right()
}

// Its deepest level is in a piece that only a path to it would fetch.
fn deep_at_the_end(levels: Size) -> Text {
  numbers(1000).trim_suffix("]") + "," + "[".repeat(levels - 1) + "]".repeat(levels)
}

test "a move mustn't make the record too deep, even in pieces that no path leads to" {
  var store =
    Store(parse(`{"a":` + deep_at_the_end(254) + `,"b":{"c":{}},"d":{}}`), Rules { limit: 1000 })
  too_deep: List<List<Edit>> = [
    [:move("/a", "/b/c/a")],
    [:move("/a", "/d/a"), :move("/d", "/b/d")],
    [:move("/a", "/b/c/a"), :move("/b/c/a", "/b/c/z")],
    [:move("/a", "/d/a"), :move("/d/a", "/b/c/a")],
    [adding("/e", `{"f":[]}`), :move("/a", "/e/f/0")],
  ]

  for changes in too_deep { expect store.apply(changes) fails Refusal.too_deep }

  _ = store.apply([:move("/a", "/d/a")])
  expect store.is_right()
  expect store.apply([:move("/d", "/b/d")]) fails Refusal.too_deep
}

test "only where a value ends up counts toward the depth" {
  var store = Store(parse(`{"a":` + deep_at_the_end(255) + `,"b":{}}`), Rules { limit: 1000 })
  back = each(Edit.move("/b/a", "/c"), :move("/b", ""), :remove("/b"))
  expect store.apply([:move("/a", "/b/a"), back]) == Cost { fetched: 1, written: 1 }
  expect store.is_right()
}
