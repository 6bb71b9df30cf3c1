// What edits to a stored version mean, and when they fail.

import json { Tree }
import splitter { Edit, Id, InvalidEdit, Refusal, Rules }
import ../helpers { numbers, parse }
import ./stores { Cost, Store, adding, replacing }

const small = `{"id":7,"tags":["a","c"],"price":12.50}`

fn small_store() -> Store { Store(parse(small), Rules { limit: 1000 }) }

test "edits apply in order, and the old version stays readable" {
  var store = small_store()
  old_root = store.root
  cost = store.apply([
    adding("/tags/1", `"b"`),
    adding("/tags/-", `"d"`),
    replacing("/id", "8"),
    :remove("/price"),
    adding("/note", "1.0e2"),
    adding("/price", "9.90"),
  ])

  expect cost.written == 1
  expect store.read()?.json() == `{"id":8,"tags":["a","b","c","d"],"note":1.0e2,"price":9.90}`
  expect splitter.reassemble(old_root, id => store.bodies.get(id)).json() == small
}

test "no edits, or one that changes nothing, give the old root and nothing to write" {
  var store = small_store()
  expect store.apply([]) == Cost { fetched: 0, written: 0 }
  expect store.apply([replacing("/id", "7")]).written == 0 and store.root == small_store().root
}

test "an edit that can't apply is named by its position and its path" {
  var store = small_store()
  expect store.apply([replacing("/id", "8"), :remove("/tags/2"), :remove("x")]) fails InvalidEdit {
    position: 1,
    path: "/tags/2",
  }

  for path in ["/tags/3", "/tags/01", "/x/y", "/id/x", "/tags/-/x", "/tags/0/0", "tags", "/~"] {
    expect store.apply([adding(path, "1")]) fails InvalidEdit { position: 0, path }
  }

  for path in ["/note", "/tags/-", "/tags/2", "/tags/*", "/*", "tags"] {
    expect store.apply([replacing(path, "1")]) fails InvalidEdit { position: 0, path }
    expect store.apply([:remove(path)]) fails InvalidEdit { position: 0, path }
  }

  expect store.apply([:remove("")]) fails InvalidEdit { position: 0, path: "" }
  expect "{InvalidEdit { position: 1, path: "/x" }}" == `edit 1 can't apply at "/x"`
}

test "add replaces a member in its place, and any name is only a name" {
  var store = small_store()
  _ = store.apply([adding("/id", "[]"), adding("/*", "1"), adding("/-", "2"), adding("/$~1", "3")])
  expect store.read()?.json() == `{"id":[],"tags":["a","c"],"price":12.50,"*":1,"-":2,"$/":3}`
}

test "at the empty path, the whole record is swapped without being fetched" {
  var store = Store(parse(numbers(1000)), Rules { limit: 1000 })
  cost = store.apply([each(adding("", "[1]"), replacing("", "[1]")), adding("/1", "2")])
  expect cost == Cost { fetched: 0, written: 1 } and store.read()?.json() == "[1,2]"
}

fn nested(levels: Size) -> Text { "[".repeat(levels) + "]".repeat(levels) }

test "only the final record has to be shallow enough, and to fit" {
  var store = small_store()
  expect store.apply([adding("/deep", nested(256))]) fails Refusal.too_deep
  expect store.apply([adding("/big", "9".repeat(1001))]) fails Refusal.too_large("/big")
  expect store.apply([adding("/x", each(nested(256), "9".repeat(1001))), :remove("/x")]).written
    == 0

  _ = store.apply([adding("/deep", nested(255))])
  expect store.is_right()
  expect store.apply([adding("/deep" + "/0".repeat(255), "[]")]) fails Refusal.too_deep
}

test "what the caller says is stored isn't written again" {
  store = small_store()
  changes = [adding("/list", numbers(1000))]
  all = splitter.apply(store.root, changes, store.rules, id => store.bodies.get(id))
  rest =
    splitter.apply(store.root, changes, store.rules, id => store.bodies.get(id), [all.write[0].id])
  expect rest.root == all.root and rest.write == all.write[1..]
}

data Offline {}

test "a store's own failure reaches the caller" {
  store = small_store()
  expect splitter.apply(store.root, [:remove("/id")], store.rules, id => {
    if id == store.root { fail Offline {} }
    store.bodies.get(id)
  }) fails Offline {}
}

test "a list keeps its order when thousands of items go in at one place" {
  var store = Store(parse(numbers(3000)), Rules { limit: 4000 })
  _ = store.apply(List.filled_by(5000, n => Edit.add("/{1500 + n / 2}", json.from_int(-n))))
  expect store.is_right()
}
