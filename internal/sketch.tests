import ../splitter { Rules }
import ../tests/hints { hints_for }
import ../tests/records { Maker }

type Limit = Int where 200 <= it <= 1500

test "a sketch fetches what a read would, and has the same values, in any order" (
  seed: u64,
  limit: Limit,
) {
  var maker = Maker(seed, is_varied: true)
  record = maker.value(3000)
  rules = Rules { limit, inseparable: hints_for(record, edit maker) }
  cut = splitter.split(record, rules) catch _ { splitter.split(record, Rules { limit: 400 }) }
  var sketch = Sketch(cut.root), needed = Set<Id>()
  for _ in 0..5 {
    spot = maker.spot(record)
    var at = root
    for step in pointer.parse(spot.path) {
      at = sketch.child(at, step, id => cut.body(id)) else panic("the record has it")
    }

    expect sketch.child(at, "nowhere", id => cut.body(id)) is none
    expect sketch.value_of(at, id => cut.body(id)) == spot.value
    needed.extend(cut.pieces_for(spot.path))
    expect Set.of(sketch.reader.ids()) == needed
  }
}

// Edits pieces that were made by hand. Each "@" stands for the id of the piece before it.
fn edit_forged(bodies: [Str], path: Str) {
  var store = Map<Id, Text>(), top = piece.Piece("")
  for body in bodies {
    top = piece.Piece(body.replace("@", json.quote(top.id)))
    store[top.id] = top.body
  }

  _ = splitter.apply(top.id, [:add(path, :null)], Rules { limit: 1000 }, id => store.get(id))
}

test "an edit finds forged pieces malformed" {
  (inner, outer, path) = each(
    ("[1,2]", `[{"$range":@,"count":3}]`, "/0"),
    ("[1,2]", `{"$range":@,"count":2}`, "/0"),
    ("[1,2]", `[{"$range":@,"count":2,"from":"a"}]`, "/0"),
    (`[["a",1]]`, `{"$object":[{"$range":@,"count":1}]}`, "/b"),
    ("[1]", `{"$object":[{"$range":@,"count":1,"from":"a"}]}`, "/b"),
    ("1", `{"$object":[["a",1]],"order":[{"next":1}]}`, "/b"),
    ("1", `{"$object":[["a",1]],"order":["a",{"next":9223372036854775807}]}`, "/b"),
    ("1", `{"$object":[["a",1]],"order":["x","y"]}`, "/b"),
    ("1", `[{"$slot":0}]`, "/0"),
    ("[1]", `{"$groups":{"0":@},"in":[{"$slot":0},{"$slot":0}]}`, "/1/0"),
    ("[1]", `{"$groups":{"0":@},"in":{"$link":@,"slots":{"0":1}}}`, "/0"),
    ("[1]", `{"$groups":{"0":@},"in":{"$link":@,"slots":{"0":72057594037927935}}}`, "/0"),
  )

  expect edit_forged([inner, outer], path) fails ReadError.malformed
}
