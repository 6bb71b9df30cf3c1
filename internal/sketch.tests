import ../splitter { Rules }
import ../tests/hints { hints_for }
import ../tests/records { Maker }

type Limit = Int where 200 <= it <= 1500

test "a sketch fetches what a read would, and has the same values, in any order" (
  seed: u64,
  limit: Limit,
) {
  var maker = Maker(seed, is_varied: true)
  record = maker.value(3000)
  rules = Rules { limit, inseparable: hints_for(record, edit maker) }
  cut = splitter.split(record, rules) catch _ { splitter.split(record, Rules { limit: 400 }) }
  var sketch = Sketch(cut.root), needed = Set<Id>()
  for _ in 0..5 {
    spot = maker.spot(record)
    var at = root
    for step in pointer.parse(spot.path) {
      at = sketch.child(at, step, id => cut.body(id)) else panic("the record has it")
    }

    expect sketch.child(at, "nowhere", id => cut.body(id)) is none
    expect sketch.value_of(at, id => cut.body(id)) == spot.value
    needed.extend(cut.pieces_for(spot.path))
    expect Set.of(sketch.reader.ids()) == needed
  }
}
