// After many edits, a version's pieces are about as full as a fresh split's, and its paths as
// short.

import gzip
import json { Tree }
import random
import splitter { Edit, Rules }
import ../helpers { filler, parse }
import ./costs { line, lines }
import ./stores { Store }

// At most twice the pieces, and a path that's at most half as long again.
pub fn expect_little_wear(store: Store, paths: [Text]) {
  fresh = splitter.split(store.record, store.rules)
  expect store.is_right()
  expect store.pieces_for().size <= 2 * fresh.pieces.size + 1

  longest = paths.map(path => fresh.pieces_for(path).size).max() else 1
  for path in paths {
    expect store.pieces_for(path).size <= longest + longest / 2 + 1
  }
}

fn line_paths(count: Size) -> List<Text> { List.filled_by(count, at => "/lines/{at}") }

test "3,000 appends, and then 2,700 removals, leave few pieces" {
  set_time_limit(120s)
  var store = Store(parse(`{"lines":[]}`), Rules { limit: 4000 })
  for number in 0..3000 {
    expect store.apply([:add("/lines/-", line(number))]).is_within(6, 7)
  }

  expect store.read("/lines") == lines(3000) and store.pieces_for().size <= 130
  expect line_paths(3000).all(path => store.pieces_for(path).size <= 4)

  for number in 0..3000 {
    if number % 10 == 0 { continue }
    expect store.apply([:remove("/lines/{number / 10 + 1}")]).is_within(6, 7)
  }

  expect store.read("/lines") == Tree.list(List.filled_by(300, at => line(at * 10)))
  expect store.pieces_for().size <= 20
}

type Pattern = front | back | middle | anywhere

fn position(pattern: Pattern, places: Size, edit rng: random.Rng) -> Int {
  match pattern {
    :front => 0
    :back => places - 1
    :middle => places / 2
    :anywhere => rng.below(places)
  }
}

// At a limit of 200, a piece has room for only two links.
test "wherever a list grows and shrinks, it wears little" {
  set_time_limit(120s)
  (growth, loss) = (each(Pattern.all), each(Pattern.all))
  var store = Store(parse(`{"lines":[]}`), Rules { limit: each(200, 400, 1000) })
  var rng = random.new(1)
  for count in 0..400 {
    _ = store.apply([:add("/lines/{position(growth, count + 1, edit rng)}", line(count))])
  }

  expect_little_wear(store, line_paths(400))
  for count in reverse 31..=400 {
    _ = store.apply([:remove("/lines/{position(loss, count, edit rng)}")])
  }

  expect_little_wear(store, line_paths(30))
  for _ in 0..29 { _ = store.apply([:remove("/lines/0")]) }
  expect store.pieces_for().size == 1
}

test "small items beside ones that fill a piece end up sharing pieces" {
  large = List.filled_by(20, at => parse(filler("{at % 10}", 990)))
  var store = Store(json.from_members([("lines", :list(large))]), Rules { limit: 1000 })
  for number in 0..200 {
    _ = store.apply([:add("/lines/{10 + number}", line(number))])
  }

  expect_little_wear(store, line_paths(220))

  for at in 0..10 { _ = store.apply([:add("/lines/{2 * at}", line(at))]) }
  for at in 0..10 { _ = store.apply([:remove("/lines/{at + 1}")]) }
  for at in 0..10 { _ = store.apply([:replace("/lines/{210 + at}", line(at))]) }
  expect_little_wear(store, line_paths(220))
}

test "inseparable values go back to their places once nothing parts them" {
  row = `{"a":1,"pad":` + filler("p", 550) + `,"in":{"b":2,"c":3,"pad":` + filler("q", 600) + "}}"
  rows = List.filled_by(30, at => row.replace("1", "{100 + at}").replace("qq", "{10 + at}"))
  hint: List<Text> = ["/lines/*/a", "/lines/*/in/b", "/lines/*/in/c"]
  var store = Store(parse(`{"lines":[` + rows.join(",") + "]}"), Rules {
    limit: 1000,
    inseparable: [hint[..each(2, 3)]],
  })

  for at in 0..30 {
    for path in ["pad", "in/pad"] { _ = store.apply([:remove("/lines/{at}/{path}")]) }
  }

  expect_little_wear(store, line_paths(30))
}

// Each finds some values far smaller than others with as many bytes.
type Measure = characters | escaped | compressed | compressed_with_key | compressed_blocks

fn size_by(body: Str, measure: Measure) -> Int {
  match measure {
    :characters => body.char_count()
    :escaped => body.size + 3 * body.count("<")
    :compressed => gzip.compress(body).size
    :compressed_with_key => gzip.compress(body).size + 400
    :compressed_blocks => gzip.compress(body).size.round_up(1000)
  }
}

// A string of about this many bytes, which the measure finds large or else small. It starts with a
// random number, since a split of equal values would use one piece for many ranges.
fn value_for(measure: Measure, is_large: Bool, size: Size, edit rng: random.Rng) -> Tree {
  :text(
    "{rng.below(100)}" + match measure {
      :characters => if is_large { "x".repeat(size) } else { "😀".repeat(size / 4) }
      :escaped => (if is_large { "<" } else { "x" }).repeat(size)
      _ if is_large => List.filled_by(size, _ => rng.below(36).to_radix(36)).join("")
      else => "*".repeat(size)
    }
  )
}

type Growth = Int where -4 <= it <= 4

test "whatever the measure, values that shrink or grow by it wear little" (
  seed: u64,
  measure: Measure,
  pattern: Pattern,
  growth: Growth,
  is_wide: Bool,
  is_one_call: Bool,
) {
  set_time_limit(120s)
  var rng = random.new(seed), record = if is_wide { json.from_members([]) } else { Tree.list([]) }
  starts_large = rng.below(4) > 0
  names = List.filled_by(100, at => if is_wide { at.zero_pad(2) } else { "{at}" })
  for name in names {
    value = value_for(measure, starts_large, 100, edit rng)
    _ = if is_wide { record.put(name, value) } else { record.push(value) }
  }

  // Some of the values may be left as they were.
  paths = names.map(name => "/{name}")
  var left = copy paths, changes = List<Edit>()
  for _ in 0..min(50 + rng.below(100), paths.size) {
    path = left.remove(position(pattern, left.size, edit rng))
    changes.push(:replace(path, value_for(measure, not starts_large, 100 + growth, edit rng)))
  }

  var store = Store(record, Rules { limit: 1000, measure: size_by(_, measure) })
  for call in changes.chunks(if is_one_call { changes.size } else { 1 }) { _ = store.apply(call) }
  expect_little_wear(store, paths)
}

fn chained(body: Str) -> Int {
  if not body.starts_with("[0,") { return 0 }
  if body == "[0,1]" or body.starts_with(`[0,{`) { 1 } else { 2 }
}

test "an edit doesn't nest ranges deeper than a reader follows them" {
  set_time_limit(120s)
  var store = Store(parse("[" + "0,".repeat(999) + "1]"), Rules { limit: 1, measure: chained })
  expect store.apply([:add("/0", json.from_int(0))]) fails splitter.Refusal.no_room_for_links("")
}
