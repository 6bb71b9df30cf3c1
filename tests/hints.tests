// Makes hints with wildcards, and says slowly and plainly what they ask of a split. It's written
// from the README, and uses only what a caller can.

import json { Tree }
import splitter { Id, Split }
import ./records { Maker, Spot }

// One to four hints, each of which mostly names small values that lie near each other.
pub fn hints_for(record: Tree, edit maker: Maker) -> List<List<Text>> {
  spots = Spot { path: "", value: record }.all_within()
  largest = if maker.rng.below(8) == 0 { 2000 } else { 60 }
  small = spots.filter(spot => spot.value.json().size < largest)
  List.filled_by(1 + maker.rng.below(4), _ => {
    first = maker.rng.choice(small) else return []
    steps = steps_of(first.path)
    base = steps[..maker.rng.below(max(steps.size, 1))]
    near = small.filter(spot => starts_with(steps_of(spot.path), base))
    is_starred = List.filled_by(base.size, _ => maker.rng.below(2) == 0)
    List.filled_by(1 + maker.rng.below(3), _ => {
      var pattern = ""
      for at, step in steps_of(near[maker.rng.below(near.size)].path) {
        pattern.add(
          if is_starred.get(at) else (maker.rng.below(4) == 0) { "/*" } else { "/{step}" }
        )
      }

      pattern
    })
  })
}

// The steps stay escaped, since they're only compared.
fn steps_of(path: Str) -> List<Text> { path.split('/').map(step => Text(step)).split_off(1) }

fn starts_with(steps: [Text], start: [Text]) -> Bool { steps.first_items(start.size) == start }

fn is_match(steps: [Text], pattern: [Text]) -> Bool {
  steps.size == pattern.size
    and List.filled_by(steps.size, at => pattern[at] == "*" or pattern[at] == steps[at]).all(b => b)
}

// Each set of values that a hint ties together.
pub fn ties(record: Tree, hints: [List<Text>]) -> List<List<Spot>> {
  spots = Spot { path: "", value: record }.all_within()
  hints.flat_map(hint => {
    patterns = hint.map(pattern => steps_of(pattern))
    var shared = copy patterns.first() else []
    while not patterns.all(pattern => starts_with(pattern, shared)) { _ = shared.pop() }

    var by_place = Map<List<Text>, List<Spot>>()
    for spot in spots {
      steps = steps_of(spot.path)
      if patterns.any(pattern => is_match(steps, pattern)) {
        by_place.get_or_insert(copy steps[..shared.size], []).push(spot)
      }
    }

    by_place.values()
  })
}

fn is_within(inner: Spot, outer: Spot) -> Bool { "{inner.path}/".starts_with("{outer.path}/") }

// The outermost of the values that have to share a piece with the one at this path.
pub fn joined_with(path: Str, all_ties: [List<Spot>]) -> List<Spot> {
  var joined = all_ties.flat_map(tied => tied.filter(spot => spot.path == path))
  var left = copy all_ties
  while left.find_where(tied => tied.any(a => joined.any(b => is_within(a, b) or is_within(b, a))))
      is some(at) {
    joined.append(left.swap_remove(at))
  }

  outermost = joined.filter(a => not joined.any(b => a.path != b.path and is_within(a, b)))
  Map.of(outermost, spot => (spot.path, spot)).values()
}

// A value's JSON as a piece has it, with one more "$" on each name that starts with one.
pub fn as_stored(value: Tree) -> Text {
  match value {
    :list(items) => "[" + items.map(item => as_stored(item)).join(",") + "]"
    :object(fields) => {
      members = List.filled_by(fields.names.size, at => {
        name = fields.names[at]
        json.quote(if name.starts_with("$") { "$" + name } else { name })
          + ":{as_stored(fields.values[at])}"
      })

      "\{" + members.join(",") + "}"
    }
    else => value.json()
  }
}

// The piece that has all of a value, if one does. Reading the value then ends at that piece, which
// has its text, and needs no more than finding that it has no such member.
fn piece_of(root: Id, bodies: Map<Id, Text>, spot: Spot) -> Id? {
  needed = splitter.pieces_for(root, spot.path, id => bodies.get(id))
  last = try needed.last()
  is_whole = needed == splitter.pieces_for(root, "{spot.path}/nowhere", id => bodies.get(id))
    and bodies[last].contains(as_stored(spot.value))
  if is_whole { last } else { none }
}

pub fn are_together_in(root: Id, bodies: Map<Id, Text>, tied: [Spot]) -> Bool {
  pieces = tied.map(spot => piece_of(root, bodies, spot))
  pieces.all(piece => piece is not none and piece == pieces[0])
}

pub fn is_together(cut: Split, tied: [Spot]) -> Bool {
  are_together_in(cut.root, Map.of(cut.pieces.values(), piece => (piece.id, piece.body)), tied)
}

test "the generated hints lead to links, to slots and to refusals" {
  var outcomes = Map<Text, Int>()
  for seed in 0..200 {
    var maker = Maker(u64(seed), is_varied: true)
    record = maker.value(3000)
    rules = splitter.Rules { limit: 500, inseparable: hints_for(record, edit maker) }
    cut = splitter.split(record, rules) catch _ {
      outcomes.increment("refused")
      continue
    }

    for marker in [`"item":`, `{"$groups":`] {
      if cut.pieces.any((_, piece) => piece.body.contains(marker)) { outcomes.increment(marker) }
    }
  }

  expect outcomes.size == 3 and outcomes.all((_, count) => count >= 5)
}
