// Tries the rules in NOTES.md on generated records, using only what a caller can.

import json
import splitter { ReadError, Rules, Split }
import xxh
import ../helpers { bodies, restored }
import ./hints { as_stored, hints_for, is_together, joined_with, ties }
import ./records { Maker, Spot, numbers_in }

pub type Measure = bytes | characters | escaped | blocks | noisy

// Each has room for a few links at a limit of 300.
pub fn size_by(body: Str, measure: Measure) -> Int {
  match measure {
    :bytes => body.size
    :characters => body.char_count()
    :escaped => json.quote(body).size + 10
    :blocks => body.size.round_up(100)
    // Like a compressed size, this may fall when something is added.
    :noisy => body.size / 2 + Int(xxh.xxh64(body) % 40)
  }
}

pub type Limit = Int where 300 <= it <= 1500
pub type AnyLimit = Int where 0 <= it <= 1000

test "a record is never refused, its pieces fit, and it comes back" (
  seed: u64,
  limit: Limit,
  measure: Measure,
  is_varied: Bool,
) {
  var maker = Maker(seed, is_varied)
  record = maker.value(6000)
  cut = splitter.split(record, Rules { limit, measure: size_by(_, measure) })
  expect bodies(cut).all(body => size_by(body, measure) <= limit)
  expect restored(cut) == record.json()

  // No piece is spare, and each comes after those that it links to.
  expect cut.pieces_for("").size == cut.pieces.size
  ids = cut.pieces.keys()
  for at, body in bodies(cut) { expect not ids[at..].any(id => body.contains(id)) }
}

test "at any limit, a record is refused or comes back" (
  seed: u64,
  limit: u8,
  measure: Measure,
  is_varied: Bool,
) {
  var maker = Maker(seed, is_varied)
  record = maker.value(600)
  cut = splitter.split(record, Rules { limit, measure: size_by(_, measure) }) catch e {
    expect e is :too_large(_) | :no_room_for_links(_)
    return
  }

  expect bodies(cut).all(body => size_by(body, measure) <= limit)
  expect restored(cut) == record.json()
}

// Measures that no store would have. They steer the cutter into corners that a size doesn't.
pub type Whim = sometimes_huge | huge_with_markers | costly_markers | counts_commas | negative

pub fn size_at_whim(body: Str, whim: Whim, seed: u64) -> Int {
  is_unlucky = xxh.xxh64(body, seed) % (2 + seed % 30) == 0
  markers = body.count(`{"$`) - body.count(`{"$$`)
  match whim {
    :sometimes_huge => if is_unlucky { Int.max_value() } else { body.size }
    :huge_with_markers => if is_unlucky and markers > 0 { Int.max_value() } else { body.size }
    :costly_markers => body.size + 100 * markers
    :counts_commas => 40 * body.count(",")
    :negative => if is_unlucky { Int.min_value() } else { body.size }
  }
}

test "whatever the measure, the limit and the hints, a split is refused or keeps its promises" (
  seed: u64,
  limit: AnyLimit,
  whim: Whim,
) {
  var maker = Maker(seed, is_varied: true)
  record = maker.value(1500)
  inseparable = if seed % 4 == 0 { [] } else { hints_for(record, edit maker) }
  rules = Rules { limit, measure: size_at_whim(_, whim, seed), inseparable }
  cut = splitter.split(record, rules) catch splitter.Refusal { return }
  expect bodies(cut).all(body => size_at_whim(body, whim, seed) <= limit)
  expect restored(cut) == record.json() and cut.pieces_for("").size == cut.pieces.size
  expect ties(record, inseparable).all(tied => is_together(cut, tied))
  for spot in Spot { path: "", value: record }.all_within() {
    expect splitter.read(cut.root, spot.path, id => cut.body(id)) == spot.value
  }
}

test "a good share of splits succeed at each whim, and have several pieces" {
  whim = each(Whim.all)
  var cut_count = 0
  for number in 0..100 {
    seed = u64(number)
    var maker = Maker(seed, is_varied: true)
    record = maker.value(1500)
    inseparable = hints_for(record, edit maker)
    rules = Rules { limit: number * 10, measure: size_at_whim(_, whim, seed), inseparable }
    cut = splitter.split(record, rules) catch splitter.Refusal { continue }
    if cut.pieces.size > 1 { cut_count += 1 }
  }

  expect cut_count >= 10
}

// That a read fails without one of its pieces doesn't show that it had any use for the piece.
test "a small value needs just one chain of links, which ends at the piece that has it" (
  seed: u64,
  limit: Limit,
) {
  var maker = Maker(seed, is_varied: true)
  record = maker.value(3000)
  rules = Rules { limit, inseparable: hints_for(record, edit maker) }
  cut = splitter.split(record, rules) catch _ { splitter.split(record, Rules { limit }) }
  for spot in Spot { path: "", value: record }.all_within() {
    if spot.value is not :number(_) { continue }
    ids = cut.pieces_for(spot.path)
    chain = ids.map(id => cut.body(id) else panic("it's one of the split's"))
    expect ids[0] == cut.root and chain[ids.size - 1].contains(spot.value.json())
    for at in 1..ids.size {
      // A slot's group is named further up than the slot.
      is_group = at == ids.size - 1 and chain[at - 1].contains(`{"$slot":`)
      expect chain[if is_group { 0 } else { at - 1 }..at].any(body => body.contains(ids[at]))
    }
  }
}

test "a path's pieces are enough, and the loss or swap of any is reported" (
  seed: u64,
  limit: Limit,
  is_varied: Bool,
) {
  var maker = Maker(seed, is_varied)
  record = maker.value(4000)
  cut = splitter.split(record, Rules { limit })
  spot = maker.spot(record)
  needed = cut.pieces_for(spot.path)
  expect splitter.read(cut.root, spot.path, id => if needed.has(id) { cut.body(id) } else { none })
    == spot.value
  expect splitter.read(cut.root, "{spot.path}/nowhere", id => cut.body(id)) is none

  for lost in needed {
    expect read_with(cut, spot.path, lost, none) fails ReadError.missing(lost)
    impostor = bodies(cut).first_where(body => body != cut.body(lost)) else "null"
    expect read_with(cut, spot.path, lost, impostor) fails ReadError.mismatched(lost)
  }
}

// Reads from a store that has something else under one id.
fn read_with(cut: Split, path: Str, replaced: splitter.Id, body: Text?) -> json.Tree? {
  splitter.read(cut.root, path, id => if id == replaced { body } else { cut.body(id) })
}

test "inseparable fields are in one piece, unless they're too large" (seed: u64, limit: Limit) {
  var maker = Maker(seed), hints = List<List<Spot>>()
  record = maker.value(5000)
  for _ in 0..1 + maker.rng.below(4) {
    spots = List.filled_by(1 + maker.rng.below(4), _ => maker.spot(record))

    // Most spots are dropped if they're large, or nearly every split would be refused.
    hints.push(spots.filter(spot => spot.value.json().size < limit / 2 or seed % 8 == 0))
  }

  inseparable = hints.map(spots => spots.map(spot => spot.path))
  cut = splitter.split(record, Rules { limit, inseparable }) catch :inseparable(paths) {
    values = paths.map(
      path => (hints.flat_map(spots => spots).first_where(spot => spot.path == path)
        else panic("not hinted")).value
    )

    // A name that starts with "$" takes one more byte in a piece.
    together = json.Tree.list(values).json()
    expect together.size + together.count(`"$`) > limit
    return
  }

  expect bodies(cut).all(body => body.size <= limit) and restored(cut) == record.json()
  for spots in hints {
    numbers = spots.flat_map(spot => numbers_in(spot.value))
    expect bodies(cut).any(body => numbers.all(number => body.contains(number)))
    for spot in spots {
      expect splitter.read(cut.root, spot.path, id => cut.body(id)) == spot.value
    }
  }
}

test "whatever hints with wildcards match is whole and in one piece, unless it's too large" (
  seed: u64,
  limit: Limit,
  measure: Measure,
) {
  var maker = Maker(seed, is_varied: true)
  record = maker.value(3000)
  inseparable = hints_for(record, edit maker)
  all_ties = ties(record, inseparable)
  rules = Rules { limit, measure: size_by(_, measure), inseparable }
  cut = splitter.split(record, rules) catch :inseparable(paths) {
    // The refusal names just the values that have to share a piece, and they don't fit in one.
    joined = Map.of(joined_with(paths[0], all_ties), spot => (spot.path, spot.value))
    expect joined.keys().sorted() == paths.sorted()
    expect size_by(as_stored(:list(paths.map(path => joined[path]))), measure) > limit
    return
  }

  expect bodies(cut).all(body => size_by(body, measure) <= limit)
  expect restored(cut) == record.json()
  for tied in all_ties {
    expect is_together(cut, tied)
    for spot in tied {
      expect splitter.read(cut.root, spot.path, id => cut.body(id)) == spot.value
    }
  }
}

// Each hint takes numbers from all over some part of the record, so groups interleave and nest.
test "every path reads its own value, however many groups are spread around it" (
  seed: u64,
  limit: Limit,
  measure: Measure,
) {
  var maker = Maker(seed), hints = List<List<Spot>>(), taken = Set<Text>()
  record = maker.value(4000)
  spots = Spot { path: "", value: record }.all_within()
  large = spots.filter(spot => spot.value.json().size > 200)
  for _ in 0..1 + maker.rng.below(4) {
    part = maker.rng.choice(large) else break
    var free =
      part.all_within().filter(spot => spot.value is :number(_) and not taken.has(spot.path))
    maker.rng.shuffle(edit free)
    free.truncate(maker.rng.below(30))
    for spot in free { taken.add(spot.path) }
    hints.push(free)
  }

  inseparable = hints.map(tied => tied.map(spot => spot.path))
  cut = splitter.split(record, Rules { limit, measure: size_by(_, measure), inseparable })
  expect restored(cut) == record.json() and cut.pieces_for("").size == cut.pieces.size
  ids = cut.pieces.keys()
  for at, body in bodies(cut) { expect not ids[at..].any(id => body.contains(id)) }
  for tied in hints {
    expect bodies(cut).any(body => tied.all(spot => body.contains(spot.value.json())))
  }

  for spot in spots {
    expect splitter.read(cut.root, spot.path, id => cut.body(id)) == spot.value
  }
}
