// How much is rewritten when an object that has to be cut changes.

import json { Tree }
import random
import splitter { Rules }
import ../helpers { restored, writes }

test "a name that arrives out of order in a sorted object writes few pieces" {
  var index = json.from_members([])
  for at in 0..5000 {
    _ = index.put("customer-{(at * 2).zero_pad(8)}", json.from_int(at % 100))
  }

  var edited = copy index
  _ = edited.put("customer-00005001", json.from_int(1))
  expect writes(index, [edited], Rules { limit: 4000 }) <= 5
}

type Order = sorted | reversed | shuffled | in_batches | few_late

// Names in sorted order have even numbers, so that there's room between them.
fn name_of(number: Int) -> Text { "customer-{number.zero_pad(8)}" }

fn names_in(order: Order, count: Size, edit rng: random.Rng) -> List<Text> {
  var names = List.filled_by(count, at => name_of(at * 2))
  match order {
    :sorted => {}
    :reversed => names.reverse()
    :shuffled => rng.shuffle(edit names)
    :in_batches => {
      var batches = names.chunks(1 + rng.below(count / 4)).map(batch => copy batch)
      rng.shuffle(edit batches)
      names = batches.flat_map(batch => batch)
    }
    :few_late => for _ in 0..1 + rng.below(20) { names.push(names.remove(rng.below(count))) }
  }

  names
}

fn index_of(names: [Text]) -> Tree { json.from_members(names.map(name => (name[..], Tree.null))) }

type Edit = append | insert | remove | move

fn edited(take names: List<Text>, change: Edit, edit rng: random.Rng) -> List<Text> {
  (at, to) = (rng.below(names.size), rng.below(names.size))
  match change {
    :append => names.push(name_of(at * 2 + 1))
    :insert => names.insert(to, name_of(at * 2 + 1))
    :remove => _ = names.remove(at)
    :move => names.insert(to, names.remove(at))
  }

  names
}

// The bound is on an average, so the seeds are fixed.
test "whatever order an object's names are in, it's kept, and an edit writes few pieces" {
  order = each(Order.all)
  var rng = random.new(u64(each(0..8)))
  names = names_in(order, 5000, edit rng)
  edits = Edit.all.map(change => index_of(edited(names, change, edit rng)))
  rules = Rules { limit: 4000 }
  for next in edits { expect restored(splitter.split(next, rules)) == next.json() }

  // An edit writes a piece of members, and one of names for each place where the order changes, and
  // those that lead to them. The members fill over 40 pieces, and the names would fill 35.
  expect writes(index_of(names), edits, rules) <= 8 * edits.size
}

fn padded(label: Str, size: Size) -> Tree { :text(label.pad_end(size)) }

test "shortening a caption doesn't rewrite the photos beside it" {
  var album = json.from_members([])
  for at in 0..150 { _ = album.put("photo {at}", padded("photo {at}", 38_000)) }
  for at in 0..3 {
    _ = album.put("caption {at}", padded("caption {at}", 15_000))
  }

  var shorter = copy album
  _ = album.put("caption 3", padded("caption 3", 16_000))
  _ = shorter.put("caption 3", padded("caption 3", 15_990))
  expect writes(album, [shorter], Rules { limit: 64_000 }) <= 5
}

type Measure = bytes | with_long_key | whole_blocks

fn size_by(body: Str, measure: Measure) -> Int {
  match measure {
    :bytes => body.size
    :with_long_key => body.size + 2000
    :whole_blocks => body.size.ceil_div(4000)
  }
}

// Each has room for a body of 4,000 bytes.
fn rules_for(measure: Measure) -> Rules {
  Rules { limit: size_by(" ".repeat(4000), measure), measure: size_by(_, measure) }
}

// It starts in one piece, so it crosses every line at which the way to cut it changes.
test "a record that grows or shrinks by one member at a time never has many pieces rewritten" {
  rules = rules_for(each(Measure.all))
  is_object = each(true, false)
  largest = each(200, 1500, 3900, 9000)
  var rng = random.new(u64(each(0..3))), earlier = Set<splitter.Id>()
  var record = if is_object { json.from_members([]) } else { Tree.list([]) }
  for at in 0..80 {
    value = padded("{at}", largest - rng.below(largest * 9 / 10))
    _ = if is_object { record.put("n{at}", value) } else { record.push(value) }
    ids = Set.of(splitter.split(record, rules).pieces.keys())
    expect ids.difference(earlier).size <= 8 and earlier.difference(ids).size <= 8
    earlier = ids
  }
}

test "small members share their pieces, whatever the measure adds to each" {
  rules = rules_for(each(Measure.all))
  size = each(100, 400)
  var record = json.from_members([])
  for at in 0..200_000 / size { _ = record.put("n{at.zero_pad(4)}", padded("{at}", size)) }
  expect splitter.split(record, rules).pieces.size <= 2 * 200_000 / 4000
}
