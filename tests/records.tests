// Makes records of every shape from a seed. Stet's own samples are too small to need cutting.

import json { Tree }
import random
import ../helpers { parse }

// Every number in a plain record is different and has seven digits, so a test can tell which piece
// holds one by searching the bodies. A varied record also has every other kind of small value,
// which may repeat, and tables, whose rows a hint can match with "*".
pub type Maker { pub rng: random.Rng, is_varied: Bool, last_number: Int = 1_000_000 }

const names: List<Text> = [
  "a", "b", "c", "", "$link", "$range", "$$", "a/b", "~", "é", "0", "order",
]

const letters: List<Text> = ["x", "y", " ", "\"", "\\", "\n", "\u{0}", "é", "😀"]

const small_values: List<Text> = [
  "null",
  "true",
  "false",
  "[]",
  `{}`,
  `""`,
  `"$link"`,
  `"é\n"`,
  "-0",
  "1.50",
  "1E+2",
  "1e999",
  `{"$slot":0}`,
  `{"*":[null]}`,
]

pub fn Maker.new(seed: u64, is_varied: Bool = false) -> Maker {
  Maker { rng: random.new(seed), is_varied }
}

// A value whose JSON has very roughly this many bytes.
pub fn Maker.value(edit self, size: Int) -> Tree {
  if size < 16 {
    if @is_varied and @rng.below(2) == 0 {
      return parse(small_values[@rng.below(small_values.size)])
    }

    @last_number += 1
    return json.from_int(@last_number)
  }

  match @rng.below(8) {
    0 => :text(List.filled_by(size / 3, _ => letters[@rng.below(letters.size)]).join(""))
    1..=3 => :list(@values(size))
    else => {
      var object = json.from_members([])
      for at, value in @values(size) {
        name = names[@rng.below(names.size)]
        _ = object.put(if object.get(name) is none { name } else { "{name}{at}" }, value)
      }

      object
    }
  }
}

// Either a few values of very different sizes, or many small ones.
fn Maker.values(edit self, size: Int) -> List<Tree> {
  if @is_varied and size > 300 and @rng.below(3) == 0 { return @rows(size) }
  largest = if @rng.below(3) == 0 { min(size, 40) } else { size }
  var values = List<Tree>(), left = size - 8
  while left > 8 {
    share = @rng.below(min(largest, left))
    values.push(@value(share))
    left -= max(share, 8) + 4
  }

  values
}

// Objects with the same few names, some of which are left out.
fn Maker.rows(edit self, size: Int) -> List<Tree> {
  row_size = 60 + @rng.below(size / 4)
  List.filled_by(size / row_size, _ => {
    var row = json.from_members([])
    for (name, share) in [("a", 0), ("$b", 20), ("c", row_size - 50), ("*", 0)] {
      if @rng.below(8) > 0 { _ = row.put(name, @value(share)) }
    }

    row
  })
}

// A value somewhere in a record.
pub data Spot { path: Text, value: Tree }

// Walks down at random. It may stop anywhere.
pub fn Maker.spot(edit self, record: Tree) -> Spot {
  var spot = Spot { path: "", value: record }
  while @rng.below(8) > 0 {
    inner = children(spot)
    if inner.is_empty() { break }
    spot = inner[@rng.below(inner.size)]
  }

  spot
}

// The numbers in a value.
pub fn numbers_in(value: Tree) -> List<Text> {
  if value is :number(number) { return [number.source] }
  children(Spot { path: "", value }).flat_map(child => numbers_in(child.value))
}

// A spot, and every one inside it.
pub fn Spot.all_within(self) -> List<Spot> {
  [self] + children(self).flat_map(child => child.all_within())
}

fn children(spot: Spot) -> List<Spot> {
  var found = List<Spot>()
  if spot.value is :list(items) {
    for at, value in items { found.push(Spot { path: "{spot.path}/{at}", value }) }
  }

  if spot.value is :object(fields) {
    for at, name in fields.names {
      step = name.replace("~", "~0").replace("/", "~1")
      found.push(Spot { path: "{spot.path}/{step}", value: fields.values[at] })
    }
  }

  found
}
