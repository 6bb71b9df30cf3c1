// How much is rewritten when a record's entries are nearly all alike.

import json { Tree }
import random
import splitter { Rules }
import ../helpers { parse, writes }

test "dropping the oldest line of a log writes few pieces" {
  var rng = random.new(1)
  lines = List.filled_by(
    4000,
    _ => "GET /health HTTP/1.1 from load balancer 0, agent kube-probe/1.29, served by the north "
      + "depot's gateway, status {if rng.below(10) == 0 { 503 } else { 200 }}\n",
  )

  expect writes(:text(lines.join("")), [:text(lines[1..].join(""))], Rules { limit: 16_000 }) <= 3
}

test "dropping the oldest item of a list that seldom varies writes few pieces" {
  var rng = random.new(1)
  on_time = parse(`{"status":"ok","depot":"north 1","late":false}`)
  late = parse(`{"status":"ok","depot":"north","late":true}`)
  items = List.filled_by(30_000, _ => if rng.below(300) == 0 { late } else { on_time })
  expect writes(:list(items), [:list(copy items[1..])], Rules { limit: 64_000 }) <= 3
}

type Shape = list | text

fn record_of(shape: Shape, lines: [Text]) -> Tree {
  match shape {
    :list => :list(lines.map(line => Tree.text(line)))
    :text => :text(lines.join("\n"))
  }
}

// Goes round a cycle of one to three lines, with now and then one of two variants in a line's
// place. A line is 1 to 128 bytes long, and a variant differs from it in one letter.
fn repetitive_lines(size: Size, one_in: Int, edit rng: random.Rng) -> List<Text> {
  width = 1 + rng.below(if rng.below(4) == 0 { 8 } else { 128 })
  cycle =
    List.filled_by(1 + rng.below(3), _ => List.filled_by(width, _ => "{rng.below(10)}").join(""))

  List.filled_by(size / (width + 3), at => {
    line = cycle[at % cycle.size]
    if rng.below(one_in) > 0 { return line }
    line[..width - 1] + if rng.below(2) == 0 { "a" } else { "b" }
  })
}

// The bound is on an average, so the seeds are fixed.
test "an edit writes few pieces, however seldom the entries depart from a pattern" {
  shape = each(Shape.all)
  one_in = each(3, 30, 300)
  var rng = random.new(u64(each(0..12)))
  lines = repetitive_lines(400_000, one_in, edit rng)
  edits = [0, lines.size / 8, lines.size / 4].flat_map(at => [
    record_of(shape, lines[..at] + lines[at + 1..]),
    record_of(shape, lines[..at] + ["a new line"] + lines[at..]),
  ])

  // The record has 25 to 35 pieces, counting those that are alike.
  expect writes(record_of(shape, lines), edits, Rules { limit: 16_000 }) <= 6 * edits.size
}
