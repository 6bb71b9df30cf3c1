// Divides a sequence into runs that each fit in a piece.
//
// Filling every run to the brim would move all the later cuts whenever an entry was inserted. So
// each gap between entries gets a rank from the entries just before it, and a run ends at the gap
// with the highest rank in the second half of what would fit. An edit seldom changes which gap that
// is, and if it does, the cuts soon fall into step again. Runs are about three quarters full.

import xxh

// Entries of text, end to end. `starts` has where each one starts, and then where the text ends.
// `salts` has, by position, what else sets an entry apart from one with the same text.
pub type Sequence { text: Text, starts: List<Size>, salts: Map<Size, u64> = Map() }
  where starts.size > 0

// The entries from..to.
pub data Run { from: Size, to: Size }

// A gap's rank depends on at least this many bytes, so that short entries give varied ranks.
const context_bytes = 32

// An entry's share in later ranks loses three bits at each gap, so after this many it's gone.
const context_entries = 22

pub fn Sequence.new() -> Sequence { Sequence { text: "", starts: [0] } }

// Divides a string between its characters, into parts that each fit.
pub fn divide_text(text: Str, fits: fn(Str) -> Bool) -> List<Text> {
  // No character is lost, repeated or moved.
  claim result.join("") == text

  letters = Sequence.of_chars(text)
  runs = letters.divide(run => fits(letters.text_of(run)))
  var parts = List<Text>()
  for at, run in runs {
    invariant parts.join("")
      == text.bytes[..letters.starts[if at == 0 { 0 } else { runs[at - 1].to }]]

    parts.push(letters.text_of(run))
  }

  parts
}

fn Sequence.of_chars(text: Str) -> Sequence {
  claim result.text == text and result.starts[0] == 0 and result.starts.last() == text.size
  claim every start in result.starts { start <= text.size }

  var starts: List<Size> = [0], end = 0
  for letter in text.chars {
    invariant end + _rest.size == text.size
      and starts.size > 0
      and starts[0] == 0
      and starts.last() == end

    end += letter.utf8_size()
    starts.push(end)
  }

  Sequence { text, starts }
}

pub fn Sequence.push(edit self, entry: Str, salt: u64 = 0) {
  if salt != 0 { @salts[@size()] = salt }
  @text.add(entry)
  @starts.push(@text.size)
}

pub fn Sequence.size(self) -> Size { @starts.size - 1 }

pub fn Sequence.text_of(self, run: Run) -> Str { @text[@starts[run.from]..@starts[run.to]] }

// `fits` needn't be monotonic, as a compressed size isn't. A lone entry is a run whether or not it
// fits.
pub fn Sequence.divide(self, fits: fn(Run) -> Bool) -> List<Run> {
  // Every entry is in exactly one run, and they stay in order.
  claim covers(result, @size())

  var runs = List<Run>(), from = 0
  while from < @size() {
    longest = longest_run(from, @size(), fits)
    stable = if longest.to == @size() { longest } else { @shortened(longest) }
    run = if stable == longest or fits(stable) { stable } else { longest }
    runs.push(run)
    from = run.to
  }

  runs
}

// Divides it into about as few runs as will fit, each with about the same weight. A run's weight
// needn't be the sum of its entries', as a compressed size isn't.
// allow(may-not-terminate): a run is either finished or replaced by two shorter ones.
pub fn Sequence.divide_evenly(self, weigh: fn(Run) -> i128, fits: fn(Run) -> Bool) -> List<Run> {
  var runs = List<Run>(), waiting: List<Run> = [Run { from: 0, to: @size() }]
  while waiting.pop() is some(run) {
    var fullest = List<Run>(), from = run.from
    while from < run.to {
      longest = longest_run(from, run.to, fits)
      fullest.push(longest)
      from = longest.to
    }

    if fullest.size == 1 { runs.push(run) }
    if fullest.size <= 1 { continue }
    gap = middle_of(fullest, weigh).clamp(run.from + 1, run.to - 1)
    waiting.push(Run { from: gap, to: run.to })
    waiting.push(Run { from: run.from, to: gap })
  }

  runs
}

// The gap where the first half of these neighboring runs would end, if they all weighed the same.
fn middle_of(runs: [Run], weigh: fn(Run) -> i128) -> Size {
  require not runs.is_empty()

  weights = runs.map(run => weigh(run))
  var at = 0, goal = weights.sum() / runs.size * (runs.size / 2)
  while at < runs.size - 1 and goal > weights[at] {
    goal -= weights[at]
    at += 1
  }

  Run { from, to } = runs[at]
  under = longest_run(from, to, run => weigh(run) <= goal).to
  [from, under, min(under + 1, to)].min_by(gap => {
    weight = if gap == from { 0 } else { weigh(Run { from, to: gap }) }
    (weight - goal).abs()
  }) else panic("there are three")
}

// The run doubles until it's too long, so that no candidate is much larger than a piece.
fn longest_run(from: Size, end: Size, fits: fn(Run) -> Bool) -> Run {
  require from < end

  claim result.from == from and from < result.to <= end

  var good = from + 1, bad = end + 1
  while bad - good > 1 {
    to = if bad > end { min(good + (good - from), end) } else { good + (bad - good) / 2 }
    if fits(Run { from, to }) { good = to } else { bad = to }
  }

  Run { from, to: good }
}

// Shortens a run to end at its best gap. The gap just before its middle counts too, so that even a
// run of two has a choice.
fn Sequence.shortened(self, run: Run) -> Run {
  require run.from < run.to <= @size()

  claim result.from == run.from and run.from < result.to <= run.to

  middle = (@starts[run.from] + @starts[run.to]) / 2
  earliest = (@starts.partition_point(start => start <= middle) - 1).clamp(run.from + 1, run.to)
  var ranks = List<u64>(), rank: u64 = 0
  for gap in max(earliest - context_entries, 1)..=run.to {
    // Earlier entries have a small say, to break ties in a list of a few repeated values.
    rank = @hash_before(gap) / 2 + rank / 8
    ranks.push(rank)
  }

  Run { from: run.from, to: earliest + best_of(ranks.last_items(run.to - earliest + 1)) }
}

// Returns the position of the highest rank.
//
// Where entries repeat, so does that rank, and a choice among its places by their position would
// move with every edit. So the places are ranked in turn, by how the stretch that leads to each
// departs from the stretch before. If none does, the runs are all alike anyway, and the last wins.
// allow(may-not-terminate): neighbors never tie for the highest departure, so the places halve.
fn best_of(ranks: [u64]) -> Size {
  require not ranks.is_empty()

  claim result < ranks.size

  highest = ranks.max() else panic("there's a rank")
  var places = List<Size>(), departures = List<u64>(), previous: u64 = 0, stretch: u64 = 0
  for at, rank in ranks {
    stretch = stretch *% 31 +% rank
    if rank == highest {
      // The stretch before the first place is cut short, so the first two have nothing to compare.
      departures.push(if places.size >= 2 and stretch != previous { stretch } else { 0 })
      places.push(at)
      previous = replace(edit stretch, 0)
    }
  }

  places[if departures.all(rank => rank == 0) { places.size - 1 } else { best_of(departures) }]
}

fn Sequence.hash_before(self, gap: Size) -> u64 {
  end = @starts[gap]
  context = @text.bytes[min(@starts[gap - 1], max(end - context_bytes, 0))..end]
  xxh.xxh64(context, @salts.get(gap - 1) else 0)
}

spec fn covers(runs: [Run], count: Int) -> Bool {
  (every at, run in runs {
    run.from < run.to and run.from == if at == 0 { 0 } else { runs[at - 1].to }
  }) and count == if runs.size == 0 { 0 } else { runs[runs.size - 1].to }
}
