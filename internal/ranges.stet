// Rearranges the ranges of a list that has been edited, as a B-tree does its nodes. A split chooses
// its cuts by their contents, but that would need all of the list.

import ./cutter { Cutter, Entry, list_of }
import ./draft { Draft }
import ./format { max_range_depth }
import ./rules { Refusal }
import ./runs { Sequence }
import ./sketch { StretchRef }

// Some neighboring entries of a list, and where they were stored.
pub data Slice { entries: List<Entry>, place: Place }

pub type Place =
  | inline
  // The only entry is the link to a range that hasn't been fetched.
  | closed(StretchRef)
  // It has no stored body if its only item was replaced without being fetched.
  | opened(stored: Text?)

// Returns the entries of a piece that has these slices. A range that no longer fits, or has shrunk
// to half a piece, pools its entries with the slices on each side. If any of those are closed, it
// also says which to open before trying again.
pub fn balance(edit cutter: Cutter, slices: [Slice], path: Str) -> (List<Entry>, List<StretchRef>)
    fails Refusal {
  is_unfit = slices.map(slice => slice.is_unfit(cutter))
  var is_pooled = List<Bool>(), neighbors = List<StretchRef>()
  for at, slice in slices {
    is_near = is_unfit[max(at - 1, 0)..min(at + 2, slices.size)].has(true)
    if is_near and slice.place is :closed(stretch) { neighbors.push(stretch) }
    is_pooled.push(is_near)
  }

  var entries = List<Entry>()
  for run in List.filled_by(slices.size, at => at).chunks_by(at => is_pooled[at]) {
    if is_pooled[run[0]] {
      pool = run.flat_map(at => slices[at].entries)

      // This is how a list loses a level of ranges.
      if run.size == slices.size and cutter.fits(body_of(pool)) { return (pool, neighbors) }
      entries.append(share_out(edit cutter, pool, path))
      continue
    }

    for at in run {
      slice = slices[at]
      entries.append(
        if slice.place is :opened(_) {
          as_range(edit cutter, slice.entries, path)
        } else {
          slice.entries
        }
      )
    }
  }

  (entries, neighbors)
}

fn Slice.is_unfit(self, cutter: Cutter) -> Bool {
  :opened(stored) = @place else return false
  body = body_of(@entries)
  if not cutter.fits(body) { return true }
  if stored is some(before) and not cutter.may_have_shrunk(before, body) { return false }
  not cutter.fills_one_in(2, body)
}

fn body_of(entries: [Entry]) -> Text { format.list(entries.map(entry => entry.draft.text[..])) }

// Returns the link to a range with these entries, or the entries if they're better left in place.
fn as_range(edit cutter: Cutter, entries: [Entry], path: Str) -> List<Entry> fails Refusal {
  if entries.is_empty() { return [] }
  if cutter.move_range(entries, body_of(entries), path) is some(link) { [link] } else { entries }
}

// Shares entries out among as many ranges as they need, and returns what replaces them.
fn share_out(edit cutter: Cutter, entries: [Entry], path: Str) -> List<Entry> fails Refusal {
  if cutter.fits(body_of(entries)) { return as_range(edit cutter, entries, path) }
  divide(
    edit cutter,
    if is_mixed(entries) { move_items(edit cutter, entries, path) } else { entries },
    path,
  )
}

// Adds levels of ranges until the list fits, along with what `wrap` puts around it.
// allow(may-not-terminate): each pass leaves fewer entries, or fewer that aren't ranges.
pub fn fit(
  edit cutter: Cutter,
  take entries: List<Entry>,
  path: Str,
  wrap: fn(Str) -> Text,
) -> Draft fails Refusal {
  while entries.any(entry => entry.is_range()) and not cutter.fits(wrap(body_of(entries))) {
    var moved = move_items(edit cutter, entries, path)
    if moved == entries { moved = divide(edit cutter, entries, path) }
    if moved == entries { fail :no_room_for_links(path) }
    entries = moved
  }

  cutter.pack(entries, path, wrap)
}

fn is_mixed(entries: [Entry]) -> Bool {
  entries.any(entry => entry.is_range()) and not entries.all(entry => entry.is_range())
}

// Gives the items that lie between ranges some of their own, which makes no range any deeper.
fn move_items(edit cutter: Cutter, entries: [Entry], path: Str) -> List<Entry> fails Refusal {
  entries.chunks_by(entry => entry.is_range()).flat_map(run => {
    if run[0].is_range() { copy run } else { divide(edit cutter, run, path) }
  })
}

// Items are shared out by the caller's measure, which keeps pieces full. Ranges go by how many
// items they stand for, which keeps paths short even where only two links fit in a piece.
fn divide(edit cutter: Cutter, entries: [Entry], path: Str) -> List<Entry> fails Refusal {
  var sequence = Sequence()
  for entry in entries { sequence.push("{entry.draft.text},") }
  has_ranges = entries.any(entry => entry.is_range())
  runs = sequence.divide_evenly(
    run => if has_ranges {
      entries[run.from..run.to].sum(entry => i128(entry.count))
    } else {
      cutter.weight(list_of(sequence, run))
    },
    run => cutter.fits(list_of(sequence, run)),
  )

  runs.flat_map(run => {
    inside = entries[run.from..run.to]
    if may_be_too_deep(inside) { copy inside } else { as_range(edit cutter, inside, path) }
  })
}

// A link doesn't say how deep its range is, but that's at most its count. It takes a chain of
// ranges, each with just one more in it, to get near the most that a reader follows.
fn may_be_too_deep(entries: [Entry]) -> Bool {
  entries.filter(entry => entry.is_range()) is [only] and only.count >= max_range_depth
}
