// Rearranges the ranges of a list that has been edited, as a B-tree does its nodes. A split chooses
// its cuts by their contents, but that would need all of the list.

import ./cutter { Cutter, Entry, list_of }
import ./draft { Draft }
import ./format { max_range_depth }
import ./rules { Refusal }
import ./runs { Sequence }

pub fn body_of(entries: [Entry]) -> Text { format.list(entries.map(entry => entry.draft.text[..])) }

// Returns the link to a range with these entries, or the entries if they're better left in place.
pub fn as_range(edit cutter: Cutter, entries: [Entry], path: Str) -> List<Entry> fails Refusal {
  if entries.is_empty() { return [] }
  if cutter.move_range(entries, body_of(entries), path) is some(link) { [link] } else { entries }
}

// Shares entries out among as many ranges as they need, and returns what replaces them.
pub fn share_out(edit cutter: Cutter, entries: [Entry], path: Str) -> List<Entry> fails Refusal {
  if cutter.fits(body_of(entries)) { return as_range(edit cutter, entries, path) }
  divide(
    edit cutter,
    if is_mixed(entries) { move_items(edit cutter, entries, path) } else { entries },
    path,
  )
}

// Adds levels of ranges until the list fits, along with what `wrap` puts around it.
// allow(may-not-terminate): each pass leaves fewer entries, or fewer that aren't ranges.
pub fn fit(
  edit cutter: Cutter,
  take entries: List<Entry>,
  path: Str,
  wrap: fn(Str) -> Text,
) -> Draft fails Refusal {
  while entries.any(entry => entry.is_range()) and not cutter.fits(wrap(body_of(entries))) {
    var moved = move_items(edit cutter, entries, path)
    if moved == entries { moved = divide(edit cutter, entries, path) }
    if moved == entries { fail :no_room_for_links(path) }
    entries = moved
  }

  cutter.pack(entries, path, wrap)
}

fn is_mixed(entries: [Entry]) -> Bool {
  entries.any(entry => entry.is_range()) and not entries.all(entry => entry.is_range())
}

// Gives the items that lie between ranges some of their own, which makes no range any deeper.
fn move_items(edit cutter: Cutter, entries: [Entry], path: Str) -> List<Entry> fails Refusal {
  entries.chunks_by(entry => entry.is_range()).flat_map(run => {
    if run[0].is_range() { copy run } else { divide(edit cutter, run, path) }
  })
}

// Items are shared out by their size, which keeps pieces full. Ranges go by how many items they
// stand for, which keeps paths short even where only two links fit in a piece.
fn divide(edit cutter: Cutter, entries: [Entry], path: Str) -> List<Entry> fails Refusal {
  var sequence = Sequence()
  for entry in entries { sequence.push("{entry.draft.text},") }
  has_ranges = entries.any(entry => entry.is_range())
  weights = entries.map(entry => if has_ranges { entry.count } else { entry.draft.text.size })
  sequence.divide_evenly(weights, run => cutter.fits(list_of(sequence, run))).flat_map(run => {
    inside = entries[run.from..run.to]
    if may_be_too_deep(inside) { copy inside } else { as_range(edit cutter, inside, path) }
  })
}

// A link doesn't say how deep its range is, but that's at most its count. It takes a chain of
// ranges, each with just one more in it, to get near the most that a reader follows.
fn may_be_too_deep(entries: [Entry]) -> Bool {
  entries.filter(entry => entry.is_range()) is [only] and only.count >= max_range_depth
}
