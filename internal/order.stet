// Brings the order of objects' names up to date, once all of a call's edits have been made.
//
// A wide object's list may be abridged, and spelling it out would take all of its members. So this
// works with streaks and ranks, and fetches only the ranges where a streak is broken or joined.

import json { Tree }
import ./format { Node }
import ./piece { Id, ReadError }
import ./sketch { Sketch, Wide }

// Names that follow each other both in the record's order and when they're sorted.
data Streak { first: Text, count: Int }

pub fn update<E>(edit record: Sketch, fetch: fn(Id) -> Text? fails E) fails E | ReadError {
  for at in record.renamed.keys() {
    if copy record.parts[at] is :wide_object(wide) {
      record.set_order(at, listed(new_streaks(edit record, wide.value, fetch)))
    } else {
      record.sort_members(at)
    }
  }
}

fn new_streaks<E>(edit record: Sketch, wide: Wide, fetch: fn(Id) -> Text? fails E) -> List<Streak>
    fails E | ReadError {
  changed = wide.removed.union(Set.of(wide.added.keys())).keys().sorted()
  var streaks = match wide.order {
    some(order) =>
      all_remains(edit record, wide, streaks_in(record.read(order, fetch)), changed, fetch)
    none if wide.added.is_empty() => return []
    none => {
      // No name sorts before the empty one, so it can stand for the first.
      count = record.stretches[wide.top].count - wide.added.size + wide.removed.size
      remains(edit record, wide, Streak { first: "", count }, changed, fetch)
    }
  }

  for name in wide.added.entry_list().sorted_by(member => member.value) {
    streaks.push(Streak { first: name.key, count: 1 })
  }

  joined(edit record, wide, streaks, fetch)
}

// What's left of the stored streaks. `changed` has the names that have come or gone, sorted.
fn all_remains<E>(
  edit record: Sketch,
  wide: Wide,
  stored: [Streak],
  changed: [Text],
  fetch: fn(Id) -> Text? fails E,
) -> List<Streak> fails E | ReadError {
  // A name can only be inside the abridged streak that starts last before it.
  starts = stored.filter(streak => streak.count > 1).map(streak => streak.first).sorted()
  var by_start = Map<Text, List<Text>>()
  for name in changed {
    start = starts.get(starts.partition_point(first => first <= name) - 1) else continue
    by_start.get_or_insert(start, []).push(name)
  }

  var streaks = List<Streak>()
  for streak in stored {
    if by_start.get(streak.first) is some(names) {
      streaks.append(remains(edit record, wide, streak, names, fetch))
    } else if not wide.removed.has(streak.first) {
      streaks.push(streak)
    }
  }

  streaks
}

// The same for one streak, where none of `changed` sorts before it.
fn remains<E>(
  edit record: Sketch,
  wide: Wide,
  streak: Streak,
  changed: [Text],
  fetch: fn(Id) -> Text? fails E,
) -> List<Streak> fails E | ReadError {
  var rank = record.rank_of(wide.top, streak.first, fetch), left = streak.count
  var spans = List<(Int, Int)>()
  for name in changed {
    unchanged = record.rank_of(wide.top, name, fetch) - rank
    if unchanged >= left { break }
    spans.push((rank, unchanged))
    rank += unchanged + if wide.added.has(name) { 1 } else { 0 }
    left -= unchanged + if wide.removed.has(name) { 1 } else { 0 }
  }

  spans.push((rank, left))
  spans.filter(((_, count)) => count > 0).map(((from, count)) => Streak {
    first: record.name_at(wide.top, from, fetch) else fail ReadError.malformed,
    count,
  })
}

// Joins neighboring streaks where a new name carries on from the last, or a removed one was all
// that sorted between them. Otherwise the list would grow with every edit.
fn joined<E>(
  edit record: Sketch,
  wide: Wide,
  streaks: [Streak],
  fetch: fn(Id) -> Text? fails E,
) -> List<Streak> fails E | ReadError {
  var seams = Set.of(wide.added.keys())
  for name in wide.removed {
    rank = record.rank_of(wide.top, name, fetch)
    if record.name_at(wide.top, rank, fetch) is some(next) { seams.add(next) }
  }

  var joined = List<Streak>()
  for streak in streaks {
    if seams.has(streak.first)
        and edit joined.last() is some(last)
        and last.first < streak.first
        and record.rank_of(wide.top, last.first, fetch) + last.count
          == record.rank_of(wide.top, streak.first, fetch) {
      last.count += streak.count
    } else {
      joined.push(streak)
    }
  }

  joined
}

fn streaks_in(order: Tree) -> List<Streak> fails ReadError {
  :list(entries) = order else fail :malformed
  var streaks = List<Streak>()
  for entry in entries {
    if entry is :text(first) {
      streaks.push(Streak { first, count: 1 })
      continue
    }

    edit last = streaks.last() else fail :malformed
    more = Size.of(entry.get("next")?.as_int() else fail :malformed) else fail :malformed
    last.count = Size.of(last.count + more) else fail :malformed
  }

  streaks
}

// An object that's one streak is sorted, and needs no list.
fn listed(streaks: [Streak]) -> Node? {
  if streaks.size <= 1 { return none }
  var entries = List<Node>()
  for streak in streaks {
    entries.push(:scalar(:text(streak.first)))
    if streak.count > 1 {
      entries.push(:object([("next", :scalar(json.from_int(streak.count - 1)))]))
    }
  }

  :list(entries)
}
