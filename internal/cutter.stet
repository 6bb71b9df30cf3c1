// Chooses what to move out of a record. It works from the top down, and only looks inside a value
// that's over the limit, so whatever fits stays in one piece.

import json { Tree }
import ./draft { Draft, Mark, StandIn }
import ./format { Label, max_range_depth }
import ./groups { Group, Groups }
import ./piece { Id, Piece }
import ./pile { Pile }
import ./pointer
import ./rules { Refusal, Rules }
import ./runs { Run, Sequence }

// Links to a group's values need no counts, but a change to the group rewrites every piece that has
// one. So a group with more values than this gets slots.
const most_links = 2

pub type Cutter {
  pile: Pile,
  groups: read Groups,
  // The groups that get pieces of their own, as was settled before the cutting began.
  apart: Map<Size, StandIn> = Map(),
  // Those of them that have slots, by the path of their base.
  slotted: Map<Text, List<Size>> = Map(),
  // The paths of the lists and objects that have such a base inside.
  above_bases: Set<Text> = Set(),
  // The groups whose values the cutting has put in different pieces.
  scattered: Set<Size> = Set(),
  // The piece that each marked stand-in has been put in.
  pub readonly homes: Map<Size, Id> = Map(),
}

// An item of a list that's being cut, or the link to a range of `count` items.
pub data Entry {
  draft: Draft,
  count: Size = 1,
  // How many ranges lie between it and its deepest item.
  depth: Size = 0,
  // Among a wide object's members, the "from" of a range that starts here.
  from: Text? = none,
}

pub fn Entry.is_range(self) -> Bool { @depth > 0 }

fn Entry.of_text(text: Str) -> Entry { Entry { draft: Draft { text: json.quote(text) } } }

// Items that differ only in their slots' values have the same text, which alone would give the cuts
// nothing to hold on to. A range's link has an id for that.
fn Entry.salt(self) -> u64 {
  if @is_range() { 0 } else { @draft.slots_hash() }
}

// Returns the root's id, and all of the pieces.
pub fn cut_record(record: Tree, groups: Groups, rules: Rules, stamp: Text?) -> (Id, Pile)
    fails Refusal {
  claim if succeeds {
    every _, piece in result.1.pieces { rules.measure(piece.body) <= rules.limit }
  }

  cut_by(groups, rules, stamp, is_edit: false, cutter => cutter.cut(record, ""))
}

// The same, where `cut_root` cuts the record until the rest would fit in a piece.
//
// A group is cheapest where it is, so the first attempt leaves them all in place. Any that end up
// scattered get a piece each, and it starts again. Those can't be scattered twice, so this ends.
//
// Slots are never the reason for a refusal. A tight limit may have no room for their counts, and a
// measure may find a group larger in their order, so a refusal starts it all again with links.
pub fn cut_by(
  groups: Groups,
  rules: Rules,
  stamp: Text?,
  is_edit: Bool,
  cut_root: fn(edit Cutter) -> Draft fails Refusal,
) -> (Id, Pile) fails Refusal {
  claim if succeeds {
    every _, piece in result.1.pieces { rules.measure(piece.body) <= rules.limit }
  }

  var apart = Set<Size>(), may_use_slots = true
  loop {
    var cutter = Cutter { pile: Pile(rules), groups }
    root = {
      for group in apart { cutter.set_apart(group, may_use_slots, is_edit) }
      cutter.store_root(cut_root(edit cutter), stamp)
    } catch refusal {
      if cutter.slotted.is_empty() { fail refusal }
      may_use_slots = false
      apart.clear()
      continue
    }

    if cutter.scattered.is_empty() { return (root, cutter.pile) }
    apart.add_all(cutter.scattered)
  }
}

// The stamp goes around the record, or else in a piece of its own. It never changes the cuts, and
// is left out if there's no room even for that.
fn Cutter.store_root(edit self, record: Draft, stamp: Text?) -> Id fails Refusal {
  hash = stamp else return @store(record, "")
  stamped = Draft { text: format.stamped(hash, record.text), marks: record.marks }
  if @fits(stamped.text) { return @store(stamped, "") }
  unstamped = @store(record, "")
  @add_piece(format.stamped(hash, format.link(unstamped, []))) else unstamped
}

fn Cutter.set_apart(edit self, number: Size, may_use_slots: Bool, is_edit: Bool) fails Refusal {
  group = @groups.all[number]
  body = format.list(group.values.map(value => value[..]))
  if not @fits(body) { fail :inseparable(group.paths) }

  // Finding a link behind a wildcard takes a search, which one edit shouldn't leave for the next.
  wants_slots = group.values.size > most_links or is_edit and group.origin.has_wildcard
  if may_use_slots and wants_slots {
    @apart[number] = :slots
    @slotted.get_or_insert(group.origin.base, []).push(number)
    for path in pointer.ancestors(group.origin.base) { @above_bases.add(path) }
  } else {
    @apart[number] = :links(@store_group(group, body))
  }
}

fn Cutter.store_group(edit self, group: Group, take body: Text) -> Id fails Refusal {
  @add_piece(body) else fail :inseparable(group.paths)
}

// Returns none if it's over the limit.
pub fn Cutter.add_piece(edit self, take body: Text) -> Id? {
  piece = Piece(body)
  id = piece.id
  if @pile.add(piece) { id } else { none }
}

// Moves parts of a value out until the rest would fit in a piece of its own, and returns the rest.
pub fn Cutter.cut(edit self, value: Tree, path: Str) -> Draft fails Refusal {
  @fill_slots(@cut_to_fit(value, path), path, Map())
}

// Stores the groups that have this base, now that the order of their slots is known, and names
// their pieces around the value, along with any `pieces` that are known already.
pub fn Cutter.fill_slots(
  edit self,
  take value: Draft,
  path: Str,
  take pieces: Map<Label, Id>,
) -> Draft fails Refusal {
  if pieces.is_empty() and not @slotted.has(path) { return value }
  positions = value.slot_positions()
  for number in copy @slotted.get(path) else [] {
    group = @groups.all[number]
    label = group.origin.hint
    body = format.list(positions[label].map(at => group.values[at][..]))
    pieces[label] = @store_group(group, body)
  }

  var filled = draft.with_groups(pieces, value)
  if not @fits(filled.text) { filled = draft.with_groups(pieces, @move_out(value, path)) }
  if not @fits(filled.text) { fail :no_room_for_links(path) }
  filled
}

fn Cutter.cut_to_fit(edit self, value: Tree, path: Str) -> Draft fails Refusal {
  if @whole(value, path) is some(whole) { return whole }
  if @groups.membership(path) is some(member) {
    if @apart.has(member.group) { fail :no_room_for_links(path) }
    fail :inseparable(@groups.all[member.group].paths)
  }

  match value {
    :list(items) => @cut_list(items, path)
    :object(fields) => @cut_object(fields, path)
    :text(text) => @cut_text(text, path)
    else => fail :too_large(path)
  }
}

// Returns the value uncut, if it fits and `cut` has no slots to fill further in.
fn Cutter.whole(self, value: Tree, path: Str) -> Draft? {
  if @above_bases.has(path) { return none }
  whole = draft.write(value, path, @groups, @apart)
  if @fits(whole.text) { whole } else { none }
}

fn Cutter.cut_list(edit self, items: [Tree], path: Str) -> Draft fails Refusal {
  var entries = List<Entry>()
  for at, item in items {
    entries.push(@item_entry(@cut(item, pointer.child(path, "{at}")), path))
  }

  @pack(entries, path, list => list)
}

// `path` is the list's.
pub fn Cutter.item_entry(edit self, take item: Draft, path: Str) -> Entry fails Refusal {
  Entry { draft: if @fits("[{item.text}]") { item } else { @move_out(item, path) } }
}

// Moves ranges of entries out, and then ranges of their links, until the list of what's left fits,
// along with what `wrap` puts around it.
pub fn Cutter.pack(edit self, take entries: List<Entry>, path: Str, wrap: fn(Str) -> Text) -> Draft
    fails Refusal {
  loop {
    var sequence = Sequence()
    for entry in entries { sequence.push("{entry.draft.text},", entry.salt()) }
    all = wrap(list_of(sequence, Run { from: 0, to: entries.size }))
    if @fits(all) { return Draft { text: all, marks: marks_in(entries) } }

    var remaining = List<Entry>(), has_moved_any = false
    for run in sequence.divide(run => @fits(list_of(sequence, run))) {
      inside = entries[run.from..run.to]
      if @move_range(inside, list_of(sequence, run), path) is some(link) {
        remaining.push(link)
        has_moved_any = true
      } else {
        remaining.extend(inside)
      }
    }

    // A move leaves fewer entries, or fewer that aren't ranges, so the loop ends.
    if not has_moved_any { fail :no_room_for_links(path) }
    entries = remaining
  }
}

// Gives these entries a piece and returns its link, unless that would save nothing, or put an item
// too deep to be read.
pub fn Cutter.move_range(edit self, entries: [Entry], body: Str, path: Str) -> Entry?
    fails Refusal {
  if entries is [only] and only.is_range() { return none }
  if entries.any(entry => entry.depth >= max_range_depth) { return none }
  count = entries.sum(entry => entry.count)
  from = entries[0].from
  moved = Draft { text: body, marks: marks_in(entries) }
  link = draft.range(Piece(body).id, count, from, moved)
  if not @is_smaller("[{link.text}]", body) { return none }

  _ = @store(moved, path)
  depth = entries.map(entry => entry.depth).max() else panic("a run has an entry")
  Entry { draft: link, count, depth: depth + 1, from }
}

fn marks_in(entries: [Entry]) -> List<Mark> { entries.flat_map(entry => entry.draft.marks) }

// Each entry in the sequence ends with a comma.
pub fn list_of(sequence: Sequence, run: Run) -> Text {
  "[{sequence.text_of(run).trim_suffix(",")}]"
}

// Cuts a string between its characters.
fn Cutter.cut_text(edit self, text: Str, path: Str) -> Draft fails Refusal {
  parts = runs.divide_text(text, part => @fits("[{json.quote(part)}]"))
  @pack(parts.map(part => Entry.of_text(part)), path, list => format.long_text(list))
}

fn Cutter.cut_object(edit self, fields: json.Fields, path: Str) -> Draft fails Refusal {
  var values = List<Draft>()
  for at, name in fields.names {
    values.push(@cut(fields.values[at], pointer.child(path, name)))
  }

  @join_members(fields.names, values, path)
}

// Makes an object from values that have been cut.
pub fn Cutter.join_members(edit self, names: [Text], take values: List<Draft>, path: Str) -> Draft
    fails Refusal {
  moved = @members_to_move(names, values) else return @cut_wide_object(names, values, path)
  for at in moved { values[at] = @move_out(values[at], path) }
  draft.object(names, values)
}

// Returns the positions of the members that have to be replaced by links, which are the largest.
// Returns none if moving every large member isn't enough.
fn Cutter.members_to_move(self, names: [Text], values: [Draft]) -> List<Int>? {
  var large = List<Int>(), remaining = List<Draft>()
  for at, value in values {
    if @is_large(value) {
      large.push(at)
      remaining.push(draft.link(Piece(value.text).id, value))
    } else {
      remaining.push(value)
    }
  }

  if not @fits(draft.object(names, remaining).text) { return none }

  // An object may have thousands of large members, but room for few. So it takes less measuring to
  // bring them back one by one than to move them out one by one.
  large.sort_by_int(at => @size(values[at].text))
  for count, at in large {
    remaining[at] = values[at]
    if not @fits(draft.object(names, remaining).text) { return copy large[count..] }
  }

  []
}

// Cuts an object as a list of its members, sorted by name. A large value gets the same piece as in
// any other object, so an edit that makes an object wide, or no longer wide, leaves it alone.
fn Cutter.cut_wide_object(edit self, names: [Text], values: [Draft], path: Str) -> Draft
    fails Refusal {
  sorted = List.filled_by(names.size, at => at).sorted_by(at => names[at][..])
  var entries = List<Entry>(), previous: Str = ""
  for at in sorted {
    entries.push(@member_entry(names[at], values[at], separator(previous, names[at]), path))
    previous = names[at]
  }

  order: Text? = if names.is_sorted() { none } else { @cut_order(names, sorted, path).text }
  @pack(entries, path, members => format.wide_object(members, order))
}

// `path` is the wide object's.
pub fn Cutter.member_entry(edit self, name: Str, value: Draft, take from: Text, path: Str) -> Entry
    fails Refusal {
  var pair = draft.pair(name, value)
  if @is_large(value) or not @fits("[{pair.text}]") {
    pair = draft.pair(name, @move_out(value, path))
  }

  if not @fits("[{pair.text}]") { fail :too_large(pointer.child(path, name)) }
  Entry { draft: pair, from }
}

// Returns a wide object's list of names, or a link to it, which leaves room for the members' links.
// `sorted` has the names' positions, in the order that they sort.
//
// A streak of names that follow each other in both orders is abridged if it outgrows a piece. So
// one name out of place in a sorted object doesn't cost a list of all the others.
fn Cutter.cut_order(edit self, names: [Text], sorted: [Int], path: Str) -> Draft fails Refusal {
  var is_followed = List.filled(names.size, false)
  for rank in 1..sorted.size {
    is_followed[sorted[rank - 1]] = sorted[rank] == sorted[rank - 1] + 1
  }

  var entries = List<Entry>(), from = 0
  for last in 0..names.size {
    if is_followed[last] { continue }
    streak = names[from..last + 1].map(name => json.quote(name))
    if streak.size > 1 and not @fits(format.list(streak.map(name => name[..]))) {
      entries.push(Entry.of_text(names[from]))
      entries.push(Entry { draft: Draft { text: format.next_names(streak.size - 1) } })
    } else {
      for text in take streak { entries.push(Entry { draft: Draft { text } }) }
    }

    from = last + 1
  }

  @pack_order(entries, path)
}

pub fn Cutter.pack_order(edit self, take entries: List<Entry>, path: Str) -> Draft fails Refusal {
  order = @pack(entries, path, list => list)
  if @is_large(order) { @move_out(order, path) } else { order }
}

// The shortest start of `name` that sorts after `previous`. It keeps long names out of links.
pub fn separator(previous: Str, name: Str) -> Text {
  // Reading a path picks a range by this, so a wrong one would have a member reported as absent.
  claim result <= name
  claim if previous < name { previous < result }

  var start = ""
  for letter in name.chars {
    invariant start + _rest == name and previous.starts_with(start)

    start.push_char(letter)
    if not previous.starts_with(start) { break }
  }

  proof sorts_between(previous.bytes, start.bytes, name.bytes)
  start
}

proof fn sorts_between(previous: [u8], start: [u8], name: [u8]) {
  require start.is_prefix_of(name), start == name or not start.is_prefix_of(previous)

  claim not name.less(start)
  claim if previous.less(name) { previous.less(start) }
}

// Whether a value deserves a piece to itself. It has to fill a quarter of one, and be larger than
// the link that would replace it.
fn Cutter.is_large(self, value: Draft) -> Bool {
  @fills_one_in(4, value.text)
    and @is_smaller(draft.link(Piece(value.text).id, value).text, value.text)
}

// Whether a body fills more than one of so many shares of a piece. If the measure is coarse, it
// takes copies to tell.
pub fn Cutter.fills_one_in(self, shares: Int, body: Str) -> Bool {
  require shares > 0

  @size(body) > @pile.rules.limit / shares
    and not (@is_coarse(shares) and @fits(format.list(List.filled(shares, body))))
}

// A measure may count a long key, or a whole block, for even the smallest body. A size then says
// little about one of so many shares of a piece.
fn Cutter.is_coarse(self, shares: Int) -> Bool {
  require shares > 0

  @size("0") > @pile.rules.limit / shares / 2
}

// Whether a body is smaller than it was, or has changed by less than a coarse measure can show.
pub fn Cutter.may_have_shrunk(self, before: Str, body: Str) -> Bool {
  body != before and (@is_smaller(body, before) or @is_coarse(2) and @size(body) == @size(before))
}

fn Cutter.is_smaller(self, a: Str, b: Str) -> Bool { @weight(a) < @weight(b) }

// A body's size by the caller's measure. Bytes break a tie, or a measure in whole blocks would
// never see what a link saves.
pub fn Cutter.weight(self, body: Str) -> i128 { i128(@size(body)) * json.max_size + body.size }

// Gives a value a piece to itself, and returns the link that replaces it.
fn Cutter.move_out(edit self, value: Draft, path: Str) -> Draft fails Refusal {
  draft.link(@store(value, path), value)
}

// Every piece that holds a part of the record in its own place is made here, so this sees each cut
// that scatters a group.
fn Cutter.store(edit self, body: Draft, path: Str) -> Id fails Refusal {
  var counts = Map<Size, Int>()
  for mark in body.marks {
    if mark is :in_place(group) { counts.increment(group) }
  }

  for group, count in counts {
    if count != @groups.all[group].paths.size { @scattered.add(group) }
  }

  id = @add_piece(body.text) else fail :too_large(path)
  for mark in body.marks {
    if mark is :stand_in(at) { @homes[at] = id }
  }

  id
}

pub fn Cutter.fits(self, body: Str) -> Bool { @pile.rules.fits(body) }

fn Cutter.size(self, body: Str) -> Int { @pile.rules.measure(body) }
