// Follows links to read a stored record.
//
// A piece that fails its check ends the read with that error. The prover doesn't look inside a
// recursive method, so each one repeats that claim.

import json { Tree }
import ./format { Label, Node, Range, SlotCounts, max_range_depth }
import ./piece { Id, ReadError }
import ./pointer
import ./shelf { Shelf }

pub type Reader {
  pub readonly shelf: Shelf,
  cursors: Map<Label, Cursor> = Map(),
  // For each group that's been entered, the cursor that its label had outside it.
  outer_cursors: List<(Label, Cursor?)> = [],
}

// A group's piece, and how many of its slots lie before the place that's being read.
data Cursor { group: Id, passed: Size = 0 }

// Keeps forged pieces from overflowing the stack. Each of a real record's levels takes at most
// three steps: its links, a wide object and a pair.
const max_steps = 999

pub fn Reader.new() -> Reader { Reader { shelf: Shelf() } }

// The pieces that have been read, in the order that they were fetched.
pub fn Reader.ids(self) -> List<Id> { @shelf.ids() }

// Returns the value at these steps from the root, or none if the record has nothing there.
pub fn Reader.read<E>(edit self, root: Id, steps: [Text], fetch: fn(Id) -> Text? fails E) -> Tree?
    fails E | ReadError {
  {
    var node = Node.link(root, [])
    for step in steps { node = try @child(node, step, fetch) }
    @expand(node, fetch)
  } catch TooDeep {
    fail ReadError.malformed
  }
}

// Returns what's in a piece, without following its links.
pub fn Reader.open<E>(edit self, id: Id, fetch: fn(Id) -> Text? fails E) -> Frozen<Node>
    fails E | ReadError {
  @shelf.open(id, fetch)
}

// Returns the value of a node that has no slots.
pub fn Reader.value_of<E>(edit self, node: Node, fetch: fn(Id) -> Text? fails E) -> Tree
    fails E | ReadError {
  @expand(node, fetch) catch TooDeep { fail ReadError.malformed }
}

fn Reader.open_item<E>(edit self, id: Id, item: Size, fetch: fn(Id) -> Text? fails E) -> Node {
  :list(items) = @shelf.open(id, fetch).value else fail ReadError.malformed
  items.get(item) else fail ReadError.malformed
}

// Returns the group's value that belongs in this slot, and moves on to its next slot.
fn Reader.open_slot<E>(edit self, label: Label, fetch: fn(Id) -> Text? fails E) -> Node {
  cursor = @cursors.get(label) else fail ReadError.malformed
  value = @open_item(cursor.group, cursor.passed, fetch)
  @pass(label, 1)
  value
}

// Follows links and enters groups, until it comes to something else.
fn Reader.follow<E>(
  edit self,
  take node: Frozen<Node>,
  fetch: fn(Id) -> Text? fails E,
) -> Frozen<Node> {
  max_depth max_steps

  claim every piece.verify(_, _) failed error { fails ReadError(error) } except [fetch]

  match node.value {
    :link(id, slots) => {
      target = @shelf.open(id, fetch)
      @check_slots(target.value, slots)
      @follow(target, fetch)
    }
    :with_groups(groups, inner) => {
      for (label, group) in groups {
        @outer_cursors.push((label, @cursors.get(label)))
        @cursors[label] = Cursor { group }
      }

      @follow(inner, fetch)
    }
    :stamped(_, inner) => @follow(inner, fetch)
    else => node
  }
}

// Leaves all but the outermost `count` of the groups that have been entered.
fn Reader.leave_groups(edit self, count: Size) {
  for (label, outer) in reverse @outer_cursors.split_off(count) {
    if outer is some(cursor) { @cursors[label] = cursor } else { _ = @cursors.swap_remove(label) }
  }
}

// Returns a range's entries, which have to stand for as many items as its link says.
pub fn Reader.open_range<E>(edit self, range: Range, fetch: fn(Id) -> Text? fails E) -> List<Node> {
  target = @shelf.open(range.id, fetch)
  :list(entries) = target.value else fail ReadError.malformed
  if entries.sum(entry => i128(item_count(entry))) != range.count { fail ReadError.malformed }
  @check_slots(target.value, range.slots)
  entries
}

pub fn item_count(entry: Node) -> Size {
  if entry is :range(range) { range.count } else { 1 }
}

// Reading a path relies on the counts of the links that it passes, and a wrong one would give it
// another value of the group. Checking them here means that a split which reads back has none.
fn Reader.check_slots(self, behind: Node, slots: SlotCounts) fails ReadError {
  if @cursors.is_empty() { return }
  if slots_in(behind) != Map.of_pairs(slots) { fail :malformed }
}

// Passes over a node that lies before the one that a path leads to.
fn Reader.skip(edit self, node: Node) fails ReadError {
  if @cursors.is_empty() { return }
  for label, count in slots_in(node) { @pass(label, count) }
}

fn Reader.pass(edit self, label: Label, count: Size) fails ReadError {
  edit cursor = @cursors.get(label) else fail :malformed
  cursor.passed = Size.of(cursor.passed + count) else fail :malformed
}

// Counts the slots in a node or behind its links, for groups that are named further out.
fn slots_in(node: Node) -> Map<Label, Size> fails ReadError {
  var counts = Map<Label, Size>()
  count_slots(node, edit counts)
  counts
}

fn count_slots(node: Node, edit counts: Map<Label, Size>) fails ReadError {
  match node {
    :scalar(_) | :item_link(_, _) | :long_text(_) => {}
    :slot(label) => add_counts([(label, 1)], edit counts)
    :link(_, slots) => add_counts(slots, edit counts)
    :range(range) => add_counts(range.slots, edit counts)
    :list(entries) | :wide_object(entries, _) => for entry in entries {
      count_slots(entry, edit counts)
    }
    :object(members) => for (_, value) in members { count_slots(value, edit counts) }
    :stamped(_, inner) => count_slots(inner.value, edit counts)
    :with_groups(groups, inner) => {
      var inside = slots_in(inner.value)
      for (label, _) in groups { _ = inside.swap_remove(label) }
      add_counts(inside.map((label, count) => (label, count)), edit counts)
    }
  }
}

fn add_counts(more: [(Label, Size)], edit counts: Map<Label, Size>) fails ReadError {
  for (label, count) in more {
    counts[label] = Size.of((counts.get(label) else 0) + count) else fail :malformed
  }
}

// Takes one step, and opens only the pieces that lie on the way.
fn Reader.child<E>(edit self, node: Node, step: Str, fetch: fn(Id) -> Text? fails E) -> Node? {
  max_depth max_steps

  claim every piece.verify(_, _) failed error { fails ReadError(error) } except [fetch]

  match node {
    :scalar(_) | :long_text(_) => none
    :link(_, _) | :with_groups(_, _) | :stamped(_, _) =>
      @child(@follow(Frozen.of(copy node), fetch).value, step, fetch)
    :slot(label) => @child(@open_slot(label, fetch), step, fetch)
    :item_link(id, item) => @child(@open_item(id, item, fetch), step, fetch)
    :list(entries) => @item(entries, try pointer.index(step), fetch)
    :object(members) => {
      at = try members.find_where(((name, _)) => name == step)
      for (_, earlier) in members[..at] { @skip(earlier) }
      members[at].1
    }
    :wide_object(members, _) => @member(members, step, fetch)
    :range(_) => fail ReadError.malformed
  }
}

fn Reader.item<E>(
  edit self,
  entries: [Node],
  index: Size,
  fetch: fn(Id) -> Text? fails E,
) -> Node? {
  max_depth max_range_depth + 1

  claim every piece.verify(_, _) failed error { fails ReadError(error) } except [fetch]

  var rest = index
  for entry in entries {
    if rest < item_count(entry) {
      :range(range) = entry else return entry
      return @item(@open_range(range, fetch), rest, fetch)
    }

    rest -= item_count(entry)
    @skip(entry)
  }

  none
}

// The members are sorted, so only the last entry that starts at or before the name can hold it.
fn Reader.member<E>(
  edit self,
  entries: [Node],
  name: Str,
  fetch: fn(Id) -> Text? fails E,
) -> Node? {
  max_depth max_range_depth + 1

  claim every piece.verify(_, _) failed error { fails ReadError(error) } except [fetch]

  for at, entry in reverse entries {
    match entry {
      :list([:scalar(:text(other)), value]) => if other <= name {
        for earlier in entries[..at] { @skip(earlier) }
        return if other == name { value } else { none }
      }
      :range(range) => if (range.from else fail ReadError.malformed) <= name {
        for earlier in entries[..at] { @skip(earlier) }
        return @member(@open_range(range, fetch), name, fetch)
      }
      else => fail ReadError.malformed
    }
  }

  none
}

// Returns the value that a node stands for, with all of its links followed.
fn Reader.expand<E>(edit self, node: Node, fetch: fn(Id) -> Text? fails E) -> Tree {
  max_depth max_steps

  claim every piece.verify(_, _) failed error { fails ReadError(error) } except [fetch]

  match node {
    :scalar(value) => value
    :link(_, _) | :with_groups(_, _) | :stamped(_, _) => {
      entered = @outer_cursors.size
      value = @expand(@follow(Frozen.of(copy node), fetch).value, fetch)
      @leave_groups(entered)
      value
    }
    :slot(label) => @expand(@open_slot(label, fetch), fetch)
    :item_link(id, item) => @expand(@open_item(id, item, fetch), fetch)
    :list(entries) => :list(@expand_items(entries, fetch))
    :wide_object(members, order) => {
      pairs = @expand_items(members, fetch)
      join_members(pairs, if order is some(names) { @expand(names, fetch) } else { none })
    }
    :long_text(parts) => :text(texts_of(:list(@expand_items(parts, fetch))).join(""))
    :range(_) => fail ReadError.malformed
    :object(members) =>
      json.from_members(members.map(((name, value)) => (name[..], @expand(value, fetch))))
  }
}

// A range is flattened before its items are expanded, so that levels of ranges don't add to the
// depth of what's inside them.
fn Reader.expand_items<E>(
  edit self,
  entries: [Node],
  fetch: fn(Id) -> Text? fails E,
) -> List<Tree> {
  claim every piece.verify(_, _) failed error { fails ReadError(error) } except [fetch]

  var items = List<Tree>()
  for entry in entries {
    if entry is :range(range) {
      for item in @flatten(range, fetch) { items.push(@expand(item, fetch)) }
    } else {
      items.push(@expand(entry, fetch))
    }
  }

  items
}

fn Reader.flatten<E>(edit self, range: Range, fetch: fn(Id) -> Text? fails E) -> List<Node> {
  max_depth max_range_depth + 1

  claim every piece.verify(_, _) failed error { fails ReadError(error) } except [fetch]

  var items = List<Node>()
  for entry in take @open_range(range, fetch) {
    if entry is :range(inner) { items.append(@flatten(inner, fetch)) } else { items.push(entry) }
  }

  items
}

// Makes an object from a wide object's pairs, in the record's own order.
fn join_members(take pairs: List<Tree>, order: Tree?) -> Tree fails ReadError {
  var values = Map<Text, Tree>()
  for edit pair in pairs {
    :list(parts) = edit pair else fail :malformed
    value = parts.pop() else fail :malformed
    [:text(name)] = parts else fail :malformed
    if values.has(name) { fail :malformed }
    values[name] = value
  }

  names = if order is some(listed) { names_of(listed, values.keys()) } else { values.keys() }
  if names.size != values.size { fail :malformed }
  var members = List<(Str, Tree)>()
  for name in names {
    members.push((name, values.swap_remove(name) else fail :malformed))
  }

  json.from_members(members)
}

// Spells out a wide object's list of names.
pub fn names_of(order: Tree, sorted: [Text]) -> List<Text> fails ReadError {
  :list(entries) = order else fail :malformed
  var names = List<Text>()
  for entry in entries {
    if entry is :text(name) {
      names.push(name)
      continue
    }

    count = entry.get("next")?.as_int() else fail :malformed
    last = names.last() else fail :malformed
    from = sorted.partition_point(name => name <= last)
    if not (0 < count <= sorted.size - max(from, names.size)) { fail :malformed }
    names.extend(sorted[from..from + count])
  }

  names
}

fn texts_of(list: Tree) -> List<Text> fails ReadError {
  :list(items) = list else fail :malformed
  items.map(item => Text(item.as_text() else fail ReadError.malformed))
}
