// Follows links to read a stored record. Every body that a store returns goes through `open`.

import json { Tree }
import ./format { Node, Range }
import ./piece { Id, ReadError }
import ./pointer

// Remembers the pieces that it has opened, so that each is fetched once.
pub type Reader { opened: Map<Id, Frozen<Node>> }

// Keeps forged pieces from overflowing the stack. Each of a real record's levels takes at most
// three steps: a link, a wide object and a pair.
const max_steps = 999

pub fn Reader.new() -> Reader { Reader { opened: Map() } }

// The pieces that have been read, in the order that they were fetched.
pub fn Reader.ids(self) -> List<Id> { @opened.keys() }

// Returns the value at these steps from the root, or none if the record has nothing there.
pub fn Reader.read<E>(edit self, root: Id, steps: [Text], fetch: fn(Id) -> Text? fails E) -> Tree?
    fails E | ReadError {
  {
    var node = Node.link(root)
    for step in steps { node = try @child(node, step, fetch) }
    @expand(node, fetch)
  } catch TooDeep {
    fail ReadError.malformed
  }
}

fn Reader.open<E>(edit self, id: Id, fetch: fn(Id) -> Text? fails E) -> Frozen<Node> {
  if @opened.get(id) is some(node) { return node }
  node = Frozen.of(format.decode(piece.verify(id, fetch(id))))
  @opened[id] = node
  node
}

fn Reader.open_item<E>(edit self, id: Id, item: Size, fetch: fn(Id) -> Text? fails E) -> Node {
  :list(items) = @open(id, fetch).value else fail ReadError.malformed
  items.get(item) else fail ReadError.malformed
}

// Returns a range's entries, which have to stand for as many items as its link says.
fn Reader.open_range<E>(edit self, range: Range, fetch: fn(Id) -> Text? fails E) -> List<Node> {
  :list(entries) = @open(range.id, fetch).value else fail ReadError.malformed
  if entries.sum(entry => i128(item_count(entry))) != range.count { fail ReadError.malformed }
  entries
}

fn item_count(entry: Node) -> Size {
  if entry is :range(range) { range.count } else { 1 }
}

// Takes one step, and opens only the pieces that lie on the way.
fn Reader.child<E>(edit self, node: Node, step: Str, fetch: fn(Id) -> Text? fails E) -> Node? {
  max_depth max_steps

  match node {
    :scalar(_) | :long_text(_) => none
    :link(id) => @child(@open(id, fetch).value, step, fetch)
    :item_link(id, item) => @child(@open_item(id, item, fetch), step, fetch)
    :list(entries) => @item(entries, try pointer.index(step), fetch)
    :object(members) => (try members.first_where(((name, _)) => name == step)).1
    :wide_object(members, _) => @member(members, step, fetch)
    :range(_) => fail ReadError.malformed
  }
}

fn Reader.item<E>(
  edit self,
  entries: [Node],
  index: Size,
  fetch: fn(Id) -> Text? fails E,
) -> Node? {
  max_depth max_steps

  var rest = index
  for entry in entries {
    if rest < item_count(entry) {
      :range(range) = entry else return entry
      return @item(@open_range(range, fetch), rest, fetch)
    }

    rest -= item_count(entry)
  }

  none
}

// The members are sorted, so only the last entry that starts at or before the name can hold it.
fn Reader.member<E>(
  edit self,
  entries: [Node],
  name: Str,
  fetch: fn(Id) -> Text? fails E,
) -> Node? {
  max_depth max_steps

  for _, entry in reverse entries {
    match entry {
      :list([:scalar(:text(other)), value]) => if other <= name {
        return if other == name { value } else { none }
      }
      :range(range) => if (range.from else fail ReadError.malformed) <= name {
        return @member(@open_range(range, fetch), name, fetch)
      }
      else => fail ReadError.malformed
    }
  }

  none
}

// Returns the value that a node stands for, with all of its links followed.
fn Reader.expand<E>(edit self, node: Node, fetch: fn(Id) -> Text? fails E) -> Tree {
  max_depth max_steps

  match node {
    :scalar(value) => value
    :link(id) => @expand(@open(id, fetch).value, fetch)
    :item_link(id, item) => @expand(@open_item(id, item, fetch), fetch)
    :list(entries) => :list(@expand_items(entries, fetch))
    :wide_object(members, order) => {
      pairs = @expand_items(members, fetch)
      join_members(pairs, if order is some(names) { @expand(names, fetch) } else { none })
    }
    :long_text(parts) => :text(texts_of(:list(@expand_items(parts, fetch))).join(""))
    :range(_) => fail ReadError.malformed
    :object(members) =>
      json.from_members(members.map(((name, value)) => (name[..], @expand(value, fetch))))
  }
}

// A range is flattened before its items are expanded, so that levels of ranges don't add to the
// depth of what's inside them.
fn Reader.expand_items<E>(
  edit self,
  entries: [Node],
  fetch: fn(Id) -> Text? fails E,
) -> List<Tree> {
  var items = List<Tree>()
  for entry in entries {
    if entry is :range(range) {
      for item in @flatten(range, fetch) { items.push(@expand(item, fetch)) }
    } else {
      items.push(@expand(entry, fetch))
    }
  }

  items
}

fn Reader.flatten<E>(edit self, range: Range, fetch: fn(Id) -> Text? fails E) -> List<Node> {
  max_depth max_steps

  var items = List<Node>()
  for entry in take @open_range(range, fetch) {
    if entry is :range(inner) { items.append(@flatten(inner, fetch)) } else { items.push(entry) }
  }

  items
}

// Makes an object from a wide object's pairs, in the record's own order.
fn join_members(take pairs: List<Tree>, order: Tree?) -> Tree fails ReadError {
  var values = Map<Text, Tree>()
  for edit pair in pairs {
    :list(parts) = edit pair else fail :malformed
    value = parts.pop() else fail :malformed
    [:text(name)] = parts else fail :malformed
    if values.has(name) { fail :malformed }
    values[name] = value
  }

  names = if order is some(listed) { texts_of(listed) } else { values.keys() }
  if names.size != values.size { fail :malformed }
  var members = List<(Str, Tree)>()
  for name in names {
    members.push((name, values.swap_remove(name) else fail :malformed))
  }

  json.from_members(members)
}

fn texts_of(list: Tree) -> List<Text> fails ReadError {
  :list(items) = list else fail :malformed
  items.map(item => Text(item.as_text() else fail ReadError.malformed))
}
