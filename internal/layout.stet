// Checks that a split kept inseparable values together. It looks only at the pieces and the hints,
// and shares nothing with groups.stet or the cutter, so that a slip there can't hide from it.

import json { Tree }
import ./format { Label, Node }
import ./piece { Id }
import ./pointer { InvalidPath }
import ./shelf { Shelf }

// Where a stored value lies.
type Layout =
  | whole(piece: Str)
  // The rest aren't all in any one piece.
  | items(List<Layout>)
  | members(Map<Str, Layout>)
  | scattered

// A value of the record, and where it lies.
data Part { value: read Tree, layout: read Layout }

// Whether the values that each hint ties together are whole, and in one piece. The shelf has to
// have the pieces from which `root` was read back as this record.
pub fn keeps_together(record: Tree, hints: [List<Text>], root: Id, shelf: Shelf) -> Bool
    fails InvalidPath {
  if hints.is_empty() { return true }
  layout = layout_of(Stored.top_of(root, shelf), Map(), shelf)
  hints.all(hint => keeps(Part { value: record, layout }, hint.map(path => pointer.parse(path)), 0))
}

// The patterns' first `depth` steps are the same, and have led to this part.
// allow(may-not-terminate): each call goes one level further into the record.
fn keeps(part: Part, patterns: [List<Text>], depth: Size) -> Bool {
  if part.layout is :whole(_) { return true }
  [first, ..] = patterns else return true
  if first.get(depth) is some(step) and patterns.all(steps => steps.get(depth) == step) {
    return part.matches(step).all(inner => keeps(inner, patterns, depth + 1))
  }

  tied = patterns.flat_map(steps => part.all_at(steps[depth..]))
  tied.all(one => one.layout is :whole(_) and one.layout == tied[0].layout)
}

fn Part.all_at(self, steps: [Text]) -> List<Part> {
  from self

  var found: List<Part> = [self]
  for step in steps { found = found.flat_map(part => part.matches(step)) }
  found
}

// The items or members that one step of a hint matches.
fn Part.matches(self, step: Str) -> List<Part> {
  from self

  match @value {
    :list(items) if step == "*" => List.filled_by(items.size, at => @item(items, at))
    :list(items) => if pointer.index(step) is some(at) and at < items.size {
      [@item(items, at)]
    } else {
      []
    }
    :object(fields) if step == "*" => fields.names.filter_map(name => @member(name))
    else => if @member(step) is some(member) { [member] } else { [] }
  }
}

fn Part.item(self, items: [Tree], at: Size) -> Part {
  Part { value: items[at], layout: if @layout is :items(inner) { inner[at] } else { @layout } }
}

fn Part.member(self, name: Str) -> Part? {
  from self

  value = try @value.get(name)
  Part { value, layout: if @layout is :members(inner) { inner[name] } else { @layout } }
}

// A node, and the piece that it's written in.
data Stored { node: read Node, piece: Str }

fn Stored.top_of(id: Id, shelf: Shelf) -> Stored {
  Stored { node: shelf.get(id) else panic("the whole record has been read"), piece: id }
}

// `groups` has where the values that fill each label's slots lie.
// allow(may-not-terminate): a reader has followed the same links to their end.
fn layout_of(stored: Stored, groups: Map<Label, Layout>, shelf: Shelf) -> Layout {
  piece = stored.piece
  if is_plain(stored.node) { return :whole(piece) }
  match stored.node {
    :link(id, _) => layout_of(Stored.top_of(id, shelf), groups, shelf)
    :item_link(id, _) => layout_of_group(id, shelf)
    :slot(label) => groups[label]
    :with_groups(named, inner) => {
      var within = copy groups
      for (label, id) in named { within[label] = layout_of_group(id, shelf) }
      layout_of(Stored { node: inner.value, piece }, within, shelf)
    }
    :stamped(_, inner) => layout_of(Stored { node: inner.value, piece }, groups, shelf)
    :list(entries) =>
      :items(flatten(entries, piece, shelf).map(item => layout_of(item, groups, shelf)))
    :object(members) => {
      var layouts = Map<Str, Layout>()
      for (name, node) in members {
        layouts[name] = layout_of(Stored { node, piece }, groups, shelf)
      }

      :members(layouts)
    }
    :wide_object(entries, _) => {
      var layouts = Map<Str, Layout>()
      for pair in flatten(entries, piece, shelf) {
        :list([:scalar(:text(name)), node]) = pair.node else panic("a member is a pair")
        layouts[name] = layout_of(Stored { node, piece: pair.piece }, groups, shelf)
      }

      :members(layouts)
    }
    :scalar(_) | :long_text(_) | :range(_) => :scattered
  }
}

fn layout_of_group(id: Id, shelf: Shelf) -> Layout {
  if is_plain(Stored.top_of(id, shelf).node) { :whole(id) } else { :scattered }
}

// Replaces each range with its items.
// allow(may-not-terminate): a reader has followed the same ranges to their end.
fn flatten(entries: [Node], piece: Str, shelf: Shelf) -> List<Stored> {
  var items = List<Stored>()
  for node in entries {
    if node is :range(range) {
      :list(inner) = Stored.top_of(range.id, shelf).node else panic("a range is a list")
      items.append(flatten(inner, range.id, shelf))
    } else {
      items.push(Stored { node, piece })
    }
  }

  items
}

// Whether a node is just the JSON of its value.
fn is_plain(node: Node) -> Bool {
  match node {
    :scalar(_) => true
    :list(items) => items.all(item => is_plain(item))
    :object(members) => members.all(((_, value)) => is_plain(value))
    else => false
  }
}
