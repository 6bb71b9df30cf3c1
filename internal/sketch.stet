// A stored version, as far as it has been opened. A piece is fetched when a path first leads into
// it, and until then it's only a link. What has been opened can be changed in place.

part sketch_changes, sketch_lookups

import json { Tree }
import ./format { Label, Node, Range, SlotCounts }
import ./piece { Id, ReadError }
import ./pointer
import ./reader { Reader }
import ./rules

// A position in `Sketch.parts`. It stays with its value, whatever moves around that. A later member
// of an object has a higher one.
pub type Ref = Size

pub type Part =
  // A value with no links in it. It's taken apart when a path leads into it.
  | plain(Tree)
  | object(Map<Text, Ref>)
  | list(top: StretchRef)
  | wide_object(Box<Wide>)
  // These three haven't been fetched.
  | long_text(Node)
  | link(Id, List<Span>)
  | group_item(Id, Size)
  // An edit is under way here.
  | vacant

// `order` lists the names as they were before any were added or removed. A name that was removed
// and then added again is in both sets.
pub data Wide {
  top: StretchRef,
  order: Node?,
  added: Map<Text, Ref> = Map(),
  removed: Set<Text> = Set(),
  // Whether `order` has been brought up to date, and so has to be cut again.
  has_new_order: Bool = false,
}

// A position in `Sketch.stretches`.
pub type StretchRef = Size

// Some neighboring items of a list, or members of a wide object. For members, `from` is at most the
// first name, and more than every name before it.
pub data Stretch { count: Size, from: Text?, contents: Contents }

pub type Contents =
  | items(List<Item>)
  | closed(Id, List<Span>)
  // A whole list or a range, with the body that it was fetched from, if any. It has at least one
  // stretch.
  | opened(inner: List<StretchRef>, stored: Text?)

// In a list, the name is empty.
pub data Item { name: Text, value: Ref }

// A stored group that has slots.
pub data SlotGroup {
  piece: Id,
  label: Label,
  // The value that it's named around.
  base: Ref,
  count: Size = 0,
  // Its values as they're written, once they've been fetched.
  values: List<Text>? = none,
  // Whether all of its values have been released.
  is_dissolved: Bool = false,
}

// What was stored in place of this item of a group's piece: a slot of one of `Sketch.groups`, or
// else a link. `home` is the piece that it was stored in.
pub data StandIn { piece: Id, position: Size, group: Size?, home: Id }

// Says that the slots behind a link stand for these values of one of `Sketch.groups`. Unlike a
// count, it stays true when slots come and go in front of it.
pub data Span { group: Size, from: Size, count: Size }

// What has to be fetched to see further.
pub type Hidden = value(Ref) | stretch(StretchRef)
pub type Lookup = found(Ref) | absent | hidden(Hidden)

pub type Sketch {
  pub readonly reader: Reader,
  pub readonly parts: List<Part>,
  // What the root says of the record's hints, once it has been fetched.
  pub stamp: Text? = none,
  pub readonly stretches: List<Stretch> = [],
  pub readonly groups: List<SlotGroup> = [],
  groups_by_base: Map<Ref, List<Size>> = Map(),
  // A value keeps its stand-in until it's released, even once it has been fetched.
  pub readonly stand_ins: Map<Ref, StandIn> = Map(),
  // The objects whose order is out of date, since names have come or gone.
  pub readonly renamed: Set<Ref> = Set(),
  // For each value that has moved, how many steps led to it in the stored version.
  stored_depths: Map<Ref, Int> = Map(),
}

pub const root: Ref = 0

// Keeps a search or an insertion short, however many items have been added in one place.
const most_items = 1024

pub fn Sketch.new(id: Id) -> Sketch { Sketch { reader: Reader(), parts: [:link(id, [])] } }

// The piece that's being opened, and the values that are left for each label's slots.
data Source { piece: Id, left: Map<Label, Span> }

fn Sketch.source(self, piece: Id, spans: [Span]) -> Source {
  Source { piece, left: Map.of(spans, span => (@groups[span.group].label, span)) }
}

fn Source.next(edit self, label: Label, count: Size) -> Span fails ReadError {
  edit left = @left.get(label) else fail :malformed
  if count > left.count { fail :malformed }
  span = Span { ..left, count }
  left = Span { ..left, from: left.from + count, count: left.count - count }
  span
}

fn Source.spans(edit self, slots: SlotCounts) -> List<Span> fails ReadError {
  slots.map(((label, count)) => @next(label, count))
}

// A piece has to have all the slots that its link counted.
fn Source.finish(self) fails ReadError {
  if @left.any((_, span) => span.count > 0) { fail :malformed }
}

// Fetches what's hidden, unless that has been done.
pub fn Sketch.open<E>(edit self, hidden: Hidden, fetch: fn(Id) -> Text? fails E)
    fails E | ReadError {
  match hidden {
    :value(at) => match @parts[at] {
      :link(id, spans) => {
        var source = @source(id, spans)
        @load(at, @reader.open(id, fetch).value, edit source)
        source.finish()
      }
      :group_item(id, item) => @parts[at] = :plain(@reader.value_of(:item_link(id, item), fetch))
      else => {}
    }
    :stretch(at) => {
      Stretch { count, from, contents } = copy @stretches[at]
      :closed(id, spans) = contents else return
      var source = @source(id, spans)
      entries = @reader.open_range(Range { id, count, from, slots: [] }, fetch)
      @stretches[at].contents =
        :opened(@load_entries(entries, from, edit source), format.encode(:list(entries)))
      source.finish()
    }
  }
}

// allow(may-not-terminate): each call goes further into the node.
fn Sketch.load(edit self, at: Ref, node: Node, edit source: Source) fails ReadError {
  if plain_value(node) is some(value) {
    @parts[at] = :plain(value)
    return
  }

  match node {
    :object(members) => {
      var refs = Map<Text, Ref>()
      for (name, value) in members { refs[name] = @load_new(value, edit source) }
      @parts[at] = :object(refs)
    }
    :list(entries) => @parts[at] = :list(@add_top(@load_entries(entries, none, edit source)))
    :wide_object(members, order) => {
      top = @add_top(@load_entries(members, "", edit source))
      @parts[at] = :wide_object(Box.of(Wide { top, order }))
    }
    :long_text(_) => @parts[at] = :long_text(node)
    :link(id, slots) => @parts[at] = :link(id, source.spans(slots))
    :item_link(piece, position) => {
      @parts[at] = :group_item(piece, position)
      @stand_ins[at] = StandIn { piece, position, group: none, home: source.piece }
    }
    :slot(label) => {
      span = source.next(label, 1)
      piece = @groups[span.group].piece
      @parts[at] = :group_item(piece, span.from)
      @stand_ins[at] = StandIn { piece, position: span.from, group: span.group, home: source.piece }
    }
    :with_groups(groups, inner) => {
      outer = groups.filter_map(((label, _)) => source.left.get(label))
      for (label, piece) in groups {
        source.left[label] = Span { group: @groups.size, from: 0, count: json.max_size }
        @groups_by_base.get_or_insert(at, []).push(@groups.size)
        @groups.push(SlotGroup { piece, label, base: at })
      }

      @load(at, inner.value, edit source)
      for (label, _) in groups {
        left = source.left.swap_remove(label) else panic("it was put there above")
        @groups[left.group].count = left.from
      }

      for span in outer { source.left[@groups[span.group].label] = span }
    }
    :stamped(stamp, inner) if at == root => {
      @stamp = stamp
      @load(at, inner.value, edit source)
    }
    :scalar(_) | :range(_) | :stamped(_, _) => fail :malformed
  }
}

fn Sketch.load_new(edit self, node: Node, edit source: Source) -> Ref fails ReadError {
  at = @add(:plain(:null))
  @load(at, node, edit source)
  at
}

// `from` is none for a list. Every name at or after it belongs in one of the stretches, so they
// start with items, even if there are none.
fn Sketch.load_entries(
  edit self,
  entries: [Node],
  from: Text?,
  edit source: Source,
) -> List<StretchRef> fails ReadError {
  var inner = List<StretchRef>()
  if entries.first() is none or entries[0] is :range(range) and range.from != from {
    inner = @add_items([], from)
  }

  for run in entries.chunks_by(entry => entry is :range(_)) {
    var items = List<Item>()
    for entry in run {
      match entry {
        :range(range) if (range.from is none) == (from is none) => {
          contents = Contents.closed(range.id, source.spans(range.slots))
          inner.push(@add_stretch(Stretch { count: range.count, from: range.from, contents }))
        }
        _ if from is none => items.push(Item { name: "", value: @load_new(entry, edit source) })
        :list([:scalar(:text(name)), value]) =>
          items.push(Item { name, value: @load_new(value, edit source) })
        else => fail :malformed
      }
    }

    [first, ..] = items else continue
    inner.append(
      @add_items(items, if from is none or inner.is_empty() { from } else { first.name })
    )
  }

  inner
}

// Returns none if the node has a marker in it.
fn plain_value(node: Node) -> Tree? {
  match node {
    :scalar(value) => value
    :list(entries) => {
      var items = List<Tree>()
      for entry in entries { items.push(try plain_value(entry)) }
      Tree.list(items)
    }
    :object(members) => {
      var values = List<(Str, Tree)>()
      for (name, value) in members { values.push((name, try plain_value(value))) }
      json.from_members(values)
    }
    else => none
  }
}

fn Sketch.add(edit self, take part: Part) -> Ref {
  @parts.push(part)
  @parts.size - 1
}

fn Sketch.add_stretch(edit self, take stretch: Stretch) -> StretchRef {
  @stretches.push(stretch)
  @stretches.size - 1
}

// Returns at least one stretch.
fn Sketch.add_items(edit self, items: [Item], from: Text?) -> List<StretchRef> {
  List.filled_by(max(items.size.ceil_div(most_items), 1), number => {
    chunk = items[number * most_items..].first_items(most_items)
    @add_stretch(Stretch {
      count: chunk.size,
      from: if from is none or number == 0 { from } else { chunk[0].name },
      contents: :items(chunk),
    })
  })
}

fn Sketch.add_top(edit self, take inner: List<StretchRef>) -> StretchRef fails ReadError {
  count = Size.of(inner.sum(at => i128(@stretches[at].count))) else fail :malformed
  @add_stretch(Stretch { count, from: none, contents: :opened(inner, none) })
}

// Gives each item or member of a plain value a part of its own.
pub fn Sketch.take_apart(edit self, at: Ref) {
  if @parts[at] is not :plain(:list(_) | :object(_)) { return }
  match take replace(edit @parts[at], :plain(:null)) {
    :plain(:list(values)) => {
      var items = List<Item>()
      for value in take values { items.push(Item { name: "", value: @add(:plain(value)) }) }
      contents = Contents.opened(@add_items(items, none), none)
      @parts[at] = :list(@add_stretch(Stretch { count: items.size, from: none, contents }))
    }
    :plain(:object(fields)) => {
      var refs = Map<Text, Ref>(), emptied = fields
      emptied.edit_each((name, value) => refs[name] = @add(:plain(replace(edit value, :null))))
      @parts[at] = :object(refs)
    }
    else => panic("it's a list or an object")
  }
}
