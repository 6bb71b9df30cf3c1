// A stored version, as far as it has been opened. A piece is fetched when a path first leads into
// it, and until then it's only a link. What has been opened can be changed in place.

import json { Tree }
import ./format { Label, Node, Range, SlotCounts }
import ./piece { Id, ReadError }
import ./pointer
import ./reader { Reader }
import ./rules

// A position in `Sketch.parts`. It stays with its value, whatever moves around that. A later member
// of an object has a higher one.
pub type Ref = Size

pub type Part =
  // A value with no links in it. It's taken apart when a path leads into it.
  | plain(Tree)
  | object(Map<Text, Ref>)
  | list(top: StretchRef)
  | wide_object(Box<Wide>)
  // These three haven't been fetched.
  | long_text(Node)
  | link(Id, List<Span>)
  | group_item(Id, Size)
  // An edit is under way here.
  | vacant

// `order` lists the names as they were before any were added or removed. A name that was removed
// and then added again is in both sets.
pub data Wide {
  top: StretchRef,
  order: Node?,
  added: Map<Text, Ref> = Map(),
  removed: Set<Text> = Set(),
  // Whether `order` has been brought up to date, and so has to be cut again.
  has_new_order: Bool = false,
}

// A position in `Sketch.stretches`.
pub type StretchRef = Size

// Some neighboring items of a list, or members of a wide object. For members, `from` is at most the
// first name, and more than every name before it.
pub data Stretch { count: Size, from: Text?, contents: Contents }

pub type Contents =
  | items(List<Item>)
  | closed(Id, List<Span>)
  // A whole list, or a range that has been fetched from a body of this size. It has at least one
  // stretch.
  | opened(inner: List<StretchRef>, stored_size: Size)

// In a list, the name is empty.
pub data Item { name: Text, value: Ref }

// A stored group that has slots.
pub data SlotGroup {
  piece: Id,
  label: Label,
  // The value that it's named around.
  base: Ref,
  count: Size = 0,
  // Its values as they're written, once they've been fetched.
  values: List<Text>? = none,
  // Whether all of its values have been released.
  is_dissolved: Bool = false,
}

// What was stored in place of this item of a group's piece: a slot of one of `Sketch.groups`, or
// else a link. `home` is the piece that it was stored in.
pub data StandIn { piece: Id, position: Size, group: Size?, home: Id }

// Says that the slots behind a link stand for these values of one of `Sketch.groups`. Unlike a
// count, it stays true when slots come and go in front of it.
pub data Span { group: Size, from: Size, count: Size }

// What has to be fetched to see further.
pub type Hidden = value(Ref) | stretch(StretchRef)
pub type Lookup = found(Ref) | absent | hidden(Hidden)

pub type Sketch {
  pub readonly reader: Reader,
  pub readonly parts: List<Part>,
  pub readonly stretches: List<Stretch> = [],
  pub readonly groups: List<SlotGroup> = [],
  groups_by_base: Map<Ref, List<Size>> = Map(),
  // A value keeps its stand-in until it's released, even once it has been fetched.
  pub readonly stand_ins: Map<Ref, StandIn> = Map(),
  // The objects whose order is out of date, since names have come or gone.
  pub readonly renamed: Set<Ref> = Set(),
}

pub const root: Ref = 0

// Keeps a search or an insertion short, however many items have been added in one place.
const most_items = 1024

pub fn Sketch.new(id: Id) -> Sketch { Sketch { reader: Reader(), parts: [:link(id, [])] } }

// The piece that's being opened, and the values that are left for each label's slots.
data Source { piece: Id, left: Map<Label, Span> }

fn Sketch.source(self, piece: Id, spans: [Span]) -> Source {
  Source { piece, left: Map.of(spans, span => (@groups[span.group].label, span)) }
}

fn Source.next(edit self, label: Label, count: Size) -> Span fails ReadError {
  edit left = @left.get(label) else fail :malformed
  if count > left.count { fail :malformed }
  span = Span { ..left, count }
  left = Span { ..left, from: left.from + count, count: left.count - count }
  span
}

fn Source.spans(edit self, slots: SlotCounts) -> List<Span> fails ReadError {
  slots.map(((label, count)) => @next(label, count))
}

// A piece has to have all the slots that its link counted.
fn Source.finish(self) fails ReadError {
  if @left.any((_, span) => span.count > 0) { fail :malformed }
}

// Fetches what's hidden, unless that has been done.
pub fn Sketch.open<E>(edit self, hidden: Hidden, fetch: fn(Id) -> Text? fails E)
    fails E | ReadError {
  match hidden {
    :value(at) => match copy @parts[at] {
      :link(id, spans) => {
        var source = @source(id, spans)
        @load(at, @reader.open(id, fetch).value, edit source)
        source.finish()
      }
      :group_item(id, item) => @parts[at] = :plain(@reader.value_of(:item_link(id, item), fetch))
      else => {}
    }
    :stretch(at) => {
      Stretch { count, from, contents } = copy @stretches[at]
      :closed(id, spans) = contents else return
      var source = @source(id, spans)
      entries = @reader.open_range(Range { id, count, from, slots: [] }, fetch)
      @stretches[at].contents =
        :opened(@load_entries(entries, from, edit source), format.encode(:list(entries)).size)
      source.finish()
    }
  }
}

// allow(may-not-terminate): each call goes further into the node.
fn Sketch.load(edit self, at: Ref, node: Node, edit source: Source) fails ReadError {
  if plain_value(node) is some(value) {
    @parts[at] = :plain(value)
    return
  }

  match node {
    :object(members) => {
      var refs = Map<Text, Ref>()
      for (name, value) in members { refs[name] = @load_new(value, edit source) }
      @parts[at] = :object(refs)
    }
    :list(entries) => @parts[at] = :list(@add_top(@load_entries(entries, none, edit source)))
    :wide_object(members, order) => {
      top = @add_top(@load_entries(members, "", edit source))
      @parts[at] = :wide_object(Box.of(Wide { top, order }))
    }
    :long_text(_) => @parts[at] = :long_text(node)
    :link(id, slots) => @parts[at] = :link(id, source.spans(slots))
    :item_link(piece, position) => {
      @parts[at] = :group_item(piece, position)
      @stand_ins[at] = StandIn { piece, position, group: none, home: source.piece }
    }
    :slot(label) => {
      span = source.next(label, 1)
      piece = @groups[span.group].piece
      @parts[at] = :group_item(piece, span.from)
      @stand_ins[at] = StandIn { piece, position: span.from, group: span.group, home: source.piece }
    }
    :with_groups(groups, inner) => {
      for (label, piece) in groups {
        if source.left.has(label) { fail :malformed }
        source.left[label] = Span { group: @groups.size, from: 0, count: json.max_size }
        @groups_by_base.get_or_insert(at, []).push(@groups.size)
        @groups.push(SlotGroup { piece, label, base: at })
      }

      @load(at, inner.value, edit source)
      for (label, _) in groups {
        left = source.left.swap_remove(label) else panic("it was put there above")
        @groups[left.group].count = left.from
      }
    }
    :scalar(_) | :range(_) => fail :malformed
  }
}

fn Sketch.load_new(edit self, node: Node, edit source: Source) -> Ref fails ReadError {
  at = @add(:plain(:null))
  @load(at, node, edit source)
  at
}

// `from` is none for a list. Every name at or after it belongs in one of the stretches, so they
// start with items, even if there are none.
fn Sketch.load_entries(
  edit self,
  entries: [Node],
  from: Text?,
  edit source: Source,
) -> List<StretchRef> fails ReadError {
  var inner = List<StretchRef>()
  if entries.first() is none or entries[0] is :range(range) and range.from != from {
    inner = @add_items([], from)
  }

  for run in entries.chunks_by(entry => entry is :range(_)) {
    var items = List<Item>()
    for entry in run {
      match entry {
        :range(range) if (range.from is none) == (from is none) => {
          contents = Contents.closed(range.id, source.spans(range.slots))
          inner.push(@add_stretch(Stretch { count: range.count, from: range.from, contents }))
        }
        _ if from is none => items.push(Item { name: "", value: @load_new(entry, edit source) })
        :list([:scalar(:text(name)), value]) =>
          items.push(Item { name, value: @load_new(value, edit source) })
        else => fail :malformed
      }
    }

    [first, ..] = items else continue
    inner.append(
      @add_items(items, if from is none or inner.is_empty() { from } else { first.name })
    )
  }

  inner
}

// Returns none if the node has a marker in it.
fn plain_value(node: Node) -> Tree? {
  match node {
    :scalar(value) => value
    :list(entries) => {
      var items = List<Tree>()
      for entry in entries { items.push(try plain_value(entry)) }
      Tree.list(items)
    }
    :object(members) => {
      var values = List<(Str, Tree)>()
      for (name, value) in members { values.push((name, try plain_value(value))) }
      json.from_members(values)
    }
    else => none
  }
}

fn Sketch.add(edit self, take part: Part) -> Ref {
  @parts.push(part)
  @parts.size - 1
}

fn Sketch.add_stretch(edit self, take stretch: Stretch) -> StretchRef {
  @stretches.push(stretch)
  @stretches.size - 1
}

// Returns at least one stretch.
fn Sketch.add_items(edit self, items: [Item], from: Text?) -> List<StretchRef> {
  List.filled_by(max(items.size.ceil_div(most_items), 1), number => {
    chunk = items[number * most_items..].first_items(most_items)
    @add_stretch(Stretch {
      count: chunk.size,
      from: if from is none or number == 0 { from } else { chunk[0].name },
      contents: :items(chunk),
    })
  })
}

fn Sketch.add_top(edit self, take inner: List<StretchRef>) -> StretchRef fails ReadError {
  count = Size.of(inner.sum(at => i128(@stretches[at].count))) else fail :malformed
  @add_stretch(Stretch { count, from: none, contents: :opened(inner, 0) })
}

// Gives each item or member of a plain value a part of its own.
pub fn Sketch.take_apart(edit self, at: Ref) {
  if @parts[at] is not :plain(:list(_) | :object(_)) { return }
  match take replace(edit @parts[at], :plain(:null)) {
    :plain(:list(values)) => {
      var items = List<Item>()
      for value in take values { items.push(Item { name: "", value: @add(:plain(value)) }) }
      contents = Contents.opened(@add_items(items, none), 0)
      @parts[at] = :list(@add_stretch(Stretch { count: items.size, from: none, contents }))
    }
    :plain(:object(fields)) => {
      var refs = Map<Text, Ref>(), emptied = fields
      emptied.edit_each((name, value) => refs[name] = @add(:plain(replace(edit value, :null))))
      @parts[at] = :object(refs)
    }
    else => panic("it's a list or an object")
  }
}

// Says where to look among a list's items or a wide object's members.
pub type Key = index(Size) | name(Text)

// The stretch where a key belongs, which is closed or has items, and those that it lies in.
data Spot { around: List<StretchRef>, stretch: StretchRef, index: Size, before: Size }

// Goes as far as it can without fetching. An index past the end belongs at the end.
fn Sketch.spot(self, top: StretchRef, key: Key) -> Spot {
  var spot = Spot { around: [], stretch: top, index: 0, before: 0 }
  while @stretches[spot.stretch].contents is :opened(inner, _) {
    spot.around.push(spot.stretch)
    spot.stretch = inner[0]
    for next in inner[1..] {
      end = spot.before + @stretches[spot.stretch].count
      is_before = match key {
        :index(index) => index < end
        :name(name) => name < (@stretches[next].from else panic("members have a from"))
      }

      if is_before { break }
      spot.before = end
      spot.stretch = next
    }
  }

  if @stretches[spot.stretch].contents is :items(items) {
    spot.index = match key {
      :index(index) => index - spot.before
      :name(name) => items.partition_point(item => item.name < name)
    }
  }

  spot
}

// Takes one step without fetching.
pub fn Sketch.look(edit self, at: Ref, step: Str) -> Lookup {
  @take_apart(at)
  match @parts[at] {
    :plain(_) | :long_text(_) | :vacant => :absent
    :link(_, _) | :group_item(_, _) => :hidden(:value(at))
    :object(members) => :found(members.get(step) else return :absent)
    :list(top) => if pointer.index(step) is some(index) and index < @stretches[top].count {
      @look_up(top, :index(index))
    } else {
      :absent
    }
    :wide_object(wide) => @look_up(wide.top, :name(step))
  }
}

fn Sketch.look_up(self, top: StretchRef, key: Key) -> Lookup {
  spot = @spot(top, key)
  :items(items) = @stretches[spot.stretch].contents else return :hidden(:stretch(spot.stretch))
  item = items.get(spot.index) else return :absent
  if key is :name(name) and item.name != name { :absent } else { :found(item.value) }
}

// Takes one step, and opens only the pieces that lie on the way. The child itself stays closed.
// allow(may-not-terminate): each pass opens a piece, and an id fixes all that's behind it.
pub fn Sketch.child<E>(edit self, at: Ref, step: Str, fetch: fn(Id) -> Text? fails E) -> Ref?
    fails E | ReadError {
  loop {
    match @look(at, step) {
      :found(child) => return child
      :absent => return none
      :hidden(hidden) => @open(hidden, fetch)
    }
  }
}

// The items or members that are in view, each named by its step, and what hides the others. A wide
// object's members are sorted.
pub data Children { shown: List<Item> = [], hidden: List<Hidden> = [] }

pub fn Sketch.children(self, at: Ref) -> Children {
  var children = Children {}
  match @parts[at] {
    :plain(_) | :long_text(_) | :vacant => {}
    :link(_, _) | :group_item(_, _) => children.hidden.push(:value(at))
    :object(members) => children.shown = members.map((name, value) => Item { name, value })
    :list(top) => @gather(top, edit children)
    :wide_object(wide) => @gather(wide.top, edit children)
  }

  children
}

fn Sketch.gather(self, top: StretchRef, edit children: Children) {
  var waiting: List<StretchRef> = [top], position = 0
  while waiting.pop() is some(at) {
    stretch = @stretches[at]
    match stretch.contents {
      :opened(inner, _) => {
        waiting.append(inner.reversed())
        continue
      }
      :closed(_, _) => children.hidden.push(:stretch(at))
      :items(items) => for index, item in items {
        name = if stretch.from is none { "{position + index}" } else { item.name }
        children.shown.push(Item { name, value: item.value })
      }
    }

    position += stretch.count
  }
}

// Opens whatever hides a value's items or members, and returns them all.
// allow(may-not-terminate): each pass opens a piece, and an id fixes all that's behind it.
pub fn Sketch.all_children<E>(edit self, at: Ref, fetch: fn(Id) -> Text? fails E) -> List<Item>
    fails E | ReadError {
  loop {
    Children { shown, hidden } = @children(at)
    if hidden.is_empty() { return shown }
    for one in hidden { @open(one, fetch) }
  }
}

// Makes a wide object an ordinary one, which takes all of its ranges and its list of names.
pub fn Sketch.narrow<E>(edit self, at: Ref, fetch: fn(Id) -> Text? fails E) fails E | ReadError {
  :wide_object(wide) = copy @parts[at] else return
  sorted = Map.of(@all_children(at, fetch), item => (item.name, item.value))
  var names = sorted.keys()
  if wide.order is some(order) {
    names = reader.names_of(@reader.value_of(order, fetch), names)
  }

  members = Map.of(names, name => (name, sorted.get(name) else fail ReadError.malformed))
  if members.size != sorted.size { fail ReadError.malformed }
  @parts[at] = :object(members)
}

// Returns a whole value, and fetches whatever that takes.
pub fn Sketch.value_of<E>(edit self, at: Ref, fetch: fn(Id) -> Text? fails E) -> Tree
    fails E | ReadError {
  items = @all_children(at, fetch)
  @narrow(at, fetch)
  match copy @parts[at] {
    :plain(value) => value
    :long_text(node) => @reader.value_of(node, fetch)
    :list(_) => :list(items.map(item => @value_of(item.value, fetch)))
    :object(members) =>
      json.from_members(members.map((name, value) => (name[..], @value_of(value, fetch))))
    :wide_object(_) | :link(_, _) | :group_item(_, _) => panic("it was opened and narrowed")
    :vacant => panic("no edit is under way")
  }
}

// Opens a value far enough to see what kind it is.
// allow(may-not-terminate): each pass opens a piece, and an id fixes all that's behind it.
pub fn Sketch.enter<E>(edit self, at: Ref, fetch: fn(Id) -> Text? fails E) fails E | ReadError {
  while @parts[at] is :link(_, _) | :group_item(_, _) { @open(:value(at), fetch) }
  @take_apart(at)
}

// Returns none unless this is a list that has been entered.
pub fn Sketch.length(self, at: Ref) -> Size? {
  :list(top) = @parts[at] else return none
  @stretches[top].count
}

pub fn Sketch.set(edit self, at: Ref, take value: Tree) { @parts[at] = :plain(value) }

// Takes a value out of the record, and returns where it is now. Its place is left vacant.
pub fn Sketch.detach(edit self, at: Ref) -> Ref {
  detached = @add(replace(edit @parts[at], :vacant))
  if @stand_ins.swap_remove(at) is some(stand_in) { @stand_ins[detached] = stand_in }
  _ = @groups_by_base.swap_remove(at)
  detached
}

// Brings a value back from its group's piece to its own place.
pub fn Sketch.release<E>(edit self, at: Ref, fetch: fn(Id) -> Text? fails E) fails E | ReadError {
  @open(:value(at), fetch)
  _ = @stand_ins.swap_remove(at)
}

// The groups with slots that are named around this value.
pub fn Sketch.groups_around(self, at: Ref) -> List<Size> {
  (@groups_by_base.get(at) else return []).filter(group => not @groups[group].is_dissolved)
}

// The values that have been fetched from a group's piece, and still have their slots.
pub fn Sketch.fetched_slots(self) -> List<Ref> {
  @stand_ins.filter_map((at, stand_in) => {
    if stand_in.group is none or @parts[at] is :group_item(_, _) { none } else { at }
  })
}

// Releases all of a group's values, and fetches the pieces that have their slots.
// allow(may-not-terminate): each pass opens a piece, or goes further into the record.
pub fn Sketch.dissolve<E>(edit self, group: Size, fetch: fn(Id) -> Text? fails E)
    fails E | ReadError {
  if replace(edit @groups[group].is_dissolved, true) { return }
  var waiting: List<Ref> = [@groups[group].base]
  while waiting.pop() is some(at) {
    if @stand_ins.get(at)?.group == group { @release(at, fetch) }
    Children { shown, hidden } = @children(at)
    with_slots = hidden.filter(one => @spans_behind(one).any(span => span.group == group))
    for one in with_slots { @open(one, fetch) }
    waiting.append(if with_slots.is_empty() { shown.map(child => child.value) } else { [at] })
  }
}

fn Sketch.spans_behind(self, hidden: Hidden) -> List<Span> {
  match hidden {
    :value(at) if @parts[at] is :link(_, spans) => spans
    :stretch(at) if @stretches[at].contents is :closed(_, spans) => spans
    else => []
  }
}

pub fn Sketch.fetch_values<E>(edit self, group: Size, fetch: fn(Id) -> Text? fails E)
    fails E | ReadError {
  :list(values) = @reader.open(@groups[group].piece, fetch).value else fail ReadError.malformed
  if values.size != @groups[group].count { fail ReadError.malformed }
  @groups[group].values = values.map(value => format.encode(value))
}

// Returns the spot for a key, once it has items.
// allow(may-not-terminate): each pass opens a piece, and an id fixes all that's behind it.
fn Sketch.open_spot<E>(edit self, top: StretchRef, key: Key, fetch: fn(Id) -> Text? fails E) -> Spot
    fails E | ReadError {
  loop {
    spot = @spot(top, key)
    if @stretches[spot.stretch].contents is :items(_) { return spot }
    @open(:stretch(spot.stretch), fetch)
  }
}

// Stands in for an item that's about to be replaced or removed, if it has a range to itself. Such
// an item may be large, so this saves fetching it.
// allow(may-not-terminate): each pass opens a piece, and an id fixes all that's behind it.
pub fn Sketch.forget_lone_item<E>(edit self, list: Ref, index: Size, fetch: fn(Id) -> Text? fails E)
    fails E | ReadError {
  :list(top) = copy @parts[list] else panic("only a list has items")
  loop {
    at = @spot(top, :index(index)).stretch
    if @stretches[at].contents is :items(_) { return }
    if @stretches[at].count == 1 {
      inner = @add_items([Item { name: "", value: @add(:plain(:null)) }], none)
      @stretches[at].contents = :opened(inner, json.max_size)
      return
    }

    @open(:stretch(at), fetch)
  }
}

// Makes room for an item at this index, or for a member with this new name, and returns its place.
pub fn Sketch.insert<E>(edit self, parent: Ref, key: Key, fetch: fn(Id) -> Text? fails E) -> Ref
    fails E | ReadError {
  item = Item { name: if key is :name(name) { name } else { "" }, value: @add(:vacant) }
  if @top_of(parent) is some(top) {
    spot = @open_spot(top, key, fetch)
    @change_items(spot, items => items.insert(spot.index, item))
  }

  if edit @parts[parent] is :object(members) { members[item.name] = item.value }
  if edit @parts[parent] is :wide_object(wide) {
    wide.added[item.name] = item.value
    @renamed.add(parent)
  }

  item.value
}

// Takes out an item or a member that has been found.
pub fn Sketch.remove(edit self, parent: Ref, key: Key) fails ReadError {
  if @top_of(parent) is some(top) {
    spot = @spot(top, key)
    @change_items(spot, items => _ = items.remove(spot.index))
  }

  :name(name) = key else return
  @renamed.add(parent)
  if edit @parts[parent] is :object(members) { _ = members.swap_remove(name) }
  if edit @parts[parent] is :wide_object(wide) and wide.added.swap_remove(name) is none {
    wide.removed.add(name)
  }
}

fn Sketch.top_of(self, at: Ref) -> StretchRef? {
  match @parts[at] {
    :list(top) => top
    :wide_object(wide) => wide.top
    else => none
  }
}

// Puts an ordinary object's members back in order.
pub fn Sketch.sort_members(edit self, at: Ref) {
  :object(members) = edit @parts[at] else return
  members = Map.of(
    members.entry_list().sorted_by(member => member.value),
    member => (member.key, member.value),
  )
}

pub fn Sketch.set_order(edit self, at: Ref, take order: Node?) {
  :wide_object(wide) = edit @parts[at] else panic("only a wide object has a list of names")
  wide.order = order
  wide.has_new_order = true
}

// Returns the value of a node that has no slots.
pub fn Sketch.read<E>(edit self, node: Node, fetch: fn(Id) -> Text? fails E) -> Tree
    fails E | ReadError {
  @reader.value_of(node, fetch)
}

// How many of a wide object's names sort before this one.
pub fn Sketch.rank_of<E>(
  edit self,
  top: StretchRef,
  name: Str,
  fetch: fn(Id) -> Text? fails E,
) -> Int fails E | ReadError {
  spot = @open_spot(top, :name(name), fetch)
  spot.before + spot.index
}

// The name that has this rank, if a wide object has that many.
pub fn Sketch.name_at<E>(
  edit self,
  top: StretchRef,
  rank: Int,
  fetch: fn(Id) -> Text? fails E,
) -> Text? fails E | ReadError {
  if not (0 <= rank < @stretches[top].count) { return none }
  spot = @open_spot(top, :index(rank), fetch)
  :items(items) = @stretches[spot.stretch].contents else panic("the spot is open")
  items[spot.index].name
}

fn Sketch.change_items(edit self, spot: Spot, change: fn(edit List<Item>)) fails ReadError {
  edit stretch = @stretches[spot.stretch]
  :items(items) = edit stretch.contents else panic("the spot is open")
  change(edit items)
  growth = items.size - stretch.count
  stretch.count = items.size
  if items.size > 2 * most_items {
    chunks = @add_items(copy items, copy stretch.from)
    :opened(inner, _) =
      edit @stretches[spot.around[spot.around.size - 1]].contents else panic("it was found there")
    at = inner.find(spot.stretch) else panic("it was found there")
    inner = inner[..at] + chunks + inner[at + 1..]
  }

  for at in spot.around {
    @stretches[at].count = Size.of(@stretches[at].count + growth) else fail :malformed
  }
}

// Whether what's in view has at most this many levels of lists and objects. The rest is as deep as
// it was when it was stored.
pub fn Sketch.nests_within(self, at: Ref, levels: Int) -> Bool {
  match @parts[at] {
    :plain(value) => rules.nests_within(value, levels)
    :object(_) | :list(_) | :wide_object(_) =>
      levels > 0 and @children(at).shown.all(item => @nests_within(item.value, levels - 1))
    :long_text(_) | :link(_, _) | :group_item(_, _) | :vacant => true
  }
}
