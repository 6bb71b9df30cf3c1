// Changes a sketch's values, and takes them out of their stored groups.

part of sketch

// Makes a wide object an ordinary one, which takes all of its ranges and its list of names.
pub fn Sketch.narrow<E>(edit self, at: Ref, fetch: fn(Id) -> Text? fails E) fails E | ReadError {
  :wide_object(wide) = copy @parts[at] else return
  sorted = Map.of(@all_children(at, fetch), item => (item.name, item.value))
  var names = sorted.keys()
  if wide.order is some(order) {
    names = reader.names_of(@reader.value_of(order, fetch), names)
  }

  members = Map.of(names, name => (name, sorted.get(name) else fail ReadError.malformed))
  if members.size != sorted.size { fail ReadError.malformed }
  @parts[at] = :object(members)
}

pub fn Sketch.set(edit self, at: Ref, take value: Tree) { @parts[at] = :plain(value) }

// Takes a value out of the record, and returns where it is now. Its place is left vacant.
pub fn Sketch.detach(edit self, at: Ref) -> Ref {
  detached = @add(replace(edit @parts[at], :vacant))
  if @stand_ins.swap_remove(at) is some(stand_in) { @stand_ins[detached] = stand_in }
  _ = @groups_by_base.swap_remove(at)
  detached
}

// Puts a value that has been removed in a vacant place, without fetching any of it. `around` has
// the values that it lay in, from the root down.
pub fn Sketch.relocate(edit self, from: Ref, to: Ref, around: [Ref]) {
  var depth = 0
  for outer in around { depth = (@stored_depths.get(outer) else depth) + 1 }
  @stored_depths[to] = @stored_depths.swap_remove(from) else depth

  @parts[to] = replace(edit @parts[from], :vacant)
  if @stand_ins.swap_remove(from) is some(stand_in) { @stand_ins[to] = stand_in }
  if @renamed.swap_remove(from) { @renamed.add(to) } else { @renamed.swap_remove(to) }
  named = @groups_by_base.swap_remove(from) else return
  for group in named { @groups[group].base = to }
  @groups_by_base[to] = named
}

// Brings a value back from its group's piece to its own place.
pub fn Sketch.release<E>(edit self, at: Ref, fetch: fn(Id) -> Text? fails E) fails E | ReadError {
  @open(:value(at), fetch)
  _ = @stand_ins.swap_remove(at)
}

// The groups with slots that are named around this value.
pub fn Sketch.groups_around(self, at: Ref) -> List<Size> {
  (@groups_by_base.get(at) else return []).filter(group => not @groups[group].is_dissolved)
}

// The values that have been fetched from a group's piece, and still have their slots.
pub fn Sketch.fetched_slots(self) -> List<Ref> {
  @stand_ins.filter_map((at, stand_in) => {
    if stand_in.group is none or @parts[at] is :group_item(_, _) { none } else { at }
  })
}

// Releases all of a group's values, and fetches the pieces that have their slots.
pub fn Sketch.dissolve<E>(edit self, group: Size, fetch: fn(Id) -> Text? fails E)
    fails E | ReadError {
  if replace(edit @groups[group].is_dissolved, true) { return }
  @release_slots(group, copy @groups[group].base, fetch)
}

// The same, for only those of its values that are at or inside `within`.
// allow(may-not-terminate): each pass opens a piece, or goes further into the record.
pub fn Sketch.release_slots<E>(edit self, group: Size, within: Ref, fetch: fn(Id) -> Text? fails E)
    fails E | ReadError {
  var waiting: List<Ref> = [within]
  while waiting.pop() is some(at) {
    if @stand_ins.get(at)?.group == group { @release(at, fetch) }
    Children { shown, hidden } = @children(at)
    with_slots = hidden.filter(one => @has_slots_behind(one, group))
    for one in with_slots { @open(one, fetch) }
    waiting.append(if with_slots.is_empty() { shown.map(child => child.value) } else { [at] })
  }
}

// Whether it would take a fetch to see all of a group's slots in this value.
// allow(may-not-terminate): each pass goes further into the record.
pub fn Sketch.hides_slots(self, group: Size, within: Ref) -> Bool {
  var waiting: List<Ref> = [within]
  while waiting.pop() is some(at) {
    Children { shown, hidden } = @children(at)
    if hidden.any(one => @has_slots_behind(one, group)) { return true }
    waiting.append(shown.map(child => child.value))
  }

  false
}

fn Sketch.has_slots_behind(self, hidden: Hidden, group: Size) -> Bool {
  @spans_behind(hidden).any(span => span.group == group)
}

fn Sketch.spans_behind(self, hidden: Hidden) -> List<Span> {
  match hidden {
    :value(at) if @parts[at] is :link(_, spans) => spans
    :stretch(at) if @stretches[at].contents is :closed(_, spans) => spans
    else => []
  }
}

pub fn Sketch.fetch_values<E>(edit self, group: Size, fetch: fn(Id) -> Text? fails E)
    fails E | ReadError {
  :list(values) = @reader.open(@groups[group].piece, fetch).value else fail ReadError.malformed
  if values.size != @groups[group].count { fail ReadError.malformed }
  @groups[group].values = values.map(value => format.encode(value))
}

// Stands in for an item that's about to be replaced or removed, if it has a range to itself. Such
// an item may be large, so this saves fetching it.
// allow(may-not-terminate): each pass opens a piece, and an id fixes all that's behind it.
pub fn Sketch.forget_lone_item<E>(edit self, list: Ref, index: Size, fetch: fn(Id) -> Text? fails E)
    fails E | ReadError {
  :list(top) = copy @parts[list] else panic("only a list has items")
  loop {
    at = @spot(top, :index(index)).stretch
    if @stretches[at].contents is :items(_) { return }
    if @stretches[at].count == 1 {
      inner = @add_items([Item { name: "", value: @add(:plain(:null)) }], none)
      @stretches[at].contents = :opened(inner, none)
      return
    }

    @open(:stretch(at), fetch)
  }
}

// Makes room for an item at this index, or for a member with this new name, and returns its place.
pub fn Sketch.insert<E>(edit self, parent: Ref, key: Key, fetch: fn(Id) -> Text? fails E) -> Ref
    fails E | ReadError {
  item = Item { name: if key is :name(name) { name } else { "" }, value: @add(:vacant) }
  if @top_of(parent) is some(top) {
    spot = @open_spot(top, key, fetch)
    @change_items(spot, items => items.insert(spot.index, item))
  }

  if edit @parts[parent] is :object(members) { members[item.name] = item.value }
  if edit @parts[parent] is :wide_object(wide) {
    wide.added[item.name] = item.value
    @renamed.add(parent)
  }

  item.value
}

// Takes out an item or a member that has been found.
pub fn Sketch.remove(edit self, parent: Ref, key: Key) fails ReadError {
  if @top_of(parent) is some(top) {
    spot = @spot(top, key)
    @change_items(spot, items => _ = items.remove(spot.index))
  }

  :name(name) = key else return
  @renamed.add(parent)
  if edit @parts[parent] is :object(members) { _ = members.swap_remove(name) }
  if edit @parts[parent] is :wide_object(wide) and wide.added.swap_remove(name) is none {
    wide.removed.add(name)
  }
}

fn Sketch.top_of(self, at: Ref) -> StretchRef? {
  match @parts[at] {
    :list(top) => top
    :wide_object(wide) => wide.top
    else => none
  }
}

// Puts an ordinary object's members back in order.
pub fn Sketch.sort_members(edit self, at: Ref) {
  :object(members) = edit @parts[at] else return
  members = Map.of(
    members.entry_list().sorted_by(member => member.value),
    member => (member.key, member.value),
  )
}

pub fn Sketch.set_order(edit self, at: Ref, take order: Node?) {
  :wide_object(wide) = edit @parts[at] else panic("only a wide object has a list of names")
  wide.order = order
  wide.has_new_order = true
}

fn Sketch.change_items(edit self, spot: Spot, change: fn(edit List<Item>)) fails ReadError {
  edit stretch = @stretches[spot.stretch]
  :items(items) = edit stretch.contents else panic("the spot is open")
  change(edit items)
  growth = items.size - stretch.count
  stretch.count = items.size
  if items.size > 2 * most_items {
    chunks = @add_items(copy items, copy stretch.from)
    :opened(inner, _) =
      edit @stretches[spot.around[spot.around.size - 1]].contents else panic("it was found there")
    at = inner.find(spot.stretch) else panic("it was found there")
    inner = inner[..at] + chunks + inner[at + 1..]
  }

  for at in spot.around {
    @stretches[at].count = Size.of(@stretches[at].count + growth) else fail :malformed
  }
}
