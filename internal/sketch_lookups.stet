// Finds values in a sketch, and opens what lies on the way.

part of sketch

// Says where to look among a list's items or a wide object's members.
pub type Key = index(Size) | name(Text)

// The stretch where a key belongs, which is closed or has items, and those that it lies in.
data Spot { around: List<StretchRef>, stretch: StretchRef, index: Size, before: Size }

// Goes as far as it can without fetching. An index past the end belongs at the end.
fn Sketch.spot(self, top: StretchRef, key: Key) -> Spot {
  var spot = Spot { around: [], stretch: top, index: 0, before: 0 }
  while @stretches[spot.stretch].contents is :opened(inner, _) {
    spot.around.push(spot.stretch)
    spot.stretch = inner[0]
    for next in inner[1..] {
      end = spot.before + @stretches[spot.stretch].count
      is_before = match key {
        :index(index) => index < end
        :name(name) => name < (@stretches[next].from else panic("members have a from"))
      }

      if is_before { break }
      spot.before = end
      spot.stretch = next
    }
  }

  if @stretches[spot.stretch].contents is :items(items) {
    spot.index = match key {
      :index(index) => index - spot.before
      :name(name) => items.partition_point(item => item.name < name)
    }
  }

  spot
}

// Takes one step without fetching.
pub fn Sketch.look(edit self, at: Ref, step: Str) -> Lookup {
  @take_apart(at)
  match @parts[at] {
    :plain(_) | :long_text(_) | :vacant => :absent
    :link(_, _) | :group_item(_, _) => :hidden(:value(at))
    :object(members) => :found(members.get(step) else return :absent)
    :list(top) => if pointer.index(step) is some(index) and index < @stretches[top].count {
      @look_up(top, :index(index))
    } else {
      :absent
    }
    :wide_object(wide) => @look_up(wide.top, :name(step))
  }
}

fn Sketch.look_up(self, top: StretchRef, key: Key) -> Lookup {
  spot = @spot(top, key)
  :items(items) = @stretches[spot.stretch].contents else return :hidden(:stretch(spot.stretch))
  item = items.get(spot.index) else return :absent
  if key is :name(name) and item.name != name { :absent } else { :found(item.value) }
}

// Takes one step, and opens only the pieces that lie on the way. The child itself stays closed.
// allow(may-not-terminate): each pass opens a piece, and an id fixes all that's behind it.
pub fn Sketch.child<E>(edit self, at: Ref, step: Str, fetch: fn(Id) -> Text? fails E) -> Ref?
    fails E | ReadError {
  loop {
    match @look(at, step) {
      :found(child) => return child
      :absent => return none
      :hidden(hidden) => @open(hidden, fetch)
    }
  }
}

// The items or members that are in view, each named by its step, and what hides the others. A wide
// object's members are sorted.
pub data Children { shown: List<Item> = [], hidden: List<Hidden> = [] }

pub fn Sketch.children(self, at: Ref) -> Children {
  var children = Children {}
  match @parts[at] {
    :plain(_) | :long_text(_) | :vacant => {}
    :link(_, _) | :group_item(_, _) => children.hidden.push(:value(at))
    :object(members) => children.shown = members.map((name, value) => Item { name, value })
    :list(top) => @gather(top, edit children)
    :wide_object(wide) => @gather(wide.top, edit children)
  }

  children
}

fn Sketch.gather(self, top: StretchRef, edit children: Children) {
  var waiting: List<StretchRef> = [top], position = 0
  while waiting.pop() is some(at) {
    stretch = @stretches[at]
    match stretch.contents {
      :opened(inner, _) => {
        waiting.append(inner.reversed())
        continue
      }
      :closed(_, _) => children.hidden.push(:stretch(at))
      :items(items) => for index, item in items {
        name = if stretch.from is none { "{position + index}" } else { item.name }
        children.shown.push(Item { name, value: item.value })
      }
    }

    position += stretch.count
  }
}

// Opens whatever hides a value's items or members, and returns them all.
// allow(may-not-terminate): each pass opens a piece, and an id fixes all that's behind it.
pub fn Sketch.all_children<E>(edit self, at: Ref, fetch: fn(Id) -> Text? fails E) -> List<Item>
    fails E | ReadError {
  loop {
    Children { shown, hidden } = @children(at)
    if hidden.is_empty() { return shown }
    for one in hidden { @open(one, fetch) }
  }
}

// Returns a whole value, and fetches whatever that takes.
// allow(may-not-terminate): each call goes one level further into the record.
pub fn Sketch.value_of<E>(edit self, at: Ref, fetch: fn(Id) -> Text? fails E) -> Tree
    fails E | ReadError {
  items = @all_children(at, fetch)
  @narrow(at, fetch)
  match copy @parts[at] {
    :plain(value) => value
    :long_text(node) => @reader.value_of(node, fetch)
    :list(_) => :list(items.map(item => @value_of(item.value, fetch)))
    :object(members) =>
      json.from_members(members.map((name, value) => (name[..], @value_of(value, fetch))))
    :wide_object(_) | :link(_, _) | :group_item(_, _) => panic("it was opened and narrowed")
    :vacant => panic("no edit is under way")
  }
}

// Opens a value far enough to see what kind it is.
// allow(may-not-terminate): each pass opens a piece, and an id fixes all that's behind it.
pub fn Sketch.enter<E>(edit self, at: Ref, fetch: fn(Id) -> Text? fails E) fails E | ReadError {
  while @parts[at] is :link(_, _) | :group_item(_, _) { @open(:value(at), fetch) }
  @take_apart(at)
}

// Returns none unless this is a list that has been entered.
pub fn Sketch.length(self, at: Ref) -> Size? {
  :list(top) = @parts[at] else return none
  @stretches[top].count
}

// Returns the spot for a key, once it has items.
// allow(may-not-terminate): each pass opens a piece, and an id fixes all that's behind it.
fn Sketch.open_spot<E>(edit self, top: StretchRef, key: Key, fetch: fn(Id) -> Text? fails E) -> Spot
    fails E | ReadError {
  loop {
    spot = @spot(top, key)
    if @stretches[spot.stretch].contents is :items(_) { return spot }
    @open(:stretch(spot.stretch), fetch)
  }
}

// Returns the value of a node that has no slots.
pub fn Sketch.read<E>(edit self, node: Node, fetch: fn(Id) -> Text? fails E) -> Tree
    fails E | ReadError {
  @reader.value_of(node, fetch)
}

// How many of a wide object's names sort before this one.
pub fn Sketch.rank_of<E>(
  edit self,
  top: StretchRef,
  name: Str,
  fetch: fn(Id) -> Text? fails E,
) -> Int fails E | ReadError {
  spot = @open_spot(top, :name(name), fetch)
  spot.before + spot.index
}

// The name that has this rank, if a wide object has that many.
pub fn Sketch.name_at<E>(
  edit self,
  top: StretchRef,
  rank: Int,
  fetch: fn(Id) -> Text? fails E,
) -> Text? fails E | ReadError {
  if not (0 <= rank < @stretches[top].count) { return none }
  spot = @open_spot(top, :index(rank), fetch)
  :items(items) = @stretches[spot.stretch].contents else panic("the spot is open")
  items[spot.index].name
}

// Whether the record has at most `max_depth` levels of lists and objects. A link doesn't say how
// deep its value is, so this fetches whatever has moved deeper than it was stored.
pub fn Sketch.is_shallow_enough<E>(edit self, fetch: fn(Id) -> Text? fails E) -> Bool
    fails E | ReadError {
  if @stored_depths.is_empty() { return @is_shallow_at(root, 0, 0, fetch) }

  // What's opened only to be measured needn't be cut again.
  var probe = copy self
  is_shallow = probe.is_shallow_at(root, 0, 0, fetch)
  @reader = take probe.reader
  is_shallow
}

// The same for a value that `depth` steps lead to. Unless it has moved by itself, `stored_depth`
// steps did when it was stored.
// allow(may-not-terminate): each call is one level nearer to the limit.
fn Sketch.is_shallow_at<E>(
  edit self,
  at: Ref,
  depth: Int,
  stored_depth: Int,
  fetch: fn(Id) -> Text? fails E,
) -> Bool fails E | ReadError {
  was = @stored_depths.get(at) else stored_depth
  items = if depth > was { @all_children(at, fetch) } else { @children(at).shown }
  if @parts[at] is :plain(value) { return rules.nests_within(value, rules.max_depth - depth) }
  if @parts[at] is not :object(_) | :list(_) | :wide_object(_) { return true }
  depth < rules.max_depth
    and items.all(item => @is_shallow_at(item.value, depth + 1, was + 1, fetch))
}
