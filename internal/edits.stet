// What an edit means, and when one can't apply.

import json { Tree }
import ./piece { Id, ReadError }
import ./pointer
import ./rules { Refusal }
import ./sketch { Key, Ref, Sketch }
import ./ties { Crossing, Shift, Ties }

// Each path is a JSON Pointer, in which "*" is only a name.
pub type Edit =
  // Changes a value that's there. A member keeps its place.
  | replace(path: Text, value: Tree)
  // Gives an object a new last member, or replaces the one of that name. In a list, it inserts
  // before that position, and the list's length or "-" appends.
  | add(path: Text, value: Tree)
  | remove(path: Text)
  // Removes a value, and then adds it at `to`, which can't be inside it. If the paths are the same,
  // the value has to be there, and nothing changes.
  | move(from: Text, to: Text)

// The edit at this position in the list, counting from 0, has a path that isn't a JSON Pointer, or
// that it can't apply to. A move names its source if it can't take a value from there, and
// otherwise its destination.
pub data InvalidEdit { position: Size, path: Text }

pub InvalidEdit is Shown {
  fn text(self) -> Text { "edit {@position} can't apply at {json.quote(@path)}" }
}

pub fn Edit.stays_put(self) -> Bool { self is :move(from, to) and from == to }

// What an edit does at one path.
type Action = replace | add | remove

pub fn apply<E>(
  edit record: Sketch,
  edit ties: Ties,
  change: Edit,
  position: Size,
  fetch: fn(Id) -> Text? fails E,
) fails E | ReadError | InvalidEdit | Refusal {
  match change {
    :replace(path, value) => act(edit record, edit ties, :replace, path, value, position, fetch)
    :add(path, value) => act(edit record, edit ties, :add, path, value, position, fetch)
    :remove(path) => act(edit record, edit ties, :remove, path, none, position, fetch)
    :move(from, to) => move(edit record, edit ties, from, to, position, fetch)
  }
}

fn act<E>(
  edit record: Sketch,
  edit ties: Ties,
  action: Action,
  path: Str,
  new_value: read Tree?,
  position: Size,
  fetch: fn(Id) -> Text? fails E,
) fails E | ReadError | InvalidEdit | Refusal {
  invalid = InvalidEdit { position, path }
  steps = pointer.parse(path) catch _ { fail invalid }
  if steps.is_empty() {
    // Nothing of the old version is left, so this is a split under the call's hints.
    _ = record.detach(sketch.root)
    record.stamp = ties.stamp
    return record.set(sketch.root, new_value else fail invalid)
  }

  site = find(edit record, ties, steps, action, fetch) else fail invalid
  crossings = site.untie(edit record, edit ties, fetch)
  if not site.is_new and crossings.is_empty() and site.key is :index(index) {
    record.forget_lone_item(site.parent, index, fetch)
  }

  target = site.place(edit record, fetch)
  before = record.detach(target)
  for crossing in crossings {
    brings_one = new_value is some(value) and crossing.matches(value)
    ties.settle(edit record, crossing, before, brings_one, fetch)
  }

  match new_value {
    some(value) => record.set(target, value)
    none => record.remove(site.parent, site.key)
  }
}

fn move<E>(
  edit record: Sketch,
  edit ties: Ties,
  from: Str,
  to: Str,
  position: Size,
  fetch: fn(Id) -> Text? fails E,
) fails E | ReadError | InvalidEdit | Refusal {
  bad_source = InvalidEdit { position, path: from }
  bad_destination = InvalidEdit { position, path: to }
  from_steps = pointer.parse(from) catch _ { fail bad_source }

  // Every other path is inside the whole record.
  if from_steps.is_empty() {
    if not to.is_empty() { fail bad_destination }
    return
  }

  source = find(edit record, ties, from_steps, :remove, fetch) else fail bad_source
  if from == to { return }
  to_steps = pointer.parse(to) catch _ { fail bad_destination }
  if to_steps.first_items(from_steps.size) == from_steps { fail bad_destination }

  left = source.untie(edit record, edit ties, fetch)
  moved = ties.depart(edit record, source.place(edit record, fetch), from_steps, left, fetch)
  record.remove(source.parent, source.key)

  if to_steps.is_empty() {
    ties.arrive(edit record, moved, sketch.root, [], [], fetch)

    // Otherwise the root's piece might have nothing but a link.
    return record.open(:value(sketch.root), fetch)
  }

  site = find(edit record, ties, to_steps, :add, fetch) else fail bad_destination
  crossings = site.untie(edit record, edit ties, fetch)
  target = site.place(edit record, fetch)
  ties.arrive(edit record, moved, target, site.steps + [site.step], crossings, fetch)

  // A member may have had a piece to itself, but items have to share theirs to keep them full.
  if site.key is :index(_) { record.open(:value(target), fetch) }
}

// Where an action applies. `steps` lead to the parent, and `step` goes on from there.
data Site { steps: List<Text>, step: Text, parent: Ref, key: Key, is_new: Bool, shifted: Shift? }

// Returns none if the action can't apply at this path. Every edit that needs anything of the stored
// version starts here.
fn find<E>(
  edit record: Sketch,
  ties: Ties,
  path: [Text],
  action: Action,
  fetch: fn(Id) -> Text? fails E,
) -> Site? fails E | ReadError | Refusal {
  require not path.is_empty()

  record.enter(sketch.root, fetch)
  if record.stamp is not none and record.stamp != ties.stamp { fail Refusal.hints_differ }

  steps = path[..path.size - 1]
  last = path[path.size - 1]
  var parent = sketch.root
  for step in steps { parent = try record.child(parent, step, fetch) }
  record.enter(parent, fetch)
  key = try key_in(record, parent, last, action)
  is_new = match key {
    :index(_) => action == :add
    :name(name) => record.child(parent, name, fetch) is none
  }

  if is_new and action != :add { return none }
  step = if key is :index(index) { "{index}" } else { last }
  Site { steps, step, parent, key, is_new, shifted: shifted_by(action, key, record.length(parent)) }
}

// Values are untied while the hints still lead to them, and then tied where they've moved to. This
// does so for those around the site, and returns what may tie its own value to others.
fn Site.untie<E>(
  self,
  edit record: Sketch,
  edit ties: Ties,
  fetch: fn(Id) -> Text? fails E,
) -> List<Crossing> fails E | ReadError {
  ties.release_around(edit record, @steps, fetch)
  if @shifted is some(shift) { ties.loosen(edit record, @steps, shift, fetch) }
  ties.crossings(edit record, @steps, @step)
}

// Returns the value that's there, or else makes room for one.
fn Site.place<E>(self, edit record: Sketch, fetch: fn(Id) -> Text? fails E) -> Ref
    fails E | ReadError {
  if @is_new { return record.insert(@parent, @key, fetch) }
  record.child(@parent, @step, fetch) else panic("the key was checked")
}

// The indexes that have another item after the edit, if it moves any of a list's items.
fn shifted_by(action: Action, key: Key, length: Size?) -> Shift? {
  :index(from) = key else return none
  to = match action {
    :replace => return none
    :add => (try length) + 1
    :remove => try length
  }

  if to - from > 1 { Shift { from, to } } else { none }
}

// What the last step of an edit's path names in this parent.
fn key_in(record: Sketch, parent: Ref, step: Str, action: Action) -> Key? {
  if record.parts[parent] is :object(_) | :wide_object(_) { return :name(step) }
  length = try record.length(parent)
  index = if step == "-" { length } else { try pointer.index(step) }
  if index < length or index == length and action == :add { :index(index) } else { none }
}
