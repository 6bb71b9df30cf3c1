// What an edit means, and when one can't apply.

import json { Tree }
import ./piece { Id, ReadError }
import ./pointer
import ./sketch { Key, Ref, Sketch }
import ./ties { Shift, Ties }

// Each path is a JSON Pointer, in which "*" is only a name.
pub type Edit =
  // Changes a value that's there. A member keeps its place.
  | replace(path: Text, value: Tree)
  // Gives an object a new last member, or replaces the one of that name. In a list, it inserts
  // before that position, and the list's length or "-" appends.
  | add(path: Text, value: Tree)
  | remove(path: Text)

// The edit at this position in the list, counting from 0, has a path that isn't a JSON Pointer, or
// that it can't apply to.
pub data InvalidEdit { position: Size, path: Text }

pub InvalidEdit is Shown {
  fn text(self) -> Text { "edit {@position} can't apply at {json.quote(@path)}" }
}

fn Edit.path(self) -> Str {
  match self {
    :replace(path, _) | :add(path, _) | :remove(path) => path
  }
}

fn Edit.value(self) -> read Tree? {
  match self {
    :replace(_, value) | :add(_, value) => value
    :remove(_) => none
  }
}

pub fn apply<E>(
  edit record: Sketch,
  edit ties: Ties,
  change: Edit,
  position: Size,
  fetch: fn(Id) -> Text? fails E,
) fails E | ReadError | InvalidEdit {
  invalid = InvalidEdit { position, path: change.path() }
  var steps = pointer.parse(change.path()) catch _ { fail invalid }
  last = steps.pop() else {
    _ = record.detach(sketch.root)
    return record.set(sketch.root, change.value() else fail invalid)
  }

  var parent = sketch.root
  for step in steps { parent = record.child(parent, step, fetch) else fail invalid }
  record.enter(parent, fetch)
  key = key_in(record, parent, last, change) else fail invalid
  is_new = match key {
    :index(_) => change is :add(_, _)
    :name(name) => record.child(parent, name, fetch) is none
  }

  if is_new and change is not :add(_, _) { fail invalid }

  // Values are untied while the hints still lead to them, and then tied where they've moved to.
  shifted = shifted_by(change, key, record.length(parent))
  ties.release_around(edit record, steps, fetch)
  ties.release_shifted(edit record, steps, shifted, fetch)

  step = if key is :index(index) { "{index}" } else { last }
  crossings = ties.crossings(edit record, steps, step)
  if not is_new and crossings.is_empty() and key is :index(index) {
    record.forget_lone_item(parent, index, fetch)
  }

  target = if is_new {
    record.insert(parent, key, fetch)
  } else {
    record.child(parent, step, fetch) else panic("the key was checked")
  }

  before = record.detach(target)
  for crossing in crossings {
    ties.settle(edit record, crossing, before, change.value(), fetch)
  }

  match change.value() {
    some(value) => record.set(target, value)
    none => record.remove(parent, key)
  }

  ties.release_shifted(edit record, steps, shifted, fetch)
}

// The indexes that have another item after the edit, if it moves any of a list's items.
fn shifted_by(change: Edit, key: Key, length: Size?) -> Shift? {
  :index(from) = key else return none
  to = match change {
    :replace(_, _) => return none
    :add(_, _) => (try length) + 1
    :remove(_) => try length
  }

  if to - from > 1 { Shift { from, to } } else { none }
}

// What the last step of an edit's path names in this parent.
fn key_in(record: Sketch, parent: Ref, step: Str, change: Edit) -> Key? {
  if record.parts[parent] is :object(_) | :wide_object(_) { return :name(step) }
  length = try record.length(parent)
  index = if step == "-" { length } else { try pointer.index(step) }
  if index < length or index == length and change is :add(_, _) { :index(index) } else { none }
}
