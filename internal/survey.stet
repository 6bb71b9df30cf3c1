// Matches a hint's patterns against a sketch, as far as it has been opened.

import ./piece { Id, ReadError }
import ./pointer
import ./sketch { Hidden, Ref, Sketch }

// A value in a sketch. If it's stored in a group's piece, `holder` is the group's value that it is,
// or lies inside.
pub data Place { at: Ref, path: Text, holder: Holder? = none }

// `group` is one of the sketch's, or none if the value has a link and not a slot.
pub data Holder { at: Ref, path: Text, group: Size? }

pub fn Place.root(record: Sketch) -> Place { Place { at: sketch.root, path: "" }.held_in(record) }

pub fn Place.child(self, step: Str, at: Ref, record: Sketch) -> Place {
  Place { at, path: pointer.child(@path, step), holder: @holder }.held_in(record)
}

// Opening a link may show that it leads to a stand-in, so the holder is looked for each time.
fn Place.held_in(take self, record: Sketch) -> Place {
  if @holder is none and record.stand_ins.get(@at) is some(stand_in) {
    @holder = Holder { at: @at, path: @path, group: stand_in.group }
  }

  self
}

// The places from the root to the end of these steps, which have to be in view.
pub fn trail(edit record: Sketch, steps: [Text]) -> List<Place> {
  var places: List<Place> = [Place.root(record)]
  for depth, step in steps {
    :found(at) = record.look(places[depth].at, step) else panic("the path has been opened")
    places.push(places[depth].child(step, at, record))
  }

  places
}

// The matches that are in view, and what may hide others.
pub data Survey { found: List<Place> = [], hidden: List<Hidden> = [] }

pub fn look(edit record: Sketch, start: Place, patterns: [List<Text>]) -> Survey {
  var survey = Survey {}
  for steps in patterns { survey.add(edit record, start.held_in(record), steps) }
  survey
}

// The step "*" matches every item or member.
// allow(may-not-terminate): each call takes one of the steps.
fn Survey.add(edit self, edit record: Sketch, place: Place, steps: [Text]) {
  [step, ..] = steps else {
    match record.parts[place.at] {
      :vacant => {}
      :link(_, _) => @hidden.push(:value(place.at))
      else => @found.push(place)
    }

    return
  }

  if step == "*" {
    record.take_apart(place.at)
    children = record.children(place.at)
    @hidden.extend(children.hidden)
    for child in children.shown {
      @add(edit record, place.child(child.name, child.value, record), steps[1..])
    }

    return
  }

  match record.look(place.at, step) {
    :found(at) => @add(edit record, place.child(step, at, record), steps[1..])
    :hidden(hidden) => @hidden.push(hidden)
    :absent => {}
  }
}

// Returns every match, and fetches whatever that takes.
// allow(may-not-terminate): each pass opens a piece, and an id fixes all that's behind it.
pub fn find_all<E>(
  edit record: Sketch,
  start: Place,
  patterns: [List<Text>],
  fetch: fn(Id) -> Text? fails E,
) -> List<Place> fails E | ReadError {
  loop {
    Survey { found, hidden } = look(edit record, start, patterns)
    if hidden.is_empty() { return found }
    for one in hidden { record.open(one, fetch) }
  }
}

// The sketch's groups that are named in view, each with the path of its base.
// allow(may-not-terminate): each pass goes further into the record.
pub fn groups_in_view(record: Sketch) -> List<(Size, Text)> {
  var found = List<(Size, Text)>(), waiting: List<Place> = [Place.root(record)]
  if record.groups.is_empty() { return found }
  while waiting.pop() is some(place) {
    for group in record.groups_around(place.at) { found.push((group, place.path)) }
    for child in record.children(place.at).shown {
      waiting.push(place.child(child.name, child.value, record))
    }
  }

  found
}

// Fetches all of a value, and returns the group's values that it's in or that are in it. Partway
// through a call, moves may have made it any number of levels deep.
// allow(may-not-terminate): each pass goes further into the record.
pub fn holders<E>(edit record: Sketch, start: Place, fetch: fn(Id) -> Text? fails E) -> List<Holder>
    fails E | ReadError {
  var found = List<Holder>(), waiting: List<Place> = [start]
  while waiting.pop() is some(place) {
    children = record.all_children(place.at, fetch)
    if place.held_in(record).holder is some(holder) {
      found.push(holder)
      continue
    }

    for child in reverse children { waiting.push(place.child(child.name, child.value, record)) }
  }

  found
}
