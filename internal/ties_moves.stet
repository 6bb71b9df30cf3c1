// Keeps the hints when a value moves. Its stand-ins go with it, so they're released.

part of ties

// A value that's being moved, and the places that it lay in, from the root down.
pub data Departure { at: Ref, around: List<Place>, groups: List<Size> }

// Prepares to move the value `at`, which is still inside the one at `steps`. No link then ties it
// to anything outside it.
pub fn Ties.depart<E>(
  edit self,
  edit record: Sketch,
  steps: [Text],
  at: Ref,
  crossings: [Crossing],
  fetch: fn(Id) -> Text? fails E,
) -> Departure fails E | ReadError {
  for crossing in crossings { @settle(edit record, crossing, at, false, fetch) }
  around = survey.trail(edit record, steps)
  Departure { at, around, groups: around.flat_map(place => record.groups_around(place.at)) }
}

// Puts a moved value in place of the one at `path`, which is `target`.
pub fn Ties.arrive<E>(
  edit self,
  edit record: Sketch,
  moved: Departure,
  path: [Text],
  target: Ref,
  crossings: [Crossing],
  fetch: fn(Id) -> Text? fails E,
) fails E | ReadError {
  before = record.detach(target)
  for crossing in crossings {
    inside =
      survey.find_all(edit record, Place { ..crossing.place, at: moved.at }, crossing.tails, fetch)
    @settle(edit record, crossing, before, not inside.is_empty(), fetch)
  }

  record.relocate(moved.at, target, moved.around.map(place => place.at))
  for hint in @hints { _ = @settled.swap_remove((hint.position, target)) }
  for group in moved.groups { record.release_slots(group, target, fetch) }
  if @hints.is_empty() { return }

  value = Place { ..survey.trail(edit record, path)[path.size], holder: none }
  for holder in survey.holders(edit record, value, fetch) {
    @release(edit record, @release_one(edit record, holder, fetch), fetch)
  }
}
