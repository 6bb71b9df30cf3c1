// Keeps the hints that name a list's items by position, when edits shift those items.
//
// The first shift releases such a hint's values, while it still leads to them, and leaves it loose.
// It then has no group to look after, so other edits ignore it. What it names once they've all been
// made is released too, for the cutter to tie. So it takes two searches, however many shifts come
// between them.

part of ties

// The indexes from..to of a list.
pub data Shift { from: Size, to: Int }

// Prepares to shift these items of the list at `steps`.
pub fn Ties.loosen<E>(
  edit self,
  edit record: Sketch,
  steps: [Text],
  shift: Shift,
  fetch: fn(Id) -> Text? fails E,
) fails E | ReadError {
  trail = survey.trail(edit record, steps)
  var instances = List<Instance>(), loosened = List<(Ref, Inner)>()
  for hint in @hints {
    if @is_loose(hint, trail) { continue }
    indexes = next_steps(hint, steps).filter_map(step => pointer.index(step))
    if not indexes.any(index => shift.from <= index < shift.to) { continue }
    depth = min(hint.common.size, steps.size)
    instances.append(
      instances_in(edit record, trail[depth], hint.position, hint.common[depth..], fetch)
    )
    loosened.push((trail[depth].at, @inner_from(hint, depth)))
  }

  @release(edit record, instances, fetch)
  for (at, inner) in loosened { @loose.get_or_insert(at, Set()).add(inner) }
}

// Whether a hint is loose in any of these values, which lead down from the root along its patterns.
fn Ties.is_loose(self, hint: Hint, trail: [Place]) -> Bool {
  for depth, place in trail.first_items(hint.common.size + 1) {
    if @loose.get(place.at) is some(inside) and inside.has(@inner_from(hint, depth)) { return true }
  }

  false
}

// Releases what the loose hints name, now that all of the edits have been made.
pub fn Ties.finish_shifts<E>(edit self, edit record: Sketch, fetch: fn(Id) -> Text? fails E)
    fails E | ReadError {
  loose = replace(edit @loose, Map())
  anywhere = Set.of(loose.values().flat_map(inside => inside.keys()))
  var instances = List<Instance>()
  for hint in @hints {
    for depth in 0..=hint.common.size {
      inner = @inner_from(hint, depth)
      if not anywhere.has(inner) { continue }
      for place in survey.look(edit record, Place.root(record), [copy hint.common[..depth]]).found {
        if loose.get(place.at) is some(inside) and inside.has(inner) {
          instances.append(instances_in(edit record, place, hint.position, inner.steps, fetch))
        }
      }
    }
  }

  @release(edit record, instances, fetch)
}
