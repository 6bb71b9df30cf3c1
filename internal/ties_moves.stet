// Keeps the hints when a value moves. It's only searched for the hints that apply to it differently
// at the two ends, so the rest keep their groups, and cost no more than a remove and an add.
//
// A link to a group must only be where a hint leads to it, or a removed value could linger in the
// group's piece. So must a group's base, or its label could clash with another's. A slot may stay
// anywhere inside its base, since the links above it count it.

part of ties

// Hints are twins if they go on alike from their bases. But one label mustn't be named inside
// another, so any that can have groups also need bases that never nest.
fn kinds_of(hints: [Hint]) -> List<Size> {
  var kinds = hints.map(hint => hint.position), by_rests = Map<List<List<Text>>, List<Size>>()
  for hint in hints {
    by_rests.get_or_insert(hint.rests.sorted(), []).push(hint.position)
  }

  for _, alike in by_rests {
    first = alike[0]
    if not is_of_one_value(hints[first]) and may_nest(alike.map(at => hints[at].common)) {
      continue
    }

    for at in alike { kinds[at] = first }
  }

  kinds
}

// Whether it only keeps its base whole, and so has no group of its own.
fn is_of_one_value(hint: Hint) -> Bool { hint.rests.has([]) }

// False if each two of these patterns first differ at a step where neither has a wildcard. Once
// they're sorted, it's enough that neighbors do.
fn may_nest(take patterns: List<List<Text>>) -> Bool {
  patterns.sort()
  for at in 1..patterns.size {
    (one, next) = (patterns[at - 1], patterns[at])
    var depth = 0
    while depth < one.size and one.get(depth) == next.get(depth) { depth += 1 }
    if depth == one.size or one[depth] == "*" or next[depth] == "*" { return true }
  }

  false
}

// A hint that applies wholly inside some value, to what `steps` lead to from there. It stands for
// its twins too.
data Inner { hint: Size, steps: List<Text> }

fn Ties.inner_from(self, hint: Hint, depth: Size) -> Inner {
  Inner { hint: @kinds[hint.position], steps: hint.common[depth..] }
}

// Those that apply inside the value at `path`. One that's loose in the values `around` it doesn't.
fn Ties.inner(self, path: [Text], around: [Place]) -> Set<Inner> {
  Set.of(@hints.filter_map(hint => {
    if not is_match(hint.common, path) or @is_loose(hint, around) { return none }
    @inner_from(hint, path.size)
  }))
}

// What a crossing asks of the value at its place, wherever that is.
fn Crossing.demand(self) -> (Size, Ref, List<List<Text>>) {
  (@instance.hint, @instance.base.at, @tails)
}

// A value that's being moved, and what it leaves. `around` has the values that it lay in, from the
// root down, and `groups` those with slots that are named around them.
pub data Departure {
  at: Ref,
  around: List<Ref>,
  groups: List<Size>,
  crossings: List<Crossing>,
  inner: Set<Inner>,
}

// Prepares to move the value `at`, which is still at `path`. No link then ties it to anything
// outside it.
pub fn Ties.depart<E>(
  edit self,
  edit record: Sketch,
  at: Ref,
  path: [Text],
  take crossings: List<Crossing>,
  fetch: fn(Id) -> Text? fails E,
) -> Departure fails E | ReadError {
  for crossing in crossings { @settle(edit record, crossing, at, false, fetch) }
  trail = survey.trail(edit record, path)
  around = trail[..path.size].map(place => place.at)
  groups = around.flat_map(outer => record.groups_around(outer))
  Departure { at, around, groups, crossings, inner: @inner(path, trail[..path.size]) }
}

// Puts a moved value in place of `target`, which is at `path`.
pub fn Ties.arrive<E>(
  edit self,
  edit record: Sketch,
  moved: Departure,
  target: Ref,
  path: [Text],
  crossings: [Crossing],
  fetch: fn(Id) -> Text? fails E,
) fails E | ReadError {
  // These patterns lead to the parts of it that are tied to something new.
  var patterns = List<List<Text>>()
  kept = Set.of(moved.crossings.map(crossing => crossing.demand()))
  before = record.detach(target)
  for crossing in crossings {
    start = Place { ..crossing.place, at: moved.at }
    brings_one = not kept.has(crossing.demand())
      and not survey.find_all(edit record, start, crossing.tails, fetch).is_empty()
    if brings_one { patterns.extend(crossing.tails) }
    @settle(edit record, crossing, before, brings_one, fetch)
  }

  record.relocate(moved.at, target, moved.around)
  for kind in @kinds { @settled.swap_remove((kind, target)) }
  for kind in @kinds {
    if @settled.swap_remove((kind, moved.at)) is some(group) { @settled[(kind, target)] = group }
  }

  _ = @loose.swap_remove(target)
  if @loose.swap_remove(moved.at) is some(inside) { @loose[target] = inside }

  // If it's now inside a tied value, all of it is.
  trail = survey.trail(edit record, path)
  if trail[..path.size].any(place => place.holder is not none) or @ties_around(path) {
    patterns.push([])
  }

  value = Place { at: target, path: trail[path.size].path }
  holders = survey.find_all(edit record, value, patterns, fetch)
    .flat_map(place => survey.holders(edit record, place, fetch))

  // It keeps an outer group's slots only if it's tied as before, or that spares fetching them.
  is_tied_alike = kept == Set.of(crossings.map(crossing => crossing.demand()))
  for group in moved.groups {
    may_stay = trail[..path.size].any(place => record.groups_around(place.at).has(group))
    if not (may_stay and (is_tied_alike or record.hides_slots(group, target))) {
      record.release_slots(group, target, fetch)
    }
  }

  inner = @inner(path, trail[..path.size])
  var instances = @changed_inside(edit record, value, moved.inner, inner, fetch)
  for holder in holders { instances.append(@release_one(edit record, holder, fetch)) }
  @release(edit record, instances, fetch)
}

// Whether a hint names a value that the one at `path` lies inside.
fn Ties.ties_around(self, path: [Text]) -> Bool {
  @hints.any(hint => hint.rests.any(rest => {
    size = hint.common.size + rest.size
    size < path.size and is_match((copy hint.common) + rest, path[..size])
  }))
}

// The instances in a moved value that begin or cease to apply. One that ceases is only looked
// for if it may have a group.
fn Ties.changed_inside<E>(
  self,
  edit record: Sketch,
  value: Place,
  before: Set<Inner>,
  after: Set<Inner>,
  fetch: fn(Id) -> Text? fails E,
) -> List<Instance> fails E | ReadError {
  lost = before.difference(after).keys().filter(inner => not is_of_one_value(@hints[inner.hint]))
  (lost + after.difference(before).keys()).flat_map(
    inner => instances_in(edit record, value, inner.hint, inner.steps, fetch)
  )
}
