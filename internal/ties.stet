// Finds the values that hints tie to those that an edit touches, without fetching the others.
//
// It relies on the stored version having kept the hints. So wherever a hint applies, any one of its
// values says where they all are:
// - If it's in its own place, the rest are in the same piece, and so are in view too.
// - If it's a link to a group's piece, so are the rest. They're all found and released, since a
//   change to that piece changes every link to it.
// - If it's a slot, so are the rest. They can stay hidden, and new values join that group.

part ties_moves, ties_shifts

import json { Tree }
import ./format { Label }
import ./groups { Groups, Hint, Match }
import ./piece { Id, ReadError }
import ./pointer { InvalidPath }
import ./rules { Rules }
import ./sketch { Ref, Sketch }
import ./survey { Holder, Place, Survey }

pub type Ties {
  hints: List<Hint>,
  pub readonly stamp: Text?,
  // For each hint, the first of its twins, which may be itself. Twins ask the same of different
  // places, so a group may move from one to another, and keep its label.
  kinds: List<Size>,
  // By kind and base, where an earlier edit has already found the tied values, and which of the
  // sketch's groups has them if they have slots.
  settled: Map<(Size, Ref), Size?> = Map(),
  // The hints that a shift has left loose, by the value that has the instances which it touched.
  loose: Map<Ref, Set<Inner>> = Map(),
}

pub fn Ties.new(rules: Rules) -> Ties fails InvalidPath {
  hints = groups.parse(rules.inseparable)
  Ties { hints, stamp: rules.stamp(), kinds: kinds_of(hints) }
}

// One place where a hint applies.
data Instance { hint: Size, base: Place }

// An instance whose base is above some place, and whose patterns go on from there as `tails`.
pub data Crossing { instance: Instance, place: Place, tails: List<List<Text>> }

// Whether a new value at its place would have any of the instance's values.
pub fn Crossing.matches(self, value: Tree) -> Bool {
  @tails.any(tail => not groups.matches("", value, tail).is_empty())
}

// Twins that have the same base have the same values.
fn Ties.key(self, instance: Instance) -> (Size, Ref) { (@kinds[instance.hint], instance.base.at) }

// The group with slots that an instance's values are known to be in. It takes no search to find one
// that's named at the instance's own base.
fn Ties.group_of(self, record: Sketch, instance: Instance) -> Size? {
  group = try (@named_group(record, instance) else try @settled.get(@key(instance)))
  if record.groups[group].is_dissolved { none } else { group }
}

fn Ties.named_group(self, record: Sketch, instance: Instance) -> Size? {
  named = record.groups_around(instance.base.at)
  named.first_where(number => @kinds.get(record.groups[number].label) == @kinds[instance.hint])
}

fn is_match(pattern: [Text], steps: [Text]) -> Bool {
  if pattern.size < steps.size { return false }
  for at, step in steps {
    if pattern[at] != "*" and pattern[at] != step { return false }
  }

  true
}

// How a hint's patterns go on from the value at `steps`.
fn next_steps(hint: Hint, steps: [Text]) -> List<Text> {
  depth = min(hint.common.size, steps.size)
  if not is_match(hint.common, steps[..depth]) { return [] }
  if hint.common.get(steps.size) is some(step) { return [step] }
  below = steps[depth..]
  hint.rests.filter_map(rest => if is_match(rest, below) { rest.get(below.size) } else { none })
}

// The instances that may tie what's at `step` in the value at `steps` to something outside it,
// apart from any that are loose.
pub fn Ties.crossings(self, edit record: Sketch, steps: [Text], step: Str) -> List<Crossing> {
  trail = survey.trail(edit record, steps)
  parent = trail[steps.size]
  place = Place { ..parent, path: pointer.child(parent.path, step) }
  all_steps = steps + [Text(step)]
  @hints.filter_map(hint => {
    depth = hint.common.size
    base = try trail.get(depth)
    if base.holder is not none or not is_match(hint.common, steps[..depth]) { return none }
    if @is_loose(hint, trail) { return none }
    below = all_steps[depth..]
    tails = hint.rests.filter(rest => is_match(rest, below)).map(rest => copy rest[below.size..])
    if tails.is_empty() { return none }
    Crossing { instance: Instance { hint: hint.position, base }, place, tails }
  })
}

// Finds where an instance's values are, if an edit takes one away or brings one. `before` is what
// it has taken out, and `brings_one` says whether what it will put there has any of them.
// allow(may-not-terminate): each pass opens a piece, and an id fixes all that's behind it.
pub fn Ties.settle<E>(
  edit self,
  edit record: Sketch,
  crossing: Crossing,
  before: Ref,
  brings_one: Bool,
  fetch: fn(Id) -> Text? fails E,
) fails E | ReadError {
  Instance { hint, base } = crossing.instance
  key = @key(crossing.instance)
  if @settled.has(key) or @group_of(record, crossing.instance) is not none { return }

  // The search doubles, so that it neither goes far past the first value nor starts often.
  var batch = 1, group: Size? = none
  loop {
    inside = survey.look(edit record, Place { ..crossing.place, at: before }, crossing.tails)
    if not brings_one and inside.found.is_empty() and inside.hidden.is_empty() { return }
    outside = survey.look(edit record, base, @hints[hint].rests)
    if (inside.found.first() else outside.found.first()) is some(one) {
      group = one.holder?.group
      if one.holder is not none and group is none {
        @release(edit record, [crossing.instance], fetch)
      }

      break
    }

    if outside.hidden.is_empty() { break }

    // What was taken out is only fetched to spare a longer search of the rest.
    is_inside_less = not brings_one and inside.hidden.size < outside.hidden.size
    hidden = if is_inside_less { inside.hidden } else { outside.hidden }
    for one in hidden.first_items(batch) { record.open(one, fetch) }
    batch = min(2 * batch, max(hidden.size, 2))
  }

  @settled[key] = group
}

// Prepares to change something inside the value at `steps`, which may have a link to its group.
pub fn Ties.release_around<E>(
  self,
  edit record: Sketch,
  steps: [Text],
  fetch: fn(Id) -> Text? fails E,
) fails E | ReadError {
  holder = survey.trail(edit record, steps)[steps.size].holder else return
  if holder.group is not none { return }
  @release(edit record, @release_one(edit record, holder, fetch), fetch)
}

// The hint's instances whose bases these steps lead to from a value.
fn instances_in<E>(
  edit record: Sketch,
  value: Place,
  hint: Size,
  steps: [Text],
  fetch: fn(Id) -> Text? fails E,
) -> List<Instance> fails E | ReadError {
  survey.find_all(edit record, value, [copy steps], fetch).map(base => Instance { hint, base })
}

// Brings these instances' values into view and back to their own places, and then those of every
// instance that shared a group with them.
// allow(may-not-terminate): each instance is released once.
fn Ties.release<E>(
  self,
  edit record: Sketch,
  take waiting: List<Instance>,
  fetch: fn(Id) -> Text? fails E,
) fails E | ReadError {
  var done = Set<(Size, Ref)>()
  while waiting.pop() is some(instance) {
    if instance.base.holder is not none or not done.add((instance.hint, instance.base.at)) {
      continue
    }

    // Its group may have only other hints' values left, but still has its label.
    if @named_group(record, instance) is some(group) { record.dissolve(group, fetch) }
    for place in survey.find_all(edit record, instance.base, @hints[instance.hint].rests, fetch) {
      for holder in survey.holders(edit record, place, fetch) {
        waiting.append(@release_one(edit record, holder, fetch))
      }
    }
  }
}

// Releases one of a group's values, and returns the instances that tie it to any that are left.
fn Ties.release_one<E>(
  self,
  edit record: Sketch,
  holder: Holder,
  fetch: fn(Id) -> Text? fails E,
) -> List<Instance> fails E | ReadError {
  if not record.stand_ins.has(holder.at) { return [] }
  if holder.group is some(group) {
    record.dissolve(group, fetch)
    return []
  }

  record.release(holder.at, fetch)
  var steps = pointer.steps_of(holder.path)
  last = steps.pop() else return []
  @crossings(edit record, steps, last).filter_map(crossing => {
    inside = survey.look(edit record, Place { ..crossing.place, at: holder.at }, crossing.tails)
    if inside.found.is_empty() { none } else { crossing.instance }
  })
}

// The wide objects whose members a wildcard has put in this list of tied values by name, where a
// split has them in the record's order.
pub fn Ties.out_of_order(self, edit record: Sketch, paths: [Text]) -> List<Ref> {
  var objects = Set<Ref>()
  for at in 1..paths.size {
    (one, next) = (pointer.steps_of(paths[at - 1]), pointer.steps_of(paths[at]))
    var depth = 0
    while one.get(depth) == next.get(depth) { depth += 1 }
    parent = survey.trail(edit record, one[..depth])[depth].at
    if record.parts[parent] is :wide_object(wide)
        and wide.order is not none
        and @hints.any(hint => next_steps(hint, one[..depth]).has("*")) {
      objects.add(parent)
    }
  }

  objects.keys()
}

// What the hints ask of the values that are in view.
pub data Plan {
  groups: Groups,
  values: Map<Ref, Tree>,
  // The values that belong in one of the sketch's groups, and so aren't for the cutter to place.
  joining: Map<Ref, Size>,
  // The values of each instance that has only links, and all of them in view.
  linked: List<List<Holder>>,
}

// Once the edits have been made, the values in view are all that an instance has, apart from any
// that have slots.
// allow(may-not-terminate): each pass dissolves a group.
pub fn Ties.plan<E>(self, edit record: Sketch, fetch: fn(Id) -> Text? fails E) -> Plan
    fails E | ReadError {
  loop {
    (found, linked) = @in_view(edit record)
    var values = Map<Ref, Tree>()
    for at in found.flat_map(((_, places)) => places.map(place => place.at))
        + record.fetched_slots() {
      if not values.has(at) { values[at] = record.value_of(at, fetch) }
    }

    joined = groups.join(found.map(((instance, places)) => groups.Instance {
      origin: @hints[instance.hint].origin(instance.base.path),
      tied: places.map(place => Match { path: place.path, value: values[place.at] }),
    }))

    // For each of those groups, the stored ones that it has values of.
    var stored = List.filled(joined.all.size, Set<Size>())
    for (instance, places) in found {
      edit numbers = stored[joined.around(places[0].path)]
      if @group_of(record, instance) is some(number) { numbers.add(number) }
      numbers.extend(places.filter_map(place => place.holder?.group))
    }

    // Two groups' slots can't be merged without seeing them all.
    merging = stored.filter(numbers => numbers.size > 1).flat_map(numbers => numbers.keys())
    in_the_way = merging + clashing(record, joined)
    for number in in_the_way { record.dissolve(number, fetch) }
    if not in_the_way.is_empty() { continue }

    var joining = Map<Ref, Size>()
    for (_, places) in found {
      [number] = stored[joined.around(places[0].path)].keys() else continue
      for place in places { joining[place.at] = number }
    }

    return Plan { groups: joined, values, joining, linked }
  }
}

// The stored groups that have the label of one that's named around or inside them, or that may be.
// The inner one would take the other's slots for its own. It only happens if the groups were made
// under different hints, and one that's still hidden does no harm, since no slot has moved into it.
fn clashing(record: Sketch, planned: Groups) -> List<Size> {
  var named = Map<(Label, Text), Size?>()
  for group in planned.all { named[(group.origin.hint, group.origin.base)] = none }
  for (number, base) in survey.groups_in_view(record) {
    named[(record.groups[number].label, base)] = number
  }

  named.filter_map(((label, base), inner) => {
    outer = try pointer.ancestors(base).filter_map(path => named.get((label, Text(path)))).first()
    inner else outer
  })
}

// Returns each instance with those of its values that have been fetched and have no link, and then
// what a plan has as `linked`.
fn Ties.in_view(self, edit record: Sketch) -> (List<(Instance, List<Place>)>, List<List<Holder>>) {
  var fetched = List<(Instance, List<Place>)>(), linked = List<List<Holder>>()
  for hint in @hints {
    for base in survey.look(edit record, Place.root(record), [hint.common]).found {
      Survey { found, hidden } = survey.look(edit record, base, hint.rests)
      links = found.filter_map(place => place.holder).filter(holder => holder.group is none)
      if not links.is_empty() {
        if hidden.is_empty() { linked.push(links) }
        continue
      }

      places = found.filter(place => record.parts[place.at] is not :group_item(_, _))
      if not places.is_empty() {
        fetched.push((Instance { hint: hint.position, base }, places))
      }
    }
  }

  (fetched, linked)
}
