// Works out which of a record's values the caller's hints tie together.

import graph { UnionFind }
import json { Tree }
import ./format
import ./pointer { InvalidPath }

// Values that have to be whole, and in one piece. None of them is inside another.
pub data Group { paths: List<Text> = [], values: List<Text> = [], origin: Origin }

// Where a hint applies: the path of a value that matches the steps which all of its patterns start
// with, and the hint's position among the hints.
//
// A group's origin is the outermost of those that made it. So all of its values are inside `base`,
// and no other group that has values there has the same `hint`. Neither depends on the values.
pub data Origin { base: Text, hint: Size, has_wildcard: Bool }

// The least comes first. Of hints with one base, one with a wildcard is likelier to stay in the
// group when a value is removed.
fn Origin.rank(self) -> (Size, Bool, Size) { (@base.size, not @has_wildcard, @hint) }

// Says which group a value is in, and which of the group's values it is.
pub data Membership { group: Size, position: Size }

pub type Groups {
  pub readonly all: List<Group> = [],
  memberships: Map<Text, Membership> = Map(),
  // The paths of the lists and objects that have a group's value somewhere inside.
  holders: Set<Text> = Set(),
}

pub data Match { path: Text, value: read Tree }

// What a hint ties together in one place.
pub data Instance { origin: Origin, tied: List<Match> }

// A hint applies once to each value that matches the `common` steps, which all of its patterns
// start with. `rests` has what's left of each pattern.
pub data Hint { position: Size, common: List<Text>, rests: List<List<Text>> }

pub fn parse(hints: [List<Text>]) -> List<Hint> fails InvalidPath {
  List.filled_by(hints.size, position => {
    patterns = hints[position].map(pattern => pointer.parse(pattern))
    [first, ..] = patterns else return Hint { position, common: [], rests: [] }
    var size = 0
    while size < first.size and patterns.all(steps => steps.get(size) == first[size]) { size += 1 }
    Hint { position, common: first[..size], rests: patterns.map(steps => copy steps[size..]) }
  })
}

pub fn Hint.origin(self, take base: Text) -> Origin {
  Origin { base, hint: @position, has_wildcard: @rests.any(steps => steps.has("*")) }
}

pub fn find(record: Tree, hints: [List<Text>]) -> Groups fails InvalidPath {
  join(parse(hints).flat_map(hint => instances(record, hint)))
}

// Hints that share a value, or of which one names a value inside the other's, make one group.
pub fn join(take all: List<Instance>) -> Groups {
  var found = List<Match>(), numbers = Map<Text, Size>(), ties = UnionFind()
  var origins = List<(Size, Origin)>()
  for instance in take all {
    Instance { origin, tied } = take instance
    for one in tied {
      if not numbers.has(one.path) {
        numbers[one.path] = found.size
        found.push(one)
      }

      _ = ties.union(numbers[tied[0].path], numbers[one.path])
    }

    if tied is [first, ..] { origins.push((numbers[first.path], origin)) }
  }

  var outermost = List<Size>()
  for number, one in found {
    outer = pointer.ancestors(one.path).filter_map(path => numbers.get(path))
    if outer is [other, ..] { _ = ties.union(number, other) } else { outermost.push(number) }
  }

  var origin_of_tie = Map<Size, Origin>()
  for (number, origin) in take origins {
    tie = ties.find(number)
    if origin_of_tie.get(tie) is some(best) and best.rank() <= origin.rank() { continue }
    origin_of_tie[tie] = origin
  }

  var groups = Groups {}, group_of_tie = Map<Size, Size>()
  for number in outermost {
    tie = ties.find(number)
    group = group_of_tie.get_or_insert(tie, groups.all.size)
    if group == groups.all.size { groups.all.push(Group { origin: origin_of_tie[tie] }) }
    groups.add(group, found[number])
  }

  groups
}

pub fn Groups.membership(self, path: Str) -> Membership? { @memberships.get(path) }

// The group of a value that a hint has matched, which may lie inside another of the group's.
pub fn Groups.around(self, path: Str) -> Size {
  members = (pointer.ancestors(path) + [path]).filter_map(outer => @membership(outer))
  members[0].group
}

pub fn Groups.has_any_inside(self, path: Str) -> Bool { @holders.has(path) }

fn Groups.add(edit self, group: Size, member: Match) {
  @memberships[member.path] = Membership { group, position: @all[group].paths.size }
  for path in pointer.ancestors(member.path) { @holders.add(path) }

  var text = ""
  format.write(edit text, member.value)
  @all[group].paths.push(member.path)
  @all[group].values.push(text)
}

fn instances(record: Tree, hint: Hint) -> List<Instance> {
  from record

  matches("", record, hint.common).map(base => Instance {
    origin: hint.origin(base.path),
    tied: hint.rests.flat_map(steps => matches(base.path, base.value, steps)),
  })
}

pub fn matches(path: Str, value: Tree, steps: [Text]) -> List<Match> {
  from value

  var found: List<Match> = [Match { path, value }]
  for step in steps {
    found = found.flat_map(parent => children(parent.path, parent.value, step))
  }

  found
}

// The step "*" matches every item or member.
fn children(path: Str, parent: Tree, step: Str) -> List<Match> {
  from parent

  var found = List<Match>()
  match parent {
    :list(items) if step == "*" => for at, value in items {
      found.push(Match { path: pointer.child(path, "{at}"), value })
    }
    :object(fields) if step == "*" => for at, name in fields.names {
      found.push(Match { path: pointer.child(path, name), value: fields.values[at] })
    }
    :list(items) => if pointer.index(step) is some(at) and at < items.size {
      found.push(Match { path: pointer.child(path, step), value: items[at] })
    }
    else => if parent.get(step) is some(value) {
      found.push(Match { path: pointer.child(path, step), value })
    }
  }

  found
}
