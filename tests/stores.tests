// A store that holds one record, beside a plain copy of the record that gets the same edits. The
// plain edits are written from the ticket's words, and all of this uses only what a caller can.

import json { Tree }
import splitter { Edit, Id, Rules, Split }
import ../helpers { parse, unstamped_root }

// Returns none if the edit can't apply.
pub fn edited(take record: Tree, change: Edit) -> Tree? {
  path = match change {
    :replace(path, _) | :add(path, _) | :remove(path) => path
    :move(from, to) => return moved(record, from, to)
  }

  if path.is_empty() {
    return match change {
      :replace(_, value) | :add(_, value) => value
      else => none
    }
  }

  if edit_inside(edit record, try steps_in(path), change) { record } else { none }
}

fn steps_in(path: Str) -> List<Text>? {
  if path.is_empty() { return [] }
  if not path.starts_with("/") or path.replace("~0", "_").replace("~1", "_").contains("~") {
    return none
  }

  path[1..].split('/').map(step => step.replace("~1", "/").replace("~0", "~"))
}

fn moved(take record: Tree, from: Str, to: Str) -> Tree? {
  value = try value_at(record, from)
  if from == to { return record }
  if to.starts_with("{from}/") { return none }
  edited(try edited(record, :remove(from)), :add(to, value))
}

pub fn value_at(record: Tree, path: Str) -> Tree? { value_inside(record, try steps_in(path)) }

fn value_inside(value: Tree, steps: [Text]) -> Tree? {
  [step, ..] = steps else return value
  :list(items) = value else return value_inside(try value.get(step), steps[1..])
  at = try step.to_int()
  if step == "{at}" { value_inside(try items.get(at), steps[1..]) } else { none }
}

fn edit_inside(edit value: Tree, steps: [Text], change: Edit) -> Bool {
  step = steps[0]
  if edit value is :list(items) {
    at = if step == "-" { items.size } else { step.to_int() else return false }
    if at < 0 or step != "-" and step != "{at}" { return false }
    if steps.size > 1 {
      return at < items.size and edit_inside(edit items[at], steps[1..], change)
    }

    match change {
      :add(_, new) if at <= items.size => items.insert(at, new)
      :replace(_, new) if at < items.size => items[at] = new
      :remove(_) if at < items.size => _ = items.remove(at)
      else => return false
    }

    return true
  }

  if steps.size > 1 {
    return value.get(step) is not none
      and value.edit_at([step], inner => edit_inside(edit inner, steps[1..], change)) == true
  }

  match change {
    :add(_, new) => value.put(step, new)
    :replace(_, new) => value.get(step) is not none and value.put(step, new)
    :remove(_) => value.remove(step) is not none
    :move(_, _) => panic("it's made as a remove and an add")
  }
}

pub fn replacing(path: Str, value: Str) -> Edit { :replace(path, parse(value)) }

pub fn adding(path: Str, value: Str) -> Edit { :add(path, parse(value)) }

pub data Store { rules: Rules, bodies: Map<Id, Text>, root: Id, record: Tree }

// How many pieces a call fetched, and how many it gave to be written.
pub data Cost { fetched: Int, written: Int }

pub fn Cost.is_within(self, fetched: Int, written: Int) -> Bool {
  @fetched <= fetched and @written <= written
}

pub fn Store.new(take record: Tree, take rules: Rules) -> Store {
  cut = splitter.split(record, rules)
  bodies = Map.of(cut.pieces.values(), piece => (piece.id, piece.body))
  Store { rules, bodies, root: cut.root, record }
}

// The same, as a copy of the package stored it before roots kept a stamp of their hints.
pub fn Store.unstamped(take record: Tree, take rules: Rules) -> Store {
  (root, body) = unstamped_root(splitter.split(record, rules))
  var store = Store(record, rules)
  _ = store.bodies.swap_remove(store.root)
  store.bodies[root] = body
  store.root = root
  store
}

// Makes the edits in one call, stores the result, and checks what every call promises of its
// fetches and its writes.
pub fn Store.apply(edit self, changes: [Edit]) -> Cost {
  var fetched = Set<Id>()
  version = splitter.apply(@root, changes, @rules, id => {
    expect fetched.add(id)
    @bodies.get(id)
  })

  var unwritten = Set.of(version.write.map(piece => piece.id))
  expect unwritten.size == version.write.size
  for piece in version.write {
    expect @rules.measure(piece.body) <= @rules.limit and not fetched.has(piece.id)

    // A new value may have a piece in common with a part that wasn't fetched, and is stored.
    expect not unwritten.any(id => piece.body.contains(id) and not @bodies.has(id))
    expect piece.id == version.root
      or version.write.any(other => other.body.contains(piece.id))
      or @bodies.has(piece.id)

    _ = unwritten.swap_remove(piece.id)
    @bodies[piece.id] = piece.body
  }

  @root = version.root
  for change in changes {
    @record = edited(replace(edit @record, :null), change) else panic("it was accepted")
  }

  Cost { fetched: fetched.size, written: version.write.size }
}

pub fn Store.read(self, path: Str = "") -> Tree? {
  splitter.read(@root, path, id => @bodies.get(id))
}

pub fn Store.is_right(self) -> Bool { @read() == @record }

pub fn Store.pieces_for(self, path: Str = "") -> List<Id> {
  splitter.pieces_for(@root, path, id => @bodies.get(id))
}
