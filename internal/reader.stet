// Follows links to read a stored record. Every body that a store returns goes through `open`.

import json { Tree }
import ./format { Node }
import ./piece { Id, ReadError }

// Remembers the pieces that it has opened, so that each is fetched once.
pub type Reader { opened: Map<Id, Frozen<Node>> }

// Levels of nesting and links together. This keeps forged pieces from overflowing the stack.
const max_steps = 999

pub fn Reader.new() -> Reader { Reader { opened: Map() } }

fn Reader.open<E>(edit self, id: Id, fetch: fn(Id) -> Text? fails E) -> Frozen<Node> {
  if @opened.get(id) is some(node) { return node }
  node = Frozen.of(format.decode(piece.verify(id, fetch(id))))
  @opened[id] = node
  node
}

// Returns the value that a node stands for, with all of its links followed.
pub fn Reader.expand<E>(edit self, node: Node, fetch: fn(Id) -> Text? fails E) -> Tree {
  max_depth max_steps

  match node {
    :scalar(value) => value
    :link(id) => @expand(@open(id, fetch).value, fetch)
    :list(items) => :list(items.map(item => @expand(item, fetch)))
    :object(members) =>
      json.from_members(members.map(((name, value)) => (name[..], @expand(value, fetch))))
  }
}
