// The pieces that a read has opened. Everything that it learns from a store comes through here.

import ./format { Node }
import ./piece { Id, Piece, ReadError }

pub type Shelf { nodes: Map<Id, Frozen<Node>> = Map() }
  claim every id, node in @nodes { is_contents_of(node.value, id) }

// Whether this is what some body with that hash says.
pub spec fn is_contents_of(node: Node, id: Id) -> Bool {
  any source: Piece {
    source.id == id and format.decode(source) returns decoded and identical(decoded, node)
  }
}

pub fn Shelf.new() -> Shelf { Shelf {} }

// The pieces that have been opened, in the order that they were fetched.
pub fn Shelf.ids(self) -> List<Id> { @nodes.keys() }

// Returns what's in a piece that has been opened.
pub fn Shelf.get(self, id: Id) -> read Node? {
  from self

  (try @nodes.get(id)).value
}

// Returns what's in a piece, which is fetched only the first time.
pub fn Shelf.open<E>(edit self, id: Id, fetch: fn(Id) -> Text? fails E) -> Frozen<Node>
    fails E | ReadError {
  claim if succeeds { is_contents_of(result.value, id) }

  if @nodes.get(id) is some(node) { return node }
  node = Frozen.of(format.decode(piece.verify(id, fetch(id))))
  @nodes[id] = node
  node
}
