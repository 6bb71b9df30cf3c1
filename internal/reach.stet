// Finds the pieces that versions need, by their links alone, without building their records.

import ./format { Node }
import ./piece { Id, ReadError }
import ./shelf { Shelf, is_contents_of }

// Some pieces, each with the ids that it names.
pub type Links = Map<Id, List<Id>>

// Whether these are the pieces' real links, and none of them leads to any other piece.
pub spec fn is_closed(links: Links) -> Bool {
  every id, targets in links {
    are_targets_of(targets, id) and every target in targets { links.has(target) }
  }
}

spec fn are_targets_of(targets: [Id], id: Id) -> Bool {
  any node: Node { is_contents_of(node, id) and targets == node.targets() }
}

// Returns these pieces, and all that they lead to.
// allow(may-not-terminate): each piece is opened once, and an id fixes all that's behind it.
pub fn from_roots<E>(roots: [Id], fetch: fn(Id) -> Text? fails E) -> Links fails E | ReadError {
  claim if succeeds {
    is_closed(result) and every root in roots { result.has(root) }
  }

  claim every piece.verify(_, _) failed error { fails ReadError(error) } except [fetch]

  var links = Links(), waiting = copy roots
  while waiting.pop() is some(id) {
    invariant every root in roots { links.has(root) or waiting.has(root) }
    invariant every other, targets in links {
      are_targets_of(targets, other)
        and every target in targets { links.has(target) or waiting.has(target) }
    }

    if links.has(id) { continue }
    targets = targets_of(id, fetch)
    waiting.extend(targets)
    links[id] = targets
  }

  links
}

// Each piece gets a new shelf, so that only its links stay in memory.
fn targets_of<E>(id: Id, fetch: fn(Id) -> Text? fails E) -> List<Id> fails E | ReadError {
  claim if succeeds { are_targets_of(result, id) }
  claim every piece.verify(_, _) failed error { fails ReadError(error) } except [fetch]

  var shelf = Shelf()
  shelf.open(id, fetch).value.targets()
}
