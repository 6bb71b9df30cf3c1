// Cuts one nested record into linked pieces under a size limit, and reads it back.

pub module

import json { Tree }
import ./internal/cutter
import ./internal/edits
import ./internal/groups
import ./internal/layout
import ./internal/order
import ./internal/piece
import ./internal/pointer
import ./internal/reach
import ./internal/reader { Reader }
import ./internal/recutter
import ./internal/rules { max_depth, nests_within }
import ./internal/sketch { Sketch }
import ./internal/ties { Ties }

pub type Edit = edits.Edit
pub type Id = piece.Id
pub type InvalidEdit = edits.InvalidEdit
pub type InvalidPath = pointer.InvalidPath
pub type Piece = piece.Piece
pub type ReadError = piece.ReadError
pub type Refusal = rules.Refusal
pub type Rules = rules.Rules

// One version of a record, as pieces.
pub type Split {
  // Names this version. Keep it, since reading starts from it.
  pub readonly root: Id,
  // Each piece comes after those that it links to.
  pub readonly pieces: Map<Id, Piece>,
}
  claim every id, piece in @pieces { piece.id == id }

// What turns a stored version into a new one. Do the writes in order, then switch to the new root,
// and delete last, so that a crash at any point leaves a whole version.
pub data Changes { write: List<Piece>, keep: List<Id>, delete: List<Id> }

pub fn split(record: Tree, rules: Rules) -> Split fails Refusal | InvalidPath {
  claim if succeeds {
    every _, piece in result.pieces { rules.measure(piece.body) <= rules.limit }
  }

  // These two hold because they're checked below, on every call.
  claim if succeeds { Split.reads_back_as(result, record) returned true }
  claim if succeeds {
    layout.keeps_together(record, rules.inseparable, result.root, _) returned true
  }

  if not nests_within(record, max_depth) { fail :too_deep }
  (root, pile) =
    cutter.cut_record(record, groups.find(record, rules.inseparable), rules, rules.stamp())
  version = Split { root, pieces: pile.pieces }

  // The caller may be about to delete its only other copy, so a bug here has to be loud.
  var reader = Reader()
  if not version.reads_back_as(record, edit reader) { panic("a split reads back as its record") }
  if not layout.keeps_together(record, rules.inseparable, root, reader.shelf) {
    panic("a split keeps inseparable values in one piece")
  }

  version
}

fn Split.reads_back_as(self, record: Tree, edit reader: Reader) -> Bool {
  // It reads the whole record, from this version's own pieces, and compares all of it.
  proved require reader.ids().is_empty()
  claim before piece.verify(id, stored) { stored == @body(id) }
  claim result
    == any Reader.read(_, root, steps, _) returned restored {
      root == @root and steps.is_empty() and restored == record
    }

  restored = reader.read(@root, [], id => @body(id)) catch _ { return false }
  restored == record
}

// Returns the body of one of this version's pieces.
pub fn Split.body(self, id: Id) -> Text? { @pieces.get(id)?.body }

// Returns the ids of the pieces that `read` needs for this path, starting with the root.
pub fn Split.pieces_for(self, path: Str) -> List<Id> fails InvalidPath {
  pieces_for(@root, path, id => @body(id)) catch ReadError {
    panic("a split has all of its pieces")
  }
}

// Compares this version with the pieces that are stored for the same record.
//
// Two records with a part in common have a piece in common. So store each record's pieces under
// its own key, or a deletion for one could break the other.
pub fn Split.changes_from(self, stored: [Id]) -> Changes {
  // The new version ends up whole.
  claim every id, piece in @pieces { result.keep.has(id) or result.write.has(piece) }
  claim every id in result.keep { stored.has(id) and @pieces.has(id) }
  claim every id in result.delete { not @pieces.has(id) }

  // Nothing is written in vain, or left behind.
  claim every piece in result.write { @pieces.has(piece.id) and not stored.has(piece.id) }
  claim every id in stored { @pieces.has(id) or result.delete.has(id) }
  claim every id in result.delete { stored.has(id) }

  present = Set.of(stored)
  Changes {
    write: @pieces.filter_map((id, piece) => if present.has(id) { none } else { piece }),
    keep: present.keys().filter(id => @pieces.has(id)),
    delete: present.keys().filter(id => not @pieces.has(id)),
  }
}

// Reads a whole record. `fetch` returns the body that's stored under an id, or none if there isn't
// one. It's called once for each piece, and its own failure passes through.
pub fn reassemble<E>(root: Id, fetch: fn(Id) -> Text? fails E) -> Tree fails E | ReadError {
  // A piece that fails its check ends the read, and is never taken for an absent value.
  claim every piece.verify(_, _) failed error { fails ReadError(error) } except [fetch]

  // It's the same read that `split` checks.
  claim if succeeds {
    any Reader.read(_, from, steps, _) returned restored {
      from == root and steps.is_empty() and restored == result
    }
  } except [fetch]

  var reader = Reader()
  reader.read(root, [], fetch) else panic("every record has the empty path")
}

// Reads the value at a JSON Pointer, such as "/orders/3/total", and fetches only the pieces that it
// needs. Returns none if the record has nothing there. A missing piece is a failure.
pub fn read<E>(root: Id, path: Str, fetch: fn(Id) -> Text? fails E) -> Tree?
    fails E | ReadError | InvalidPath {
  claim every piece.verify(_, _) failed error { fails ReadError(error) } except [fetch]

  var reader = Reader()
  reader.read(root, pointer.parse(path), fetch)
}

// Like `Split.pieces_for`, for a version that's in a store. It has to fetch the pieces to find
// their links. The path "" gives every piece of the version.
pub fn pieces_for<E>(root: Id, path: Str, fetch: fn(Id) -> Text? fails E) -> List<Id>
    fails E | ReadError | InvalidPath {
  claim every piece.verify(_, _) failed error { fails ReadError(error) } except [fetch]

  var reader = Reader()
  _ = reader.read(root, pointer.parse(path), fetch)
  reader.ids()
}

// A new version. Do the writes in order, and then switch to its root.
pub data Edited { root: Id, write: List<Piece> }

// Makes edits to a stored version, each to the result of the last, and fetches only the pieces that
// they need. `rules` have to be the ones that the version was made with, and other hints are
// refused if it shows them. No piece that was fetched, or whose id is in `stored`, is written
// again.
pub fn apply<E>(
  root: Id,
  changes: [Edit],
  rules: Rules,
  fetch: fn(Id) -> Text? fails E,
  stored: [Id] = [],
) -> Edited fails E | ReadError | InvalidEdit | Refusal | InvalidPath {
  claim if succeeds {
    every piece in result.write { rules.measure(piece.body) <= rules.limit }
  }

  claim if succeeds {
    every piece in result.write { not stored.has(piece.id) }
  }

  claim if changes.is_empty() { succeeds and result.root == root and result.write.is_empty() }
  claim if succeeds and (every change in changes { change is :move(from, to) and from == to }) {
    result.root == root and result.write.is_empty()
  }

  if changes.is_empty() { return Edited { root, write: [] } }
  var record = Sketch(root), tied = Ties(rules)
  for position, change in changes { edits.apply(edit record, edit tied, change, position, fetch) }
  if changes.all(change => change.stays_put()) { return Edited { root, write: [] } }
  tied.finish_shifts(edit record, fetch)
  if not record.is_shallow_enough(fetch) { fail Refusal.too_deep }

  order.update(edit record, fetch)
  (new_root, pile) = recutter.cut(edit record, tied, rules, fetch)
  known = Set.of(record.reader.ids() + stored)
  Edited { root: new_root, write: pile.pieces.values().filter(piece => not known.has(piece.id)) }
}

// Returns the ids in `stored` that none of the versions with these roots needs, once each and in
// the same order. It fetches each needed piece once, and fails if one is missing or damaged.
//
// A version that's being saved isn't safe until its root is among those to keep.
pub fn unneeded<E>(roots: [Id], stored: [Id], fetch: fn(Id) -> Text? fails E) -> List<Id>
    fails E | ReadError {
  claim every piece.verify(_, _) failed error { fails ReadError(error) } except [fetch]

  // No chain of links from a root leads to an id that's listed.
  claim if succeeds {
    any kept: reach.Links {
      reach.is_closed(kept)
        and (every root in roots { kept.has(root) })
        and every id in stored { result.has(id) != kept.has(id) }
    }
  }

  claim if succeeds {
    every id in result { stored.has(id) }
  }

  claim if roots.is_empty() {
    succeeds and every id in stored { result.has(id) }
  }

  needed = reach.from_roots(roots, fetch)
  Set.of(stored).keys().filter(id => not needed.has(id))
}
