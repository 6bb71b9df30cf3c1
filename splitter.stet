// Cuts one nested record into linked pieces under a size limit, and reads it back.

pub module

import json { Tree }
import ./internal/cutter
import ./internal/piece
import ./internal/reader { Reader }
import ./internal/rules { max_depth, nests_within }

pub type Id = piece.Id
pub type Piece = piece.Piece
pub type ReadError = piece.ReadError
pub type Refusal = rules.Refusal
pub type Rules = rules.Rules

// One version of a record, as pieces.
pub type Split {
  // Names this version. Keep it, since reading starts from it.
  pub readonly root: Id,
  // Each piece comes after those that it links to.
  pub readonly pieces: Map<Id, Piece>,
}

pub fn split(record: Tree, rules: Rules) -> Split fails Refusal {
  claim if succeeds {
    every _, piece in result.pieces { rules.measure(piece.body) <= rules.limit }
  }

  if not nests_within(record, max_depth) { fail :too_deep }
  (root, pile) = cutter.cut_record(record, rules)
  Split { root, pieces: pile.pieces }
}

// Returns the body of one of this version's pieces.
pub fn Split.body(self, id: Id) -> Text? { @pieces.get(id)?.body }

// Reads a whole record. `fetch` returns the body that's stored under an id, or none if there isn't
// one. It's called once for each piece, and its own failure passes through.
pub fn reassemble<E>(root: Id, fetch: fn(Id) -> Text? fails E) -> Tree fails E | ReadError {
  var reader = Reader()
  reader.expand(:link(root), fetch) catch TooDeep { fail ReadError.malformed }
}
