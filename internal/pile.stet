// The pieces that a split has made so far. A split's pieces all come from here.

import ./piece { Id, Piece }
import ./rules { Rules }

pub type Pile { pub readonly rules: Rules, pub readonly pieces: Map<Id, Piece> }
  claim every id, piece in @pieces {
    piece.id == id and @rules.measure(piece.body) <= @rules.limit
  }

pub fn Pile.new(take rules: Rules) -> Pile { Pile { rules, pieces: Map() } }

// Adds a piece, unless it's over the limit. Equal pieces are kept once.
pub fn Pile.add(edit self, take piece: Piece) -> Bool {
  claim result == @rules.fits((old piece).body)

  if not @rules.fits(piece.body) { return false }
  @pieces[piece.id] = piece
  true
}
