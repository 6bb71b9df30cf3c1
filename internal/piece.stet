// A piece is named by the hash of its body, and links hold those names. So a root id fixes every
// byte of one version, and a piece that an edit leaves alone keeps its name.

import codec
import sha256

// The SHA-256 of a piece's body, in lower-case hex.
pub type Id = Text where is_id(it)

pub type Piece { pub readonly id: Id, pub readonly body: Text }
  claim @id == hash(@body)

// Why a stored record couldn't be read.
pub type ReadError =
  // The store has nothing under this id.
  | missing(Id)
  // What the store has under this id is damaged, or belongs to another version.
  | mismatched(Id)
  // The pieces match their ids, but splitting a record didn't make them.
  | malformed

pub ReadError is Shown {
  fn text(self) -> Text {
    match self {
      :missing(id) => "piece {id} is missing"
      :mismatched(id) => "piece {id} is damaged or from another version"
      :malformed => "the pieces aren't those of a split record"
    }
  }
}

pub fn Piece.new(take body: Text) -> Piece {
  claim result.body == old body

  Piece { id: hash(body), body }
}

// Accepts what a store returned for `id` only if it's the piece that has that id.
pub fn verify(id: Id, take stored: Text?) -> Piece fails ReadError {
  claim match old stored {
    none => fails ReadError.missing(id)
    some(body) => if hash(body) == id {
      succeeds and result.id == id and result.body == body
    } else {
      fails ReadError.mismatched(id)
    }
  }

  body = stored else fail :missing(id)
  piece = Piece(body)
  if piece.id != id { fail :mismatched(id) }
  piece
}

fn hash(body: Str) -> Text { codec.hex(sha256.sha256(body)) }

fn is_id(text: Str) -> Bool {
  text.size == 64 and text.bytes.all(byte => byte is '0'..='9' | 'a'..='f')
}
