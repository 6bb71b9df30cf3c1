test "an id is the SHA-256 of the body" {
  expect Piece("abc").id == "ba7816bf8f01cfea414140de5dae2223b00361a396177a9cb410ff61f20015ad"
}

test "only a piece's own body is accepted for it" {
  piece = Piece("[1,2]")
  expect verify(piece.id, "[1,2]") == piece
  expect verify(piece.id, none) fails ReadError.missing(piece.id)
  expect verify(piece.id, each("[1,3]", "[1,2] ", "")) fails ReadError.mismatched(piece.id)
}

test "an id is safe to use in a file's name or a key" {
  expect Id.of("0f".repeat(32)) is not none
  expect Id.of(each("", "0f", "0F".repeat(32), "../.".repeat(16))) is none
}
