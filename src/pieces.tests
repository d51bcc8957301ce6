fn written(pieces: [Piece]) -> List<u8> {
  var out = List<u8>()
  put_all(edit out, pieces)
  out
}

test "the bytes of each kind of piece" {
  expect written([:phrase(0), :literal("hi".bytes), :phrase(63), :phrase(64)])
    == [0, 5, 'h', 'i', 126, 0x80, 1]
}

test "pieces read back, and take the bytes that they're costed at" (pieces: List<Piece>) {
  expect read_all(written(pieces)) == pieces
  expect written(pieces).size == pieces.sum(piece => piece.size())
}

test "costs are exact where a varint grows" {
  n = each(63, 64, 8191, 8192)
  piece = each(Piece.phrase(n), Piece.literal(List.filled(n, u8(0))))
  expect written([piece]).size == piece.size()
}

test "a literal that's cut short, or a number that's too large, is refused" {
  expect read_all([5, 'h']) fails cursor.Error { .. }
  expect read_all([0xff, 0xff, 0xff, 0xff, 0xff, 0xff, 0xff, 0xff, 0xff, 1]) fails Malformed {}
}

test "expanding needs every phrase" {
  phrases: List<Phrase> = ["Flour ".bytes, " kg".bytes]
  expect expand([:phrase(0), :literal("40".bytes), :phrase(1)], phrases) == "Flour 40 kg".bytes
  expect expand([:phrase(2)], phrases) is none
}
