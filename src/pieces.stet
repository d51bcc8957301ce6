// An encoded report is a list of pieces, each of them a phrase number or some literal text.
//
// On the link, a piece begins with a varint: twice the phrase's number, or one more than twice the
// literal's size. So the first 64 phrases take one byte each, and the next 8,128 take two.
import cursor
import leb128

// Longer boilerplate becomes several phrases. This bounds the work of matching at each position,
// and how far a packet can expand.
pub const max_phrase_size = 255

pub type Phrase = List<u8> where 1 <= it.size <= max_phrase_size
pub type Piece = literal(List<u8>) | phrase(Size)

// The bytes don't follow the format.
pub data Malformed {}

// ## What pieces mean

pub spec fn is_known(piece: Piece, phrases: [Phrase]) -> Bool {
  if piece is :phrase(number) { number < phrases.size } else { true }
}

pub spec fn piece_text(piece: Piece, phrases: [Phrase]) -> [u8] {
  match piece {
    :literal(text) => text
    :phrase(number) => if number < phrases.size { phrases[number] } else { [] }
  }
}

// Whether the pieces stand for exactly this text, in a dictionary with these phrases.
pub spec fn spells(pieces: [Piece], phrases: [Phrase], text: [u8]) -> Bool {
  (every piece in pieces { is_known(piece, phrases) })
    and pieces.flat_map(piece => piece_text(piece, phrases)) == text
}

// Returns none if a piece names a phrase that isn't there.
pub fn expand(pieces: [Piece], phrases: [Phrase]) -> List<u8>? {
  claim (result is not none) == every piece in pieces { is_known(piece, phrases) }
  claim if result is some(text) { spells(pieces, phrases, text) }

  var text = List<u8>()
  for piece in pieces {
    match piece {
      :literal(literal) => text.extend(literal)
      :phrase(number) => text.extend(try phrases.get(number))
    }
  }

  text
}

// ## What they cost

pub fn varint_size(n: Int) -> Int {
  require n >= 0

  max(1, Int(u64(n).bit_width()).ceil_div(7))
}

pub fn code_size(phrase_number: Size) -> Int { varint_size(2 * phrase_number) }

pub fn header_size(literal_size: Size) -> Int { varint_size(2 * literal_size + 1) }

// The size of the header that follows the piece at `at`, or 0 if no literal does.
pub fn header_after(pieces: [Piece], at: Size) -> Int {
  if pieces.get(at + 1) is some(:literal(text)) { header_size(text.size) } else { 0 }
}

pub fn Piece.size(self) -> Int {
  match self {
    :literal(text) => header_size(text.size) + text.size
    :phrase(number) => code_size(number)
  }
}

// ## Their bytes

pub spec fn piece_bytes(piece: Piece) -> List<u8> {
  match piece {
    :literal(text) => leb128.encoding(2 * text.size + 1) + text
    :phrase(number) => leb128.encoding(2 * number)
  }
}

pub fn put_all(edit out: List<u8>, pieces: [Piece]) {
  claim out == old out + pieces.flat_map(piece_bytes)

  for piece in pieces {
    match piece {
      :literal(text) => {
        leb128.put(edit out, u64(2 * text.size + 1))
        out.extend(text)
      }
      :phrase(number) => leb128.put(edit out, u64(2 * number))
    }
  }
}

fn read_piece(edit input: cursor.Cursor) -> Piece {
  claim every piece: Piece {
    if (old input.rest).starts_with(piece_bytes(piece)) {
      succeeds and result == piece and old input.rest == piece_bytes(piece) + input.rest
    }
  }

  code = input.varint()
  value = Size.of(code / 2) else fail Malformed {}
  if code % 2 == 0 { :phrase(value) } else { :literal(copy input.bytes(value)) }
}

// Reads pieces up to the end of `bytes`.
pub fn read_all(bytes: [u8]) -> List<Piece> {
  claim every pieces: List<Piece> {
    if bytes == pieces.flat_map(piece_bytes) { succeeds and result == pieces }
  }

  var input = cursor.new(bytes), found = List<Piece>()
  while not input.is_at_end() {
    invariant every pieces: List<Piece> {
      if bytes == pieces.flat_map(piece_bytes) {
        found.size <= pieces.size
          and found == pieces[..found.size]
          and input.rest == pieces[found.size..].flat_map(piece_bytes)
      }
    }

    found.push(read_piece(edit input))
  }

  found
}
