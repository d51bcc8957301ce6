// A slow, plain model of what a text takes on the link. It shares no code with the program.
import ./pieces { Phrase }

// Tries every literal and every phrase at every position, but for the phrase numbered `without`.
pub fn least_size(phrases: [Phrase], text: [u8], without: Int? = none) -> Int {
  var least = [0] + List.filled(text.size, 1_000_000)
  for end in 1..=text.size {
    for start in 0..end {
      header = if end - start < 64 { 1 } else if end - start < 8192 { 2 } else { 3 }
      least[end] = min(least[end], least[start] + header + end - start)
    }

    for number, phrase in phrases {
      if number != without and text[..end].ends_with(phrase) {
        code = if number < 64 { 1 } else { 2 }
        least[end] = min(least[end], least[end - phrase.size] + code)
      }
    }
  }

  least[text.size]
}

// A few of these reach the longer literal header.
pub const filler = "0123456789012345678901234567890"

// With few chunks, phrases often match and overlap.
pub table Chunk | text: Str {
  a             | "a"
  b             | "b"
  ab            | "abab"
  filler        | filler
}

pub type Chunks = List<Chunk> where 1 <= it.size <= 4
pub type Sentence = List<Chunk> where it.size <= 24
pub type Unused = Int where 0 <= it <= 70

pub fn joined(chunks: [Chunk]) -> List<u8> { chunks.map(chunk => chunk.text).join("").into_bytes() }

// The unused phrases push the others toward two-byte numbers.
pub fn dictionary_of(unused: Unused, phrases: [Chunks]) -> List<Phrase> {
  List.filled_by(unused, n => Phrase(copy "unused {n}".bytes))
    + phrases.map(chunks => Phrase(joined(chunks)))
}

// How many more bytes these reports would take without one phrase.
pub fn spared_by(number: Int, phrases: [Phrase], reports: [List<u8>]) -> Int {
  reports.sum(report => least_size(phrases, report, number) - least_size(phrases, report))
}
