import ./pieces { Phrase }

fn trie_of(phrases: [Str]) -> Trie { Trie(phrases.map(phrase => Phrase(copy phrase.bytes))) }

fn sent_size(found: [Piece]) -> Int {
  var out = List<u8>()
  pieces.put_all(edit out, found)
  out.size
}

// Tries every literal and every phrase at every position.
fn least_size(phrases: [Phrase], text: [u8]) -> Int {
  var least = [0] + List.filled(text.size, 1_000_000)
  for end in 1..=text.size {
    for start in 0..end {
      header = if end - start < 64 { 1 } else { 2 }
      least[end] = min(least[end], least[start] + header + end - start)
    }

    for number, phrase in phrases {
      if text[..end].ends_with(phrase) {
        code = if number < 64 { 1 } else { 2 }
        least[end] = min(least[end], least[end - phrase.size] + code)
      }
    }
  }

  least[text.size]
}

test "phrases and literals are mixed" {
  expect split(trie_of(["Flour ", " kg"]), "Flour 40 kg")
    == [:phrase(0), :literal("40".bytes), :phrase(1)]
  expect split(trie_of(["Flour "]), "").is_empty()
  expect split(trie_of([]), "Flour") == [:literal("Flour".bytes)]
}

test "the longest match isn't always the cheapest" {
  expect split(trie_of(["main eng", "main ", "engine room"]), "main engine room")
    == [:phrase(1), :phrase(2)]
}

// With few chunks, phrases often match and overlap. `filler` reaches the longer literal header.
table Chunk | text: Str {
  a         | "a"
  b         | "b"
  ab        | "abab"
  filler    | "0123456789012345678901234567890"
}

type Chunks = List<Chunk> where 1 <= it.size <= 4
type Sentence = List<Chunk> where it.size <= 24
type Unused = Int where 0 <= it <= 70

fn joined(chunks: [Chunk]) -> List<u8> { chunks.map(chunk => chunk.text).join("").into_bytes() }

// The unused phrases push the others toward two-byte numbers.
test "no split is cheaper" (unused: Unused, dictionary: List<Chunks>, sentence: Sentence) {
  phrases = List.filled_by(unused, n => Phrase(copy "unused {n}".bytes))
    + dictionary.map(chunks => Phrase(joined(chunks)))
  text = joined(sentence)
  found = split(Trie(phrases), text)
  expect pieces.expand(found, phrases) == text
  expect sent_size(found) == least_size(phrases, text)
}
