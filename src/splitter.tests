import ./model { Chunks, Sentence, Unused, dictionary_of, joined, least_size }
import ./pieces { Phrase }

fn split_with(phrases: [Str], text: Str) -> List<Piece> {
  split(Search(Trie(phrases.map(phrase => Phrase(copy phrase.bytes))), text))
}

// The bytes that the text's pieces take on the link.
pub fn sent_size(phrases: [Phrase], text: [u8]) -> Int {
  var out = List<u8>()
  pieces.put_all(edit out, split(Search(Trie(phrases), text)))
  out.size
}

test "phrases and literals are mixed" {
  expect split_with(["Flour ", " kg"], "Flour 40 kg")
    == [:phrase(0), :literal("40".bytes), :phrase(1)]
  expect split_with(["Flour "], "").is_empty()
  expect split_with([], "Flour") == [:literal("Flour".bytes)]
}

test "the longest match isn't always the cheapest" {
  expect split_with(["main eng", "main ", "engine room"], "main engine room")
    == [:phrase(1), :phrase(2)]
}

test "no split is cheaper" (unused: Unused, dictionary: List<Chunks>, sentence: Sentence) {
  phrases = dictionary_of(unused, dictionary)
  text = joined(sentence)
  found = split(Search(Trie(phrases), text))
  expect pieces.expand(found, phrases) == text
  expect sent_size(phrases, text) == least_size(phrases, text)
}
