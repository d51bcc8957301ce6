// Splits a text into the mix of phrase numbers and literal text that takes the fewest bytes.
import ./pieces { Piece }
import ./search { Search }
import ./trie { Trie }

pub fn split(trie: Trie, text: [u8]) -> List<Piece> {
  claim pieces.spells(result, trie.phrases, text)

  cheapest = Search(trie, text)
  var found = List<Piece>(), at = 0
  while at < text.size {
    invariant 0 <= at <= text.size and pieces.spells(found, trie.phrases, text[..at])

    match cheapest.step(at) {
      :literal(end) => {
        found.push(:literal(copy text[at..end]))
        at = end
      }
      :phrase(number) => {
        // With this check, a bug in the search can't garble a report.
        phrase = trie.phrases[number]
        if not text[at..].starts_with(phrase) { panic("the trie found a wrong phrase") }
        found.push(:phrase(number))
        at += phrase.size
      }
    }
  }

  found
}
