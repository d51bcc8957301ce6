// Splits a text into the mix of phrase numbers and literal text that takes the fewest bytes.
import ./pieces { Piece }
import ./search { Search }

pub fn split(search: Search) -> List<Piece> {
  claim pieces.spells(result, search.trie.phrases, search.text)

  text = search.text
  phrases = search.trie.phrases
  var found = List<Piece>(), at = 0
  while at < text.size {
    // The pieces so far spell the text so far.
    invariant 0 <= at <= text.size and pieces.spells(found, phrases, text[..at])

    match search.step(at) {
      :literal(end) => {
        found.push(:literal(copy text[at..end]))
        at = end
      }
      :phrase(number) => {
        // With this check, a bug in the search can't garble a report.
        phrase = phrases[number]
        if not text[at..].starts_with(phrase) { panic("the trie found a wrong phrase") }
        found.push(:phrase(number))
        at += phrase.size
      }
    }
  }

  found
}
