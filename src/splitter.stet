// Splits a text into the mix of phrase numbers and literal text that takes the fewest bytes.
import ./pieces { Phrase, Piece }
import ./search { Search }
import ./trie { Trie }

pub fn split(search: Search) -> List<Piece> {
  claim pieces.spells(result, search.trie.phrases, search.text)

  text = search.text
  phrases = search.trie.phrases
  var found = List<Piece>(), at = 0
  while at < text.size {
    // The pieces so far spell the text so far.
    invariant 0 <= at <= text.size and pieces.spells(found, phrases, text[..at])

    match search.step(at) {
      :literal(end) => {
        found.push(:literal(copy text[at..end]))
        at = end
      }
      :phrase(number) => {
        // With this check, a bug in the search can't garble a report.
        phrase = phrases[number]
        if not text[at..].starts_with(phrase) { panic("the trie found a wrong phrase") }
        found.push(:phrase(number))
        at += phrase.size
      }
    }
  }

  found
}

// Splits each text with these phrases, and passes on its pieces and the search that found them.
pub fn split_each(phrases: [Phrase], texts: [List<u8>], visit: fn([Piece], Search)) {
  index = Trie(phrases)
  for text in texts {
    search = Search(index, text)
    visit(split(search), search)
  }
}
