type Letter = u8 where 'a' <= it <= 'c'
type Short = List<Letter> where 1 <= it.size <= 4

// A phrase may be there twice, and then both its numbers match.
test "every match is found, longest first" (words: List<Short>, letters: List<Letter>) {
  phrases = words.map(word => Phrase(word.map(letter => u8(letter))))
  text = letters.map(letter => u8(letter))
  trie = Trie(phrases)
  for at, longest in trie.longest_matches(text) {
    var found = List<Int>(), next = longest
    while next is some(number) {
      found.push(number)
      next = trie.next_match(number)
    }

    expected = List
      .filled_by(phrases.size, number => Int(number))
      .filter(number => text[at..].starts_with(phrases[number]))
    expect found == expected.sorted_by(number => (-phrases[number].size, -number))
  }
}

test "the phrases in a text are found" (words: List<Short>, letters: List<Letter>) {
  phrases = words.map(word => Phrase(word.map(letter => u8(letter))))
  text = letters.map(letter => u8(letter))
  numbers = List.filled_by(phrases.size, number => Size(number))
  expect Trie(phrases).found_in(text)
    == Set.of(numbers.filter(number => text.contains(phrases[number])))
}
