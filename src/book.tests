fn book_of(editions: [Str]) -> Book {
  var book = Book()
  for edition in editions {
    book.add(edition.split(' ').map(word => Phrase(copy word.bytes)))
  }

  book
}

test "an edition has its own phrases and the earlier ones, and no later ones" {
  book = book_of(["a b", "c"])
  expect book.phrases(0).is_empty()
  expect book.phrases(1) == ["a".bytes, "b".bytes]
  expect book.phrases(2) == ["a".bytes, "b".bytes, "c".bytes]
}

test "a stamp names the same edition in a longer book" {
  expect book_of(["a b", "c"]).has(book_of(["a b"]).stamp(1))
  expect book_of(["a b"]).has(Book().stamp(0))
  expect not book_of(["a b"]).has(book_of(["a b", "c"]).stamp(2))
  expect book_of(["a b"]).next_stamp(["c".bytes]) == book_of(["a b", "c"]).stamp(2)
}

test "a stamp doesn't match other phrases, in that edition or an earlier one" {
  other = each(["a b", "d"], ["b a", "c"], ["ab", "c"], ["a", "b c"])
  expect not book_of(other).has(book_of(["a b", "c"]).stamp(2))
}

// Both offices have to work out the same number, whichever versions they run.
test "an edition's CRC-32 is of the sizes and phrases" {
  expect book_of(["a b", "c"]).stamp(2).crc == crc.crc32(0, [1, 'a', 1, 'b', 0, 1, 'c', 0])
}
