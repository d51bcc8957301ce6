import ./model { Chunks, Sentence, Unused, dictionary_of, joined, least_size, spared_by }
import ./splitter { sent_size }
import ./trie { Trie }

const phrases: List<Phrase> = ["Flour ".bytes, " kg".bytes, "kg Fl".bytes]

test "a phrase pays for its number, and for a literal header after it" {
  var tally = Tally()
  tally.add([:phrase(0), :literal("40".bytes), :phrase(1)], Search(Trie(phrases), "Flour 40 kg"))
  tally.add([:phrase(0), :phrase(1)], Search(Trie(phrases), "Flour  kg"))
  expect tally.account(0) == Account { uses: 2, saved: 4 + 5 }
  expect tally.account(1) == Account { uses: 2, saved: 2 + 2 }
  expect tally.account(2) == Account {}
}

test "a long number and a long header each cost a byte more" {
  many = dictionary_of(64, []) + [phrases[0]]
  rest = List.filled(64, u8('x'))
  var tally = Tally()
  tally.add([:phrase(64), :literal(rest)], Search(Trie(many), phrases[0] + rest))
  expect tally.account(64) == Account { uses: 1, saved: 6 - 2 - 2 }
}

// Sequences of these give every phrase above, and make the third overlap the other two.
table OrderPart | text: Str {
  flour         | "Flour "
  unit          | " kg"
  space         | " "
  filler        | model.filler
}

fn tally_of(dictionary: [Phrase], text: [u8]) -> Tally {
  trie = Trie(dictionary)
  var tally = Tally()
  tally.add(splitter.split(Search(trie, text)), Search(trie, text))
  tally
}

test "phrases are never credited with more than the link was spared" (parts: List<OrderPart>) {
  text = parts.map(part => part.text).join("")
  dictionary = phrases[..each(2, 3)]
  credited = tally_of(dictionary, text).accounts.values().sum(account => account.saved)
  spared = sent_size([], text) - sent_size(dictionary, text)
  expect credited <= spared

  // The first two phrases never overlap here, so they're credited with all of it, unless the
  // report's first header shrinks or goes.
  if dictionary.size == 2 { expect spared - pieces.header_size(text.size) <= credited }
}

test "a phrase isn't credited with what an earlier one would have saved anyway" {
  overlapping: List<Phrase> = ["remaining on board.".bytes, "kg remaining on board".bytes]
  tally = tally_of(overlapping, "kg remaining on board.")
  expect tally.account(0) == Account {}
  expect tally.account(1) == Account { uses: 1, saved: 2 }
}

test "a sender that wastes bytes doesn't make a phrase look better" {
  var tally = Tally()
  tally.add([:phrase(0), :literal(" kg".bytes)], Search(Trie(phrases), "Flour  kg"))
  expect tally.account(0) == Account { uses: 1, saved: 3 }
}

test "no phrase is credited with more than it spared, and nor are all of them together" (
  unused: Unused,
  chunks: List<Chunks>,
  sentence: Sentence,
) {
  dictionary = dictionary_of(unused, chunks)
  text = joined(sentence)
  tally = tally_of(dictionary, text)
  for number, account in tally.accounts {
    spared = spared_by(number, dictionary, [text])
    expect account.saved <= spared

    // It only gets less for the headers after its uses, which here take two bytes at most.
    gain = dictionary[number].size - if number < 64 { 1 } else { 2 }
    expect account.saved >= min(spared, account.uses * (gain - 2))
  }

  expect tally.accounts.values().sum(account => account.saved)
    <= least_size([], text) - least_size(dictionary, text)
}
