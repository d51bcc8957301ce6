import ./splitter
import ./trie { Trie }

const phrases: List<Phrase> = ["Flour ".bytes, " kg".bytes, "kg Fl".bytes]

test "a phrase pays for its number, and for a literal header after it" {
  var tally = Tally()
  tally.add([:phrase(0), :literal("40".bytes), :phrase(1)], phrases)
  tally.add([:phrase(0), :phrase(1)], phrases)
  expect tally.account(0) == Account { uses: 2, saved: 4 + 5 }
  expect tally.account(1) == Account { uses: 2, saved: 2 + 2 }
  expect tally.account(2) == Account {}
}

test "a long number and a long header each cost a byte more" {
  many = List.filled(65, phrases[0])
  var tally = Tally()
  tally.add([:phrase(64), :literal(List.filled(64, u8('x')))], many)
  expect tally.account(64) == Account { uses: 1, saved: 6 - 2 - 2 }
}

table Chunk | text: Str {
  flour     | "Flour "
  unit      | " kg"
  space     | " "
  filler    | "0123456789012345678901234567890"
}

fn sent_size(dictionary: [Phrase], text: [u8]) -> Int {
  var out = List<u8>()
  pieces.put_all(edit out, splitter.split(Trie(dictionary), text))
  out.size
}

test "phrases are never credited with more than the link was spared" (chunks: List<Chunk>) {
  text = chunks.map(chunk => chunk.text).join("")
  var tally = Tally()
  tally.add(splitter.split(Trie(phrases), text), phrases)
  credited = tally.accounts.values().sum(account => account.saved)
  spared = sent_size([], text) - sent_size(phrases, text)

  // Nobody is credited if the report's first header shrinks or goes.
  expect spared - pieces.header_size(text.size) <= credited <= spared
}
