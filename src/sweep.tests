import random
import ./model { Chunks, Sentence, Unused, dictionary_of, joined, least_size }
import ./pieces { Phrase }
import ./trie { Trie }

// The phrases before `first` aren't in the text.
fn expect_exact_sizes(phrases: [Phrase], text: [u8], first: Size = 0) {
  found = sizes(Search(Trie(phrases), text))
  expect found.least == least_size(phrases, text)
  for number in first..phrases.size {
    expect found.without(number) == least_size(phrases, text, number)
  }
}

test "a phrase is missed less where others can stand in" {
  phrases: List<Phrase> = ["main ".bytes, "engine".bytes, "main engine".bytes, "galley".bytes]
  found = sizes(Search(Trie(phrases), "main engine, galley"))
  expect found.least == 5
  expect List.filled_by(4, number => found.without(number)) == [5, 5, 6, 10]
}

test "the size without each phrase is exact" (
  unused: Unused,
  dictionary: List<Chunks>,
  sentence: Sentence,
) {
  expect_exact_sizes(dictionary_of(unused, dictionary), joined(sentence), unused)
}

// Short phrases barely beat a literal, so leaving one out changes where long literals start and
// end.
test "it's exact for short phrases among long literals" (seed: u64, unused: Unused) {
  var rng = random.new(seed), phrases = dictionary_of(unused, []), text = List<u8>()
  for _ in 0..6 {
    phrases.push(List.filled_by(1 + rng.below(5), _ => 'a' + u8(rng.below(2))))
  }

  for _ in 0..5 {
    text.append(List.filled_by(rng.below(14), _ => 'a' + u8(rng.below(2))))
    text.grow_by(rng.below(70), '.')
  }

  expect_exact_sizes(phrases, text, unused)
}

test "it's exact where a literal's header grows, long before the phrase" {
  text = concat([".".repeat(each(60..66)), "abc", ".".repeat(each(0, 1, 63, 64)), "bc"])
  expect_exact_sizes(["abc".bytes, "bc".bytes], text)
}

test "a phrase that's only worth using at the start of a text is only missed there" {
  text = concat([".".repeat(each(0, 1, 64)), "ab", ".".repeat(64)])
  expect_exact_sizes(["ab".bytes], text)
}

test "a literal that takes a phrase's place may need a three-byte header" {
  found = sizes(Search(Trie(["abc".bytes]), concat([".".repeat(8191), "abc"])))
  expect (found.least, found.without(0)) == (2 + 8191 + 1, 3 + 8194)
}

test "it's exact for the longest phrases, in a text that repeats itself" {
  phrases = [255, 254, 100].map(size => Phrase(List.filled(size, u8('x'))))
  expect_exact_sizes(phrases, List.filled(each(255, 509, 610, 765), u8('x')))
}

type Width = Int where 2 <= it <= 4

// With nearly every code a phrase, the text can be cut at any offset for about the same cost. So
// leaving one out changes the search from there to the start.
test "it's exact for codes that are packed together" (seed: u64, width: Width, unused: Unused) {
  var rng = random.new(seed), phrases = dictionary_of(unused, [])
  for code in 0..(1 << width) {
    if rng.below(12) > 0 { phrases.push(copy code.to_radix(2, width).bytes) }
  }

  expect_exact_sizes(phrases, List.filled_by(rng.below(300), _ => '0' + u8(rng.below(2))), unused)
}
