// Finds the phrases that a text starts with.
import ./pieces { Phrase }

// The root is node 0.
pub type Trie {
  pub readonly phrases: List<Phrase>,
  children: Map<Int, Size> = Map(),  // by `edge`
  phrase_at: List<Size?> = [none],   // the number of the phrase that ends at each node
  shorter: List<Size?> = [],         // for each phrase, the longest other one that it starts with
}

fn edge(node: Size, byte: u8) -> Int { node * 256 + byte }

pub fn Trie.new(take phrases: List<Phrase>) -> Trie {
  claim result.phrases == old phrases

  var trie = Trie { phrases, shorter: List.filled(phrases.size, none) }
  for number, phrase in trie.phrases {
    var node: Size = 0
    for byte in phrase {
      node = trie.children.get_or_insert(edge(node, byte), trie.phrase_at.size)
      if node == trie.phrase_at.size { trie.phrase_at.push(none) }
    }

    // If a phrase is there twice, the later number leads to the earlier one.
    trie.shorter[number] = replace(edit trie.phrase_at[node], number)
  }

  for number, phrase in trie.phrases {
    if trie.shorter[number] is none {
      trie.shorter[number] = trie.longest_match(phrase[..phrase.size - 1])
    }
  }

  trie
}

// The number of the longest phrase that `text` starts with.
pub fn Trie.longest_match(self, text: [u8]) -> Size? {
  var node: Size = 0, longest: Size? = none
  for byte in text {
    node = @children.get(edge(node, byte)) else break
    if @phrase_at[node] is some(number) { longest = number }
  }

  longest
}

// Wherever phrase `number` matches, this is the next one that does, from longest to shortest.
pub fn Trie.next_match(self, number: Size) -> Size? { @shorter[number] }
