// Finds the phrases that start at each position of a text, in one pass from its end.
//
// This is Aho and Corasick's search, on the phrases spelled backward. So each node stands for the
// ending of some phrase, and the root, node 0, for the empty one.
import ./pieces { Phrase }

data Node {
  fallback: Size = 0,          // the longest other node that this one starts with
  longest_match: u32? = none,  // the longest phrase that it starts with
}

pub type Trie {
  pub readonly phrases: List<Phrase>,
  nodes: List<Node> = [Node {}],
  children: Map<Int, Size> = Map(),  // by `edge`
  shorter: List<u32?>,               // for each phrase, the longest other one that it starts with
}

fn edge(node: Size, byte: u8) -> Int { node * 256 + byte }

pub fn Trie.new(take phrases: List<Phrase>) -> Trie {
  claim result.phrases == old phrases

  // Each phrase that has bytes left, and its node so far. They grow side by side, since a node
  // takes over what's known of a shorter one.
  var growing = List.filled_by(phrases.size, number => (u32(number), Size(0)))
  var trie = Trie { shorter: List.filled(phrases.size, none), phrases }, size = 1
  while not growing.is_empty() {
    for edit entry in growing {
      number = entry.0
      rest = trie.phrases[number].size - size
      entry.1 = trie.add_child(entry.1, trie.phrases[number][rest])
      if rest == 0 {
        trie.shorter[number] = replace(edit trie.nodes[entry.1].longest_match, number)
      }
    }

    growing.retain(((number, _)) => trie.phrases[number].size > size)
    size += 1
  }

  trie
}

fn Trie.add_child(edit self, parent: Size, byte: u8) -> Size {
  if @children.get(edge(parent, byte)) is some(child) { return child }
  fallback = if parent == 0 { 0 } else { @advance(@nodes[parent].fallback, byte) }
  @children[edge(parent, byte)] = @nodes.size
  @nodes.push(Node { fallback, longest_match: @nodes[fallback].longest_match })
  @nodes.size - 1
}

// The longest node that a text starts with, given its first byte and the node for the rest.
fn Trie.advance(self, from: Size, byte: u8) -> Size {
  var node = from
  loop {
    if @children.get(edge(node, byte)) is some(child) { return child }
    if node == 0 { return 0 }
    node = @nodes[node].fallback
  }
}

// The number of the longest phrase that starts at each position.
pub fn Trie.longest_matches(self, text: [u8]) -> List<u32?> {
  var matches: List<u32?> = List.filled(text.size, none), node: Size = 0
  for at, byte in reverse text {
    node = @advance(node, byte)
    matches[at] = @nodes[node].longest_match
  }

  matches
}

// Wherever phrase `number` matches, this is the next one that does, from longest to shortest.
pub fn Trie.next_match(self, number: u32) -> u32? { @shorter[number] }

// The numbers of all the phrases that occur in a text.
pub fn Trie.found_in(self, text: [u8]) -> Set<Size> {
  var numbers = Set<Size>()
  for longest in @longest_matches(text) {
    var found = longest
    while found is some(number) and not numbers.has(number) {
      numbers.add(number)
      found = @next_match(number)
    }
  }

  numbers
}
