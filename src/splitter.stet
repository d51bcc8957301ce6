// Splits a text into the mix of phrase numbers and literal text that takes the fewest bytes.
import ./pieces { Phrase, Piece }

// The phrases are indexed by a trie, whose root is node 0.
pub type Splitter {
  pub readonly phrases: List<Phrase>,
  children: Map<Int, Size>,  // by `edge`
  phrase_at: List<Size?>,    // the number of the phrase that ends at each node
}

fn edge(node: Size, byte: u8) -> Int { node * 256 + byte }

pub fn Splitter.new(take phrases: List<Phrase>) -> Splitter {
  claim result.phrases == old phrases

  var children = Map<Int, Size>(), phrase_at: List<Size?> = [none]
  for number, phrase in phrases {
    var node: Size = 0
    for byte in phrase {
      node = children.get_or_insert(edge(node, byte), phrase_at.size)
      if node == phrase_at.size { phrase_at.push(none) }
    }

    if phrase_at[node] is none { phrase_at[node] = number }
  }

  Splitter { phrases, children, phrase_at }
}

// Calls `found` with the number of each phrase that `text` starts with.
fn Splitter.each_prefix(self, text: [u8], found: fn(Size)) {
  var node: Size = 0
  for byte in text {
    node = @children.get(edge(node, byte)) else return
    if @phrase_at[node] is some(number) { found(number) }
  }
}

type Step = literal(end: Size) | phrase(Size)

// Returns the first step of the cheapest way to write the rest of `text`, from each position.
fn Splitter.cheapest_steps(self, text: [u8]) -> List<Step> {
  var steps = List.filled(text.size, Step.literal(text.size))
  var rest_cost = List.filled(text.size + 1, 0)

  // The places where a literal might best end, farthest first. A nearer end never needs a longer
  // header, so a farther one is only kept while it's cheaper otherwise. That leaves just a few.
  var ends: List<Size> = [text.size]
  for at in reverse 0..text.size {
    var best = Int.max_value()
    for end in ends {
      cost = pieces.header_size(end - at) + (end - at) + rest_cost[end]
      if cost < best {
        best = cost
        steps[at] = :literal(end)
      }
    }

    @each_prefix(text[at..], number => {
      cost = pieces.code_size(number) + rest_cost[at + @phrases[number].size]
      if cost < best {
        best = cost
        steps[at] = :phrase(number)
      }
    })

    rest_cost[at] = best
    while ends.last() is some(end) and (end - at) + rest_cost[end] >= best { _ = ends.pop() }
    ends.push(at)
  }

  steps
}

pub fn Splitter.split(self, text: [u8]) -> List<Piece> {
  claim pieces.spells(result, @phrases, text)

  steps = @cheapest_steps(text)
  var found = List<Piece>(), at = 0
  while at < text.size {
    invariant 0 <= at <= text.size and pieces.spells(found, @phrases, text[..at])

    match steps[at] {
      :literal(end) => {
        found.push(:literal(copy text[at..end]))
        at = end
      }
      :phrase(number) => {
        // With this check, a bug in the search can't garble a report.
        if not text[at..].starts_with(@phrases[number]) { panic("the trie found a wrong phrase") }
        found.push(:phrase(number))
        at += @phrases[number].size
      }
    }
  }

  found
}
