// Finds the fewest bytes that a text can take, and the steps that write it in those.
//
// It works back from the end, since the best step at a position only depends on what follows.
import ./front { Front }
import ./pieces
import ./trie { Trie }

pub type Step = literal(end: Size) | phrase(Size)

pub type Search {
  pub readonly trie: read Trie,
  pub readonly text: [u8],
  pub readonly matches: List<u32?>,  // the longest phrase that starts at each position
  steps: List<Step>,
}

pub fn Search.new(trie: Trie, text: [u8]) -> Search {
  claim result.trie.phrases == trie.phrases and result.text == text

  var search = Search {
    trie,
    text,
    matches: trie.longest_matches(text),
    steps: List.filled(text.size, Step.literal(text.size)),
  }

  var front = Front.at_end(text.size)
  for at in reverse 0..text.size {
    (step, cost) = search.cheapest(front, at, none)
    search.steps[at] = step
    front.move_to(at, cost)
  }

  search
}

// The first step of the cheapest way to write the text from `at` on.
pub fn Search.step(self, at: Size) -> Step { @steps[at] }

// Returns the best step that isn't the phrase `without`, and the cost of the text with it. In a
// tie, a literal beats a phrase, and a long literal or a short phrase beats another. But a caller
// that knows that nothing costs less than `floor` gets the first phrase that reaches it.
pub inline fn Search.cheapest(
  self,
  front: Front,
  at: Size,
  without: Size?,
  floor: Int = 0,
) -> (Step, Int) {
  var step = Step.literal(at + 1), best = Int.max_value(), found = @matches[at]
  while found is some(number) {
    cost = pieces.code_size(number) + front.cost(at + @trie.phrases[number].size)
    if cost <= best and Size(number) != without { (step, best) = (:phrase(number), cost) }
    if best == floor { return (step, best) }
    found = @trie.next_match(number)
  }

  for end in reverse front.ends {
    cost = pieces.header_size(end.at - at) + (end.at - at) + end.cost
    if cost <= best { (step, best) = (:literal(end.at), cost) }
  }

  (step, best)
}
