// Finds the fewest bytes that a text can take, with all the phrases or without any one of them.
//
// It works back from the end, since the best step at a position only depends on what follows.
import ./pieces
import ./trie { Trie }

pub type Step = literal(end: Size) | phrase(Size)

// `cost` is the fewest bytes for the text from here on.
//
// A literal that reaches here might best end here, at `farther`, or at that place's `farther`, and
// so on. A nearer end never needs a longer header, so a farther one is only kept while it's cheaper
// otherwise. That leaves just a few. The last of them leads past the end of the text.
data Place { cost: Int, farther: Size }

pub type Search {
  trie: read Trie,
  matches: List<Size?>,  // the longest phrase that starts at each position
  places: List<Place>,   // for each position, and for the end
}

pub fn Search.new(trie: Trie, text: [u8]) -> Search {
  var search = Search {
    trie,
    matches: List.filled_by(text.size, at => trie.longest_match(text[at..])),
    places: List.filled(text.size + 1, Place { cost: 0, farther: text.size + 1 }),
  }

  for at in reverse 0..text.size { search.places[at] = search.place(at, none) }
  search
}

// The first step of the cheapest way to write the text from `at` on.
pub fn Search.step(self, at: Size) -> Step { @cheapest(at, none).0 }

// Returns the step, and the cost of the text with it. In a tie, a literal beats a phrase, and a
// long literal or a short phrase beats another.
inline fn Search.cheapest(self, at: Size, without: Size?) -> (Step, Int) {
  var step = Step.literal(at + 1), best = Int.max_value(), found = @matches[at]
  while found is some(number) {
    cost = pieces.code_size(number) + @places[at + @trie.phrases[number].size].cost
    if cost <= best and number != without { (step, best) = (:phrase(number), cost) }
    found = @trie.next_match(number)
  }

  var end = at + 1
  while end < @places.size {
    cost = pieces.header_size(end - at) + (end - at) + @places[end].cost
    if cost <= best { (step, best) = (:literal(end), cost) }
    end = @places[end].farther
  }

  (step, best)
}

fn Search.place(self, at: Size, without: Size?) -> Place {
  cost = @cheapest(at, without).1
  var farther = at + 1
  while farther < @places.size and (farther - at) + @places[farther].cost >= cost {
    farther = @places[farther].farther
  }

  Place { cost, farther }
}
