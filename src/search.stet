// Finds the fewest bytes that a text can take, with all the phrases or without any one of them.
//
// It works back from the end, since the best step at a position only depends on what follows.
import ./pieces
import ./trie { Trie }

pub type Step = literal(end: Size) | phrase(Size)

// `cost` is the fewest bytes for the text from here on.
//
// A literal that reaches here might best end here, at `farther`, or at that place's `farther`, and
// so on. A nearer end never needs a longer header, so a farther one is only kept while it's cheaper
// otherwise. That leaves just a few. The last of them leads past the end of the text.
data Place { cost: Int, farther: Size }

pub type Search {
  pub readonly trie: read Trie,
  pub readonly text: [u8],
  matches: List<u32?>,  // the longest phrase that starts at each position
  places: List<Place>,  // for each position, and for the end
}

pub fn Search.new(trie: Trie, text: [u8]) -> Search {
  claim result.trie.phrases == trie.phrases and result.text == text

  var search = Search {
    trie,
    text,
    matches: trie.longest_matches(text),
    places: List.filled(text.size + 1, Place { cost: 0, farther: text.size + 1 }),
  }

  for at in reverse 0..text.size { search.places[at] = search.place(at, none) }
  search
}

// The first step of the cheapest way to write the text from `at` on.
pub fn Search.step(self, at: Size) -> Step { @cheapest(at, none).0 }

// Returns the step, and the cost of the text with it. In a tie, a literal beats a phrase, and a
// long literal or a short phrase beats another. But a caller that knows that nothing costs less
// than `floor` gets the first phrase that reaches it.
inline fn Search.cheapest(self, at: Size, without: Size?, floor: Int = 0) -> (Step, Int) {
  var step = Step.literal(at + 1), best = Int.max_value(), found = @matches[at]
  while found is some(number) {
    cost = pieces.code_size(number) + @places[at + @trie.phrases[number].size].cost
    if cost <= best and Size(number) != without { (step, best) = (:phrase(number), cost) }
    if best == floor { return (step, best) }
    found = @trie.next_match(number)
  }

  var end = at + 1
  while end < @places.size {
    cost = pieces.header_size(end - at) + (end - at) + @places[end].cost
    if cost <= best { (step, best) = (:literal(end), cost) }
    end = @places[end].farther
  }

  (step, best)
}

// Leaving a phrase out never lowers a cost, so the one that's there already is a floor. In padding,
// where hundreds of phrases match, the first of them usually reaches it.
fn Search.place(self, at: Size, without: Size?) -> Place {
  cost = @cheapest(at, without, floor: @places[at].cost).1
  var farther = at + 1
  while farther < @places.size and (farther - at) + @places[farther].cost >= cost {
    farther = @places[farther].farther
  }

  Place { cost, farther }
}

// ## Leaving a phrase out

// The fewest bytes that a text can take, and how many more it needs without each phrase.
pub type Sizes { least: Int, growth: Map<Size, Int> }

// The other phrases keep their numbers.
pub fn Sizes.without(self, number: Size) -> Int { @least + (@growth.get(number) else 0) }

// Searching the whole text again for each phrase would take thousands of times as long. But leaving
// one out only changes the search from where it's the cheapest step, and usually not for long.
pub fn Search.sizes(take self) -> Sizes {
  var growth = Map<Size, Int>(), was = List<Place>()
  overhangs = @overhangs()
  for number, positions in @positions_by_phrase() {
    var searched = @text.size, total = 0
    for position in positions {
      if position >= searched { continue }
      total += @detour(number, position, overhangs, edit was)
      searched = position + 1 - was.size
    }

    growth[number] = total
  }

  Sizes { least: @places[0].cost, growth }
}

// Where each phrase is the cheapest step, last first.
fn Search.positions_by_phrase(self) -> Map<Size, List<Size>> {
  var positions = Map<Size, List<Size>>()
  for at in reverse 0..@text.size {
    if @matches[at] is not none and @step(at) is :phrase(number) {
      positions.get_or_insert(number, []).push(at)
    }
  }

  positions
}

// For each position, how far past it a phrase that starts before it can end.
fn Search.overhangs(self) -> List<u8> {
  var overhangs = List.filled(@text.size, u8(0)), reach = 0
  for at, found in @matches {
    overhangs[at] = u8(max(reach - at, 0))
    if found is some(number) { reach = max(reach, at + @trie.phrases[number].size) }
  }

  overhangs
}

// Searches back from `start` without a phrase, until every place that an earlier step could lead to
// has grown by the same amount, which it returns. From there on, the search would only repeat the
// first one. It puts the places back, and leaves those that it went over in `was`, last first.
fn Search.detour(
  edit self,
  without: Size,
  start: Size,
  overhangs: [u8],
  edit was: List<Place>,
) -> Int {
  was.clear()
  var growth = 0, even_to = @text.size  // All the places from `at` to there have that growth.
  for at in reverse 0..=start {
    place = @place(at, without)
    if place.cost - @places[at].cost != growth {
      (growth, even_to) = (place.cost - @places[at].cost, at)
    }

    was.push(replace(edit @places[at], place))
    if at + overhangs[at] <= even_to and @ends_have_grown(at, growth, start, was) { break }
  }

  for back, place in was { @places[start - back] = place }
  growth
}

// Whether a literal that reaches `at` has the same ends to choose from, each with this growth.
fn Search.ends_have_grown(self, at: Size, growth: Int, start: Size, was: [Place]) -> Bool {
  var end = at
  while end <= start {
    before = was[start - end]
    if @places[end] != Place { ..before, cost: before.cost + growth } { return false }
    end = before.farther
  }

  growth == 0 or end == @places.size
}
