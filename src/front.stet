// All that a search has to remember, as it works back from the end of a text.
import ./pieces { max_phrase_size }

// `cost` is the fewest bytes for the text from `at` on.
pub data Place { at: Size, cost: Int }

const ring_size = max_phrase_size + 1

// `ends` has the places where a literal might best end, nearest last. A nearer end never needs a
// longer header, so a farther one is only kept while it's cheaper otherwise. That leaves a few.
pub type Front {
  costs: List<Int>,  // a ring, which holds each place's cost for as long as a phrase can end there
  pub readonly ends: List<Place>,
}

pub fn Front.at_end(text_size: Size) -> Front {
  Front { costs: List.filled(ring_size, 0), ends: [Place { at: text_size, cost: 0 }] }
}

pub fn Front.cost(self, at: Size) -> Int { @costs[at % ring_size] }

// `at` is the position before the last that it moved to.
pub inline fn Front.move_to(edit self, at: Size, cost: Int) {
  @costs[at % ring_size] = cost
  while @ends.last() is some(end) and (end.at - at) + end.cost >= cost { _ = @ends.pop() }
  @ends.push(Place { at, cost })
}

// Whether each place that a step from before `at` can lead to costs the same in both, but for one
// offset. If so, they take the same steps from there on. No phrase ends over `overhang` past `at`.
pub fn Front.is_like(self, other: Front, at: Size, overhang: u8) -> Bool {
  offset = other.cost(at) - @cost(at)
  for ahead in at..=at + overhang {
    if other.cost(ahead) != @cost(ahead) + offset { return false }
  }

  if other.ends.size != @ends.size { return false }
  for index, end in @ends {
    if other.ends[index] != Place { ..end, cost: end.cost + offset } { return false }
  }

  true
}

// Fronts that are alike have the same digest, and others seldom do.
pub fn Front.digest(self, at: Size, overhang: u8) -> Int {
  var sum = 0
  for ahead in at..=at + overhang { sum = sum *% 31 +% (@cost(ahead) - @cost(at)) }
  for end in @ends { sum = sum *% 31 +% end.at }
  sum
}
