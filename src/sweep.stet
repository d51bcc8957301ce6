// Finds the fewest bytes that a text can take without each one of its phrases.
//
// Searching the whole text again for each phrase would take thousands of times as long. So those
// searches go through it together, and share a lane while their costs only differ by an offset.
//
// The first lane is the search with every phrase, and in most text the others soon rejoin it. In
// packed digits, which can be cut at any offset, they seldom do. But they join each other.
import ./front { Front }
import ./search { Search }

// The fewest bytes that a text can take, and how many more it needs without each phrase.
pub type Sizes { least: Int, growth: Map<Size, Int> }

// The other phrases keep their numbers.
pub fn Sizes.without(self, number: Size) -> Int { @least + (@growth.get(number) else 0) }

pub fn sizes(search: Search) -> Sizes {
  overhangs = overhangs_of(search)
  var sweep = Sweep(search), merged_at = search.text.size
  for at in reverse 0..search.text.size {
    sweep.move_to(at, search)

    // Comparing lanes is slower than moving them, the more so where phrases are long.
    if sweep.lanes.size > 1 and merged_at - at >= 8 + Int(overhangs[at]) / 4 {
      sweep.merge(at, overhangs[at])
      merged_at = at
    }
  }

  least = sweep.lanes[0].front.cost(0)
  var growth = Map<Size, Int>()
  for lane in sweep.lanes {
    for number, offset in lane.offsets { growth[number] = lane.front.cost(0) + offset - least }
  }

  Sizes { least, growth }
}

// The phrases in the cheapest way to write the text. No other would be missed.
fn used_phrases(search: Search) -> Set<Size> {
  var used = Set<Size>(), at = 0
  while at < search.text.size {
    match search.step(at) {
      :literal(end) => at = end
      :phrase(number) => {
        used.add(number)
        at += search.trie.phrases[number].size
      }
    }
  }

  used
}

// For each position, how far past it a phrase that starts before it can end.
fn overhangs_of(search: Search) -> List<u8> {
  var overhangs = List.filled(search.text.size, u8(0)), reach = 0
  for at, found in search.matches {
    overhangs[at] = u8(max(reach - at, 0))
    if found is some(number) { reach = max(reach, at + search.trie.phrases[number].size) }
  }

  overhangs
}

// For each phrase in `offsets`, the search without it has the costs in `front`, plus that offset.
type Lane { id: Size, front: Front, offsets: Map<Size, Int> }

type Sweep {
  lanes: List<Lane> = [],
  last_id: Size = 0,
  lane_ids: List<Size>,  // by phrase number, or 0 for one in no lane. It's quicker than `offsets`.
}

fn Sweep.new(search: Search) -> Sweep {
  var sweep = Sweep { lane_ids: List.filled(search.trie.phrases.size, Size(0)) }
  sweep.add_lane(Front.at_end(search.text.size))
  for number in used_phrases(search) { sweep.join(0, number, 0) }
  sweep
}

fn Sweep.add_lane(edit self, take front: Front) {
  @last_id += 1
  @lanes.push(Lane { id: @last_id, front, offsets: Map() })
}

fn Sweep.join(edit self, index: Size, number: Size, offset: Int) {
  @lanes[index].offsets[number] = offset
  @lane_ids[number] = @lanes[index].id
}

// A search whose phrase its lane needs here gets a lane of its own.
//
// Leaving a phrase out never lowers a cost, so the first lane's is a floor for the rest. In
// padding, where hundreds of phrases match, the first of them usually reaches it.
fn Sweep.move_to(edit self, at: Size, search: Search) {
  var floor = 0
  for index in 0..@lanes.size {
    edit lane = @lanes[index]

    // A lane with one phrase is already the search without it, so it just skips that phrase. If it
    // branched, each use would copy its front and leave an empty lane to move until the next merge.
    // The first lane can't skip any, since its costs have to be those with every phrase.
    is_alone = index > 0 and lane.offsets.size == 1
    without: Size? = if is_alone { lane.offsets.key_at(0) } else { none }
    (step, cost) = search.cheapest(lane.front, at, without, floor)
    if index == 0 { floor = cost }

    if step is :phrase(number) and @lane_ids[number] == lane.id {
      raised = search.cheapest(lane.front, at, number, floor: cost).1
      if raised > cost { @branch(index, number, at, raised) }
    }

    @lanes[index].front.move_to(at, cost)
  }
}

fn Sweep.branch(edit self, index: Size, number: Size, at: Size, cost: Int) {
  offset = @lanes[index].offsets.swap_remove(number) else panic("a phrase is in its lane")
  var front = copy @lanes[index].front
  front.move_to(at, cost)
  @add_lane(front)
  @join(@lanes.size - 1, number, offset)
}

// Empties each lane into the first that's like it.
fn Sweep.merge(edit self, at: Size, overhang: u8) {
  var by_digest = Map<Int, Size>(), kept = 0
  by_digest.reserve(@lanes.size)
  for index in 0..@lanes.size {
    first = by_digest.get_or_insert(@lanes[index].front.digest(at, overhang), kept)
    if first < kept and @lanes[first].front.is_like(@lanes[index].front, at, overhang) {
      shift = @lanes[index].front.cost(at) - @lanes[first].front.cost(at)
      for number, offset in replace(edit @lanes[index].offsets, Map()) {
        @join(first, number, offset + shift)
      }
    } else {
      @lanes.swap(kept, index)
      kept += 1
    }
  }

  @lanes.truncate(kept)
}
