// Decides which phrases are worth adding to a dictionary, by encoding past reports with them.
import ./packet
import ./pieces { Phrase }
import ./repeats
import ./savings { Tally }
import ./search { Search }
import ./splitter
import ./trie { Trie }

// A search leaves scraps between its picks, which may repeat in turn. They soon run out.
const max_searches = 6

// What each phrase would have saved on these reports, with `added` numbered after `known`.
pub fn estimate(known: [Phrase], added: [Phrase], reports: [List<u8>]) -> Tally {
  index = Trie(known + added)
  var tally = Tally()
  for report in reports {
    search = Search(index, report)
    tally.add(splitter.split(search), search)
  }

  tally
}

// How much smaller these reports would have been with `added` than with just the `known` phrases.
pub fn saving(known: [Phrase], added: [Phrase], reports: [List<u8>]) -> Int {
  encoded_size(known, reports) - encoded_size(known + added, reports)
}

fn encoded_size(phrases: [Phrase], reports: [List<u8>]) -> Int {
  index = Trie(phrases)
  reports.sum(report => splitter.split(Search(index, report)).sum(piece => piece.size()))
}

// Whether each of `added`, numbered after the `known` phrases, saves more than it costs to send.
pub spec fn each_pays(added: [Phrase], known_count: Int, tally: Tally) -> Bool {
  every at, phrase in added {
    tally.saved_by(known_count + at) > packet.phrase_bytes(phrase).size
  }
}

// The phrases to add after the known ones, and the estimate for the two together.
pub data Findings { added: List<Phrase>, tally: Tally }

pub fn study(known: [Phrase], reports: [List<u8>]) -> Findings {
  claim identical(result.tally, estimate(known, result.added, reports))
  claim each_pays(result.added, known.size, result.tally)

  candidates = find_candidates(known, reports)
  var added = paying(candidates, known.size, estimate(known, candidates, reports))

  // Dropping or renumbering a phrase changes what the others save, so they're all measured again.
  loop {
    tally = estimate(known, added, reports)
    kept = paying(added, known.size, tally)
    if kept.size == added.size { return Findings { added, tally } }
    added = kept
  }
}

// Only literal text is searched, so a phrase is never sent again inside a longer one.
fn find_candidates(known: [Phrase], reports: [List<u8>]) -> List<Phrase> {
  var candidates = List<Phrase>(), seen = Set.of(known), uncovered = literals(known, reports)
  for _ in 0..max_searches {
    picked = repeats.pick_phrases(uncovered, known.size + candidates.size)
    fresh = picked.filter(phrase => not seen.has(phrase))
    if fresh.is_empty() { break }
    uncovered = literals(fresh, uncovered)
    seen.extend(fresh)
    candidates.append(fresh)
  }

  candidates
}

fn literals(phrases: [Phrase], reports: [List<u8>]) -> List<List<u8>> {
  index = Trie(phrases)
  var found = List<List<u8>>()
  for report in reports {
    for piece in splitter.split(Search(index, report)) {
      if piece is :literal(text) { found.push(text) }
    }
  }

  found
}

// Returns the phrases that pay for themselves. The most used come first, for the shortest numbers.
fn paying(added: [Phrase], known_count: Size, tally: Tally) -> List<Phrase> {
  claim if result.size == added.size { each_pays(added, known_count, tally) }

  var kept = List<(Int, Phrase)>()
  for at, phrase in added {
    invariant if kept.size == at { each_pays(added[..at], known_count, tally) }

    account = tally.account(known_count + at)
    if account.saved > packet.entry_size(phrase) { kept.push((account.uses, phrase)) }
  }

  kept.sort_by_int(((uses, _)) => -uses)
  kept.map(((_, phrase)) => phrase)
}
