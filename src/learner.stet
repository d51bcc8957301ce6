// Decides which phrases are worth adding to a dictionary, by encoding past reports with them.
import ./packet
import ./pieces { Phrase }
import ./recurrences
import ./savings { Account, Tally }
import ./splitter
import ./trie { Trie }

// A search leaves scraps between its picks, which may recur in turn. They soon run out.
const max_searches = 6

// What each phrase would have saved on these reports, with `added` numbered after `known`.
pub fn estimate(known: [Phrase], added: [Phrase], reports: [List<u8>]) -> Tally {
  var tally = Tally()
  splitter.split_each(known + added, reports, (split, search) => tally.add(split, search))
  tally
}

// How much smaller these reports would have been with `added` than with just the `known` phrases.
pub fn saving(known: [Phrase], added: [Phrase], reports: [List<u8>]) -> Int {
  encoded_size(known, reports) - encoded_size(known + added, reports)
}

fn encoded_size(phrases: [Phrase], reports: [List<u8>]) -> Int {
  var size = 0
  splitter.split_each(phrases, reports, (split, _) => size += split.sum(piece => piece.size()))
  size
}

// Whether each of `added`, numbered after the `known` phrases, saves more than it costs to send.
pub spec fn each_pays(added: [Phrase], known_count: Int, tally: Tally) -> Bool {
  every at, phrase in added {
    tally.saved_by(known_count + at) > packet.phrase_bytes(phrase).size
  }
}

// The phrases to add after the known ones, and the estimate for the two together.
pub data Findings { added: List<Phrase>, tally: Tally }

pub fn study(known: [Phrase], reports: [List<u8>]) -> Findings {
  claim identical(result.tally, estimate(known, result.added, reports))
  claim each_pays(result.added, known.size, result.tally)

  candidates = find_candidates(known, reports)
  var added = thinned(known, candidates, estimate(known, candidates, reports))

  // Dropping or renumbering a phrase changes what the others save, so they're all measured again.
  loop {
    tally = estimate(known, added, reports)
    if all_pay(added, known.size, tally) { return Findings { added, tally } }
    added = thinned(known, added, tally)
  }
}

// Text that known phrases cover is searched too, since a longer phrase may write it for less.
fn find_candidates(known: [Phrase], reports: [List<u8>]) -> List<Phrase> {
  index = Trie(known)
  var candidates = List<Phrase>(), seen = Set.of(known), uncovered: List<List<u8>> = copy reports
  for _ in 0..max_searches {
    picked = recurrences.pick_phrases(uncovered, index, known.size + candidates.size)
    fresh = picked.filter(phrase => not seen.has(phrase))
    if fresh.is_empty() { break }
    uncovered = scraps(known, fresh, uncovered)
    seen.extend(fresh)
    candidates.append(fresh)
  }

  candidates
}

// The stretches of these texts that are left between the uses of the fresh phrases.
fn scraps(known: [Phrase], fresh: [Phrase], texts: [List<u8>]) -> List<List<u8>> {
  var found = List<List<u8>>()
  splitter.split_each(known + fresh, texts, (split, _) => {
    for stretch in split.split_where(piece => piece is :phrase(number) and number >= known.size) {
      if stretch.is_empty() { continue }
      found.push(pieces.expand(stretch, known) else panic("no fresh phrase is left in it"))
    }
  })

  found
}

fn pays(phrase: Phrase, account: Account) -> Bool { account.saved > packet.entry_size(phrase) }

fn all_pay(added: [Phrase], known_count: Size, tally: Tally) -> Bool {
  claim if result { each_pays(added, known_count, tally) }

  for at, phrase in added {
    if not pays(phrase, tally.account(known_count + at)) { return false }
  }

  true
}

// Drops phrases that don't pay, and puts the most used first, for the shortest numbers.
//
// A phrase may fall short only because shorter ones can stand in for it, as with runs of spaces. If
// those are dropped, it stays to be measured again. The shortest that doesn't pay always goes.
fn thinned(known: [Phrase], added: [Phrase], tally: Tally) -> List<Phrase> {
  index = Trie(known + added)
  numbers = List.filled_by(added.size, at => Size(known.size + at))
  var dropped = Set<Size>()
  for number in numbers.sorted_by(number => index.phrases[number].size) {
    if pays(index.phrases[number], tally.account(number)) { continue }
    if not has_lost_stand_ins(number, index, dropped) { dropped.add(number) }
  }

  var kept = numbers.filter(number => not dropped.has(number))
  kept.sort_by_int(number => -tally.account(number).uses)
  kept.map(number => index.phrases[number])
}

// Whether the other phrases take more bytes to spell this one, now that some are dropped.
fn has_lost_stand_ins(number: Size, index: Trie, dropped: Set<Size>) -> Bool {
  phrase = index.phrases[number]
  parts = index.found_in(phrase).filter(part => part != number)
  left = parts.filter(part => not dropped.has(part))
  encoded_size(left.map(part => index.phrases[part]), [phrase])
    > encoded_size(parts.map(part => index.phrases[part]), [phrase])
}
