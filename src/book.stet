// The numbered editions of the dictionary for one direction of the link.
//
// Edition 0 is empty, and both offices have it from the start. Each later one adds phrases to the
// one before, so a phrase number never changes its meaning.
import bytes { Bytes }
import crc
import ./packet { Proposal, Report, Stamp }
import ./pieces { Phrase }

// `additions[n]` has the phrases that edition n + 1 added.
pub type Book { pub readonly additions: List<List<Phrase>> = [] }
  // An edition never changes or disappears.
  claim every method { @additions.starts_with(old @additions) }

pub Book is Bytes

pub fn Book.new() -> Book { Book {} }

pub fn Book.latest(self) -> Size { @additions.size }

pub fn Book.add(edit self, take phrases: List<Phrase>) {
  claim @additions == old @additions + [old phrases]

  @additions.push(phrases)
}

// All of an edition's phrases, in the order of their numbers.
pub fn Book.phrases(self, edition: Size) -> List<Phrase> {
  require edition <= @latest()

  @additions[..edition].flat_map(added => added)
}

pub fn Book.stamp(self, edition: Size) -> Stamp {
  require edition <= @latest()

  Stamp { number: edition, crc: phrases_crc(@additions[..edition]) }
}

// The stamp that the next edition would have, if it added these phrases.
pub fn Book.next_stamp(self, phrases: List<Phrase>) -> Stamp {
  Stamp { number: @latest() + 1, crc: phrases_crc(@additions + [phrases]) }
}

pub fn Book.has(self, stamp: Stamp) -> Bool {
  stamp.number <= @latest() and @stamp(stamp.number) == stamp
}

// Whether a proposal names one of these editions, and has exactly the phrases that it added.
pub spec fn Book.holds(self, proposal: Proposal) -> Bool {
  number = proposal.edition.number
  number >= 1 and @has(proposal.edition) and @additions[number - 1] == proposal.phrases
}

// Whether a report stands for exactly this text, in the edition that it names.
pub spec fn Book.reads(self, report: Report, text: [u8]) -> Bool {
  @has(report.edition) and pieces.spells(report.pieces, @phrases(report.edition.number), text)
}

// Whether two reports stand for the same text, each in the edition that it names.
pub spec fn Book.reads_same(self, first: Report, second: Report) -> Bool {
  any text: List<u8> { @reads(first, text) and @reads(second, text) }
}

// No phrase is empty, so a size of 0 can mark the end of an edition.
fn phrases_crc(additions: [List<Phrase>]) -> u32 {
  var sum: u32 = 0
  for added in additions {
    for phrase in added { sum = crc.crc32(crc.crc32(sum, [u8(phrase.size)]), phrase) }
    sum = crc.crc32(sum, [0])
  }

  sum
}
