// The half of an office that proposes editions and encodes reports.
//
// Only one edition waits for its acknowledgment at a time, so proposals can't overtake each other.
import bytes { Bytes }
import ./book { Book }
import ./learner
import ./ledger { Ledger }
import ./packet { Packet, Proposal, Report, Stamp }
import ./pieces
import ./refusal { Refusal }
import ./savings { Tally }
import ./search { Search }
import ./splitter
import ./trie { Trie }

pub type Sender {
  pub readonly book: Book = Book(),
  pub readonly acknowledged: Size = 0,  // the edition that reports use
  pub readonly ledger: Ledger = Ledger(),
}
  claim @acknowledged <= @book.additions.size
  claim every method { @book.additions.starts_with(old @book.additions) }
  claim every method except [acknowledge] { @acknowledged == old @acknowledged }

pub Sender is Bytes

pub fn Sender.new() -> Sender {
  claim result.acknowledged == 0

  Sender {}
}

// The edition that has been proposed and not yet acknowledged.
pub fn Sender.pending(self) -> Size? {
  if @acknowledged < @book.latest() { @book.latest() } else { none }
}

// A new edition, and how it would have done on the past reports.
pub data Offer {
  proposal: Proposal,
  tally: Tally,
  saved: Int,  // compared with the edition before
  cost: Int,   // the proposal and its acknowledgment
}

// Whether `now` is `was` with one more edition, which pays for itself on these reports. Each phrase
// pays for its entry, and the edition for its first proposal and the acknowledgment.
pub spec fn adds_paying_edition(was: Book, now: Book, reports: [List<u8>]) -> Bool {
  added = now.additions.last() else return false
  known = was.phrases(was.latest())
  edition = now.stamp(now.latest())
  cost = packet.sent_size(:proposal(Proposal { edition, attempt: 1, phrases: added }))
    + packet.sent_size(:acknowledgment(edition))
  now.additions == was.additions + [added]
    and learner.each_pays(added, known.size, learner.estimate(known, added, reports))
    and learner.saving(known, added, reports) > cost
}

// Returns none if no edition would pay for itself.
pub fn Sender.propose(edit self, reports: [List<u8>]) -> Offer? {
  claim fails == (old @acknowledged < old @book.latest())
  claim if fails or result is none { identical(self, old self) }
  claim if succeeds and result is some(offer) {
    adds_paying_edition(old @book, @book, reports)
      and @book.holds(offer.proposal)
      and offer.proposal.edition.number == @book.latest()
  }

  if @pending() is some(edition) { fail Refusal.awaiting_acknowledgment(edition) }
  phrases = @book.phrases(@book.latest())
  findings = learner.study(phrases, reports)
  proposal = Proposal {
    edition: @book.next_stamp(findings.added),
    attempt: 1,
    phrases: findings.added,
  }

  saved = learner.saving(phrases, findings.added, reports)
  cost = exchange_size(proposal)
  if saved <= cost { return none }

  @book.add(findings.added)
  @ledger.add_proposal(proposal)
  Offer { proposal, tally: findings.tally, saved, cost }
}

fn exchange_size(proposal: Proposal) -> Int {
  Packet.proposal(proposal).size() + Packet.acknowledgment(proposal.edition).size()
}

// Repeats a proposal, because it or its acknowledgment was lost.
pub fn Sender.resend(edit self, edition: Size) -> Proposal {
  claim succeeds == (1 <= edition <= @book.latest())
  claim if fails {
    identical(self, old self)
  } else {
    result.edition.number == edition and @book.holds(result)
  }

  if not (1 <= edition <= @book.latest()) { fail Refusal.never_proposed(edition) }
  proposal = Proposal {
    edition: @book.stamp(edition),
    attempt: @ledger.times_sent(edition) + 1,
    phrases: @book.additions[edition - 1],
  }

  @ledger.add_proposal(proposal)
  proposal
}

// An acknowledgment that's late or repeated changes nothing.
pub fn Sender.acknowledge(edit self, edition: Stamp) {
  claim succeeds == @book.has(edition)
  claim if fails {
    identical(self, old self)
  } else {
    @acknowledged == max(old @acknowledged, edition.number)
  }

  if edition.number > @book.latest() { fail Refusal.never_proposed(edition.number) }
  if not @book.has(edition) { fail Refusal.different_edition(edition.number) }
  @acknowledged = max(@acknowledged, edition.number)
}

// An edition with its phrases indexed, which takes too long to do for each of many reports.
pub data Edition { stamp: Stamp, index: Trie }

pub spec fn Edition.is_of(self, book: Book) -> Bool {
  book.has(@stamp) and @index.phrases == book.phrases(@stamp.number)
}

fn Edition.of(book: Book, number: Size) -> Edition {
  require number <= book.latest()
  claim result.stamp == book.stamp(number) and result.is_of(book)

  Edition { stamp: book.stamp(number), index: Trie(book.phrases(number)) }
}

// Returns the cheapest report of this text, and the search that found it, which a ledger needs.
fn Edition.write(self, serial: Size, text: [u8]) -> (Report, Search) {
  claim result.0.edition == @stamp and result.0.serial == serial
  claim pieces.spells(result.0.pieces, @index.phrases, text)

  search = Search(@index, text)
  (Report { edition: @stamp, serial, pieces: splitter.split(search) }, search)
}

pub fn Sender.encode(edit self, text: [u8]) -> Report {
  claim result.edition == @book.stamp(@acknowledged)
  claim pieces.spells(result.pieces, @book.phrases(@acknowledged), text)
  claim @book.additions == old @book.additions

  edition = Edition.of(@book, @acknowledged)
  (report, search) = edition.write(@ledger.report_count + 1, text)
  @ledger.add_report(report, search)
  report
}

// Any edition up to the acknowledged one will do, since each was acknowledged before the next.
pub fn Sender.acknowledged_edition(self, number: Size) -> Edition {
  claim succeeds == (number <= @acknowledged)
  claim if succeeds { result.stamp.number == number and result.is_of(@book) }

  if number > @acknowledged { fail Refusal.awaiting_acknowledgment(number) }
  Edition.of(@book, number)
}

// Writes one of its own reports again, with the same number and text. The ledger already has it.
pub fn Sender.rewrite(self, report: Report, edition: Edition) -> Report {
  require @book.has(report.edition)
  proved require edition.is_of(@book)
  claim result.serial == report.serial and result.edition == edition.stamp
  claim @book.reads_same(report, result)

  text = pieces.expand(report.pieces, @book.phrases(report.edition.number))
    else panic("a report only uses its edition's phrases")
  edition.write(report.serial, text).0
}
