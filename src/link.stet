// What holds between a sender and a receiver. This is only here to be proved and tested.
import ./book { Book }
import ./packet { Proposal, Report, Route, Stamp }
import ./queries { Label, Query }
import ./receiver { Receiver }
import ./sender { Sender }

// This joins src/main's claim on what's posted to src/commands' claims on what's handed over. A
// report spells the same text in any book that has its edition, however many come after it.
pub proof fn reads_alike(from: Book, to: Book, report: Report, text: [u8]) {
  require from.reads(report, text)
  require to.additions.starts_with(from.additions[..report.edition.number])
  claim to.reads(report, text)
}

// A report comes out as it went in, at any receiver that has the acknowledged editions, however
// many more it has accepted since.
pub fn arrives_intact(take from: Sender, to: Receiver, route: Route, text: [u8]) -> Bool {
  require to.book.additions.starts_with(from.book.additions[..from.acknowledged])
  claim succeeds and result

  sent = packet.encode(:report(from.encode(text)), route)
  some(:report(report)) = packet.decode(sent, route) else return false
  to.decode(report) == text
}

// A sender and a receiver, and the proposals and acknowledgments that they've posted. Each of those
// may arrive at any time, any number of times, or never. The claims hold at every moment.
pub type Link {
  from: Sender = Sender(),
  to: Receiver = Receiver(),
  proposals: List<Proposal> = [],
  acknowledgments: List<Stamp> = [],
}
  // The receiver has no edition but the sender's, and has every one that reports may use.
  claim @from.book.additions.starts_with(@to.book.additions)
  claim @from.acknowledged <= @to.book.latest()

  // It charges for each of its editions, and never for more attempts than the sender does.
  claim every edition: Size {
    charged = @to.ledger.times_sent(edition)
    charged <= @from.ledger.times_sent(edition)
      and if 1 <= edition <= @to.book.latest() { charged >= 1 }
  }

  claim every proposal in @proposals {
    number = proposal.edition.number
    1 <= number <= @from.book.latest()
      and proposal.phrases == @from.book.additions[number - 1]
      and proposal.attempt <= @from.ledger.times_sent(number)
  }

  claim every edition in @acknowledgments { edition.number <= @to.book.latest() }

pub fn Link.new() -> Link { Link {} }

pub fn Link.propose(edit self, reports: [List<u8>]) {
  if @from.propose(reports) is some(offer) { @proposals.push(offer.proposal) }
}

pub fn Link.resend(edit self, edition: Size) { @proposals.push(@from.resend(edition)) }

pub fn Link.deliver_proposal(edit self, at: Size) {
  @acknowledgments.push(@to.accept(@proposals[at]))
}

pub fn Link.deliver_acknowledgment(edit self, at: Size) { @from.acknowledge(@acknowledgments[at]) }

pub fn Link.send_report(edit self, text: [u8]) -> Report {
  claim @to.book.reads(result, text)

  @from.encode(text)
}

pub fn Link.deliver_report(edit self, report: Report) -> List<u8>? { @to.receive(report) }

// A report that has arrived is always confirmed, so none is repeated for ever.
pub proof fn arrivals_are_known(to: Receiver, serial: Size, text: [u8]) {
  claim if to.has_arrived(serial, text) { to.knows(Label.of(serial, text)) }
}

// A serial number takes at most five bytes, for an office's first 34 billion reports.
pub proof fn asking_is_cheap(query: Query, arrived: [Bool]) {
  require arrived.size == query.labels.size
  require every label in query.labels { label.serial < 1 << 35 }
  claim packet.sent_size(:query(query)) + packet.sent_size(:receipt(query.receipt(arrived)))
    <= 40 + 14 * query.labels.size

  labels_are_short(query.labels)
}

proof fn labels_are_short(labels: [Label]) {
  require every label in labels { label.serial < 1 << 35 }
  claim labels.flat_map(queries.label_bytes).size <= 13 * labels.size

  if labels.size > 0 { labels_are_short(labels[..labels.size - 1]) }
}
