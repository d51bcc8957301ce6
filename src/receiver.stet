// The half of an office that accepts editions and decodes reports.
import bytes { Bytes }
import crc
import sha256
import ./book { Book }
import ./hashes
import ./ledger { Ledger }
import ./packet { Proposal, Report, Stamp }
import ./pieces
import ./queries { Label, Query, Receipt }
import ./refusal { Refusal }
import ./search { Search }
import ./spans { Span }
import ./trie { Trie }

pub type Receiver {
  pub readonly book: Book = Book(),
  pub readonly ledger: Ledger = Ledger(),

  // Each report's serial number and the SHA-256 of its text. The number alone won't do, since a
  // sender uses it again after it's restored from a backup.
  arrivals: Set<(Size, [u8; 32])> = Set(),

  // The reports that the first version recorded, by their CRC-32. None is added.
  legacy_arrivals: Set<(Size, u32)> = Set(),

  highest_asked: Size = 0,  // the highest serial number in any query
}
  claim every method { @book.additions.starts_with(old @book.additions) }
  // It never forgets a report, so none is counted twice.
  claim every method {
    @legacy_arrivals == old @legacy_arrivals
      and every report in old @arrivals { @arrivals.has(report) }
  }

// Saved states have these fields under their old names.
pub Receiver is Bytes {
  arrivals as "digests"
  legacy_arrivals as "arrived"
}

pub fn Receiver.new() -> Receiver { Receiver {} }

// Returns the edition to acknowledge. A repeated proposal is acknowledged again, since the first
// acknowledgment may have been lost.
pub fn Receiver.accept(edit self, proposal: Proposal) -> Stamp {
  claim if fails { identical(self, old self) }
  claim if succeeds { result == proposal.edition and @book.holds(proposal) }

  number = proposal.edition.number
  if number == 0 { fail Refusal.unreadable }
  if number > @book.latest() + 1 { fail Refusal.missing_edition(@book.latest() + 1) }

  var updated = copy @book
  if number > updated.latest() { updated.add(proposal.phrases) }
  if not updated.has(proposal.edition) or updated.additions[number - 1] != proposal.phrases {
    fail Refusal.different_edition(number)
  }

  @book = updated
  @ledger.add_proposal(proposal)
  proposal.edition
}

// Returns a report's text, in the edition that it names, whichever have come since.
pub fn Receiver.decode(self, report: Report) -> List<u8> {
  claim succeeds
    == (@book.has(report.edition) and every piece in report.pieces {
      pieces.is_known(piece, @book.phrases(report.edition.number))
    })

  claim if succeeds {
    pieces.spells(report.pieces, @book.phrases(report.edition.number), result)
  }

  number = report.edition.number
  if number > @book.latest() { fail Refusal.missing_edition(@book.latest() + 1) }
  if not @book.has(report.edition) { fail Refusal.different_edition(number) }
  pieces.expand(report.pieces, @book.phrases(number)) else fail Refusal.unreadable
}

pub fn Receiver.has_arrived(self, serial: Size, text: [u8]) -> Bool {
  @arrivals.has((serial, sha256.sha256(text))) or @legacy_arrivals.has((serial, crc.crc32(0, text)))
}

// Decodes a report and enters it in the ledger. Returns none if it has arrived before.
pub fn Receiver.receive(edit self, report: Report) -> List<u8>? {
  claim if fails or result is none { identical(self, old self) }
  claim if succeeds and result is some(text) { text == (old self).decode(report) }
  claim if succeeds {
    text = (old self).decode(report)
    (result is none) == (old self).has_arrived(report.serial, text)
      and @has_arrived(report.serial, text)
  }

  text = @decode(report)
  if @has_arrived(report.serial, text) { return none }

  @arrivals.add((report.serial, sha256.sha256(text)))
  index = Trie(@book.phrases(report.edition.number))
  @ledger.add_report(report, Search(index, text))
  text
}

// Whether it has recorded a report with this number, and with this digest or CRC.
pub spec fn Receiver.knows(self, label: Label) -> Bool {
  @legacy_arrivals.has((label.serial, label.crc)) or any report in @arrivals {
    report.0 == label.serial and hashes.short_digest(report.1) == label.digest
  }
}

pub spec fn Receiver.is_answer(self, receipt: Receipt, query: Query) -> Bool {
  receipt.number == query.number
    and receipt.fingerprint == query.fingerprint()
    and every at in 0..query.labels.size { receipt.confirms(at) == @knows(query.labels[at]) }
}

// Says which of a query's reports have arrived by now.
pub fn Receiver.answer(edit self, query: Query) -> Receipt {
  claim @is_answer(result, query)

  for label in query.labels { @highest_asked = max(@highest_asked, label.serial) }

  known = Set.of(@arrivals.map(((serial, digest)) => (serial, hashes.short_digest(digest))))
  query.receipt(query.labels.map(label => {
    known.has((label.serial, label.digest)) or @legacy_arrivals.has((label.serial, label.crc))
  }))
}

// The numbers under which no report has arrived, up to the highest that it has heard of.
pub fn Receiver.missing(self) -> List<Span> {
  serials = @arrivals.map(((serial, _)) => serial) + @legacy_arrivals.map(((serial, _)) => serial)
  spans.gaps(serials.sorted(), @highest_asked)
}
