// What the traffic in one direction has cost and saved. The sender and the receiver each keep one.
// The sender's has all that it sent, and the receiver's only what it has heard of, so the two agree
// once everything has arrived.
import bytes { Bytes }
import ./packet { Packet, Proposal, Report }
import ./pieces { Phrase }
import ./savings { Tally }
import ./search { Search }

pub type Ledger {
  pub readonly report_count: Size = 0,
  pub readonly text_bytes: Int = 0,      // the reports as they were written
  pub readonly report_bytes: Int = 0,    // their packets
  pub readonly proposal_bytes: Int = 0,  // every copy of every proposal
  attempts: Map<Size, u32> = Map(),      // by edition
  tally: Tally = Tally(),
}

pub Ledger is Bytes

pub fn Ledger.new() -> Ledger { Ledger {} }

pub fn Ledger.times_sent(self, edition: Size) -> u32 { @attempts.get(edition) else 0 }

// Charges for this attempt and any earlier ones, apart from those that are charged for already.
pub fn Ledger.add_proposal(edit self, proposal: Proposal) {
  claim every edition: Size {
    was = (old self).times_sent(edition)
    @times_sent(edition)
      == if edition == proposal.edition.number { max(was, proposal.attempt) } else { was }
  }

  charged = @times_sent(proposal.edition.number)
  if proposal.attempt <= charged { return }
  @proposal_bytes += proposal.size_of_attempts(proposal.attempt)
    - proposal.size_of_attempts(charged)
  @attempts[proposal.edition.number] = proposal.attempt
}

// `search` is of the report's text, in its edition.
pub fn Ledger.add_report(edit self, report: Report, search: Search) {
  @report_count += 1
  @text_bytes += search.text.size
  @report_bytes += Packet.report(report).size()
  @tally.add(report.pieces, search)
}

pub data Balance { uses: Int, saved: Int, cost: Int }

pub fn Balance.is_repaid(self) -> Bool { @saved >= @cost }

// `edition` is the one that added the phrase.
pub fn Ledger.balance(self, number: Size, phrase: Phrase, edition: Size) -> Balance {
  // A phrase that has been sent is never shown as repaid for less than its own bytes.
  claim if @times_sent(edition) >= 1 and result.is_repaid() { result.saved > phrase.size }

  account = @tally.account(number)
  cost = packet.entry_size(phrase) * @times_sent(edition)
  Balance { uses: account.uses, saved: account.saved, cost }
}
