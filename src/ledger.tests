import ./packet { Attempt, Stamp }
import ./trie { Trie }

const edition = Stamp { number: 1, crc: 0 }
const flour: Phrase = "Flour ".bytes

fn attempt(number: Attempt) -> Proposal { Proposal { edition, attempt: number, phrases: [flour] } }

fn Ledger.order_flour(edit self) {
  report = Report { edition, serial: @report_count + 1, pieces: [:phrase(0), :literal("4".bytes)] }
  @add_report(report, Search(Trie([flour]), "Flour 4"))
}

test "a phrase is repaid once it has saved what it cost, and a resend puts that off" {
  var ledger = Ledger()
  ledger.add_proposal(attempt(1))
  ledger.order_flour()
  expect ledger.balance(0, flour, 1) == Balance { uses: 1, saved: 4, cost: 7 }
  expect not ledger.balance(0, flour, 1).is_repaid()

  ledger.order_flour()
  expect ledger.balance(0, flour, 1).is_repaid()

  ledger.add_proposal(attempt(2))
  expect ledger.balance(0, flour, 1) == Balance { uses: 2, saved: 8, cost: 14 }
  expect (ledger.report_count, ledger.text_bytes, ledger.report_bytes) == (2, 14, 28)
}

test "breaking even counts as repaid" { expect Balance { uses: 1, saved: 7, cost: 7 }.is_repaid() }

test "each attempt is charged once, whether it's lost, repeated or late" {
  var ledger = Ledger()
  for number in [u32(3), 3, 1] { ledger.add_proposal(attempt(number)) }
  expect ledger.times_sent(1) == 3
  expect ledger.proposal_bytes == 3 * 18
}
