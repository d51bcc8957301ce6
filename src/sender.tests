import ./model { least_size }
import ./samples { repair_report, repair_reports, supply_report, supply_reports }

fn Sender.propose_or_panic(edit self, reports: [List<u8>]) -> Proposal {
  (@propose(reports) else panic("the samples are worth an edition")).proposal
}

test "reports are all literal until the edition is acknowledged" {
  var sender = Sender()
  proposal = sender.propose_or_panic(supply_reports(5))
  expect sender.pending() == 1
  expect sender.encode(supply_report(9))
    == Report { edition: Book().stamp(0), serial: 1, pieces: [:literal(supply_report(9))] }

  sender.acknowledge(proposal.edition)
  expect sender.pending() is none
  report = sender.encode(supply_report(9))
  expect report.edition == proposal.edition and report.serial == 2
  expect report.pieces.any(piece => piece is :phrase(_))
}

test "one edition waits at a time, and a late acknowledgment changes nothing" {
  var sender = Sender()
  first = sender.propose_or_panic(supply_reports(5))
  expect sender.propose(repair_reports(5)) fails Refusal.awaiting_acknowledgment(1)

  sender.acknowledge(first.edition)
  second = sender.propose_or_panic(repair_reports(5))
  sender.acknowledge(first.edition)
  expect sender.acknowledged == 1

  sender.acknowledge(second.edition)
  sender.acknowledge(first.edition)
  expect sender.acknowledged == 2
}

test "an acknowledgment of something else is refused" {
  var sender = Sender()
  edition = sender.propose_or_panic(supply_reports(5)).edition
  expect sender.acknowledge(Stamp { ..edition, number: 2 }) fails Refusal.never_proposed(2)
  expect sender.acknowledge(Stamp { ..edition, crc: ~edition.crc }) fails Refusal.different_edition(
    1
  )

  expect sender.acknowledged == 0
}

test "a resend is the same proposal, with the next attempt" {
  var sender = Sender()
  proposal = sender.propose_or_panic(supply_reports(5))
  expect sender.resend(1) == Proposal { ..proposal, attempt: 2 }
  expect sender.resend(0) fails Refusal.never_proposed(0)
  expect sender.resend(2) fails Refusal.never_proposed(2)
}

test "an edition has to pay for its packets too" {
  // Two uses save twice the size. The entry takes the size and a byte, and the packets 21 more.
  var sender = Sender()
  expect sender.propose(List.filled(2, "abcdefghijklmnopqrstuv".bytes)) is none
  expect sender.propose(List.filled(2, "abcdefghijklmnopqrstuvw".bytes))
    is some(Offer { saved: 46, cost: 45, .. })
}

// Edition 1 is for supplies, and edition 2 adds repairs.
fn sender_with_two_editions() -> Sender {
  var sender = Sender()
  for reports in [supply_reports(5), repair_reports(5)] {
    sender.acknowledge(sender.propose_or_panic(reports).edition)
  }

  sender
}

test "a report is rewritten as the cheapest mix, from any edition to any other" {
  var sender = sender_with_two_editions()
  text: List<u8> = each(supply_report(9) + repair_report(9), [0, 255], [])
  _ = sender.encode("This takes number 1.")
  var report = sender.encode(text)
  for number in [Size(each(0..=2)), Size(each(0..=2))] {
    report = sender.rewrite(report, sender.acknowledged_edition(number))
    phrases = sender.book.phrases(number)
    expect (report.serial, report.edition) == (2, sender.book.stamp(number))
    expect pieces.expand(report.pieces, phrases) == text
    expect report.pieces.sum(piece => piece.size()) == least_size(phrases, text)
  }
}

test "no report can be rewritten in an edition until it's acknowledged" {
  var sender = Sender()
  edition = sender.propose_or_panic(supply_reports(5)).edition
  expect sender.acknowledged_edition(1) fails Refusal.awaiting_acknowledgment(1)

  sender.acknowledge(edition)
  expect sender.acknowledged_edition(1).stamp == edition
}
