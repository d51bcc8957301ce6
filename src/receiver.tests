import ./pieces { Phrase, Piece }

// The proposal of the last of these editions, each of which adds one phrase.
fn proposal_of(editions: [Str]) -> Proposal {
  var theirs = Book()
  for phrase in editions { theirs.add([Phrase(copy phrase.bytes)]) }
  Proposal {
    edition: theirs.stamp(editions.size),
    attempt: 1,
    phrases: theirs.additions[editions.size - 1],
  }
}

fn report_of(editions: [Str], take body: List<Piece>) -> Report {
  Report { edition: proposal_of(editions).edition, serial: 1, pieces: body }
}

fn holding(editions: [Str]) -> Receiver {
  var receiver = Receiver()
  for count in 1..=editions.size { _ = receiver.accept(proposal_of(editions[..count])) }
  receiver
}

test "a repeated proposal is acknowledged again, and changes nothing" {
  var receiver = holding(["flour", "rice"])
  expect receiver.accept(proposal_of(["flour"])) == proposal_of(["flour"]).edition
  expect receiver == holding(["flour", "rice"])
}

test "a proposal has to follow on from the editions that are held" {
  var receiver = holding(["flour"])
  expect receiver.accept(proposal_of(["flour", "rice", "tea"])) fails Refusal.missing_edition(2)
  expect receiver.accept(proposal_of(["sugar"])) fails Refusal.different_edition(1)
  expect receiver.accept(proposal_of(["sugar", "rice"])) fails Refusal.different_edition(2)
  expect receiver.accept(Proposal {
    edition: Book().stamp(0),
    attempt: 1,
    phrases: [],
  }) fails Refusal.unreadable
}

test "a report is read in its own edition" {
  receiver = holding(["flour", "rice"])
  expect receiver.decode(report_of(["flour"], [:phrase(0)])) == "flour".bytes
  expect receiver.decode(report_of(["flour"], [:phrase(1)])) fails Refusal.unreadable
  expect receiver.decode(report_of(["sugar"], [:phrase(0)])) fails Refusal.different_edition(1)
  expect receiver.decode(report_of(["flour", "rice", "tea"], [])) fails Refusal.missing_edition(3)
}

test "only the same serial number with the same text is a duplicate" {
  var receiver = holding(["flour"])
  report = report_of(["flour"], [:phrase(0)])
  expect receiver.receive(report) == "flour".bytes
  expect receiver.receive(report) is none
  expect receiver.receive(Report { ..report, serial: 2 }) == "flour".bytes
  expect receiver.receive(Report { ..report, pieces: [:literal("tea".bytes)] }) == "tea".bytes
  expect receiver.ledger.report_count == 3
}

test "a late report is credited in its own edition, though a later phrase overlaps its own" {
  var receiver = holding(["rye flour", "ye flour"])
  _ = receiver.receive(report_of(["rye flour"], [:phrase(0)]))
  expect receiver.ledger.balance(0, "rye flour".bytes, 1).saved == 8
}

// With few numbers and texts, they often come round again. A sealed text ends with its own CRC-32,
// as some loggers' files do, and so it has the same CRC as every other.
data Arrival { serial: Small, letters: Letters, is_sealed: Bool }

type Small = Int where 1 <= it <= 2
type Letters = List<Small> where it.size <= 2

fn Arrival.text(self) -> List<u8> {
  text = @letters.map(letter => u8(letter))
  if @is_sealed { concat([text, crc.crc32(0, text).le_bytes()]) } else { text }
}

test "a report is delivered unless its number and its very text have come before" (
  arrivals: List<Arrival>,
) {
  var receiver = Receiver(), seen = Set<(Int, List<u8>)>()
  for arrival in arrivals {
    text = arrival.text()
    report = Report { edition: Book().stamp(0), serial: arrival.serial, pieces: [:literal(text)] }
    delivery = receiver.receive(report)
    if seen.has((arrival.serial, text)) { expect delivery is none } else { expect delivery == text }
    seen.add((arrival.serial, text))
  }

  expect receiver.ledger.report_count == seen.size
}
