// What holds between a sender and a receiver. This is only here to be proved and tested.
import ./book { Book }
import ./packet { Report, Route }
import ./receiver { Receiver }
import ./sender { Sender }

// This joins src/main's claim on what's posted to src/commands' claims on what's handed over. A
// report spells the same text in any book that has its edition, however many come after it.
pub proof fn reads_alike(from: Book, to: Book, report: Report, text: [u8]) {
  require from.reads(report, text)
  require to.additions.starts_with(from.additions[..report.edition.number])
  claim to.reads(report, text)
}

// A report comes out as it went in, at any receiver that has the acknowledged editions, however
// many more it has accepted since.
pub fn arrives_intact(take from: Sender, to: Receiver, route: Route, text: [u8]) -> Bool {
  require to.book.additions.starts_with(from.book.additions[..from.acknowledged])
  claim succeeds and result

  sent = packet.encode(:report(from.encode(text)), route)
  some(:report(report)) = packet.decode(sent, route) else return false
  to.decode(report) == text
}
