// What holds between a sender and a receiver. This is only here to be proved and tested.
import ./packet { Route }
import ./receiver { Receiver }
import ./sender { Sender }

// A report comes out as it went in, at any receiver that has the acknowledged editions, however
// many more it has accepted since.
pub fn arrives_intact(take from: Sender, to: Receiver, route: Route, text: [u8]) -> Bool {
  require to.book.additions.starts_with(from.book.additions[..from.acknowledged])
  claim succeeds and result

  sent = packet.encode(:report(from.encode(text)), route)
  some(:report(report)) = packet.decode(sent, route) else return false
  to.decode(report) == text
}
