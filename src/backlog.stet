// The reports that an office has sent, and that no receipt has confirmed yet.
//
// Their packets are in files of their own, so that a long backlog doesn't slow every command.
import bytes { Bytes }
import ./packet { Packet }
import ./queries { Label, Query }
import ./refusal { Refusal }
import ./spans { Span }

pub data Kept {
  label: Label,
  fingerprint: u64,  // of its packet
}

// What a query asked about. It's never forgotten, since its receipt may come at any time.
pub data Asked { fingerprint: u64, serials: List<Span> }

pub type Backlog {
  pub readonly kept: List<Kept> = [],    // in the order that they were encoded, so the numbers rise
  pub readonly asked: List<Asked> = [],  // by the query's number, from 1
  pub readonly bytes_sent: Int = 0,      // in repeats and queries
}

pub Backlog is Bytes

pub fn Backlog.new() -> Backlog { Backlog {} }

pub fn Backlog.unconfirmed(self) -> List<Size> { @kept.map(report => report.label.serial) }

// `sent` is the report's packet.
pub fn Backlog.keep(edit self, label: Label, sent: [u8]) -> Kept {
  report = Kept { label, fingerprint: packet.fingerprint(sent) }
  @kept.push(report)
  report
}

// Makes the next query. Returns none if there's nothing to ask.
pub fn Backlog.ask(edit self) -> Query? {
  if @kept.is_empty() { return none }
  query = Query { number: @asked.size + 1, labels: @kept.map(report => report.label) }
  @asked.push(Asked { fingerprint: query.fingerprint(), serials: spans.of(@unconfirmed()) })
  @bytes_sent += Packet.query(query).size()
  query
}

// The reports with these numbers, once each and in rising order.
pub fn Backlog.select(self, serials: [Size]) -> List<Kept> {
  unconfirmed = Set.of(@unconfirmed())
  unknown = serials.filter(serial => not unconfirmed.has(serial))
  if unknown.min() is some(serial) { fail Refusal.not_kept(serial) }

  wanted = Set.of(serials)
  @kept.filter(report => wanted.has(report.label.serial))
}

// Records that reports have been posted again, in packets of this size altogether.
pub fn Backlog.add_repeats(edit self, size: Int) { @bytes_sent += size }
