// The reports that an office has sent, and that no receipt has confirmed yet.
//
// Their packets are in files of their own, so that a long backlog doesn't slow every command.
import bytes { Bytes }
import ./hashes
import ./packet { Packet }
import ./queries { Label, Query, Receipt }
import ./refusal { Refusal }
import ./spans { Span }

pub data Kept {
  label: Label,
  fingerprint: u64,  // of its packet
  is_missing: Bool = false,
  repeated_after: Size = 0,  // how many queries had been made when it was last repeated
}

// What a query asked about. It's never forgotten, since its receipt may come at any time.
pub data Asked { fingerprint: u64, serials: List<Span> }

pub type Backlog {
  pub readonly kept: List<Kept> = [],    // in the order that they were encoded, so the numbers rise
  pub readonly asked: List<Asked> = [],  // by the query's number, from 1
  pub readonly bytes_sent: Int = 0,      // in repeats and queries
}

pub Backlog is Bytes

pub fn Backlog.new() -> Backlog { Backlog {} }

pub fn Backlog.unconfirmed(self) -> List<Size> { @kept.map(report => report.label.serial) }

pub fn Backlog.missing(self) -> List<Size> {
  @kept.filter(report => report.is_missing).map(report => report.label.serial)
}

// Whether it keeps this report, whatever its marks.
pub spec fn Backlog.holds(self, report: Kept) -> Bool {
  any held in @kept {
    held.label == report.label and held.fingerprint == report.fingerprint
  }
}

// Whether it keeps just the same reports as another, whatever their marks.
pub spec fn Backlog.keeps_same(self, other: Backlog) -> Bool {
  @kept.size == other.kept.size and every at in 0..@kept.size {
    @kept[at].label == other.kept[at].label and @kept[at].fingerprint == other.kept[at].fingerprint
  }
}

// Whether a receipt answers one of its queries, and says that this report has arrived.
pub spec fn Backlog.is_confirmed(self, serial: Size, receipt: Receipt) -> Bool {
  asked = @asked.get(receipt.number - 1) else return false
  serials = spans.numbers(asked.serials)
  receipt.fingerprint == asked.fingerprint
    and any at in 0..serials.size { serials[at] == serial and receipt.confirms(at) }
}

// `sent` is the report's packet.
pub fn Backlog.keep(edit self, label: Label, sent: [u8]) -> Kept {
  report = Kept { label, fingerprint: hashes.fingerprint(sent) }
  @kept.push(report)
  report
}

// Makes the next query. Returns none if there's nothing to ask.
pub fn Backlog.ask(edit self) -> Query? {
  if @kept.is_empty() { return none }
  query = Query { number: @asked.size + 1, labels: @kept.map(report => report.label) }
  @asked.push(Asked { fingerprint: query.fingerprint(), serials: spans.of(@unconfirmed()) })
  @bytes_sent += Packet.query(query).size()
  query
}

// Drops the reports that a receipt confirms, and marks the others that it covers. Returns how many
// it dropped.
pub fn Backlog.settle(edit self, receipt: Receipt) -> Int {
  claim if fails { identical(self, old self) }
  claim if succeeds {
    every report in old @kept {
      @holds(report) != (old self).is_confirmed(report.label.serial, receipt)
    }
  }

  asked = @asked.get(receipt.number - 1) else fail Refusal.unknown_query(receipt.number)
  serials = spans.numbers(asked.serials)
  if receipt.fingerprint != asked.fingerprint or receipt.flags.size != serials.size.ceil_div(8) {
    fail Refusal.unknown_query(receipt.number)
  }

  var arrived = Set<Size>(), absent = Set<Size>()
  for at, serial in serials {
    if receipt.confirms(at) { arrived.add(serial) } else { absent.add(serial) }
  }

  count = @kept.size
  @kept.retain(report => not arrived.has(report.label.serial))
  for edit report in @kept {
    // A receipt can't know of a repeat that left after its query.
    if absent.has(report.label.serial) and report.repeated_after < receipt.number {
      report.is_missing = true
    }
  }

  count - @kept.size
}

// The reports with these numbers, once each and in rising order.
pub fn Backlog.select(self, serials: [Size]) -> List<Kept> {
  claim if succeeds {
    every report in result { @kept.has(report) }
  }

  unconfirmed = Set.of(@unconfirmed())
  unknown = serials.filter(serial => not unconfirmed.has(serial))
  if unknown.min() is some(serial) { fail Refusal.not_kept(serial) }

  wanted = Set.of(serials)
  @kept.filter(report => wanted.has(report.label.serial))
}

// Records that these reports have been posted again, in packets of this size altogether.
pub fn Backlog.add_repeats(edit self, serials: Set<Size>, size: Int) {
  claim @keeps_same(old self)

  @bytes_sent += size
  for edit report in @kept {
    if serials.has(report.label.serial) {
      report.is_missing = false
      report.repeated_after = @asked.size
    }
  }
}
