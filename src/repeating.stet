// Sending reports again: which ones, in what packets, and what to tell the user. `commands.repeat`
// reads and writes the files.
import io
import ./backlog { Kept }
import ./display { byte_count }
import ./folder { Office }
import ./packet { Report }
import ./refusal { Refusal }
import ./sender { Edition }

// ## Choosing

// With no edition, each report goes as it was first sent.
pub data Plan { reports: List<Kept>, edition: Edition? }

// With no numbers, it chooses the reports that are missing, and returns none if there aren't any.
//
// The order of the three refusals is a rule in NOTES.md. It decides which one the user is told, and
// whether a `repeat` with nothing to do is refused at all.
pub fn plan(office: Office, serials: [Size], edition: Size?) -> Plan? {
  // First, an edition that was never proposed, even if nothing is missing.
  if edition is some(number) and number > office.sender.book.latest() {
    fail Refusal.never_proposed(number)
  }

  // Second, a number that isn't kept.
  backlog = office.backlog
  reports = backlog.select(if serials.is_empty() { backlog.missing() } else { serials })
  if reports.is_empty() { return none }

  // Last, an edition that isn't acknowledged yet, now that a report would use it.
  Plan { reports, edition: edition.map(number => office.sender.acknowledged_edition(number)) }
}

// ## Rewriting

// Whether `sent` has the number and the text of the report in `original`, in this edition.
pub spec fn is_rewritten(sent: [u8], original: [u8], edition: Size, office: Office) -> Bool {
  any again: Report {
    packet.is_sealed(sent, packet.packet_bytes(:report(again)), office.outgoing())
      and again.edition.number == edition
      and every first: Report {
        if packet.is_sealed(original, packet.packet_bytes(:report(first)), office.outgoing()) {
          again.serial == first.serial and office.sender.book.reads_same(first, again)
        }
      }
  }
}

// `original` is a kept packet, which has matched its fingerprint.
pub fn rewrite(office: Office, original: [u8], edition: Edition) -> List<u8> {
  proved require edition.is_of(office.sender.book)
  claim is_rewritten(result, original, edition.stamp.number, office)

  some(:report(report)) =
    packet.decode(original, office.outgoing()) else panic("only this office's reports are kept")
  packet.encode(:report(office.sender.rewrite(report, edition)), office.outgoing())
}

// ## Saying how it went

// A report that's in the outbox again, under this name.
pub data Posted { serial: Size, size: Size, name: Text }

// Why the report with this number couldn't be repeated.
pub type Setback = bad_copy(Size) | not_posted(Size, io.Error)

pub data Outcome { posted: List<Posted> = [], setbacks: List<Setback> = [] }

// What to print, apart from the setbacks. `edition` is the one that was asked for.
pub fn Outcome.lines(self, edition: Size?) -> List<Text> {
  if @posted.is_empty() and @setbacks.is_empty() { return ["no report is missing"] }
  manner = if edition is some(number) { " in edition {number}" } else { "" }
  @posted.map(
    report => "report {report.serial} again{manner}, {byte_count(report.size)}: send {report.name}"
  )
}

pub Setback is Shown {
  fn text(self) -> LogLine {
    match self {
      :bad_copy(n) => "the kept copy of report {n} is lost or damaged"
      :not_posted(n, why) => "report {n} couldn't be posted: {why}"
    }
  }
}
