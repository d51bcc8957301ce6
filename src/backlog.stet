// The reports that an office has sent, and that no receipt has confirmed yet.
//
// Their packets are in files of their own, so that a long backlog doesn't slow every command.
import bytes { Bytes }
import ./packet { Label }

pub data Kept {
  label: Label,
  fingerprint: u64,  // of its packet
}

pub type Backlog {
  pub readonly kept: List<Kept> = [],  // in the order that they were encoded, so the numbers rise
}

pub Backlog is Bytes

pub fn Backlog.new() -> Backlog { Backlog {} }

pub fn Backlog.unconfirmed(self) -> List<Size> { @kept.map(report => report.label.serial) }

// `sent` is the report's packet.
pub fn Backlog.keep(edit self, label: Label, sent: [u8]) -> Kept {
  report = Kept { label, fingerprint: packet.fingerprint(sent) }
  @kept.push(report)
  report
}
