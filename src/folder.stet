// An office's folder. Nothing else writes files.
//
//     state         the editions and ledgers of both directions, and the backlog
//     outbox/       packets for the link to carry to the other office
//     inbox/        the reports that have arrived
//     unconfirmed/  a copy of the packet of each report in the backlog
import bytes { Bytes }
import crc
import io
import ./backlog { Backlog, Kept }
import ./hashes
import ./packet { Packet, Route }
import ./receiver { Receiver }
import ./sender { Sender }

// The ship and the shore are alike, and each has a dictionary of its own for what it sends.
pub data Office {
  name: Text,
  peer: Text,
  sender: Sender = Sender(),
  receiver: Receiver = Receiver(),
  backlog: Backlog = Backlog(),
}

Office is Bytes { is_saved = true }

pub fn Office.outgoing(self) -> Route { Route.between(@name, @peer) }

pub fn Office.incoming(self) -> Route { Route.between(@peer, @name) }

pub table Problem | message: LogLine {
  exists          | "there's an office here already"
  missing         | "there's no office here. Make one with init"
  damaged         | "the state file is damaged"
}

pub fn create(dir: Path, name: Str, peer: Str) {
  claim never uses files except [io.make_folders, io.lock, io.save_new]  // It replaces nothing.

  io.make_folders(dir)
  _lock = io.lock("{dir}/")
  io.save_new("{dir}/state", state_bytes(Office {
    name,
    peer,
  })) catch io.Error { reason: :exists, .. } {
    fail Problem.exists
  }
}

// A command that changes the office holds this from before it loads until it ends.
pub fn lock(dir: Path) -> io.Lock {
  io.lock("{dir}/") catch io.Error { reason: :missing, .. } { fail Problem.missing }
}

pub fn load(dir: Path) -> Office {
  claim if succeeds {
    last io.read(_, _) returned saved and identical(read_state(saved), some(result))
  }

  saved = io.read("{dir}/state") catch io.Error { reason: :missing, .. } { fail Problem.missing }
  read_state(saved) else fail Problem.damaged
}

pub fn save(dir: Path, office: Office) {
  claim before io.save(_, saved, durable) { durable and read_state(saved) == office }
  claim if succeeds { io.save returned _ }

  io.save("{dir}/state", state_bytes(office))
}

fn state_bytes(office: Office) -> List<u8> {
  var out = bytes.encode(office)
  out.put_be32(crc.crc32(0, out))
  out
}

fn read_state(saved: [u8]) -> Office? {
  end = saved.size - 4
  if (try saved.be32(end)) != crc.crc32(0, saved[..end]) { return none }
  bytes.try_decode<Office>(saved[..end])
}

// Puts a packet in the outbox, and returns its name in the office's folder.
pub fn post(dir: Path, office: Office, sent: Packet) -> Text {
  claim before io.save(_, bytes) {
    packet.is_sealed(bytes, packet.packet_bytes(sent), office.outgoing())
  }

  claim if succeeds { io.save returned _ }
  claim never uses files except [files.read, io.make_folders, io.save]

  contents = packet.encode(sent, office.outgoing())
  match sent {
    :proposal(proposal) =>
      replace_file(dir, "outbox", "proposal-{proposal.edition.number}.pkt", contents)
    :acknowledgment(edition) => replace_file(dir, "outbox", "ack-{edition.number}.pkt", contents)
    :report(report) => add_report_file(dir, "outbox", report.serial, "pkt", contents)
    :query(query) => replace_file(dir, "outbox", "query-{query.number}.pkt", contents)
    :receipt(receipt) => replace_file(dir, "outbox", "receipt-{receipt.number}.pkt", contents)
  }
}

// Puts a report's text in the inbox, and returns its name in the office's folder.
pub fn deliver(dir: Path, serial: Size, text: [u8]) -> Text {
  claim before io.save(_, bytes) { bytes == text }
  claim if succeeds { io.save returned _ }
  claim never uses files except [files.read, io.make_folders, io.save]

  add_report_file(dir, "inbox", serial, "txt", text)
}

pub fn keep(dir: Path, report: Kept, sent: [u8]) {
  claim before io.save(_, bytes, durable) { durable and bytes == sent }
  claim if succeeds { io.save returned _ }
  claim never uses files except [io.make_folders, io.save]

  _ = replace_file(dir, "unconfirmed", copy_name(report), sent)
}

// Returns none if the copy is lost, damaged or unreadable.
pub fn read_copy(dir: Path, report: Kept) -> List<u8>? {
  sent = io.read("{dir}/unconfirmed/{copy_name(report)}") catch _ { return none }
  if hashes.fingerprint(sent) == report.fingerprint { sent } else { none }
}

// Puts a report's packet in the outbox again, and returns its name in the office's folder.
pub fn repost(dir: Path, serial: Size, sent: [u8]) -> Text {
  claim before io.save(_, bytes) { bytes == sent }
  claim if succeeds { io.save returned _ }
  claim never uses files except [files.read, io.make_folders, io.save]

  add_report_file(dir, "outbox", serial, "pkt", sent)
}

// Removes every copy that the backlog doesn't list, which includes any that a crash left behind.
pub fn drop_copies(dir: Path, backlog: Backlog) {
  needed = Set.of(backlog.kept.map(copy_name))
  names = io.list_names("{dir}/unconfirmed") catch io.Error { reason: :missing, .. } { return }
  for name in names {
    if name.ends_with(".kept") and not needed.has(name) {
      io.remove("{dir}/unconfirmed/{name}", durable: false)
    }
  }

  io.sync("{dir}/unconfirmed")
}

// With the fingerprint in its name, a copy never replaces another that has the same number.
fn copy_name(report: Kept) -> Text { "{report.label.serial}-{report.fingerprint.hex(16)}.kept" }

// A serial number can come round again after a crash or a restore. So that no report replaces
// another, the second to be called report-7 becomes report-7-2.
fn add_report_file(dir: Path, tray: Str, serial: Size, extension: Str, contents: [u8]) -> Text {
  var name = "report-{serial}.{extension}", count = 1
  while holds_other("{dir}/{tray}/{name}", contents) {
    count += 1
    name = "report-{serial}-{count}.{extension}"
  }

  replace_file(dir, tray, name, contents)
}

fn holds_other(file: Path, contents: [u8]) -> Bool {
  held = io.read(file) catch io.Error { reason: :missing, .. } { return false }
  held != contents
}

fn replace_file(dir: Path, tray: Str, name: Str, contents: [u8]) -> Text {
  io.make_folders("{dir}/{tray}")
  io.save("{dir}/{tray}/{name}", contents)
  "{tray}/{name}"
}
