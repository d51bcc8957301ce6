// What each command does. Each returns what to tell the user.
//
// A command may be killed between writing the state and writing a tray, so the order matters. A
// report goes in its tray first, so that running the command again can't lose it or number it
// twice. An edition goes in the state first, so that the other office never relies on one that's
// forgotten. Queries and repeats are posted like reports, and receipts like acknowledgments. A
// report's copy is on disk for as long as the state says that it's kept.
import io
import ./backlog { Kept }
import ./display { byte_count }
import ./folder { Office }
import ./hashes
import ./packet { Proposal, Report, Stamp }
import ./queries { Label, Query, Receipt }
import ./refusal { Refusal }
import ./repeating { Outcome, Posted, Setback }
import ./sender { Edition }

pub fn init(dir: Path, name: Str, peer: Str) -> Text {
  folder.create(dir, name, peer)
  "made the office {name}, which talks to {peer}"
}

pub fn propose(dir: Path, reports: [List<u8>]) -> Text {
  _lock = folder.lock(dir)
  var office = folder.load(dir)
  known_count = office.sender.book.phrases(office.sender.book.latest()).size
  offer = office.sender.propose(reports)
    else return "no new edition would pay for itself on these reports"
  folder.save(dir, office)
  name = folder.post(dir, office, :proposal(offer.proposal))
  display.offer(offer, known_count)
    + "edition {offer.proposal.edition.number} would have saved {byte_count(offer.saved)}, "
    + "and costs {offer.cost.with_commas()}: send {name}"
}

// With no edition, it resends the one that's waiting for its acknowledgment.
pub fn resend(dir: Path, edition: Size?) -> Text {
  _lock = folder.lock(dir)
  var office = folder.load(dir)
  number =
    edition else office.sender.pending() else return "no edition is waiting for an acknowledgment"
  proposal = office.sender.resend(number)
  folder.save(dir, office)
  name = folder.post(dir, office, :proposal(proposal))
  "edition {number}, attempt {proposal.attempt}: send {name}"
}

pub data Encoded { serial: Size, line: Text }

// An `encode` met this error when its report may have been recorded. Running it again would then
// make a second report.
pub data MayBeMade { serial: Size, cause: io.Error }

pub fn encode(dir: Path, text: [u8]) -> Encoded {
  // The report is in the saved backlog, under its number and its text, and so is its copy.
  claim if succeeds {
    last folder.post(_, _, sent) returned _
      and sent is :report(report)
      and last folder.keep(_, kept, bytes) returned _
      and last folder.save(_, now) returned _
      and now.backlog.holds(kept)
      and kept.label == Label.of(report.serial, text)
      and kept.fingerprint == hashes.fingerprint(bytes)
  }

  _lock = folder.lock(dir)
  var office = folder.load(dir)
  report = office.sender.encode(text)
  sent = packet.encode(:report(report), office.outgoing())
  kept = office.backlog.keep(Label.of(report.serial, text), sent)
  folder.keep(dir, kept, sent)
  name = folder.post(dir, office, :report(report))
  folder.save(dir, office) catch cause { fail MayBeMade { serial: report.serial, cause } }
  sizes = "{byte_count(text.size)} as {sent.size.with_commas()}"
  line = "report {report.serial} in edition {report.edition.number}, {sizes}: send {name}"
  Encoded { serial: report.serial, line }
}

pub fn ask(dir: Path) -> Text {
  _lock = folder.lock(dir)
  var office = folder.load(dir)
  query = office.backlog.ask() else return "no report is unconfirmed"
  name = folder.post(dir, office, :query(query))
  folder.save(dir, office)
  "query {query.number} asks about {query.labels.size.with_noun("report", "reports")}: send {name}"
}

// With no numbers, it repeats the reports that are missing. With no edition, it posts their copies.
pub fn repeat(dir: Path, serials: [Size], edition: Size?) -> Outcome {
  claim if fails Refusal(_) { folder.save never called and folder.repost never called }

  // Once it has begun on the reports, only the state can stop it, and no one report's files can.
  claim if fails { folder.read_copy never called or folder.save failed _ }

  // A repeat comes from the packet that was kept under its number, going by the fingerprint. It's
  // that very packet, or else the same report in the edition asked for, which is acknowledged.
  claim before folder.repost(_, serial, sent) {
    last folder.load(_) returned was
      and last folder.read_copy(_, kept) returned some(original)
      and was.backlog.kept.has(kept)
      and kept.label.serial == serial
      and kept.fingerprint == hashes.fingerprint(original)
      and match edition {
        none => sent == original
        some(number) =>
          number <= was.sender.acknowledged and repeating.is_rewritten(sent, original, number, was)
      }
  }

  // It changes no copy, no edition and no ledger, and the backlog keeps the same reports.
  claim never uses files except [files.read, folder.lock, folder.repost, folder.save]
  claim before folder.save(_, now) {
    last folder.load(_) returned was
      and identical(now, Office { ..was, backlog: now.backlog })
      and now.backlog.keeps_same(was.backlog)
  }

  _lock = folder.lock(dir)
  var office = folder.load(dir)
  plan = repeating.plan(office, serials, edition) else return Outcome {}
  var outcome = Outcome {}
  for report in plan.reports {
    posted = repeat_one(dir, office, report, plan.edition) catch setback {
      outcome.setbacks.push(setback)
      continue
    }

    outcome.posted.push(posted)
  }

  office.backlog.add_repeats(
    Set.of(outcome.posted.map(report => report.serial)),
    outcome.posted.sum(report => report.size),
  )
  folder.save(dir, office)
  outcome
}

fn repeat_one(dir: Path, office: Office, report: Kept, edition: Edition?) -> Posted {
  proved require if edition is some(wanted) { wanted.is_of(office.sender.book) }

  serial = report.label.serial
  original = folder.read_copy(dir, report) else fail Setback.bad_copy(serial)
  sent = if edition is some(wanted) {
    repeating.rewrite(office, original, wanted)
  } else {
    original
  }

  name = folder.repost(dir, serial, sent) catch cause { fail Setback.not_posted(serial, cause) }
  Posted { serial, size: sent.size, name }
}

// Whether these bytes are a report from the office's peer, which spells this text.
spec fn carries(bytes: [u8], report: Report, text: [u8], office: Office) -> Bool {
  packet.is_sealed(bytes, packet.packet_bytes(:report(report)), office.incoming())
    and office.receiver.book.reads(report, text)
}

pub fn receive(dir: Path, bytes: [u8]) -> Text {
  claim before packet.decode(heard, _) { heard == bytes }
  claim if succeeds { packet.decode returned some(_) }

  // A packet that's refused changes nothing.
  claim if fails Refusal(_) {
    folder.save never called
      and folder.post never called
      and folder.deliver never called
      and folder.drop_copies never called
  }

  // A sound report is never refused, and its text is delivered unless it has arrived before.
  claim every report: Report, text: List<u8> {
    if last folder.load(_) returned was and carries(bytes, report, text, was) {
      never fails Refusal
    }
  }

  claim if succeeds {
    folder.load returned _ and after folder.load(_) returned was {
      every report: Report, text: List<u8> {
        if carries(bytes, report, text, was) and not was.receiver.has_arrived(report.serial, text) {
          folder.deliver(text: text) returned _
        }
      }
    }
  }

  _lock = folder.lock(dir)
  var office = folder.load(dir)
  match packet.decode(bytes, office.incoming()) else fail Refusal.unreadable {
    :proposal(proposal) => receive_proposal(dir, edit office, proposal)
    :acknowledgment(edition) => receive_acknowledgment(dir, edit office, edition)
    :report(report) => receive_report(dir, edit office, report)
    :query(query) => receive_query(dir, edit office, query)
    :receipt(receipt) => receive_receipt(dir, edit office, receipt)
  }
}

fn receive_proposal(dir: Path, edit office: Office, proposal: Proposal) -> Text {
  edition = office.receiver.accept(proposal)
  folder.save(dir, office)
  name = folder.post(dir, office, :acknowledgment(edition))
  "edition {edition.number} is accepted: send {name}"
}

fn receive_acknowledgment(dir: Path, edit office: Office, edition: Stamp) -> Text {
  office.sender.acknowledge(edition)
  folder.save(dir, office)
  "edition {edition.number} is acknowledged: reports use edition {office.sender.acknowledged}"
}

fn receive_report(dir: Path, edit office: Office, report: Report) -> Text {
  text = office.receiver.receive(report) else {
    folder.save(dir, office)  // The run that recorded it may have failed before that was durable.
    return "report {report.serial} has arrived before"
  }

  name = folder.deliver(dir, report.serial, text)
  folder.save(dir, office)
  "report {report.serial} in edition {report.edition.number}, {byte_count(text.size)}: read {name}"
}

fn receive_query(dir: Path, edit office: Office, query: Query) -> Text {
  receipt = office.receiver.answer(query)
  folder.save(dir, office)  // An arrival has to be durable before the sender drops its copy.
  name = folder.post(dir, office, :receipt(receipt))
  share = "{receipt.arrived_count().with_commas()} of {query.labels.size.with_commas()}"
  "query {query.number}, {share} arrived: send {name}"
}

fn receive_receipt(dir: Path, edit office: Office, receipt: Receipt) -> Text {
  confirmed = office.backlog.settle(receipt).with_commas()
  folder.save(dir, office)
  folder.drop_copies(dir, office.backlog)
  missing = office.backlog.missing().size.with_commas()
  "receipt {receipt.number}: {confirmed} newly confirmed, {missing} missing"
}

// Returns the report's text, and records nothing.
pub fn decode(dir: Path, bytes: [u8]) -> List<u8> {
  claim if succeeds {
    last folder.load(_) returned was
      and packet.decode(bytes, was.incoming()) is some(:report(report))
      and was.receiver.book.reads(report, result)
  }

  claim never uses files except [files.read]

  // A sound report is never refused.
  claim every report: Report, text: List<u8> {
    if last folder.load(_) returned was and carries(bytes, report, text, was) {
      succeeds and result == text
    }
  }

  office = folder.load(dir)
  decoded = packet.decode(bytes, office.incoming()) else fail Refusal.unreadable
  :report(report) = decoded else fail Refusal.not_a_report
  office.receiver.decode(report)
}

pub fn status(dir: Path) -> Text { display.status(folder.load(dir)) }
