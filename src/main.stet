// The command line: it reads the files that are named, runs a command and reports how that went.
//
// The claims about the whole program have to be in this file. They follow `main`, under the
// headings that README.md gives them.
import cli
import io
import ./commands { Encoded, MayBeMade }
import ./folder
import ./packet
import ./refusal { Refusal }
import ./sender

// Shortens reports between two offices, with phrases that both have agreed on.
data Options {
  office: cli.File,  // the folder that this office keeps its state in
  command: Command,
}

Options is cli.Cli { office as "OFFICE", command as "COMMAND" }

type Command =
  | init(Names)  // make a new office
  | propose(reports: Files)  // study past reports, and propose the next edition
  | resend(edition: Size?)  // repeat a proposal (by default, the unacknowledged one)
  | encode(report: cli.FileOrDash)  // put a report's packet in the outbox
  | query  // ask which of the unconfirmed reports have arrived
  | repeat(reports: List<Size>, RepeatOptions)  // post reports again (by default, the missing ones)
  | receive(packets: Files)  // take in packets from the other office
  | decode(packet: cli.FileOrDash)  // print a report's text, and record nothing
  | status  // show the editions, and whether each phrase has repaid its cost

data Names {
  name: Name,  // what this office is called
  peer: Name,  // what the other office is called
} where name != peer, "--name and --peer have to differ"

Names is cli.Cli { name as "--name NAME", peer as "--peer NAME" }

data RepeatOptions {
  edition: Size?,  // write them in edition N, and not as they were first sent
}

RepeatOptions is cli.Cli { edition as "--edition N" }

type Name = Text where not it.is_blank(), "can't be blank"
type Files = List<cli.File> where it.size > 0

const refused: u8 = 1
const failed: u8 = 2

// As the runtime exits when Console.print fails.
const output_lost: u8 = 101
const pipe_closed: u8 = 141

fn read_input(file: cli.FileOrDash) -> List<u8> {
  claim before io.reader_or_stdin(path) { path == file.path() }
  claim before io.Reader.read_all(reader, _) {
    any io.reader_or_stdin(_) returned opened { identical(reader, opened) }
  }

  claim if succeeds {
    last io.Reader.read_all(_, _) returned bytes and result == bytes
  }

  io.reader_or_stdin(file.path()).read_all()
}

// A file that's named twice, as by two patterns that overlap, would look like a repeated report.
fn read_distinct(files: [cli.File]) -> List<List<u8>> {
  var reports = List<List<u8>>(), seen = Set<(Int, Int)>()
  for named in files {
    report = io.reader(named.path()).read_all()
    stat = io.stat(named.path()) else fail io.error(named.path(), :missing)
    if seen.has((stat.device, stat.inode)) { continue }
    seen.add((stat.device, stat.inode))
    reports.push(report)
  }

  reports
}

// Logs an error, and returns the exit code. The file's name is kept out of `why`, since a name at
// the start of a LogLine is always put in quotes.
fn complain(code: u8, why: LogLine, about: cli.File? = none) -> u8 {
  var line: LogLine = "phrasebook:"
  if about is some(file) { line.add(" {file.text()}:") }
  io.report(code, "{line} {why}")
}

// The report is made even if its line can't be printed. Returns the exit code.
fn announce(encoded: Encoded) -> u8 {
  io.write_stdout("{encoded.line}\n") catch cause {
    code = if cause.reason is :closed { pipe_closed } else { output_lost }
    return warn(code, MayBeMade { serial: encoded.serial, cause })
  }

  0
}

fn warn(code: u8, doubt: MayBeMade) -> u8 {
  _ = complain(code, "{doubt.cause}")
  complain(code, "report {doubt.serial} may have been made: check status before encoding it again")
}

// One bad packet doesn't hold up the others. Queries wait until the end, so that their receipts
// count the reports that came with them. A disk error in the office itself ends the run, since a
// report may then be in the inbox and not recorded, and a receipt would call it missing. Returns
// the exit code.
fn receive_all(dir: Path, files: [cli.File]) -> u8 {
  claim before commands.receive(_, bytes) {
    any io.read(path, _) returned contents {
      bytes == contents and files.any(file => file.path() == path)
    }
  }

  var code: u8 = 0, queries = List<(cli.File, List<u8>)>()
  for file in files {
    invariant every folder.post(_, _, sent) returned _ { sent is not :receipt(_) }
    invariant every query in queries { packet.is_query(query.1) }

    bytes = io.read(file.path()) catch e {
      code = complain(failed, "{e}")
      continue
    }

    if packet.is_query(bytes) {
      queries.push((file, bytes))
    } else {
      code = max(code, receive_one(dir, file, bytes))
    }
  }

  for (file, bytes) in queries { code = max(code, receive_one(dir, file, bytes)) }

  code
}

fn receive_one(dir: Path, file: cli.File, bytes: [u8]) -> u8 {
  outcome = commands.receive(dir, bytes) catch Refusal(why) {
    return complain(refused, "{why}", about: file)
  }

  Console.print(outcome)
  0
}

// One report that can't be repeated doesn't hold up the others. Returns the exit code.
fn repeat_all(dir: Path, serials: [Size], edition: Size?) -> u8 {
  outcome = commands.repeat(dir, serials, edition)
  for line in outcome.lines(edition) { Console.print(line) }

  var code: u8 = 0
  for setback in outcome.setbacks { code = complain(failed, "{setback}") }

  code
}

fn run(dir: Path, command: Command) -> u8 {
  claim before read_input(file) { command is :encode(named) | :decode(named) and file == named }
  claim before read_distinct(files) { command is :propose(named) and files == named }
  claim before commands.repeat(_, serials, edition) {
    command is :repeat(named, options) and serials == named and edition == options.edition
  }

  claim before commands.decode(_, bytes) { last read_input(_) returned input and bytes == input }
  claim if succeeds and command is :encode(_) {
    any folder.post(_, _, sent) returned _ { sent is :report(_) }
  }

  // An encode that fails with a plain error has recorded nothing, so it's safe to run again.
  claim if fails io.Error(_) and command is :encode(_) { folder.save never called }

  claim if succeeds and command is :decode(_) {
    last commands.decode(_, _) returned text and io.printed() == text
  }

  match command {
    :init(names) => Console.print(commands.init(dir, names.name, names.peer))
    :propose(reports) => Console.print(commands.propose(dir, read_distinct(reports)))
    :resend(edition) => Console.print(commands.resend(dir, edition))
    :encode(report) => return announce(commands.encode(dir, read_input(report)))
    :query => Console.print(commands.ask(dir))
    :repeat(reports, options) => return repeat_all(dir, reports, options.edition)
    :receive(packets) => return receive_all(dir, packets)
    :decode(packet) => io.write_stdout(commands.decode(dir, read_input(packet)))
    :status => io.write_stdout(commands.status(dir))
  }

  0
}

fn main() -> u8 {
  options = cli.read<Options>("phrasebook") catch e { return cli.report(e) }
  run(options.office.path(), options.command) catch e {
    match e {
      Refusal(why) => complain(refused, "{why}")
      io.Error(why) => complain(failed, "{why}")
      MayBeMade(doubt) => warn(failed, doubt)
      folder.Problem(why) => complain(failed, why.message, about: options.office)
    }
  }
}

// ## Only acknowledged editions are used
//
// See also commands.repeat.

// No new report is sent in any edition but the acknowledged one. This is about the office that the
// command holds as it posts, and "A posted report spells…" below is about the one that it loaded,
// so neither covers the other.
claim before folder.post(_, office, sent) {
  if sent is :report(report) { report.edition.number == office.sender.acknowledged }
}

// An edition only counts as acknowledged because of a packet that says so.
claim before sender.Sender.acknowledge(_, edition) {
  last packet.decode(_, _) returned some(:acknowledgment(heard)) and heard == edition
}

// Nor can a command get around that by saving another sender.
claim before folder.save(_, now) {
  last folder.load(_) returned was
    and (now.sender.acknowledged == was.sender.acknowledged
      or (last packet.decode(_, _) returned some(:acknowledgment(heard))
        and was.sender.book.has(heard)
        and was.sender.acknowledged < heard.number == now.sender.acknowledged))
}

// ## Reports arrive byte for byte
//
// See also run, commands.receive, commands.decode and src/link.

// A posted report spells the file that was read, in the edition that's saved as acknowledged.
claim before folder.post(_, _, sent) {
  if sent is :report(report) {
    last read_input(_) returned text
      and last folder.load(_) returned was
      and report.edition.number == was.sender.acknowledged
      and was.sender.book.reads(report, text)
  }
}

// A delivered text is what the packet spells, in the saved edition that it names, and is new.
claim before folder.deliver(_, serial, text) {
  last packet.decode(_, _) returned some(:report(report))
    and last folder.load(_) returned was
    and serial == report.serial
    and was.receiver.book.reads(report, text)
    and not was.receiver.has_arrived(serial, text)
}

// ## Editions are kept
//
// See also folder.load and folder.save.

// No command changes or drops an edition that's saved.
claim before folder.save(_, now) {
  last folder.load(_) returned was
    and now.sender.book.additions.starts_with(was.sender.book.additions)
    and now.receiver.book.additions.starts_with(was.receiver.book.additions)
}

// The other office only hears of an edition, in a proposal or an acknowledgment, once it's saved
// with the very phrases that are proposed.
claim before folder.post(_, _, sent) {
  match sent {
    :proposal(proposal) =>
      last folder.save(_, saved) returned _ and saved.sender.book.holds(proposal)
    :acknowledgment(edition) => last folder.save(_, saved) returned _
      and last packet.decode(_, _) returned some(:proposal(heard))
      and edition == heard.edition
      and saved.receiver.book.holds(heard)
    :report(_) | :query(_) | :receipt(_) => true
  }
}

// ## A new edition pays for itself

// The sender only saves a new edition if it pays for itself on the reports that were read.
claim before folder.save(_, now) {
  last folder.load(_) returned was
    and (now.sender.book.additions == was.sender.book.additions
      or (last read_distinct(_) returned reports
        and sender.adds_paying_edition(was.sender.book, now.sender.book, reports)))
}

// ## A refused packet changes nothing
//
// See also commands.receive, commands.decode and packet.decode.

// Packets go to the peer that's saved, and are only taken from it. The only other packets that
// are read are the office's own kept copies.
claim before folder.post(_, office, _) {
  last folder.load(_) returned was and office.name == was.name and office.peer == was.peer
}

claim before packet.decode(bytes, route) {
  last folder.load(_) returned was
    and (route == was.incoming()
      or (last folder.read_copy(_, _) returned some(kept) and bytes == kept))
}

// ## A report stays unconfirmed until a receipt confirms it
//
// See also commands.encode and Backlog.settle.

// A report is only posted once a copy of its packet is on disk.
claim before folder.post(_, office, sent) {
  if sent is :report(_) {
    last folder.keep(_, _, kept) returned _
      and packet.is_sealed(kept, packet.packet_bytes(sent), office.outgoing())
  }
}

// A report only leaves the backlog because of a receipt that confirms it.
claim before folder.save(_, now) {
  last folder.load(_) returned was and every report in was.backlog.kept {
    now.backlog.holds(report)
      or (last packet.decode(_, _) returned some(:receipt(receipt))
        and was.backlog.is_confirmed(report.label.serial, receipt))
  }
}

// Copies are only dropped by the backlog that's saved.
claim before folder.drop_copies(_, backlog) {
  last folder.save(_, saved) returned _ and backlog == saved.backlog
}

// ## A receipt says what the receiver has recorded

// A receipt is only posted once the arrivals that it reports are saved.
claim before folder.post(_, _, sent) {
  if sent is :receipt(receipt) {
    last folder.save(_, saved) returned _
      and last packet.decode(_, _) returned some(:query(query))
      and saved.receiver.is_answer(receipt, query)
  }
}

// ## A receipt comes after the reports in its batch

// Nothing is delivered after a receipt is posted, so a receipt can't miss a report of the same run.
claim before folder.deliver(_, _, _) {
  every folder.post(_, _, sent) returned _ { sent is not :receipt(_) }
}

// ## No command gets around these claims

// What `repeat` claims is true of every repeat, and no other command reads a kept copy.
claim never uses folder.repost except [commands.repeat]
claim never uses folder.read_copy except [commands.repeat]

// These are the only ways to change a file.
claim never uses files except [
  files.read,
  folder.create,
  folder.lock,
  folder.save,
  folder.post,
  folder.deliver,
  folder.keep,
  folder.repost,
  folder.drop_copies,
]
