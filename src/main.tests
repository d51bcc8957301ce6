// These tests run the real main on a simulated machine, which has both offices' folders.
import server/scenarios {
  CommandResult, check_all_or_nothing, check_concurrent, main_host, read_file, read_file_bytes,
  remove_file, run_command, start_command, write_file,
}
import ./end_to_end/offices {
  agree_on_water, backlog_of, complaint, contents, copies, files_in, lose_first_report, output_of,
  propose_water, unreadable, with_offices,
}

test "a report crosses in edition 0, and is only delivered once" with scenarios {
  with_offices(() => {
    expect output_of("ship encode note")
      == "report 1 in edition 0, 13 bytes as 25: send outbox/report-1.pkt\n"
    expect output_of("shore decode ship/outbox/report-1.pkt") == "All is well.\n"
    expect read_file("shore/inbox/report-1.txt") is none

    expect output_of("shore receive ship/outbox/report-1.pkt")
      == "report 1 in edition 0, 13 bytes: read inbox/report-1.txt\n"
    expect read_file("shore/inbox/report-1.txt") == "All is well.\n"

    remove_file("shore/inbox/report-1.txt")
    expect output_of("shore receive ship/outbox/report-1.pkt") == "report 1 has arrived before\n"
    expect read_file("shore/inbox/report-1.txt") is none
  })
}

test "any bytes go from the shore to the ship" (text: List<u8>) with scenarios {
  with_offices(() => {
    expect run_command("shore encode -", input: text).exit_code == 0
    _ = output_of("ship receive shore/outbox/report-1.pkt")
    expect contents("ship/inbox/report-1.txt") == text
  })
}

test "a bad packet changes nothing, and doesn't hold up the next" with scenarios {
  with_offices(() => {
    _ = output_of("ship encode note")
    write_file("cut", contents("ship/outbox/report-1.pkt")[..20])
    before = contents("shore/state")
    expect run_command("shore receive cut") == complaint(1, "cut: {unreadable}")
    expect run_command("ship decode ship/outbox/report-1.pkt") == complaint(1, unreadable)
    expect contents("shore/state") == before

    expect run_command("shore receive gone cut ship/outbox/report-1.pkt") == CommandResult {
      exit_code: 2,
      stdout: "report 1 in edition 0, 13 bytes: read inbox/report-1.txt\n",
      stderr: "phrasebook: \"gone\": no such file or folder\nphrasebook: cut: {unreadable}\n",
    }
  })
}

test "an office is made once, and has to be there and whole" with scenarios {
  with_offices(() => {
    expect run_command("ship init --name a --peer b")
      == complaint(2, "ship: there's an office here already")
    expect run_command("boat init --name a --peer a").exit_code == 2
    expect run_command("boat encode note")
      == complaint(2, "boat: there's no office here. Make one with init")

    var state = contents("ship/state")
    state[state.find_bytes("aurora") else panic("the name is saved")] = 'b'
    write_file("ship/state", state)
    expect run_command("ship encode note") == complaint(2, "ship: the state file is damaged")
  })
}

test "a report is repeated byte for byte, though its edition is old and the outbox is empty"
    with scenarios {
  with_offices(() => {
    _ = output_of("ship encode water4")
    original = contents("ship/outbox/report-1.pkt")
    remove_file("ship/outbox/report-1.pkt")
    agree_on_water()
    _ = output_of("ship encode water4")

    expect output_of("ship repeat 2 1 2") == """
      report 1 again, 67 bytes: send outbox/report-1.pkt
      report 2 again, 17 bytes: send outbox/report-2.pkt

      """
    expect contents("ship/outbox/report-1.pkt") == original
    expect backlog_of("ship")[..2] == ["Unconfirmed: 1-2", "Repeats and queries took 84 bytes"]
    expect output_of("ship status").contains("\n2 reports, 110 bytes as 84. Proposals took 65,")
  })
}

test "if a number isn't kept, nothing is repeated" with scenarios {
  with_offices(() => {
    _ = output_of("ship encode note")
    remove_file("ship/outbox/report-1.pkt")
    before = contents("ship/state")
    expect run_command("ship repeat 1 1200 9") == complaint(1, "report 9 isn't kept here")
    expect run_command("ship repeat 1200") == complaint(1, "report 1200 isn't kept here")
    expect run_command("ship repeat 1 0") == complaint(1, "report 0 isn't kept here")
    expect contents("ship/state") == before and read_file_bytes("ship/outbox/report-1.pkt") is none
  })
}

test "a copy that's lost or damaged isn't sent, and doesn't hold up the next" with scenarios {
  with_offices(() => {
    for _ in 1..=2 { _ = output_of("ship encode note") }
    if each(true, false) { remove_file(copies()[0]) } else { write_file(copies()[0], "noise") }
    expect run_command("ship repeat 1 2") == CommandResult {
      exit_code: 2,
      stdout: "report 2 again, 25 bytes: send outbox/report-2.pkt\n",
      stderr: "phrasebook: the kept copy of report 1 is lost or damaged\n",
    }

    expect backlog_of("ship") == ["Unconfirmed: 1-2", "Repeats and queries took 25 bytes"]
  })
}

// ## Repeats in another edition

test "a later edition makes a repeat shorter, and each ledger counts the first packet that it saw"
    with scenarios {
  with_offices(() => {
    expect output_of("ship encode water4")
      == "report 1 in edition 0, 55 bytes as 67: send outbox/report-1.pkt\n"
    agree_on_water()
    before = output_of("ship status")
    expect output_of("ship repeat --edition 1 1")
      == "report 1 again in edition 1, 17 bytes: send outbox/report-1-2.pkt\n"
    expect output_of("shore receive ship/outbox/report-1-2.pkt ship/outbox/report-1.pkt") == """
      report 1 in edition 1, 55 bytes: read inbox/report-1.txt
      report 1 has arrived before

      """
    expect contents("shore/inbox/report-1.txt") == contents("water4")

    expect output_of("ship status")
      == before.replace("Unconfirmed: 1\n", "Unconfirmed: 1\nRepeats and queries took 17 bytes\n")
    expect before.contains("\n1 report, 55 bytes as 67. ")
    expect output_of("shore status").contains("\n1 report, 55 bytes as 17. ")
  })
}

test "missing reports fall back on an earlier edition, when the shore has lost theirs"
    with scenarios {
  with_offices(() => {
    backup = contents("shore/state")
    agree_on_water()
    write_file("shore/state", backup)
    for day in 1..=2 { _ = output_of("ship encode water{day}") }
    remove_file("ship/outbox/report-2.pkt")
    _ = output_of("ship query")
    _ = output_of("shore receive ship/outbox/query-1.pkt")
    _ = output_of("ship receive shore/outbox/receipt-1.pkt")

    expect output_of("ship repeat --edition 0") == """
      report 1 again in edition 0, 67 bytes: send outbox/report-1-2.pkt
      report 2 again in edition 0, 67 bytes: send outbox/report-2.pkt

      """
    expect backlog_of("ship")[..2] == ["Unconfirmed: 1-2", "Repeats and queries took 158 bytes"]
    expect output_of("ship repeat --edition 0") == "no report is missing\n"
    expect output_of("ship receive shore/outbox/receipt-1.pkt")
      == "receipt 1: 0 newly confirmed, 0 missing\n"

    _ = output_of("shore receive ship/outbox/report-1-2.pkt ship/outbox/report-2.pkt")
    for day in 1..=2 {
      expect contents("shore/inbox/report-{day}.txt") == contents("water{day}")
    }

    _ = output_of("ship query")
    _ = output_of("shore receive ship/outbox/query-2.pkt")
    expect output_of("ship receive shore/outbox/receipt-2.pkt")
      == "receipt 2: 2 newly confirmed, 0 missing\n"
  })
}

test "a repeat in another edition changes neither the kept copy nor the edition of new reports"
    with scenarios {
  with_offices(() => {
    agree_on_water()
    _ = output_of("ship encode water4")
    original = contents("ship/outbox/report-1.pkt")
    _ = output_of("ship repeat --edition 0 1")
    expect copies().map(path => contents(path)) == [original]

    expect output_of("ship repeat 1") == "report 1 again, 17 bytes: send outbox/report-1.pkt\n"
    expect output_of("ship repeat 1 1 --edition 1")
      == "report 1 again in edition 1, 17 bytes: send outbox/report-1.pkt\n"
    expect output_of("ship encode water4")
      == "report 2 in edition 1, 55 bytes as 17: send outbox/report-2.pkt\n"
  })
}

// Edition 1 is proposed and not acknowledged, and edition 2 isn't proposed.
test "a repeat in an edition that the shore may not have is refused, and changes nothing"
    with scenarios {
  unacknowledged = "edition 1 isn't acknowledged yet. If it was lost, use resend"
  (arguments, message) = each(
    ("--edition 9", "this office hasn't proposed edition 9"),
    ("--edition 2 1", "this office hasn't proposed edition 2"),
    ("--edition 9 1 7", "this office hasn't proposed edition 9"),
    ("--edition 0 1 7", "report 7 isn't kept here"),
    ("--edition 1 1 7", "report 7 isn't kept here"),
    ("--edition 1 1", unacknowledged),
    ("--edition 1", unacknowledged),
  )
  with_offices(() => {
    lose_first_report()
    _ = output_of("ship receive shore/outbox/receipt-1.pkt")
    _ = output_of(propose_water)
    before = main_host().edit_disk(disk => copy disk.files)
    expect run_command("ship repeat {arguments}") == complaint(1, message)
    expect main_host().edit_disk(disk => copy disk.files) == before
  })
}

test "with nothing missing, only an edition that was never proposed is refused" with scenarios {
  with_offices(() => {
    expect run_command("ship repeat --edition 1")
      == complaint(1, "this office hasn't proposed edition 1")
    _ = output_of(propose_water)
    expect output_of("ship repeat --edition 1") == "no report is missing\n"
  })
}

test "a copy that's lost or damaged isn't rewritten, and doesn't hold up the next" with scenarios {
  with_offices(() => {
    for day in 1..=2 { _ = output_of("ship encode water{day}") }
    agree_on_water()
    match each(0..3) {
      0 => remove_file(copies()[0])
      1 => write_file(copies()[0], "noise")
      else => write_file(copies()[0], contents(copies()[1]))  // It's sound, but another report's.
    }

    expect run_command("ship repeat --edition 1 1 2") == CommandResult {
      exit_code: 2,
      stdout: "report 2 again in edition 1, 17 bytes: send outbox/report-2-2.pkt\n",
      stderr: "phrasebook: the kept copy of report 1 is lost or damaged\n",
    }

    expect backlog_of("ship")[..2] == ["Unconfirmed: 1-2", "Repeats and queries took 17 bytes"]
  })
}

fn lose_three_reports() {
  for _ in 1..=3 { _ = output_of("ship encode note") }
  _ = output_of("ship query")
  _ = output_of("shore receive ship/outbox/query-1.pkt")
  _ = output_of("ship receive shore/outbox/receipt-1.pkt")
  for path in files_in("ship/outbox/") { remove_file(path) }
}

table Repeating | arguments: Str            | again: Str {
  as_kept       | "ship repeat"             | "again"
  rewritten     | "ship repeat --edition 0" | "again in edition 0"
}

fn Repeating.lines(self, serials: [Int]) -> Text {
  serials.map(n => "report {n} {@again}, 25 bytes: send outbox/report-{n}.pkt\n").join("")
}

test "a copy that can't be read is treated like one that's deleted" with scenarios {
  repeating = each(Repeating.all)
  with_offices(() => {
    lose_three_reports()
    path = copies()[1]
    match each(0..3) {
      0 => remove_file(path)
      1 => main_host().edit_disk(disk => disk.denied = [path])
      else => {
        remove_file(path)
        write_file("{path}/stray", "A folder is in the copy's place.")
      }
    }

    expect run_command(repeating.arguments) == CommandResult {
      exit_code: 2,
      stdout: repeating.lines([1, 3]),
      stderr: "phrasebook: the kept copy of report 2 is lost or damaged\n",
    }

    expect files_in("ship/outbox/") == ["ship/outbox/report-1.pkt", "ship/outbox/report-3.pkt"]
    expect backlog_of("ship")
      == ["Unconfirmed: 1-3", "Missing: 2", "Repeats and queries took 83 bytes"]
  })
}

test "a report that can't be posted doesn't hold up the others" with scenarios {
  repeating = each(Repeating.all)
  with_offices(() => {
    lose_three_reports()
    write_file("ship/outbox/report-2.pkt/stray", "A folder is in the packet's place.")
    why = `"ship/outbox/report-2.pkt": it's a folder`
    expect run_command(repeating.arguments) == CommandResult {
      exit_code: 2,
      stdout: repeating.lines([1, 3]),
      stderr: "phrasebook: report 2 couldn't be posted: {why}\n",
    }
  })
}

type Editions = List<EditionNumber> where it.size <= 3
type EditionNumber = Int where 0 <= it <= 2

test "in whichever editions a report is repeated, it's delivered once, whole, and counted once" (
  noise: List<u8>,
  editions: Editions,
  first: u8,
) with scenarios {
  with_offices(() => {
    agree_on_water()
    text = contents("water4") + noise + contents("pump4")
    write_file("log", text)
    _ = output_of("ship encode log")
    _ = output_of("ship propose pump1 pump2 pump3")
    _ = output_of("shore receive ship/outbox/proposal-2.pkt")
    _ = output_of("ship receive shore/outbox/ack-2.pkt")

    var sent: List<Text> = ["ship/outbox/report-1.pkt"]
    for edition in editions {
      line = output_of("ship repeat --edition {edition} 1")
      (_, some(name)) = line.trim().cut_text(": send ") else panic("it names the packet")
      sent.push("ship/{name}")
    }

    sent.swap(0, Int(first) % sent.size)
    lines = output_of("shore receive {sent.join(" ")}").lines().map(line => Text(line))
    expect lines[1..] == List.filled(editions.size, Text("report 1 has arrived before"))
    expect contents("shore/inbox/report-1.txt") == text
    totals =
      "\n1 report, {text.size.with_commas()} bytes as {contents(sent[0]).size.with_commas()}. "
    expect output_of("shore status").contains(totals)
  })
}

// ## Crashes, and commands that run at the same time

// The ship has a packet of each kind from the shore to take in, and two reports unconfirmed.
fn prepare_traffic() {
  _ = output_of(propose_water)
  _ = output_of("shore receive ship/outbox/proposal-1.pkt")
  _ = output_of("shore propose pump1 pump2 pump3")
  _ = output_of("shore encode note")
  _ = output_of("shore query")
  lose_first_report()
}

table Action             | arguments: Str {
  propose                | "ship propose pump1 pump2 pump3"
  resend                 | "ship resend 1"
  encode                 | "ship encode water4"
  receive_proposal       | "ship receive shore/outbox/proposal-1.pkt"
  receive_acknowledgment | "ship receive shore/outbox/ack-1.pkt"
  receive_report         | "ship receive shore/outbox/report-1.pkt"
  query                  | "ship query"
  repeat                 | "ship repeat 1 2"
  repeat_in_edition      | "ship repeat --edition 1 1 2"
  receive_query          | "ship receive shore/outbox/query-1.pkt"
  receive_receipt        | "ship receive shore/outbox/receipt-1.pkt"
  status                 | "ship status"
}

test "two commands at once act as if one ran after the other" (first: Action, second: Action)
    with scenarios {
  set_time_limit(120s)
  with_offices(() => {
    prepare_traffic()
    check_concurrent(first.arguments, second.arguments, reads: ["ship status"])
  })
}

// In the test above, such a repeat is refused unless the other command brings the acknowledgment.
test "a repeat in another edition takes turns with every command" with scenarios {
  set_time_limit(120s)
  other = each(Action.all)
  with_offices(() => {
    prepare_traffic()
    _ = output_of(Action.receive_acknowledgment.arguments)
    check_concurrent(Action.repeat_in_edition.arguments, other.arguments, reads: ["ship status"])
  })
}

test "whatever fails, the office is as it was or the command is done" with scenarios {
  set_time_limit(120s)
  action = each(Action.all)
  with_offices(() => {
    prepare_traffic()
    if action is :propose | :repeat_in_edition {
      _ = output_of(Action.receive_acknowledgment.arguments)
    }

    // After a disk error in one report, a repeat goes on with the other. So under such errors, it's
    // each report that's all or nothing.
    var arguments = action.arguments
    if action is :repeat | :repeat_in_edition {
      if each(true, false) {
        check_all_or_nothing(arguments, reads: ["ship status"], except: [:error])
        return
      }

      arguments = arguments.trim_suffix(" 2")
    }

    // A proposal that's saved and never posted is like one that the link lost. See the next test.
    ignored_files: List<Text> = if action == :propose { ["ship/outbox/proposal-2.pkt"] } else { [] }
    check_all_or_nothing(arguments, reads: ["ship status"], ignored_files: ignored_files)
  })
}

test "a report that can't be kept isn't sent" with scenarios {
  with_offices(() => {
    write_file("ship/unconfirmed", "a file is in the way")
    expect run_command("ship encode note").exit_code == 2
    expect backlog_of("ship") == [] and read_file_bytes("ship/outbox/report-1.pkt") is none
  })
}

fn may_be_made(serial: Int) -> Text {
  "phrasebook: report {serial} may have been made: check status before encoding it again\n"
}

test "an encode that fails at its last sync says that the report may have been made"
    with scenarios {
  with_offices(() => {
    write_file("order", "Load 400 kg of flour\n")
    main_host().edit_disk(disk => disk.syncs_before_failure = 7)
    failed = run_command("ship encode order")
    main_host().edit_disk(disk => disk.syncs_before_failure = none)
    expect backlog_of("ship") == ["Unconfirmed: 1"]
    expect failed == CommandResult {
      exit_code: 2,
      stderr: "phrasebook: \"ship/state\": the system reported an error\n" + may_be_made(1),
    }

    // The same text on purpose is still a new report.
    expect output_of("ship encode order").starts_with("report 2 ")
  })
}

test "an encode whose output is lost says so too" with scenarios {
  with_offices(() => {
    _ = output_of("ship encode note")
    encoder = start_command("ship encode -")
    encoder.close_output()
    encoder.type_text("Load 400 kg of flour\n")
    encoder.close_input()
    expect encoder.wait_for_exit(10s) == 141
    expect backlog_of("ship") == ["Unconfirmed: 1-2"]
    expect encoder.stderr().ends_with(may_be_made(2))
  })
}

// More calls to the disk than any of these commands makes.
const call_limit = 160

// Runs a command on a disk that fails one call, after this many that work.
fn run_with_fault(arguments: Str, calls_before: Int) -> CommandResult {
  main_host().edit_disk(disk => disk.failing_calls = [calls_before])
  result = run_command(arguments)
  unused = main_host().edit_disk(disk => replace(edit disk.failing_calls, []))
  if calls_before == call_limit { expect not unused.is_empty() }
  result
}

test "whichever call fails in an encode, doing as it says delivers the report once" with scenarios {
  calls_before = each(0..=call_limit)
  with_offices(() => {
    first = run_with_fault("ship encode note", calls_before)
    is_made = first.exit_code == 0
      or (first.stderr.ends_with(may_be_made(1)) and backlog_of("ship") == ["Unconfirmed: 1"])
    if not is_made { _ = output_of("ship encode note") }

    _ = output_of("shore receive {files_in("ship/outbox/report-").join(" ")}")
    expect files_in("shore/inbox/").map(path => contents(path)) == [contents("note")]
  })
}

test "whichever call fails for one report, the others are repeated" with scenarios {
  repeating = each(Repeating.all)
  calls_before = each(0..=call_limit)
  with_offices(() => {
    lose_three_reports()
    result = run_with_fault(repeating.arguments, calls_before)

    // Without its lock and its state, the office can't repeat any report.
    if result.stderr.contains(`"ship/"`) or result.stderr.contains(`"ship/state"`) {
      expect result.exit_code == 2
      return
    }

    held = [1, 2, 3].filter(n => result.stderr.contains(" report {n} "))
    posted = [1, 2, 3].filter(n => not held.has(n))
    expect held.size <= 1 and result.exit_code == if held.is_empty() { 0 } else { 2 }
    expect result.stdout == repeating.lines(posted)
    for n in posted {
      expect contents("ship/outbox/report-{n}.pkt") == contents(copies()[n - 1])
    }

    took: Text = "Repeats and queries took {33 + 25 * posted.size} bytes"
    expect backlog_of("ship")[1..] == held.map(n => "Missing: {n}") + [took]
    if not held.is_empty() {
      expect output_of(repeating.arguments) == repeating.lines(held)
    }
  })
}

test "whatever fails, an office is made whole or not at all" with scenarios {
  with_offices(() => check_all_or_nothing("boat init --name a --peer b", reads: ["boat status"]))
}
