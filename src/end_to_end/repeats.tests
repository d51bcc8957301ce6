// Sending reports again.
import server/scenarios { main_host, read_file_bytes, remove_file, run_command, write_file }
import ./offices {
  agree_on_water, backlog_of, complaint, contents, copies, lose_first_report, output_of,
  propose_water, with_offices,
}

// ## As they were first sent

test "a report is repeated byte for byte, though its edition is old and the outbox is empty"
    with scenarios {
  with_offices(() => {
    _ = output_of("ship encode water4")
    original = contents("ship/outbox/report-1.pkt")
    remove_file("ship/outbox/report-1.pkt")
    agree_on_water()
    _ = output_of("ship encode water4")

    expect output_of("ship repeat 2 1 2") == """
      report 1 again, 67 bytes: send outbox/report-1.pkt
      report 2 again, 17 bytes: send outbox/report-2.pkt

      """
    expect contents("ship/outbox/report-1.pkt") == original
    expect backlog_of("ship") == ["Unconfirmed: 1-2", "Repeats and queries took 84 bytes"]
    expect output_of("ship status").contains("\n2 reports, 110 bytes as 84. Proposals took 65,")
  })
}

// ## In another edition

test "a later edition makes a repeat shorter, and each ledger counts the first packet that it saw"
    with scenarios {
  with_offices(() => {
    expect output_of("ship encode water4")
      == "report 1 in edition 0, 55 bytes as 67: send outbox/report-1.pkt\n"
    agree_on_water()
    before = output_of("ship status")
    expect output_of("ship repeat --edition 1 1")
      == "report 1 again in edition 1, 17 bytes: send outbox/report-1-2.pkt\n"
    expect output_of("shore receive ship/outbox/report-1-2.pkt ship/outbox/report-1.pkt") == """
      report 1 in edition 1, 55 bytes: read inbox/report-1.txt
      report 1 has arrived before

      """
    expect contents("shore/inbox/report-1.txt") == contents("water4")

    expect output_of("ship status")
      == before.replace("Unconfirmed: 1\n", "Unconfirmed: 1\nRepeats and queries took 17 bytes\n")
    expect before.contains("\n1 report, 55 bytes as 67. ")
    expect output_of("shore status").contains("\n1 report, 55 bytes as 17. ")
  })
}

test "missing reports fall back on an earlier edition, when the shore has lost theirs"
    with scenarios {
  with_offices(() => {
    backup = contents("shore/state")
    agree_on_water()
    write_file("shore/state", backup)
    for day in 1..=2 { _ = output_of("ship encode water{day}") }
    remove_file("ship/outbox/report-2.pkt")
    _ = output_of("ship query")
    _ = output_of("shore receive ship/outbox/query-1.pkt")
    _ = output_of("ship receive shore/outbox/receipt-1.pkt")

    expect output_of("ship repeat --edition 0") == """
      report 1 again in edition 0, 67 bytes: send outbox/report-1-2.pkt
      report 2 again in edition 0, 67 bytes: send outbox/report-2.pkt

      """
    expect backlog_of("ship") == ["Unconfirmed: 1-2", "Repeats and queries took 158 bytes"]
    expect output_of("ship repeat --edition 0") == "no report is missing\n"
    expect output_of("ship receive shore/outbox/receipt-1.pkt")
      == "receipt 1: 0 newly confirmed, 0 missing\n"

    _ = output_of("shore receive ship/outbox/report-1-2.pkt ship/outbox/report-2.pkt")
    for day in 1..=2 {
      expect contents("shore/inbox/report-{day}.txt") == contents("water{day}")
    }

    _ = output_of("ship query")
    _ = output_of("shore receive ship/outbox/query-2.pkt")
    expect output_of("ship receive shore/outbox/receipt-2.pkt")
      == "receipt 2: 2 newly confirmed, 0 missing\n"
  })
}

test "a repeat in another edition changes neither the kept copy nor the edition of new reports"
    with scenarios {
  with_offices(() => {
    agree_on_water()
    _ = output_of("ship encode water4")
    original = contents("ship/outbox/report-1.pkt")
    _ = output_of("ship repeat --edition 0 1")
    expect copies().map(path => contents(path)) == [original]

    expect output_of("ship repeat 1") == "report 1 again, 17 bytes: send outbox/report-1.pkt\n"
    expect output_of("ship repeat 1 1 --edition 1")
      == "report 1 again in edition 1, 17 bytes: send outbox/report-1.pkt\n"
    expect output_of("ship encode water4")
      == "report 2 in edition 1, 55 bytes as 17: send outbox/report-2.pkt\n"
  })
}

type Editions = List<EditionNumber> where it.size <= 3
type EditionNumber = Int where 0 <= it <= 2

test "in whichever editions a report is repeated, it's delivered once, whole, and counted once" (
  noise: List<u8>,
  editions: Editions,
  first: u8,
) with scenarios {
  with_offices(() => {
    agree_on_water()
    text = contents("water4") + noise + contents("pump4")
    write_file("log", text)
    _ = output_of("ship encode log")
    _ = output_of("ship propose pump1 pump2 pump3")
    _ = output_of("shore receive ship/outbox/proposal-2.pkt")
    _ = output_of("ship receive shore/outbox/ack-2.pkt")

    var sent: List<Text> = ["ship/outbox/report-1.pkt"]
    for edition in editions {
      line = output_of("ship repeat --edition {edition} 1")
      (_, some(name)) = line.trim().cut_text(": send ") else panic("it names the packet")
      sent.push("ship/{name}")
    }

    sent.swap(0, Int(first) % sent.size)
    lines = output_of("shore receive {sent.join(" ")}").lines().map(line => Text(line))
    expect lines[1..] == List.filled(editions.size, Text("report 1 has arrived before"))
    expect contents("shore/inbox/report-1.txt") == text
    totals =
      "\n1 report, {text.size.with_commas()} bytes as {contents(sent[0]).size.with_commas()}. "
    expect output_of("shore status").contains(totals)
  })
}

// ## Refusals

test "if a number isn't kept, nothing is repeated" with scenarios {
  with_offices(() => {
    _ = output_of("ship encode note")
    remove_file("ship/outbox/report-1.pkt")
    before = contents("ship/state")
    expect run_command("ship repeat 1 1200 9") == complaint(1, "report 9 isn't kept here")
    expect run_command("ship repeat 1200") == complaint(1, "report 1200 isn't kept here")
    expect run_command("ship repeat 1 0") == complaint(1, "report 0 isn't kept here")
    expect contents("ship/state") == before and read_file_bytes("ship/outbox/report-1.pkt") is none
  })
}

// Edition 1 is proposed and not acknowledged, and edition 2 isn't proposed.
test "a repeat in an edition that the shore may not have is refused, and changes nothing"
    with scenarios {
  unacknowledged = "edition 1 isn't acknowledged yet. If it was lost, use resend"
  (arguments, message) = each(
    ("--edition 9", "this office hasn't proposed edition 9"),
    ("--edition 2 1", "this office hasn't proposed edition 2"),
    ("--edition 9 1 7", "this office hasn't proposed edition 9"),
    ("--edition 0 1 7", "report 7 isn't kept here"),
    ("--edition 1 1 7", "report 7 isn't kept here"),
    ("--edition 1 1", unacknowledged),
    ("--edition 1", unacknowledged),
  )
  with_offices(() => {
    lose_first_report()
    _ = output_of("ship receive shore/outbox/receipt-1.pkt")
    _ = output_of(propose_water)
    before = main_host().edit_disk(disk => copy disk.files)
    expect run_command("ship repeat {arguments}") == complaint(1, message)
    expect main_host().edit_disk(disk => copy disk.files) == before
  })
}

test "with nothing missing, only an edition that was never proposed is refused" with scenarios {
  with_offices(() => {
    expect run_command("ship repeat --edition 1")
      == complaint(1, "this office hasn't proposed edition 1")
    _ = output_of(propose_water)
    expect output_of("ship repeat --edition 1") == "no report is missing\n"
  })
}
