// Finding lost reports, with queries and receipts.
import server/scenarios { read_file_bytes, remove_file, run_command, write_file }
import ./offices {
  backlog_of, complaint, contents, copies, gaps_of, lose_first_report, output_of, propose_water,
  unreadable, with_offices,
}

test "a lost report is found and sent again, in either direction" with scenarios {
  (from, to) = each(("ship", "shore"), ("shore", "ship"))
  with_offices(() => {
    write_file("order", "Please load 400 kg of flour at Tromso.\n")
    write_file("repairs", "Bow thruster inspected and found in good order.\n")
    expect output_of("{from} encode order")
      == "report 1 in edition 0, 39 bytes as 51: send outbox/report-1.pkt\n"
    expect output_of("{from} encode repairs")
      == "report 2 in edition 0, 48 bytes as 60: send outbox/report-2.pkt\n"
    expect output_of("{from} repeat") == "no report is missing\n"
    expect output_of("{from} query") == "query 1 asks about 2 reports: send outbox/query-1.pkt\n"
    expect output_of("{to} receive {from}/outbox/report-2.pkt {from}/outbox/query-1.pkt") == """
      report 2 in edition 0, 48 bytes: read inbox/report-2.txt
      query 1, 1 of 2 arrived: send outbox/receipt-1.pkt

      """
    expect output_of("{from} receive {to}/outbox/receipt-1.pkt {to}/outbox/receipt-1.pkt") == """
      receipt 1: 1 newly confirmed, 1 missing
      receipt 1: 0 newly confirmed, 1 missing

      """
    expect backlog_of(from) == ["Unconfirmed: 1", "Missing: 1", "Repeats and queries took 24 bytes"]
    expect run_command("{from} repeat 2") == complaint(1, "report 2 isn't kept here")
    expect output_of("{from} repeat") == "report 1 again, 51 bytes: send outbox/report-1.pkt\n"
    expect backlog_of(from) == ["Unconfirmed: 1", "Repeats and queries took 75 bytes"]

    _ = output_of("{to} receive {from}/outbox/report-1.pkt")
    expect contents("{to}/inbox/report-1.txt") == contents("order")
  })
}

test "a query asks about every unconfirmed report, and is answered afresh each time"
    with scenarios {
  with_offices(() => {
    expect output_of("ship query") == "no report is unconfirmed\n"
    expect read_file_bytes("ship/outbox/query-1.pkt") is none

    _ = output_of("ship encode note")
    expect output_of("ship query") == "query 1 asks about 1 report: send outbox/query-1.pkt\n"
    _ = output_of("ship encode note")
    expect output_of("ship query") == "query 2 asks about 2 reports: send outbox/query-2.pkt\n"
    expect backlog_of("ship") == ["Unconfirmed: 1-2", "Repeats and queries took 39 bytes"]

    _ = output_of("shore decode ship/outbox/report-2.pkt")
    expect output_of("shore receive ship/outbox/query-2.pkt ship/outbox/query-1.pkt") == """
      query 2, 0 of 2 arrived: send outbox/receipt-2.pkt
      query 1, 0 of 1 arrived: send outbox/receipt-1.pkt

      """
    expect (backlog_of("shore"), gaps_of("shore")) == ([], ["Missing: 1-2"])

    _ = output_of("shore receive ship/outbox/report-2.pkt")
    expect output_of("shore receive ship/outbox/query-2.pkt")
      == "query 2, 1 of 2 arrived: send outbox/receipt-2.pkt\n"
  })
}

test "a late receipt doesn't mark what was repeated since, or undo a confirmation" with scenarios {
  with_offices(() => {
    lose_first_report()
    _ = output_of("ship repeat 1")
    late = "ship receive shore/outbox/receipt-1.pkt"
    expect output_of(late) == "receipt 1: 1 newly confirmed, 0 missing\n"

    _ = output_of("ship query")
    _ = output_of("shore receive ship/outbox/query-2.pkt")
    _ = output_of("ship receive shore/outbox/receipt-2.pkt")
    expect output_of(late) == "receipt 1: 0 newly confirmed, 1 missing\n"

    write_file("stale", contents("shore/outbox/receipt-2.pkt"))
    _ = output_of("shore receive ship/outbox/report-1.pkt ship/outbox/query-2.pkt")
    expect output_of("ship receive shore/outbox/receipt-2.pkt stale") == """
      receipt 2: 1 newly confirmed, 0 missing
      receipt 2: 0 newly confirmed, 0 missing

      """
    expect output_of("ship query") == "no report is unconfirmed\n"
  })
}

test "a receipt frees the copies that it confirms, and no other file" with scenarios {
  with_offices(() => {
    lose_first_report()
    write_file("ship/unconfirmed/readme", "Hands off.")
    before = copies()
    _ = output_of("ship receive shore/outbox/receipt-1.pkt")
    expect copies() == [before[0], before[2]]
  })
}

test "a query or a receipt is refused by decode, and if it's damaged or misaddressed"
    with scenarios {
  (from, to, name) = each(("ship", "shore", "query"), ("shore", "ship", "receipt"))
  with_offices(() => {
    lose_first_report()
    file = "{from}/outbox/{name}-1.pkt"
    write_file("cut", contents(file)[..14])
    before = [contents("ship/state"), contents("shore/state")]
    expect run_command("{to} decode {file}")
      == complaint(1, "the packet isn't a report. Use receive")
    expect run_command("{to} receive cut") == complaint(1, "cut: {unreadable}")
    expect run_command("{from} receive {file}") == complaint(1, "{file}: {unreadable}")
    expect [contents("ship/state"), contents("shore/state")] == before
  })
}

// ## Queries that come in one batch with their reports

test "a query that's named ahead of its reports is answered after them" with scenarios {
  with_offices(() => {
    for _ in 1..=3 { _ = output_of("ship encode note") }
    _ = output_of("ship query")
    batch = ["query-1", "report-1", "report-2", "report-3"].map(name => "ship/outbox/{name}.pkt")
    expect output_of("shore receive {batch.join(" ")}") == """
      report 1 in edition 0, 13 bytes: read inbox/report-1.txt
      report 2 in edition 0, 13 bytes: read inbox/report-2.txt
      report 3 in edition 0, 13 bytes: read inbox/report-3.txt
      query 1, 3 of 3 arrived: send outbox/receipt-1.pkt

      """
    _ = output_of("ship receive shore/outbox/receipt-1.pkt")
    expect output_of("ship repeat") == "no report is missing\n"
  })
}

test "a report that isn't in the query's batch is still missing" with scenarios {
  with_offices(() => {
    write_file("order", "Load 400 kg of flour\n")
    for _ in 1..=2 { _ = output_of("ship encode order") }
    _ = output_of("ship query")
    expect output_of("shore receive ship/outbox/query-1.pkt ship/outbox/report-2.pkt") == """
      report 2 in edition 0, 21 bytes: read inbox/report-2.txt
      query 1, 1 of 2 arrived: send outbox/receipt-1.pkt

      """
    expect output_of("ship receive shore/outbox/receipt-1.pkt")
      == "receipt 1: 1 newly confirmed, 1 missing\n"
    expect output_of("ship repeat") == "report 1 again, 33 bytes: send outbox/report-1.pkt\n"
  })
}

// Query n asks about reports 1 to n.
type Carried = report(Serial) | query(Serial) | proposal
type Serial = Int where 1 <= it <= 3
type Batch = List<Carried> where 1 <= it.size <= 7

fn Carried.file(self) -> Text {
  match self {
    :report(serial) => "ship/outbox/report-{serial}.pkt"
    :query(number) => "ship/outbox/query-{number}.pkt"
    :proposal => "ship/outbox/proposal-1.pkt"
  }
}

test "in any order, a batch's queries are answered last, and its reports aren't called missing" (
  batch: Batch,
) with scenarios {
  with_offices(() => {
    _ = output_of(propose_water)
    for _ in 1..=3 {
      _ = output_of("ship encode note")
      _ = output_of("ship query")
    }

    var lines = "", answers = ""
    for at, carried in batch {
      match carried {
        :proposal => lines.add("edition 1 is accepted: send outbox/ack-1.pkt\n")
        :report(n) if batch[..at].has(carried) => lines.add("report {n} has arrived before\n")
        :report(n) => lines.add("report {n} in edition 0, 13 bytes: read inbox/report-{n}.txt\n")
        :query(n) => {
          count = [1, 2, 3][..n].count(serial => batch.has(:report(Serial(serial))))
          answers.add("query {n}, {count} of {n} arrived: send outbox/receipt-{n}.pkt\n")
        }
      }
    }

    files = batch.map(carried => carried.file()).join(" ")
    expect output_of("shore receive {files}") == lines + answers

    for carried in batch {
      if carried is :query(n) { _ = output_of("ship receive shore/outbox/receipt-{n}.pkt") }
    }

    repeated = output_of("ship repeat")
    for carried in batch {
      if carried is :report(n) { expect not repeated.contains("report {n} ") }
    }
  })
}

test "a disk error in its own office stops a receive, and running it again finishes the batch"
    with scenarios {
  with_offices(() => {
    for _ in 1..=2 { _ = output_of("ship encode note") }
    _ = output_of("ship query")
    write_file("shore/inbox", "a file is in the way")
    receive =
      "shore receive ship/outbox/query-1.pkt ship/outbox/report-1.pkt ship/outbox/report-2.pkt"
    stopped = run_command(receive)
    expect (stopped.exit_code, stopped.stdout, stopped.stderr.lines().size) == (2, "", 1)

    remove_file("shore/inbox")
    expect output_of(receive).ends_with("query 1, 2 of 2 arrived: send outbox/receipt-1.pkt\n")
  })
}
