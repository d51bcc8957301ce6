// Offices that are restored from a backup, or that start over.
import crc
import server/scenarios { read_file, run_command, write_file }
import ./offices {
  agree_on_water, complaint, contents, copies, gaps_of, lose_first_report, output_of, propose_water,
  unreadable, with_offices,
}

// ## The sender

test "after a restore, a report doesn't replace one that has its number" with scenarios {
  with_offices(() => {
    backup = contents("ship/state")
    _ = output_of("ship encode note")
    write_file("ship/state", backup)
    write_file("note", "Send help.\n")
    _ = output_of("ship encode note")
    _ = output_of("shore receive ship/outbox/report-1.pkt ship/outbox/report-1-2.pkt")
    expect read_file("shore/inbox/report-1.txt") == "All is well.\n"
    expect read_file("shore/inbox/report-1-2.txt") == "Send help.\n"
  })
}

test "a repeat doesn't replace another report that has its number" with scenarios {
  with_offices(() => {
    backup = contents("ship/state")
    _ = output_of("ship encode water1")
    write_file("ship/state", backup)
    _ = output_of("ship encode note")
    expect output_of("ship repeat 1") == "report 1 again, 25 bytes: send outbox/report-1-2.pkt\n"
  })
}

test "after a restore, a report isn't lost because its text has another's CRC" with scenarios {
  with_offices(() => {
    backup = contents("ship/state")
    expect crc.crc32(0, "plumless") == crc.crc32(0, "buckeroo")
    for text in ["plumless", "buckeroo"] {
      write_file("ship/state", backup)
      write_file("note", text)
      _ = output_of("ship encode note")
    }

    _ = output_of("shore receive ship/outbox/report-1.pkt ship/outbox/report-1-2.pkt")
    expect read_file("shore/inbox/report-1-2.txt") == "buckeroo"
  })
}

test "after a restore, another text with a report's number and CRC doesn't confirm it"
    with scenarios {
  with_offices(() => {
    backup = contents("ship/state")
    write_file("note", "plumless")
    _ = output_of("ship encode note")
    _ = output_of("ship query")
    _ = output_of("shore receive ship/outbox/report-1.pkt ship/outbox/query-1.pkt")

    write_file("ship/state", backup)
    write_file("note", "buckeroo")
    _ = output_of("ship encode note")
    receipt = "shore/outbox/receipt-1.pkt"
    refusal = complaint(1, "{receipt}: receipt 1 answers no query of this office's")
    expect run_command("ship receive {receipt}") == refusal
    _ = output_of("ship query")
    before = contents("ship/state")
    expect run_command("ship receive {receipt}") == refusal
    expect contents("ship/state") == before

    expect output_of("shore receive ship/outbox/query-1.pkt").starts_with("query 1, 0 of 1 arrived")
    expect gaps_of("shore") == []
    expect output_of("ship receive {receipt}") == "receipt 1: 0 newly confirmed, 1 missing\n"
    _ = output_of("ship repeat")
    _ = output_of("shore receive ship/outbox/report-1-2.pkt")
    expect read_file("shore/inbox/report-1-2.txt") == "buckeroo"
  })
}

test "a receipt removes the copy of a report that the sender has forgotten" with scenarios {
  with_offices(() => {
    backup = contents("ship/state")
    _ = output_of("ship encode water1")
    write_file("ship/state", backup)
    _ = output_of("ship encode note")
    expect copies().size == 2

    _ = output_of("ship query")
    _ = output_of("shore receive ship/outbox/query-1.pkt")
    _ = output_of("ship receive shore/outbox/receipt-1.pkt")
    expect copies().map(path => contents(path)) == [contents("ship/outbox/report-1-2.pkt")]
  })
}

test "offices that start over under a new name aren't caught by a late proposal" with scenarios {
  with_offices(() => {
    _ = output_of(propose_water)
    _ = output_of("ship encode note")
    _ = output_of("ship2 init --name aurora-2 --peer bergen")
    _ = output_of("shore2 init --name bergen --peer aurora-2")
    late = "ship/outbox/proposal-1.pkt"
    expect run_command("shore2 receive {late}") == complaint(1, "{late}: {unreadable}")

    _ = output_of("ship2 propose pump1 pump2 pump3")
    _ = output_of("shore2 receive ship2/outbox/proposal-1.pkt")
    expect output_of("ship2 receive shore2/outbox/ack-1.pkt")
      == "edition 1 is acknowledged: reports use edition 1\n"
    expect output_of("shore decode ship/outbox/report-1.pkt") == "All is well.\n"
  })
}

// ## The receiver

test "an office that has lost an edition gets it again" with scenarios {
  with_offices(() => {
    backup = contents("shore/state")
    agree_on_water()
    write_file("shore/state", backup)
    _ = output_of("ship encode water4")
    expect run_command("shore decode ship/outbox/report-1.pkt")
      == complaint(1, "edition 1 is missing here. Ask the other office to resend it")
    _ = output_of("ship resend 1")
    _ = output_of("shore receive ship/outbox/proposal-1.pkt ship/outbox/report-1.pkt")
    expect contents("shore/inbox/report-1.txt") == contents("water4")
  })
}

test "a report that was refused hasn't arrived" with scenarios {
  with_offices(() => {
    backup = contents("shore/state")
    agree_on_water()
    write_file("shore/state", backup)
    _ = output_of("ship encode water4")
    _ = output_of("ship query")
    expect run_command("shore receive ship/outbox/report-1.pkt").exit_code == 1
    expect gaps_of("shore") == []
    expect output_of("shore receive ship/outbox/query-1.pkt").starts_with("query 1, 0 of 1 arrived")
  })
}

test "a report that was confirmed since the receiver's backup can't be repeated" with scenarios {
  with_offices(() => {
    backup = contents("shore/state")
    lose_first_report()
    _ = output_of("ship receive shore/outbox/receipt-1.pkt")
    write_file("shore/state", backup)
    expect run_command("ship repeat 2") == complaint(1, "report 2 isn't kept here")
  })
}
