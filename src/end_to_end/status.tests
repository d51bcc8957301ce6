// What `status` shows.
import server/scenarios { remove_file, write_file }
import ./offices { agree_on_water, backlog_of, gaps_of, output_of, with_offices }

// ## Each phrase's balance

test "both offices see the same balance for each phrase" with scenarios {
  with_offices(() => {
    agree_on_water()
    _ = output_of("ship propose pump1 pump2 pump3")
    _ = output_of("ship resend")
    _ = output_of("ship encode water4")
    write_file("note", "Moored: 9 tonnes at midnight\n")
    _ = output_of("ship encode note")
    sent = "ship/outbox/report-2.pkt ship/outbox/proposal-2.pkt ship/outbox/report-1.pkt"
    _ = output_of("shore receive {sent} {sent}")

    totals = "2 reports, 84 bytes as 39. Proposals took 187, so the link is 142 bytes behind"
    balances = """
      number  edition  uses  saved  cost  repaid  phrase
           0        1     1     30    33  no      "Fresh water remaining on board: "
           1        1     2     38    21  yes     " tonnes at midnight\\n"
           2        2     0      0    72  no      " was inspected, and has no defects\\n"
           3        2     0      0    28  no      "Ballast pump "
      """
    idle = "0 reports, 0 bytes as 0. Proposals took 0, so the link is 0 bytes ahead"
    expect output_of("ship status") == """
      From aurora to bergen: reports use edition 1, and edition 2 is waiting for its acknowledgment
      {totals}
      Unconfirmed: 1-2
      {balances}

      From bergen to aurora: the latest edition here is 0
      {idle}

      """
    expect output_of("shore status") == """
      From bergen to aurora: reports use edition 0
      {idle}

      From aurora to bergen: the latest edition here is 2
      {totals}
      {balances}

      """
  })
}

test "a phrase isn't repaid by text that an earlier edition covers too" with scenarios {
  with_offices(() => {
    agree_on_water()
    write_file("rough1", "1 or so tonnes at midnight")
    write_file("rough2", "2 or so tonnes at midnight")
    write_file("rough3", "3 or so tonnes at midnight")
    _ = output_of("ship propose rough1 rough2 rough3")
    _ = output_of("shore receive ship/outbox/proposal-2.pkt")
    _ = output_of("ship receive shore/outbox/ack-2.pkt")

    // Edition 1 would take 9 bytes for this text, and edition 2 takes 5.
    write_file("note", "9 or so tonnes at midnight\n")
    for serial in 1..=2 {
      _ = output_of("ship encode note")
      _ = output_of("shore receive ship/outbox/report-{serial}.pkt")
    }

    row = `     2        2     2      8    26  no      " or so tonnes at midnight"`
    expect output_of("ship status").contains(row) and output_of("shore status").contains(row)
  })
}

// ## Reports that are unconfirmed or missing

test "a report is unconfirmed from when it's encoded" with scenarios {
  with_offices(() => {
    expect backlog_of("ship") == []
    for _ in 1..=3 { _ = output_of("ship encode note") }
    remove_file("ship/outbox/report-2.pkt")
    expect backlog_of("ship") == ["Unconfirmed: 1-3"]
  })
}

test "the receiver lists the numbers that it lacks, up to the highest that it has taken"
    with scenarios {
  with_offices(() => {
    for _ in 1..=6 { _ = output_of("ship encode note") }
    _ = output_of("shore receive ship/outbox/report-5.pkt ship/outbox/report-2.pkt")
    for serial in [1, 6] {
      _ = output_of("shore decode ship/outbox/report-{serial}.pkt")
    }

    expect gaps_of("shore") == ["Missing: 1, 3-4"]

    for serial in [1, 3, 4] {
      _ = output_of("shore receive ship/outbox/report-{serial}.pkt")
    }

    expect gaps_of("shore") == []
  })
}
