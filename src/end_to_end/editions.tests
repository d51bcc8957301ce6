// Proposing editions, and agreeing on them over a link that loses packets.
import crc
import server/scenarios { CommandResult, read_file_bytes, remove_file, run_command, write_file }
import ../packet
import ./offices {
  agree_on_water, complaint, contents, output_of, propose_water, unreadable, with_offices,
}

// ## What's proposed

test "a report that's named twice is studied once" with scenarios {
  with_offices(() => {
    expect output_of("ship propose water1 ./water1 water1")
      == "no new edition would pay for itself on these reports\n"
  })
}

test "copies of one report count separately" with scenarios {
  with_offices(() => {
    write_file("spare", contents("water1"))
    expect output_of("ship propose water1 spare").ends_with("send outbox/proposal-1.pkt\n")
  })
}

test "a report that's nearly all padding is worth an edition" with scenarios {
  with_offices(() => {
    write_file("wide", List.filled_by(80, row => "{row}" + " ".repeat(300 + row % 40)).join(""))
    expect output_of("ship propose wide").ends_with("send outbox/proposal-1.pkt\n")
  })
}

// ## Agreeing on it

test "an edition is used once it's acknowledged, and not before" with scenarios {
  with_offices(() => {
    expect output_of(propose_water) == """
      number  past uses  would save  cost  phrase
           0          3          90    33  "Fresh water remaining on board: "
           1          3          57    21  " tonnes at midnight\\n"
      edition 1 would have saved 150 bytes, and costs 75: send outbox/proposal-1.pkt

      """
    expect output_of("shore receive ship/outbox/proposal-1.pkt")
      == "edition 1 is accepted: send outbox/ack-1.pkt\n"
    expect output_of("ship encode water4")
      == "report 1 in edition 0, 55 bytes as 67: send outbox/report-1.pkt\n"
    expect output_of("ship receive shore/outbox/ack-1.pkt")
      == "edition 1 is acknowledged: reports use edition 1\n"
    expect output_of("ship encode water4")
      == "report 2 in edition 1, 55 bytes as 17: send outbox/report-2.pkt\n"
    expect run_command("shore decode ship/outbox/proposal-1.pkt")
      == complaint(1, "the packet isn't a report. Use receive")
  })
}

test "a report that's overtaken by a new edition still decodes" with scenarios {
  with_offices(() => {
    agree_on_water()
    _ = output_of("ship encode water4")
    expect output_of("ship propose pump1 pump2 pump3").contains("\n     2  ")
    _ = output_of("shore receive ship/outbox/proposal-2.pkt ship/outbox/report-1.pkt")
    expect contents("shore/inbox/report-1.txt") == contents("water4")
  })
}

test "a lost proposal is resent, and no other is made meanwhile" with scenarios {
  with_offices(() => {
    expect output_of("ship resend") == "no edition is waiting for an acknowledgment\n"
    expect run_command("ship resend 1") == complaint(1, "this office hasn't proposed edition 1")
    _ = output_of(propose_water)
    remove_file("ship/outbox/proposal-1.pkt")
    expect run_command("ship propose pump1 pump2 pump3")
      == complaint(1, "edition 1 isn't acknowledged yet. If it was lost, use resend")
    expect output_of("ship resend") == "edition 1, attempt 2: send outbox/proposal-1.pkt\n"
    _ = output_of("shore receive ship/outbox/proposal-1.pkt")
  })
}

test "while an edition waits, reports go in the one before, and each attempt is charged"
    with scenarios {
  with_offices(() => {
    expect output_of("{propose_water} water1") == """
      number  past uses  would save  cost  phrase
           0          3          90    33  "Fresh water remaining on board: "
           1          3          57    21  " tonnes at midnight\\n"
      edition 1 would have saved 150 bytes, and costs 75: send outbox/proposal-1.pkt

      """
    expect run_command("ship propose water1 water2")
      == complaint(1, "edition 1 isn't acknowledged yet. If it was lost, use resend")
    expect output_of("ship resend") == "edition 1, attempt 2: send outbox/proposal-1.pkt\n"

    text = "Fresh water remaining on board: 400 tonnes at midnight\n"
    expect run_command("ship encode -", input: text) == CommandResult {
      exit_code: 0,
      stdout: "report 1 in edition 0, 55 bytes as 67: send outbox/report-1.pkt\n",
    }

    expect output_of("shore decode ship/outbox/report-1.pkt") == text
    expect output_of("ship status") == """
      From aurora to bergen: reports use edition 0, and edition 1 is waiting for its acknowledgment
      1 report, 55 bytes as 67. Proposals took 130, so the link is 142 bytes behind
      Unconfirmed: 1
      number  edition  uses  saved  cost  repaid  phrase
           0        1     0      0    66  no      "Fresh water remaining on board: "
           1        1     0      0    42  no      " tonnes at midnight\\n"

      From bergen to aurora: the latest edition here is 0
      0 reports, 0 bytes as 0. Proposals took 0, so the link is 0 bytes ahead

      """
  })
}

test "a proposal that couldn't be posted is resent" with scenarios {
  with_offices(() => {
    write_file("ship/outbox", "a file is in the way")
    expect run_command(propose_water).exit_code == 2
    remove_file("ship/outbox")
    expect output_of("ship resend") == "edition 1, attempt 2: send outbox/proposal-1.pkt\n"
    _ = output_of("shore receive ship/outbox/proposal-1.pkt")
    _ = output_of("ship receive shore/outbox/ack-1.pkt")
  })
}

test "a proposal that says that it was never sent is refused" with scenarios {
  with_offices(() => {
    _ = output_of(propose_water)
    var free = contents("ship/outbox/proposal-1.pkt")
    free.truncate(free.size - 4)
    expect free[6] == 1  // The attempt follows the kind and the stamp.
    free[6] = 0
    free.put_be32(crc.crc32(packet.Route.between("aurora", "bergen").seed, free))
    write_file("free", free)

    before = contents("shore/state")
    expect run_command("shore receive free") == complaint(1, "free: {unreadable}")
    expect contents("shore/state") == before
    expect read_file_bytes("shore/outbox/ack-1.pkt") is none
  })
}
