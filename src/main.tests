// Making an office and sending a report. The other tests of the whole program are in end_to_end/,
// by subject.
import server/scenarios { CommandResult, read_file, remove_file, run_command, write_file }
import ./end_to_end/offices { complaint, contents, output_of, unreadable, with_offices }

test "a report crosses in edition 0, and is only delivered once" with scenarios {
  with_offices(() => {
    expect output_of("ship encode note")
      == "report 1 in edition 0, 13 bytes as 25: send outbox/report-1.pkt\n"
    expect output_of("shore decode ship/outbox/report-1.pkt") == "All is well.\n"
    expect read_file("shore/inbox/report-1.txt") is none

    expect output_of("shore receive ship/outbox/report-1.pkt")
      == "report 1 in edition 0, 13 bytes: read inbox/report-1.txt\n"
    expect read_file("shore/inbox/report-1.txt") == "All is well.\n"

    remove_file("shore/inbox/report-1.txt")
    expect output_of("shore receive ship/outbox/report-1.pkt") == "report 1 has arrived before\n"
    expect read_file("shore/inbox/report-1.txt") is none
  })
}

test "both offices are made under their names" with scenarios {
  with_offices(() => {
    expect output_of("boat init --name aurora --peer bergen")
      == "made the office aurora, which talks to bergen\n"
    expect output_of("quay init --name bergen --peer aurora")
      == "made the office bergen, which talks to aurora\n"
  })
}

test "any bytes go from the shore to the ship" (text: List<u8>) with scenarios {
  with_offices(() => {
    expect run_command("shore encode -", input: text).exit_code == 0
    _ = output_of("ship receive shore/outbox/report-1.pkt")
    expect contents("ship/inbox/report-1.txt") == text
  })
}

test "a bad packet changes nothing, and doesn't hold up the next" with scenarios {
  with_offices(() => {
    _ = output_of("ship encode note")
    write_file("cut", contents("ship/outbox/report-1.pkt")[..20])
    before = contents("shore/state")
    expect run_command("shore receive cut") == complaint(1, "cut: {unreadable}")
    expect run_command("ship decode ship/outbox/report-1.pkt") == complaint(1, unreadable)
    expect contents("shore/state") == before

    expect run_command("shore receive gone cut ship/outbox/report-1.pkt") == CommandResult {
      exit_code: 2,
      stdout: "report 1 in edition 0, 13 bytes: read inbox/report-1.txt\n",
      stderr: "phrasebook: \"gone\": no such file or folder\nphrasebook: cut: {unreadable}\n",
    }
  })
}

test "an error quotes a file's name only if it isn't a plain word" with scenarios {
  with_offices(() => {
    write_file("cut", "R")
    write_file("cut,2", "R")
    expect run_command("shore receive cut") == complaint(1, "cut: {unreadable}")
    expect run_command("shore receive cut,2") == complaint(1, "\"cut,2\": {unreadable}")
    expect run_command("boat,2 status")
      == complaint(2, "\"boat,2\": there's no office here. Make one with init")
  })
}

test "an office is made once, and has to be there and whole" with scenarios {
  with_offices(() => {
    expect run_command("ship init --name a --peer b")
      == complaint(2, "ship: there's an office here already")
    expect run_command("boat init --name a --peer a").exit_code == 2
    expect run_command("boat encode note")
      == complaint(2, "boat: there's no office here. Make one with init")

    var state = contents("ship/state")
    state[state.find_bytes("aurora") else panic("the name is saved")] = 'b'
    write_file("ship/state", state)
    expect run_command("ship encode note") == complaint(2, "ship: the state file is damaged")
  })
}
