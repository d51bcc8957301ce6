// These tests run the real main on a simulated machine, which has both offices' folders.
import server/scenarios {
  CommandResult, check_all_or_nothing, check_concurrent, main_host, read_file, read_file_bytes,
  remove_file, run_command, start_command, write_file,
}
import ./end_to_end/offices {
  backlog_of, call_limit, complaint, contents, files_in, lose_first_report, output_of,
  propose_water, run_with_fault, unreadable, with_offices,
}

test "a report crosses in edition 0, and is only delivered once" with scenarios {
  with_offices(() => {
    expect output_of("ship encode note")
      == "report 1 in edition 0, 13 bytes as 25: send outbox/report-1.pkt\n"
    expect output_of("shore decode ship/outbox/report-1.pkt") == "All is well.\n"
    expect read_file("shore/inbox/report-1.txt") is none

    expect output_of("shore receive ship/outbox/report-1.pkt")
      == "report 1 in edition 0, 13 bytes: read inbox/report-1.txt\n"
    expect read_file("shore/inbox/report-1.txt") == "All is well.\n"

    remove_file("shore/inbox/report-1.txt")
    expect output_of("shore receive ship/outbox/report-1.pkt") == "report 1 has arrived before\n"
    expect read_file("shore/inbox/report-1.txt") is none
  })
}

test "any bytes go from the shore to the ship" (text: List<u8>) with scenarios {
  with_offices(() => {
    expect run_command("shore encode -", input: text).exit_code == 0
    _ = output_of("ship receive shore/outbox/report-1.pkt")
    expect contents("ship/inbox/report-1.txt") == text
  })
}

test "a bad packet changes nothing, and doesn't hold up the next" with scenarios {
  with_offices(() => {
    _ = output_of("ship encode note")
    write_file("cut", contents("ship/outbox/report-1.pkt")[..20])
    before = contents("shore/state")
    expect run_command("shore receive cut") == complaint(1, "cut: {unreadable}")
    expect run_command("ship decode ship/outbox/report-1.pkt") == complaint(1, unreadable)
    expect contents("shore/state") == before

    expect run_command("shore receive gone cut ship/outbox/report-1.pkt") == CommandResult {
      exit_code: 2,
      stdout: "report 1 in edition 0, 13 bytes: read inbox/report-1.txt\n",
      stderr: "phrasebook: \"gone\": no such file or folder\nphrasebook: cut: {unreadable}\n",
    }
  })
}

test "an office is made once, and has to be there and whole" with scenarios {
  with_offices(() => {
    expect run_command("ship init --name a --peer b")
      == complaint(2, "ship: there's an office here already")
    expect run_command("boat init --name a --peer a").exit_code == 2
    expect run_command("boat encode note")
      == complaint(2, "boat: there's no office here. Make one with init")

    var state = contents("ship/state")
    state[state.find_bytes("aurora") else panic("the name is saved")] = 'b'
    write_file("ship/state", state)
    expect run_command("ship encode note") == complaint(2, "ship: the state file is damaged")
  })
}

// ## Crashes, and commands that run at the same time

// The ship has a packet of each kind from the shore to take in, and two reports unconfirmed.
fn prepare_traffic() {
  _ = output_of(propose_water)
  _ = output_of("shore receive ship/outbox/proposal-1.pkt")
  _ = output_of("shore propose pump1 pump2 pump3")
  _ = output_of("shore encode note")
  _ = output_of("shore query")
  lose_first_report()
}

table Action             | arguments: Str {
  propose                | "ship propose pump1 pump2 pump3"
  resend                 | "ship resend 1"
  encode                 | "ship encode water4"
  receive_proposal       | "ship receive shore/outbox/proposal-1.pkt"
  receive_acknowledgment | "ship receive shore/outbox/ack-1.pkt"
  receive_report         | "ship receive shore/outbox/report-1.pkt"
  query                  | "ship query"
  repeat                 | "ship repeat 1 2"
  repeat_in_edition      | "ship repeat --edition 1 1 2"
  receive_query          | "ship receive shore/outbox/query-1.pkt"
  receive_receipt        | "ship receive shore/outbox/receipt-1.pkt"
  status                 | "ship status"
}

test "two commands at once act as if one ran after the other" (first: Action, second: Action)
    with scenarios {
  set_time_limit(120s)
  with_offices(() => {
    prepare_traffic()
    check_concurrent(first.arguments, second.arguments, reads: ["ship status"])
  })
}

// In the test above, such a repeat is refused unless the other command brings the acknowledgment.
test "a repeat in another edition takes turns with every command" with scenarios {
  set_time_limit(120s)
  other = each(Action.all)
  with_offices(() => {
    prepare_traffic()
    _ = output_of(Action.receive_acknowledgment.arguments)
    check_concurrent(Action.repeat_in_edition.arguments, other.arguments, reads: ["ship status"])
  })
}

test "whatever fails, the office is as it was or the command is done" with scenarios {
  set_time_limit(120s)
  action = each(Action.all)
  with_offices(() => {
    prepare_traffic()
    if action is :propose | :repeat_in_edition {
      _ = output_of(Action.receive_acknowledgment.arguments)
    }

    // After a disk error in one report, a repeat goes on with the other. So under such errors, it's
    // each report that's all or nothing.
    var arguments = action.arguments
    if action is :repeat | :repeat_in_edition {
      if each(true, false) {
        check_all_or_nothing(arguments, reads: ["ship status"], except: [:error])
        return
      }

      arguments = arguments.trim_suffix(" 2")
    }

    // A proposal that's saved and never posted is like one that the link lost. See the next test.
    ignored_files: List<Text> = if action == :propose { ["ship/outbox/proposal-2.pkt"] } else { [] }
    check_all_or_nothing(arguments, reads: ["ship status"], ignored_files: ignored_files)
  })
}

test "a report that can't be kept isn't sent" with scenarios {
  with_offices(() => {
    write_file("ship/unconfirmed", "a file is in the way")
    expect run_command("ship encode note").exit_code == 2
    expect backlog_of("ship") == [] and read_file_bytes("ship/outbox/report-1.pkt") is none
  })
}

fn may_be_made(serial: Int) -> Text {
  "phrasebook: report {serial} may have been made: check status before encoding it again\n"
}

test "an encode that fails at its last sync says that the report may have been made"
    with scenarios {
  with_offices(() => {
    write_file("order", "Load 400 kg of flour\n")
    main_host().edit_disk(disk => disk.syncs_before_failure = 7)
    failed = run_command("ship encode order")
    main_host().edit_disk(disk => disk.syncs_before_failure = none)
    expect backlog_of("ship") == ["Unconfirmed: 1"]
    expect failed == CommandResult {
      exit_code: 2,
      stderr: "phrasebook: \"ship/state\": the system reported an error\n" + may_be_made(1),
    }

    // The same text on purpose is still a new report.
    expect output_of("ship encode order").starts_with("report 2 ")
  })
}

test "an encode whose output is lost says so too" with scenarios {
  with_offices(() => {
    _ = output_of("ship encode note")
    encoder = start_command("ship encode -")
    encoder.close_output()
    encoder.type_text("Load 400 kg of flour\n")
    encoder.close_input()
    expect encoder.wait_for_exit(10s) == 141
    expect backlog_of("ship") == ["Unconfirmed: 1-2"]
    expect encoder.stderr().ends_with(may_be_made(2))
  })
}

test "whichever call fails in an encode, doing as it says delivers the report once" with scenarios {
  calls_before = each(0..=call_limit)
  with_offices(() => {
    first = run_with_fault("ship encode note", calls_before)
    is_made = first.exit_code == 0
      or (first.stderr.ends_with(may_be_made(1)) and backlog_of("ship") == ["Unconfirmed: 1"])
    if not is_made { _ = output_of("ship encode note") }

    _ = output_of("shore receive {files_in("ship/outbox/report-").join(" ")}")
    expect files_in("shore/inbox/").map(path => contents(path)) == [contents("note")]
  })
}

test "whatever fails, an office is made whole or not at all" with scenarios {
  with_offices(() => check_all_or_nothing("boat init --name a --peer b", reads: ["boat status"]))
}
