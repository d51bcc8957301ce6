// An `encode` that fails has to say whether it's safe to run again.
import server/scenarios {
  CommandResult, main_host, read_file_bytes, run_command, start_command, write_file,
}
import ./offices {
  backlog_of, call_limit, contents, files_in, output_of, run_with_fault, with_offices,
}

fn may_be_made(serial: Int) -> Text {
  "phrasebook: report {serial} may have been made: check status before encoding it again\n"
}

test "a report that can't be kept isn't sent" with scenarios {
  with_offices(() => {
    write_file("ship/unconfirmed", "a file is in the way")
    expect run_command("ship encode note").exit_code == 2
    expect backlog_of("ship") == [] and read_file_bytes("ship/outbox/report-1.pkt") is none
  })
}

test "an encode that fails at its last sync says that the report may have been made"
    with scenarios {
  with_offices(() => {
    write_file("order", "Load 400 kg of flour\n")
    main_host().edit_disk(disk => disk.syncs_before_failure = 7)
    failed = run_command("ship encode order")
    main_host().edit_disk(disk => disk.syncs_before_failure = none)
    expect backlog_of("ship") == ["Unconfirmed: 1"]
    expect failed == CommandResult {
      exit_code: 2,
      stderr: "phrasebook: \"ship/state\": the system reported an error\n" + may_be_made(1),
    }

    // The same text on purpose is still a new report.
    expect output_of("ship encode order").starts_with("report 2 ")
  })
}

test "an encode whose output is lost says so too" with scenarios {
  with_offices(() => {
    _ = output_of("ship encode note")
    encoder = start_command("ship encode -")
    encoder.close_output()
    encoder.type_text("Load 400 kg of flour\n")
    encoder.close_input()
    expect encoder.wait_for_exit(10s) == 141
    expect backlog_of("ship") == ["Unconfirmed: 1-2"]
    expect encoder.stderr().ends_with(may_be_made(2))
  })
}

test "whichever call fails in an encode, doing as it says delivers the report once" with scenarios {
  calls_before = each(0..=call_limit)
  with_offices(() => {
    first = run_with_fault("ship encode note", calls_before)
    is_made = first.exit_code == 0
      or (first.stderr.ends_with(may_be_made(1)) and backlog_of("ship") == ["Unconfirmed: 1"])
    if not is_made { _ = output_of("ship encode note") }

    _ = output_of("shore receive {files_in("ship/outbox/report-").join(" ")}")
    expect files_in("shore/inbox/").map(path => contents(path)) == [contents("note")]
  })
}
