// One report that can't be repeated doesn't hold up the others.
import server/scenarios { CommandResult, main_host, remove_file, run_command, write_file }
import ./offices {
  agree_on_water, backlog_of, call_limit, contents, copies, files_in, output_of, run_with_fault,
  with_offices,
}

fn lose_three_reports() {
  for _ in 1..=3 { _ = output_of("ship encode note") }
  _ = output_of("ship query")
  _ = output_of("shore receive ship/outbox/query-1.pkt")
  _ = output_of("ship receive shore/outbox/receipt-1.pkt")
  for path in files_in("ship/outbox/") { remove_file(path) }
}

table Repeating | arguments: Str            | again: Str {
  as_kept       | "ship repeat"             | "again"
  rewritten     | "ship repeat --edition 0" | "again in edition 0"
}

fn Repeating.lines(self, serials: [Int]) -> Text {
  serials.map(n => "report {n} {@again}, 25 bytes: send outbox/report-{n}.pkt\n").join("")
}

test "a copy that's lost or damaged isn't sent, and doesn't hold up the next" with scenarios {
  with_offices(() => {
    for _ in 1..=2 { _ = output_of("ship encode note") }
    if each(true, false) { remove_file(copies()[0]) } else { write_file(copies()[0], "noise") }
    expect run_command("ship repeat 1 2") == CommandResult {
      exit_code: 2,
      stdout: "report 2 again, 25 bytes: send outbox/report-2.pkt\n",
      stderr: "phrasebook: the kept copy of report 1 is lost or damaged\n",
    }

    expect backlog_of("ship") == ["Unconfirmed: 1-2", "Repeats and queries took 25 bytes"]
  })
}

test "a copy that's lost or damaged isn't rewritten, and doesn't hold up the next" with scenarios {
  with_offices(() => {
    for day in 1..=2 { _ = output_of("ship encode water{day}") }
    agree_on_water()
    match each(0..3) {
      0 => remove_file(copies()[0])
      1 => write_file(copies()[0], "noise")
      else => write_file(copies()[0], contents(copies()[1]))  // It's sound, but another report's.
    }

    expect run_command("ship repeat --edition 1 1 2") == CommandResult {
      exit_code: 2,
      stdout: "report 2 again in edition 1, 17 bytes: send outbox/report-2-2.pkt\n",
      stderr: "phrasebook: the kept copy of report 1 is lost or damaged\n",
    }

    expect backlog_of("ship")[..2] == ["Unconfirmed: 1-2", "Repeats and queries took 17 bytes"]
  })
}

test "a copy that can't be read is treated like one that's deleted" with scenarios {
  repeating = each(Repeating.all)
  with_offices(() => {
    lose_three_reports()
    path = copies()[1]
    match each(0..3) {
      0 => remove_file(path)
      1 => main_host().edit_disk(disk => disk.denied = [path])
      else => {
        remove_file(path)
        write_file("{path}/stray", "A folder is in the copy's place.")
      }
    }

    expect run_command(repeating.arguments) == CommandResult {
      exit_code: 2,
      stdout: repeating.lines([1, 3]),
      stderr: "phrasebook: the kept copy of report 2 is lost or damaged\n",
    }

    expect files_in("ship/outbox/") == ["ship/outbox/report-1.pkt", "ship/outbox/report-3.pkt"]
    expect backlog_of("ship")
      == ["Unconfirmed: 1-3", "Missing: 2", "Repeats and queries took 83 bytes"]
  })
}

test "a report that can't be posted doesn't hold up the others" with scenarios {
  repeating = each(Repeating.all)
  with_offices(() => {
    lose_three_reports()
    write_file("ship/outbox/report-2.pkt/stray", "A folder is in the packet's place.")
    why = `"ship/outbox/report-2.pkt": it's a folder`
    expect run_command(repeating.arguments) == CommandResult {
      exit_code: 2,
      stdout: repeating.lines([1, 3]),
      stderr: "phrasebook: report 2 couldn't be posted: {why}\n",
    }
  })
}

test "whichever call fails for one report, the others are repeated" with scenarios {
  repeating = each(Repeating.all)
  calls_before = each(0..=call_limit)
  with_offices(() => {
    lose_three_reports()
    result = run_with_fault(repeating.arguments, calls_before)

    // Without its lock and its state, the office can't repeat any report.
    if result.stderr.contains(`"ship/"`) or result.stderr.contains(`"ship/state"`) {
      expect result.exit_code == 2
      return
    }

    held = [1, 2, 3].filter(n => result.stderr.contains(" report {n} "))
    posted = [1, 2, 3].filter(n => not held.has(n))
    expect held.size <= 1 and result.exit_code == if held.is_empty() { 0 } else { 2 }
    expect result.stdout == repeating.lines(posted)
    for n in posted {
      expect contents("ship/outbox/report-{n}.pkt") == contents(copies()[n - 1])
    }

    took: Text = "Repeats and queries took {33 + 25 * posted.size} bytes"
    expect backlog_of("ship")[1..] == held.map(n => "Missing: {n}") + [took]
    if not held.is_empty() {
      expect output_of(repeating.arguments) == repeating.lines(held)
    }
  })
}
