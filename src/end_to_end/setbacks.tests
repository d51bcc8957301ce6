// One report that can't be repeated doesn't hold up the others.
import server/scenarios { CommandResult, main_host, remove_file, run_command, write_file }
import ./offices {
  agree_on_water, backlog_of, call_limit, complaint, contents, copies, files_in, lose_first_report,
  output_of, run_with_fault, with_offices,
}

// The ship has sent three reports in edition 0 and then agreed on edition 1. Its outbox is empty.
fn lose_three_reports() {
  for day in 1..=3 { _ = output_of("ship encode water{day}") }
  agree_on_water()
  for path in files_in("ship/outbox/") { remove_file(path) }
}

const query_size = 33

fn find_them_missing() {
  _ = output_of("ship query")
  _ = output_of("shore receive ship/outbox/query-1.pkt")
  _ = output_of("ship receive shore/outbox/receipt-1.pkt")
  remove_file("ship/outbox/query-1.pkt")
}

table Repeating | arguments: Str            | again: Str           | size: Int {
  as_kept       | "ship repeat"             | "again"              | 67
  rewritten     | "ship repeat --edition 0" | "again in edition 0" | 67
  shortened     | "ship repeat --edition 1" | "again in edition 1" | 17
}

fn Repeating.lines(self, serials: [Int]) -> Text {
  serials.map(n => "report {n} {@again}, {@size} bytes: send outbox/report-{n}.pkt\n").join("")
}

fn took(size: Int) -> Text { "Repeats and queries took {size} bytes" }

type Damage = deleted | garbled | swapped | denied | folder

fn Damage.apply(self, path: Str) {
  match self {
    :deleted => remove_file(path)
    :garbled => write_file(path, "noise")
    :swapped => write_file(path, contents(copies()[2]))  // It's sound, but it's report 3's.
    :denied => main_host().edit_disk(disk => disk.denied = [path])
    :folder => {
      remove_file(path)
      write_file("{path}/stray", "A folder is in the copy's place.")
    }
  }
}

test "a copy that's lost, damaged or unreadable isn't sent, and doesn't hold up the others"
    with scenarios {
  (repeating, damage) = (each(Repeating.all), each(Damage.all))
  (bad, are_missing) = (each(1, 2), each(true, false))
  with_offices(() => {
    lose_three_reports()
    if are_missing { find_them_missing() }
    damage.apply(copies()[bad - 1])

    others = [1, 2, 3].filter(n => n != bad)
    numbers = if are_missing { "" } else { " 1 2 3" }
    expect run_command("{repeating.arguments}{numbers}") == CommandResult {
      exit_code: 2,
      stdout: repeating.lines(others),
      stderr: "phrasebook: the kept copy of report {bad} is lost or damaged\n",
    }

    expect files_in("ship/outbox/") == others.map(n => "ship/outbox/report-{n}.pkt")
    expect backlog_of("ship")
      == if are_missing {
        ["Unconfirmed: 1-3", "Missing: {bad}", took(query_size + 2 * repeating.size)]
      } else {
        ["Unconfirmed: 1-3", took(2 * repeating.size)]
      }
  })
}

test "a report whose packet and copy are both lost stays missing" with scenarios {
  with_offices(() => {
    lose_first_report()
    remove_file(copies()[0])
    for number in 2..=3 {
      _ = output_of("ship query")
      _ = output_of("shore receive ship/outbox/query-{number}.pkt")
      _ = output_of("ship receive shore/outbox/receipt-{number}.pkt")
      expect run_command("ship repeat")
        == complaint(2, "the kept copy of report 1 is lost or damaged")
    }
  })
}

test "a report that can't be posted doesn't hold up the others" with scenarios {
  repeating = each(Repeating.all)
  with_offices(() => {
    lose_three_reports()
    find_them_missing()
    write_file("ship/outbox/report-2.pkt/stray", "A folder is in the packet's place.")
    why = `"ship/outbox/report-2.pkt": it's a folder`
    expect run_command(repeating.arguments) == CommandResult {
      exit_code: 2,
      stdout: repeating.lines([1, 3]),
      stderr: "phrasebook: report 2 couldn't be posted: {why}\n",
    }
  })
}

test "whichever call fails for one report, the others are repeated" with scenarios {
  repeating = each(Repeating.all)
  calls_before = each(0..=call_limit)
  with_offices(() => {
    lose_three_reports()
    find_them_missing()
    result = run_with_fault(repeating.arguments, calls_before)

    // Without its lock and its state, the office can't repeat any report.
    if result.stderr.contains(`"ship/"`) or result.stderr.contains(`"ship/state"`) {
      expect result.exit_code == 2
      return
    }

    held = [1, 2, 3].filter(n => result.stderr.contains(" report {n} "))
    posted = [1, 2, 3].filter(n => not held.has(n))
    expect held.size <= 1 and result.exit_code == if held.is_empty() { 0 } else { 2 }
    expect result.stdout == repeating.lines(posted)
    for n in posted {
      sent = "ship/outbox/report-{n}.pkt"
      if repeating == :shortened {
        expect output_of("shore decode {sent}").bytes == contents("water{n}")
      } else {
        expect contents(sent) == contents(copies()[n - 1])
      }
    }

    spent = took(query_size + repeating.size * posted.size)
    expect backlog_of("ship")[1..] == held.map(n => "Missing: {n}") + [spent]
    if not held.is_empty() {
      expect output_of(repeating.arguments) == repeating.lines(held)
    }
  })
}
