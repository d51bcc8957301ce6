// What the tests in this folder share. They run the real main on a simulated machine, which has
// both offices' folders.
import server/scenarios {
  CommandResult, main_host, read_file_bytes, remove_file, run_command, write_file,
}
import ../main

// Runs a scene with two new offices, ship and shore, and a few reports to send.
pub fn with_offices(scene: fn()) {
  scenarios.run(main.main, autostart: false, files: [("note", "All is well.\n")], () => {
    for day in 1..=4 {
      write_file("water{day}", "Fresh water remaining on board: {day}00 tonnes at midnight\n")
      write_file("pump{day}", "Ballast pump {day} was inspected, and has no defects\n")
    }

    _ = output_of("ship init --name aurora --peer bergen")
    _ = output_of("shore init --name bergen --peer aurora")
    scene()
  })
}

// ## Running commands

// Runs a command that has to succeed, and returns what it printed.
pub fn output_of(arguments: Str) -> Text {
  result = run_command(arguments)
  expect (result.exit_code, result.stderr) == (0, "")
  result.stdout
}

pub fn complaint(exit_code: Int, message: Str) -> CommandResult {
  CommandResult { exit_code, stderr: "phrasebook: {message}\n" }
}

pub const unreadable = "the packet is damaged, or isn't from this office's peer to this office"

// More calls to the disk than any of these commands makes.
pub const call_limit = 160

// Runs a command on a disk that fails one call, after this many that work.
pub fn run_with_fault(arguments: Str, calls_before: Int) -> CommandResult {
  main_host().edit_disk(disk => disk.failing_calls = [calls_before])
  result = run_command(arguments)
  unused = main_host().edit_disk(disk => replace(edit disk.failing_calls, []))
  if calls_before == call_limit { expect not unused.is_empty() }
  result
}

// ## Looking at an office

pub fn contents(path: Str) -> List<u8> { read_file_bytes(path) else panic("{path} is missing") }

// The files whose paths have this in them, in order.
pub fn files_in(place: Str) -> List<Text> {
  paths = main_host().edit_disk(disk => disk.files.keys())
  paths.filter(path => path.contains(place)).sorted()
}

pub fn copies() -> List<Text> { files_in("ship/unconfirmed/") }

// The lines of `status` between the totals of what the office sends and its table of phrases.
pub fn backlog_of(office: Str) -> List<Text> {
  (sending, _) = output_of("{office} status").cut_text("\n\n")
  lines_after_totals(sending)
}

// The same, for what it receives.
pub fn gaps_of(office: Str) -> List<Text> {
  (_, some(receiving)) = output_of("{office} status").cut_text("\n\n") else panic("there are two")
  lines_after_totals(receiving)
}

fn lines_after_totals(section: Str) -> List<Text> {
  (above_table, _) = section.cut_text("\nnumber  edition  ")
  above_table.lines()[2..].map(line => Text(line))
}

// ## Traffic that many tests start from

pub const propose_water = "ship propose water1 water2 water3"

pub fn agree_on_water() {
  _ = output_of(propose_water)
  _ = output_of("shore receive ship/outbox/proposal-1.pkt")
  _ = output_of("ship receive shore/outbox/ack-1.pkt")
}

// The ship has sent two reports and a query, and the shore has answered that it lacks the first.
pub fn lose_first_report() {
  _ = output_of("ship encode note")
  _ = output_of("ship encode water1")
  remove_file("ship/outbox/report-1.pkt")
  _ = output_of("ship query")
  _ = output_of("shore receive ship/outbox/report-2.pkt ship/outbox/query-1.pkt")
}
