// Commands that run at the same time, and kills, power cuts and disk errors.
import server/scenarios { check_all_or_nothing, check_concurrent }
import ./offices { lose_first_report, output_of, propose_water, with_offices }

// The ship has a packet of each kind from the shore to take in, and two reports unconfirmed.
fn prepare_traffic() {
  _ = output_of(propose_water)
  _ = output_of("shore receive ship/outbox/proposal-1.pkt")
  _ = output_of("shore propose pump1 pump2 pump3")
  _ = output_of("shore encode note")
  _ = output_of("shore query")
  lose_first_report()
}

// Until then, the ship can't propose another edition, or repeat a report in this one.
fn acknowledge_edition() { _ = output_of(Action.receive_acknowledgment.arguments) }

table Action             | arguments: Str {
  propose                | "ship propose pump1 pump2 pump3"
  resend                 | "ship resend 1"
  encode                 | "ship encode water4"
  receive_proposal       | "ship receive shore/outbox/proposal-1.pkt"
  receive_acknowledgment | "ship receive shore/outbox/ack-1.pkt"
  receive_report         | "ship receive shore/outbox/report-1.pkt"
  query                  | "ship query"
  repeat                 | "ship repeat 1 2"
  repeat_in_edition      | "ship repeat --edition 1 1 2"
  receive_query          | "ship receive shore/outbox/query-1.pkt"
  receive_receipt        | "ship receive shore/outbox/receipt-1.pkt"
  status                 | "ship status"
}

// ## Commands that run at the same time

test "two commands at once act as if one ran after the other" (first: Action, second: Action)
    with scenarios {
  set_time_limit(120s)
  with_offices(() => {
    prepare_traffic()
    check_concurrent(first.arguments, second.arguments, reads: ["ship status"])
  })
}

// In the test above, such a repeat is refused unless the other command brings the acknowledgment.
test "a repeat in another edition takes turns with every command" with scenarios {
  set_time_limit(120s)
  other = each(Action.all)
  with_offices(() => {
    prepare_traffic()
    acknowledge_edition()
    check_concurrent(Action.repeat_in_edition.arguments, other.arguments, reads: ["ship status"])
  })
}

// ## All or nothing

test "whatever fails, an office is made whole or not at all" with scenarios {
  with_offices(() => check_all_or_nothing("boat init --name a --peer b", reads: ["boat status"]))
}

// `propose` and `repeat` promise a little less, and have their own tests below.
test "whatever fails, the office is as it was or the command is done" with scenarios {
  set_time_limit(120s)
  action = each(Action.all.filter(action => action is not :propose | :repeat | :repeat_in_edition))
  with_offices(() => {
    prepare_traffic()
    check_all_or_nothing(action.arguments, reads: ["ship status"])
  })
}

// A proposal that's saved and never posted is like one that the link lost. See "a proposal that
// couldn't be posted is resent" in editions.tests.
test "whatever fails, a new edition is saved whole or not at all" with scenarios {
  set_time_limit(120s)
  with_offices(() => {
    prepare_traffic()
    acknowledge_edition()
    check_all_or_nothing(Action.propose.arguments, reads: ["ship status"], ignored_files: [
      "ship/outbox/proposal-2.pkt",
    ])
  })
}

// Returns each kind of `repeat` in turn, without its numbers.
fn prepare_repeat() -> Text {
  prepare_traffic()
  if each(true, false) { return "ship repeat" }
  acknowledge_edition()
  "ship repeat --edition 1"
}

test "whatever fails, one report is repeated or the office is as it was" with scenarios {
  set_time_limit(120s)
  with_offices(() => check_all_or_nothing("{prepare_repeat()} 1", reads: ["ship status"]))
}

// After a disk error in one report, a repeat goes on with the other. setbacks.tests tries those.
test "after a kill or a power cut, both reports are repeated or neither" with scenarios {
  set_time_limit(120s)
  with_offices(() => {
    check_all_or_nothing("{prepare_repeat()} 1 2", reads: ["ship status"], except: [:error])
  })
}
