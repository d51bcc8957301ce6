// Commands that run at the same time, and kills, power cuts and disk errors.
import server/scenarios { check_all_or_nothing, check_concurrent }
import ./offices { lose_first_report, output_of, propose_water, with_offices }

// The ship has a packet of each kind from the shore to take in, and two reports unconfirmed.
fn prepare_traffic() {
  _ = output_of(propose_water)
  _ = output_of("shore receive ship/outbox/proposal-1.pkt")
  _ = output_of("shore propose pump1 pump2 pump3")
  _ = output_of("shore encode note")
  _ = output_of("shore query")
  lose_first_report()
}

table Action             | arguments: Str {
  propose                | "ship propose pump1 pump2 pump3"
  resend                 | "ship resend 1"
  encode                 | "ship encode water4"
  receive_proposal       | "ship receive shore/outbox/proposal-1.pkt"
  receive_acknowledgment | "ship receive shore/outbox/ack-1.pkt"
  receive_report         | "ship receive shore/outbox/report-1.pkt"
  query                  | "ship query"
  repeat                 | "ship repeat 1 2"
  repeat_in_edition      | "ship repeat --edition 1 1 2"
  receive_query          | "ship receive shore/outbox/query-1.pkt"
  receive_receipt        | "ship receive shore/outbox/receipt-1.pkt"
  status                 | "ship status"
}

// ## Commands that run at the same time

test "two commands at once act as if one ran after the other" (first: Action, second: Action)
    with scenarios {
  set_time_limit(120s)
  with_offices(() => {
    prepare_traffic()
    check_concurrent(first.arguments, second.arguments, reads: ["ship status"])
  })
}

// In the test above, such a repeat is refused unless the other command brings the acknowledgment.
test "a repeat in another edition takes turns with every command" with scenarios {
  set_time_limit(120s)
  other = each(Action.all)
  with_offices(() => {
    prepare_traffic()
    _ = output_of(Action.receive_acknowledgment.arguments)
    check_concurrent(Action.repeat_in_edition.arguments, other.arguments, reads: ["ship status"])
  })
}

// ## All or nothing

test "whatever fails, an office is made whole or not at all" with scenarios {
  with_offices(() => check_all_or_nothing("boat init --name a --peer b", reads: ["boat status"]))
}

test "whatever fails, the office is as it was or the command is done" with scenarios {
  set_time_limit(120s)
  action = each(Action.all)
  with_offices(() => {
    prepare_traffic()
    if action is :propose | :repeat_in_edition {
      _ = output_of(Action.receive_acknowledgment.arguments)
    }

    // After a disk error in one report, a repeat goes on with the other. So under such errors, it's
    // each report that's all or nothing.
    var arguments = action.arguments
    if action is :repeat | :repeat_in_edition {
      if each(true, false) {
        check_all_or_nothing(arguments, reads: ["ship status"], except: [:error])
        return
      }

      arguments = arguments.trim_suffix(" 2")
    }

    // A proposal that's saved and never posted is like one that the link lost. See the next test.
    ignored_files: List<Text> = if action == :propose { ["ship/outbox/proposal-2.pkt"] } else { [] }
    check_all_or_nothing(arguments, reads: ["ship status"], ignored_files: ignored_files)
  })
}
