// Offices that an earlier version made.
import codec
import server/scenarios { write_file }
import ./offices { backlog_of, contents, gaps_of, output_of, with_offices }

// The shore's state after the note has arrived, from the version that recorded it by its CRC.
const earlier_state = "84dc0cdf303a745cb783ac4bf0f220fd8190dc60861d18731bc31d997d2abb40c50d"
  + "6000816bb9601819016162011b93ef1cd64662657267656e83ac4beed4f0f28190dc6000"
  + "861d18731bc31d997d2abb40c5006000816bb9600000466175726f72611ff4fc98"

// The ship's state after it has encoded the note, from the last version that didn't keep reports.
const state_before_keeping = "84dc0cdf303a745cb784d802ac4bf0f220fd608190dc60861d18731bc31d997d"
  + "2abb40c5006000816bb960000060466175726f726183ac4beed4f0f28190dc6000861d18731bc31d997d2abb40c5"
  + "0d6000816bb9601819014662657267656e426f1d93"

// The shore's state as it's saved today, with an arrival of each kind, a kept report and a query.
const current_state = "85dc0cdf303a745cb7a9c885d802ac4b63e7f0f220fd6162025820fc80289eb34ab098f0"
  + "c1f85504d2a028dc9365f8544d61bc6f8d2e6b43a187ec8190dc6002861d18731bc31d997d2abb40c5181a600081"
  + "6bb9601832026162011b93ef1cd64662657267656e83ac4beed4f0f28190dc6000861d18731bc31d997d2abb40c5"
  + "0d6000816bb960181901466175726f7261835c20cfaa38afa10247c8f7fea102c090f8bb01011f1684c44e3495ff"
  + "1c0fa104923792676ae1f7fe000083b416fd25f9ac011b93ef1cd61b9e2880fc1f529b4fc718b1c0559f5045f6"

test "the state's bytes don't change, whatever its fields are called" with scenarios {
  with_offices(() => {
    write_file("shore/state", codec.from_hex(earlier_state) else panic("the sample is hex"))
    for _ in 1..=2 { _ = output_of("ship encode note") }
    _ = output_of("ship query")
    _ = output_of("shore receive ship/outbox/report-2.pkt ship/outbox/query-1.pkt")
    _ = output_of("shore encode note")
    _ = output_of("shore query")
    expect codec.hex(contents("shore/state")) == current_state
  })
}

test "a report that an earlier version recorded isn't delivered again" with scenarios {
  with_offices(() => {
    write_file("shore/state", codec.from_hex(earlier_state) else panic("the sample is hex"))
    for _ in 1..=2 { _ = output_of("ship encode note") }
    expect output_of("shore receive ship/outbox/report-2.pkt ship/outbox/report-1.pkt") == """
      report 2 in edition 0, 13 bytes: read inbox/report-2.txt
      report 1 has arrived before

      """
    expect gaps_of("shore") == []
  })
}

test "a report that an earlier version recorded has arrived, and no other with its number"
    with scenarios {
  (file, count) = each(("note", 1), ("water1", 0))
  with_offices(() => {
    write_file("shore/state", codec.from_hex(earlier_state) else panic("the sample is hex"))
    _ = output_of("ship encode {file}")
    _ = output_of("ship query")
    expect output_of("shore receive ship/outbox/query-1.pkt").starts_with("query 1, {count} of 1 ")
  })
}

test "a report that an earlier version encoded is never unconfirmed" with scenarios {
  with_offices(() => {
    write_file("ship/state", codec.from_hex(state_before_keeping) else panic("the sample is hex"))
    expect backlog_of("ship") == []
    _ = output_of("ship encode note")
    expect backlog_of("ship") == ["Unconfirmed: 2"]
  })
}
