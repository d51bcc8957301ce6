import ./packet { Packet }

fn query_about(count: Size, number: Size, highest: Size) -> Query {
  Query { number, labels: List.filled_by(count, at => Label.of(highest - at, "{at}")) }
}

test "a receipt confirms just the reports that arrived" (arrived: List<Bool>) {
  receipt = query_about(arrived.size, 1, arrived.size).receipt(arrived)
  expect List.filled_by(arrived.size + 9, at => receipt.confirms(at))
    == arrived + List.filled(9, false)
  expect receipt.arrived_count() == arrived.count(has_arrived => has_arrived)
}

test "a query and its receipt take at most 40 bytes, plus 14 for each report" {
  count = each(1, 2, 8, 9, 1000)
  query = query_about(count, each(1, 1 << 56), each(1000, 30_000_000_000))
  receipt = query.receipt(List.filled(count, each(true, false)))
  expect Packet.query(query).size() + Packet.receipt(receipt).size() <= 40 + 14 * count
}
