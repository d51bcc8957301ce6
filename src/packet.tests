import codec
import ./queries { Label }

const route = Route.between("aurora", "bergen")
const stamp = Stamp { number: 2, crc: 0x0a0b0c0d }

fn samples() -> List<Packet> {
  query = Query { number: 3, labels: [Label.of(7, "x")] }
  [
    :proposal(Proposal { edition: stamp, attempt: 1, phrases: ["ab".bytes, "c".bytes] }),
    :acknowledgment(stamp),
    :report(Report { edition: stamp, serial: 7, pieces: [:phrase(1), :literal("x".bytes)] }),
    :query(query),
    :receipt(query.receipt([true])),
  ]
}

fn with_checksum(contents: [u8]) -> List<u8> {
  concat([contents, crc.crc32(route.seed, contents).be_bytes()])
}

// Packets may be in flight while an office upgrades, so these bytes mustn't change.
test "the bytes of each kind of packet" {
  expect samples().map(packet => codec.hex(encode(packet, route))) == [
    "50020a0b0c0d0102616201631dbf6b2b",
    "41020a0b0c0d5476cdba",
    "52020a0b0c0d07020378f8a6439d",
    "5103072d7116428cdc1683941394b2",
    "4303736faba8962059ce015d6c9bab",
  ]
}

test "a packet reads back" (packet: Packet) {
  expect decode(encode(packet, route), route) == packet
}

test "a phrase adds its entry size to a proposal" {
  phrase = Phrase(List.filled(each(1, 127, 128, 255), u8('x')))
  empty = Proposal { edition: stamp, attempt: 1, phrases: [] }
  expect Packet.proposal(Proposal { ..empty, phrases: [phrase] }).size()
    == Packet.proposal(empty).size() + entry_size(phrase)
}

test "each attempt adds its own packet's size to those before it" {
  attempt = Attempt(each(0, 0x7f, 0x3fff, 0x1f_ffff, 0xfff_ffff, 0xffff_fffd) + each(1, 2))
  proposal = Proposal { edition: stamp, attempt, phrases: ["ab".bytes] }
  expect proposal.size_of_attempts(0) == 0
  expect proposal.size_of_attempts(attempt) - proposal.size_of_attempts(attempt - 1)
    == encode(:proposal(proposal), route).size
}

test "a packet with any bit flipped, or cut short anywhere, is refused" {
  for packet in samples() {
    sent = encode(packet, route)
    for at in 0..sent.size {
      expect decode(sent[..at], route) is none
      for bit in 0..8 {
        var damaged = copy sent
        damaged[at] ^= u8(1) << bit
        expect decode(damaged, route) is none
      }
    }
  }
}

test "a packet is refused on any other route" {
  (sender, receiver) = each(("bergen", "aurora"), ("borealis", "bergen"), ("auror", "abergen"))
  for packet in samples() {
    expect decode(encode(packet, route), Route.between(sender, receiver)) is none
  }
}

test "a right checksum doesn't excuse malformed contents" {
  digits = each(
    "",                            // nothing
    "58020a0b0c0d",                // an unknown kind
    "41020a0b0c0d00",              // an acknowledgment with a body
    "50020a0b0c0d0100",            // an empty phrase
    "50020a0b0c0d000161",          // attempt 0
    "50020a0b0c0d80808080100161",  // attempt 2^32, which would wrap to 0
    "52020a0b0c0d070578",          // a literal that's cut short
    "5103070a0b0c0d0a0b0c",        // a label that's cut short
    "43030a0b0c0d",                // a receipt's fingerprint that's cut short
  )
  contents = codec.from_hex(digits) else panic("the sample is hex")
  expect decode(with_checksum(contents), route) is none
}

test "any contents with a right checksum are read or refused" (kind: Kind, rest: List<u8>) {
  if decode(with_checksum(concat([kind.letter, rest])), route) is some(packet) {
    expect decode(encode(packet, route), route) == packet
  }
}

table Kind       | letter: Str {
  proposal       | "P"
  acknowledgment | "A"
  report         | "R"
  query          | "Q"
  receipt        | "C"
}
