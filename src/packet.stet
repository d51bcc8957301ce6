// The kinds of packet that cross the link. A proposal, an acknowledgment and a report are:
//
//     kind  edition number  edition CRC  body  checksum
//     1     varint          4            ...   4
//
// A proposal's body is its attempt and then its phrases, each with its size in front. A report's is
// its serial number and then its pieces. An acknowledgment has none.
//
// A query and a receipt name no edition. src/queries has what's between their kind and checksum.
import crc
import cursor
import leb128
import ./pieces { Malformed, Phrase, Piece }
import ./queries { Query, Receipt }

// Names an edition. The CRC-32 of its phrases tells it from one that has the same number and
// others, as after an office has been restored from a backup.
pub data Stamp { number: Size, crc: u32 }

// Counts the times that a proposal has been sent, including this one, so that the other office
// knows the cost of the copies that were lost.
pub type Attempt = u32 where it >= 1

// `phrases` are those that the edition adds.
pub data Proposal { edition: Stamp, attempt: Attempt, phrases: List<Phrase> }

// The serial number tells a packet that arrives twice from two reports that say the same.
pub data Report { edition: Stamp, serial: Size, pieces: List<Piece> }

pub type Packet =
  | proposal(Proposal)
  | acknowledgment(Stamp)
  | report(Report)
  | query(Query)
  | receipt(Receipt)

// The offices' names are never sent, but they seed the checksum. So a packet that's meant for
// another office, or that comes back to its sender, looks damaged.
pub data Route { seed: u32 }

pub fn Route.between(sender: Str, receiver: Str) -> Route {
  Route { seed: crc.crc32(0, "{sender.size}:{sender}{receiver}") }
}

const checksum_size = 4

pub fn encode(packet: Packet, route: Route) -> List<u8> {
  claim is_sealed(result, packet_bytes(packet), route)

  var out = List<u8>()
  put_packet(edit out, packet)
  out.put_be32(crc.crc32(route.seed, out))
  out
}

// Returns none if the bytes are damaged, or weren't sent along this route.
pub fn decode(bytes: [u8], route: Route) -> Packet? {
  claim every packet: Packet {
    if is_sealed(bytes, packet_bytes(packet), route) { result == packet }
  }

  claim if result is not none {
    bytes.size >= checksum_size and is_sealed(bytes, bytes[..bytes.size - checksum_size], route)
  }

  claim if result is some(packet) { (packet is :query(_)) == is_query(bytes) }

  end = bytes.size - checksum_size
  if (try bytes.be32(end)) != crc.crc32(route.seed, bytes[..end]) { return none }
  read_packet(bytes[..end]) catch _ { return none }
}

// Goes by the kind alone, so the packet may still turn out to be damaged.
pub fn is_query(bytes: [u8]) -> Bool { bytes.first() == 'Q' }

pub proof fn reads_back(packet: Packet, route: Route) {
  claim decode(encode(packet, route), route) == packet
}

// A packet's size doesn't depend on its route.
pub fn Packet.size(self) -> Size {
  claim result == sent_size(self)

  encode(self, Route { seed: 0 }).size
}

pub spec fn sent_size(packet: Packet) -> Int { packet_bytes(packet).size + checksum_size }

// The bytes that the first `count` attempts take together. A number takes a byte more for each of
// the limits that it's above.
pub fn Proposal.size_of_attempts(self, count: u32) -> Int {
  first = Packet.proposal(Proposal { ..self, attempt: 1 }).size()
  first * count + [0x7f, 0x3fff, 0x1f_ffff, 0xfff_ffff].sum(limit => max(Int(count) - limit, 0))
}

// The bytes that a phrase adds to a proposal.
pub fn entry_size(phrase: Phrase) -> Int { pieces.varint_size(phrase.size) + phrase.size }

pub spec fn is_sealed(bytes: [u8], contents: [u8], route: Route) -> Bool {
  bytes.size == contents.size + checksum_size
    and bytes[..contents.size] == contents
    and bytes.be32(contents.size) == crc.crc32(route.seed, bytes[..contents.size])
}

// ## A packet's contents

pub spec fn packet_bytes(packet: Packet) -> List<u8> {
  match packet {
    :proposal(proposal) => ['P']
      + stamp_bytes(proposal.edition)
      + leb128.encoding(Int(proposal.attempt))
      + proposal.phrases.flat_map(phrase_bytes)
    :acknowledgment(edition) => ['A'] + stamp_bytes(edition)
    :report(report) => ['R']
      + stamp_bytes(report.edition)
      + leb128.encoding(report.serial)
      + report.pieces.flat_map(pieces.piece_bytes)
    :query(query) => ['Q'] + queries.query_bytes(query)
    :receipt(receipt) => ['C'] + queries.receipt_bytes(receipt)
  }
}

fn put_packet(edit out: List<u8>, packet: Packet) {
  claim out == old out + packet_bytes(packet)

  match packet {
    :proposal(proposal) => {
      out.push('P')
      put_stamp(edit out, proposal.edition)
      leb128.put(edit out, proposal.attempt)
      put_phrases(edit out, proposal.phrases)
    }
    :acknowledgment(edition) => {
      out.push('A')
      put_stamp(edit out, edition)
    }
    :report(report) => {
      out.push('R')
      put_stamp(edit out, report.edition)
      leb128.put(edit out, u64(report.serial))
      pieces.put_all(edit out, report.pieces)
    }
    :query(query) => {
      out.push('Q')
      queries.put_query(edit out, query)
    }
    :receipt(receipt) => {
      out.push('C')
      queries.put_receipt(edit out, receipt)
    }
  }
}

fn read_packet(bytes: [u8]) -> Packet {
  claim every packet: Packet {
    if bytes == packet_bytes(packet) { succeeds and result == packet }
  }

  var input = cursor.new(bytes)
  kind = input.u8()
  if kind == 'Q' { return :query(queries.read_query(input.rest)) }
  if kind == 'C' { return :receipt(queries.read_receipt(input.rest)) }

  edition = read_stamp(edit input)
  match kind {
    'P' => {
      attempt = Attempt.of(input.varint()) else fail Malformed {}
      :proposal(Proposal { edition, attempt, phrases: read_phrases(input.rest) })
    }
    'A' if input.is_at_end() => :acknowledgment(edition)
    'R' => {
      serial = input.varint_size()
      :report(Report { edition, serial, pieces: pieces.read_all(input.rest) })
    }
    else => fail Malformed {}
  }
}

// ## A stamp

pub spec fn stamp_bytes(stamp: Stamp) -> List<u8> {
  leb128.encoding(stamp.number) + big_endian_bytes(Int(stamp.crc), 4)
}

fn put_stamp(edit out: List<u8>, stamp: Stamp) {
  claim out == old out + stamp_bytes(stamp)

  leb128.put(edit out, u64(stamp.number))
  out.put_be32(stamp.crc)
}

fn read_stamp(edit input: cursor.Cursor) -> Stamp {
  claim every stamp: Stamp {
    if (old input.rest).starts_with(stamp_bytes(stamp)) {
      succeeds and result == stamp and old input.rest == stamp_bytes(stamp) + input.rest
    }
  }

  number = input.varint_size()
  Stamp { number, crc: input.be32() }
}

// ## Phrases

pub spec fn phrase_bytes(phrase: Phrase) -> List<u8> { leb128.encoding(phrase.size) + phrase }

fn put_phrases(edit out: List<u8>, phrases: [Phrase]) {
  claim out == old out + phrases.flat_map(phrase_bytes)

  for phrase in phrases { cursor.put_length_prefixed(edit out, phrase) }
}

fn read_phrase(edit input: cursor.Cursor) -> Phrase {
  claim every phrase: Phrase {
    if (old input.rest).starts_with(phrase_bytes(phrase)) {
      succeeds and result == phrase and old input.rest == phrase_bytes(phrase) + input.rest
    }
  }

  Phrase.of(copy input.length_prefixed()) else fail Malformed {}
}

// Reads phrases up to the end of `bytes`.
fn read_phrases(bytes: [u8]) -> List<Phrase> {
  claim every phrases: List<Phrase> {
    if bytes == phrases.flat_map(phrase_bytes) { succeeds and result == phrases }
  }

  var input = cursor.new(bytes), found = List<Phrase>()
  while not input.is_at_end() {
    invariant every phrases: List<Phrase> {
      if bytes == phrases.flat_map(phrase_bytes) {
        found.size <= phrases.size
          and found == phrases[..found.size]
          and input.rest == phrases[found.size..].flat_map(phrase_bytes)
      }
    }

    found.push(read_phrase(edit input))
  }

  found
}
