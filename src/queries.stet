// A query asks which reports have arrived, and a receipt answers it. Their bytes on the link are:
//
//     query    number  labels, each a serial number, a digest and a CRC
//              varint                varint           4            4
//     receipt  query's number  query's fingerprint  a bit for each label
//              varint          8
import crc
import cursor
import leb128
import sha256
import ./hashes

// Names a report by its number and its text, since a number is used again after a restore.
pub data Label {
  serial: Size,
  digest: u32,  // the start of the text's SHA-256
  crc: u32,     // its CRC-32, which is all that the first version recorded of an arrival
}

pub fn Label.of(serial: Size, text: [u8]) -> Label {
  Label { serial, digest: hashes.short_digest(sha256.sha256(text)), crc: crc.crc32(0, text) }
}

pub data Query { number: Size, labels: List<Label> }

// Tells a query from one that has the same number and other labels, as after a restore.
pub fn Query.fingerprint(self) -> u64 {
  var out = List<u8>()
  put_query(edit out, self)
  hashes.fingerprint(out)
}

// `flags` has a bit for each of the query's labels, lowest first, which is set if it has arrived.
pub data Receipt { number: Size, fingerprint: u64, flags: List<u8> }

pub fn Query.receipt(self, arrived: [Bool]) -> Receipt {
  require arrived.size == @labels.size
  claim result.number == @number and result.fingerprint == @fingerprint()
  claim result.flags.size == arrived.size.ceil_div(8)
  claim every at in 0..arrived.size { result.confirms(at) == arrived[at] }

  var flags = List.filled(arrived.size.ceil_div(8), u8(0))
  for at, has_arrived in arrived {
    if has_arrived { flags[at / 8] |= u8(1) << (at % 8) }
  }

  Receipt { number: @number, fingerprint: @fingerprint(), flags }
}

// Whether the report at this position in the query has arrived.
pub fn Receipt.confirms(self, at: Size) -> Bool {
  @flags.get(at / 8) is some(byte) and ((byte >> (at % 8)) & 1) == 1
}

pub fn Receipt.arrived_count(self) -> Int { @flags.sum(byte => Int(byte.count_ones())) }

// ## A query's bytes

pub spec fn label_bytes(label: Label) -> List<u8> {
  leb128.encoding(label.serial)
    + big_endian_bytes(Int(label.digest), 4)
    + big_endian_bytes(Int(label.crc), 4)
}

pub spec fn query_bytes(query: Query) -> List<u8> {
  leb128.encoding(query.number) + query.labels.flat_map(label_bytes)
}

fn put_label(edit out: List<u8>, label: Label) {
  claim out == old out + label_bytes(label)

  leb128.put(edit out, u64(label.serial))
  out.put_be32(label.digest)
  out.put_be32(label.crc)
}

pub fn put_query(edit out: List<u8>, query: Query) {
  claim out == old out + query_bytes(query)

  leb128.put(edit out, u64(query.number))
  for label in query.labels { put_label(edit out, label) }
}

fn read_label(edit input: cursor.Cursor) -> Label {
  claim every label: Label {
    if (old input.rest).starts_with(label_bytes(label)) {
      succeeds and result == label and old input.rest == label_bytes(label) + input.rest
    }
  }

  serial = input.varint_size()
  digest = input.be32()
  Label { serial, digest, crc: input.be32() }
}

// Reads labels up to the end of `bytes`.
fn read_labels(bytes: [u8]) -> List<Label> {
  claim every labels: List<Label> {
    if bytes == labels.flat_map(label_bytes) { succeeds and result == labels }
  }

  var input = cursor.new(bytes), found = List<Label>()
  while not input.is_at_end() {
    invariant every labels: List<Label> {
      if bytes == labels.flat_map(label_bytes) {
        found.size <= labels.size
          and found == labels[..found.size]
          and input.rest == labels[found.size..].flat_map(label_bytes)
      }
    }

    found.push(read_label(edit input))
  }

  found
}

pub fn read_query(bytes: [u8]) -> Query {
  claim every query: Query {
    if bytes == query_bytes(query) { succeeds and result == query }
  }

  var input = cursor.new(bytes)
  number = input.varint_size()
  Query { number, labels: read_labels(input.rest) }
}

// ## A receipt's bytes

pub spec fn receipt_bytes(receipt: Receipt) -> List<u8> {
  leb128.encoding(receipt.number) + big_endian_bytes(Int(receipt.fingerprint), 8) + receipt.flags
}

pub fn put_receipt(edit out: List<u8>, receipt: Receipt) {
  claim out == old out + receipt_bytes(receipt)

  leb128.put(edit out, u64(receipt.number))
  out.put_be64(receipt.fingerprint)
  out.extend(receipt.flags)
}

pub fn read_receipt(bytes: [u8]) -> Receipt {
  claim every receipt: Receipt {
    if bytes == receipt_bytes(receipt) { succeeds and result == receipt }
  }

  var input = cursor.new(bytes)
  number = input.varint_size()
  fingerprint = input.be64()
  Receipt { number, fingerprint, flags: copy input.rest }
}
