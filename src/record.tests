import codec
import ./controller { change, encode, snapshot, with_checksum }

fn decode_hex(hex: Str) -> Record? {
  decode(codec.from_hex(hex) else panic("a test's hex is valid"))
}

test "the example in FORMAT.md" {
  expect decode_hex("525453060700e8fde80300000900000000000000b9cd132a")
    == Record { ..snapshot(1000, 65_000, 0b1001), block_count: 6, boot: 7 }
  expect decode_hex("525443060700ca02e90300000201000000000000fffaec75")
    == Record { ..change(1001, 714, 2, :occupied), block_count: 6, boot: 7 }
}

test "a record reads back, unless it names a block that the ride doesn't have" (written: Record) {
  fits = match written.event {
    :snapshot(occupancy) => i128(occupancy.bits) < i128(1) << written.block_count
    :change(block, _) => block <= written.block_count
  }

  expect decode(encode(written)) == if fits { written } else { none }
}

test "the last block of the largest ride" {
  written = Record {
    ..each(snapshot(1, 2, u64(1) << 63), change(1, 2, 64, :clear)),
    block_count: 64,
  }

  expect decode(encode(written)) == written
}

test "any flipped bit is damage" {
  var bytes = encode(each(snapshot(1, 2, 0b0101), change(1, 2, 3, :occupied)))
  bytes[each(0..record_size)] ^= u8(1) << each(0..8)
  expect decode(bytes) is none
}

// Changes a byte, and then makes the checksum match.
fn altered(written: Record, offset: Int, byte: u8) -> List<u8> {
  var body = copy encode(written)[..checksum_offset]
  body[offset] = byte
  with_checksum(body)
}

test "an impossible field is damage, even with a right checksum" {
  valid = change(1, 2, 3, :occupied)
  expect decode(altered(valid, 12, 4)) == change(1, 2, 4, :occupied)
  expect decode(altered(valid, each(0, 1, 2), 'X')) is none  // The marker and the kind
  expect decode(altered(valid, 3, each(0, 65))) is none      // The block count
  expect decode(altered(valid, 12, each(0, 5))) is none      // The block
  expect decode(altered(valid, 13, 2)) is none               // Its state
  expect decode(altered(valid, each(14..20), 1)) is none     // The padding
  expect decode(altered(snapshot(1, 2, 0), 12, 0b1_0000)) is none
}
