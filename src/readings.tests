expect parse("60 wave 3.5", 1) == Reading { id: 1, time: 60, payload: "wave 3.5".bytes }
expect parse("60! x", 2) == Reading { id: 2, time: 60, is_extreme: true, payload: "x".bytes }
expect parse("0", 1) == Reading { id: 1, time: 0 }
expect parse(each("", "!", " 1", "-1 x", "+1 x", "1!! x", "1x", "9223372036854775808"), 1) is none
expect parse("60!  two spaces ", 7)?.line() == "7 60!  two spaces \n".bytes

test "the layout of a record doesn't change" {
  record = Reading { id: 3, time: 300, is_extreme: true, payload: "hi".bytes }.encode()
  expect record == [5, 7, 0xac, 0x02, 'h', 'i', 0x1c, 0x5d, 0xe9, 0xe1]
}

test "readings come back as they were written" (written: List<Reading>) {
  var found = List<Reading>()
  decode_into(written.flat_map(reading => reading.encode()), edit found)
  expect found == written
}

test "the stored size is the size of the record" (reading: Reading, padding: u16) {
  padded = Reading { ..reading, payload: reading.payload + List.filled(padding, u8(0)) }
  expect padded.stored_size() == padded.encode().size
}

test "damage keeps the readings before it, and passes on no other" (
  first: Reading,
  second: Reading,
  position: u16,
  flipped_bits: u8,
) {
  var tail = second.encode()
  at = Int(position) % tail.size
  if flipped_bits == 0 { tail.truncate(max(at, 1)) } else { tail[at] ^= flipped_bits }

  var found = List<Reading>()
  expect decode_into(first.encode() + tail, edit found) fails records.BadRecord {
    offset: first.stored_size(),
  }

  expect found == [first]
}

test "zeros aren't a record" {
  var found = List<Reading>()
  expect decode_into([0; 16], edit found) fails records.BadRecord { offset: 0 }
}
