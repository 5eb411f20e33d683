fn taken(id: readings.Id, payload: [u8] = "abc") -> Reading {
  Reading { id, time: id * 10, payload }
}

fn encoded(list: [Reading]) -> List<u8> { list.flat_map(reading => reading.encode()) }

fn extent_of(bytes: [u8]) -> Extent { Extent { kind: :segment, number: 1, size: bytes.size } }

test "however one byte changes, only its own record is gone" {
  written = List.filled_by(4, i => taken(i + 1))
  for at in 0..40 {
    for flipped_bits in 1..=255 {
      var bytes = encoded(written)
      bytes[at] ^= u8(flipped_bits)
      remains = scan(extent_of(bytes), bytes)
      expect remains.anchored == written.filter(reading => reading.id != at / 10 + 1)
      expect remains.stranded.is_empty() and not remains.is_whole
    }
  }
}

test "a segment that's cut short keeps the records before the cut" {
  written = List.filled_by(4, i => taken(i + 1))
  bytes = encoded(written)
  size = each(0..=40)
  remains = scan(extent_of(bytes), bytes[..size])
  expect remains.anchored == written[..size / 10] and remains.is_whole == (size == 40)
}

test "whatever is damaged, exactly the unchanged records are found" (
  samples: List<(List<u8>, (u8, u8)?)>,
) {
  var bytes = List<u8>(), intact = List<Reading>()
  for i, (payload, damage) in samples {
    reading = taken(i + 1, payload.filter(byte => byte != '\n'))
    var record = reading.encode()
    if damage is some((at, byte)) { record[Int(at) % record.size] = byte }
    if record == reading.encode() { intact.push(reading) }
    bytes.extend(record)
  }

  remains = scan(extent_of(bytes), bytes)
  expect (remains.anchored + remains.stranded).sorted_by(reading => reading.id) == intact
  expect remains.is_whole == (intact.size == samples.size)
}

test "a record in a payload is hidden, and stranded once its carrier is damaged" {
  carrier = taken(1, taken(7).encode())
  var bytes = encoded([carrier, taken(2)])
  extent = extent_of(bytes)
  expect scan(extent, bytes)
    == Remains { extent, anchored: [carrier, taken(2)], stranded: [], is_whole: true }
  bytes[each(0, 1, carrier.stored_size() - 1)] ^= 1
  expect scan(extent, bytes)
    == Remains { extent, anchored: [taken(2)], stranded: [taken(7)], is_whole: false }
}
