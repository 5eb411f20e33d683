import ./spans { Spans }

fn taken(id: readings.Id, payload: [u8] = "abc") -> Reading {
  Reading { id, time: id * 10, payload }
}

fn encoded(list: [Reading]) -> List<u8> { list.flat_map(reading => reading.encode()) }

fn extent_of(bytes: [u8]) -> Extent { Extent { kind: :segment, number: 1, size: bytes.size } }

test "however one byte changes, only its own record is gone" {
  written = List.filled_by(4, i => taken(i + 1))
  for at in 0..40 {
    for flipped_bits in 1..=255 {
      var bytes = encoded(written)
      bytes[at] ^= u8(flipped_bits)
      remains = scan(extent_of(bytes), bytes)
      expect remains.anchored == written.filter(reading => reading.id != at / 10 + 1)
      expect remains.stranded.is_empty() and not remains.is_whole
    }
  }
}

test "a segment that's cut short keeps the records before the cut" {
  written = List.filled_by(4, i => taken(i + 1))
  bytes = encoded(written)
  size = each(0..=40)
  remains = scan(extent_of(bytes), bytes[..size])
  expect remains.anchored == written[..size / 10] and remains.is_whole == (size == 40)
}

test "whatever is damaged, exactly the unchanged records are found" (
  samples: List<(List<u8>, (u8, u8)?)>,
) {
  var bytes = List<u8>(), intact = List<Reading>()
  for i, (payload, damage) in samples {
    reading = taken(i + 1, payload.filter(byte => byte != '\n'))
    var record = reading.encode()
    if damage is some((at, byte)) { record[Int(at) % record.size] = byte }
    if record == reading.encode() { intact.push(reading) }
    bytes.extend(record)
  }

  remains = scan(extent_of(bytes), bytes)
  expect (remains.anchored + remains.stranded).sorted_by(reading => reading.id) == intact
  expect remains.is_whole == (intact.size == samples.size)
}

test "a record in a payload is hidden, and stranded once its carrier is damaged" {
  carrier = taken(1, taken(7).encode())
  var bytes = encoded([carrier, taken(2)])
  extent = extent_of(bytes)
  expect scan(extent, bytes)
    == Remains { extent, anchored: [carrier, taken(2)], stranded: [], is_whole: true }
  bytes[each(0, 1, carrier.stored_size() - 1)] ^= 1
  expect scan(extent, bytes)
    == Remains { extent, anchored: [taken(2)], stranded: [taken(7)], is_whole: false }
}

test "however one byte of a log changes, only its own entry is gone" {
  logged = Spans.of_readings([taken(1), taken(3), taken(4), taken(6), taken(9)])
  for at in 0..36 {
    for flipped_bits in 1..=255 {
      var log = logged.encode()
      log[at] ^= u8(flipped_bits)
      entries = logged.list[..at / 9] + logged.list[at / 9 + 1..]
      expect scan_log(extent_of(log), log) == LogRemains { entries, is_whole: false }
    }
  }
}

type Few = Int where 1 <= it <= 9

test "a reading is undisputed just if it agrees with every other" (
  samples: List<(Few, Few?, Bool)>,
) {
  list = samples.map(((id, time, is_extreme)) => Reading { id, time: time else id, is_extreme })
  var agreed = list.filter(a => list.all(b => a == b or (a.id - b.id) * (a.time - b.time) > 0))
  agreed.sort_by(reading => reading.id)
  agreed.dedup()
  expect undisputed(list) == agreed
}

// Sifts a segment of a spool to which readings 1 to 9 were added. 4 is acknowledged, and 8 is lost.
fn sifted(anchored: [Reading], stranded: [Reading] = []) -> Segment {
  logs = Logs {
    acknowledgments: Spans.of_readings([taken(4)]),
    losses: Spans.of_readings([taken(8)]),
  }

  remains = Remains { extent: extent_of([]), anchored, stranded, is_whole: stranded.is_empty() }
  sift([remains], logs, Added { first_time: 10, last_time: 90, last_id: 9 })[0]
}

test "a sound segment keeps its readings, in any order" {
  stored = [taken(9), taken(4), taken(1), taken(5)]
  expect sifted(stored).readings == stored and not sifted(stored).is_damaged
}

test "a record that's there twice is kept once" {
  segment = sifted([taken(2), taken(3), taken(2)])
  expect segment.readings == [taken(2), taken(3)] and segment.is_damaged
}

test "a record that contradicts the manifest or a log is dropped" {
  (id, time) =
    each((10, 85), (1, 11), (2, 10), (9, 89), (9, 91), (3, 40), (5, 40), (7, 80), (5, 99))
  segment = sifted([Reading { id, time }, taken(6)])
  expect segment.readings == [taken(6)] and segment.is_damaged
}

test "a stranded record is kept, unless it contradicts an anchored one" {
  impostor = each(taken(6, "other"), Reading { id: 5, time: 60 }, Reading { id: 7, time: 55 })
  expect sifted([taken(6)], stranded: [impostor, taken(2)]).readings == [taken(6), taken(2)]
}

test "of two stranded records that contradict each other, neither is kept" {
  expect sifted([], stranded: [taken(6, "other"), taken(6), taken(7)]).readings == [taken(7)]
}

// A record in the spool that `sifted` has. Its time is right unless it has another reading's.
data Sample { id: Few, time_of: Few?, is_extreme: Bool, is_anchored: Bool }

fn Sample.reading(self) -> Reading {
  Reading { id: @id, time: 10 * (@time_of else @id), is_extreme: @is_extreme }
}

test "just the records that README.md's rule keeps are kept, however many disagree" (
  samples: List<Sample>,
) {
  known_ids: List<Int> = [1, 4, 8, 9]
  possible = samples.filter(
    sample => sample.id != 4
      and sample.id != 8
      and known_ids.all(id => (sample.id - id).sign() == (sample.reading().time - 10 * id).sign())
  )

  var expected = possible
    .filter(sample => possible.all(other => {
      (a, b) = (sample.reading(), other.reading())
      a == b
        or (a.id - b.id) * (a.time - b.time) > 0
        or (sample.is_anchored and not other.is_anchored)
    }))
    .map(sample => sample.reading())

  expected.sort_by(reading => reading.id)
  expected.dedup()

  anchored = samples.filter(sample => sample.is_anchored).map(sample => sample.reading())
  stranded = samples.filter(sample => not sample.is_anchored).map(sample => sample.reading())
  held = sifted(anchored, stranded).readings.filter(reading => reading.id != 4 and reading.id != 8)
  expect held.sorted_by(reading => reading.id) == expected
}
