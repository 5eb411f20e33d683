import codec
import system { FakeDisk }
import ./fixtures { Harm, inflict, numbered_lines }
import ./model { Entry }

with Fs, Disk, FileInfo, FileControl = FakeDisk.new()

type Few = Int where 1 <= it <= 9
type Capacity = Int where 20 <= it <= 400
type SegmentSize = Int where 1 <= it <= 80

data Settings { capacity: Capacity, when_full: manifests.WhenFull }

type Step =
  | add(count: Few, pause: Few, payload_size: Few, extremes: u8)
  // The bits say which of the batch's readings reach the shore.
  | contact(allowance: u8, arrivals: u16)
  // A range that may be repeated, or name readings that have been lost.
  | late_receipt(from_end: Few, length: Few)
  // Each of these harms a segment or a log, and then the spool is repaired.
  | repair(to_segments: List<(Few, Harm)>, to_logs: List<(Few, Harm)>)
  | set(manifests.WhenFull)

fn spool() -> UnlockedStore { stores.open_unlocked("s") }

fn add_to_both(edit history: List<Entry>, incoming: [Reading], chosen: Settings) {
  lost_before = model.with_fate(history, :lost).size
  addition = add(spool(), incoming.flat_map(reading => copy (reading.line().cut(' ').1 else [])))
  model.add(edit history, incoming, chosen.capacity, thins: chosen.when_full is :thin)
  expect addition.added.count() == incoming.size
  expect addition.lost.count() == model.with_fate(history, :lost).size - lost_before
}

fn acknowledge_in_both(edit history: List<Entry>, ids: [Int]) {
  _ = acknowledge(spool(), ids.map(id => receipts.line("{id}")).join(""))
  model.acknowledge(edit history, ids)
}

fn inflict_among(paths: [Text], harms: [(Few, Harm)]) {
  if paths.is_empty() { return }
  for (choice, harm) in harms { inflict(harm, edit Fs.files, paths[choice % paths.size]) }
}

// The records that the file had when it was sound, and whether each is still there.
fn records_of(path: Str, sound: [u8]) -> List<(List<u8>, Bool)> {
  var found = List<(List<u8>, Bool)>(), at = 0
  while at < sound.size {
    start = at
    _ = records.read_body(sound, edit at) else panic("it was sound")
    record = copy sound[start..at]
    found.push((record, Fs.files.get(path)?.slice(start, at) == record))
  }

  found
}

fn repair_both(edit history: List<Entry>, to_segments: [(Few, Harm)], to_logs: [(Few, Harm)]) {
  sound = copy Fs.files
  paths = sound.keys().filter(path => path != "s/manifest")
  inflict_among(paths.filter(path => path.ends_with(".seg")), to_segments)
  inflict_among(paths.filter(path => not path.ends_with(".seg")), to_logs)

  var intact = List<Reading>(), forgotten = List<Int>()
  for path in paths {
    for (record, is_intact) in records_of(path, sound[path]) {
      if path.ends_with(".seg") {
        if is_intact { readings.decode_into(record, edit intact) }
      } else if not is_intact {
        entry = spans.decode(record).list[0]
        for id in entry.first..=entry.last { forgotten.push(id) }
      }
    }
  }

  given_up = model.repair(edit history, forgotten, intact.map(reading => Int(reading.id)))
  expect repair(spool()).ranges_text() == Spans.of_readings(given_up).ranges_text()
}

fn take_step(edit history: List<Entry>, step: Step, edit chosen: Settings) {
  match step {
    :add(count, pause, payload_size, extremes) => {
      last_time = history.last()?.reading.time else 0
      incoming = List.filled_by(count, i => Reading {
        id: history.size + i + 1,
        time: last_time + (i + 1) * pause,
        is_extreme: extremes % 16 == i,
        payload: List.filled((payload_size + i) % 10, u8('a' + i)),
      })

      add_to_both(edit history, incoming, chosen)
    }
    :contact(allowance, arrivals) => {
      sent = model.batch(history, allowance)
      expect batch(spool(), allowance).bytes == sent.flat_map(reading => reading.encode())
      var arrived = List<Int>()
      for at, reading in sent {
        if (arrivals >> (at % 16)) % 2 == 0 { arrived.push(reading.id) }
      }

      acknowledge_in_both(edit history, arrived)
    }
    :late_receipt(from_end, length) => {
      ids = List.filled_by(length, i => history.size + 1 - from_end - i)
      acknowledge_in_both(edit history, ids.filter(id => id >= 1))
    }
    :repair(to_segments, to_logs) => repair_both(edit history, to_segments, to_logs)
    :set(when_full) => {
      set_when_full(spool(), when_full)
      chosen.when_full = when_full
    }
  }
}

fn expect_files_to_match(history: [Entry], capacity: Int) {
  store = spool().lock(:to_read)
  backlog = load(store)
  expect backlog.held() == model.with_fate(history, :held)
  expect backlog.logs.acknowledgments == Spans.of_readings(model.with_fate(history, :acknowledged))
  expect backlog.logs.losses == Spans.of_readings(model.with_fate(history, :lost))
  expect backlog.logs.damage.ranges_text()
    == Spans.of_readings(model.with_fate(history, :damaged)).ranges_text()

  hole = backlog.widest_hole(store.manifest.added)
  expect hole.map(found => (Int(found.from), Int(found.to))) == model.widest_hole(history)

  segment_files = io.list("s").filter(entry => entry.name.ends_with(".seg"))
  expect segment_files.sum(entry => Int(entry.stat.size)) <= capacity
  for segment in backlog.segments {
    expect backlog.usage(segment).held_size * 2 >= segment.extent.size
  }
}

test "a spool matches the model" (
  capacity: Capacity,
  segment_size: SegmentSize,
  steps: List<Step>,
) {
  set_time_limit(120s)
  when_full = each(manifests.WhenFull.all)
  stores.create("s", Manifest { capacity, segment_size, when_full })
  var history = List<Entry>(), chosen = Settings { capacity, when_full }
  for step in steps {
    take_step(edit history, step, edit chosen)
    expect_files_to_match(history, capacity)
  }
}

// The most readings that a spool has had of each fate.
data Peaks { held: Int = 0, acknowledged: Int = 0, lost: Int = 0, damaged: Int = 0 }

fn Peaks.note(edit self, history: [Entry]) {
  @held = max(@held, model.with_fate(history, :held).size)
  @acknowledged = max(@acknowledged, model.with_fate(history, :acknowledged).size)
  @lost = max(@lost, model.with_fate(history, :lost).size)
  @damaged = max(@damaged, model.with_fate(history, :damaged).size)
}

// The smaller of README.md's two figures.
fn room_for_logs(last: Reading, segment_size: Int, peaks: Peaks) -> Int {
  entry_size = 5 + 2 * records.varint_size(u64(last.id)) + 2 * records.varint_size(u64(last.time))
  ranges = peaks.held + peaks.damaged + min(peaks.acknowledged, peaks.lost) + 1
  min(2 * entry_size * last.id, segment_size + 5 * entry_size * ranges)
}

type TimeBits = Int where 0 <= it <= 62

test "the logs stay in the room that README.md says to allow" (
  capacity: Capacity,
  segment_size: SegmentSize?,
  time_bits: TimeBits,
  steps: List<Step>,
) {
  set_time_limit(120s)
  var chosen = Settings { capacity: max(capacity, 30), when_full: each(manifests.WhenFull.all) }
  settings = Manifest {
    capacity: chosen.capacity,  // It has room for a reading with the largest time.
    segment_size: segment_size else 65_536,
    when_full: chosen.when_full,
  }

  stores.create("s", settings)
  var history = List<Entry>(), peaks = Peaks {}
  add_to_both(edit history, [Reading { id: 1, time: 1 << time_bits }], chosen)
  peaks.note(history)

  // The steps repeat, as they do in long service.
  if steps.is_empty() { return }
  for turn in 0..40 {
    // A log that the step rewrites is on the disk twice.
    var logs = spool().lock(:to_read).manifest.logs()
    take_step(edit history, steps[turn % steps.size], edit chosen)
    for log in spool().lock(:to_read).manifest.logs() {
      logs.retain(earlier => earlier.file_name() != log.file_name())
      logs.push(log)
    }

    peaks.note(history)
    expect logs.sum(log => Int(log.size))
      <= room_for_logs(history[history.size - 1].reading, settings.segment_size, peaks)
  }
}

test "an add that fills the disk and fails doesn't stop an ack from freeing it" {
  stores.create("s", Manifest { capacity: 1000, segment_size: 1000 })
  _ = add(spool(), "1 abc\n2 abc\n")
  Fs.free_bytes = 200
  expect add(spool(), "3 {"x".repeat(180)}\n") fails io.Error { reason: :full, .. }
  expect acknowledge(spool(), receipts.line("1-2")).ranges_text() == "1-2"
}

test "compaction needs room on the disk for just one more segment" {
  stores.create("s", Manifest { capacity: 200_000, segment_size: 10_000 })
  _ = add(spool(), numbered_lines(60, "x".repeat(3000), first: 0, step: 1))
  Fs.free_bytes = 10_500  // The odd 500 are for the log and the manifest.
  _ = acknowledge(
    spool(),
    List.filled_by(20, i => receipts.line("{3 * i + 1}-{3 * i + 2}")).join(""),
  )
  expect read_status(spool())
    .ends_with("used 60160 of 200000 bytes in 7 segments\nwhen full oldest\n")
}

test "a repair of every segment needs room on the disk for just one more" {
  stores.create("s", Manifest { capacity: 200_000, segment_size: 10_000 })
  _ = add(spool(), numbered_lines(60, "x".repeat(3000), first: 0, step: 1))
  for number in 1..=20 { Fs.files["s/{number.zero_pad(8)}.seg"][0] ^= 1 }
  Fs.free_bytes = 10_500
  expect repair(spool()).count() == 20 and read_held(spool()).size == 40
}

test "a repair doesn't take a record that was never committed" {
  stores.create("s", Manifest { capacity: 1000, segment_size: 1000 })
  _ = add(spool(), "1 abc\n2 abc\n")
  Fs.files["s/00000001.seg"][15] ^= 1
  Fs.files["s/00000001.seg"].extend(Reading { id: 2, time: 2, payload: "abandoned".bytes }.encode())
  expect repair(spool()).ranges_text() == "2"
}

// Makes a spool to which readings were added at the times 10, 20 and 30, and gives it these files.
// Every record is intact, as it would be after a bug in a writer.
fn forge(
  stored: [(readings.Id, readings.Time)],
  acknowledged: [spans.Span] = [],
  lost: [spans.Span] = [],
  damaged: [readings.Id] = [],
) {
  stores.create("s", Manifest { capacity: 1000, segment_size: 1000 })
  var store = spool().lock(:to_write), next = copy store.manifest
  next.added = manifests.Added { first_time: 10, last_time: 30, last_id: 3 }
  segment = next.new_file(:segment)
  next.segments.push(
    store.append(segment, stored.flat_map(((id, time)) => Reading { id, time }.encode()))
  )
  next.acknowledgments = store.append(next.acknowledgments, Spans.of(acknowledged).encode())
  next.losses = store.append(next.losses, Spans.of(lost).encode())
  destroyed = Spans.of(damaged.map(id => spans.Span.untimed(id, id)))
  next.damage = store.append(next.damage, destroyed.encode())
  store.commit(next)
}

test "files that account for every reading are accepted, in any order" {
  forge([(3, 30), (1, 10)], [spans.Span { first: 2, last: 2, first_time: 20, last_time: 20 }])
  expect read_held(spool()).map(reading => Int(reading.id)) == [1, 3]
}

test "a reading that's twice in one segment is noticed" {
  forge([(1, 10), (2, 20), (3, 30), (2, 20)])
  expect batch(spool(), 1000) fails Inconsistent {}
}

test "a missing reading is noticed" {
  forge(each([(2, 20), (3, 30)], [(1, 10), (3, 30)], [(1, 10), (2, 20)]))
  expect batch(spool(), 1000) fails Inconsistent {}
}

test "a stored time that's out of order is noticed" {
  forge(each([(1, 10), (2, 10), (3, 30)], [(1, 9), (2, 20), (3, 30)], [(1, 10), (2, 20), (3, 31)]))
  expect batch(spool(), 1000) fails Inconsistent {}
}

test "a logged time that's out of order is noticed" {
  (first_time, last_time) = each((0, 0), (20, 30), (21, 19))
  forge([(1, 10), (3, 30)], [spans.Span { first: 2, last: 2, first_time, last_time }])
  expect batch(spool(), 1000) fails Inconsistent {}
}

const second_reading = spans.Span { first: 2, last: 2, first_time: 20, last_time: 20 }

test "damaged readings count as lost, but are listed apart and without times" {
  forge([], lost: [second_reading], damaged: [1, 3])
  expect acknowledge(spool(), receipts.line("1-3")).count() == 0
  expect read_losses(spool()) == "1 damaged\n2 from 20 to 20\n3 damaged\n"
  expect read_status(spool()).starts_with("added 3\nacknowledged 0\nlost 3\nheld 0 ")
}

test "a damaged reading that's also acknowledged, or was never added, is noticed" {
  forge([(1, 10), (3, 30)], [second_reading], damaged: [each(2, 4)])
  expect batch(spool(), 1000) fails Inconsistent {}
}

test "intact entries that contradict each other stop a repair, which changes nothing" {
  forge([(1, 10), (3, 30)], [second_reading])
  var store = spool().lock(:to_write), next = copy store.manifest
  noise = each("", "noise")
  again = concat([noise, Spans.of([second_reading]).encode()])
  later = concat([noise, Spans.of_readings([Reading { id: 2, time: 21 }]).encode()])
  match each(0..3) {
    0 => next.acknowledgments = store.append(next.acknowledgments, later)
    1 => next.losses = store.append(next.losses, again)
    else => next.damage = store.append(next.damage, again)
  }

  store.commit(next)
  _ = take store
  before = copy Fs.files
  expect repair(spool()) fails Inconsistent {}
  expect Fs.files == before
}

test "a repair keeps every intact reading, even if they no longer fit" {
  stores.create("s", Manifest { capacity: 20, segment_size: 10 })
  _ = add(spool(), "1 abc\n2 abc\n")

  // An add commits its loss, and is killed before it compacts.
  var store = spool().lock(:to_write), next = copy store.manifest
  third = Reading { id: 3, time: 3, payload: "abc".bytes }
  next.note_added(third)
  next.losses = store.append(next.losses, Spans.of_readings([Reading { id: 1, time: 1 }]).encode())
  packing.append_readings(store, edit next, [third])
  store.commit(next)
  _ = take store

  Fs.files["s/00000000.loss"] = []
  expect repair(spool()).count() == 0 and read_held(spool()).size == 3
  expect add(spool(), each("", "4\n")).lost.has(1) and read_held(spool()).size == 2
}

test "a repair is quick even if a destroyed entry stood for years of readings" {
  last = 1_000_000_000
  added = manifests.Added { first_time: 1, last_time: last, last_id: last }
  acknowledgments = Extent { kind: :acknowledgments, number: 0, size: 17 }
  stores.create("s", Manifest { capacity: 1000, segment_size: 1000, added, acknowledgments })
  expect repair(spool()).ranges_text() == "1-{last}" and repair(spool()).count() == 0
}

// These files were written before there was a log of damage.
const first_format: List<(Text, Text)> = [
  ("00000000.ack", "0403031e1e8c9a035a"),
  ("00000000.loss", "0401010a0a2d2b800c"),
  (
    "00000001.seg",
    "0504146162635782c32e05061e616263681dc217050828616263d5c0c6b8050a32616263d7eea368",
  ),
  (
    "manifest",
    "4787b95ac35dee81579591a5d6a5e4e983503b766bfcfac0b95a000983e058138f93d70a183205a103503b766bfcfac025b10118280218281a00000183503b766bfcfac0e4e90009007bda3f",
  ),
]

fn write_first_format() {
  for (name, hex) in first_format {
    Fs.files["s/{name}"] = codec.from_hex(hex) else panic("it's hex")
  }
}

test "a spool in the first format still opens" {
  write_first_format()
  expect read_held(spool()).map(reading => Int(reading.id)) == [2, 4, 5]
  expect read_losses(spool()) == "1 from 10 to 10\n"
}

test "a spool from before --when-full loses its oldest readings" {
  write_first_format()
  expect read_status(spool()).ends_with("when full oldest\nwidest hole from 10 to 20\n")
  expect add(spool(), "51 abc\n52 abc\n").lost.ranges_text() == "2"
}

test "a spool from before --when-full can be set to thin" {
  write_first_format()
  set_when_full(spool(), :thin)
  expect add(spool(), "51 abc\n52 abc\n").lost.ranges_text() == "6"
}

test "a spool in the first format can be repaired" {
  write_first_format()
  Fs.files["s/00000001.seg"][0] ^= 1
  expect repair(spool()).ranges_text() == "2"
  expect read_held(spool()).map(reading => Int(reading.id)) == [4, 5]
  expect read_losses(spool()) == "1 from 10 to 10\n2 damaged\n"
}
