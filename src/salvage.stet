// Works out what's intact in segments and logs that may be damaged.
import ./backlogs { Segment }
import ./logs { Logs }
import ./manifests { Added, Extent }
import ./readings { Reading }
import ./spans { Span }

// An earlier record with a right checksum reaches past this offset.
spec fn is_inside_a_record<T: Exact>(
  bytes: [u8],
  offset: Int,
  item_at: fn([u8], Int) -> (T, Int)?,
) -> Bool {
  any start in 0..offset { item_at(bytes, start) is some((_, end)) and offset < end }
}

// What a file's records hold. Each break is a position in `items` where bytes were passed over.
data Found<T> { items: List<T>, breaks: List<Size> }

// Finds the records that begin in a file's first `size` bytes, some of which may have been cut off.
// A damaged record's size can't be trusted, so the next record is looked for at every later byte.
fn search<T: Equal + Copy>(
  bytes: [u8],
  size: Size,
  item_at: fn([u8], Int) -> (T, Int)?,
) -> Found<T> {
  claim every offset: Int {
    if 0 <= offset < size and item_at(bytes, offset) is some((item, _)) {
      result.items.has(item) or is_inside_a_record(bytes, offset, item_at)
    }
  }

  var items = List<T>(), breaks = List<Size>(), at = 0
  while at < size {
    // No record has been passed over, except inside one that was found.
    invariant every offset: Int {
      if 0 <= offset < at and item_at(bytes, offset) is some((item, _)) {
        items.has(item) or is_inside_a_record(bytes, offset, item_at)
      }
    }

    if item_at(bytes, at) is some((item, end)) {
      items.push(item)
      at = end
    } else {
      if breaks.last() != items.size { breaks.push(items.size) }
      at += 1
    }
  }

  Found { items, breaks }
}

// The records in a segment whose checksums are right. Those that an unbroken run joins to its start
// or its end are `anchored`. The rest are `stranded`, and could be part of a damaged payload.
pub data Remains {
  extent: Extent,
  anchored: List<Reading>,
  stranded: List<Reading>,
  is_whole: Bool,
}

pub fn scan(extent: Extent, bytes: [u8]) -> Remains {
  claim result.extent == extent

  // Whatever surrounds it, an intact record is found.
  claim every reading: Reading, offset: Int {
    if offset < extent.size and readings.is_intact_at(bytes, reading, offset) {
      (result.anchored + result.stranded).has(reading)
        or is_inside_a_record(bytes, offset, readings.record_at)
    }
  }

  var found = search(bytes, extent.size, readings.record_at)
  (first, last) = (found.breaks.first() else 0, found.breaks.last() else 0)
  stranded = copy found.items[first..last]
  found.items.remove_range(first, last)
  Remains { extent, anchored: take found.items, stranded, is_whole: found.breaks.is_empty() }
}

// The entries in a log whose checksums are right.
pub data LogRemains { entries: List<Span>, is_whole: Bool }

// It doesn't tell stranded entries apart as `scan` does, since they have no payloads to hide in.
pub fn scan_log(extent: Extent, log: [u8]) -> LogRemains {
  // Whatever surrounds it, an intact entry is found.
  claim every entry: Span, offset: Int {
    if offset < extent.size and spans.is_intact_at(log, entry, offset) {
      result.entries.has(entry) or is_inside_a_record(log, offset, spans.entry_at)
    }
  }

  Found { items, breaks } = take search(log, extent.size, spans.entry_at)
  LogRemains { entries: items, is_whole: breaks.is_empty() }
}

// Whether the entries give each id one time, and those rise. Merging them could hide it if not.
pub fn LogRemains.has_rising_times(self) -> Bool {
  var ends = List<(readings.Id, readings.Time)>()
  for entry in @entries {
    ends.extend([(entry.first, entry.first_time), (entry.last, entry.last_time)])
  }

  ends.sort_by_int(((id, _)) => id)
  ends.dedup()
  every i in 1..ends.size { ends[i - 1].0 < ends[i].0 and ends[i - 1].1 < ends[i].1 }
}

fn could_be_among(reading: Reading, added: Added) -> Bool {
  reading.id <= added.last_id
    and added.first_time <= reading.time <= added.last_time
    and (reading.id == 1) == (reading.time == added.first_time)
    and (reading.id == added.last_id) == (reading.time == added.last_time)
}

// Whether the reading's id and time fall in the same gap between the spans, which are in order.
fn fits_between(reading: Reading, known: [Span]) -> Bool {
  at = known.partition_point(span => span.last < reading.id)
  if known.get(at - 1) is some(before) and reading.time <= before.last_time { return false }
  after = known.get(at) else return true
  reading.id < after.first and reading.time < after.first_time
}

fn possible_among(found: [Reading], logs: Logs, known: [Span], added: Added) -> List<Reading> {
  found.filter(
    reading => not logs.have(reading.id)
      and could_be_among(reading, added)
      and fits_between(reading, known)
  )
}

spec fn agree(a: Reading, b: Reading) -> Bool {
  a == b or readings.is_earlier(a, b) or readings.is_earlier(b, a)
}

// Leaves out both of any two readings that differ but share an id, or whose times are out of order.
fn undisputed(take list: List<Reading>) -> List<Reading> {
  spec given = old list
  claim every reading: Reading {
    result.has(reading) == (given.has(reading) and given.all(other => agree(reading, other)))
  }

  // In this order, two readings disagree just if their times don't rise.
  list.sort_by(reading => (reading.id, -reading.time))
  var agreed = List<Reading>(), latest = -1
  for at, next in list {
    invariant readings.is_in_order(agreed)
    invariant list[..at].all(done => done.time <= latest)
    invariant latest == -1 or list[..at].any(done => done.time == latest)
    invariant every reading: Reading {
      agreed.has(reading)
        == (list[..at].has(reading) and list[..at].all(other => agree(reading, other)))
    }

    if next.time > latest {
      agreed.push(next)
      latest = next.time
    } else if agreed.last() != next {
      agreed.truncate(agreed.partition_point(reading => reading.time < next.time))
    }
  }

  agreed
}

// Anchored records overrule stranded ones. A record that's given up still counts against the rest.
fn prevailing(take anchored: List<Reading>, stranded: [Reading]) -> List<Reading> {
  spec given = old anchored
  claim every reading: Reading {
    result.has(reading)
      == ((given + stranded).has(reading) and every other in given + stranded {
        agree(reading, other) or (given.has(reading) and not given.has(other))
      })
  }

  if stranded.is_empty() { return undisputed(anchored) }
  unopposed = undisputed(anchored + stranded)
  undisputed(anchored) + unopposed
}

// A right checksum doesn't show that the spool wrote a record there. So each has to agree with the
// manifest and the logs, and then prevail over the others that do.
fn believed(remains: [Remains], logs: Logs, added: Added?) -> Map<readings.Id, Reading> {
  var by_id = Map<readings.Id, Reading>(), known = logs.acknowledgments.list + logs.losses.list
  all = added else return by_id
  known.sort_by_int(span => span.first)
  anchored = remains.flat_map(segment => possible_among(segment.anchored, logs, known, all))
  stranded = remains.flat_map(segment => possible_among(segment.stranded, logs, known, all))
  for reading in take prevailing(anchored, stranded) { by_id[reading.id] = reading }
  by_id
}

// The segments, with one record for each held reading that's intact.
pub fn sift(remains: [Remains], logs: Logs, added: Added?) -> List<Segment> {
  claim result.map(segment => segment.extent) == remains.map(segment => segment.extent)
  claim every i, segment in result {
    every reading in segment.readings { (remains[i].anchored + remains[i].stranded).has(reading) }
  }

  var unplaced = believed(remains, logs, added), segments = List<Segment>()
  for Remains { extent, anchored, stranded, is_whole } in remains {
    var segment = Segment { extent, readings: [], is_damaged: not is_whole }
    for reading in anchored + stranded {
      if unplaced.get(reading.id) == reading {
        _ = unplaced.swap_remove(reading.id)
      } else if not logs.have(reading.id) {
        segment.is_damaged = true
        continue
      }

      segment.readings.push(reading)
    }

    segments.push(segment)
  }

  segments
}
