// Decides what to send in one contact.
import ./gaps { Point, Timeline }
import ./readings { Reading, Time }
import ./spans { Spans }

// The records of the chosen readings, in the order in which they were chosen.
pub type Batch {
  pub readonly allowance: Size,
  pub readonly bytes: List<u8> = [],

  // How many held readings are each larger than the whole allowance, and so weren't considered.
  pub readonly oversized_count: Size,
}
  claim @bytes.size <= @allowance

pub fn Batch.empty(allowance: Size) -> Batch { Batch { allowance, oversized_count: 0 } }

// Returns false if there's no room for the reading.
fn Batch.add(edit self, reading: Reading) -> Bool {
  record = reading.encode()
  if record.size > @allowance - @bytes.size { return false }
  @bytes.extend(record)
  true
}

// The readings that go ahead of the ordinary ones. `sendable` is in order of time.
fn urgent_readings(sendable: [Reading], acknowledged: Spans) -> List<Reading> {
  newest = sendable.last() else return []
  is_news = acknowledged.list.all(span => span.last < newest.id)
  if not is_news { return sendable.filter(reading => reading.is_extreme) }
  [newest] + sendable[..sendable.size - 1].filter(reading => reading.is_extreme)
}

// What the shore will have seen once the urgent readings arrive, and what is still waiting.
fn timeline_after(
  urgent: [Reading],
  sendable: [Reading],
  acknowledged: Spans,
  start: Time,
) -> Timeline {
  // The sort is stable, so `start` stays ahead of the first reading, which has the same time.
  var points: List<Point> = [Point { time: start, is_seen: true }]
  for span in acknowledged.list {
    points.push(Point { time: span.first_time, is_seen: true })
    points.push(Point { time: span.last_time, is_seen: true })
  }

  urgent_ids = Spans.of_readings(urgent)
  for reading in sendable {
    points.push(Point { time: reading.time, is_seen: urgent_ids.has(reading.id) })
  }

  points.sort_by(point => point.time)
  Timeline.new(points)
}

// `held` is in order of time. `start` is the time of the spool's first reading ever, which is where
// the first gap begins.
//
// The batch ends at the first reading that doesn't fit. Filling the last bytes with a smaller one
// would take it from a gap that isn't the widest.
pub fn compose(held: [Reading], acknowledged: Spans, start: Time, allowance: Size) -> Batch {
  claim result.bytes.size <= allowance

  sendable = held.filter(reading => reading.stored_size() <= allowance)
  var batch = Batch { allowance, oversized_count: held.size - sendable.size }

  urgent = urgent_readings(sendable, acknowledged)
  for reading in urgent {
    if not batch.add(reading) { return batch }
  }

  var timeline = timeline_after(urgent, sendable, acknowledged, start)
  while timeline.halve_widest_gap() is some(choice) {
    time = timeline.points[choice.at].time
    if not batch.add(sendable[sendable.partition_point(reading => reading.time < time)]) { break }
  }

  batch
}
