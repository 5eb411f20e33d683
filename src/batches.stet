// Decides what to send in one contact.
part proofs/batches

import ./contacts { Contact }
import ./gaps { Choice, Point, Timeline }
import ./readings { Reading, Time }
import ./spans { Spans }

// The records of the chosen readings, in the order in which they were chosen.
pub type Batch {
  pub readonly allowance: Size,
  pub readonly bytes: List<u8> = [],
  pub readonly chosen: ProofOnly<List<Reading>> = proof_only([]),

  // How many held readings are too large for this contact, and so weren't considered.
  pub readonly oversized_count: Size,
}
  claim @bytes.size <= @allowance
  claim @bytes == readings.encoding(@chosen)

pub fn Batch.empty(allowance: Size) -> Batch { Batch { allowance, oversized_count: 0 } }

// Returns false if there's no room for the reading.
fn Batch.add(edit self, reading: Reading) -> Bool {
  claim result == (readings.size_of(old @chosen) + readings.record_of(reading).size <= @allowance)
  claim @chosen == if result { old @chosen + [reading] } else { old @chosen }

  record = reading.encode()
  if record.size > @allowance - @bytes.size { return false }
  @bytes.extend(record)
  @chosen = proof_only(@chosen + [reading])
  true
}

fn is_news(reading: Reading, acknowledged: Spans) -> Bool {
  acknowledged.list.all(span => span.last_time <= reading.time)
}

// Leaves out the readings that wouldn't fit even straight after the newest. Waiting for one of
// those would stall every contact of this size, since each is likely to have a new newest reading.
fn sendable_readings(held: [Reading], acknowledged: Spans, allowance: Size) -> List<Reading> {
  proved require readings.is_in_order(held)
  claim result
    == held.filter(reading => contacts.can_go(reading, held, acknowledged.list, allowance))

  newest = held.last_where(reading => reading.stored_size() <= allowance) else return []
  room = if is_news(newest, acknowledged) { allowance - newest.stored_size() } else { allowance }
  prove every first in held {
    contacts.leads(first, held, acknowledged.list, allowance)
      == (first == newest and is_news(newest, acknowledged))
  }

  prove every reading in held {
    contacts.can_go(reading, held, acknowledged.list, allowance)
      == (reading.id == newest.id or readings.record_of(reading).size <= room)
  }

  held.filter(reading => reading.id == newest.id or reading.stored_size() <= room)
}

// The readings that go ahead of the ordinary ones.
fn urgent_readings(
  sendable: [Reading],
  acknowledged: Spans,
  contact: ProofOnly<Contact>,
) -> List<Reading> {
  proved require readings.is_in_order(sendable)
  proved require contact.sendable == sendable and contact.acknowledged == acknowledged.list
  claim contact.is_in_turn(result) and has_nothing_urgent(contact.after(result))
  claim every reading in result { sendable.has(reading) }

  // Every other reading then has an edge after it, and so is in a gap.
  claim if sendable.last() is some(newest) {
    result.has(newest) or acknowledged.list.any(span => span.last_time > newest.time)
  }

  newest = sendable.last() else return []
  has_news = is_news(newest, acknowledged)
  var urgent: List<Reading> = if has_news { [newest] } else { [] }
  for at, reading in sendable[..sendable.size - urgent.size] {
    invariant every i, other in sendable {
      urgent.has(other) == ((has_news and i == sendable.size - 1) or (i < at and other.is_extreme))
    }

    if reading.is_extreme { urgent.push(reading) }
  }

  urgent
}

// What the shore will have seen once the urgent readings arrive, and what is still waiting.
fn timeline_after(
  urgent: [Reading],
  sendable: [Reading],
  acknowledged: Spans,
  start: Time,
) -> Timeline {
  spec contact = Contact { sendable, acknowledged: acknowledged.list, start, sent: urgent }
  proved require readings.is_in_order(sendable), every reading in sendable { start <= reading.time }
  proved require every reading in urgent { sendable.has(reading) }
  proved require if sendable.last() is some(newest) {
    urgent.has(newest) or acknowledged.list.any(span => span.last_time > newest.time)
  }

  claim shows(result.points, contact)

  // The sort is stable, so `start` stays ahead of the first reading, which has the same time.
  var points: List<Point> = [Point { time: start, is_seen: true }]
  for span in acknowledged.list {
    points.push(Point { time: span.first_time, is_seen: true })
    points.push(Point { time: span.last_time, is_seen: true })
  }

  spec edges = points
  urgent_ids = Spans.of_readings(urgent)
  for at, reading in sendable {
    invariant points == edges + sendable[..at].map(done => point_of(done, contact))

    points.push(Point { time: reading.time, is_seen: urgent_ids.has(reading.id) })
  }

  spec unsorted = points
  proof has_every_point(edges, contact)
  points.sort_by(point => point.time)
  prove has_waiting_last(points)
  proof sorted_points_show(unsorted, points, contact)
  Timeline.new(points)
}

// The position in `sendable` of the next ordinary reading, which counts as seen from now on.
fn next_ordinary(
  edit timeline: Timeline,
  sendable: [Reading],
  contact: ProofOnly<Contact>,
) -> Size? {
  proved require contact.sendable == sendable, readings.is_in_order(sendable)
  proved require shows(timeline.points, contact), has_nothing_urgent(contact)
  claim if result is some(at) {
    at < sendable.size
      and contact.is_next(sendable[at])
      and shows(timeline.points, contact.after(contact.sent + [sendable[at]]))
  } else {
    every reading in sendable { contact.sent.has(reading) }
  }

  spec points = timeline.points
  choice = timeline.halve_widest_gap() else {
    proof no_gap_leaves_nothing(points, contact)
    return none
  }

  time = timeline.points[choice.at].time
  at = sendable.partition_point(reading => reading.time < time)
  proof choice_is_next(points, contact, choice, sendable[at])
  proof still_shows(points, contact, choice.at, sendable[at])
  at
}

// `held` is in order of time. `start` is the time of the spool's first reading ever, which is where
// the first gap begins.
//
// The batch ends at the first reading that doesn't fit. Filling the last bytes with a smaller one
// would take it from a gap that isn't the widest.
pub fn compose(held: [Reading], acknowledged: Spans, start: Time, allowance: Size) -> Batch {
  spec contact = contacts.begin(held, acknowledged.list, start, allowance)
  proved require readings.is_in_order(held), every reading in held { start <= reading.time }
  claim result.bytes.size <= allowance

  // It has the newest, the extremes and then the middles of the widest gaps, for as long as they
  // fit.
  claim contact.is_in_turn(result.chosen)
  claim contact.after(result.chosen).is_over(allowance)

  sendable = sendable_readings(held, acknowledged, allowance)
  var batch = Batch { allowance, oversized_count: held.size - sendable.size }

  urgent = urgent_readings(sendable, acknowledged, proof_only(contact))
  for at, reading in urgent {
    invariant batch.allowance == allowance and batch.chosen == urgent[..at]

    if not batch.add(reading) { return batch }
  }

  var timeline = timeline_after(urgent, sendable, acknowledged, start)
  loop {
    // The timeline mirrors what has been chosen so far, so its choice is the rule's next reading.
    invariant batch.allowance == allowance and contact.is_in_turn(batch.chosen)
    invariant shows(timeline.points, contact.after(batch.chosen))
    invariant has_nothing_urgent(contact.after(batch.chosen))

    at = next_ordinary(edit timeline, sendable, proof_only(contact.after(batch.chosen))) else break
    if not batch.add(sendable[at]) { break }
  }

  batch
}

// No satellite time goes to a reading that isn't held, or to one reading twice, and a contact that
// has room for some held reading is never left unused.
pub proof fn wastes_nothing(held: [Reading], acknowledged: Spans, start: Time, allowance: Size) {
  require readings.is_in_order(held), every reading in held { start <= reading.time }
  claim if compose(held, acknowledged, start, allowance) returns batch {
    batch.chosen.all(reading => held.has(reading))
      and batch.chosen.all_distinct(reading => reading.id)
      and if held.any(reading => readings.record_of(reading).size <= allowance) {
        not batch.chosen.is_empty()
      }
  }
}

// A buoy keeps measuring, so every contact may have a new newest reading. The backlog still moves,
// if any of it would fit beside that one.
pub proof fn never_stalls(held: [Reading], acknowledged: Spans, start: Time, allowance: Size) {
  require readings.is_in_order(held), every reading in held { start <= reading.time }
  require held.last() is some(newest)
    and acknowledged.list.all(span => span.last_time < newest.time)
    and any older in held[..held.size - 1] { readings.size_of([newest, older]) <= allowance }
  claim if compose(held, acknowledged, start, allowance) returns batch { batch.chosen.size >= 2 }
}
