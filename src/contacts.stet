// The rule for what a contact sends next, in terms of readings and times. It's only for claims, and
// shares nothing with the code that composes a batch.
import ./readings { Reading, Time, record_of }
import ./spans { Span }

// A contact that has sent `sent` so far. `start` is the time of the spool's first reading ever.
pub spec data Contact {
  sendable: List<Reading>,
  acknowledged: List<Span>,
  start: Time,
  sent: List<Reading>,
}

// It's the newest of the readings that fit the allowance, and the shore has seen nothing later.
pub spec fn leads(reading: Reading, held: [Reading], acknowledged: [Span], allowance: Int) -> Bool {
  record_of(reading).size <= allowance
    and held.all(other => other.time <= reading.time or record_of(other).size > allowance)
    and acknowledged.all(span => span.last_time <= reading.time)
}

// It fits the allowance, along with any reading that leads the batch.
pub spec fn can_go(
  reading: Reading,
  held: [Reading],
  acknowledged: [Span],
  allowance: Int,
) -> Bool {
  record_of(reading).size <= allowance and every first in held {
    if first.id != reading.id and leads(first, held, acknowledged, allowance) {
      record_of(first).size + record_of(reading).size <= allowance
    }
  }
}

pub spec fn begin(held: [Reading], acknowledged: [Span], start: Time, allowance: Int) -> Contact {
  sendable = held.filter(reading => can_go(reading, held, acknowledged, allowance))
  Contact { sendable, acknowledged, start, sent: [] }
}

pub spec fn Contact.after(self, sent: [Reading]) -> Contact { Contact { ..self, sent } }

pub spec fn Contact.is_waiting(self, reading: Reading) -> Bool {
  @sendable.has(reading) and not @sent.has(reading)
}

// Whether a gap begins or ends at this time.
pub spec fn Contact.is_edge(self, time: Int) -> Bool {
  time == @start
    or @acknowledged.any(span => time == span.first_time or time == span.last_time)
    or @sent.any(reading => time == reading.time)
}

pub spec fn Contact.is_gap_around(self, time: Int, from: Int, to: Int) -> Bool {
  from <= time < to
    and @is_edge(from)
    and @is_edge(to)
    and every between in from + 1..to { not @is_edge(between) }
}

// Lowest for the widest gap, then the earliest gap, then nearest its middle, and then earliest.
pub spec fn rank(time: Int, from: Int, to: Int) -> (Int, Int, Int, Int) {
  (from - to, from, (2 * time - from - to).abs(), time)
}

pub spec fn Contact.is_best_gap(self, time: Int, from: Int, to: Int) -> Bool {
  @is_gap_around(time, from, to) and every other in @sendable, left: Time, right: Time {
    if @is_waiting(other) and @is_gap_around(other.time, left, right) {
      rank(time, from, to) <= rank(other.time, left, right)
    }
  }
}

pub spec fn Contact.halves_widest_gap(self, reading: Reading) -> Bool {
  opaque

  any from: Time, to: Time { @is_best_gap(reading.time, from, to) }
}

// Whether the shore has seen nothing later than the newest reading.
pub spec fn Contact.has_news(self) -> Bool {
  @sent.is_empty()
    and any reading in @sendable { @acknowledged.all(span => span.last_time <= reading.time) }
}

pub spec fn Contact.is_next(self, reading: Reading) -> Bool {
  opaque

  if not @is_waiting(reading) { return false }
  if @has_news() { return @sendable.all(other => other.time <= reading.time) }
  if @sendable.any(other => other.is_extreme and @is_waiting(other)) {
    return reading.is_extreme and every other in @sendable {
      if other.is_extreme and @is_waiting(other) { reading.time <= other.time }
    }
  }

  @halves_widest_gap(reading)
}

// Each reading is the next one after those before it.
pub spec fn Contact.is_in_turn(self, sent: [Reading]) -> Bool {
  every i in 0..sent.size { @after(sent[..i]).is_next(sent[i]) }
}

// Nothing is waiting, or else the next reading doesn't fit.
pub spec fn Contact.is_over(self, allowance: Int) -> Bool {
  @sendable.all(reading => @sent.has(reading)) or any next in @sendable {
    @is_next(next) and readings.size_of(@sent) + record_of(next).size > allowance
  }
}
