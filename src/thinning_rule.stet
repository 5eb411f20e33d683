// The rule for which reading a thinning spool loses next, in terms of readings and times. It's only
// for claims, and shares nothing with the code that thins.
import ./readings { Reading, Time, size_of }
import ./spans { Span, Spans, covers }

// An add that has lost `lost` so far. `held` is oldest first, and includes those and the incoming
// readings. `start` is the time of the spool's first reading ever.
pub spec data ThinningState {
  held: List<Reading>,
  acknowledged: List<Span>,
  start: Time,
  lost: List<Reading> = [],
}

pub spec fn ThinningState.after(self, lost: [Reading]) -> ThinningState {
  ThinningState { ..self, lost }
}

// The times at which the shore has a reading or may yet get one, if this one is lost too.
pub spec fn ThinningState.edges_without(self, reading: Reading) -> List<Time> {
  @acknowledged.map(span => span.first_time)
    + @acknowledged.map(span => span.last_time)
    + @held.filter(other => other != reading and not @lost.has(other)).map(other => other.time)
}

// The latest of the times that are before `limit`, or `floor` if that's later.
pub spec fn latest_before(times: [Time], limit: Int, floor: Int) -> Int {
  claim result == floor or any time in times { time == result and time < limit }
  claim floor <= result and every time in times { time >= limit or time <= result }

  last = times.last() else return floor
  others = latest_before(times[..times.size - 1], limit, floor)
  if last < limit { max(others, last) } else { others }
}

// The earliest of the times from `limit` on, or `ceiling` if that's earlier.
pub spec fn earliest_from(times: [Time], limit: Int, ceiling: Int) -> Int {
  claim result == ceiling or any time in times { time == result and time >= limit }
  claim result <= ceiling and every time in times { time < limit or result <= time }

  last = times.last() else return ceiling
  others = earliest_from(times[..times.size - 1], limit, ceiling)
  if last >= limit { min(others, last) } else { others }
}

// The width of the hole that the reading would lie in.
pub spec fn ThinningState.width_without(self, reading: Reading) -> Int {
  opaque

  edges = @edges_without(reading)
  end = @held.last()?.time else reading.time
  earliest_from(edges, reading.time, end) - latest_before(edges, reading.time, @start)
}

// It's still held, and isn't the newest.
pub spec fn ThinningState.can_lose(self, reading: Reading) -> Bool {
  @held.has(reading) and not @lost.has(reading) and reading != @held[@held.size - 1]
}

// Lowest for an ordinary reading, then the narrowest hole, and then the earliest.
pub spec fn ThinningState.rank(self, reading: Reading) -> (Bool, Int, Int) {
  (reading.is_extreme, @width_without(reading), reading.time)
}

pub spec fn ThinningState.is_next(self, reading: Reading) -> Bool {
  opaque

  @can_lose(reading) and every other in @held {
    if @can_lose(other) { @rank(reading) <= @rank(other) }
  }
}

// Each loss is the next one after those before it, which hadn't made enough room.
pub spec fn ThinningState.is_in_turn(self, losses: [Reading], capacity: Int) -> Bool {
  every i in 0..losses.size {
    @after(losses[..i]).is_next(losses[i]) and size_of(@held) - size_of(losses[..i]) > capacity
  }
}

// The ids are just those of some readings that gave way in turn.
pub spec fn ThinningState.is_thinned_by(self, lost: Spans, capacity: Int) -> Bool {
  any losses: List<Reading> {
    @is_in_turn(losses, capacity)
      and every id: Int { covers(lost.list, id) == losses.any(loss => loss.id == id) }
  }
}
