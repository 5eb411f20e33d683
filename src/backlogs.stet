// What a spool's files hold, once they have been read.
import ./compaction { Usage }
import ./eviction
import ./manifests { Extent }
import ./readings { Reading }
import ./spans { Spans, covers }

// `readings` includes those that have left the spool, until the segment is compacted.
pub data Segment { extent: Extent, readings: List<Reading> }

pub data Backlog { segments: List<Segment>, acknowledged: Spans, lost: Spans }

// The segment's readings that are still in the spool.
pub fn Backlog.held_in(self, segment: Segment) -> List<Reading> {
  claim every reading: Reading {
    result.has(reading)
      == (segment.readings.has(reading)
        and not covers(@acknowledged.list, reading.id)
        and not covers(@lost.list, reading.id))
  }

  segment.readings.filter(
    reading => not @acknowledged.has(reading.id) and not @lost.has(reading.id)
  )
}

// The readings that are still in the spool, oldest first.
pub fn Backlog.held(self) -> List<Reading> {
  var held = @segments.flat_map(segment => @held_in(segment))
  held.sort_by_int(reading => reading.id)
  held
}

// Whether each id up to `last_id` is exactly one of held, acknowledged and lost.
pub fn Backlog.accounts_for(self, last_id: Int) -> Bool {
  held = @segments.flat_map(segment => Spans.of_readings(@held_in(segment)).list)
  var counted = 0
  for span in (held + @acknowledged.list + @lost.list).sorted_by(span => span.first) {
    if span.first - 1 != counted { return false }
    counted = span.last
  }

  counted == last_id
}

pub fn Backlog.usage(self, segment: Segment) -> Usage {
  held_size = readings.total_size(@held_in(segment))
  Usage { number: segment.extent.number, size: segment.extent.size, held_size }
}

// Acknowledges the held readings that are in `ranges`, and returns them. Any other id there has
// left already, so a receipt can safely arrive twice.
pub fn Backlog.acknowledge(edit self, ranges: Spans) -> Spans {
  // Only what the shore named is acknowledged, and no earlier acknowledgment is forgotten.
  claim every id: Int {
    if covers(result.list, id) { covers(ranges.list, id) }
  }

  claim every id: Int {
    covers(@acknowledged.list, id)
      == (covers(old @acknowledged.list, id) or covers(result.list, id))
  }

  newly = Spans.of_readings(@held().filter(reading => ranges.has(reading.id)))
  @acknowledged.add_all(newly)
  newly
}

// Lists as lost what has to go for the held and incoming readings to fit, and returns that.
pub fn Backlog.make_room(edit self, incoming: [Reading], capacity: Size) -> Spans {
  // Nothing is lost while there's room, and no earlier loss is forgotten.
  claim if readings.size_of((old self).held() + incoming) <= capacity {
    every id: Int { not covers(result.list, id) }
  }

  claim every id: Int {
    covers(@lost.list, id) == (covers(old @lost.list, id) or covers(result.list, id))
  }

  newly = Spans.of_readings(eviction.choose_losses(@held() + incoming, capacity))
  @lost.add_all(newly)
  newly
}
