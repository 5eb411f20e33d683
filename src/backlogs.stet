// What a spool's files hold, once they have been read.
import ./compaction { Usage }
import ./eviction
import ./holes { Hole }
import ./logs { Logs }
import ./manifests { Added, Extent, WhenFull }
import ./oldest_first
import ./readings { Reading, Time, size_of }
import ./spans { Span, Spans, covers }
import ./thinning
import ./thinning_rule { ThinningState }

// `readings` includes those that have left the spool, until the segment is compacted. If it's
// damaged, they're just the ones that could be saved, and its file has to go.
pub data Segment { extent: Extent, readings: List<Reading>, is_damaged: Bool = false }

pub data Backlog { segments: List<Segment>, logs: Logs }

pub spec fn stored_in(segments: [Segment]) -> List<Reading> {
  segments.flat_map(segment => segment.readings)
}

pub spec fn Backlog.extents(self) -> List<Extent> { @segments.map(segment => segment.extent) }

pub spec fn Backlog.held_among(self, list: [Reading]) -> List<Reading> {
  list.filter(reading => not @logs.cover(reading.id))
}

// The readings that are still in the spool, in the order in which they're stored.
pub spec fn Backlog.all_held(self) -> List<Reading> { @held_among(stored_in(@segments)) }

// The held readings are distinct, and are among those that the manifest says were added.
pub spec fn Backlog.is_consistent(self, added: Added?) -> Bool {
  readings.can_be_ordered(@all_held()) and every reading in @all_held() {
    added is some(all)
      and reading.id <= all.last_id
      and all.first_time <= reading.time <= all.last_time
  }
}

// The segment's readings that are still in the spool.
fn Backlog.held_in(self, segment: Segment) -> List<Reading> {
  claim result == @held_among(segment.readings)

  var held = List<Reading>(), place: Size = 0
  for reading in segment.readings {
    if not @logs.have_near(reading.id, edit place) { held.push(reading) }
  }

  held
}

pub fn Backlog.held_in_all(self, segments: [Segment]) -> List<Reading> {
  claim result == @held_among(stored_in(segments))

  var held = List<Reading>()
  for segment in segments { held.append(@held_in(segment)) }
  held
}

// The readings that are still in the spool, oldest first.
pub fn Backlog.held(self) -> List<Reading> {
  claim is_permutation(result, @all_held())
  claim if readings.can_be_ordered(@all_held()) { readings.is_in_order(result) }

  var held = @held_in_all(@segments)
  held.sort_by_int(reading => reading.id)
  held
}

// A span for each held reading. They aren't merged, since that would hide one that's stored twice.
fn Backlog.held_spans(self) -> List<Span> {
  claim result == @all_held().map(reading => Span.of(reading))

  var found = List<Span>(), place: Size = 0
  for i, segment in @segments {
    invariant found == @held_among(stored_in(@segments[..i])).map(reading => Span.of(reading))

    spec before = found
    for j, reading in segment.readings {
      invariant found == before + @held_among(segment.readings[..j]).map(held => Span.of(held))

      if not @logs.have_near(reading.id, edit place) { found.push(Span.of(reading)) }
    }
  }

  found
}

pub spec fn Backlog.is_held(self, id: Int) -> Bool { @all_held().any(reading => reading.id == id) }

// The readings that were added, and are neither held, acknowledged nor lost. It's none if a reading
// is two of those, or their times don't rise with their ids.
fn Backlog.missing(self, added: Added?) -> Spans? {
  claim if result is not none { @is_consistent(added) }
  claim if result is not none {
    every id: Int {
      not (covers(@logs.acknowledgments.list, id) and covers(@logs.losses.list, id))
    }
  }

  claim if result is some(ids) {
    every id: Int {
      covers(ids.list, id)
        == (1 <= id <= (added?.last_id else 0)
          and not (@is_held(id)
            or covers(@logs.acknowledgments.list, id)
            or covers(@logs.losses.list, id)))
    }
  }

  var parts = @held_spans()
  parts.extend(@logs.acknowledgments.list)
  parts.extend(@logs.losses.list)

  Added { first_time, last_time, last_id } = added else {
    return if parts.is_empty() { Spans.of([]) } else { none }
  }

  Span { first: 1, last: last_id, first_time, last_time }.left_out_by(parts)
}

// Each reading that was added is exactly one of held, acknowledged, lost and damaged.
pub spec fn Backlog.has_one_fate_each(self, added: Added?) -> Bool {
  every id in 1..=(added?.last_id else 0) {
    Int(@is_held(id))
        + Int(covers(@logs.acknowledgments.list, id))
        + Int(covers(@logs.losses.list, id))
        + Int(covers(@logs.damage.list, id))
      == 1
  }
}

// Whether every reading is accounted for once, and the known times rise with their ids.
pub fn Backlog.accounts_for(self, added: Added?) -> Bool {
  claim if result { @is_consistent(added) and @has_one_fate_each(added) }

  @missing(added) == @logs.damage
}

pub fn Backlog.widest_hole(self, added: Added?) -> Hole? {
  holes.widest(Spans.of(@held_spans() + @logs.acknowledgments.list), try added)
}

pub fn Backlog.usage(self, segment: Segment) -> Usage {
  claim result.number == segment.extent.number and result.size == segment.extent.size
  claim result.held_size == size_of(@held_among(segment.readings))

  held_size = readings.total_size(@held_in(segment))
  Usage {
    number: segment.extent.number,
    size: segment.extent.size,
    held_size,
    is_damaged: segment.is_damaged,
  }
}

// Acknowledges the held readings that are in `ranges`, and returns them. Any other id there has
// left already, so a receipt can safely arrive twice.
pub fn Backlog.acknowledge(edit self, ranges: Spans) -> Spans {
  // The result has every held reading that the shore named, and no other id.
  claim every id: Int {
    covers(result.list, id)
      == (covers(ranges.list, id) and (old self).all_held().any(reading => reading.id == id))
  }

  // Its times become the edges of the next batch's gaps.
  claim every span in result.list { spans.has_times_from(span, (old self).all_held()) }
  claim every span in @logs.acknowledgments.list {
    spans.has_ends_from(span, result.list + old @logs.acknowledgments.list)
  }

  // A lost or damaged reading never comes to count as seen, and nothing is acknowledged twice.
  claim every id: Int {
    if covers(result.list, id) {
      not covers(@logs.losses.list, id)
        and not covers(@logs.damage.list, id)
        and not covers(old @logs.acknowledgments.list, id)
    }
  }

  // No earlier acknowledgment is forgotten, and nothing else changes.
  claim @segments == old @segments
    and @logs.losses == old @logs.losses
    and @logs.damage == old @logs.damage
  claim every id: Int {
    covers(@logs.acknowledgments.list, id)
      == (covers(old @logs.acknowledgments.list, id) or covers(result.list, id))
  }

  newly = Spans.of_readings(@held().filter(reading => ranges.has(reading.id)))
  @logs.acknowledgments.add_all(newly)
  newly
}

// Lists as lost what has to go for the held and incoming readings to fit, and returns that.
// `start` is the time of the first reading ever added.
pub fn Backlog.make_room(
  edit self,
  incoming: [Reading],
  capacity: Size,
  when_full: WhenFull,
  start: Time,
) -> Spans {
  spec pool = (old self).held() + incoming
  spec unthinned = ThinningState { held: pool, acknowledged: old @logs.acknowledgments.list, start }
  proved require readings.can_be_ordered(@all_held()), readings.is_in_order(incoming)
  proved require every held in @all_held(), new in incoming { readings.is_earlier(held, new) }
  proved require every new in incoming { size_of([new]) <= capacity }

  // Nothing is lost while there's room.
  claim if size_of(pool) <= capacity {
    every id: Int { not covers(result.list, id) }
  }

  // Otherwise readings give way in their order, and only until the rest fit.
  claim if when_full is :oldest {
    oldest_first.are_first_to_go(result, pool)
      and oldest_first.are_all_needed(result, pool, capacity)
  }

  claim if when_full is :thin { unthinned.is_thinned_by(result, capacity) }

  claim if not incoming.is_empty() { size_of(eviction.without(pool, result)) <= capacity }

  // Whichever order it is, the shore still gets the latest news, and the extremes if they fit.
  claim eviction.spares_newest_and_extremes(result, pool)

  // A loss record says when its readings were taken.
  claim every span in result.list { spans.has_times_from(span, pool) }
  claim every span in @logs.losses.list {
    spans.has_ends_from(span, result.list + old @logs.losses.list)
  }

  // No earlier loss is forgotten, and nothing else changes.
  claim @segments == old @segments
    and @logs.acknowledgments == old @logs.acknowledgments
    and @logs.damage == old @logs.damage
  claim every id: Int {
    covers(@logs.losses.list, id) == (covers(old @logs.losses.list, id) or covers(result.list, id))
  }

  held = @held() + incoming
  newly = match when_full {
    :oldest => oldest_first.ids_to_lose(held, capacity)
    :thin => thinning.ids_to_lose(held, @logs.acknowledgments, start, capacity)
  }

  @logs.losses.add_all(newly)
  newly
}

// Lists as damaged the readings that should be held but are in no segment, and returns them. It's
// none if that wouldn't account for every reading.
pub fn Backlog.give_up_missing(edit self, added: Added?) -> Spans? {
  claim if result is not none { @is_consistent(added) and @has_one_fate_each(added) }

  // It gives up just the readings that hadn't left, and that no segment has.
  claim if result is some(ids) {
    every id: Int {
      covers(ids.list, id)
        == (1 <= id <= (added?.last_id else 0)
          and not (old self).logs.cover(id)
          and not (old self).is_held(id))
    }
  }

  // No earlier damage is forgotten, and nothing else changes.
  claim @segments == old @segments
    and @logs.acknowledgments == old @logs.acknowledgments
    and @logs.losses == old @logs.losses
  claim if result is some(ids) {
    every id: Int {
      covers(@logs.damage.list, id) == (covers(old @logs.damage.list, id) or covers(ids.list, id))
    }
  }

  newly = (try @missing(added)).without(@logs.damage)
  @logs.damage.add_all(newly)
  if @accounts_for(added) { newly } else { none }
}
