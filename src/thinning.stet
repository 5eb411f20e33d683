// Chooses the readings that a full spool loses under `--when-full thin`. src/thinning_rule.stet
// states the rule that it follows.
part proofs/thinning

import ./chains { Chain, Link }
import ./eviction
import ./readings { Reading, Time, size_of }
import ./spans { Spans, covers }
import ./thinning_rule { ThinningState, earliest_from, latest_before }

// The times that end a hole however many readings are lost. `start` is that of the first reading
// ever added, and `seen` has those at the ends of the acknowledged ranges.
type Edges { start: Time, seen: List<Time> }
  claim @seen.is_sorted()

fn Edges.new(acknowledged: Spans, start: Time) -> Edges {
  claim result.start == start and every time: Time {
    result.seen.has(time)
      == acknowledged.list.any(span => time == span.first_time or time == span.last_time)
  }

  var seen = List<Time>()
  for span in acknowledged.list { seen.extend([span.first_time, span.last_time]) }
  seen.sort()
  Edges { start, seen }
}

// The reading at `at`, and the width of the hole that it would lie in.
data Candidate { is_extreme: Bool, width: Int, at: Size }

fn goes_first(a: Candidate, b: Candidate) -> Bool {
  (a.is_extreme, a.width, a.at) < (b.is_extreme, b.width, b.at)
}

fn candidate(held: [Reading], edges: Edges, left: Chain, at: Size) -> Candidate {
  claim result.at == at and is_current(result, held, edges, left)

  link = left.links[at]
  var from = edges.start, to = held[link.after].time
  if held.get(link.before) is some(before) { from = max(from, before.time) }
  next = edges.seen.partition_point(time => time < held[at].time)
  if edges.seen.get(next - 1) is some(time) { from = max(from, time) }
  if edges.seen.get(next) is some(time) { to = min(to, time) }
  Candidate { is_extreme: held[at].is_extreme, width: to - from, at }
}

// Takes the first entry that's still current, and drops the outdated ones ahead of it.
fn pop_next(edit queue: Heap<Candidate>, held: [Reading], edges: Edges, left: Chain) -> Candidate? {
  proved require is_heap(queue.items(), goes_first), has_all(queue.items(), held, edges, left)
  claim is_heap(queue.items(), goes_first)
  claim every entry in queue.items() { entry.at < held.size - 1 }
  claim if result is none {
    every at in 0..held.size - 1 { not left.has(at) }
  }

  claim if result is some(next) {
    next.at < held.size - 1
      and left.has(next.at)
      and is_current(next, held, edges, left)
      and every at in 0..held.size - 1 {
        if left.has(at) and at != next.at {
          any entry in queue.items() {
            entry.at == at and is_current(entry, held, edges, left) and goes_first(next, entry)
          }
        }
      }
  }

  loop {
    invariant is_heap(queue.items(), goes_first) and has_all(queue.items(), held, edges, left)

    next = try queue.pop(goes_first)
    if left.has(next.at) and next == candidate(held, edges, left, next.at) { return next }
  }
}

// Its neighbors' holes widen, so they're queued again. `pop_next` skips their old entries.
fn remove(
  gone: Size,
  held: [Reading],
  edges: Edges,
  edit left: Chain,
  edit queue: Heap<Candidate>,
) {
  proved require left.links.size == held.size, gone < held.size - 1, left.has(gone)
  proved require is_heap(queue.items(), goes_first)
  proved require every entry in queue.items() { entry.at < held.size - 1 }
  proved require every at in 0..held.size - 1 {
    if left.has(at) and at != gone { is_queued(at, queue.items(), held, edges, left) }
  }

  claim is_heap(queue.items(), goes_first) and has_all(queue.items(), held, edges, left)
  claim left.links.size == held.size
    and every at in 0..held.size { left.has(at) == (at != gone and (old left).has(at)) }

  link = left.remove(gone)
  prove every at in 0..held.size - 1 {
    if left.has(at) and at != link.before and at != link.after {
      is_queued(at, queue.items(), held, edges, left)
    }
  }

  if link.before >= 0 {
    queue.push(candidate(held, edges, left, link.before), goes_first)
  }

  prove every at in 0..held.size - 1 {
    if left.has(at) and at != link.after { is_queued(at, queue.items(), held, edges, left) }
  }

  if link.after < held.size - 1 {
    queue.push(candidate(held, edges, left, link.after), goes_first)
  }
}

// Removes the next reading to go from `left`, and returns its position.
fn lose_next(
  held: [Reading],
  edges: Edges,
  edit left: Chain,
  edit queue: Heap<Candidate>,
  state: ProofOnly<ThinningState>,
) -> Size? {
  proved require state.held == held,
    readings.is_in_order(held),
    edges.are_those_of(state),
    shows(left, state)
  proved require is_heap(queue.items(), goes_first), has_all(queue.items(), held, edges, left)
  claim if result is none {
    every reading in held[..held.size - 1] { state.lost.has(reading) }
  }

  claim if result is some(at) {
    at < held.size - 1
      and not state.lost.has(held[at])
      and state.is_next(held[at])
      and shows(left, state.after(state.lost + [held[at]]))
      and is_heap(queue.items(), goes_first)
      and has_all(queue.items(), held, edges, left)
  }

  next = try pop_next(edit queue, held, edges, left)
  prove every at in 0..held.size - 1 {
    if left.has(at) {
      width_at(held, edges, left.links[at], at) == state.width_without(held[at])
    }
  } by {
    if left.has(at) { width_follows_rule(state, edges, left, at) }
  }

  remove(next.at, held, edges, edit left, edit queue)
  next.at
}

// The losses, in the order in which they give way. `held` is oldest first, and `start` is the time
// of the first reading ever added.
pub fn choose_losses(
  held: [Reading],
  acknowledged: Spans,
  start: Time,
  capacity: Size,
) -> List<Reading> {
  spec state = ThinningState { held, acknowledged: acknowledged.list, start }
  proved require readings.is_in_order(held)
  claim state.is_in_turn(result, capacity)
  claim result.all_distinct(loss => loss)
    and every loss in result { held[..held.size - 1].has(loss) }

  // It stops only when the rest fit, or just the newest is left.
  claim size_of(held) - size_of(result) <= capacity
    or every reading in held[..held.size - 1] { result.has(reading) }

  if held.is_empty() { return [] }
  edges = Edges.new(acknowledged, start)
  var left = Chain.new(held.size), losses = List<Reading>()
  var queue =
    Heap.of(List.filled_by(held.size - 1, at => candidate(held, edges, left, at)), goes_first)
  var excess = readings.total_size(held) - capacity
  while excess > 0 {
    invariant excess == size_of(held) - size_of(losses) - capacity

    // The chain mirrors the losses so far, so the queue's choice is the rule's next reading.
    invariant shows(left, state.after(losses)) and state.is_in_turn(losses, capacity)

    at = lose_next(held, edges, edit left, edit queue, proof_only(state.after(losses))) else break
    losses.push(held[at])
    excess -= held[at].stored_size()
  }

  losses
}

// The ids of the readings that have to go.
pub fn ids_to_lose(held: [Reading], acknowledged: Spans, start: Time, capacity: Size) -> Spans {
  proved require readings.is_in_order(held)
  claim ThinningState { held, acknowledged: acknowledged.list, start }.is_thinned_by(
    result, capacity,
  )
  claim if size_of(held) <= capacity {
    every id: Int { not covers(result.list, id) }
  }

  claim every span in result.list { spans.has_times_from(span, held) }
  claim eviction.spares_newest_and_extremes(result, held)
  claim if held.is_empty() or size_of([held[held.size - 1]]) <= capacity {
    size_of(eviction.without(held, result)) <= capacity
  }

  losses = choose_losses(held, acknowledged, start, capacity)
  lost = Spans.of_readings(losses)
  prove every reading in held { covers(lost.list, reading.id) == losses.has(reading) }
  proof eviction.size_without(held, losses, lost)
  proof extremes_go_last(
    ThinningState { held, acknowledged: acknowledged.list, start },
    losses,
    capacity,
  )
  proof only_newest_is_left(held, losses)
  lost
}
