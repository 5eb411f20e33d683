// Chooses the readings that give way when a spool that thins is full.
import ./chains { Chain }
import ./readings { Reading, Time }
import ./spans { Spans }

// The times that end a hole however many readings are lost. `start` is that of the first reading
// ever added, and `seen` has those at the ends of the acknowledged ranges, in order.
type Edges { start: Time, seen: List<Time> }

fn Edges.new(acknowledged: Spans, start: Time) -> Edges {
  var seen = List<Time>()
  for span in acknowledged.list { seen.extend([span.first_time, span.last_time]) }
  Edges { start, seen }
}

// The reading at `at`, and the width of the hole that it would lie in.
data Candidate { is_extreme: Bool, width: Int, at: Size }

fn goes_first(a: Candidate, b: Candidate) -> Bool {
  (a.is_extreme, a.width, a.at) < (b.is_extreme, b.width, b.at)
}

fn candidate(held: [Reading], edges: Edges, left: Chain, at: Size) -> Candidate {
  link = left.links[at]
  var from = held.get(link.before)?.time else edges.start, to = held[link.after].time
  next = edges.seen.partition_point(time => time < held[at].time)
  if edges.seen.get(next - 1) is some(time) { from = max(from, time) }
  if edges.seen.get(next) is some(time) { to = min(to, time) }
  Candidate { is_extreme: held[at].is_extreme, width: to - from, at }
}

// The losses, in the order in which they give way. `held` is oldest first, and `start` is the time
// of the first reading ever added.
pub fn choose_losses(
  held: [Reading],
  acknowledged: Spans,
  start: Time,
  capacity: Size,
) -> List<Reading> {
  if held.is_empty() { return [] }
  newest = held.size - 1
  edges = Edges.new(acknowledged, start)
  var left = Chain.new(held.size), losses = List<Reading>()
  var queue = Heap.of(List.filled_by(newest, at => candidate(held, edges, left, at)), goes_first)
  var excess = readings.total_size(held) - capacity
  while excess > 0 {
    next = queue.pop(goes_first) else break

    // A loss queues its neighbors again with their new widths, and leaves their old entries behind.
    if not left.has(next.at) or next != candidate(held, edges, left, next.at) { continue }
    link = left.remove(next.at)
    if link.before >= 0 {
      queue.push(candidate(held, edges, left, link.before), goes_first)
    }

    if link.after < newest {
      queue.push(candidate(held, edges, left, link.after), goes_first)
    }

    losses.push(held[next.at])
    excess -= held[next.at].stored_size()
  }

  losses
}
