// Why the chain and the queue give the rule's choice.
part of thinning

spec fn Edges.are_those_of(self, state: ThinningState) -> Bool {
  @start == state.start and every time: Time {
    @seen.has(time)
      == state.acknowledged.any(span => time == span.first_time or time == span.last_time)
  }
}

// The chain has the positions of the readings that haven't been lost, including the newest.
spec fn shows(left: Chain, state: ThinningState) -> Bool {
  left.links.size == state.held.size
    and left.has(state.held.size - 1)
    and every i in 0..state.held.size { left.links[i].is_removed == state.lost.has(state.held[i]) }
}

// It's 0 for the position before the first, which no time precedes.
spec fn time_at(held: [Reading], at: Int) -> Int { held.get(at)?.time else 0 }

// The width of the hole between a reading's neighbors. It changes only when its link does.
spec fn width_at(held: [Reading], edges: Edges, link: Link, at: Int) -> Int {
  opaque

  time = time_at(held, at)
  earliest_from(edges.seen, time, time_at(held, link.after))
    - latest_before(edges.seen, time, max(edges.start, time_at(held, link.before)))
}

spec fn is_current(entry: Candidate, held: [Reading], edges: Edges, left: Chain) -> Bool {
  entry.at < held.size
    and entry.at < left.links.size
    and entry.is_extreme == held[entry.at].is_extreme
    and entry.width == width_at(held, edges, left.links[entry.at], entry.at)
}

spec fn is_queued(at: Int, queue: [Candidate], held: [Reading], edges: Edges, left: Chain) -> Bool {
  any entry in queue { entry.at == at and is_current(entry, held, edges, left) }
}

// Each reading that could go has an entry with its present width, and the newest has none.
spec fn has_all(queue: [Candidate], held: [Reading], edges: Edges, left: Chain) -> Bool {
  (every entry in queue { entry.at < held.size - 1 }) and every at in 0..held.size - 1 {
    if left.has(at) { is_queued(at, queue, held, edges, left) }
  }
}

proof fn width_follows_rule(state: ThinningState, edges: Edges, left: Chain, at: Int) {
  require readings.is_in_order(state.held), edges.are_those_of(state), shows(left, state)
  require left.has(at), at < state.held.size - 1
  claim width_at(state.held, edges, left.links[at], at) == state.width_without(state.held[at])

  held = state.held
  link = left.links[at]
  times = state.edges_without(held[at])
  prove chains.is_linked(left.links, at)
  prove link.after < held.size
  prove times.has(held[link.after].time)
  prove if link.before >= 0 { times.has(held[link.before].time) }
  prove every time in edges.seen { times.has(time) }
  prove every time in times {
    edges.seen.has(time)
      or (link.before >= 0 and time <= held[link.before].time)
      or time >= held[link.after].time
  }

  time = held[at].time
  prove latest_before(times, time, edges.start)
    == latest_before(edges.seen, time, max(edges.start, time_at(held, link.before)))
  prove earliest_from(times, time, held[held.size - 1].time)
    == earliest_from(edges.seen, time, time_at(held, link.after))
}

proof fn extremes_go_last(state: ThinningState, losses: [Reading], capacity: Int) {
  require state.is_in_turn(losses, capacity)
  claim every i, loss in losses {
    every kept in state.held {
      if loss.is_extreme and not losses.has(kept) {
        kept.is_extreme or kept == state.held[state.held.size - 1]
      }
    }
  } by {
    prove state.after(losses[..i]).is_next(loss)
  }
}

proof fn only_newest_is_left(held: [Reading], losses: [Reading]) {
  require readings.is_in_order(held), losses.all_distinct(loss => loss)
  require every loss in losses { held[..held.size - 1].has(loss) }
  claim if not held.is_empty() and every reading in held[..held.size - 1] { losses.has(reading) } {
    size_of(held) - size_of(losses) == size_of([held[held.size - 1]])
  }

  if held.is_empty() { return }
  older = held[..held.size - 1]
  if every reading in older { losses.has(reading) } { prove is_permutation(losses, older) }
}
