// Chooses the readings that a full spool loses under `--when-full oldest`.
import ./eviction { is_newest, size_of_part, size_without, spares_newest, without }
import ./readings { Reading, size_of }
import ./spans { Spans, covers }

// Ordinary readings give way before extremes, and then older before newer.
pub spec fn gives_way_before(a: Reading, b: Reading) -> Bool {
  if a.is_extreme == b.is_extreme { a.id < b.id } else { b.is_extreme }
}

// `held` is oldest first. The oldest ordinary readings go first, and then the oldest extremes.
pub fn choose_losses(held: [Reading], capacity: Size) -> List<Reading> {
  // Each loss is needed: storage is still over its capacity after those before it.
  claim every i in 0..result.size { size_of(held) - size_of(result[..i]) > capacity }

  // What's left fits, provided that the newest reading does.
  claim if held.last() is some(newest) and size_of([newest]) <= capacity {
    size_of(held) - size_of(result) <= capacity
  }

  // The newest reading is never lost, and no extreme is while an ordinary one could be.
  claim every loss in result { held[..held.size - 1].has(loss) }
  claim if result.any(loss => loss.is_extreme) {
    every reading in held[..held.size - 1] { reading.is_extreme or result.has(reading) }
  }

  // The losses are the first to give way, in that order.
  claim if readings.is_in_order(held) {
    (every i in 0..result.size, j in i + 1..result.size { gives_way_before(result[i], result[j]) })
      and every loss in result, reading in held[..held.size - 1] {
        result.has(reading) or gives_way_before(loss, reading)
      }
  }

  if held.is_empty() { return [] }
  older = held[..held.size - 1]
  var losses =
    older.filter(reading => not reading.is_extreme) + older.filter(reading => reading.is_extreme)
  prove if readings.is_in_order(held) {
    every i in 0..losses.size, j in i + 1..losses.size { gives_way_before(losses[i], losses[j]) }
  }

  // If they all went, only the newest would be left.
  prove size_of(held) - size_of(losses) == size_of([held[held.size - 1]]) by {
    prove size_of(losses) == size_of(older)
  }

  var excess = readings.total_size(held) - capacity, count = 0
  while excess > 0 and count < losses.size {
    invariant excess == size_of(held) - size_of(losses[..count]) - capacity
    invariant every i in 0..count { size_of(held) - size_of(losses[..i]) > capacity }

    excess -= losses[count].stored_size()
    count += 1
  }

  losses.truncate(count)
  losses
}

// The newest is spared, and every other reading that's kept outranks those that are lost.
pub spec fn are_first_to_go(lost: Spans, pool: [Reading]) -> Bool {
  spares_newest(lost, pool) and every loss in pool, kept in pool {
    if covers(lost.list, loss.id) and not covers(lost.list, kept.id) {
      is_newest(kept, pool) or gives_way_before(loss, kept)
    }
  }
}

// No loss could have been avoided by dropping just the readings that give way before it.
pub spec fn are_all_needed(lost: Spans, pool: [Reading], capacity: Int) -> Bool {
  every loss in pool {
    if covers(lost.list, loss.id) {
      size_of(pool) - size_of(lost_before(loss, lost, pool)) > capacity
    }
  }
}

pub spec fn lost_before(loss: Reading, lost: Spans, pool: [Reading]) -> List<Reading> {
  pool.filter(other => covers(lost.list, other.id) and gives_way_before(other, loss))
}

// The ids of the readings that have to go. `held` is oldest first.
pub fn ids_to_lose(held: [Reading], capacity: Size) -> Spans {
  proved require readings.is_in_order(held)
  claim if size_of(held) <= capacity {
    every id: Int { not covers(result.list, id) }
  }

  claim every span in result.list { spans.has_times_from(span, held) }
  claim are_first_to_go(result, held)
  claim are_all_needed(result, held, capacity)
  claim if held.is_empty() or size_of([held[held.size - 1]]) <= capacity {
    size_of(without(held, result)) <= capacity
  }

  losses = choose_losses(held, capacity)
  lost = Spans.of_readings(losses)
  proof sizes_by_id(held, losses, lost)
  proof size_without(held, losses, lost)
  lost
}

// The losses have the same sizes whether they're listed, or picked out of `held` by their ids.
proof fn sizes_by_id(held: [Reading], losses: [Reading], lost: Spans) {
  require readings.is_in_order(held), every loss in losses { held.has(loss) }
  require every i in 0..losses.size, j in i + 1..losses.size {
    gives_way_before(losses[i], losses[j])
  }

  require every reading in held { covers(lost.list, reading.id) == losses.has(reading) }
  claim every i, loss in losses {
    size_of(lost_before(loss, lost, held)) == size_of(losses[..i])
  } by {
    filter_same(
      held,
      other => covers(lost.list, other.id) and gives_way_before(other, loss),
      other => losses[..i].has(other),
    )
    size_of_part(held, losses[..i])
  }
}
