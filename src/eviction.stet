// Chooses the readings that give way when storage is full.
import ./readings { Reading, size_of }

// `held` is oldest first. The oldest ordinary readings go first, and then the oldest extremes.
pub fn choose_losses(held: [Reading], capacity: Size) -> List<Reading> {
  // Each loss is needed: storage is still over its capacity after those before it.
  claim every i in 0..result.size { size_of(held) - size_of(result[..i]) > capacity }

  // What's left fits, provided that the newest reading does.
  claim if held.last() is some(newest) and size_of([newest]) <= capacity {
    size_of(held) - size_of(result) <= capacity
  }

  // The newest reading is never lost, and no extreme is while an ordinary one could be.
  claim every loss in result { held[..held.size - 1].has(loss) }
  claim if result.any(loss => loss.is_extreme) {
    every reading in held[..held.size - 1] { reading.is_extreme or result.has(reading) }
  }

  if held.is_empty() { return [] }
  older = held[..held.size - 1]
  var losses =
    older.filter(reading => not reading.is_extreme) + older.filter(reading => reading.is_extreme)
  var excess = readings.total_size(held) - capacity, count = 0
  while excess > 0 and count < losses.size {
    invariant excess == size_of(held) - size_of(losses[..count]) - capacity
    invariant every i in 0..count { size_of(held) - size_of(losses[..i]) > capacity }

    excess -= losses[count].stored_size()
    count += 1
  }

  losses.truncate(count)
  losses
}
