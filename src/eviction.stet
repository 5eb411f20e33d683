// What's true of a full spool's losses under either setting. It's only for claims. The readings are
// chosen in src/oldest_first.stet or src/thinning.stet.
import ./readings { Reading, size_of }
import ./spans { Spans, covers }

pub spec fn without(list: [Reading], ids: Spans) -> List<Reading> {
  list.filter(reading => not covers(ids.list, reading.id))
}

pub spec fn is_newest(reading: Reading, list: [Reading]) -> Bool {
  every other in list { other.id <= reading.id }
}

// Only readings of `pool` are lost, and never the newest.
pub spec fn spares_newest(lost: Spans, pool: [Reading]) -> Bool {
  every id: Int {
    if covers(lost.list, id) {
      any loss in pool { loss.id == id and not is_newest(loss, pool) }
    }
  }
}

// Nor is an extreme lost while an ordinary reading could be.
pub spec fn spares_newest_and_extremes(lost: Spans, pool: [Reading]) -> Bool {
  spares_newest(lost, pool) and every loss in pool, kept in pool {
    if loss.is_extreme and covers(lost.list, loss.id) and not covers(lost.list, kept.id) {
      is_newest(kept, pool) or kept.is_extreme
    }
  }
}

pub proof fn size_without(held: [Reading], losses: [Reading], lost: Spans) {
  require readings.is_in_order(held), every loss in losses { held.has(loss) }
  require losses.all_distinct(loss => loss)
  require every reading in held { covers(lost.list, reading.id) == losses.has(reading) }
  claim size_of(without(held, lost)) == size_of(held) - size_of(losses) by {
    filter_sum(held, reading => losses.has(reading), reading => readings.record_of(reading).size)
    size_of_part(held, losses)
  }
}

pub proof fn size_of_part(whole: [Reading], part: [Reading]) {
  require whole.all_distinct(reading => reading), part.all_distinct(reading => reading)
  require every reading in part { whole.has(reading) }
  claim size_of(whole.filter(reading => part.has(reading))) == size_of(part)

  picked = whole.filter(reading => part.has(reading))
  prove picked.all_distinct(reading => reading)
  prove is_permutation(picked, part)
}
