// The stretches of time from which the shore will never get a reading.
import ./manifests { Added }
import ./readings { Id, Time }
import ./spans { Spans }

// A whole run of lost or damaged ids, and the times of the readings on either side of it.
pub data Hole { first: Id, last: Id, from: Time, to: Time }

// `kept` has the readings that are held or acknowledged. The earliest hole wins a tie.
pub fn widest(kept: Spans, added: Added) -> Hole? {
  var found = List<Hole>(), seen = 0, from = added.first_time
  for span in kept.list {
    if seen + 1 < span.first {
      found.push(Hole { first: seen + 1, last: span.first - 1, from, to: span.first_time })
    }

    (seen, from) = (span.last, span.last_time)
  }

  if seen < added.last_id {
    found.push(Hole { first: seen + 1, last: added.last_id, from, to: added.last_time })
  }

  found.min_by(hole => (hole.from - hole.to, hole.first))
}
