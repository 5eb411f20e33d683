// The stretches of time from which the shore will never get a reading.
import ./manifests { Added }
import ./readings { Id, Time }
import ./spans { Span, Spans, covers }

// A whole run of lost or damaged ids, and the times of the readings on either side of it.
pub data Hole { first: Id, last: Id, from: Time, to: Time }

// None of its ids is kept, and on each side is a kept reading, or else the end of all that were
// added.
pub spec fn is_hole(hole: Hole, kept: [Span], added: Added) -> Bool {
  hole.first <= hole.last
    and (every id in hole.first..=hole.last { not covers(kept, id) })
    and ((hole.first == 1 and hole.from == added.first_time)
      or kept.any(span => span.last == hole.first - 1 and span.last_time == hole.from))
    and ((hole.last == added.last_id and hole.to == added.last_time)
      or kept.any(span => span.first == hole.last + 1 and span.first_time == hole.to))
}

// `kept` has the readings that are held or acknowledged. The earliest hole wins a tie.
pub fn widest(kept: Spans, added: Added) -> Hole? {
  claim if result is some(hole) { is_hole(hole, kept.list, added) }
  claim if result is none {
    every id in 1..=added.last_id { covers(kept.list, id) }
  }

  claim if kept.list.all(span => span.last <= added.last_id) {
    every other: Hole {
      if is_hole(other, kept.list, added) {
        result is some(hole)
          and (hole.from - hole.to, hole.first) <= (other.from - other.to, other.first)
      }
    }
  }

  var found = List<Hole>(), seen = 0, from = added.first_time
  for at, span in kept.list {
    invariant if at == 0 {
      seen == 0 and from == added.first_time
    } else {
      seen == kept.list[at - 1].last and from == kept.list[at - 1].last_time
    }

    invariant every hole in found { is_hole(hole, kept.list, added) }
    invariant if found.is_empty() {
      every id in 1..=seen { covers(kept.list, id) }
    }

    invariant every other: Hole {
      if is_hole(other, kept.list, added) and other.first <= seen < added.last_id + 1 {
        found.has(other)
      }
    }

    prove every other: Hole {
      if is_hole(other, kept.list, added) and seen < other.first <= span.last <= added.last_id {
        other.first == seen + 1
          and other.last == span.first - 1
          and other.from == from
          and other.to == span.first_time
      }
    } by {
      prove covers(kept.list, span.first)
    }

    if seen + 1 < span.first {
      found.push(Hole { first: seen + 1, last: span.first - 1, from, to: span.first_time })
    }

    (seen, from) = (span.last, span.last_time)
  }

  if seen < added.last_id {
    found.push(Hole { first: seen + 1, last: added.last_id, from, to: added.last_time })
  }

  found.min_by(hole => (hole.from - hole.to, hole.first))
}
