// Why the choices on a timeline, which go by position, follow the rule in contacts.stet.
part of batches

// The seen points are the contact's edges, and the others are its waiting readings.
spec fn has_times_of(points: [Point], contact: Contact) -> Bool {
  (every point in points {
    if point.is_seen {
      contact.is_edge(point.time)
    } else {
      any reading in contact.sendable { contact.is_waiting(reading) and reading.time == point.time }
    }
  })
    and (every time: Time {
      if contact.is_edge(time) { points.has(Point { time, is_seen: true }) }
    })
    and every reading in contact.sendable {
      if contact.is_waiting(reading) { points.has(Point { time: reading.time, is_seen: false }) }
    }
}

// A waiting point comes after any other point that has its time.
spec fn has_waiting_last(points: [Point]) -> Bool {
  every i in 0..points.size, j in i + 1..points.size {
    points[i].is_seen or points[i].time != points[j].time
  }
}

spec fn shows(points: [Point], contact: Contact) -> Bool {
  opaque

  points.size > 0
    and points[0].is_seen
    and points[points.size - 1].is_seen
    and has_waiting_last(points)
    and has_times_of(points, contact)
}

spec fn has_nothing_urgent(contact: Contact) -> Bool {
  not contact.has_news() and every reading in contact.sendable {
    if reading.is_extreme { contact.sent.has(reading) }
  }
}

// The nearest seen points on either side of `at`.
spec fn seen_before(points: [Point], at: Int) -> Int {
  require 0 <= at < points.size, points[0].is_seen
  claim 0 <= result <= at and points[result].is_seen
  claim every i in result + 1..=at { not points[i].is_seen }

  if points[at].is_seen { at } else { seen_before(points, at - 1) }
}

spec fn seen_after(points: [Point], at: Int) -> Int {
  require 0 <= at < points.size, points[points.size - 1].is_seen
  decreases points.size - at
  claim at <= result < points.size and points[result].is_seen
  claim every i in at..result { not points[i].is_seen }

  if points[at].is_seen { at } else { seen_after(points, at + 1) }
}

proof fn gap_is_in_time(points: [Point], contact: Contact, left: Int, right: Int, at: Int) {
  require gaps.is_in_order(points), shows(points, contact)
  require gaps.is_gap(points, left, right), left < at < right
  claim contact.is_gap_around(points[at].time, points[left].time, points[right].time)
}

proof fn choice_outranks(
  points: [Point],
  contact: Contact,
  choice: Choice,
  other: Reading,
  from: Time,
  to: Time,
) {
  require points.size <= 1 << 48, gaps.is_in_order(points), shows(points, contact)
  require gaps.is_widest(points, choice.gap), gaps.is_middle(points, choice.gap, choice.at)
  require contact.is_waiting(other), contact.is_gap_around(other.time, from, to)
  claim contacts.rank(
    points[choice.at].time,
    points[choice.gap.left].time,
    points[choice.gap.right].time,
  ) <= contacts.rank(other.time, from, to)

  prove points.has(Point { time: other.time, is_seen: false })

  if points.find(Point { time: other.time, is_seen: false }) is some(at) {
    (left, right) = (seen_before(points, at), seen_after(points, at))
    gap_is_in_time(points, contact, left, right, at)
    prove from == points[left].time and to == points[right].time
    prove if left == choice.gap.left { right == choice.gap.right }
    prove if left > choice.gap.left { left >= choice.gap.right and from > points[choice.at].time }
  }
}

proof fn choice_is_next(points: [Point], contact: Contact, choice: Choice, reading: Reading) {
  require points.size <= 1 << 48,
    gaps.is_in_order(points),
    shows(points, contact),
    has_nothing_urgent(contact)
  require gaps.is_widest(points, choice.gap), gaps.is_middle(points, choice.gap, choice.at)
  require contact.is_waiting(reading), reading.time == points[choice.at].time
  claim contact.is_next(reading)

  (from, to) = (points[choice.gap.left].time, points[choice.gap.right].time)
  gap_is_in_time(points, contact, choice.gap.left, choice.gap.right, choice.at)
  prove every other in contact.sendable, left: Time, right: Time {
    if contact.is_waiting(other) and contact.is_gap_around(other.time, left, right) {
      contacts.rank(reading.time, from, to) <= contacts.rank(other.time, left, right)
    }
  } by {
    choice_outranks(points, contact, choice, other, left, right)
  }
}

proof fn still_shows(points: [Point], contact: Contact, at: Int, reading: Reading) {
  require readings.is_in_order(contact.sendable),
    shows(points, contact),
    contact.is_waiting(reading)
  require 0 <= at < points.size, points[at] == Point { time: reading.time, is_seen: false }
  claim shows(
    points.with_item_at(at, Point { time: reading.time, is_seen: true }),
    contact.after(contact.sent + [reading]),
  )
}

proof fn no_gap_leaves_nothing(points: [Point], contact: Contact) {
  require points.size <= 1 << 48, shows(points, contact)
  require every left: Size, right: Size { not gaps.is_gap(points, left, right) }
  claim every reading in contact.sendable { contact.sent.has(reading) }

  prove every at in 0..points.size { points[at].is_seen }
}

spec fn point_of(reading: Reading, contact: Contact) -> Point {
  Point { time: reading.time, is_seen: contact.sent.has(reading) }
}

proof fn has_every_point(edges: [Point], contact: Contact) {
  spec points = edges + contact.sendable.map(reading => point_of(reading, contact))

  require readings.is_in_order(contact.sendable),
    every reading in contact.sent { contact.sendable.has(reading) }
  require every point in edges { point.is_seen and contact.is_edge(point.time) }
  require edges.has(Point { time: contact.start, is_seen: true })
  require every span in contact.acknowledged {
    edges.has(Point { time: span.first_time, is_seen: true })
      and edges.has(Point { time: span.last_time, is_seen: true })
  }

  claim has_times_of(points, contact)
  claim has_waiting_last(points)
}

proof fn sorted_points_show(unsorted: [Point], points: [Point], contact: Contact) {
  require has_times_of(unsorted, contact), is_permutation(points, unsorted)
  require gaps.is_in_order(points), has_waiting_last(points)
  require readings.is_in_order(contact.sendable),
    every reading in contact.sendable { contact.start <= reading.time }
  require if contact.sendable.last() is some(newest) {
    contact.sent.has(newest) or contact.acknowledged.any(span => span.last_time > newest.time)
  }

  claim shows(points, contact)

  prove has_times_of(points, contact)
  prove contact.is_edge(contact.start)
  prove every span in contact.acknowledged { contact.is_edge(span.last_time) }
}
