// Orders ordinary readings by repeatedly halving the widest gap in what the shore has seen.
import ./readings { Time }

// A time at which the shore has a reading, or else one at which a reading waits to be sent.
pub data Point { time: Time, is_seen: Bool }

// Two seen points with only waiting ones between them. `left` and `right` are their positions.
pub data Gap { left: Size, right: Size, width: Time }

// The position of the point that was chosen, and the gap that it was in.
pub data Choice { at: Size, gap: Gap }

pub spec fn is_in_order(points: [Point]) -> Bool {
  every i in 0..points.size, j in i..points.size { points[i].time <= points[j].time }
}

// A gap with nothing waiting in it can't be filled, so it doesn't count.
pub spec fn is_gap(points: [Point], left: Int, right: Int) -> Bool {
  0 <= left
    and left + 1 < right < points.size
    and points[left].is_seen
    and points[right].is_seen
    and every i in left + 1..right { not points[i].is_seen }
}

// How unevenly the point at `at` would divide the gap.
spec fn imbalance(points: [Point], gap: Gap, at: Int) -> Int {
  (2 * points[at].time - points[gap.left].time - points[gap.right].time).abs()
}

// No point in the gap is nearer to its middle, and none that's as near is earlier.
pub spec fn is_middle(points: [Point], gap: Gap, at: Int) -> Bool {
  gap.left < at < gap.right < points.size and every i in gap.left + 1..gap.right {
    imbalance(points, gap, at) < imbalance(points, gap, i)
      or (imbalance(points, gap, at) == imbalance(points, gap, i)
        and points[at].time <= points[i].time)
  }
}

spec fn width_of(points: [Point], left: Int, right: Int) -> Int {
  points[right].time - points[left].time
}

spec fn is_true_gap(points: [Point], gap: Gap) -> Bool {
  is_gap(points, gap.left, gap.right) and gap.width == width_of(points, gap.left, gap.right)
}

// No gap is wider, and none that's as wide is earlier.
pub spec fn is_widest(points: [Point], gap: Gap) -> Bool {
  is_true_gap(points, gap) and every left: Size, right: Size {
    if is_gap(points, left, right) {
      width_of(points, left, right) < gap.width
        or (width_of(points, left, right) == gap.width and gap.left <= left)
    }
  }
}

fn comes_first(a: Gap, b: Gap) -> Bool {
  a.width > b.width or (a.width == b.width and a.left < b.left)
}

// The queue has each of the timeline's gaps once, and nothing else.
pub type Timeline { pub readonly points: List<Point>, queue: Heap<Gap> }
  claim is_in_order(@points)
  claim is_heap(@queue.items(), comes_first)
  claim every gap: Gap {
    @queue.items().count_of(gap) == if is_true_gap(@points, gap) { 1 } else { 0 }
  }

pub fn Timeline.new(take points: List<Point>) -> Timeline {
  proved require is_in_order(points)
  claim result.points == old points

  var queue = Heap<Gap>(), last_seen: Size? = none
  for at, point in points {
    invariant if last_seen is some(left) {
      left < at and points[left].is_seen and every i in left + 1..at { not points[i].is_seen }
    } else {
      every i in 0..at { not points[i].is_seen }
    }

    // The queue has the gaps that end before this point.
    invariant every gap: Gap {
      queue.items().count_of(gap) == if is_true_gap(points, gap) and gap.right < at { 1 } else { 0 }
    }

    if not point.is_seen { continue }
    if last_seen is some(left) { enqueue(edit queue, points, left, at) }
    last_seen = at
  }

  Timeline { points, queue }
}

fn enqueue(edit queue: Heap<Gap>, points: [Point], left: Size, right: Size) {
  proved require left < right < points.size
  claim if is_heap((old queue).items(), comes_first) { is_heap(queue.items(), comes_first) }
  claim every gap: Gap {
    is_new = gap.left == left and gap.right == right and gap.width == width_of(points, left, right)
    added = if is_new and left + 1 < right { 1 } else { 0 }
    queue.items().count_of(gap) == (old queue).items().count_of(gap) + added
  }

  if left + 1 < right {
    queue.push(Gap { left, right, width: points[right].time - points[left].time }, comes_first)
  }
}

// The waiting point that's nearest to the middle of the gap, or the earlier of two.
fn middle_of(points: [Point], gap: Gap) -> Size {
  proved require is_in_order(points) and is_gap(points, gap.left, gap.right)
  claim is_middle(points, gap, result)

  start = points[gap.left].time
  end = points[gap.right].time
  waiting = points[gap.left + 1..gap.right]
  after = gap.left + 1 + waiting.partition_point(point => point.time - start < end - point.time)
  before = after - 1
  if after == gap.right { return before }
  if before == gap.left { return after }
  if end - points[before].time <= points[after].time - start { before } else { after }
}

// Chooses the next point to send, and counts it as seen from now on.
pub fn Timeline.halve_widest_gap(edit self) -> Choice? {
  spec was = old @points

  // It stops only when no gap is left.
  claim if result is none {
    @points == was and every left: Size, right: Size { not is_gap(was, left, right) }
  }

  // It chooses the middle of the widest gap, and only that point changes.
  claim if result is some(Choice { at, gap }) {
    is_widest(was, gap)
      and is_middle(was, gap, at)
      and @points == was.with_item_at(at, Point { time: was[at].time, is_seen: true })
  }

  prove every left: Size, right: Size {
    if is_gap(@points, left, right) {
      @queue.items().has(Gap { left, right, width: width_of(@points, left, right) })
    }
  }

  gap = try @queue.pop(comes_first)
  at = middle_of(@points, gap)
  @points[at].is_seen = true
  enqueue(edit @queue, @points, gap.left, at)
  enqueue(edit @queue, @points, at, gap.right)
  Choice { at, gap }
}
