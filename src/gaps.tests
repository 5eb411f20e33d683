// The times that are chosen, in order, when only `seen` have been seen at first.
fn order_of(seen: [Time], waiting: [Time]) -> List<Time> {
  points = seen.map(time => Point { time, is_seen: true })
    + waiting.map(time => Point { time, is_seen: false })
  var timeline = Timeline.new(points.sorted_by(point => point.time)), order = List<Time>()
  while timeline.halve_widest_gap() is some(choice) { order.push(timeline.points[choice.at].time) }
  order
}

test "even readings go by halves, then quarters, and earlier gaps win ties" {
  expect order_of([0, 8], [1, 2, 3, 4, 5, 6, 7]) == [4, 2, 6, 1, 3, 5, 7]
}

test "width is time, and not a count of readings" {
  expect order_of([0, 10, 100], [1, 2, 3, 4, 5, 50]) == [50, 5, 2, 3, 1, 4]
}

test "a gap with nothing to send is passed over" { expect order_of([0, 100, 104], [102]) == [102] }

test "of two readings as near to the middle, the earlier goes first" {
  expect order_of([0, 10], [4, 6]) == [4, 6]
}

test "times far in the future don't overflow" {
  last = Int.max_value()
  expect order_of([0, last], [1, last / 2, last - 1]) == [last / 2, last - 1, 1]
}

test "an empty timeline has no gap" { expect order_of([], []).is_empty() }
