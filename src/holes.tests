import ./readings { Reading }

// Readings were added at these times, and those with these ids are held or acknowledged.
fn widest_among(times: [Time], ids: [Id]) -> Text {
  kept = Spans.of_readings(ids.map(id => Reading { id, time: times[id - 1] }))
  added = Added { first_time: times[0], last_time: times[times.size - 1], last_id: times.size }
  hole = widest(kept, added) else return "none"
  "{hole.from} to {hole.to}"
}

expect widest_among([10, 20, 900], [1, 2, 3]) == "none"
expect widest_among([10, 20, 30, 40, 50], [1, 3, 5]) == "10 to 30"
expect widest_among([10, 20, 30, 40, 51], [1, 3, 5]) == "30 to 51"
expect widest_among([10, 11, 12, 13, 50, 60], [1, 4, 6]) == "13 to 60"

// A hole can include the first reading, the last or both.
expect widest_among([10, 20, 30], [2, 3]) == "10 to 20"
expect widest_among([10, 20, 30], [1, 2]) == "20 to 30"
expect widest_among([10], []) == "10 to 10"
expect widest_among([0, Int.max_value()], []) == "0 to {Int.max_value()}"
