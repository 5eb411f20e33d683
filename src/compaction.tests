type HeldSize = Int where 0 <= it <= 100

// Segments of 100 bytes, numbered from 1.
fn usages(held_sizes: [HeldSize]) -> List<Usage> {
  List.filled_by(held_sizes.size, i => Usage { number: i + 1, size: 100, held_size: held_sizes[i] })
}

test "with room to spare, only segments that are more than half waste are compacted" {
  expect plan(usages([50, 49, 100]), 1000, 100) == [[2]]
}

test "a damaged segment is compacted, however little of it is waste" {
  var segments = usages([100, each(90, 100)])
  segments[1].is_damaged = true
  expect plan(segments, 1000, 100) == [[2]]
}

test "without room, the most wasteful go too, until the rest fit" {
  expect plan(usages([90, 70, 80, 100]), 370, 100) == [[2]]
  expect plan(usages([90, 70, 80, 100]), 369, 100) == [[2], [3]]
}

test "empty segments are freed before anything is copied" {
  expect plan(usages([40, 0, 40, 0, 40]), 1000, 100) == [[2, 4], [1, 3, 5]]
}

test "a round can use the room that earlier ones have freed" {
  expect plan(usages(List.filled(8, 40)), 1000, 100) == [[1, 2], [3, 4, 5, 6, 7], [8]]
}

test "the segments fit afterward if their readings do" (held_sizes: List<HeldSize>, spare: u8) {
  capacity = held_sizes.sum(size => Int(size)) + spare
  rounds = plan(usages(held_sizes), capacity, 100)

  // A round's copies are written before its segments are removed.
  var on_disk = 100 * held_sizes.size
  for round in rounds {
    on_disk += round.sum(number => Int(held_sizes[number - 1]))
    expect on_disk <= 100 * (held_sizes.size + 1)
    on_disk -= 100 * round.size
  }

  size_after = usages(held_sizes).sum(segment => {
    if rounds.any(round => round.has(segment.number)) { Int(segment.held_size) } else { 100 }
  })

  expect size_after <= capacity
}

test "a long backlog that a contact has thinned is compacted in a few rounds" {
  expect plan(usages(List.filled(5000, 40)), 500_000, 100).size <= 20
}

test "twice as many segments take only a few more rounds, however little each frees" {
  waste = each(1..=100)
  fewer = plan(usages(List.filled(2000, 100 - waste)), 0, 100)
  more = plan(usages(List.filled(4000, 100 - waste)), 0, 100)
  expect more.size - fewer.size <= 100 / waste + 1
}
