// Five readings of 7 bytes each, of which the first and the third are extremes.
fn ids_lost(capacity: Size) -> List<Int> {
  held = List.filled_by(5, i => Reading { id: i + 1, time: i, is_extreme: i is 0 | 2 })
  choose_losses(held, capacity).map(reading => Int(reading.id))
}

expect ids_lost(35).is_empty()
expect ids_lost(34) == [2]
expect ids_lost(21) == [2, 4]
expect ids_lost(20) == [2, 4, 1]
expect ids_lost(7) == [2, 4, 1, 3]
expect choose_losses([], 0).is_empty()
