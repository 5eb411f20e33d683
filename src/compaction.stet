// Chooses the segments to compact. Compacting one copies its held readings to the end of the spool,
// and then removes its file.

// A segment's size, and how much of that is readings that are still held.
pub data Usage { number: Size, size: Size, held_size: Size }

fn Usage.waste(self) -> Int { @size - @held_size }

fn Usage.is_mostly_waste(self) -> Bool { @waste() > @held_size }

// The segments that are mostly waste, and as many more as it takes to fit within the capacity.
fn choose(segments: [Usage], capacity: Size) -> List<Usage> {
  var chosen = List<Usage>(), total = segments.sum(segment => Int(segment.size))
  for segment in segments.sorted_by(segment => -segment.waste()) {
    if segment.is_mostly_waste() or (total > capacity and segment.waste() > 0) {
      chosen.push(segment)
      total -= segment.waste()
    }
  }

  chosen
}

// Returns the segments' numbers in rounds, each of which is committed by itself. The first frees
// those with nothing to copy. The others copy no more than a segment's worth each, so compaction
// needs little spare room on the disk.
pub fn plan(segments: [Usage], capacity: Size, segment_size: Size) -> List<List<Size>> {
  var rounds = List<List<Size>>(), room = 0
  for segment in choose(segments, capacity).sorted_by(segment => segment.held_size) {
    if rounds.is_empty() or segment.held_size > room {
      rounds.push([])
      room = if segment.held_size == 0 { 0 } else { segment_size }
    }

    rounds[rounds.size - 1].push(segment.number)
    room -= segment.held_size
  }

  rounds
}
