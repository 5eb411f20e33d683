// Chooses the segments to compact. Compacting one copies its held readings to the end of the spool,
// and then removes its file.

// A segment's size, and how much of that is readings that are still held.
pub data Usage { number: Size, size: Size, held_size: Size, is_damaged: Bool = false }
  where held_size <= size

fn Usage.waste(self) -> Int { @size - @held_size }

// Whether it's compacted even when there's room to spare.
fn Usage.is_due(self) -> Bool { @is_damaged or @waste() > @held_size }

// What the segments take once those with these numbers have been compacted.
pub spec fn size_after(segments: [Usage], numbers: [Size]) -> Int {
  segments.sum(segment => if numbers.has(segment.number) {
    segment.held_size
  } else {
    segment.size
  })
}

// Every segment that's damaged or mostly waste is compacted, and no sound one that has no waste.
// The segments then fit the capacity if the held readings do.
pub spec fn frees_enough(numbers: [Size], segments: [Usage], capacity: Int) -> Bool {
  (every segment in segments {
    if segment.is_damaged or 2 * segment.held_size < segment.size { numbers.has(segment.number) }
  })
    and (every number in numbers {
      segments.any(
        segment => segment.number == number
          and (segment.is_damaged or segment.held_size < segment.size)
      )
    })
    and if segments.sum(segment => segment.held_size) <= capacity {
      size_after(segments, numbers) <= capacity
    }
}

pub spec fn numbers_in(rounds: [List<Size>]) -> List<Size> { rounds.flat_map(round => round) }

spec fn numbers_of(segments: [Usage]) -> List<Size> { segments.map(segment => segment.number) }

// The segments that are due, and as many more as it takes to fit within the capacity.
fn choose(segments: [Usage], capacity: Size) -> List<Usage> {
  proved require segments.all_distinct(segment => segment.number)
  claim result.all_distinct(segment => segment.number)
  claim frees_enough(numbers_of(result), segments, capacity)

  var chosen = List<Usage>(), total = segments.sum(segment => Int(segment.size))
  by_waste = segments.sorted_by(segment => -segment.waste())
  prove by_waste.all_distinct(segment => segment.number)
  for at, segment in by_waste {
    invariant chosen.all_distinct(done => done.number)
    invariant every done in chosen {
      by_waste[..at].has(done) and (done.is_damaged or done.held_size < done.size)
    }

    invariant every done in by_waste[..at] {
      if done.is_due() { chosen.has(done) }
    }

    invariant total == size_after(by_waste, numbers_of(chosen))
    invariant total <= capacity
      or total <= by_waste[..at].sum(done => done.held_size) + by_waste[at..].sum(left => left.size)

    if segment.is_due() or (total > capacity and segment.waste() > 0) {
      proof one_more_frees_its_waste(by_waste, chosen, at)
      chosen.push(segment)
      total -= segment.waste()
    }
  }

  chosen
}

proof fn one_more_frees_its_waste(segments: [Usage], chosen: [Usage], at: Int) {
  require 0 <= at < segments.size, segments.all_distinct(segment => segment.number)
  require every segment in chosen { segment.number != segments[at].number }
  claim size_after(segments, numbers_of(chosen + [segments[at]]))
    == size_after(segments, numbers_of(chosen)) - segments[at].waste()
}

// Returns the segments' numbers in rounds, each of which is committed by itself. The first frees
// those with nothing to copy. Each of the others copies up to a segment's worth, plus what earlier
// rounds have freed. So the disk needs just one spare segment, and the manifest is seldom
// rewritten.
pub fn plan(segments: [Usage], capacity: Size, segment_size: Size) -> List<List<Size>> {
  proved require segments.all_distinct(segment => segment.number)
  claim numbers_in(result).all_distinct(number => number)
  claim frees_enough(numbers_in(result), segments, capacity)

  chosen = choose(segments, capacity)
  spec numbers = numbers_of(chosen)
  by_size = chosen.sorted_by(segment => segment.held_size)
  var rounds = List<List<Size>>(), room = 0, freed = 0
  for at, segment in by_size {
    invariant numbers_in(rounds) == numbers_of(by_size[..at])

    if rounds.is_empty() or segment.held_size > room {
      rounds.push([])
      room = if segment.held_size == 0 { 0 } else { segment_size + freed }
    }

    rounds[rounds.size - 1].push(segment.number)
    room -= segment.held_size
    freed += segment.waste()
  }

  prove every number: Size { numbers_in(rounds).has(number) == numbers.has(number) }
  prove size_after(segments, numbers_in(rounds)) == size_after(segments, numbers)
  rounds
}
