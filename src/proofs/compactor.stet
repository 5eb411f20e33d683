// How each round of a compaction moves readings and frees bytes.
part of compactor

spec fn known_from(segments: [Segment]) -> List<Known> {
  segments.map(segment => Known { extent: segment.extent, readings: segment.readings })
}

spec fn as_loaded(backlog: Backlog) -> List<Known> { known_from(backlog.segments) }

spec fn segments_in(backlog: Backlog, round: [Size]) -> List<Segment> {
  backlog.segments.filter(segment => round.has(segment.extent.number))
}

spec fn survivors_of(backlog: Backlog, round: [Size]) -> List<Reading> {
  backlog.held_among(backlogs.stored_in(segments_in(backlog, round)))
}

spec fn waste_in(backlog: Backlog, round: [Size]) -> Int {
  segments_in(backlog, round).sum(segment => segment.extent.size)
    - size_of(survivors_of(backlog, round))
}

spec fn without(known: [Known], numbers: [Size]) -> List<Known> {
  known.filter(segment => not numbers.has(segment.extent.number))
}

spec fn only(known: [Known], numbers: [Size]) -> List<Known> {
  known.filter(segment => numbers.has(segment.extent.number))
}

spec fn planned_in(known: [Known], planned: Set<Size>) -> List<Known> {
  known.filter(segment => planned.has(segment.extent.number))
}

// The planned segments that haven't been retired yet are just as they were loaded.
spec fn are_untouched(known: [Known], backlog: Backlog, planned: Set<Size>, done: [Size]) -> Bool {
  opaque

  planned_in(known, planned) == without(planned_in(as_loaded(backlog), planned), done)
}

proof fn known_matches(segments: [Segment]) {
  claim readings_in(known_from(segments)) == backlogs.stored_in(segments)
  claim manifests.size_of(extents_of(known_from(segments)))
    == segments.sum(segment => segment.extent.size)
}

proof fn held_sizes_add_up(backlog: Backlog, segments: [Segment]) {
  claim size_of(backlog.held_among(backlogs.stored_in(segments)))
    == segments.sum(segment => size_of(backlog.held_among(segment.readings)))

  if not segments.is_empty() { held_sizes_add_up(backlog, segments[..segments.size - 1]) }
}

spec fn are_usages_of(usages: [Usage], backlog: Backlog) -> Bool {
  usages.size == backlog.segments.size and every i, segment in backlog.segments {
    usages[i].number == segment.extent.number
      and usages[i].size == segment.extent.size
      and usages[i].held_size == size_of(backlog.held_among(segment.readings))
  }
}

proof fn starts_as_loaded(backlog: Backlog, usages: [Usage], planned: Set<Size>) {
  require are_usages_of(usages, backlog)
  claim extents_of(as_loaded(backlog)) == backlog.extents()
  claim keeps_held(as_loaded(backlog), backlog)
  claim are_untouched(as_loaded(backlog), backlog, planned, [])
  claim manifests.size_of(backlog.extents()) == compaction.size_after(usages, [])
  claim usages.sum(usage => usage.held_size) == size_of(backlog.all_held())

  known_matches(backlog.segments)
  held_sizes_add_up(backlog, backlog.segments)
}

proof fn round_is_new(rounds: [List<Size>], at: Int) {
  spec all = compaction.numbers_in(rounds)

  require 0 <= at < rounds.size, all.all_distinct(number => number)

  spec done = compaction.numbers_in(rounds[..at])
  claim every number in rounds[at] { all.has(number) and not done.has(number) }
  claim compaction.numbers_in(rounds[..at + 1]) == done + rounds[at]
}

proof fn round_frees(backlog: Backlog, usages: [Usage], done: [Size], round: [Size]) {
  require are_usages_of(usages, backlog), every number in round { not done.has(number) }
  claim compaction.size_after(usages, done + round)
    == compaction.size_after(usages, done) - waste_in(backlog, round)

  held_sizes_add_up(backlog, segments_in(backlog, round))
  freed =
    usages.sum(usage => if round.has(usage.number) { usage.size - usage.held_size } else { 0 })
  prove compaction.size_after(usages, done + round) == compaction.size_after(usages, done) - freed
  prove freed == backlog.segments.sum(segment => if round.has(segment.extent.number) {
    segment.extent.size - size_of(backlog.held_among(segment.readings))
  } else {
    0
  })
}

proof fn splits_in_two(known: [Known], round: [Size]) {
  claim every reading: Reading {
    readings_in(known).count_of(reading)
      == readings_in(without(known, round)).count_of(reading)
        + readings_in(only(known, round)).count_of(reading)
  }

  claim manifests.size_of(extents_of(known))
    == manifests.size_of(extents_of(without(known, round)))
      + manifests.size_of(extents_of(only(known, round)))

  if not known.is_empty() { splits_in_two(known[..known.size - 1], round) }
}

proof fn filters_commute(known: [Known], planned: Set<Size>, round: [Size]) {
  require every number in round { planned.has(number) }
  claim only(known, round) == only(planned_in(known, planned), round)
  claim planned_in(without(known, round), planned) == without(planned_in(known, planned), round)
  claim extents_of(without(known, round))
    == extents_of(known).filter(extent => not round.has(extent.number))

  if not known.is_empty() { filters_commute(known[..known.size - 1], planned, round) }
}

proof fn rounds_are_apart(known: [Known], planned: Set<Size>, done: [Size], round: [Size]) {
  spec left = without(planned_in(known, planned), done)

  require every number in round { planned.has(number) and not done.has(number) }

  claim only(left, round) == only(known, round)
  claim without(left, round) == without(planned_in(known, planned), done + round)

  if not known.is_empty() {
    rounds_are_apart(known[..known.size - 1], planned, done, round)
  }
}

proof fn round_as_loaded(segments: [Segment], round: [Size]) {
  claim only(known_from(segments), round)
    == known_from(segments.filter(segment => round.has(segment.extent.number)))

  if not segments.is_empty() { round_as_loaded(segments[..segments.size - 1], round) }
}

proof fn retiring_leaves(
  known: [Known],
  backlog: Backlog,
  planned: Set<Size>,
  done: [Size],
  round: [Size],
) {
  spec kept = without(known, round)

  require keeps_held(known, backlog), are_untouched(known, backlog, planned, done)
  require every number in round { planned.has(number) and not done.has(number) }

  claim extents_of(kept) == extents_of(known).filter(extent => not round.has(extent.number))
  claim are_untouched(kept, backlog, planned, done + round)
  claim is_permutation(
    backlog.held_among(readings_in(kept) + survivors_of(backlog, round)),
    backlog.all_held(),
  )
  claim manifests.size_of(extents_of(kept)) + size_of(survivors_of(backlog, round))
    == manifests.size_of(extents_of(known)) - waste_in(backlog, round)

  filters_commute(known, planned, round)
  rounds_are_apart(as_loaded(backlog), planned, done, round)
  round_as_loaded(backlog.segments, round)
  splits_in_two(known, round)
  known_matches(segments_in(backlog, round))
}

proof fn growth_leaves_untouched(
  now: [Known],
  was: [Known],
  first_new_number: Int,
  planned: Set<Size>,
) {
  require packing.has_grown_from(now, was, first_new_number)
  require every number in planned { number < first_new_number }
  require if was.last() is some(last) { not planned.has(last.extent.number) }
  claim planned_in(now, planned) == planned_in(was, planned)
}
