// Carries out a compaction, a round at a time.
part proofs/compactor

import ./backlogs { Backlog, Segment }
import ./compaction { Usage }
import ./manifests { Manifest }
import ./packing { Known, extents_of, readings_in }
import ./readings { Reading, size_of }
import ./stores { LockedStore }

// The segments have each of the backlog's held readings exactly as often as it does.
spec fn keeps_held(known: [Known], backlog: Backlog) -> Bool {
  opaque

  is_permutation(backlog.held_among(readings_in(known)), backlog.all_held())
}

spec fn differs_only_in_segments(next: Manifest, was: Manifest) -> Bool {
  next == Manifest { ..was, segments: next.segments, next_file_number: next.next_file_number }
    and next.next_file_number >= was.next_file_number
}

pub fn compact(edit store: LockedStore, backlog: Backlog) {
  spec capacity = old store.manifest.capacity
  proved require backlog.extents() == store.manifest.segments

  // The segments end up within the capacity, if the held readings are.
  claim if succeeds and size_of(backlog.all_held()) <= capacity {
    manifests.size_of(store.manifest.segments) <= capacity
  }

  // Whenever it's interrupted, the manifest is one that `commit` has allowed.
  claim never uses files except [
    commit,
    packing.append_and_track,
    LockedStore.remove_unlisted_files,
  ]

  usages = backlog.segments.map(segment => backlog.usage(segment))
  rounds = compaction.plan(usages, store.manifest.capacity, store.manifest.segment_size)
  planned = Set.of(rounds.flat_map(round => round))
  var known: ProofOnly<List<Known>> = proof_only(as_loaded(backlog))
  proof starts_as_loaded(backlog, usages, planned)

  store.remove_unlisted_files()
  for at, round in rounds {
    spec done = compaction.numbers_in(rounds[..at])

    invariant extents_of(known) == store.manifest.segments and keeps_held(known, backlog)
    invariant every number in planned { number < store.manifest.next_file_number }
    invariant are_untouched(known, backlog, planned, done)
    invariant manifests.size_of(store.manifest.segments) == compaction.size_after(usages, done)

    proof round_is_new(rounds, at)
    proof round_frees(backlog, usages, done, round)
    compact_round(edit store, backlog, round, planned, proof_only(done), edit known)
  }
}

// Retires the segments in `round`. Of those that are `planned`, earlier rounds retired `done`.
fn compact_round(
  edit store: LockedStore,
  backlog: Backlog,
  round: [Size],
  planned: Set<Size>,
  done: ProofOnly<List<Size>>,
  edit known: ProofOnly<List<Known>>,
) {
  proved require extents_of(known) == store.manifest.segments and keeps_held(known, backlog)
  proved require every number in planned { number < store.manifest.next_file_number }
  proved require every number in round { planned.has(number) and not done.has(number) }
  proved require are_untouched(known, backlog, planned, done)
  claim if succeeds {
    extents_of(known) == store.manifest.segments and keeps_held(known, backlog)
  }

  claim if succeeds { differs_only_in_segments(store.manifest, old store.manifest) }
  claim if succeeds { are_untouched(known, backlog, planned, done + round) }
  claim if succeeds {
    manifests.size_of(store.manifest.segments)
      == manifests.size_of(old store.manifest.segments) - waste_in(backlog, round)
  }

  retired = Set.of(round)
  retiring = backlog.segments.filter(segment => retired.has(segment.extent.number))
  prove retiring == segments_in(backlog, round)
  survivors = backlog.held_in_all(retiring)

  var next = copy store.manifest
  next.segments.retain(extent => not retired.has(extent.number))
  proof retiring_leaves(known, backlog, planned, done, round)
  prove next.segments == store.manifest.segments.filter(extent => not round.has(extent.number))
  known = proof_only(without(known, round))
  copy_forward(store, edit next, survivors, planned, edit known)
  commit(edit store, next, backlog, known)
  store.remove_unlisted_files()
}

fn copy_forward(
  store: LockedStore,
  edit next: Manifest,
  survivors: [Reading],
  planned: Set<Size>,
  edit known: ProofOnly<List<Known>>,
) {
  proved require next.is_well_numbered(), extents_of(known) == next.segments
  proved require every number in planned { number < next.next_file_number }
  claim if succeeds {
    next.is_well_numbered()
      and differs_only_in_segments(next, old next)
      and extents_of(known) == next.segments
      and readings_in(known) == readings_in(old known) + survivors
      and manifests.size_of(next.segments)
        == manifests.size_of(old next.segments) + size_of(survivors)
      and planned_in(known, planned) == planned_in(old known, planned)
  }

  if survivors.is_empty() { return }

  // A later round would retire that segment knowing only the readings that it began with.
  if next.segments.last() is some(last) and planned.has(last.number) {
    fresh = next.new_file(:segment)
    next.segments.push(fresh)
    known = proof_only(known + [Known { extent: fresh, readings: [] }])
  }

  spec ready = known
  spec first_new_number = next.next_file_number
  packing.append_and_track(store, edit next, survivors, edit known)
  proof growth_leaves_untouched(known, ready, first_new_number, planned)
}

// No held reading vanishes or is doubled, and the logs stay as they are.
fn commit(
  edit store: LockedStore,
  take next: Manifest,
  backlog: Backlog,
  known: ProofOnly<List<Known>>,
) {
  proved require extents_of(known) == next.segments and keeps_held(known, backlog)
  proved require next.is_well_numbered() and differs_only_in_segments(next, store.manifest)
  claim if succeeds { store.manifest == old next }

  store.commit(next)
}
