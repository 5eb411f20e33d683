// Packs readings into segments.
import ./manifests { Extent, Manifest }
import ./readings { Reading, size_of }
import ./stores { LockedStore }

// For proofs: a segment, and the readings that this command has read from it or written to it.
pub spec data Known { extent: Extent, readings: List<Reading> }

pub spec fn extents_of(known: [Known]) -> List<Extent> { known.map(segment => segment.extent) }

pub spec fn readings_in(known: [Known]) -> List<Reading> {
  known.flat_map(segment => segment.readings)
}

spec fn unread(extents: [Extent]) -> List<Known> {
  claim extents_of(result) == extents

  extents.map(extent => Known { extent, readings: [] })
}

// Of the segments in `was`, only the last has changed. Any after it are new files.
pub spec fn has_grown_from(now: [Known], was: [Known], first_new_number: Int) -> Bool {
  now.size >= was.size and every i, segment in now {
    if i < was.size - 1 {
      segment == was[i]
    } else if i == was.size - 1 {
      segment.extent.number == was[i].extent.number
    } else {
      segment.extent.number >= first_new_number
    }
  }
}

// The segment that's being filled. Its file has `stored`, and `pending` is still to be written.
type Head {
  extent: Extent,
  pending: List<u8> = [],
  stored: ProofOnly<List<Reading>> = proof_only([]),
  added: ProofOnly<List<Reading>> = proof_only([]),
}
  claim @pending == readings.encoding(@added)

fn Head.add(edit self, reading: Reading) {
  claim @added == old @added + [reading]

  @pending.extend(reading.encode())
  @added = proof_only(@added + [reading])
}

fn Head.write(
  self,
  store: LockedStore,
  edit segments: List<Extent>,
  edit known: ProofOnly<List<Known>>,
) {
  // A reading only becomes known in a segment when its record is appended to that segment's file.
  claim if succeeds {
    any LockedStore.append(_, extent, bytes) returned longer {
      extent == @extent
        and bytes == readings.encoding(@added)
        and segments == old segments + [longer]
        and known == old known + [Known { extent: longer, readings: @stored + @added }]
    }
  }

  longer = store.append(@extent, @pending)
  segments.push(longer)
  known = proof_only(known + [Known { extent: longer, readings: @stored + @added }])
}

// Writes the readings to the last segment, and to new ones as each fills up, and lists them in
// `next`. A reading that's larger than a segment gets one to itself.
pub fn append_readings(store: LockedStore, edit next: Manifest, list: [Reading]) {
  spec was = old next.segments
  proved require next.is_well_numbered()
  claim if succeeds { next.is_well_numbered() }
  claim if succeeds {
    manifests.size_of(next.segments) == manifests.size_of(was) + size_of(list)
  }

  claim if succeeds {
    next.segments.size >= was.size and every i in 0..was.size - 1 { next.segments[i] == was[i] }
  }

  var known: ProofOnly<List<Known>> = proof_only(unread(next.segments))
  append_and_track(store, edit next, list, edit known)
}

// The same, for a caller whose proof follows where each reading is.
pub fn append_and_track(
  store: LockedStore,
  edit next: Manifest,
  list: [Reading],
  edit known: ProofOnly<List<Known>>,
) {
  proved require next.is_well_numbered(), extents_of(known) == next.segments

  // Each reading is written once, and takes just its own size.
  claim if succeeds { readings_in(known) == readings_in(old known) + list }
  claim if succeeds {
    manifests.size_of(next.segments) == manifests.size_of(old next.segments) + size_of(list)
  }

  claim if succeeds {
    next.is_well_numbered() and extents_of(known) == next.segments
  }

  claim if succeeds { has_grown_from(known, old known, old next.next_file_number) }
  claim next.next_file_number >= old next.next_file_number
  claim never uses files except [Head.write]

  if list.is_empty() { return }
  last = next.segments.pop() else next.new_file(:segment)
  var head = Head { extent: last, stored: proof_only(known.last()?.readings else []) }
  known = proof_only(known[..next.segments.size])
  for at, reading in list {
    invariant manifests.are_well_numbered(next.segments + [head.extent], next.next_file_number)
    invariant extents_of(known) == next.segments
    invariant readings_in(known) + head.stored + head.added == readings_in(old known) + list[..at]
    invariant manifests.size_of(next.segments) + head.extent.size + size_of(head.added)
      == manifests.size_of(old next.segments) + size_of(list[..at])
    invariant has_grown_from(
      known + [Known { extent: head.extent, readings: [] }],
      old known,
      old next.next_file_number,
    )
    invariant next.next_file_number >= old next.next_file_number

    used = head.extent.size + head.pending.size
    if used > 0 and used + reading.stored_size() > next.segment_size {
      head.write(store, edit next.segments, edit known)
      head = Head { extent: next.new_file(:segment) }
    }

    head.add(reading)
  }

  head.write(store, edit next.segments, edit known)
}
