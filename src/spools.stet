// The spool's operations. Each takes an unlocked store, and keeps it locked for all of its work.
part repair

import io
import ./backlogs { Backlog, Segment }
import ./batches { Batch }
import ./compactor { compact }
import ./contacts
import ./intake
import ./logs { LogKind, Logs }
import ./manifests { Extent, Manifest, WhenFull }
import ./packing
import ./readings { Id, Reading }
import ./receipts
import ./records
import ./salvage
import ./spans { Spans }
import ./stores { Damaged, LockedStore, UnlockedStore }

// The command's own change was committed, and a later one will finish the compaction.
pub data CompactionFailed { cause: io.Error }

// Every record is intact, but some reading is missing, appears twice or has the wrong time.
pub data Inconsistent {}

fn load_segment(store: LockedStore, extent: Extent) -> Segment {
  claim if succeeds { result.extent == extent }

  var found = List<Reading>()
  readings.decode_into(store.read(extent), edit found) catch records.BadRecord(_) {
    fail Damaged { file_name: extent.file_name() }
  }

  Segment { extent, readings: found }
}

fn load_segments(store: LockedStore, extents: [Extent]) -> List<Segment> {
  claim if succeeds { result.map(segment => segment.extent) == extents }

  extents.map(extent => load_segment(store, extent))
}

fn load(store: LockedStore) -> Backlog {
  claim if succeeds { result.is_consistent(store.manifest.added) }
  claim if succeeds { result.extents() == store.manifest.segments }

  backlog = Backlog {
    segments: load_segments(store, store.manifest.segments),
    logs: logs.load_all(store),
  }

  if not backlog.accounts_for(store.manifest.added) { fail Inconsistent {} }
  backlog
}

fn commit_and_compact(edit store: LockedStore, take next: Manifest, backlog: Backlog) {
  proved require next.is_well_numbered(), backlog.extents() == next.segments

  store.commit(next)
  compact(edit store, backlog) catch io.Error(cause) { fail CompactionFailed { cause } }
}

pub fn set_when_full(take spool: UnlockedStore, when_full: WhenFull) {
  var store = spool.lock(:to_write)
  store.commit(Manifest { ..store.manifest, when_full })
}

// `lost` can include readings that were only just added.
pub data Addition { added: Spans, lost: Spans }

// Adds every line of the input, or none.
pub fn add(take spool: UnlockedStore, input: [u8], max_step: intake.MaxStep? = none) -> Addition {
  var store = spool.lock(:to_write)

  // An earlier add was interrupted. Even if this is its retry, and is refused, that has to finish.
  if store.manifest.used_size() > store.manifest.capacity { compact(edit store, load(store)) }

  incoming = intake.parse(input, store.manifest, max_step)
  added = Spans.of_readings(incoming)
  var next = copy store.manifest
  for reading in incoming { next.note_added(reading) }

  // While there's room, there's no need to read any segment.
  if next.used_size() + readings.total_size(incoming) <= next.capacity {
    packing.append_readings(store, edit next, incoming)
    store.commit(next)
    return Addition { added, lost: Spans.of([]) }
  }

  var backlog = load(store)
  start = next.added?.first_time else panic("a spool that's full has had a reading")
  lost = backlog.make_room(incoming, next.capacity, next.when_full, start)
  backlog.logs.append(store, edit next, :losses, lost)
  packing.append_readings(store, edit next, incoming.filter(reading => not lost.has(reading.id)))

  // Of the segments that were loaded, only the last can have grown.
  _ = backlog.segments.pop()
  changed = next.segments[backlog.segments.size..]
  backlog.segments.append(load_segments(store, changed))

  commit_and_compact(edit store, next, backlog)
  Addition { added, lost }
}

// Logs a receipt's ranges, or none of them, and returns the readings that this releases.
pub fn acknowledge(
  take spool: UnlockedStore,
  receipt: [u8],
  allows_unchecked: Bool = false,
) -> Spans {
  var store = spool.lock(:to_write)
  ranges = receipts.parse(receipt, store.manifest.last_id(), allows_unchecked)
  var backlog = load(store), next = copy store.manifest
  newly = backlog.acknowledge(ranges)
  backlog.logs.append(store, edit next, :acknowledgments, newly)
  commit_and_compact(edit store, next, backlog)
  newly
}

pub fn read_held(take spool: UnlockedStore) -> List<Reading> { load(spool.lock(:to_read)).held() }

pub fn read_status(take spool: UnlockedStore) -> Text {
  store = spool.lock(:to_read)
  backlog = load(store)
  held = backlog.held()
  segment_count = store.manifest.segments.size.with_noun("segment", "segments")
  var status = """
    added {store.manifest.last_id()}
    acknowledged {backlog.logs.acknowledgments.count()}
    lost {backlog.logs.losses.count() + backlog.logs.damage.count()}
    held {held.size} in {readings.total_size(held)} bytes
    used {store.manifest.used_size()} of {store.manifest.capacity} bytes in {segment_count}
    when full {store.manifest.when_full.name}

    """
  if backlog.widest_hole(store.manifest.added) is some(hole) {
    status.add("widest hole from {hole.from} to {hole.to}\n")
  }

  status
}

// A line for each range that was lost to full storage or damaged, in order of id.
pub fn read_losses(take spool: UnlockedStore) -> Text {
  store = spool.lock(:to_read)
  var lines = List<(Id, Text)>()
  for span in logs.load(store, :losses).list {
    lines.push((span.first, "{span.range_text()} from {span.first_time} to {span.last_time}\n"))
  }

  for span in logs.load(store, :damage).list {
    lines.push((span.first, "{span.range_text()} damaged\n"))
  }

  lines.sorted().map(((_, line)) => line).join("")
}

// It changes nothing, so a reading whose transmission failed is simply chosen again.
pub fn batch(take spool: UnlockedStore, allowance: Size) -> Batch {
  claim if succeeds { result.bytes.size <= allowance }

  // Once a reading has been added, the batch follows the rule for what was loaded from the files.
  claim if succeeds {
    any UnlockedStore.lock(_, _) returned store {
      if store.manifest.added is some(added) {
        any load(_) returned backlog {
          contact = contacts.begin(
            backlog.held(),
            backlog.logs.acknowledgments.list,
            added.first_time,
            allowance,
          )
          contact.is_in_turn(result.chosen) and contact.after(result.chosen).is_over(allowance)
        }
      }
    }
  }

  store = spool.lock(:to_read)
  added = store.manifest.added else return Batch.empty(allowance)
  backlog = load(store)
  batches.compose(backlog.held(), backlog.logs.acknowledgments, added.first_time, allowance)
}
