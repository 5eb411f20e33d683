// Saves what's intact in a damaged spool, and gives up the rest.
part of spools

// Returns the readings that it gives up, which have neither an intact entry nor an intact record.
pub fn repair(take spool: UnlockedStore) -> Spans {
  var store = spool.lock(:to_repair)

  // The logs come first, since a segment's record is only believed if it agrees with them.
  present = store.list_names()
  (intact_logs, broken_logs) = salvage_logs(store, present)
  segments = salvage_segments(store, present, intact_logs)
  is_whole = broken_logs.is_empty() and not segments.any(segment => segment.is_damaged)

  var backlog = Backlog { segments, logs: intact_logs }
  given_up = backlog.give_up_missing(store.manifest.added) else fail Inconsistent {}
  if is_whole and given_up.list.is_empty() { return given_up }

  // Nothing has been changed until here, so a spool that's sound or beyond repair stays as it is.
  store.free_leftovers()
  var next = copy store.manifest

  // What's given up goes in the log of damage. If that's broken, it can't be added to, and its
  // replacement has those readings along with the rest.
  if not broken_logs.has(:damage) { backlog.logs.append(store, edit next, :damage, given_up) }
  backlog.logs.replace(store, edit next, broken_logs)

  // Compaction moves the held readings out of the damaged segments. If it's interrupted, the next
  // repair finishes it.
  commit_and_compact(edit store, next, backlog)
  given_up
}

// What the logs' intact entries say, and which logs have anything else in them or are cut short.
fn salvage_logs(store: LockedStore, present: Set<Text>) -> (Logs, List<LogKind>) {
  scanned = LogKind.all.map(kind => {
    extent = logs.extent_in(store.manifest, kind)
    (kind, salvage.scan_log(extent, store.read_remains(extent, present)))
  })

  var intact = Logs {}, broken = List<LogKind>()
  for (kind, remains) in scanned {
    if kind.has_times and not remains.has_rising_times() { fail Inconsistent {} }
    if not remains.is_whole { broken.push(kind) }
    intact.spans(kind) = Spans.of(remains.entries)
  }

  (intact, broken)
}

// Each of the manifest's segments, with just the records that can be believed.
fn salvage_segments(store: LockedStore, present: Set<Text>, intact_logs: Logs) -> List<Segment> {
  claim if succeeds {
    result.map(segment => segment.extent) == store.manifest.segments
  }

  remains =
    store.manifest.segments.map(extent => salvage.scan(extent, store.read_remains(extent, present)))
  salvage.sift(remains, intact_logs, store.manifest.added)
}
