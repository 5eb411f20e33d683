// A reading leaves the spool by being named in one of three logs, each a file of spans. The logs go
// by the same names here, in the manifest and among the kinds of file.
import ./manifests { Extent, Manifest }
import ./readings { Id }
import ./records
import ./spans { Spans, covers }
import ./stores { Damaged, LockedStore }

// An entry has the times of the readings at its ends, unless they were destroyed with the readings.
pub table LogKind | has_times: Bool {
  acknowledgments | true   // The shore has these readings.
  losses          | true   // These gave way to full storage.
  damage          | false  // These were destroyed on the disk.
}

// What the logs say.
pub data Logs {
  acknowledgments: Spans = Spans.of([]),
  losses: Spans = Spans.of([]),
  damage: Spans = Spans.of([]),
}

pub fn Logs.spans(self, kind: LogKind) -> edit Spans {
  match kind {
    :acknowledgments => @acknowledgments
    :losses => @losses
    :damage => @damage
  }
}

pub fn extent_in(manifest: Manifest, kind: LogKind) -> edit Extent {
  match kind {
    :acknowledgments => manifest.acknowledgments
    :losses => manifest.losses
    :damage => manifest.damage
  }
}

pub spec fn Logs.cover(self, id: Int) -> Bool {
  covers(@acknowledgments.list, id) or covers(@losses.list, id) or covers(@damage.list, id)
}

// Whether the reading has left the spool.
pub fn Logs.have(self, id: Id) -> Bool {
  claim result == @cover(id)

  @acknowledgments.has(id) or @losses.has(id) or @damage.has(id)
}

// The same, for each of a segment's readings in turn. Thinning leaves a loss between most of them,
// and searching that log for each would take most of an add's time.
pub fn Logs.have_near(self, id: Id, edit place: Size) -> Bool {
  claim result == @cover(id)

  @acknowledgments.has(id) or @losses.has_near(id, edit place) or @damage.has(id)
}

pub fn load(store: LockedStore, kind: LogKind) -> Spans {
  extent = extent_in(store.manifest, kind)
  spans.decode(store.read(extent)) catch records.BadRecord(_) {
    fail Damaged { file_name: extent.file_name() }
  }
}

pub fn load_all(store: LockedStore) -> Logs {
  Logs {
    acknowledgments: load(store, :acknowledgments),
    losses: load(store, :losses),
    damage: load(store, :damage),
  }
}

// Adds `newly`, which these logs already have, to one log's file, and lists that in `next`. Spans
// merge as the gaps between them fill, so a long log starts afresh once that would halve it.
pub fn Logs.append(self, store: LockedStore, edit next: Manifest, kind: LogKind, newly: Spans) {
  claim next.segments == old next.segments and next.next_file_number >= old next.next_file_number

  extent = extent_in(next, kind)
  entries = newly.encode()
  grown_size = extent.size + entries.size
  if grown_size > next.segment_size {
    checkpoint = @spans(kind).encode()
    if checkpoint.size * 2 < grown_size {
      fresh = next.new_file(extent.kind)
      extent_in(edit next, kind) = store.append(fresh, checkpoint)
      return
    }
  }

  extent_in(edit next, kind) = store.append(extent, entries)
}

// Writes each of these logs afresh, in a new file, and lists that in `next`. The change mustn't
// make any other file after this.
//
// If a change is never committed, the next writer finds its files because their numbers have no
// break. But an empty log has no file, so a number of its own would be a break, and would hide the
// files after it. That's why the logs share one number, and why it has to be the last.
pub fn Logs.replace(self, store: LockedStore, edit next: Manifest, kinds: [LogKind]) {
  claim next.segments == old next.segments and next.next_file_number >= old next.next_file_number

  if kinds.is_empty() { return }
  number = next.new_number()
  for kind in kinds {
    edit extent = extent_in(edit next, kind)
    extent = store.append(Extent { kind: extent.kind, number }, @spans(kind).encode())
  }
}
