// The manifest says which files make up the spool, and how much of each has been committed.
// Replacing it is the one step that makes a change take effect.
import bytes { Bytes }
import ./readings { Id, Reading, Time }
import ./records

pub type ByteLimit = Size where 1 <= it

pub table FileKind | extension: Str {
  segment          | "seg"
  acknowledgments  | "ack"
  losses           | "loss"
  damage           | "dmg"
}

// The committed start of a file. Bytes past `size` are left from a change that never took effect.
pub data Extent { kind: FileKind, number: Size, size: Size = 0 }

// The times of the first and the latest reading that were ever added, and the latest one's id.
pub data Added { first_time: Time, last_time: Time, last_id: Id }

// Which readings a full spool loses: its oldest, or those that leave the narrowest holes.
pub type WhenFull = oldest | thin

pub data Manifest {
  capacity: ByteLimit,
  segment_size: ByteLimit,
  added: Added? = none,

  // New records go at the end of the last segment.
  segments: List<Extent> = [],
  acknowledgments: Extent = Extent { kind: :acknowledgments, number: 0 },
  losses: Extent = Extent { kind: :losses, number: 0 },

  // A number that has been committed is never used again. A change makes its files in order, and
  // skips no number, which is how src/file_names.stet finds them if it's never committed.
  next_file_number: Size = 1,

  // The log of readings whose records were destroyed, and their times with them.
  damage: Extent = Extent { kind: :damage, number: 0 },
  when_full: WhenFull = :oldest,

  // Random bytes that tell this spool from a later one in its folder. Older spools have none.
  identity: List<u8> = [],
}

Manifest is Bytes { is_saved = true }

pub fn Extent.file_name(self) -> Text { "{@number.zero_pad(8)}.{@kind.extension}" }

pub fn Manifest.logs(self) -> List<Extent> { [@acknowledgments, @losses, @damage] }

pub fn Manifest.files(self) -> List<Extent> { @segments + @logs() }

// No two segments share a file, and a new file can't be one of them.
pub spec fn are_well_numbered(segments: [Extent], next_file_number: Int) -> Bool {
  (every extent in segments { extent.kind is :segment and extent.number < next_file_number })
    and every i in 0..segments.size, j in i + 1..segments.size {
      segments[i].number < segments[j].number
    }
}

pub spec fn Manifest.is_well_numbered(self) -> Bool {
  are_well_numbered(@segments, @next_file_number)
}

pub fn Manifest.check_numbers(self) -> Bool {
  claim result == @is_well_numbered()

  @segments.all(extent => extent.kind is :segment and extent.number < @next_file_number)
    and every i in 1..@segments.size { @segments[i - 1].number < @segments[i].number }
}

pub fn Manifest.new_number(edit self) -> Size {
  @next_file_number += 1
  @next_file_number - 1
}

pub fn Manifest.new_file(edit self, kind: FileKind) -> Extent {
  Extent { kind, number: @new_number() }
}

pub spec fn size_of(extents: [Extent]) -> Int { extents.sum(extent => extent.size) }

pub fn Manifest.used_size(self) -> Int { @segments.sum(extent => Int(extent.size)) }

pub fn Manifest.last_id(self) -> Int { @added?.last_id else 0 }

pub fn Manifest.note_added(edit self, reading: Reading) {
  first_time = @added?.first_time else reading.time
  @added = Added { first_time, last_time: reading.time, last_id: reading.id }
}

pub fn Manifest.encode(self) -> List<u8> { records.frame(bytes.encode(self)) }

pub fn decode(saved: [u8]) -> Manifest? {
  var at = 0
  body = try records.read_body(saved, edit at)
  if at < saved.size { return none }
  bytes.try_decode<Manifest>(body)
}

pub proof fn reads_back(manifest: Manifest) { claim decode(manifest.encode()) == manifest }
