// The spool's folder. A change syncs its bytes past the committed ends of files, then replaces the
// manifest, and only then removes files. So a crash leaves the old spool or the new one.
import file_details
import io
import system
import ./manifests { Extent, Manifest }

const manifest_name = "manifest"

pub type FolderError = not_a_spool | not_empty
pub data Damaged { file_name: Text }

// Holds the folder's lock until it's dropped.
pub type Store { folder: Path, lock: io.Lock, pub readonly manifest: Manifest }
  claim @manifest.is_well_numbered()

// A repair is a writer that changes nothing until it has found something to mend.
pub type Access = to_read | to_write | to_repair

pub fn create(folder: Path, manifest: Manifest) {
  io.make_folders(folder)
  _lock = io.lock("{folder}/")

  // An earlier try that was killed may have left a hidden file.
  if io.list_names(folder).any(name => not name.starts_with(".")) { fail FolderError.not_empty }
  io.save("{folder}/{manifest_name}", manifest.encode())
}

// A spool that has lost its manifest is still a spool, and may have readings to save.
fn has_spool(folder: Path) -> Bool {
  if io.exists("{folder}/{manifest_name}") { return true }
  names = io.list_names(folder) catch io.Error { reason: :missing | :not_folder, .. } {
    return false
  }

  names.any(name => manifests.is_data_file(name))
}

pub fn open(folder: Path, access: Access) -> Store {
  if not has_spool(folder) { fail FolderError.not_a_spool }
  lock = io.lock("{folder}/", shared: access is :to_read)

  // The last writer may have been killed before its manifest was durable. If a batch were made from
  // that, a power cut could give its ids to other readings, which the shore would then acknowledge.
  io.sync(folder)

  saved = io.read("{folder}/{manifest_name}")
  manifest = manifests.decode(saved) else fail Damaged { file_name: manifest_name }
  if not manifest.check_numbers() { fail Damaged { file_name: manifest_name } }
  store = Store { folder, lock, manifest }
  if access is :to_write { store.free_leftovers() }
  store
}

pub fn Store.read(self, extent: Extent) -> List<u8> {
  if extent.size == 0 { return [] }
  file_name = extent.file_name()
  io.open("{@folder}/{file_name}").read_exact(0, extent.size) else fail Damaged { file_name }
}

// As much of each segment as its file still has. Only a file whose very name has gone counts as
// empty, since one that can't be read today may be whole tomorrow.
pub fn Store.read_remains(self) -> List<(Extent, List<u8>)> {
  claim if succeeds { result.map(((extent, _)) => extent) == @manifest.segments }

  names = Set.of(io.list_names(@folder))
  @manifest.segments.map(extent => {
    var bytes = List<u8>()
    if names.has(extent.file_name()) {
      file = file_details.open_regular_file("{@folder}/{extent.file_name()}")
      file.read_with(max_bytes: extent.size, chunk => bytes.extend(chunk))
    }

    (extent, bytes)
  })
}

// Returns the longer extent, which counts only once a manifest that lists it is committed.
pub fn Store.append(self, extent: Extent, bytes: [u8]) -> Extent {
  claim if succeeds {
    result.kind == extent.kind
      and result.number == extent.number
      and result.size == extent.size + bytes.size
  }

  if bytes.is_empty() { return extent }
  file_name = extent.file_name()
  var file = io.open_appender("{@folder}/{file_name}")
  if file.size < extent.size { fail Damaged { file_name } }
  file.cut_to(extent.size)
  file.add(bytes)
  file.sync()
  Extent { ..extent, size: extent.size + bytes.size }
}

pub fn Store.commit(edit self, take next: Manifest) {
  proved require next.is_well_numbered()

  io.save("{@folder}/{manifest_name}", next.encode())
  @manifest = next
}

pub fn Store.free_leftovers(self) {
  @remove_unlisted_files()
  @cut_uncommitted_bytes()
}

// Frees the files that a commit has retired, and those of a change that was never committed.
pub fn Store.remove_unlisted_files(self) {
  listed = Set.of(@manifest.files().map(extent => extent.file_name()))
  for name in io.list_names(@folder) {
    if manifests.is_data_file(name) and not listed.has(name) {
      // If a power cut brings the file back, the next writer removes it again.
      io.remove("{@folder}/{name}", durable: false)
    }
  }
}

// Frees what a change that was never committed added to listed files. On a disk that it filled, an
// acknowledgment needs that room before it can free any more.
fn Store.cut_uncommitted_bytes(self) {
  sizes = Map.of(@manifest.files(), extent => (extent.file_name(), extent.size))
  for entry in io.list(@folder) {
    if sizes.get(entry.name) is some(size) and entry.stat.kind is :file and entry.stat.size > size {
      // If a power cut brings the bytes back, the next writer cuts them again.
      io.open_to_write("{@folder}/{entry.name}", create: false).resize(size)
    }
  }
}
