// The spool's folder. A change syncs its bytes past the committed ends of files, then replaces the
// manifest, and only then removes files. So a crash leaves the old spool or the new one.
import io
import ./file_names { can_stay_for_init, is_sign_of_a_spool, manifest_name, unlisted_files }
import ./manifests { Extent, Manifest }

pub type FolderError = not_a_spool | not_empty
pub data Damaged { file_name: Text }

// The folder was emptied, and given a new spool, while this command was waiting.
pub data Replaced {}

// The spool that a command began on. Its folder is kept open, since the name may pass to another.
// All that can be done with it is to lock it.
pub type UnlockedStore { folder: io.Folder, identity: List<u8> }

// Reads and changes the spool's files. It holds the folder's lock until it's dropped.
pub type LockedStore { folder: io.Folder, lock: io.Lock, pub readonly manifest: Manifest }
  claim @manifest.is_well_numbered()

// A repair is a writer that changes nothing until it has found something to mend.
pub type Access = to_read | to_write | to_repair

pub fn create(path: Path, settings: Manifest) {
  folder = io.Folder.open_or_create(path)
  _lock = folder.lock()
  if not folder.list_names().all(can_stay_for_init) { fail FolderError.not_empty }
  folder.save(manifest_name, Manifest { ..settings, identity: Random.bytes(8) }.encode())
}

// A spool that has lost its manifest is still a spool, and may have readings to save.
fn has_spool(folder: io.Folder) -> Bool {
  folder.exists(manifest_name) or folder.list_names().any(is_sign_of_a_spool)
}

fn read_manifest(folder: io.Folder) -> Manifest {
  saved = folder.read(manifest_name)
  manifest = manifests.decode(saved) else fail Damaged { file_name: manifest_name }
  if not manifest.check_numbers() { fail Damaged { file_name: manifest_name } }
  manifest
}

// It takes no lock, so a command can go on to wait for input that comes from a batch.
pub fn open_unlocked(path: Path) -> UnlockedStore {
  folder = io.Folder.open_to_edit(path) catch io.Error { reason: :missing | :not_folder, .. } {
    fail FolderError.not_a_spool
  }

  if not has_spool(folder) { fail FolderError.not_a_spool }
  identity = read_manifest(folder).identity
  UnlockedStore { folder, identity }
}

pub fn UnlockedStore.lock(take self, access: Access) -> LockedStore {
  lock = @folder.lock(shared: access is :to_read)

  // The last writer may have been killed before its manifest was durable. If a batch were made from
  // that, a power cut could give its ids to other readings, which the shore would then acknowledge.
  @folder.sync()

  manifest = read_manifest(@folder)
  if manifest.identity != @identity { fail Replaced {} }
  store = LockedStore { folder: take @folder, lock, manifest }
  if access is :to_write { store.free_leftovers() }
  store
}

pub fn LockedStore.read(self, extent: Extent) -> List<u8> {
  if extent.size == 0 { return [] }
  file_name = extent.file_name()
  @folder.open(file_name).read_exact(0, extent.size) else fail Damaged { file_name }
}

pub fn LockedStore.list_names(self) -> Set<Text> { Set.of(@folder.list_names()) }

// As much of the extent as its file still has. Only a file whose very name isn't `present` counts
// as empty, since one that can't be read today may be whole tomorrow.
pub fn LockedStore.read_remains(self, extent: Extent, present: Set<Text>) -> List<u8> {
  var bytes = List<u8>()
  if present.has(extent.file_name()) {
    file = @folder.open(extent.file_name())
    file.read_with(max_bytes: extent.size, chunk => bytes.extend(chunk))
  }

  bytes
}

// Returns the longer extent, which counts only once a manifest that lists it is committed.
pub fn LockedStore.append(self, extent: Extent, bytes: [u8]) -> Extent {
  claim if succeeds {
    result.kind == extent.kind
      and result.number == extent.number
      and result.size == extent.size + bytes.size
  }

  if bytes.is_empty() { return extent }
  file_name = extent.file_name()
  var file = @folder.open_appender(file_name)
  if file.size < extent.size { fail Damaged { file_name } }
  file.cut_to(extent.size)
  file.add(bytes)
  file.sync()
  Extent { ..extent, size: extent.size + bytes.size }
}

pub fn LockedStore.commit(edit self, take next: Manifest) {
  proved require next.is_well_numbered()

  @folder.save(manifest_name, next.encode())
  @manifest = next
}

pub fn LockedStore.free_leftovers(self) {
  @remove_unlisted_files()
  @cut_uncommitted_bytes()
}

// Frees the files that a commit has retired, and those of a change that was never committed.
pub fn LockedStore.remove_unlisted_files(self) {
  for (number, name) in reverse unlisted_files(@manifest, @folder.list_names()) {
    // If a power cut brings a retired file back, the next writer removes it again. The others go
    // for good, and from the last, since it wouldn't find any beyond a break in their numbers.
    @folder.remove(name, durable: number >= @manifest.next_file_number)
  }
}

// Frees what a change that was never committed added to listed files. On a disk that it filled, an
// acknowledgment needs that room before it can free any more.
fn LockedStore.cut_uncommitted_bytes(self) {
  sizes = Map.of(@manifest.files(), extent => (extent.file_name(), extent.size))
  for entry in @folder.list() {
    if sizes.get(entry.name) is some(size) and entry.stat.kind is :file and entry.stat.size > size {
      // If a power cut brings the bytes back, the next writer cuts them again.
      @folder.open_to_write(entry.name, create: false).resize(size)
    }
  }
}
