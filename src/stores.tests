import system { FakeDisk }

with Fs, Disk, FileInfo, FileControl = FakeDisk.new()

const segment_path = "s/00000001.seg"

fn locked_store(access: Access) -> LockedStore { open_unlocked("s").lock(access) }

fn store_with_segment(contents: Str) -> LockedStore {
  create("s", Manifest { capacity: 100, segment_size: 10 })
  var store = locked_store(:to_write), next = copy store.manifest
  empty = next.new_file(:segment)
  next.segments.push(store.append(empty, contents))
  store.commit(next)
  store
}

test "bytes that weren't committed are never read, and are written over" {
  store = store_with_segment("one")
  committed = store.manifest.segments[0]
  _ = store.append(committed, " abandoned")
  expect store.read(committed) == "one".bytes
  expect store.read(store.append(committed, " two")) == "one two".bytes
  expect Fs.files[segment_path] == "one two".bytes
}

test "a writer removes abandoned files, and nobody else's" {
  _ = store_with_segment("one")
  for name in ["00000002.seg", "00000002.txt", "1.seg"] { Fs.files["s/{name}"] = [] }
  _ = locked_store(:to_read)
  expect Fs.files.has("s/00000002.seg")
  _ = locked_store(:to_write)
  expect io.list_names("s") == ["00000001.seg", "00000002.txt", "1.seg", "manifest"]
}

test "a file that has been cut short is damaged" {
  store = store_with_segment("one")
  Fs.files[segment_path] = "on".bytes
  expect store.read(store.manifest.segments[0]) fails Damaged { file_name: "00000001.seg" }
  expect store.append(store.manifest.segments[0], "x") fails Damaged { file_name: "00000001.seg" }
}

test "a damaged manifest is refused, and nothing is removed" {
  _ = store_with_segment("one")
  at = each(0..io.read("s/manifest").size)
  Fs.files["s/manifest"][at] ^= 1
  expect locked_store(:to_write) fails Damaged { file_name: "manifest" }
  expect Fs.files.has(segment_path)
}

test "a manifest that would have two segments share a file is refused" {
  var manifest = copy store_with_segment("one").manifest
  if each(true, false) {
    manifest.segments.push(manifest.segments[0])
  } else {
    manifest.next_file_number = 1
  }

  io.save("s/manifest", manifest.encode())
  expect locked_store(:to_write) fails Damaged { file_name: "manifest" }
}

test "a spool is only made in an empty folder" {
  expect locked_store(:to_read) fails FolderError.not_a_spool
  _ = store_with_segment("one")
  expect create("s", Manifest { capacity: 1, segment_size: 1 }) fails FolderError.not_empty
}
