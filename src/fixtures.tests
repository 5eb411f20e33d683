// Inputs and damage for the tests of the commands and of the spool's operations.

// Lines for `add`. By default they're "10 abc" to "90 abc", whose records take 10 bytes each.
pub fn numbered_lines(
  count: Size = 9,
  payload: Str = "abc",
  first: Int = 10,
  step: Int = 10,
) -> Text {
  List.filled_by(count, i => "{first + i * step} {payload}\n").join("")
}

pub type Harm =
  | overwrite(at: u8, with_bytes: List<u8>)
  | flip(at: u8, bits: u8)
  | cut(at: u8)
  | remove

// A position wraps around at the file's end. A file that's missing or empty stays as it is.
pub fn inflict(harm: Harm, edit files: Map<Text, List<u8>>, path: Str) {
  var bytes = copy (files.get(path) else return)
  if bytes.is_empty() { return }
  size = bytes.size
  match harm {
    :overwrite(at, noise) => for i, byte in noise { bytes[(at + i) % size] = byte }
    :flip(at, bits) => bytes[at % size] ^= bits
    :cut(at) => bytes.truncate(at % size)
    :remove => {
      _ = files.swap_remove(path)
      return
    }
  }

  files[path] = bytes
}
