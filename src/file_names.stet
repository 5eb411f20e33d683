// Whose file a name in the spool's folder is. The spool's own are the manifest, and the numbered
// files that it has reached. Any other is the user's, and is never changed or removed.
import ./manifests { Extent, FileKind, Manifest }

pub const manifest_name = "manifest"

fn kind_of(name: Str) -> FileKind? {
  copy FileKind.all.first_where(kind => name.ends_with(".{kind.extension}"))
}

// It's none unless the name is exactly one that the spool could give a file, as in 00000012.seg.
fn number_in(name: Str) -> Size? {
  number = try Size.of(try name.cut('.').0.parse_digits(10))
  extent = Extent { kind: try kind_of(name), number }
  if extent.file_name() == name { number } else { none }
}

// The files that may be removed, in order: the spool's own that the manifest doesn't list. Each has
// a number that has been used, or that follows those with no break, as an interrupted change's do.
pub fn unlisted_files(manifest: Manifest, names: [Text]) -> List<(Size, Text)> {
  listed = Set.of(manifest.files().map(extent => extent.file_name()))
  numbered =
    names.filter_map(name => if listed.has(name) { none } else { (try number_in(name), copy name) })

  var own = List<(Size, Text)>(), next_number = Int(manifest.next_file_number)
  for (number, name) in numbered.sorted() {
    if number > next_number { break }
    if number == next_number { next_number += 1 }
    own.push((number, name))
  }

  own
}

// With no manifest to say how far the numbers have got, they're taken to still begin with 0.
pub fn is_sign_of_a_spool(name: Str) -> Bool {
  name.starts_with("0") and number_in(name) is not none
}

// An earlier try that was killed may have left a hidden file, and the user may have saved receipts.
pub fn can_stay_for_init(name: Str) -> Bool {
  name.starts_with(".") or (kind_of(name) is not none and not is_sign_of_a_spool(name))
}
