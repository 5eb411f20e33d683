// Works out which readings are intact in segments that may be damaged.
import ./manifests { Extent }
import ./readings { Reading }

// The records in a segment whose checksums are right. Those that an unbroken run joins to its start
// or its end are `anchored`. The rest are `stranded`, and could be part of a damaged payload.
pub data Remains {
  extent: Extent,
  anchored: List<Reading>,
  stranded: List<Reading>,
  is_whole: Bool,
}

// A damaged record's size can't be trusted, so the next record is looked for at every later byte.
pub fn scan(extent: Extent, bytes: [u8]) -> Remains {
  // The breaks are positions in `found`.
  var found = List<Reading>(), breaks = List<Size>(), at = 0
  while at < extent.size {
    if readings.record_at(bytes, at) is some((reading, end)) {
      found.push(reading)
      at = end
    } else {
      if breaks.last() != found.size { breaks.push(found.size) }
      at += 1
    }
  }

  (first, last) = (breaks.first() else 0, breaks.last() else 0)
  stranded = copy found[first..last]
  found.remove_range(first, last)
  Remains { extent, anchored: found, stranded, is_whole: breaks.is_empty() }
}
