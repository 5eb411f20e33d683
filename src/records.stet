// The framing that the spool's files and its batches share. A record is the size of its body as a
// varint, the body, and a CRC-32C of both. Each has its own checksum, so a transmission that's cut
// short still delivers every record before the cut.
import crc
import cursor
import leb128

const checksum_size = 4

// The record that starts at this offset is cut short or damaged.
pub data BadRecord { offset: Int }

spec fn checksum_of(bytes: [u8]) -> List<u8> {
  sum = crc.crc32c_of(0, bytes)
  [u8.wrap(sum), u8.wrap(sum >> 8), u8.wrap(sum >> 16), u8.wrap(sum >> 24)]
}

// The record that has this body.
pub spec fn framed(body: [u8]) -> List<u8> {
  claim result.size == leb128.encoding(body.size).size + body.size + 4

  checked = leb128.encoding(body.size) + body
  checked + checksum_of(checked)
}

pub fn varint_size(n: u64) -> Size {
  claim result == leb128.encoding(Int(n)).size

  var size = 1, rest = n
  while rest >= 128 {
    rest /= 128
    size += 1
  }

  size
}

// The size of a whole record whose body has this size.
pub fn framed_size(body_size: Size) -> Size {
  varint_size(u64(body_size)) + body_size + checksum_size
}

pub fn frame(body: [u8]) -> List<u8> {
  claim result == framed(body)

  var record = List<u8>()
  record.reserve(framed_size(body.size))
  cursor.put_length_prefixed(edit record, body)
  record.put_le32(crc.crc32c(0, record))
  record
}

// Returns the body of the record at `at`, and moves `at` past the record. It's none, and the
// checksum isn't worked out, if `is_noise` rules the body out.
inline fn read_body_unless(bytes: [u8], edit at: Int, is_noise: fn([u8]) -> Bool) -> [u8]? {
  start = at
  size = try Size.of(try leb128.read(bytes, edit at))
  body = try bytes.slice(at, at + size)
  end = at + size
  if is_noise(body) or bytes.le32(end) != crc.crc32c(0, bytes[start..end]) { return none }
  at = end + checksum_size
  body
}

// Returns the body of the record at `at`, and moves `at` past the record.
pub fn read_body(bytes: [u8], edit at: Int) -> [u8]? {
  claim every body: List<u8> {
    if appears_at(bytes, framed(body), old at) {
      result is some(found) and found == body and at == old at + framed(body).size
    }
  }

  read_body_unless(bytes, edit at, _ => false)
}

// For a search after damage: what the record at `at` holds, if one begins there, and where it ends.
// Noise often looks like the size of a huge record, and a checksum for each would take quadratic
// time. So `is_noise` has to rule most of those out more cheaply.
pub inline fn item_at<T>(
  bytes: [u8],
  at: Int,
  is_noise: fn([u8]) -> Bool,
  decode_body: fn([u8]) -> T?,
) -> (T, Int)? {
  var end = at
  item = try decode_body(try read_body_unless(bytes, edit end, is_noise))
  (item, end)
}
