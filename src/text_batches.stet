// A batch as one line of base64, for a modem that takes only printable text.
import codec

// The size of the largest batch whose line fits the allowance. The newline takes one byte, and each
// whole group of four characters carries three.
pub fn room_in(allowance: Size) -> Size {
  if allowance == 0 { 0 } else { (allowance - 1) / 4 * 3 }
}

// A batch with no readings has no line.
pub fn encode(batch: [u8]) -> List<u8> {
  if batch.is_empty() { return [] }
  var line = codec.base64(batch).into_bytes()
  line.push('\n')
  line
}
