// A batch as one line of base64, for a modem that takes only printable text.
import codec

const base64_digits = ascii_set_where(c => c is 'A'..='Z' | 'a'..='z' | '0'..='9' | '+' | '/')

// The size of the largest batch whose line fits the allowance. The newline takes one byte, and each
// whole group of four characters carries three.
pub fn room_in(allowance: Size) -> Size {
  if allowance == 0 { 0 } else { (allowance - 1) / 4 * 3 }
}

// A batch with no readings has no line.
pub fn encode(batch: [u8]) -> List<u8> {
  if batch.is_empty() { return [] }
  var line = codec.base64(batch).into_bytes()
  line.push('\n')
  line
}

// What came of a line: every byte whose bits all arrived before any cut or damage, and whether the
// line was well formed. One digit can be garbled into another, which only a checksum will show.
pub data Arrival { bytes: List<u8>, is_well_formed: Bool }

// A digit that's alone in its group has only six of a byte's bits.
fn decode_digits(digits: [u8]) -> List<u8> {
  count = if digits.size % 4 == 1 { digits.size - 1 } else { digits.size }
  codec.from_base64(digits[..count]) else panic("digits need no padding")
}

// Whether `input` is the batch's line, allowing for a gateway's carriage return before the newline.
fn is_line_of(batch: [u8], input: [u8]) -> Bool {
  text = input.strip_suffix("\r\n") else input.strip_suffix("\n") else return input.is_empty()
  text == codec.base64(batch).bytes
}

pub fn decode(input: [u8]) -> Arrival {
  bytes = decode_digits(input[..input.skip(0, base64_digits)])
  Arrival { is_well_formed: is_line_of(bytes, input), bytes }
}
