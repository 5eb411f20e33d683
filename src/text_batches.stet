// A batch as one line of base64, for a modem that takes only printable text.
import codec

const base64_digits = ascii_set_where(c => c is 'A'..='Z' | 'a'..='z' | '0'..='9' | '+' | '/')

// A batch with no readings has no line.
spec fn line_of(batch: [u8]) -> List<u8> {
  if batch.is_empty() { [] } else { codec.standard_base64_of(batch) + ['\n'] }
}

// The input is the batch's line, perhaps with a carriage return before the newline.
spec fn stands_for(input: [u8], batch: [u8]) -> Bool {
  text = codec.standard_base64_of(batch)
  input == line_of(batch) or input == text + ['\n'] or input == text + ['\r', '\n']
}

// The size of the largest batch whose line fits the allowance. The newline takes one byte, and each
// whole group of four characters carries three.
pub fn room_in(allowance: Size) -> Size {
  claim every batch: List<u8> { (line_of(batch).size <= allowance) == (batch.size <= result) }

  if allowance == 0 { 0 } else { (allowance - 1) / 4 * 3 }
}

pub fn encode(batch: [u8]) -> List<u8> {
  claim result == line_of(batch)

  // The modem is never given a byte that it could take for a command.
  claim every at, c in result {
    if at == result.size - 1 { c == '\n' } else { '!' <= c <= '~' }
  }

  if batch.is_empty() { return [] }
  var line = codec.base64(batch).into_bytes()
  line.push('\n')
  line
}

// What came of a line: every byte whose bits all arrived before any cut or damage, and whether the
// line was well formed. One digit can be garbled into another, which only a checksum will show.
pub data Arrival { bytes: List<u8>, is_well_formed: Bool }

// A digit that's alone in its group has only six of a byte's bits.
fn decode_digits(digits: [u8]) -> List<u8> {
  proved require every c in digits { base64_digits.has(c) }
  claim never panics
  claim result.size == digits.size * 6 / 8
  claim codec.base64_decoded_lenient(digits[..(result.size * 8 + 5) / 6]) == some(result)

  count = if digits.size % 4 == 1 { digits.size - 1 } else { digits.size }
  codec.from_base64(digits[..count]) else panic("digits need no padding")
}

// Whether `input` is the batch's line, allowing for a gateway's carriage return before the newline.
fn is_line_of(batch: [u8], input: [u8]) -> Bool {
  text = input.strip_suffix("\r\n") else input.strip_suffix("\n") else return input.is_empty()
  text == codec.base64(batch).bytes
}

pub fn decode(input: [u8]) -> Arrival {
  // A line gives back exactly its batch, and nothing else passes for a line.
  claim every batch: List<u8> {
    if stands_for(input, batch) { result.bytes == batch }
  }

  claim result.is_well_formed == stands_for(input, result.bytes)

  // Whatever follows the characters that arrived intact, every byte that they cover comes back.
  tested claim every batch: List<u8>, intact: Size {
    if intact <= input.size and input[..intact].is_prefix_of(line_of(batch)) {
      batch[..min(intact * 6 / 8, batch.size)].is_prefix_of(result.bytes)
    }
  }

  digits = input[..input.skip(0, base64_digits)]
  prove every batch: List<u8> {
    if stands_for(input, batch) {
      digits == digits_of(batch) and codec.base64_decoded_lenient(digits) == some(batch)
    }
  } by {
    digits_suffice(batch)
  }

  bytes = decode_digits(digits)
  Arrival { is_well_formed: is_line_of(bytes, input), bytes }
}

// The batch's base64 without its padding.
spec fn digits_of(batch: [u8]) -> [u8] {
  codec.standard_base64_of(batch)[..(batch.size * 8 + 5) / 6]
}

proof fn digits_suffice(batch: [u8]) {
  claim every at, c in codec.standard_base64_of(batch) {
    base64_digits.has(c) == (at < digits_of(batch).size)
  }

  claim codec.base64_decoded_lenient(digits_of(batch)) == some(batch)

  codec.base64_round_trip(batch, codec.Base64Options { url: false, padded: false })
}
