// The shore's acknowledgments. A receipt is some ranges and their check, as in "3,5,9*8db5373a".
import crc
import ./readings { Id }
import ./spans { Span, Spans }

pub type BadReceipt = missing_check | wrong_check | cut_short | malformed(Text) | never_added(Id)

fn check_of(ranges: [u8]) -> Text { crc.crc32c(0, ranges).hex(8) }

// The receipt for ranges such as "1-5,9".
pub fn line(ranges: Str) -> Text { "{ranges}*{check_of(ranges)}\n" }

// Returns the text of a receipt's ranges, if it can be trusted.
fn verify(receipt: [u8], allows_unchecked: Bool) -> [u8] {
  (ranges, check) = receipt.cut('*')
  match check {
    some(digits) => if digits != check_of(ranges).bytes { fail BadReceipt.wrong_check }
    none => if not allows_unchecked { fail BadReceipt.missing_check }
  }

  ranges
}

// The shore sends no times, so the result is only good for looking up ids.
pub fn parse(input: [u8], last_id: Int, allows_unchecked: Bool = false) -> Spans {
  // The checks come first, since whatever else is wrong may just be the link's doing.
  var verified = List<[u8]>()
  for receipt in input.words() { verified.push(verify(receipt, allows_unchecked)) }

  // If a bare "125" lost its last digit on the way, it would acknowledge reading 12.
  if not input.is_empty() and not input.ends_with("\n") { fail BadReceipt.cut_short }

  var ranges = List<Span>()
  for word in verified {
    if word.is_empty() { continue }
    for text in word.split(',') {
      range = parse_range(text) else fail BadReceipt.malformed(text.utf8_lossy())
      if range.last > last_id { fail BadReceipt.never_added(range.last) }
      ranges.push(range)
    }
  }

  Spans.of(ranges)
}

fn parse_range(text: [u8]) -> Span? {
  (start, end) = text.cut('-')
  first = try Id.of(try start.parse_digits(10))
  last = try Id.of(try (end else start).parse_digits(10))
  if last < first { return none }
  Span.untimed(first, last)
}
