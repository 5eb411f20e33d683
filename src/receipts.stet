// Reads the shore's acknowledgments, which are lines of ranges such as "1-5,9,12-20".
import ./readings { Id }
import ./spans { Span, Spans }

pub type BadReceipt = cut_short | malformed(Text) | never_added(Id)

// The shore sends no times, so the result is only good for looking up ids.
pub fn parse(input: [u8], last_id: Int) -> Spans {
  // If "125" lost its last digit on the way, it would acknowledge reading 12.
  if not input.is_empty() and not input.ends_with("\n") { fail BadReceipt.cut_short }

  var ranges = List<Span>()
  for word in input.words() {
    for text in word.split(',') {
      range = parse_range(text) else fail BadReceipt.malformed(text.utf8_lossy())
      if range.last > last_id { fail BadReceipt.never_added(range.last) }
      ranges.push(range)
    }
  }

  Spans.of(ranges)
}

fn parse_range(text: [u8]) -> Span? {
  (start, end) = text.cut('-')
  first = try Id.of(try start.parse_digits(10))
  last = try Id.of(try (end else start).parse_digits(10))
  if last < first { return none }
  Span { first, last, first_time: 0, last_time: 0 }
}
