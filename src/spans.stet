// Runs of consecutive readings, which is how acknowledgments and losses are logged.
import leb128
import ./readings { Id, Reading, Time }
import ./records

// The times at its ends outlive the readings, since they are the edges of the gaps beside it.
pub data Span { first: Id, last: Id, first_time: Time, last_time: Time } where first <= last

pub fn Span.of(reading: Reading) -> Span {
  Span { first: reading.id, last: reading.id, first_time: reading.time, last_time: reading.time }
}

// For ids whose times aren't known. It's only good for looking up ids.
pub fn Span.untimed(first: Id, last: Id) -> Span {
  require first <= last

  Span { first, last, first_time: 0, last_time: 0 }
}

// As in "7" or "7-12".
pub fn Span.range_text(self) -> Text {
  if @first == @last { "{@first}" } else { "{@first}-{@last}" }
}

pub spec fn covers(list: [Span], id: Int) -> Bool {
  any span in list { span.first <= id <= span.last }
}

pub spec fn ends_before(a: Span, b: Span) -> Bool {
  a.last < b.first and a.last_time < b.first_time
}

pub spec fn Span.contains(self, part: Span) -> Bool {
  @first <= part.first
    and part.last <= @last
    and @first_time <= part.first_time <= part.last_time <= @last_time
}

// The span's ids that no part has. It's none unless the parts, in any order, lie within the span
// and apart from each other, at times that rise.
pub fn Span.left_out_by(self, take parts: List<Span>) -> Spans? {
  spec given = old parts
  claim if result is some(gaps) {
    every id: Int {
      covers(gaps.list, id) == (@first <= id <= @last and not covers(given, id))
    }
  }

  claim if result is not none {
    every part in given { @contains(part) }
  }

  claim if result is not none {
    every i in 0..given.size, j in i + 1..given.size {
      ends_before(given[i], given[j]) or ends_before(given[j], given[i])
    }
  }

  parts.sort_by(part => part.first)
  var id = @first - 1, time = @first_time - 1, gaps = List<Span>()
  for at, part in parts {
    invariant id >= @first - 1 and time >= @first_time - 1
    invariant every other: Int {
      covers(gaps, other) == (@first <= other <= id and not covers(parts[..at], other))
    }

    invariant every i in 0..at {
      @first <= parts[i].first
        and parts[i].last <= id
        and @first_time <= parts[i].first_time <= parts[i].last_time <= time
    }

    invariant every i in 0..at, j in i + 1..at { ends_before(parts[i], parts[j]) }

    if part.first <= id or not time < part.first_time <= part.last_time { return none }
    if id + 1 < part.first { gaps.push(Span.untimed(id + 1, part.first - 1)) }
    (id, time) = (part.last, part.last_time)
  }

  if id < @last and time < @last_time {
    gaps.push(Span.untimed(id + 1, @last))
  } else if id != @last or time != @last_time {
    return none
  }

  Spans.of(gaps)
}

// Each end of the span, with its time, is the same end of a span in `list`.
pub spec fn has_ends_from(span: Span, list: [Span]) -> Bool {
  list.any(part => part.first == span.first and part.first_time == span.first_time)
    and list.any(part => part.last == span.last and part.last_time == span.last_time)
}

// The span's times are those of the readings at its ends.
pub spec fn has_times_from(span: Span, list: [Reading]) -> Bool {
  list.any(reading => reading.id == span.first and reading.time == span.first_time)
    and list.any(reading => reading.id == span.last and reading.time == span.last_time)
}

// A set of ids, as the fewest spans that cover it, in order.
pub type Spans { pub readonly list: List<Span> = [] }
  claim every i in 0..@list.size, j in i + 1..@list.size { @list[i].last + 1 < @list[j].first }

// The spans may overlap, and be in any order.
pub fn Spans.of(scattered: [Span]) -> Spans {
  claim every id: Int { covers(result.list, id) == covers(scattered, id) }
  claim every span in result.list { has_ends_from(span, scattered) }

  in_order = scattered.sorted_by(span => span.first)
  var merged = Spans {}
  for at, span in in_order {
    invariant every id: Int { covers(merged.list, id) == covers(in_order[..at], id) }

    merged.push(span)
  }

  merged
}

fn Spans.push(edit self, span: Span) {
  proved require every done in @list { done.first <= span.first }
  claim every done in @list { done.first <= span.first }
  claim every done in @list { has_ends_from(done, old @list + [span]) }
  claim every id: Int {
    covers(@list, id) == (covers(old @list, id) or span.first <= id <= span.last)
  }

  if @list.last() is some(latest) and span.first - 1 <= latest.last {
    if span.last > latest.last {
      @list[@list.size - 1] = Span { ..latest, last: span.last, last_time: span.last_time }
    }
  } else {
    @list.push(span)
  }
}

pub fn Spans.of_readings(list: [Reading]) -> Spans {
  claim every id: Int {
    covers(result.list, id) == list.any(reading => reading.id == id)
  }

  claim every span in result.list { has_times_from(span, list) }

  Spans.of(list.map(reading => Span.of(reading)))
}

pub fn Spans.add_all(edit self, other: Spans) {
  claim every id: Int {
    covers(@list, id) == (covers(old @list, id) or covers(other.list, id))
  }

  claim every span in @list { has_ends_from(span, other.list + old @list) }

  self = Spans.of(other.list + @list)
}

pub fn Spans.has(self, id: Id) -> Bool {
  claim result == covers(@list, id)

  at = @list.partition_point(span => span.last < id)
  at < @list.size and @list[at].first <= id
}

// Whether the spans before `at` are just those that end before the id.
fn Spans.is_place_of(self, id: Id, at: Size) -> Bool {
  at <= @list.size
    and (at == 0 or @list[at - 1].last < id)
    and (at == @list.size or id <= @list[at].last)
}

// The same as `has`, but it only searches if the id isn't near `place`, where the last one was.
pub fn Spans.has_near(self, id: Id, edit place: Size) -> Bool {
  claim result == covers(@list, id)

  if not @is_place_of(id, place) {
    place = if place < @list.size and @is_place_of(id, place + 1) {
      place + 1
    } else {
      @list.partition_point(span => span.last < id)
    }
  }

  place < @list.size and @list[place].first <= id
}

// The end of the run of ids from this one that are all in the set, or else all outside it.
fn Spans.end_of_run(self, id: Id) -> Id {
  claim id <= result
  claim every other in id..=result { covers(@list, other) == covers(@list, id) }

  span =
    @list.get(@list.partition_point(each_span => each_span.last < id)) else return Int.max_value()
  if span.first <= id { span.last } else { span.first - 1 }
}

// The ids that aren't in `other`, with no times.
pub fn Spans.without(self, other: Spans) -> Spans {
  claim every id: Int {
    covers(result.list, id) == (covers(@list, id) and not covers(other.list, id))
  }

  var rest = List<Span>()
  for at, span in @list {
    var done = span.first - 1
    while done < span.last {
      invariant every id: Int {
        covers(rest, id)
          == ((covers(@list[..at], id) or span.first <= id <= done) and not covers(other.list, id))
      }

      first = done + 1
      done = min(other.end_of_run(first), span.last)
      if not other.has(first) { rest.push(Span.untimed(first, done)) }
    }
  }

  Spans.of(rest)
}

// The number of ids.
pub fn Spans.count(self) -> Int { @list.sum(span => span.last - span.first + 1) }

// As in "1-5,9,12-20".
pub fn Spans.ranges_text(self) -> Text { @list.map(span => span.range_text()).join(",") }

const max_body_size = 4 * leb128.max_size

spec fn body_of(span: Span) -> List<u8> {
  claim result.size <= max_body_size

  leb128.encoding(span.first)
    + leb128.encoding(span.last)
    + leb128.encoding(span.first_time)
    + leb128.encoding(span.last_time)
}

spec fn record_of(span: Span) -> List<u8> {
  opaque

  claim result.size > 0

  records.framed(body_of(span))
}

// The bytes of a log that has these entries.
pub spec fn encoding(list: [Span]) -> List<u8> { list.flat_map(record_of) }

fn Span.encode(self) -> List<u8> {
  claim result == record_of(self)

  var body = List<u8>()
  for n in [@first, @last, @first_time, @last_time] { leb128.put(edit body, u64(n)) }
  records.frame(body)
}

pub fn Spans.encode(self) -> List<u8> {
  claim result == encoding(@list)

  @list.flat_map(span => span.encode())
}

fn decode_body(body: [u8]) -> Span? {
  claim every span: Span {
    if body == body_of(span) { result == span }
  }

  var at = 0
  first = try Id.of(try leb128.read(body, edit at))
  last = try Id.of(try leb128.read(body, edit at))
  first_time = try Time.of(try leb128.read(body, edit at))
  last_time = try Time.of(try leb128.read(body, edit at))
  if at < body.size or last < first { return none }
  Span { first, last, first_time, last_time }
}

fn read_record(log: [u8], edit at: Int) -> Span? {
  claim every span: Span {
    if appears_at(log, record_of(span), old at) {
      result == span and at == old at + record_of(span).size
    }
  }

  decode_body(try records.read_body(log, edit at))
}

pub spec fn is_intact_at(log: [u8], entry: Span, at: Int) -> Bool {
  appears_at(log, record_of(entry), at)
}

// An entry's numbers can have any byte, even a line feed. But they're short, and noise seldom is.
fn is_noise(body: [u8]) -> Bool { body.size > max_body_size }

// The entry that begins at `at`, if one does, and where it ends.
pub fn entry_at(log: [u8], at: Int) -> (Span, Int)? {
  claim every entry: Span {
    if is_intact_at(log, entry, at) {
      result is some((found, end)) and found == entry and end == at + record_of(entry).size
    }
  }

  records.item_at(log, at, is_noise, decode_body)
}

// Decodes a log, which is any number of encodings, one after another.
pub fn decode(log: [u8]) -> Spans {
  // Every entry comes back with its ids and its times, and is then merged.
  claim every logged: List<Span> {
    if log == encoding(logged) { succeeds and result == Spans.of(logged) }
  }

  var found = List<Span>(), at = 0
  while at < log.size {
    invariant every logged: List<Span> {
      if log == encoding(logged) {
        found.size <= logged.size
          and found == logged[..found.size]
          and 0 <= at <= log.size
          and log[at..] == encoding(logged[found.size..])
      }
    }

    prove every logged: List<Span> {
      if log == encoding(logged) {
        found.size < logged.size and appears_at(log, record_of(logged[found.size]), at)
      }
    }

    offset = at
    found.push(read_record(log, edit at) else fail records.BadRecord { offset })
  }

  Spans.of(found)
}
