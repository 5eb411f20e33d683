// A reading, as a line of text and as a record.
import leb128
import ./records

// Readings are numbered from 1 in the order that they're added, so ids and times rise together.
pub type Id = Int where 1 <= it

// In any unit that the buoy likes, such as seconds since 1970.
pub type Time = Int where 0 <= it

pub data Reading { id: Id, time: Time, is_extreme: Bool = false, payload: List<u8> = [] }

pub spec fn is_earlier(a: Reading, b: Reading) -> Bool { a.id < b.id and a.time < b.time }

pub spec fn is_in_order(list: [Reading]) -> Bool {
  every i in 0..list.size, j in i + 1..list.size { is_earlier(list[i], list[j]) }
}

// No reading is there twice, and sorting them by id would sort them by time.
pub spec fn can_be_ordered(list: [Reading]) -> Bool {
  every i in 0..list.size, j in i + 1..list.size {
    is_earlier(list[i], list[j]) or is_earlier(list[j], list[i])
  }
}

// Reads "TIME PAYLOAD", or for an extreme, "TIME! PAYLOAD".
pub fn parse(line: [u8], id: Id) -> Reading? {
  (stamp, rest) = line.cut(' ')
  digits = stamp.strip_suffix("!") else stamp
  time = try Time.of(try digits.parse_digits(10))
  Reading { id, time, is_extreme: stamp.ends_with("!"), payload: copy (rest else []) }
}

// The id, and then the line that the reading was parsed from.
pub fn Reading.line(self) -> List<u8> {
  flag = if @is_extreme { "!" } else { "" }
  space = if @payload.is_empty() { "" } else { " " }
  concat(["{@id} {@time}{flag}{space}", @payload, "\n"])
}

spec fn body_of(reading: Reading) -> List<u8> {
  leb128.encoding(2 * reading.id + Int(reading.is_extreme))
    + leb128.encoding(reading.time)
    + reading.payload
}

pub spec fn record_of(reading: Reading) -> List<u8> {
  opaque

  claim result.size > 0

  records.framed(body_of(reading))
}

// The bytes of a segment or a batch that has these readings.
pub spec fn encoding(list: [Reading]) -> List<u8> {
  claim result.size == size_of(list) by { sizes_add_up(list) }

  list.flat_map(record_of)
}

proof fn sizes_add_up(list: [Reading]) {
  claim list.flat_map(record_of).size == size_of(list)

  if not list.is_empty() { sizes_add_up(list[..list.size - 1]) }
}

pub spec fn size_of(list: [Reading]) -> Int { list.sum(reading => record_of(reading).size) }

fn Reading.id_and_flag(self) -> u64 {
  u64(@id) * 2 + if @is_extreme { 1 } else { 0 }
}

// The bytes that the reading takes, in a segment and in a batch alike.
pub fn Reading.stored_size(self) -> Size {
  claim result == record_of(self).size

  header_size = records.varint_size(@id_and_flag()) + records.varint_size(u64(@time))
  records.framed_size(header_size + @payload.size)
}

pub fn total_size(list: [Reading]) -> Size {
  claim result == size_of(list)

  list.sum(reading => Int(reading.stored_size()))
}

pub fn Reading.encode(self) -> List<u8> {
  claim result == record_of(self)

  var body = List<u8>()
  leb128.put(edit body, @id_and_flag())
  leb128.put(edit body, u64(@time))
  body.extend(@payload)
  records.frame(body)
}

fn decode_body(body: [u8]) -> Reading? {
  claim every reading: Reading {
    if body == body_of(reading) { result == reading }
  }

  var at = 0
  id_and_flag = try leb128.read(body, edit at)
  id = try Id.of(id_and_flag / 2)
  time = try Time.of(try leb128.read(body, edit at))
  Reading { id, time, is_extreme: id_and_flag % 2 == 1, payload: copy body[at..] }
}

fn read_record(bytes: [u8], edit at: Int) -> Reading? {
  claim every reading: Reading {
    if appears_at(bytes, record_of(reading), old at) {
      result == reading and at == old at + record_of(reading).size
    }
  }

  decode_body(try records.read_body(bytes, edit at))
}

pub spec fn is_intact_at(bytes: [u8], reading: Reading, at: Int) -> Bool {
  appears_at(bytes, record_of(reading), at) and not reading.payload.has('\n')
}

// A payload can have any size, so that can't give noise away. But noise soon has a line feed, and
// no payload does.
fn is_noise(body: [u8]) -> Bool {
  claim every reading: Reading {
    if result and body == body_of(reading) { reading.payload.has('\n') }
  }

  max_header_size = 2 * leb128.max_size
  body.size > max_header_size and body[max_header_size..].find('\n') is not none
}

// The reading whose record begins at `at`, if one does, and where that record ends.
pub fn record_at(bytes: [u8], at: Int) -> (Reading, Int)? {
  claim every reading: Reading {
    if is_intact_at(bytes, reading, at) {
      result is some((found, end)) and found == reading and end == at + record_of(reading).size
    }
  }

  records.item_at(bytes, at, is_noise, decode_body)
}

// Decodes a segment or a batch. If it fails, `found` has the readings before the bad record.
pub fn decode_into(bytes: [u8], edit found: List<Reading>) {
  // The readings come back exactly as they were written.
  claim every written: List<Reading> {
    if bytes == encoding(written) { succeeds and found == old found + written }
  }

  // So do those before a cut or any damage.
  claim every written: List<Reading> {
    if appears_at(bytes, encoding(written), 0) { (old found + written).is_prefix_of(found) }
  }

  var at = 0
  while at < bytes.size {
    spec count = found.size - old found.size

    invariant every written: List<Reading> {
      if appears_at(bytes, encoding(written), 0) {
        if count <= written.size {
          found == old found + written[..count] and at == size_of(written[..count])
        } else {
          (old found + written).is_prefix_of(found) and size_of(written) < bytes.size
        }
      }
    }

    prove every written: List<Reading> {
      if appears_at(bytes, encoding(written), 0) and count < written.size {
        appears_at(bytes, record_of(written[count]), at)
      }
    } by {
      record_appears(bytes, written, count)
    }

    offset = at
    found.push(read_record(bytes, edit at) else fail records.BadRecord { offset })
  }
}

proof fn record_appears(bytes: [u8], list: [Reading], index: Int) {
  require appears_at(bytes, encoding(list), 0), 0 <= index < list.size
  claim appears_at(bytes, record_of(list[index]), size_of(list[..index]))
}
