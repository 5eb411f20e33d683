expect encode("").is_empty()
expect encode("f") == "Zg==\n".bytes and encode("fo") == "Zm8=\n".bytes
expect encode([0xfb, 0xef, 0xff]) == "++//\n".bytes
expect encode([0; 300]) == "{"A".repeat(400)}\n".bytes

test "the room is the most that fits" {
  for allowance in 0..50 {
    room = room_in(allowance)
    expect encode(List.filled(room, u8(0))).size <= allowance
    expect encode(List.filled(room + 1, u8(0))).size > allowance
  }
}

fn whole(bytes: [u8]) -> Arrival { Arrival { bytes, is_well_formed: true } }
fn broken(bytes: [u8]) -> Arrival { Arrival { bytes, is_well_formed: false } }

expect decode(each("", "\n", "\r\n")) == whole("")
expect decode(each("Zm8=\n", "Zm8=\r\n")) == whole("fo")

test "a line has to end with just its newline" {
  ending = each("", "\r", "\r\r\n", " \n", "\n\n", "\n\r", "\n ", "\nZm9v\n")
  expect decode("Zm9v{ending}") == broken("foo") and decode("Zm8={ending}") == broken("fo")
  expect decode(each("\r", "\n\n", "\nZm9v\n")) == broken("")
}

test "wrong padding is damage, and costs no byte before it" {
  expect decode(each("=\n", "====\n", "Z\n", "Z===\n")) == broken("")
  expect decode(each("Zg\n", "Zg=\n", "Zg===\n", "Zg=A\n", "Zg==Zg==\n", "Zh==\n")) == broken("f")
  expect decode(each("Zm8\n", "Zm8==\n", "Zm9=\n")) == broken("fo")
  expect decode(each("Zm9v=\n", "Zm9v====\n", "Zm9vA\n", "Zm9vA===\n")) == broken("foo")
}

test "any bytes come back from their line" (batch: List<u8>) {
  expect decode(encode(batch)) == whole(batch)
  expect decode(encode(batch).replace("\n", "\r\n")) == whole(batch)
}

test "a cut keeps just the bytes whose bits all arrived" (batch: List<u8>) {
  line = encode(batch)
  for at in 1..line.size {
    expect decode(line[..at]) == broken(batch.first_items(at * 6 / 8))
  }
}

test "so does any stray character, wherever it's put" {
  batch = "wave=3.5".bytes[..each(6..=8)]
  line = encode(batch)
  for code in 0..256 {
    stray = u8(code)
    if stray.is_letter() or stray.is_digit() or stray is '+' | '/' { continue }
    for at in 0..line.size - 1 {
      bytes = batch.first_items(at * 6 / 8)
      expect decode(concat([line[..at], [stray], line[at..]])) == broken(bytes)

      // A `=` in place of the last digit can make the line of a batch that's one byte short.
      garbled = concat([line[..at], [stray], line[at + 1..]])
      expect decode(garbled) == Arrival { bytes, is_well_formed: garbled == encode(bytes) }
    }
  }
}
