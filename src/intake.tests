data Sample { pause: u8, is_extreme: Bool, payload: List<u8> }

test "wherever the input is cut, a reading is accepted whole or not at all" (
  first: Sample,
  second: Sample,
) {
  manifest = Manifest { capacity: 1_000_000, segment_size: 100 }
  var taken = List<Reading>(), input = List<u8>()
  for sample in [first, second] {
    reading = Reading {
      id: taken.size + 1,
      time: (taken.last()?.time else 0) + sample.pause + 1,
      is_extreme: sample.is_extreme,
      payload: sample.payload.filter(byte => byte != '\n'),
    }

    printed = reading.line()
    line = printed.cut(' ').1 else panic("the id is followed by a space")
    for size in 1..line.size {
      expect parse(input + line[..size], manifest) fails BadLine { .. }
    }

    taken.push(reading)
    input.extend(line)
    expect parse(input, manifest) == taken
  }
}
