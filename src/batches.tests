import ./model { Entry, Fate }

fn readings_in(batch: Batch) -> List<Reading> {
  var found = List<Reading>()
  readings.decode_into(batch.bytes, edit found)
  found
}

fn compose_from(history: [Entry], allowance: Size) -> Batch {
  acknowledged = history.filter(entry => entry.fate is :acknowledged).map(entry => entry.reading)
  held = history.filter(entry => entry.fate is :held).map(entry => entry.reading)
  compose(held, Spans.of_readings(acknowledged), history.first()?.reading.time else 0, allowance)
}

fn ids_sent(history: [Entry], allowance: Size = 1000) -> List<Int> {
  readings_in(compose_from(history, allowance)).map(reading => Int(reading.id))
}

// Nine readings, ten seconds apart, which take 7 bytes each.
fn nine() -> List<Entry> {
  List.filled_by(9, i => Entry { reading: Reading { id: i + 1, time: 10 + i * 10 } })
}

test "the newest goes first, and then the halves" {
  expect ids_sent(nine()) == [9, 5, 3, 7, 2, 4, 6, 8, 1]
}

test "extremes go next, and count as seen" {
  var history = nine()
  for at in [1, 2, 8] { history[at].reading.is_extreme = true }
  expect ids_sent(history) == [9, 2, 3, 6, 4, 7, 5, 8, 1]
}

test "once the shore has the newest, the one before it waits for its gap" {
  var history = nine()
  history[8].fate = :acknowledged
  expect ids_sent(history) == [5, 3, 7, 2, 4, 6, 8, 1]
}

test "a batch may use its last byte, and no more" {
  expect ids_sent(nine(), 21) == [9, 5, 3] and ids_sent(nine(), 20) == [9, 5]
  expect ids_sent(nine(), 0).is_empty() and ids_sent([]).is_empty()
}

test "a smaller reading doesn't jump ahead of one that's out of room" {
  var history = nine()
  history[2].reading.payload = "ten bytes!".bytes
  expect ids_sent(history, each(24, 30)) == [9, 5] and ids_sent(history, 31) == [9, 5, 3]
}

test "a reading that can't follow the newest waits for a contact that has no news" {
  var history = nine()
  history[4].reading.payload = "ten bytes!".bytes
  expect ids_sent(history, each(21, 23)) == [9, 4, 6] and ids_sent(history, 24) == [9, 5]
  history[8].fate = :acknowledged
  expect ids_sent(history, 21) == [5]
}

test "a reading that's larger than the allowance blocks no other" {
  var history = nine()
  history[8].reading.payload = List.filled(100, u8('x'))
  expect ids_sent(history, 14) == [8, 4] and compose_from(history, 14).oversized_count == 1
}

type Pause = Int where 1 <= it <= 6
type PayloadSize = Int where 0 <= it <= 30
type DieRoll = Int where 1 <= it <= 6

// Each sample is held and ordinary, unless its roll is a five or a six.
data Sample { pause: Pause, payload_size: PayloadSize, roll: DieRoll, fate: Fate, is_extreme: Bool }

fn history_of(samples: [Sample]) -> List<Entry> {
  var history = List<Entry>(), time = 0
  for at, sample in samples {
    time += sample.pause
    is_odd = sample.roll >= 5
    payload = List.filled(sample.payload_size, u8('x'))
    history.push(Entry {
      reading: Reading { id: at + 1, time, is_extreme: is_odd and sample.is_extreme, payload },
      fate: if is_odd { sample.fate } else { :held },
    })
  }

  history
}

test "a batch matches the model" (samples: List<Sample>, small: u8, is_generous: Bool) {
  history = history_of(samples)
  allowance = if is_generous { 100_000 } else { Int(small) }
  expect readings_in(compose_from(history, allowance)) == model.batch(history, allowance)
}

test "contacts that fit any one reading deliver them all, once each" (samples: List<Sample>) {
  var history = history_of(samples)
  while history.any(entry => entry.fate is :held) {
    sent = ids_sent(history, 40)
    expect not sent.is_empty()
    for id in sent {
      expect history[id - 1].fate is :held
      history[id - 1].fate = :acknowledged
    }
  }
}
