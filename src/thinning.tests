import ./model { Entry, Fate }

// The ids that give way, in order, if there's room for `room` of these lines' readings.
fn ids_lost(lines: Str, room: Size, acknowledged: [Int] = [], gone: [Int] = []) -> List<Int> {
  var all = List<Reading>()
  for line in lines.words() {
    all.push(readings.parse(line, all.size + 1) else panic("it's a time"))
  }

  held = all.filter(reading => not (acknowledged + gone).has(reading.id))
  seen = Spans.of_readings(all.filter(reading => acknowledged.has(reading.id)))
  choose_losses(held, seen, all[0].time, 7 * room).map(reading => Int(reading.id))
}

// The first reading's hole begins at its own time. Then the earliest wins each tie.
expect ids_lost("10 20 30 40 50 60 70", 7).is_empty()
expect ids_lost("10 20 30 40 50 60 70", 3) == [1, 2, 4, 6]
expect ids_lost("10 20 30 40 50 60 70", 1) == [1, 2, 4, 6, 3, 5]

// A burst goes before sparse readings, however new it is.
expect ids_lost("0 50 100 101 102 103", 4) == [4, 5]

// An acknowledged reading ends a hole, and one that was lost earlier doesn't.
expect ids_lost("0 30 40 50 60 90", 4, acknowledged: [3]) == [4]
expect ids_lost("0 30 40 50 60 90", 4, gone: [3]) == [1]
expect ids_lost("0 50 55 70 80 90", 4, gone: [1]) == [3]

// Extremes wait for every ordinary reading, and are then thinned in the same way.
expect ids_lost("0! 50! 51! 52! 90 120", 3) == [5, 3, 1]
expect choose_losses([], Spans.of([]), 0, 0).is_empty()

type Few = Int where 1 <= it <= 4
data Drawn { pause: Few, payload_size: Few, is_extreme: Bool, fate: Fate }

test "thinning matches the model" (
  earlier: List<Drawn>,
  incoming: List<Drawn>,
  newest: Drawn,
  room: u8,
) {
  var history = List<Entry>(), time = 0
  for at, drawn in earlier + incoming + [newest] {
    time += drawn.pause
    payload = List.filled(drawn.payload_size, u8('x'))
    reading = Reading { id: at + 1, time, is_extreme: drawn.is_extreme, payload }
    history.push(Entry { reading, fate: if at < earlier.size { drawn.fate } else { :held } })
  }

  held = model.with_fate(history, :held)
  seen = Spans.of_readings(model.with_fate(history, :acknowledged))
  capacity = readings.total_size(held.last_items(1)) + room % readings.total_size(held)
  losses = choose_losses(held, seen, history[0].reading.time, capacity)
  expect losses == model.make_room(edit history, capacity, thins: true)
}

test "five days with room for 55% have no hole wider than two minutes" {
  storm = List.filled_by(5 * 24 * 60, i => Reading { id: i + 1, time: 1_799_280_000 + 60 * i })
  losses = choose_losses(storm, Spans.of([]), storm[0].time, readings.total_size(storm) * 55 / 100)
  expect losses.size > 3000
  for span in Spans.of_readings(losses).list {
    expect storm[span.last].time - storm[max(span.first - 2, 0)].time <= 120
  }
}
