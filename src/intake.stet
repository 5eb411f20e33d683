// Checks and numbers the lines that are to be added to a spool.
import ./manifests { Manifest }
import ./readings { Reading }

// The most that a reading's time may be after that of the reading before it.
pub type MaxStep = Int where 1 <= it

pub table Problem | message: Str {
  cut_short       | "it doesn't end with a newline, so it may be cut short"
  malformed       | "expected TIME or TIME!, and then a space and the payload"
  not_later       | "its time isn't later than the reading before it"
  too_late        | "its time is more than --max-step after the reading before it"
  too_large       | "the reading is larger than the spool's whole capacity"
}

pub data BadLine { line_number: Int, problem: Problem }

// The reading comes after all that were added before, and would fit in an empty spool.
pub spec fn can_follow(reading: Reading, manifest: Manifest) -> Bool {
  readings.record_of(reading).size <= manifest.capacity
    and if manifest.added is some(all) { all.last_id < reading.id and all.last_time < reading.time }
}

spec fn has_steps_within(list: [Reading], manifest: Manifest, limit: Int) -> Bool {
  (every i in 1..list.size { list[i].time <= list[i - 1].time + limit })
    and if manifest.added is some(all) and list.size > 0 { list[0].time <= all.last_time + limit }
}

pub fn parse(input: [u8], manifest: Manifest, max_step: MaxStep? = none) -> List<Reading> {
  claim if succeeds {
    readings.is_in_order(result) and every reading in result { can_follow(reading, manifest) }
  }

  claim if succeeds and max_step is some(limit) { has_steps_within(result, manifest, limit) }

  // A pipe looks finished even if its writer died partway through a reading.
  if not input.is_empty() and not input.ends_with("\n") {
    fail BadLine { line_number: input.count(byte => byte == '\n') + 1, problem: :cut_short }
  }

  var parsed = List<Reading>(), line_number = 0, last_time = manifest.added?.last_time
  for line in input.split('\n') {
    invariant every i, reading in parsed {
      reading.id == manifest.last_id() + i + 1 and can_follow(reading, manifest)
    }

    invariant readings.is_in_order(parsed)
    invariant if max_step is some(limit) { has_steps_within(parsed, manifest, limit) }
    invariant last_time == (parsed.last()?.time else manifest.added?.last_time)

    line_number += 1
    if line.is_empty() { continue }
    id = manifest.last_id() + parsed.size + 1
    reading = readings.parse(line, id) else fail BadLine { line_number, problem: :malformed }
    if last_time is some(time) and reading.time <= time {
      fail BadLine { line_number, problem: :not_later }
    }

    if last_time is some(time) and max_step is some(limit) and reading.time - time > limit {
      fail BadLine { line_number, problem: :too_late }
    }

    if reading.stored_size() > manifest.capacity {
      fail BadLine { line_number, problem: :too_large }
    }

    last_time = reading.time
    parsed.push(reading)
  }

  parsed
}
