// SPEC.md's rules, worked out slowly from the whole history, and with none of the program's logic.
import ./readings { Reading }

pub type Fate = held | acknowledged | lost | damaged
pub data Entry { reading: Reading, fate: Fate = :held }

fn size_of(reading: Reading) -> Int { reading.encode().size }

// The waiting reading with the widest gap around it, then the earliest gap, then nearest its
// middle.
fn next_ordinary(waiting: [Reading], seen: [Int], start: Int) -> Reading? {
  waiting.min_by(reading => {
    before = seen.filter(time => time < reading.time).max() else start
    after = seen.filter(time => time > reading.time).min() else panic("the newest goes first")
    (before - after, before, (2 * reading.time - before - after).abs(), reading.time)
  })
}

pub fn batch(history: [Entry], allowance: Int) -> List<Reading> {
  var seen: List<Int> =
    history.filter(entry => entry.fate is :acknowledged).map(entry => Int(entry.reading.time))
  var waiting = history.filter(entry => entry.fate is :held).map(entry => entry.reading)
  waiting.retain(reading => size_of(reading) <= allowance)

  var chosen = List<Reading>()
  while waiting.max_by(reading => reading.time) is some(newest) {
    is_news = seen.all(time => time < newest.time)
    next = if is_news {
      newest
    } else {
      waiting.first_where(reading => reading.is_extreme)
        else next_ordinary(waiting, seen, history[0].reading.time)
        else panic("a reading is waiting")
    }

    if chosen.sum(size_of) + size_of(next) > allowance { break }
    chosen.push(next)
    seen.push(next.time)
    waiting.retain(reading => reading.id != next.id)
    if is_news {
      waiting.retain(reading => size_of(next) + size_of(reading) <= allowance)
    }
  }

  chosen
}

pub fn with_fate(history: [Entry], fate: Fate) -> List<Reading> {
  history.filter(entry => entry.fate == fate).map(entry => entry.reading)
}

fn is_gone(entry: Entry) -> Bool { entry.fate is :lost | :damaged }

// The two times of the hole that this entry lies in, or would if it were lost.
fn hole_around(history: [Entry], at: Int) -> (Int, Int) {
  var first = at, last = at
  while first > 0 and is_gone(history[first - 1]) { first -= 1 }
  while last < history.size - 1 and is_gone(history[last + 1]) { last += 1 }
  before = history.get(first - 1) else history[first]
  after = history.get(last + 1) else history[last]
  (before.reading.time, after.reading.time)
}

pub fn widest_hole(history: [Entry]) -> (Int, Int)? {
  holes = history.filter(is_gone).map(entry => hole_around(history, entry.reading.id - 1))
  holes.min_by(((from, to)) => (from - to, from))
}

// Returns the losses, in order.
pub fn make_room(edit history: List<Entry>, capacity: Int, thins: Bool) -> List<Reading> {
  var losses = List<Reading>()
  while with_fate(history, :held).sum(size_of) > capacity {
    older = with_fate(history[..history.size - 1], :held)
    loss = older.min_by(reading => {
      (from, to) = hole_around(history, reading.id - 1)
      (reading.is_extreme, if thins { to - from } else { 0 }, reading.time)
    }) else panic("the newest fits")

    history[loss.id - 1].fate = :lost
    losses.push(loss)
  }

  losses
}

pub fn add(edit history: List<Entry>, incoming: [Reading], capacity: Int, thins: Bool) {
  for reading in incoming { history.push(Entry { reading }) }
  _ = make_room(edit history, capacity, thins)
}

pub fn acknowledge(edit history: List<Entry>, ids: [Int]) {
  for edit entry in history {
    if entry.fate is :held and ids.has(entry.reading.id) { entry.fate = :acknowledged }
  }
}

// The spool was repaired, once the log entries of the `forgotten` ids had been destroyed, and all
// records but the `intact` ones. Returns the readings that are given up.
pub fn repair(edit history: List<Entry>, forgotten: [Int], intact: [Int]) -> List<Reading> {
  var given_up = List<Reading>()
  for edit entry in history {
    if entry.fate is :held or forgotten.has(entry.reading.id) {
      entry.fate = if intact.has(entry.reading.id) { :held } else { :damaged }
      if entry.fate is :damaged { given_up.push(entry.reading) }
    }
  }

  given_up
}
