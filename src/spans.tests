type SmallId = Int where 1 <= it <= 12

fn span_between(a: SmallId, b: SmallId) -> Span {
  (first, last) = (min(a, b), max(a, b))
  Span { first, last, first_time: first * 10, last_time: last * 10 }
}

test "touching and overlapping spans are merged" {
  spans = [span_between(9, 9), span_between(3, 5), span_between(1, 2), span_between(4, 4)]
  expect Spans.of(spans).ranges_text() == "1-5,9"
}

test "a log keeps its ids, and the times at their edges" (entries: List<(SmallId, SmallId)>) {
  logged = entries.map(((a, b)) => span_between(a, b))
  spans = decode(logged.flat_map(span => Spans.of([span]).encode()))

  var count = 0
  for id in 1..=13 {
    is_logged = logged.any(span => span.first <= id <= span.last)
    expect spans.has(id) == is_logged
    if is_logged { count += 1 }
  }

  expect spans.count() == count
  expect spans.list.all(
    span => span.first_time == span.first * 10 and span.last_time == span.last * 10
  )
  expect decode(spans.encode()) == spans
}

test "a damaged log is refused" {
  var log = Spans.of([span_between(3, 5)]).encode()
  log[each(0..log.size)] ^= 1
  expect decode(log) fails records.BadRecord { offset: 0 }
}

test "a lookup gives the same answer wherever the last one was" (ids: List<u8>, id: u8, last: u8) {
  set = Spans.of(ids.map(each_id => Span.untimed(each_id % 32 + 1, each_id % 32 + 1)))
  var place: Size = last % 8
  expect set.has_near(id % 32 + 1, edit place) == ids.any(other => other % 32 == id % 32)
}
