test "one slow answer changes nothing, but two do, until they're old" {
  var latency = Latency.new(), now = Clock.monotonic()
  expect latency.expected(now) == 0s
  for (taken, expected) in [(200ms, 200ms), (1900ms, 200ms), (100ms, 200ms), (1s, 1s)] {
    latency.note_answer(now, now + taken)
    now = now + taken
    expect latency.expected(now) == expected
  }

  if each(true, false) {
    for _ in 0..6 { latency.note_answer(now - 100ms, now) }
    expect latency.expected(now) == 100ms
  } else {
    expect latency.expected(now + 10s) == 0s
    latency.note_answer(now + 10s, now + 10050ms)
    expect latency.expected(now + 10050ms) == 50ms
  }
}
