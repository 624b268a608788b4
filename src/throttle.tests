type Step = start | finish | wait_short | wait_long

test "however late calls arrive, the registry never sees too many" (steps: List<Step>) {
  var throttle = Throttle.new(Limits { max_batch: 1, max_concurrent: 2, max_calls: 3 })
  var now = Clock.monotonic(), open = 0, ends = List<MonotonicTime>()
  for step in steps {
    match step {
      :start => {
        // At worst, each earlier call arrived just as it ended.
        has_room = open < 2 and open + ends.count(end => now - end < 1s) < 3
        expect (throttle.opens_at() is some(opening) and opening <= now) == has_room
        expect throttle.try_start(now) == has_room
        if has_room { open += 1 }
      }
      :finish => if open > 0 {
        throttle.finish(now)
        open -= 1
        ends.push(now)
      }
      :wait_short => now = now + 250ms
      :wait_long => now = now + 750ms
    }
  }
}

test "a call counts until a whole period after it ends" {
  var throttle = Throttle.new(Limits { max_batch: 1, max_concurrent: 5, max_calls: 1 })
  start = Clock.monotonic()
  expect throttle.try_start(start) and throttle.opens_at() is none
  throttle.finish(start + 300ms)
  expect throttle.opens_at() == start + 1300ms
  expect not throttle.try_start(start + 1299ms)
  expect throttle.try_start(start + 1300ms)
}

test "the rate says how long several more calls would have to wait" {
  var throttle = Throttle.new(Limits { max_batch: 1, max_concurrent: 5, max_calls: 3 })
  start = Clock.monotonic()
  expect throttle.try_start(start) and throttle.try_start(start)
  throttle.finish(start + 300ms)
  waits = [1, 2, 3, 5, 6].map(calls => throttle.wait_for_rate(calls, start + 500ms))
  expect waits == [0s, 800ms, 1s, 1s, 2s]
  expect throttle.wait_for_rate(2, start + 1m) == 0s
}
