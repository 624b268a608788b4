test "rests double up to a limit, and start over after a success" {
  var health = Health.new(), now = Clock.monotonic()
  for rest in [100ms, 200ms, 400ms, 800ms, 1600ms, 2s, 2s] {
    health.note_failure(:unavailable, none, now)
    health.note_failure(:unavailable, none, now)
    expect health.rests_until == now + rest
    now = health.rests_until
  }

  health.note_success()
  health.note_failure(:unavailable, none, now)
  expect health.rests_until == now + 100ms
}

test "a registry is down while it rests, and while a call is testing it" {
  var health = Health.new()
  now = Clock.monotonic()
  expect health.outage(true, now) is none
  health.note_failure(:timed_out, 30s, now)
  expect health.outage(false, now + 29s) == :timed_out
  expect health.outage(false, now + 30s) is none
  expect health.outage(true, now + 30s) == :timed_out

  health.note_success()
  expect health.outage(false, now + 29s) is not none
  expect health.outage(true, now + 30s) is none
}
