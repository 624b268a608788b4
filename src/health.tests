test "rests double up to a limit, and start over after a success" {
  var health = Health.new(), now = Clock.monotonic()
  for rest in [100ms, 200ms, 400ms, 800ms, 1600ms, 2s, 2s] {
    health.note_failure(:unavailable, none, now)
    health.note_failure(:unavailable, none, now)
    expect health.rests_until == now + rest
    now = health.rests_until
  }

  health.note_success()
  health.note_failure(:unavailable, none, now)
  expect health.rests_until == now + 100ms
}

test "a registry is down while it rests, and while a call is testing it" {
  var health = Health.new()
  now = Clock.monotonic()
  expect health.standing(true, now).outage() is none
  health.note_failure(:timed_out, 30s, now)
  expect health.standing(false, now + 29s).outage() == :timed_out
  expect health.standing(false, now + 30s).outage() is none
  expect health.standing(true, now + 30s).outage() == :timed_out

  health.note_success()
  expect health.standing(false, now + 29s).outage() is not none
  expect health.standing(true, now + 30s).outage() is none
}
