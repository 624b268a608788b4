// Tracks how long a lookup takes to be answered.

const answers_kept = 8

// A lookup that seems slow may get no calls, so it has to be forgiven before it can show otherwise.
const memory = 10s

pub type Latency {
  recent: List<Duration> = [],
  usual: Duration = 0s,
  last_answer: MonotonicTime = MonotonicTime.distant_past(),
}

pub fn Latency.new() -> Latency { Latency {} }

// The second longest of the latest times, so that one slow answer changes nothing. It's zero for a
// lookup that hasn't been answered lately.
pub fn Latency.expected(self, now: MonotonicTime) -> Duration {
  if now < @last_answer + memory { @usual } else { 0s }
}

pub fn Latency.note_answer(edit self, started: MonotonicTime, now: MonotonicTime) {
  if started >= @last_answer + memory { @recent.clear() }
  if @recent.size == answers_kept { _ = @recent.remove(0) }
  @recent.push(now - started)
  @usual = @recent.sorted().last_items(2)[0]
  @last_answer = now
}
