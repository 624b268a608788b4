// Keeps the calls to one registry within its limits.
//
// A registry counts a call when it arrives, which is at some unknown time between when it's sent
// and when it ends. So here a call counts from when it's sent until a whole period after it ends,
// and no delay in the network can bunch calls up past the limit.
import ./catalog { Limits }

// `ended` has the times at which recent calls ended, oldest first.
pub type Throttle {
  pub readonly limits: Limits,
  pub readonly in_flight: Size = 0,
  pub readonly ended: Deque<MonotonicTime> = Deque(),
}
  claim @in_flight <= @limits.max_concurrent
  claim @in_flight + @ended.size <= @limits.max_calls
  claim every method { @limits == old @limits }

pub fn Throttle.new(limits: Limits) -> Throttle {
  claim result.limits == limits and result.in_flight == 0

  Throttle { limits }
}

// When the next call may start. Returns none if a call has to end first.
pub fn Throttle.opens_at(self) -> MonotonicTime? {
  if @in_flight >= @limits.max_concurrent { return none }
  if @in_flight + @ended.size < @limits.max_calls { return MonotonicTime.distant_past() }
  (try @ended.first()) + @limits.period
}

// The least time until the rate has let that many more calls start.
pub fn Throttle.wait_for_rate(self, calls: Int, now: MonotonicTime) -> Duration {
  excess = @in_flight + @ended.size + calls - @limits.max_calls
  if excess <= 0 { return 0s }
  if @ended.get(excess - 1) is some(end) { return max(end + @limits.period - now, 0s) }
  @limits.period * (excess - @ended.size).ceil_div(@limits.max_calls)
}

// How many calls ended less than a period ago.
pub spec fn Throttle.recent(self, now: MonotonicTime) -> Int {
  @ended.items().count(end => end + @limits.period > now)
}

// Counts a call, and returns true, if the limits allow one now.
pub fn Throttle.try_start(edit self, now: MonotonicTime) -> Bool {
  claim @in_flight == old @in_flight + if result { 1 } else { 0 }

  // Only calls that ended at least a period ago are forgotten.
  claim @recent(now) == (old self).recent(now)
  claim @ended.size <= old @ended.size
  claim every at in 0..old @ended.size {
    forgotten = old @ended.size - @ended.size
    if at < forgotten {
      (old @ended)[at] + @limits.period <= now
    } else {
      (old @ended)[at] == @ended[at - forgotten]
    }
  }

  while @ended.first() is some(end) and end + @limits.period <= now { @ended.pop_front() }
  if @in_flight >= @limits.max_concurrent or @in_flight + @ended.size >= @limits.max_calls {
    return false
  }

  @in_flight += 1
  true
}

pub fn Throttle.finish(edit self, now: MonotonicTime) {
  require @in_flight > 0
  claim @in_flight == old @in_flight - 1
  claim @ended.items() == (old @ended).items() + [now]

  @in_flight -= 1
  @ended.push_back(now)
}
