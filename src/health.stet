// Tracks whether a registry is down. One that fails gets a rest, which grows while it keeps
// failing.
import ./dossier { Fault }

const first_rest = 100ms
const longest_rest = 2s

pub type Health {
  pub readonly fault: Fault? = none,  // how it last failed, if it hasn't worked since
  pub readonly rests_until: MonotonicTime = MonotonicTime.distant_past(),
  pub readonly comebacks: Int = 0,  // how often it has worked again after a long outage
  next_rest: Duration = first_rest,
}
  claim first_rest <= @next_rest <= longest_rest

pub fn Health.new() -> Health { Health {} }

// After its rest, a registry counts as up until a call is on its way to find out. So it gets
// another chance, but few forms are held up if it's still down.
pub fn Health.outage(self, has_call: Bool, now: MonotonicTime) -> Fault? {
  if now < @rests_until { @fault else :unavailable } else if has_call { @fault } else { none }
}

// After its rest, a registry is `rested` and then `on_trial`, until it answers or fails again.
pub table Standing | is_down: Bool {
  working          | false
  resting          | true
  rested           | false
  on_trial         | true
}

pub fn Health.standing(self, has_call: Bool, now: MonotonicTime) -> Standing {
  claim result.is_down == (@outage(has_call, now) is not none)

  if now < @rests_until { return :resting }
  if @fault is none { :working } else if has_call { :on_trial } else { :rested }
}

// `pause` is how long the registry asked to be left alone.
pub fn Health.note_failure(edit self, fault: Fault, pause: Duration?, now: MonotonicTime) {
  claim @rests_until >= old @rests_until
  claim if pause is some(asked) { @rests_until >= now + asked }

  // Calls that were made together and fail together count as one failure.
  if now >= @rests_until {
    @rests_until = now + @next_rest
    @next_rest = min(@next_rest * 2, longest_rest)
  }

  if pause is some(asked) { @rests_until = max(@rests_until, now + asked) }
  @fault = fault
}

// This doesn't end a rest, since the call may be older than the registry's request for one.
pub fn Health.note_success(edit self) {
  if @next_rest == longest_rest { @comebacks += 1 }
  @fault = none
  @next_rest = first_rest
}
