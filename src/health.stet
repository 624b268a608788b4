// Tracks whether a registry is down. One that fails gets a rest, which grows while it keeps
// failing.
import ./dossier { Fault }

const first_rest = 100ms
const longest_rest = 2s

pub type Health {
  pub readonly fault: Fault? = none,  // how it last failed, if it hasn't worked since
  pub readonly rests_until: MonotonicTime = MonotonicTime.distant_past(),
  pub readonly comebacks: Int = 0,  // how often it has worked again after a long outage
  next_rest: Duration = first_rest,
}
  claim first_rest <= @next_rest <= longest_rest

pub fn Health.new() -> Health { Health {} }

// After its rest, a registry is `rested`, and counts as up until a call puts it `on_trial`. So it
// gets another chance, but few forms are held up if it's still down.
pub type Standing = working | resting(Fault) | rested | on_trial(Fault)

// Why the registry counts as down, if it does.
pub fn Standing.outage(self) -> Fault? {
  match self {
    :resting(fault) | :on_trial(fault) => fault
    :working | :rested => none
  }
}

pub fn Health.standing(self, has_call: Bool, now: MonotonicTime) -> Standing {
  // It's down just while it rests, and while a call is finding out whether it's back.
  claim (result.outage() is not none) == (now < @rests_until or (has_call and @fault is not none))

  // A success clears the fault, but doesn't end a rest.
  if now < @rests_until { return :resting(@fault else :unavailable) }
  fault = @fault else return :working
  if has_call { :on_trial(fault) } else { :rested }
}

// `pause` is how long the registry asked to be left alone.
pub fn Health.note_failure(edit self, fault: Fault, pause: Duration?, now: MonotonicTime) {
  claim @rests_until >= old @rests_until
  claim if pause is some(asked) { @rests_until >= now + asked }

  // Calls that were made together and fail together count as one failure.
  if now >= @rests_until {
    @rests_until = now + @next_rest
    @next_rest = min(@next_rest * 2, longest_rest)
  }

  if pause is some(asked) { @rests_until = max(@rests_until, now + asked) }
  @fault = fault
}

// This doesn't end a rest, since the call may be older than the registry's request for one.
pub fn Health.note_success(edit self) {
  if @next_rest == longest_rest { @comebacks += 1 }
  @fault = none
  @next_rest = first_rest
}
