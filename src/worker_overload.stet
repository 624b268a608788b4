// How the worker finds the forms that are too late to finish.
//
// In a line that keeps growing, the earliest deadline is always about to pass, so every answer
// would come too late. Forms like that go to the back, where they still get any room that's left
// over.
part of worker

// Sends the forms that can't finish from the front of these lines to the back, each with its rows.
fn Worker.pass_over_late(edit self, lines: [LookupId], now: MonotonicTime) {
  claim @has_only_reordered(old self)

  for id in lines {
    while @lines[id].hopeful.first() is some(ticket)
        and @is_late(ticket, @catalog.lookups[id], now) {
      @lines[id].pass_over(ticket.of_form())
    }
  }
}

fn Worker.is_late(self, ticket: Ticket, lookup: Lookup, now: MonotonicTime) -> Bool {
  line = @lines[lookup.id]
  open = @forms.get(ticket) else panic("a form in a line is open")
  steps = @latencies[lookup.id].expected(now) + @time_after(open.dossier, lookup, now)

  // If some of its rows have just gone, the rest follow while there's any chance.
  if line.last_form == ticket.of_form() { return ticket.deadline - now < steps }

  // The forms that go first have the least time, so without a margin any delay would lose them all.
  needed = @wait_for(line.count_family(ticket).ceil_div(lookup.max_batch), lookup, now) + steps
  ticket.deadline - now < needed + needed / 4
}

// How long a busy registry would take to start that many calls for this lookup.
fn Worker.wait_for(self, calls: Int, lookup: Lookup, now: MonotonicTime) -> Duration {
  throttle = @registries[lookup.registry].throttle
  for_a_place = @latencies[lookup.id].expected(now) * (calls - 1) / throttle.limits.max_concurrent
  max(for_a_place, throttle.wait_for_rate(calls, now))
}

// How long the lookups would take that have to follow this one's answer, for a form and its rows.
fn Worker.time_after(self, dossier: Dossier, first: Lookup, now: MonotonicTime) -> Duration {
  forecast.time_after(@catalog, dossier, first.gives, next => {
    registry = @registries[next.registry]
    if registry.health.fault is not none { return none }

    // At the same registry, it has to wait out the calls that start along with the first.
    limits = registry.throttle.limits
    batches = @lines[first.id].tickets.size.ceil_div(first.max_batch)
    ahead = if next.registry == first.registry {
      min(batches, min(limits.max_concurrent, limits.max_calls))
    } else {
      0
    }

    @wait_for(ahead + 1, next, now) + @latencies[next.id].expected(now)
  })
}
