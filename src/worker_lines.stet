// The line of forms that are waiting for a lookup, and the orders that it keeps them in.
part of worker

// Since when a form has been in line, and the digest of the key that it's waiting to send.
data Place { since: MonotonicTime, digest: u64 }

// The forms that are waiting for one lookup. At `send_by` they stop waiting for a full batch.
type Line {
  tickets: SortedMap<Ticket, Place>,
  by_digest: SortedSet<(u64, Ticket)> = SortedSet.new(),
  by_turn: SortedSet<(MonotonicTime, Ticket)> = SortedSet.new(),
  hopeful: SortedSet<Ticket> = SortedSet.new(),  // those that haven't been found to be too late
  send_by: MonotonicTime,
  last_form: Ticket? = none,  // the one that last had its turn, or whose row did
  last_call: MonotonicTime = MonotonicTime.distant_past(),
  last_failure: MonotonicTime = MonotonicTime.distant_past(),  // those already in line were told
}
  claim @tickets.is_valid()

// A form spends at most a tenth of its remaining time waiting for company.
fn Line.join(edit self, ticket: Ticket, place: Place, batch_wait: Duration, now: MonotonicTime) {
  claim every other: Ticket {
    @tickets.has(other) == (other == ticket or (old @tickets).has(other))
  }

  _ = @tickets.put(ticket, place)
  _ = @by_digest.add((place.digest, ticket))
  _ = @by_turn.add((place.since, ticket))
  _ = @hopeful.add(ticket)
  @send_by = min(@send_by, now + min(batch_wait, (ticket.deadline - now) / 10))
}

fn Line.leave(edit self, ticket: Ticket) {
  claim every other: Ticket {
    @tickets.has(other) == (other != ticket and (old @tickets).has(other))
  }

  place = @tickets.remove(ticket) else return
  _ = @by_digest.remove((place.digest, ticket))
  _ = @by_turn.remove((place.since, ticket))
  _ = @hopeful.remove(ticket)
  if @tickets.is_empty() { @send_by = MonotonicTime.distant_future() }
}

// The forms in line whose keys have this digest.
fn Line.askers(self, digest: u64) -> List<Ticket> {
  var askers = List<Ticket>()
  for (own, ticket) in @by_digest.iter().at_least((digest, Ticket.least())) {
    if own != digest { break }
    askers.push(ticket)
  }

  askers
}

// Returns the forms that may not have been told of an earlier failure. An outage can have millions
// in line, which is too many to go through for each call that fails.
fn Line.note_failure(edit self, now: MonotonicTime) -> List<Ticket> {
  claim identical(@tickets, old @tickets)

  earlier = replace(edit @last_failure, now)
  @by_turn.iter().at_least((earlier, Ticket.least())).map(((_, ticket)) => ticket)
}

// The earliest deadline that can still be met. Failing that, the latest has the best chance.
fn Line.front(self) -> Ticket? {
  if @hopeful.first() is some(ticket) { return ticket }
  latest = (try @tickets.last()).key.of_form()
  @tickets.iter().at_least(latest).first()?.key
}

// The form that has waited longest if they take turns, or else the one at the front.
fn Line.next_form(self, takes_turns: Bool) -> Ticket? {
  claim if result is some(ticket) { @tickets.has(ticket) }

  ticket = try if takes_turns { @by_turn.first()?.1 } else { @front() }
  if not @tickets.has(ticket) { panic("a form stays in line until its turn") }
  ticket
}

// Takes a form that's too late, and its rows, off the front of `hopeful`.
fn Line.pass_over(edit self, form: Ticket) {
  while @hopeful.first()?.of_form() == form { _ = @hopeful.pop_first() }
}

// How many of this row's family are in line from it on.
fn Line.count_family(self, ticket: Ticket) -> Int {
  if not ticket.is_row() { return 1 }
  @tickets.iter().at_least(ticket).at_most(ticket.after_rows()).count()
}
