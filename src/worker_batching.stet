// How the worker gathers the forms in a line into a call.
//
// Of the forms that can still finish, the earliest deadline goes first. But if the registry's last
// call failed, its lookups and their forms take turns, since a question that it always fails on
// would otherwise get every call. Either way, a key takes with it every form that's in line for it.
part of worker

// When a lookup's next batch can go. Returns none if that depends on an event.
fn Worker.sends_at(self, lookup: Lookup) -> MonotonicTime? {
  line = @lines[lookup.id]
  if line.tickets.is_empty() { return none }

  registry = @registries[lookup.registry]
  allowed = max(try registry.throttle.opens_at(), registry.health.rests_until)
  if line.tickets.size >= lookup.max_batch { allowed } else { max(allowed, line.send_by) }
}

fn Worker.takes_turns(self, lookup: Lookup) -> Bool {
  @registries[lookup.registry].health.fault is not none
}

fn Worker.ready_lines(self, now: MonotonicTime) -> List<LookupId> {
  @catalog.lookups.filter_map(lookup => {
    if @sends_at(lookup) is some(time) and time <= now { lookup.id } else { none }
  })
}

// Of the lines that are ready, the one with the least rank sends first. The fields count in order.
data Rank {
  last_turn: MonotonicTime,  // its last call if it takes turns, so that the longest wait wins
  is_all_late: Bool,         // a line with a form that can still finish beats one with none
  front: Ticket,             // and then the earliest deadline wins
  lookup: LookupId,          // and the catalog's order, for a form that's at the front of both
}

Rank is Ordered

fn Worker.rank_of(self, id: LookupId) -> Rank {
  line = @lines[id]
  takes_turns = @takes_turns(@catalog.lookups[id])
  Rank {
    last_turn: if takes_turns { line.last_call } else { MonotonicTime.distant_past() },
    is_all_late: line.hopeful.is_empty(),
    front: line.front() else panic("a line that's ready has a form in it"),
    lookup: id,
  }
}

fn Worker.start_calls(edit self, now: MonotonicTime) -> List<Call> {
  claim every ticket: Ticket {
    @keeps(old self, ticket) and @forms.has(ticket) == (old @forms).has(ticket)
  }

  claim every call in result { (old self).is_behind(call) }
  claim @has_counted(old self, result, now) and @awaits_only(old self, result)

  var calls = List<Call>()
  loop {
    invariant every ticket: Ticket {
      @keeps(old self, ticket) and @forms.has(ticket) == (old @forms).has(ticket)
    }

    invariant every call in calls { (old self).is_behind(call) }
    invariant @has_counted(old self, calls, now) and @awaits_only(old self, calls)

    ready = @ready_lines(now)
    @pass_over_late(ready, now)
    first = ready.map(id => @rank_of(id)).min() else return calls

    proof questions_are_the_same(old self, self)
    call = @start_call(first.lookup, now)
    @settle_choices(call, now)
    calls.push(call)
  }
}

fn Worker.start_call(edit self, id: LookupId, now: MonotonicTime) -> Call {
  claim every ticket: Ticket {
    @keeps(old self, ticket) and @forms.has(ticket) == (old @forms).has(ticket)
  }

  claim (old self).is_behind(result)
  claim @has_counted(old self, [result], now) and @awaits_only(old self, [result])

  lookup = @catalog.lookups[id]
  @lines[id].last_call = now
  var batch = Batch.new(lookup), tickets = List<Ticket>()
  var room: Int = lookup.max_batch, digests = Set<u64>()
  while @lines[id].next_form(@takes_turns(lookup)) is some(ticket) {
    invariant @is_boarding(old self, id, tickets, batch)

    digest = (@lines[id].tickets.get(ticket) else panic("the form is in line")).digest
    if not digests.has(digest) { room = min(room, @room_for(lookup, digest)) }

    proof questions_are_the_same(old self, self)
    if not @board(ticket, id, edit batch, max_keys: room) { break }
    tickets.push(ticket)
    digests.add(digest)
    @lines[id].last_form = ticket.of_form()
    @pass_over_late([id], now)
  }

  // The batch has all its keys, but there may be forms further back that ask for the same ones.
  // Another key can have the same digest, and then its form stays in line.
  final_size = batch.queries.size
  for ticket in digests.keys().flat_map(digest => @lines[id].askers(digest)) {
    invariant @is_boarding(old self, id, tickets, batch)

    if not @lines[id].tickets.has(ticket) { panic("a form stays in line until its turn") }
    proof questions_are_the_same(old self, self)
    if @board(ticket, id, edit batch, max_keys: final_size) { tickets.push(ticket) }
  }

  if not @registries[lookup.registry].throttle.try_start(now) {
    panic("a call was scheduled beyond its registry's limits")
  }

  Call { batch, tickets, started: now }
}

// The largest batch that all the forms with one key may be in.
fn Worker.room_for(self, lookup: Lookup, digest: u64) -> Int {
  comebacks = @registries[lookup.registry].health.comebacks
  var room: Int = lookup.max_batch
  for ticket in @lines[lookup.id].askers(digest) {
    open = @forms.get(ticket) else panic("a form in a line is open")
    if open.room.get(lookup.id) is some(own) and own.comebacks == comebacks {
      room = min(room, own.keys)
    }
  }

  room
}

// Moves a form from its line into the batch, if that has its key or fewer keys than `max_keys`.
fn Worker.board(edit self, ticket: Ticket, id: LookupId, edit batch: Batch, max_keys: Int) -> Bool {
  proved require @catalog.lookups.get(id) == batch.lookup and @lines[id].tickets.has(ticket)
  claim batch.lookup == old batch.lookup
  claim every key: Key {
    every purpose: Text {
      batch.asks(key, purpose)
        == ((old batch).asks(key, purpose)
          or (result and (old self).asks(ticket, batch.lookup, key, purpose)))
    }
  }

  claim every other: Ticket {
    every step: LookupId {
      if @awaits(other, step) {
        (old self).awaits(other, step) or (result and other == ticket and step == id)
      }
    }
  }

  claim every other: Ticket {
    @lines[id].tickets.has(other)
      == ((old @lines)[id].tickets.has(other) and not (result and other == ticket))
  }

  claim every any_ticket: Ticket {
    @keeps(old self, any_ticket) and @forms.has(any_ticket) == (old @forms).has(any_ticket)
  }

  edit open = @forms.get(ticket) else panic("a form in a line is open")
  if not batch.add(open.dossier, max_keys) { return false }
  open.note_sent(id, proof_only(@catalog))
  @lines[id].leave(ticket)
  true
}

fn OpenForm.note_sent(edit self, id: LookupId, catalog: ProofOnly<Catalog>) {
  proved require @is_sound(catalog) and @waiting.has(id)
  claim @is_sound(catalog) and @dossier.knows_the_same_as(old @dossier)
  claim every other: LookupId {
    @waiting.has(other) == (other != id and (old @waiting).has(other))
  }

  claim every other in @sent { other == id or (old @sent).has(other) }

  @waiting.swap_remove(id)
  @sent.add(id)
  @dossier.note_unanswered(id)
}
