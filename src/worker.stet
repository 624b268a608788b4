// Schedules the lookups of all open forms. It's told what has happened and when, and says which
// calls to make and which forms are done. It does no waiting of its own.
import sorted { SortedMap, SortedSet }
import ./batch { Batch, Reply }
import ./catalog { Catalog, Lookup, LookupId, RegistryId }
import ./dossier { Dossier, Fault }
import ./form { Form }
import ./health { Health }
import ./report { Report }
import ./routes
import ./throttle { Throttle }

// Identifies an open form, whatever its id. Tickets sort by deadline, and then by arrival.
pub data Ticket { deadline: MonotonicTime, serial: Int }

pub Ticket is Ordered

type OpenForm {
  dossier: Dossier,
  waiting: Set<LookupId> = Set(),    // the lines that it's in
  sent: Set<LookupId> = Set(),       // the calls that it's in
  room: Map<LookupId, Int> = Map(),  // after a refusal, the largest batch that it may be in
}

// The forms that are waiting for one lookup. At `send_by` they stop waiting for a full batch.
type Line { tickets: SortedSet<Ticket>, send_by: MonotonicTime }

type RegistryState { throttle: Throttle, health: Health }

// A batch to send, and the forms that its answers are for. Pass it to `finish_call` afterward.
pub type Call { pub readonly batch: Batch, tickets: List<Ticket> }

pub data Work { calls: List<Call>, reports: List<Report> }

pub type Worker {
  catalog: Catalog,
  registries: List<RegistryState>,
  lines: List<Line>,  // one for each lookup
  forms: SortedMap<Ticket, OpenForm>,
  reports: List<Report> = [],  // those that `advance` has yet to return
  accepted: Int = 0,
}

pub fn Worker.new(take catalog: Catalog) -> Worker {
  registries = catalog.registries.map(registry => RegistryState {
    throttle: Throttle.new(registry.limits),
    health: Health.new(),
  })

  lines = catalog.lookups.map(_ => Line {
    tickets: SortedSet<Ticket>.new(),
    send_by: MonotonicTime.distant_future(),
  })

  Worker { catalog, registries, lines, forms: SortedMap<Ticket, OpenForm>.new() }
}

pub fn Worker.is_idle(self) -> Bool { @forms.is_empty() }

// ## Events

pub fn Worker.accept(edit self, take form: Form, arrived: MonotonicTime) {
  ticket = Ticket { deadline: arrived + form.deadline, serial: @accepted }
  @accepted += 1
  _ = @forms.put(ticket, OpenForm { dossier: Dossier.new(form) })
  @replan(ticket, arrived)
}

pub fn Worker.finish_call(edit self, call: Call, reply: Reply, now: MonotonicTime) {
  lookup = call.batch.lookup
  edit registry = @registries[lookup.registry]
  registry.throttle.finish(now)
  if reply is :failed(fault, pause) {
    registry.health.note_failure(fault, pause, now)
    @divert_from(lookup.registry, fault, now)
  } else {
    registry.health.note_success()
  }

  key_count = call.batch.queries.size
  for ticket in call.tickets {
    edit open = @forms.get(ticket) else continue  // It has been reported already.
    open.sent.swap_remove(lookup.id)
    match reply {
      :answered(answers) => open.dossier.receive(lookup, answers)
      // One bad key mustn't spoil the others, so a refused batch is halved until that key is alone.
      :refused if key_count > 1 => open.room[lookup.id] = key_count.ceil_div(2)
      :refused => open.dossier.receive(lookup, Map())
      :failed(fault, _) => open.dossier.note_fault(lookup.id, fault)
    }

    @replan(ticket, now)
  }
}

// Call this after events, and at the time that `next_wake` gives.
pub fn Worker.advance(edit self, now: MonotonicTime) -> Work {
  while @forms.first()?.key is some(ticket) and ticket.deadline <= now { @close(ticket) }

  var calls = List<Call>()
  while @most_urgent_line(now) is some(id) { calls.push(@start_call(id, now)) }

  Work { calls, reports: replace(edit @reports, []) }
}

// Reports every open form as if its deadline had come.
pub fn Worker.stop(take self) -> List<Report> {
  while @forms.first()?.key is some(ticket) { @close(ticket) }
  @reports
}

// When `advance` will next have work, if no event comes first.
pub fn Worker.next_wake(self) -> MonotonicTime? {
  deadline = (try @forms.first()).key.deadline
  min(deadline, @catalog.lookups.filter_map(lookup => @sends_at(lookup)).min() else deadline)
}

// ## Planning

// Puts a form in the lines that it now needs and takes it out of the rest, or else reports it.
fn Worker.replan(edit self, ticket: Ticket, now: MonotonicTime) {
  outages = @registries.map(state => state.health.outage(state.throttle.in_flight > 0, now))
  edit open = @forms.get(ticket) else panic("the form is open")
  steps = routes.next_steps(@catalog, open.dossier, outages.map(outage => outage is not none))

  for id in open.waiting.difference(steps) { @lines[id].leave(ticket) }
  open.waiting.retain(id => steps.has(id))

  // A call that's under way may yet show a disagreement, so it's awaited unless it's a retry.
  if steps.is_empty() and open.sent.all(id => open.dossier.has_fault(id)) { return @close(ticket) }

  for id in steps {
    if open.sent.has(id) or not open.waiting.add(id) { continue }
    registry = @catalog.lookups[id].registry
    if outages[registry] is some(fault) { open.dossier.note_fault(id, fault) }
    @lines[id].join(ticket, @catalog.registries[registry].limits.batch_wait, now)
  }
}

// Has the forms that are waiting for a failed registry look for another route.
fn Worker.divert_from(edit self, registry: RegistryId, fault: Fault, now: MonotonicTime) {
  var diverted = Set<Ticket>()
  for id, line in @lines {
    if @catalog.lookups[id].registry != registry { continue }
    for ticket in line.tickets.iter() {
      edit open = @forms.get(ticket) else panic("a form in a line is open")
      if not open.dossier.has_fault(id) { diverted.add(ticket) }
      open.dossier.note_fault(id, fault)
    }
  }

  for ticket in diverted { @replan(ticket, now) }
}

fn Worker.close(edit self, ticket: Ticket) {
  var open = @forms.remove(ticket) else panic("a form is closed only once")
  for id in open.waiting {
    @lines[id].leave(ticket)
    open.dossier.note_unanswered(id)  // Otherwise an unfinished cross-check would look finished.
  }

  @reports.push(report.report_on(@catalog, open.dossier))
}

// ## Batching

// A form spends at most a tenth of its remaining time waiting for company.
fn Line.join(edit self, ticket: Ticket, batch_wait: Duration, now: MonotonicTime) {
  _ = @tickets.add(ticket)
  @send_by = min(@send_by, now + min(batch_wait, (ticket.deadline - now) / 10))
}

fn Line.leave(edit self, ticket: Ticket) {
  _ = @tickets.remove(ticket)
  if @tickets.is_empty() { @send_by = MonotonicTime.distant_future() }
}

// When a lookup's next batch can go. Returns none if that depends on an event.
fn Worker.sends_at(self, lookup: Lookup) -> MonotonicTime? {
  line = @lines[lookup.id]
  if line.tickets.is_empty() { return none }

  registry = @registries[lookup.registry]
  allowed = max(try registry.throttle.opens_at(), registry.health.rests_until)
  if line.tickets.size() >= lookup.max_batch { allowed } else { max(allowed, line.send_by) }
}

// Of the lines that can send now, finds the one with the earliest deadline.
fn Worker.most_urgent_line(self, now: MonotonicTime) -> LookupId? {
  ready = @catalog.lookups.filter_map(lookup => {
    if (try @sends_at(lookup)) > now { return none }
    (try @lines[lookup.id].tickets.first(), lookup.id)
  })

  ready.min()?.1
}

fn Worker.start_call(edit self, id: LookupId, now: MonotonicTime) -> Call {
  lookup = @catalog.lookups[id]
  if not @registries[lookup.registry].throttle.try_start(now) {
    panic("a call was scheduled beyond its registry's limits")
  }

  var batch = Batch.new(lookup), tickets = List<Ticket>()
  var room: Int = lookup.max_batch
  while @lines[id].tickets.first() is some(ticket) {
    edit open = @forms.get(ticket) else panic("a form in a line is open")
    if open.room.get(id) is some(smaller) { room = min(room, smaller) }
    if not batch.add(open.dossier, room) { break }
    open.waiting.swap_remove(id)
    open.sent.add(id)
    open.dossier.note_unanswered(id)
    tickets.push(ticket)
    @lines[id].leave(ticket)
  }

  Call { batch, tickets }
}
