// Schedules the lookups of all open forms. It's told what has happened and when, and says which
// calls to make and which forms are done. It does no waiting of its own.
import sorted { SortedMap }
import ./batch { Batch, Reply, is_question_of }
import ./catalog { Catalog, Lookup, LookupId, RegistryId }
import ./dossier { Dossier, Fault }
import ./facts { Key }
import ./form { Form }
import ./health { Health }
import ./report { Report }
import ./routes
import ./throttle { Throttle }

// Identifies an open form, whatever its id. Tickets sort by deadline, and then by arrival.
pub data Ticket { deadline: MonotonicTime, serial: Int }

pub Ticket is Ordered

type OpenForm {
  dossier: Dossier,
  waiting: Set<LookupId> = Set(),    // the lines that it's in
  sent: Set<LookupId> = Set(),       // the calls that it's in
  room: Map<LookupId, Int> = Map(),  // after a refusal, the largest batch that it may be in
}

// The form is only in the lines and the calls of lookups that it may make, and never in both.
spec fn OpenForm.is_sound(self, catalog: Catalog) -> Bool {
  @dossier.keeps_to(catalog)
    and (every id in @waiting { @dossier.may_ask(catalog, id) and not @sent.has(id) })
    and every id in @sent { @dossier.may_ask(catalog, id) }
}

// The forms that are waiting for one lookup. At `send_by` they stop waiting for a full batch.
type Line { tickets: SortedMap<Ticket, ()>, send_by: MonotonicTime }
  claim @tickets.is_valid()

type RegistryState { throttle: Throttle, health: Health }

// A batch to send, and the forms that its answers are for. Pass it to `finish_call` afterward.
pub type Call { pub readonly batch: Batch, tickets: List<Ticket> }
  claim every at, ticket in @tickets { not @tickets[..at].has(ticket) }

pub data Work { calls: List<Call>, reports: Map<Ticket, Report> }

pub type Worker {
  catalog: Catalog,
  registries: List<RegistryState>,
  lines: List<Line>,  // one for each lookup
  forms: SortedMap<Ticket, OpenForm>,
  closed: Map<Ticket, Dossier> = Map(),  // those that `advance` has yet to report
  accepted: Int = 0,
}
  claim @forms.is_valid()
  // A form is open or closed and not both, and its ticket is never given out again.
  claim every ticket: Ticket {
    if @forms.has(ticket) { ticket.serial < @accepted and not @closed.has(ticket) }
  }
  claim every ticket, _ in @closed { ticket.serial < @accepted }
  // No form ever waits for, is sent in or learns from a lookup that its purpose doesn't permit.
  claim every ticket: Ticket {
    if @forms.get(ticket) is some(open) { open.is_sound(@catalog) }
  }
  claim every _, dossier in @closed { dossier.keeps_to(@catalog) }
  // Each registry is throttled by its own limits.
  claim @registries.size == @catalog.registries.size
  claim every id, state in @registries {
    @catalog.registries.get(id)?.limits == state.throttle.limits
  }
  // A line has just the open forms that are waiting for its lookup.
  claim @lines.size == @catalog.lookups.size
  claim every id, line in @lines {
    every ticket: Ticket {
      line.tickets.has(ticket) == (@forms.get(ticket) is some(open) and open.waiting.has(id))
    }
  }
  claim every method {
    identical(@catalog, old @catalog) and @accepted >= old @accepted
  }

// The dossier of a form that was accepted and is still owed its report.
pub spec fn Worker.owes(self, ticket: Ticket) -> Dossier? {
  @forms.get(ticket)?.dossier else @closed.get(ticket)
}

// The form is still owed its report if it was, and has learned nothing. No form is made up.
spec fn Worker.keeps(self, earlier: Worker, ticket: Ticket) -> Bool {
  if earlier.owes(ticket) is some(was) {
    @owes(ticket) is some(dossier) and dossier.knows_the_same_as(was)
  } else {
    @owes(ticket) is none
  }
}

// The form has either been given its report or is still owed it, and no report is made up.
spec fn Worker.accounts_for(
  self,
  earlier: Worker,
  reports: Map<Ticket, Report>,
  ticket: Ticket,
) -> Bool {
  if reports.get(ticket) is some(report) {
    earlier.owes(ticket)?.form.id == report.id and @owes(ticket) is none
  } else {
    @keeps(earlier, ticket)
  }
}

// This is the key that the form has for the lookup, and its purpose.
spec fn Worker.asks(self, ticket: Ticket, lookup: Lookup, key: Key, purpose: Text) -> Bool {
  opaque
  @owes(ticket) is some(dossier) and is_question_of(dossier, lookup, key, purpose)
}

// The batch has each of these forms' questions, and no other.
spec fn Worker.asks_for(self, tickets: [Ticket], batch: Batch) -> Bool {
  every key: Key {
    every purpose: Text {
      batch.asks(key, purpose)
        == any ticket in tickets { @asks(ticket, batch.lookup, key, purpose) }
    }
  }
}

spec fn Worker.is_behind(self, call: Call) -> Bool {
  opaque
  @catalog.lookups.get(call.batch.lookup.id) == call.batch.lookup
    and @asks_for(call.tickets, call.batch)
}

spec fn Worker.has_counted(self, earlier: Worker, calls: [Call]) -> Bool {
  @registries.size == earlier.registries.size and every id, state in @registries {
    state.throttle.in_flight
      == earlier.registries[id].throttle.in_flight
        + calls.count(call => call.batch.lookup.registry == id)
  }
}

spec fn Worker.awaits(self, ticket: Ticket, id: LookupId) -> Bool {
  @forms.get(ticket) is some(open) and open.sent.has(id)
}

spec fn Worker.awaits_only(self, earlier: Worker, calls: [Call]) -> Bool {
  every ticket: Ticket {
    every id: LookupId {
      if @awaits(ticket, id) and not earlier.awaits(ticket, id) {
        any call in calls { call.batch.lookup.id == id and call.tickets.has(ticket) }
      }
    }
  }
}

proof fn questions_are_the_same(earlier: Worker, later: Worker) {
  require identical(later.catalog, earlier.catalog)
    and every ticket: Ticket { later.keeps(earlier, ticket) }
  claim every ticket: Ticket {
    every lookup: Lookup {
      every key: Key {
        every purpose: Text {
          later.asks(ticket, lookup, key, purpose) == earlier.asks(ticket, lookup, key, purpose)
        }
      }
    }
  }

  claim every call: Call { later.is_behind(call) == earlier.is_behind(call) }
}

pub fn Worker.new(take catalog: Catalog) -> Worker {
  claim identical(result.catalog, old catalog)
  claim every ticket: Ticket { result.owes(ticket) is none }

  registries = catalog.registries.map(registry => RegistryState {
    throttle: Throttle.new(registry.limits),
    health: Health.new(),
  })

  lines = catalog.lookups.map(_ => Line {
    tickets: SortedMap<Ticket, ()>.new(),
    send_by: MonotonicTime.distant_future(),
  })

  Worker { catalog, registries, lines, forms: SortedMap<Ticket, OpenForm>.new() }
}

pub fn Worker.is_idle(self) -> Bool { @forms.is_empty() }

// ## Events

pub fn Worker.accept(edit self, take form: Form, arrived: MonotonicTime) {
  // The form is owed a report under a new ticket, which has its deadline.
  claim every ticket: Ticket {
    if ticket.serial == old @accepted and ticket.deadline == arrived + (old form).deadline {
      (old self).owes(ticket) is none
        and @owes(ticket) is some(dossier)
        and identical(dossier.form, old form)
    } else {
      @keeps(old self, ticket)
    }
  }

  claim identical(@registries, old @registries)

  ticket = Ticket { deadline: arrived + form.deadline, serial: @accepted }
  @accepted += 1
  _ = @forms.put(ticket, OpenForm { dossier: Dossier.new(form) })
  @replan(ticket, arrived)
}

pub fn Worker.finish_call(edit self, call: Call, reply: Reply, now: MonotonicTime) {
  // The reply reaches each form of this call that's still open, and no other form.
  claim every ticket: Ticket {
    if call.tickets.has(ticket) and (old @forms).has(ticket) {
      @has_passed_on(old self, ticket, call.batch, reply)
    } else {
      @keeps(old self, ticket)
    }
  }

  // The throttle is told that one call has ended, at this call's registry.
  claim every id, state in @registries {
    was = (old @registries)[id].throttle
    if @catalog.lookups.get(call.batch.lookup.id)?.registry == id {
      state.throttle.in_flight == was.in_flight - 1
        and state.throttle.ended.items() == was.ended.items() + [now]
    } else {
      identical(state.throttle, was)
    }
  }

  lookup = @catalog.lookups[call.batch.lookup.id]
  edit registry = @registries[lookup.registry]
  registry.throttle.finish(now)
  if reply is :failed(fault, pause) {
    registry.health.note_failure(fault, pause, now)
    @divert_from(lookup.registry, fault, now)
  } else {
    registry.health.note_success()
  }

  spec earlier = self
  for at, ticket in call.tickets {
    invariant every other: Ticket {
      if call.tickets[..at].has(other) and earlier.forms.has(other) {
        @has_passed_on(earlier, other, call.batch, reply)
      } else {
        @leaves_alone(earlier, other)
      }
    }

    if not @forms.has(ticket) { continue }  // It has been closed already.
    @pass_on(ticket, call.batch, reply, now)
  }
}

spec fn Worker.has_passed_on(
  self,
  earlier: Worker,
  ticket: Ticket,
  batch: Batch,
  reply: Reply,
) -> Bool {
  earlier.owes(ticket) is some(was)
    and @owes(ticket) is some(dossier)
    and has_heard(dossier, was, @catalog, batch, reply)
}

// A call that failed, or whose batch will be halved, teaches a form nothing.
spec fn has_heard(
  dossier: Dossier,
  was: Dossier,
  catalog: Catalog,
  batch: Batch,
  reply: Reply,
) -> Bool {
  catalog.lookups.get(batch.lookup.id) is some(lookup) and match reply {
    :answered(answers) => dossier.has_received(was, lookup, answers)
    :refused if batch.queries.size <= 1 => dossier.has_received(was, lookup, Map())
    :refused | :failed(_, _) => dossier.knows_the_same_as(was)
  }
}

spec fn Worker.leaves_alone(self, earlier: Worker, ticket: Ticket) -> Bool {
  identical(@forms.get(ticket), earlier.forms.get(ticket))
    and identical(@closed.get(ticket), earlier.closed.get(ticket))
}

fn Worker.pass_on(edit self, ticket: Ticket, batch: Batch, reply: Reply, now: MonotonicTime) {
  proved require @forms.has(ticket)
  claim @has_passed_on(old self, ticket, batch, reply)
  claim every other: Ticket { other == ticket or @leaves_alone(old self, other) }

  @deliver(ticket, batch, reply)
  @replan(ticket, now)
}

fn Worker.deliver(edit self, ticket: Ticket, batch: Batch, reply: Reply) {
  proved require @forms.has(ticket)
  claim @forms.has(ticket) and @has_passed_on(old self, ticket, batch, reply)
  claim every other: Ticket { other == ticket or @leaves_alone(old self, other) }

  edit open = @forms.get(ticket) else panic("the form is open")
  open.hear(@catalog, batch, reply)
}

fn OpenForm.hear(edit self, catalog: Catalog, batch: Batch, reply: Reply) {
  proved require @is_sound(catalog)
  claim @is_sound(catalog) and identical(@waiting, old @waiting)
  claim has_heard(@dossier, old @dossier, catalog, batch, reply)

  lookup = catalog.lookups[batch.lookup.id]
  if not @sent.swap_remove(lookup.id) { panic("a reply is only for the forms in its call") }

  key_count = batch.queries.size
  match reply {
    :answered(answers) => @dossier.receive(lookup, answers)
    // One bad key mustn't spoil the others, so a refused batch is halved until that key is alone.
    :refused if key_count > 1 => @room[lookup.id] = key_count.ceil_div(2)
    :refused => @dossier.receive(lookup, Map())
    :failed(fault, _) => @dossier.note_fault(lookup.id, fault)
  }
}

// Call this after events, and at the time that `next_wake` gives.
pub fn Worker.advance(edit self, now: MonotonicTime) -> Work {
  claim every ticket: Ticket { @accounts_for(old self, result.reports, ticket) }

  // No form is kept waiting past its deadline.
  claim every ticket: Ticket { @owes(ticket) is none or ticket.deadline > now }

  // Each call has the questions of just its own forms, and its registry's throttle has counted it.
  claim every call in result.calls { (old self).is_behind(call) }
  claim @has_counted(old self, result.calls)

  // A form only starts to wait for a reply if it's in one of those calls.
  claim @awaits_only(old self, result.calls)

  spec at_start = self
  @close_until(now)
  proof questions_are_the_same(at_start, self)
  calls = @start_calls(now)
  Work { calls, reports: @take_reports() }
}

// Reports every open form as if its deadline had come.
pub fn Worker.stop(edit self) -> Map<Ticket, Report> {
  claim every ticket: Ticket {
    @accounts_for(old self, result, ticket) and @owes(ticket) is none
  }

  @close_until(none)
  @take_reports()
}

// Closes the forms that are due by `end`, or all of them if that's none.
fn Worker.close_until(edit self, end: MonotonicTime?) {
  claim every ticket: Ticket { @keeps(old self, ticket) }
  claim every ticket: Ticket {
    @forms.has(ticket)
      == ((old @forms).has(ticket) and end is some(time) and ticket.deadline > time)
  }

  claim every ticket: Ticket {
    if @forms.has(ticket) { @leaves_alone(old self, ticket) }
  }

  while @forms.first()?.key is some(ticket) and ticket.deadline <= (end else ticket.deadline) {
    invariant every other: Ticket { @keeps(old self, other) }

    @close(ticket)
  }
}

fn Worker.take_reports(edit self) -> Map<Ticket, Report> {
  claim identical(@forms, old @forms) and @closed.is_empty()
  claim every ticket, _ in result { (old @closed).has(ticket) }

  // Each report is made from its own form's dossier.
  claim every ticket, dossier in old @closed {
    result.get(ticket) is some(made)
      and identical(made, report.report_on(@catalog, dossier))
      and made.id == dossier.form.id
  }

  var reports = Map<Ticket, Report>()
  for ticket, dossier in @closed { reports[ticket] = report.report_on(@catalog, dossier) }
  @closed.clear()
  reports
}

// When `advance` will next have work, if no event comes first.
pub fn Worker.next_wake(self) -> MonotonicTime? {
  // The worker is woken by the deadline of each open form.
  claim every ticket: Ticket {
    if @forms.has(ticket) { result is some(wake) and wake <= ticket.deadline }
  }

  deadline = (try @forms.first()).key.deadline
  min(deadline, @catalog.lookups.filter_map(lookup => @sends_at(lookup)).min() else deadline)
}

// ## Planning

// Puts a form in the lines that it now needs and takes it out of the rest, or else closes it.
fn Worker.replan(edit self, ticket: Ticket, now: MonotonicTime) {
  proved require @forms.has(ticket)
  claim @keeps(old self, ticket)
  claim every other: Ticket { other == ticket or @leaves_alone(old self, other) }

  outages = @registries.map(state => state.health.outage(state.throttle.in_flight > 0, now))
  edit open = @forms.get(ticket) else panic("the form is open")
  steps = routes.next_steps(@catalog, open.dossier, outages.map(outage => outage is not none))

  open.leave_lines(ticket, steps, edit @lines)

  // A call that's under way may yet show a disagreement, so it's awaited unless it's a retry.
  if steps.is_empty() and open.sent.all(id => open.dossier.has_fault(id)) { return @close(ticket) }

  open.join_lines(ticket, steps, edit @lines, @catalog, outages, now)
}

// Takes the form out of the lines that aren't among its steps.
fn OpenForm.leave_lines(edit self, ticket: Ticket, steps: Set<LookupId>, edit lines: [Line]) {
  proved require @is_in(lines, ticket)
  claim @is_in(lines, ticket) and keep_others(lines, old lines, ticket)
  claim every id in @waiting { (old @waiting).has(id) and steps.has(id) }

  for id in @waiting.difference(steps) {
    invariant @is_in(lines, ticket) and keep_others(lines, old lines, ticket)

    lines[id].leave(ticket)
    @waiting.swap_remove(id)
  }
}

fn OpenForm.join_lines(
  edit self,
  ticket: Ticket,
  steps: Set<LookupId>,
  edit lines: [Line],
  catalog: Catalog,
  outages: [Fault?],
  now: MonotonicTime,
) {
  proved require @is_sound(catalog) and @is_in(lines, ticket)
  proved require every id in steps { @dossier.may_ask(catalog, id) }
  claim @is_sound(catalog) and @is_in(lines, ticket) and keep_others(lines, old lines, ticket)
  claim @dossier.knows_the_same_as(old @dossier)

  for id in steps {
    invariant @is_sound(catalog) and every step in steps { @dossier.may_ask(catalog, step) }
    invariant @is_in(lines, ticket) and keep_others(lines, old lines, ticket)
    invariant @dossier.knows_the_same_as(old @dossier)

    if @sent.has(id) or not @waiting.add(id) { continue }
    registry = catalog.lookups[id].registry
    if outages[registry] is some(fault) { @dossier.note_fault(id, fault) }
    lines[id].join(ticket, catalog.registries[registry].limits.batch_wait, now)
  }
}

spec fn OpenForm.is_in(self, lines: [Line], ticket: Ticket) -> Bool {
  every id, line in lines { line.tickets.has(ticket) == @waiting.has(id) }
}

spec fn keep_others(lines: [Line], earlier: [Line], ticket: Ticket) -> Bool {
  lines.size == earlier.size and every id, line in lines {
    every other: Ticket {
      other == ticket or line.tickets.has(other) == earlier[id].tickets.has(other)
    }
  }
}

// Has the forms that are waiting for a failed registry look for another route.
fn Worker.divert_from(edit self, registry: RegistryId, fault: Fault, now: MonotonicTime) {
  claim every ticket: Ticket { @keeps(old self, ticket) }

  var diverted = Set<Ticket>()
  for id in 0..@lines.size {
    invariant every ticket: Ticket { @keeps(old self, ticket) }
    invariant every ticket in diverted { @forms.has(ticket) }

    if @catalog.lookups[id].registry != registry { continue }
    for ticket in @lines[id].tickets.keys() {
      invariant every other: Ticket { @keeps(old self, other) }
      invariant every other in diverted { @forms.has(other) }

      if @note_outage(ticket, id, fault) { diverted.add(ticket) }
    }
  }

  for ticket in diverted {
    invariant every other: Ticket { @keeps(old self, other) }
    invariant every other: Ticket {
      if _rest.has(other) { @forms.has(other) }
    }

    @replan(ticket, now)
  }
}

// Returns true if the form didn't know of a fault in that lookup.
fn Worker.note_outage(edit self, ticket: Ticket, id: LookupId, fault: Fault) -> Bool {
  proved require @lines.get(id) is some(line) and line.tickets.has(ticket)
  claim identical(@lines, old @lines)
  claim every any_ticket: Ticket {
    @keeps(old self, any_ticket) and @forms.has(any_ticket) == (old @forms).has(any_ticket)
  }

  edit open = @forms.get(ticket) else panic("a form in a line is open")
  is_news = not open.dossier.has_fault(id)
  open.dossier.note_fault(id, fault)
  is_news
}

fn Worker.close(edit self, ticket: Ticket) {
  proved require @forms.has(ticket)
  claim @keeps(old self, ticket) and not @forms.has(ticket)
  claim every other: Ticket { other == ticket or @leaves_alone(old self, other) }

  var open = @forms.remove(ticket) else panic("a form is closed only once")
  open.give_up(proof_only(@catalog))
  open.leave_lines(ticket, Set(), edit @lines)
  @closed[ticket] = open.dossier
}

// Notes the lookups that are still in line, or an unfinished cross-check would look finished.
fn OpenForm.give_up(edit self, catalog: ProofOnly<Catalog>) {
  proved require @is_sound(catalog)
  claim @dossier.keeps_to(catalog) and @dossier.knows_the_same_as(old @dossier)
  claim identical(@waiting, old @waiting)

  for id in @waiting { @dossier.note_unanswered(id) }
}

// ## Batching

// A form spends at most a tenth of its remaining time waiting for company.
fn Line.join(edit self, ticket: Ticket, batch_wait: Duration, now: MonotonicTime) {
  claim every other: Ticket {
    @tickets.has(other) == (other == ticket or (old @tickets).has(other))
  }

  _ = @tickets.put(ticket, ())
  @send_by = min(@send_by, now + min(batch_wait, (ticket.deadline - now) / 10))
}

fn Line.leave(edit self, ticket: Ticket) {
  claim every other: Ticket {
    @tickets.has(other) == (other != ticket and (old @tickets).has(other))
  }

  _ = @tickets.remove(ticket)
  if @tickets.is_empty() { @send_by = MonotonicTime.distant_future() }
}

// When a lookup's next batch can go. Returns none if that depends on an event.
fn Worker.sends_at(self, lookup: Lookup) -> MonotonicTime? {
  line = @lines[lookup.id]
  if line.tickets.is_empty() { return none }

  registry = @registries[lookup.registry]
  allowed = max(try registry.throttle.opens_at(), registry.health.rests_until)
  if line.tickets.size >= lookup.max_batch { allowed } else { max(allowed, line.send_by) }
}

// Of the lines that can send now, finds the one with the earliest deadline.
fn Worker.most_urgent_line(self, now: MonotonicTime) -> LookupId? {
  ready = @catalog.lookups.filter_map(lookup => {
    if (try @sends_at(lookup)) > now { return none }
    ((try @lines[lookup.id].tickets.first()).key, lookup.id)
  })

  ready.min()?.1
}

fn Worker.start_calls(edit self, now: MonotonicTime) -> List<Call> {
  claim every ticket: Ticket {
    @keeps(old self, ticket) and @forms.has(ticket) == (old @forms).has(ticket)
  }

  claim every call in result { (old self).is_behind(call) }
  claim @has_counted(old self, result) and @awaits_only(old self, result)

  var calls = List<Call>()
  while @most_urgent_line(now) is some(id) {
    invariant every ticket: Ticket {
      @keeps(old self, ticket) and @forms.has(ticket) == (old @forms).has(ticket)
    }

    invariant every call in calls { (old self).is_behind(call) }
    invariant @has_counted(old self, calls) and @awaits_only(old self, calls)

    proof questions_are_the_same(old self, self)
    calls.push(@start_call(id, now))
  }

  calls
}

fn Worker.start_call(edit self, id: LookupId, now: MonotonicTime) -> Call {
  claim every ticket: Ticket {
    @keeps(old self, ticket) and @forms.has(ticket) == (old @forms).has(ticket)
  }

  claim (old self).is_behind(result)
  claim @has_counted(old self, [result]) and @awaits_only(old self, [result])

  lookup = @catalog.lookups[id]
  if not @registries[lookup.registry].throttle.try_start(now) {
    panic("a call was scheduled beyond its registry's limits")
  }

  var batch = Batch.new(lookup), tickets = List<Ticket>()
  var room: Int = lookup.max_batch
  while @lines[id].tickets.first()?.key is some(ticket) {
    invariant every boarded in tickets { not @lines[id].tickets.has(boarded) }

    invariant every other: Ticket {
      @keeps(old self, other) and @forms.has(other) == (old @forms).has(other)
    }

    invariant (old self).asks_for(tickets, batch)
    invariant every other: Ticket {
      every step: LookupId {
        if @awaits(other, step) {
          (old self).awaits(other, step) or (step == id and tickets.has(other))
        }
      }
    }

    proof questions_are_the_same(old self, self)
    if not @board(ticket, id, edit batch, edit room) { break }
    tickets.push(ticket)
  }

  Call { batch, tickets }
}

// Moves a form from its line into the batch, if there's room.
fn Worker.board(
  edit self,
  ticket: Ticket,
  id: LookupId,
  edit batch: Batch,
  edit room: Int,
) -> Bool {
  proved require @catalog.lookups.get(id) == batch.lookup and @lines[id].tickets.has(ticket)
  claim batch.lookup == old batch.lookup
  claim every key: Key {
    every purpose: Text {
      batch.asks(key, purpose)
        == ((old batch).asks(key, purpose)
          or (result and (old self).asks(ticket, batch.lookup, key, purpose)))
    }
  }

  claim every other: Ticket {
    every step: LookupId {
      if @awaits(other, step) {
        (old self).awaits(other, step) or (result and other == ticket and step == id)
      }
    }
  }

  claim every other: Ticket {
    @lines[id].tickets.has(other)
      == ((old @lines)[id].tickets.has(other) and not (result and other == ticket))
  }

  claim every any_ticket: Ticket {
    @keeps(old self, any_ticket) and @forms.has(any_ticket) == (old @forms).has(any_ticket)
  }

  edit open = @forms.get(ticket) else panic("a form in a line is open")
  if open.room.get(id) is some(smaller) { room = min(room, smaller) }
  if not batch.add(open.dossier, room) { return false }
  open.note_sent(id, proof_only(@catalog))
  @lines[id].leave(ticket)
  true
}

fn OpenForm.note_sent(edit self, id: LookupId, catalog: ProofOnly<Catalog>) {
  proved require @is_sound(catalog) and @waiting.has(id)
  claim @is_sound(catalog) and @dossier.knows_the_same_as(old @dossier)
  claim every other: LookupId {
    @waiting.has(other) == (other != id and (old @waiting).has(other))
  }

  claim every other in @sent { other == id or (old @sent).has(other) }

  @waiting.swap_remove(id)
  @sent.add(id)
  @dossier.note_unanswered(id)
}
