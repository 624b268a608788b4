// Schedules the lookups of all open forms. It's told what has happened and when, and says which
// calls to make and which forms are done. It does no waiting of its own.
part worker_batching, worker_overload, worker_rows, worker_terms

import sorted { SortedMap, SortedSet }
import ./batch { Batch, Reply, is_question_of }
import ./catalog { Catalog, Lookup, LookupId, RegistryId }
import ./dossier { Dossier, Fault, Outcome }
import ./facts { Key }
import ./forecast
import ./form { Form }
import ./health { Health, Standing }
import ./latency { Latency }
import ./report { FullReport }
import ./routes { Course }
import ./throttle { Throttle }

// Identifies an open form or row, whatever its id. Tickets sort by deadline, and then by the form's
// arrival, with each form ahead of its rows.
pub data Ticket { deadline: MonotonicTime, form_serial: Int, serial: Int }

pub Ticket is Ordered

fn Ticket.least() -> Ticket {
  Ticket { deadline: MonotonicTime.distant_past(), form_serial: 0, serial: 0 }
}

fn Ticket.is_row(self) -> Bool { @serial != @form_serial }
fn Ticket.of_form(self) -> Ticket { Ticket { ..self, serial: @form_serial } }
fn Ticket.after_rows(self) -> Ticket { Ticket { ..self, serial: Int.max_value() } }

type OpenForm {
  dossier: Dossier,
  hurries_at: MonotonicTime?,        // half time, unless it follows every route from the start
  alarm: MonotonicTime? = none,      // when its plan will change, if no event comes first
  waiting: Set<LookupId> = Set(),    // the lines that it's in
  sent: Set<LookupId> = Set(),       // the calls that it's in
  course: Course? = Course.start(),  // none once it follows every route
  room: Map<LookupId, Room> = Map(),
}

type Alarms = SortedSet<(MonotonicTime, Ticket)>

// The largest batch that a form may be in, after one that was refused or failed. It lapses at the
// registry's next comeback, or a long outage would leave each of its forms in a call of its own.
data Room { keys: Int, comebacks: Int }

// Since when a form has been in line, and the digest of the key that it's waiting to send.
data Place { since: MonotonicTime, digest: u64 }

// The forms that are waiting for one lookup. At `send_by` they stop waiting for a full batch.
type Line {
  tickets: SortedMap<Ticket, Place>,
  by_digest: SortedSet<(u64, Ticket)> = SortedSet.new(),
  by_turn: SortedSet<(MonotonicTime, Ticket)> = SortedSet.new(),
  hopeful: SortedSet<Ticket> = SortedSet.new(),  // those that haven't been found to be too late
  send_by: MonotonicTime,
  last_form: Ticket? = none,  // the one that last had its turn, or whose row did
  last_call: MonotonicTime = MonotonicTime.distant_past(),
  last_failure: MonotonicTime = MonotonicTime.distant_past(),  // those already in line were told
}
  claim @tickets.is_valid()

type RegistryState { throttle: Throttle, health: Health }

fn RegistryState.outage(self, now: MonotonicTime) -> Fault? {
  @health.outage(@throttle.in_flight > 0, now)
}

fn RegistryState.standing(self, now: MonotonicTime) -> Standing {
  @health.standing(@throttle.in_flight > 0, now)
}

// A batch to send, and the forms that its answers are for. Pass it to `finish_call` afterward.
pub type Call { pub readonly batch: Batch, tickets: List<Ticket>, started: MonotonicTime }
  claim every at, ticket in @tickets { not @tickets[..at].has(ticket) }

pub data Work { calls: List<Call>, reports: Map<Ticket, FullReport> }

pub type Worker {
  catalog: Catalog,
  registries: List<RegistryState>,
  lines: List<Line>,         // one for each lookup
  latencies: List<Latency>,  // the same
  forms: SortedMap<Ticket, OpenForm>,
  alarms: Alarms = SortedSet.new(),       // those of the open forms
  closed: Map<Ticket, Dossier> = Map(),   // those that `advance` has yet to report
  families: Map<Ticket, Family> = Map(),  // by the form's ticket
  finishing: Set<Ticket> = Set(),         // the families that `close_families` has yet to look at
  accepted: Int = 0,                      // forms and rows
}
  claim @forms.is_valid()
  // A form is open or closed and not both, and its ticket is never given out again.
  claim every ticket: Ticket {
    if @forms.has(ticket) { ticket.serial < @accepted and not @closed.has(ticket) }
  }
  claim every ticket, _ in @closed { ticket.serial < @accepted }
  // No form ever waits for, is sent in or learns from a lookup that its purpose doesn't permit.
  claim every ticket: Ticket {
    if @forms.get(ticket) is some(open) { open.is_sound(@catalog) }
  }
  claim every _, dossier in @closed { dossier.keeps_to(@catalog) }
  // Each registry is throttled by its own limits.
  claim @registries.size == @catalog.registries.size
  claim every id, state in @registries {
    @catalog.registries.get(id)?.limits == state.throttle.limits
  }
  // A line has just the open forms that are waiting for its lookup.
  claim @lines.size == @catalog.lookups.size
  claim every id, line in @lines {
    every ticket: Ticket {
      line.tickets.has(ticket) == (@forms.get(ticket) is some(open) and open.waiting.has(id))
    }
  }
  claim every method {
    identical(@catalog, old @catalog) and @accepted >= old @accepted
  }

pub fn Worker.new(take catalog: Catalog) -> Worker {
  claim identical(result.catalog, old catalog)
  claim every ticket: Ticket { result.owes(ticket) is none }

  registries = catalog.registries.map(registry => RegistryState {
    throttle: Throttle.new(registry.limits),
    health: Health.new(),
  })

  lines = catalog.lookups.map(_ => Line {
    tickets: SortedMap<Ticket, Place>.new(),
    send_by: MonotonicTime.distant_future(),
  })

  latencies = catalog.lookups.map(_ => Latency.new())
  Worker { catalog, registries, lines, latencies, forms: SortedMap<Ticket, OpenForm>.new() }
}

pub fn Worker.is_idle(self) -> Bool { @forms.is_empty() }

// ## Events

pub fn Worker.accept(edit self, take form: Form, arrived: MonotonicTime) {
  // The form is owed a report under a new ticket, which has its deadline.
  claim every ticket: Ticket {
    if ticket.serial == old @accepted
        and not ticket.is_row()
        and ticket.deadline == arrived + (old form).deadline {
      @has_opened(old self, ticket)
        and @owes(ticket) is some(dossier)
        and identical(dossier.form, old form)
    } else {
      @keeps_or_opens_row(old self, ticket)
    }
  }

  claim identical(@registries, old @registries)

  ticket = Ticket { deadline: arrived + form.deadline, form_serial: @accepted, serial: @accepted }
  hurries_at = if form.cross_check { none } else { arrived + form.deadline / 2 }
  if not form.each.is_empty() { @families[ticket] = Family {} }
  @admit(ticket, form, hurries_at, arrived)
  @update_families([ticket], arrived)
}

fn Worker.admit(
  edit self,
  ticket: Ticket,
  take form: Form,
  hurries_at: MonotonicTime?,
  now: MonotonicTime,
) {
  proved require ticket.serial == @accepted
  claim @has_opened(old self, ticket)
    and @owes(ticket) is some(dossier)
    and identical(dossier.form, old form)
  claim every other: Ticket { other == ticket or @leaves_alone(old self, other) }
  claim identical(@registries, old @registries)

  @accepted += 1
  _ = @forms.put(ticket, OpenForm { dossier: Dossier.new(form), hurries_at })
  @replan(ticket, now)
}

pub fn Worker.finish_call(edit self, call: Call, reply: Reply, now: MonotonicTime) {
  // The reply reaches each form of this call that's still open, and no other form.
  claim every ticket: Ticket {
    if call.tickets.has(ticket) and (old @forms).has(ticket) {
      @has_passed_on(old self, ticket, call.batch, reply)
    } else {
      @keeps_or_opens_row(old self, ticket)
    }
  }

  claim @has_ended(old self, call, now)

  @take_reply(call, reply, now)
  @update_families(call.tickets, now)
}

fn Worker.take_reply(edit self, call: Call, reply: Reply, now: MonotonicTime) {
  claim every ticket: Ticket {
    if call.tickets.has(ticket) and (old @forms).has(ticket) {
      @has_passed_on(old self, ticket, call.batch, reply)
    } else {
      @keeps(old self, ticket)
    }
  }

  claim @has_ended(old self, call, now)

  lookup = @catalog.lookups[call.batch.lookup.id]
  edit registry = @registries[lookup.registry]
  registry.throttle.finish(now)
  if reply.failure() is some((fault, pause)) {
    registry.health.note_failure(fault, pause, now)
    @divert_from(lookup.registry, fault, now)
  } else {
    registry.health.note_success()
  }

  if reply is :answered(_) { @latencies[lookup.id].note_answer(call.started, now) }

  spec earlier = self
  for at, ticket in call.tickets {
    invariant every other: Ticket {
      if call.tickets[..at].has(other) and earlier.forms.has(other) {
        @has_passed_on(earlier, other, call.batch, reply)
      } else {
        @leaves_alone(earlier, other)
      }
    }

    if not @forms.has(ticket) { continue }  // It has been closed already.
    @pass_on(ticket, call.batch, reply, now)
  }
}

fn Worker.pass_on(edit self, ticket: Ticket, batch: Batch, reply: Reply, now: MonotonicTime) {
  proved require @forms.has(ticket)
  claim @has_passed_on(old self, ticket, batch, reply)
  claim every other: Ticket { other == ticket or @leaves_alone(old self, other) }

  @deliver(ticket, batch, reply)
  @replan(ticket, now)
}

fn Worker.deliver(edit self, ticket: Ticket, batch: Batch, reply: Reply) {
  proved require @forms.has(ticket)
  claim @forms.has(ticket) and @has_passed_on(old self, ticket, batch, reply)
  claim every other: Ticket { other == ticket or @leaves_alone(old self, other) }

  edit open = @forms.get(ticket) else panic("the form is open")
  open.hear(@catalog, batch, reply)

  // One bad key mustn't spoil the others, so a batch that may have one is halved until it's alone.
  if reply is :refused | :failed(_, _) {
    comebacks = @registries[batch.lookup.registry].health.comebacks
    open.room[batch.lookup.id] = Room { keys: batch.queries.size.ceil_div(2), comebacks }
  }
}

fn OpenForm.hear(edit self, catalog: Catalog, batch: Batch, reply: Reply) {
  proved require @is_sound(catalog)
  claim @is_sound(catalog) and identical(@waiting, old @waiting)
  claim has_heard(@dossier, old @dossier, catalog, batch, reply)

  // A call is noted as timed out if it did, and as unavailable if it failed in any other way.
  claim if reply is :down(_) | :failed(_, _) {
    @dossier.outcomes.get(batch.lookup.id)
      == if reply is :failed(:timed_out, _) { Outcome.timed_out } else { :unavailable }
  }

  lookup = catalog.lookups[batch.lookup.id]
  if not @sent.swap_remove(lookup.id) { panic("a reply is only for the forms in its call") }

  match reply {
    :answered(answers) => @dossier.receive(lookup, answers)
    :refused => if batch.queries.size <= 1 { @dossier.receive(lookup, Map()) }
    :down(_) => @dossier.note_fault(lookup.id, :unavailable)
    :failed(fault, _) => @dossier.note_fault(lookup.id, fault)
  }
}

// Call this after events, and at the time that `next_wake` gives.
pub fn Worker.advance(edit self, now: MonotonicTime) -> Work {
  claim every ticket: Ticket { @accounts_for(old self, result.reports, ticket) }

  // Each report is made from all that its own form and rows had learned, and nothing else.
  claim every ticket, made in result.reports { (old self).is_source_of(ticket, made) }

  // No form is kept waiting past its deadline.
  claim every ticket: Ticket { @owes(ticket) is none or ticket.deadline > now }

  // Each call has the questions of just its own forms, and its registry's throttle has counted it.
  claim every call in result.calls { (old self).is_behind(call) }
  claim @has_counted(old self, result.calls, now)

  // A form only starts to wait for a reply if it's in one of those calls.
  claim @awaits_only(old self, result.calls)

  spec at_start = self
  @close_until(Ticket { deadline: now, form_serial: Int.max_value(), serial: Int.max_value() })
  @ring_alarms(now)
  @close_families()
  proof questions_are_the_same(at_start, self)
  calls = @start_calls(now)
  proof sources_are_the_same(at_start, self)
  Work { calls, reports: @take_reports() }
}

// Reports the first open form as if its deadline had come. To stop, call this until the worker is
// idle. It does one at a time, since a flood's reports can take longer to make than anyone would
// wait for the first.
pub fn Worker.cut_short(edit self) -> Map<Ticket, FullReport> {
  claim every ticket: Ticket { @accounts_for(old self, result, ticket) }
  claim every ticket, made in result { (old self).is_source_of(ticket, made) }

  // That form is let go, and once the worker is idle, no report is owed.
  claim if (old @forms).first()?.key is some(first) { @owes(first) is none }
  claim if @is_idle() {
    every ticket: Ticket { @owes(ticket) is none }
  }

  spec at_start = self
  if @forms.first()?.key is some(first) { @close_until(first.after_rows()) }
  proof sources_are_the_same(at_start, self)
  @take_reports()
}

// Closes the forms and rows whose tickets are no later than `last`.
fn Worker.close_until(edit self, last: Ticket) {
  claim every ticket: Ticket { @keeps(old self, ticket) }
  claim every ticket: Ticket {
    @forms.has(ticket) == ((old @forms).has(ticket) and ticket > last)
  }

  claim every ticket: Ticket {
    if @forms.has(ticket) { @leaves_alone(old self, ticket) }
  }

  while @forms.first()?.key is some(ticket) and ticket <= last {
    invariant every other: Ticket { @keeps(old self, other) }

    @close(ticket)
  }
}

fn Worker.take_reports(edit self) -> Map<Ticket, FullReport> {
  claim identical(@forms, old @forms) and @closed.is_empty()
  claim every ticket, _ in old @closed { result.has(ticket.of_form()) }

  // Each report is made from the dossiers of its own form and rows.
  claim every ticket, made in result { is_made_from(made, ticket, old @closed, @catalog) }

  // Each dossier is freed as its report is made, since a flood of forms can close at once.
  var reports = Map<Ticket, FullReport>(), closed = replace(edit @closed, Map())
  var rows = take_rows(edit closed)
  spec forms = closed
  spec all_rows = rows
  for ticket, dossier in take closed {
    invariant every other, _ in all_rows { rows.has(other) or reports.has(other) }
    invariant every other, own in rows { are_rows_of(other, own, old @closed) }
    invariant every other, made in reports { is_made_from(made, other, old @closed, @catalog) }

    own_rows = rows.swap_remove(ticket) else []
    reports[ticket] = report.full_report(@catalog, dossier, own_rows)
  }

  if not rows.is_empty() { panic("a row is closed with its form") }
  reports
}

// When `advance` will next have work, if no event comes first.
pub fn Worker.next_wake(self) -> MonotonicTime? {
  // The worker is woken by the deadline of each open form.
  claim every ticket: Ticket {
    if @forms.has(ticket) { result is some(wake) and wake <= ticket.deadline }
  }

  deadline = (try @forms.first()).key.deadline
  next_call = @catalog.lookups.filter_map(lookup => @sends_at(lookup)).min() else deadline
  min(deadline, min(next_call, @alarms.first()?.0 else deadline))
}

// ## Planning

fn Worker.ring_alarms(edit self, now: MonotonicTime) {
  claim @has_only_replanned(old self)

  while @alarms.first() is some((time, ticket)) and time <= now {
    invariant @has_only_replanned(old self)

    if not @forms.has(ticket) { panic("a form with an alarm is open") }
    @replan(ticket, now)
  }
}

fn OpenForm.set_alarm(edit self, ticket: Ticket, time: MonotonicTime?, edit alarms: Alarms) {
  if time == @alarm { return }
  if @alarm is some(earlier) { _ = alarms.remove((earlier, ticket)) }
  if time is some(later) { _ = alarms.add((later, ticket)) }
  @alarm = time
}

// Puts a form in the lines that it now needs and takes it out of the rest. If it's done, it's
// closed, or left to be closed with its family.
fn Worker.replan(edit self, ticket: Ticket, now: MonotonicTime) {
  proved require @forms.has(ticket)
  claim @keeps(old self, ticket)
  claim every other: Ticket { other == ticket or @leaves_alone(old self, other) }
  claim every id: LookupId { not @awaits(ticket, id) or (old self).awaits(ticket, id) }

  is_done = @reroute(ticket, now)
  if edit @families.get(ticket.of_form()) is some(family) {
    if family.note_progress(ticket, is_done) { @finishing.add(ticket.of_form()) }
  } else if is_done {
    @close(ticket)
  }
}

// Returns true if the form has nothing left to wait for.
fn Worker.reroute(edit self, ticket: Ticket, now: MonotonicTime) -> Bool {
  proved require @forms.has(ticket)
  claim @has_only_replanned(old self) and @forms.has(ticket)
  claim every other: Ticket { other == ticket or @leaves_alone(old self, other) }

  edit open = @forms.get(ticket) else panic("the form is open")
  steps = open.plan(@catalog, @registries, now)
  open.leave_lines(ticket, steps, edit @lines)
  open.join_lines(ticket, steps, edit @lines, @catalog, @registries, now)
  open.set_alarm(ticket, open.next_change(@catalog, @registries, now), edit @alarms)

  // A call that's under way may yet show a disagreement, so it's awaited until half time, unless
  // it's a retry.
  steps.is_empty() and (open.is_hurried(now) or open.sent.all(id => open.dossier.has_fault(id)))
}

fn OpenForm.is_hurried(self, now: MonotonicTime) -> Bool {
  @hurries_at is some(time) and now >= time
}

fn OpenForm.plan(
  edit self,
  catalog: Catalog,
  registries: [RegistryState],
  now: MonotonicTime,
) -> Set<LookupId> {
  claim every id in result { @dossier.may_ask(catalog, id) }

  if @is_hurried(now) or @dossier.form.cross_check { @course = none }
  edit course = @course else return routes.all_steps(catalog, @dossier)
  course.next_steps(catalog, @dossier, registries.map(state => state.standing(now)), @sent)
}

// Its half time, or the end of a rest at one of its choices, whichever comes next.
fn OpenForm.next_change(
  self,
  catalog: Catalog,
  registries: [RegistryState],
  now: MonotonicTime,
) -> MonotonicTime? {
  claim if result is some(time) { time > now }

  var next = try @hurries_at
  if next <= now { return none }
  some(:detour(choices)) = @course else return next
  for id in choices {
    rest_ends = registries[catalog.lookups[id].registry].health.rests_until
    if rest_ends > now { next = min(next, rest_ends) }
  }

  next
}

// The forms of a new call that were waiting on several routes may now leave the others.
fn Worker.settle_choices(edit self, call: Call, now: MonotonicTime) {
  claim @has_only_replanned(old self)
  claim every other: Ticket { @forms.has(other) == (old @forms).has(other) }

  lookup = call.batch.lookup
  fault = @registries[lookup.registry].health.fault
  for ticket in call.tickets {
    invariant @has_only_replanned(old self)
    invariant every other: Ticket { @forms.has(other) == (old @forms).has(other) }

    open = @forms.get(ticket) else panic("a form in a new call is open")
    if open.course is not some(:detour(_)) or open.waiting.is_empty() { continue }

    // Until the registry answers, this counts as a retry, even if the form's key is new to it.
    if fault is some(latest) { @note_retry(ticket, lookup.id, latest) }
    prove @has_only_replanned(old self)
    _ = @reroute(ticket, now)
  }
}

fn Worker.note_retry(edit self, ticket: Ticket, id: LookupId, fault: Fault) {
  claim @has_only_replanned(old self)
  claim every other: Ticket { @forms.has(other) == (old @forms).has(other) }

  edit open = @forms.get(ticket) else panic("a form in a new call is open")
  if not open.sent.has(id) { panic("a form in a new call is waiting for its reply") }
  open.dossier.note_fault(id, fault)
}

// Takes the form out of the lines that aren't among its steps.
fn OpenForm.leave_lines(edit self, ticket: Ticket, steps: Set<LookupId>, edit lines: [Line]) {
  proved require @is_in(lines, ticket)
  claim @is_in(lines, ticket) and keep_others(lines, old lines, ticket)
  claim every id in @waiting { (old @waiting).has(id) and steps.has(id) }

  for id in @waiting.difference(steps) {
    invariant @is_in(lines, ticket) and keep_others(lines, old lines, ticket)

    lines[id].leave(ticket)
    @waiting.swap_remove(id)
  }
}

fn OpenForm.join_lines(
  edit self,
  ticket: Ticket,
  steps: Set<LookupId>,
  edit lines: [Line],
  catalog: Catalog,
  registries: [RegistryState],
  now: MonotonicTime,
) {
  proved require @is_sound(catalog) and @is_in(lines, ticket)
  proved require every id in steps { @dossier.may_ask(catalog, id) }
  claim @is_sound(catalog) and @is_in(lines, ticket) and keep_others(lines, old lines, ticket)
  claim @dossier.knows_the_same_as(old @dossier)

  for id in steps {
    invariant @is_sound(catalog) and every step in steps { @dossier.may_ask(catalog, step) }
    invariant @is_in(lines, ticket) and keep_others(lines, old lines, ticket)
    invariant @dossier.knows_the_same_as(old @dossier)

    if @sent.has(id) or not @waiting.add(id) { continue }
    registry = registries[catalog.lookups[id].registry]

    // A second try gets its turn after the forms that come while the registry rests.
    since = if @dossier.has_fault(id) { max(now, registry.health.rests_until) } else { now }
    if registry.outage(now) is some(fault) { @dossier.note_fault(id, fault) }
    place = Place { since, digest: @dossier.digest_for(catalog.lookups[id]) }
    lines[id].join(ticket, place, registry.throttle.limits.batch_wait, now)
  }
}

// Has the forms that are waiting for a failed registry look for another route.
fn Worker.divert_from(edit self, registry: RegistryId, fault: Fault, now: MonotonicTime) {
  claim every ticket: Ticket { @keeps(old self, ticket) }

  var diverted = Set<Ticket>()
  for id in 0..@lines.size {
    invariant every ticket: Ticket { @keeps(old self, ticket) }
    invariant every ticket in diverted { @forms.has(ticket) }

    if @catalog.lookups[id].registry != registry { continue }
    for ticket in @lines[id].note_failure(now) {
      invariant every other: Ticket { @keeps(old self, other) }
      invariant every other in diverted { @forms.has(other) }

      if not @lines[id].tickets.has(ticket) { panic("a form stays in line until its turn") }
      if @note_outage(ticket, id, fault) { diverted.add(ticket) }
    }
  }

  for ticket in diverted {
    invariant every other: Ticket { @keeps(old self, other) }
    invariant every other: Ticket {
      if _rest.has(other) { @forms.has(other) }
    }

    @replan(ticket, now)
  }
}

// Returns true if the form didn't know of a fault in that lookup.
fn Worker.note_outage(edit self, ticket: Ticket, id: LookupId, fault: Fault) -> Bool {
  proved require @lines.get(id) is some(line) and line.tickets.has(ticket)
  claim identical(@lines, old @lines)
  claim every any_ticket: Ticket {
    @keeps(old self, any_ticket) and @forms.has(any_ticket) == (old @forms).has(any_ticket)
  }

  edit open = @forms.get(ticket) else panic("a form in a line is open")
  is_news = not open.dossier.has_fault(id)
  open.dossier.note_fault(id, fault)
  is_news
}

fn Worker.close(edit self, ticket: Ticket) {
  proved require @forms.has(ticket)
  claim @keeps(old self, ticket) and not @forms.has(ticket)
  claim every other: Ticket { other == ticket or @leaves_alone(old self, other) }

  var open = @forms.remove(ticket) else panic("a form is closed only once")
  open.give_up(@catalog, @registries)
  open.leave_lines(ticket, Set(), edit @lines)
  open.set_alarm(ticket, none, edit @alarms)
  @closed[ticket] = open.dossier
  _ = @families.swap_remove(ticket)
}

// Notes the lookups that are still in line, or an unfinished cross-check would look finished.
fn OpenForm.give_up(edit self, catalog: Catalog, registries: [RegistryState]) {
  proved require @is_sound(catalog)
  claim @dossier.keeps_to(catalog) and @dossier.knows_the_same_as(old @dossier)
  claim identical(@waiting, old @waiting)

  for id in @waiting { @dossier.note_unanswered(id) }

  // A registry's latest fault is shown. If it has answered since, the form has only run out of
  // time.
  for id in @waiting.union(@sent) {
    if not @dossier.has_fault(id) { continue }
    match registries[catalog.lookups[id].registry].health.fault {
      some(latest) => @dossier.note_fault(id, latest)
      none => @dossier.withdraw_fault(id)
    }
  }
}
