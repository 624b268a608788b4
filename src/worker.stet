// Schedules the lookups of all open forms. It's told what has happened and when, and says which
// calls to make and which forms are done. It does no waiting of its own.
part worker_batching, worker_closing, worker_lines, worker_overload, worker_planning
part worker_replies, worker_rows, worker_terms

import sorted { SortedMap, SortedSet }
import ./batch { Batch, Reply, is_question_of }
import ./catalog { Catalog, Lookup, LookupId, RegistryId }
import ./dossier { Dossier, Fault, Outcome }
import ./facts { Key }
import ./forecast
import ./form { Form }
import ./health { Health, Standing }
import ./latency { Latency }
import ./report { FullReport }
import ./routes { Course }
import ./throttle { Throttle }

// Identifies an open form or row, whatever its id. Tickets sort by deadline, and then by the form's
// arrival, with each form ahead of its rows.
pub data Ticket { deadline: MonotonicTime, form_serial: Int, serial: Int }

pub Ticket is Ordered

fn Ticket.least() -> Ticket {
  Ticket { deadline: MonotonicTime.distant_past(), form_serial: 0, serial: 0 }
}

fn Ticket.is_row(self) -> Bool { @serial != @form_serial }
fn Ticket.of_form(self) -> Ticket { Ticket { ..self, serial: @form_serial } }
fn Ticket.after_rows(self) -> Ticket { Ticket { ..self, serial: Int.max_value() } }

type OpenForm {
  dossier: Dossier,
  hurries_at: MonotonicTime?,        // half time, unless it follows every route from the start
  alarm: MonotonicTime? = none,      // when its plan will change, if no event comes first
  waiting: Set<LookupId> = Set(),    // the lines that it's in
  sent: Set<LookupId> = Set(),       // the calls that it's in
  course: Course? = Course.start(),  // none once it follows every route
  room: Map<LookupId, Room> = Map(),
}

type Alarms = SortedSet<(MonotonicTime, Ticket)>

// The largest batch that a form may be in, after one that was refused or failed. It lapses at the
// registry's next comeback, or a long outage would leave each of its forms in a call of its own.
data Room { keys: Int, comebacks: Int }

type RegistryState { throttle: Throttle, health: Health }

fn RegistryState.standing(self, now: MonotonicTime) -> Standing {
  @health.standing(@throttle.in_flight > 0, now)
}

// A batch to send, and the forms that its answers are for. Pass it to `finish_call` afterward.
pub type Call { pub readonly batch: Batch, tickets: List<Ticket>, started: MonotonicTime }
  claim every at, ticket in @tickets { not @tickets[..at].has(ticket) }

pub data Work { calls: List<Call>, reports: Map<Ticket, FullReport> }

pub type Worker {
  catalog: Catalog,
  registries: List<RegistryState>,
  lines: List<Line>,         // one for each lookup
  latencies: List<Latency>,  // the same
  forms: SortedMap<Ticket, OpenForm>,
  alarms: Alarms = SortedSet.new(),       // those of the open forms
  closed: Map<Ticket, Dossier> = Map(),   // those that `advance` has yet to report
  families: Map<Ticket, Family> = Map(),  // by the form's ticket
  finishing: Set<Ticket> = Set(),         // the families that `close_families` has yet to look at
  accepted: Int = 0,                      // forms and rows
}
  claim @forms.is_valid()
  // A form is open or closed and not both, and its ticket is never given out again.
  claim every ticket: Ticket {
    if @forms.has(ticket) { ticket.serial < @accepted and not @closed.has(ticket) }
  }
  claim every ticket, _ in @closed { ticket.serial < @accepted }
  // No form ever waits for, is sent in or learns from a lookup that its purpose doesn't permit.
  claim every ticket: Ticket {
    if @forms.get(ticket) is some(open) { open.is_sound(@catalog) }
  }
  claim every _, dossier in @closed { dossier.keeps_to(@catalog) }
  // Each registry is throttled by its own limits.
  claim @registries.size == @catalog.registries.size
  claim every id, state in @registries {
    @catalog.registries.get(id)?.limits == state.throttle.limits
  }
  // A line has just the open forms that are waiting for its lookup.
  claim @lines.size == @catalog.lookups.size
  claim every id, line in @lines {
    every ticket: Ticket {
      line.tickets.has(ticket) == (@forms.get(ticket) is some(open) and open.waiting.has(id))
    }
  }
  claim every method {
    identical(@catalog, old @catalog) and @accepted >= old @accepted
  }

pub fn Worker.new(take catalog: Catalog) -> Worker {
  claim identical(result.catalog, old catalog)
  claim every ticket: Ticket { result.owes(ticket) is none }

  registries = catalog.registries.map(registry => RegistryState {
    throttle: Throttle.new(registry.limits),
    health: Health.new(),
  })

  lines = catalog.lookups.map(_ => Line {
    tickets: SortedMap<Ticket, Place>.new(),
    send_by: MonotonicTime.distant_future(),
  })

  latencies = catalog.lookups.map(_ => Latency.new())
  Worker { catalog, registries, lines, latencies, forms: SortedMap<Ticket, OpenForm>.new() }
}

pub fn Worker.is_idle(self) -> Bool { @forms.is_empty() }

pub fn Worker.accept(edit self, take form: Form, arrived: MonotonicTime) {
  // The form is owed a report under a new ticket, which has its deadline.
  claim every ticket: Ticket {
    if ticket.serial == old @accepted
        and not ticket.is_row()
        and ticket.deadline == arrived + (old form).deadline {
      @has_opened(old self, ticket)
        and @owes(ticket) is some(dossier)
        and identical(dossier.form, old form)
    } else {
      @keeps_or_opens_row(old self, ticket)
    }
  }

  claim identical(@registries, old @registries)

  ticket = Ticket { deadline: arrived + form.deadline, form_serial: @accepted, serial: @accepted }
  hurries_at = if form.cross_check { none } else { arrived + form.deadline / 2 }
  if not form.each.is_empty() { @families[ticket] = Family {} }
  @admit(ticket, form, hurries_at, arrived)
  @update_families([ticket], arrived)
}

fn Worker.admit(
  edit self,
  ticket: Ticket,
  take form: Form,
  hurries_at: MonotonicTime?,
  now: MonotonicTime,
) {
  proved require ticket.serial == @accepted
  claim @has_opened(old self, ticket)
    and @owes(ticket) is some(dossier)
    and identical(dossier.form, old form)
  claim every other: Ticket { other == ticket or @leaves_alone(old self, other) }
  claim identical(@registries, old @registries)

  @accepted += 1
  _ = @forms.put(ticket, OpenForm { dossier: Dossier.new(form), hurries_at })
  @replan(ticket, now)
}

pub fn Worker.finish_call(edit self, call: Call, reply: Reply, now: MonotonicTime) {
  // The reply reaches each form of this call that's still open, and no other form.
  claim every ticket: Ticket {
    if call.tickets.has(ticket) and (old @forms).has(ticket) {
      @has_passed_on(old self, ticket, call.batch, reply)
    } else {
      @keeps_or_opens_row(old self, ticket)
    }
  }

  claim @has_ended(old self, call, now)

  @take_reply(call, reply, now)
  @update_families(call.tickets, now)
}

// Call this after events, and at the time that `next_wake` gives.
pub fn Worker.advance(edit self, now: MonotonicTime) -> Work {
  claim every ticket: Ticket { @accounts_for(old self, result.reports, ticket) }

  // Each report is made from all that its own form and rows had learned, and nothing else.
  claim every ticket, made in result.reports { (old self).is_source_of(ticket, made) }

  // No form is kept waiting past its deadline.
  claim every ticket: Ticket { @owes(ticket) is none or ticket.deadline > now }

  // Each call has the questions of just its own forms, and its registry's throttle has counted it.
  claim every call in result.calls { (old self).is_behind(call) }
  claim @has_counted(old self, result.calls, now)

  // A form only starts to wait for a reply if it's in one of those calls.
  claim @awaits_only(old self, result.calls)

  spec at_start = self
  @close_until(Ticket { deadline: now, form_serial: Int.max_value(), serial: Int.max_value() })
  @ring_alarms(now)
  @close_families()
  proof questions_are_the_same(at_start, self)
  calls = @start_calls(now)
  proof sources_are_the_same(at_start, self)
  Work { calls, reports: @take_reports() }
}

// Reports the first open form as if its deadline had come. To stop, call this until the worker is
// idle. It does one at a time, since a flood's reports can take longer to make than anyone would
// wait for the first.
pub fn Worker.cut_short(edit self) -> Map<Ticket, FullReport> {
  claim every ticket: Ticket { @accounts_for(old self, result, ticket) }
  claim every ticket, made in result { (old self).is_source_of(ticket, made) }

  // That form is let go, and once the worker is idle, no report is owed.
  claim if (old @forms).first()?.key is some(first) { @owes(first) is none }
  claim if @is_idle() {
    every ticket: Ticket { @owes(ticket) is none }
  }

  spec at_start = self
  if @forms.first()?.key is some(first) { @close_until(first.after_rows()) }
  proof sources_are_the_same(at_start, self)
  @take_reports()
}

// When `advance` will next have work, if no event comes first.
pub fn Worker.next_wake(self) -> MonotonicTime? {
  // The worker is woken by the deadline of each open form.
  claim every ticket: Ticket {
    if @forms.has(ticket) { result is some(wake) and wake <= ticket.deadline }
  }

  deadline = (try @forms.first()).key.deadline
  next_call = @catalog.lookups.filter_map(lookup => @sends_at(lookup)).min() else deadline
  min(deadline, min(next_call, @alarms.first()?.0 else deadline))
}
