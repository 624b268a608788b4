// How the worker keeps each form in the lines that its routes call for.
part of worker

fn Worker.ring_alarms(edit self, now: MonotonicTime) {
  claim @has_only_replanned(old self)

  while @alarms.first() is some((time, ticket)) and time <= now {
    invariant @has_only_replanned(old self)

    if not @forms.has(ticket) { panic("a form with an alarm is open") }
    @replan(ticket, now)
  }
}

fn OpenForm.set_alarm(edit self, ticket: Ticket, time: MonotonicTime?, edit alarms: Alarms) {
  if time == @alarm { return }
  if @alarm is some(earlier) { _ = alarms.remove((earlier, ticket)) }
  if time is some(later) { _ = alarms.add((later, ticket)) }
  @alarm = time
}

// Puts a form in the lines that it now needs and takes it out of the rest. If it's done, it's
// closed, or left to be closed with its family.
fn Worker.replan(edit self, ticket: Ticket, now: MonotonicTime) {
  proved require @forms.has(ticket)
  claim @keeps(old self, ticket)
  claim every other: Ticket { other == ticket or @leaves_alone(old self, other) }
  claim every id: LookupId { not @awaits(ticket, id) or (old self).awaits(ticket, id) }

  is_done = @reroute(ticket, now)
  if edit @families.get(ticket.of_form()) is some(family) {
    if family.note_progress(ticket, is_done) { @finishing.add(ticket.of_form()) }
  } else if is_done {
    @close(ticket)
  }
}

// Returns true if the form has nothing left to wait for.
fn Worker.reroute(edit self, ticket: Ticket, now: MonotonicTime) -> Bool {
  proved require @forms.has(ticket)
  claim @has_only_replanned(old self) and @forms.has(ticket)
  claim every other: Ticket { other == ticket or @leaves_alone(old self, other) }

  edit open = @forms.get(ticket) else panic("the form is open")
  steps = open.plan(@catalog, @registries, now)
  open.leave_lines(ticket, steps, edit @lines)
  open.join_lines(ticket, steps, edit @lines, @catalog, @registries, now)
  open.set_alarm(ticket, open.next_change(@catalog, @registries, now), edit @alarms)

  // A call that's under way may yet show a disagreement, so it's awaited until half time, unless
  // it's a retry.
  steps.is_empty() and (open.is_hurried(now) or open.sent.all(id => open.dossier.has_fault(id)))
}

fn OpenForm.is_hurried(self, now: MonotonicTime) -> Bool {
  @hurries_at is some(time) and now >= time
}

fn OpenForm.plan(
  edit self,
  catalog: Catalog,
  registries: [RegistryState],
  now: MonotonicTime,
) -> Set<LookupId> {
  claim every id in result { @dossier.may_ask(catalog, id) }

  if @is_hurried(now) or @dossier.form.cross_check { @course = none }
  edit course = @course else return routes.all_steps(catalog, @dossier)
  course.next_steps(catalog, @dossier, registries.map(state => state.standing(now)), @sent)
}

// Its half time, or the end of a rest at one of its choices, whichever comes next.
fn OpenForm.next_change(
  self,
  catalog: Catalog,
  registries: [RegistryState],
  now: MonotonicTime,
) -> MonotonicTime? {
  claim if result is some(time) { time > now }

  var next = try @hurries_at
  if next <= now { return none }
  some(:detour(choices)) = @course else return next
  for id in choices {
    rest_ends = registries[catalog.lookups[id].registry].health.rests_until
    if rest_ends > now { next = min(next, rest_ends) }
  }

  next
}

// The forms of a new call that were waiting on several routes may now leave the others.
fn Worker.settle_choices(edit self, call: Call, now: MonotonicTime) {
  claim @has_only_replanned(old self)
  claim every other: Ticket { @forms.has(other) == (old @forms).has(other) }

  lookup = call.batch.lookup
  fault = @registries[lookup.registry].health.fault
  for ticket in call.tickets {
    invariant @has_only_replanned(old self)
    invariant every other: Ticket { @forms.has(other) == (old @forms).has(other) }

    open = @forms.get(ticket) else panic("a form in a new call is open")
    if open.course is not some(:detour(_)) or open.waiting.is_empty() { continue }

    // Until the registry answers, this counts as a retry, even if the form's key is new to it.
    if fault is some(latest) { @note_retry(ticket, lookup.id, latest) }
    prove @has_only_replanned(old self)
    _ = @reroute(ticket, now)
  }
}

fn Worker.note_retry(edit self, ticket: Ticket, id: LookupId, fault: Fault) {
  claim @has_only_replanned(old self)
  claim every other: Ticket { @forms.has(other) == (old @forms).has(other) }

  edit open = @forms.get(ticket) else panic("a form in a new call is open")
  if not open.sent.has(id) { panic("a form in a new call is waiting for its reply") }
  open.dossier.note_fault(id, fault)
}

// Takes the form out of the lines that aren't among its steps.
fn OpenForm.leave_lines(edit self, ticket: Ticket, steps: Set<LookupId>, edit lines: [Line]) {
  proved require @is_in(lines, ticket)
  claim @is_in(lines, ticket) and keep_others(lines, old lines, ticket)
  claim every id in @waiting { (old @waiting).has(id) and steps.has(id) }

  for id in @waiting.difference(steps) {
    invariant @is_in(lines, ticket) and keep_others(lines, old lines, ticket)

    lines[id].leave(ticket)
    @waiting.swap_remove(id)
  }
}

fn OpenForm.join_lines(
  edit self,
  ticket: Ticket,
  steps: Set<LookupId>,
  edit lines: [Line],
  catalog: Catalog,
  registries: [RegistryState],
  now: MonotonicTime,
) {
  proved require @is_sound(catalog) and @is_in(lines, ticket)
  proved require every id in steps { @dossier.may_ask(catalog, id) }
  claim @is_sound(catalog) and @is_in(lines, ticket) and keep_others(lines, old lines, ticket)
  claim @dossier.knows_the_same_as(old @dossier)

  for id in steps {
    invariant @is_sound(catalog) and every step in steps { @dossier.may_ask(catalog, step) }
    invariant @is_in(lines, ticket) and keep_others(lines, old lines, ticket)
    invariant @dossier.knows_the_same_as(old @dossier)

    if @sent.has(id) or not @waiting.add(id) { continue }
    registry = registries[catalog.lookups[id].registry]

    // A second try gets its turn after the forms that come while the registry rests.
    since = if @dossier.has_fault(id) { max(now, registry.health.rests_until) } else { now }
    if registry.standing(now).outage() is some(fault) { @dossier.note_fault(id, fault) }
    place = Place { since, digest: @dossier.digest_for(catalog.lookups[id]) }
    lines[id].join(ticket, place, registry.throttle.limits.batch_wait, now)
  }
}

// Has the forms that are waiting for a failed registry look for another route.
fn Worker.divert_from(edit self, registry: RegistryId, fault: Fault, now: MonotonicTime) {
  claim every ticket: Ticket { @keeps(old self, ticket) }

  var diverted = Set<Ticket>()
  for id in 0..@lines.size {
    invariant every ticket: Ticket { @keeps(old self, ticket) }
    invariant every ticket in diverted { @forms.has(ticket) }

    if @catalog.lookups[id].registry != registry { continue }
    for ticket in @lines[id].note_failure(now) {
      invariant every other: Ticket { @keeps(old self, other) }
      invariant every other in diverted { @forms.has(other) }

      if not @lines[id].tickets.has(ticket) { panic("a form stays in line until its turn") }
      if @note_outage(ticket, id, fault) { diverted.add(ticket) }
    }
  }

  for ticket in diverted {
    invariant every other: Ticket { @keeps(old self, other) }
    invariant every other: Ticket {
      if _rest.has(other) { @forms.has(other) }
    }

    @replan(ticket, now)
  }
}

// Returns true if the form didn't know of a fault in that lookup.
fn Worker.note_outage(edit self, ticket: Ticket, id: LookupId, fault: Fault) -> Bool {
  proved require @lines.get(id) is some(line) and line.tickets.has(ticket)
  claim identical(@lines, old @lines)
  claim every any_ticket: Ticket {
    @keeps(old self, any_ticket) and @forms.has(any_ticket) == (old @forms).has(any_ticket)
  }

  edit open = @forms.get(ticket) else panic("a form in a line is open")
  is_news = not open.dossier.has_fault(id)
  open.dossier.note_fault(id, fault)
  is_news
}
