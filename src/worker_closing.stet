// How the worker closes forms, and makes their reports.
part of worker

// Closes the forms and rows whose tickets are no later than `last`.
fn Worker.close_until(edit self, last: Ticket) {
  claim every ticket: Ticket { @keeps(old self, ticket) }
  claim every ticket: Ticket {
    @forms.has(ticket) == ((old @forms).has(ticket) and ticket > last)
  }

  claim every ticket: Ticket {
    if @forms.has(ticket) { @leaves_alone(old self, ticket) }
  }

  while @forms.first()?.key is some(ticket) and ticket <= last {
    invariant every other: Ticket { @keeps(old self, other) }

    @close(ticket)
  }
}

fn Worker.close(edit self, ticket: Ticket) {
  proved require @forms.has(ticket)
  claim @keeps(old self, ticket) and not @forms.has(ticket)
  claim every other: Ticket { other == ticket or @leaves_alone(old self, other) }

  var open = @forms.remove(ticket) else panic("a form is closed only once")
  open.give_up(@catalog, @registries)
  open.leave_lines(ticket, Set(), edit @lines)
  open.set_alarm(ticket, none, edit @alarms)
  @closed[ticket] = open.dossier
  _ = @families.swap_remove(ticket)
}

// Notes the lookups that are still in line, or an unfinished cross-check would look finished.
fn OpenForm.give_up(edit self, catalog: Catalog, registries: [RegistryState]) {
  proved require @is_sound(catalog)
  claim @dossier.keeps_to(catalog) and @dossier.knows_the_same_as(old @dossier)
  claim identical(@waiting, old @waiting)

  for id in @waiting { @dossier.note_unanswered(id) }

  // A registry's latest fault is shown. If it has answered since, the form has only run out of
  // time.
  for id in @waiting.union(@sent) {
    if not @dossier.has_fault(id) { continue }
    match registries[catalog.lookups[id].registry].health.fault {
      some(latest) => @dossier.note_fault(id, latest)
      none => @dossier.withdraw_fault(id)
    }
  }
}

fn Worker.take_reports(edit self) -> Map<Ticket, FullReport> {
  claim identical(@forms, old @forms) and @closed.is_empty()
  claim every ticket, _ in old @closed { result.has(ticket.of_form()) }

  // Each report is made from the dossiers of its own form and rows.
  claim every ticket, made in result { is_made_from(made, ticket, old @closed, @catalog) }

  // Each dossier is freed as its report is made, since a flood of forms can close at once.
  var reports = Map<Ticket, FullReport>(), closed = replace(edit @closed, Map())
  var rows = take_rows(edit closed)
  spec forms = closed
  spec all_rows = rows
  for ticket, dossier in take closed {
    invariant every other, _ in all_rows { rows.has(other) or reports.has(other) }
    invariant every other, own in rows { are_rows_of(other, own, old @closed) }
    invariant every other, made in reports { is_made_from(made, other, old @closed, @catalog) }

    own_rows = rows.swap_remove(ticket) else []
    reports[ticket] = report.full_report(@catalog, dossier, own_rows)
  }

  if not rows.is_empty() { panic("a row is closed with its form") }
  reports
}
