// How the worker opens a form's rows, and closes them with it.
//
// A row is an open form with a ticket of its own, so it's planned, batched and answered like any
// other. But one that's done stays open until the whole family is, since a call that it no longer
// waits for may still disagree before the report.
part of worker

// A form that asks for rows, and the rows that it has so far.
type Family {
  lists: Set<Text> = Set(),  // those whose rows have been opened
  rows: List<Ticket> = [],
  unfinished: Set<Ticket> = Set(),  // the members that have something left to wait for
}

// Call this after any event, with the forms and rows that may have learned something.
fn Worker.update_families(edit self, tickets: [Ticket], now: MonotonicTime) {
  claim every ticket: Ticket { @keeps_or_opens_row(old self, ticket) }
  claim identical(@registries, old @registries)

  for ticket in tickets {
    invariant every other: Ticket { @keeps_or_opens_row(old self, other) }

    if not ticket.is_row() { @open_rows(ticket, now) }
  }

  @close_families()
}

// Opens the rows of each of this form's lists that has just got its value.
fn Worker.open_rows(edit self, ticket: Ticket, now: MonotonicTime) {
  proved require not ticket.is_row()
  claim every other: Ticket { @keeps_or_opens_row(old self, other) }
  claim identical(@registries, old @registries)

  edit family = @families.get(ticket) else return
  open = @forms.get(ticket) else panic("a family's form is open")
  hurries_at = open.hurries_at
  rows = family.new_rows(@catalog, open.dossier)
  for row in take rows {
    invariant every other: Ticket { @keeps_or_opens_row(old self, other) }

    own = Ticket { ..ticket, serial: @accepted }
    @families[ticket].rows.push(own)
    @admit(own, row, hurries_at, now)
  }
}

fn Family.new_rows(edit self, catalog: Catalog, dossier: Dossier) -> List<Form> {
  claim every row in result { is_row_of(row, dossier.form, catalog) }

  var rows = List<Form>()
  for name, _ in dossier.form.each {
    items = dossier.items(name) else continue
    if not @lists.add(name) { continue }

    list = catalog.lists[name]
    for item in list.items_with_rows(items) { rows.push(dossier.form.row_for(name, list, item)) }
  }

  rows
}

// Returns true if no member has anything left to wait for.
fn Family.note_progress(edit self, member: Ticket, is_done: Bool) -> Bool {
  if is_done { @unfinished.swap_remove(member) } else { @unfinished.add(member) }
  @unfinished.is_empty()
}

// Closes the families that are done. One whose list has just come isn't, once its rows are open.
fn Worker.close_families(edit self) {
  claim @has_only_replanned(old self) and identical(@registries, old @registries)

  finishing = replace(edit @finishing, Set())
  for ticket in finishing {
    invariant @has_only_replanned(old self)

    family = @families.get(ticket) else panic("a family is closed only once")
    if not family.unfinished.is_empty() { continue }
    for member in [ticket] + family.rows {
      invariant @has_only_replanned(old self)

      if not @forms.has(member) { panic("a family's members are open until it's closed") }
      @close(member)
    }
  }
}

// Takes the rows out of `closed`, and returns them by their forms' tickets.
fn take_rows(edit closed: Map<Ticket, Dossier>) -> Map<Ticket, List<Dossier>> {
  claim every ticket, dossier in closed {
    not ticket.is_row() and identical((old closed).get(ticket), some(dossier))
  }

  claim every ticket, rows in result { are_rows_of(ticket, rows, old closed) }
  claim every ticket, _ in old closed {
    if ticket.is_row() { result.has(ticket.of_form()) } else { closed.has(ticket) }
  }

  var rows = Map<Ticket, List<Dossier>>()
  if not closed.any((ticket, _) => ticket.is_row()) { return rows }

  all = replace(edit closed, Map())
  for ticket, dossier in take all {
    if ticket.is_row() {
      rows.get_or_insert(ticket.of_form(), []).push(dossier)
    } else {
      closed[ticket] = dossier
    }
  }

  rows
}
