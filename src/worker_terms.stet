// The terms that the worker's claims are written in. None of this is built into the program.
part of worker

// ## Forms and their reports

// The dossier of a form that was accepted and is still owed its report.
pub spec fn Worker.owes(self, ticket: Ticket) -> Dossier? {
  @forms.get(ticket)?.dossier else @closed.get(ticket)
}

// The form is still owed its report if it was, and has learned nothing. No form is made up.
spec fn Worker.keeps(self, earlier: Worker, ticket: Ticket) -> Bool {
  if earlier.owes(ticket) is some(was) {
    @owes(ticket) is some(dossier) and dossier.knows_the_same_as(was)
  } else {
    @owes(ticket) is none
  }
}

// The ticket is new, and its form or row has learned nothing yet.
spec fn Worker.has_opened(self, earlier: Worker, ticket: Ticket) -> Bool {
  earlier.owes(ticket) is none
    and @owes(ticket) is some(dossier)
    and dossier.findings.is_empty()
    and every id: LookupId { not dossier.is_settled(id) }
}

// As `keeps`, unless the ticket is for a new row, which has the terms of its own form.
spec fn Worker.keeps_or_opens_row(self, earlier: Worker, ticket: Ticket) -> Bool {
  @keeps(earlier, ticket)
    or (ticket.is_row()
      and @has_opened(earlier, ticket)
      and @owes(ticket) is some(row)
      and @owes(ticket.of_form()) is some(own)
      and is_row_of(row.form, own.form, @catalog))
}

spec fn is_row_of(row: Form, form: Form, catalog: Catalog) -> Bool {
  opaque
  row.row?.list is some(name)
    and catalog.lists.get(name) is some(list)
    and row.is_row_for(form, name, list, row.id)
}

// Nothing at all has changed for the form.
spec fn Worker.leaves_alone(self, earlier: Worker, ticket: Ticket) -> Bool {
  identical(@forms.get(ticket), earlier.forms.get(ticket))
    and identical(@closed.get(ticket), earlier.closed.get(ticket))
}

// The form has either been given its report or is still owed it, and no report is made up. A row is
// only let go with its form's report.
spec fn Worker.accounts_for(
  self,
  earlier: Worker,
  reports: Map<Ticket, FullReport>,
  ticket: Ticket,
) -> Bool {
  if reports.get(ticket) is some(report) {
    not ticket.is_row() and earlier.owes(ticket)?.form.id == report.own.id and @owes(ticket) is none
  } else {
    @keeps(earlier, ticket)
      or (ticket.is_row() and reports.has(ticket.of_form()) and @owes(ticket) is none)
  }
}

// The dossier has just what the form has learned, all of it from lookups that it may use.
spec fn Worker.may_report(self, ticket: Ticket, dossier: Dossier) -> Bool {
  @owes(ticket) is some(own) and dossier.knows_the_same_as(own) and dossier.keeps_to(@catalog)
}

// The report is made from the dossier of this form, and from those of rows of its own.
spec fn Worker.is_source_of(self, ticket: Ticket, made: FullReport) -> Bool {
  opaque
  any dossier: Dossier {
    @may_report(ticket, dossier) and any rows: List<Dossier> {
      @may_report_rows(ticket, rows)
        and identical(made, report.full_report(@catalog, dossier, rows))
    }
  }
}

spec fn Worker.may_report_rows(self, ticket: Ticket, rows: [Dossier]) -> Bool {
  every row in rows {
    any own: Ticket {
      own.is_row() and own.of_form() == ticket and @may_report(own, row)
    }
  }
}

spec fn is_made_from(
  made: FullReport,
  ticket: Ticket,
  closed: Map<Ticket, Dossier>,
  catalog: Catalog,
) -> Bool {
  not ticket.is_row()
    and closed.get(ticket) is some(dossier)
    and made.own.id == dossier.form.id
    and any rows: List<Dossier> {
      are_rows_of(ticket, rows, closed)
        and identical(made, report.full_report(catalog, dossier, rows))
    }
}

spec fn are_rows_of(ticket: Ticket, rows: [Dossier], closed: Map<Ticket, Dossier>) -> Bool {
  every row in rows {
    any own, dossier in closed {
      own.is_row() and own.of_form() == ticket and identical(dossier, row)
    }
  }
}

// While forms and rows learn nothing, the same reports can be made of them.
proof fn sources_are_the_same(earlier: Worker, later: Worker) {
  require identical(later.catalog, earlier.catalog)
    and every ticket: Ticket { later.keeps(earlier, ticket) }
  claim every ticket, dossier in later.closed { earlier.may_report(ticket, dossier) }
  claim every ticket: Ticket {
    every rows: List<Dossier> {
      if are_rows_of(ticket, rows, later.closed) { earlier.may_report_rows(ticket, rows) }
    }
  }
}

// ## Lines

// The form is only in the lines and the calls of lookups that it may make, and never in both.
spec fn OpenForm.is_sound(self, catalog: Catalog) -> Bool {
  @dossier.keeps_to(catalog)
    and (every id in @waiting { @dossier.may_ask(catalog, id) and not @sent.has(id) })
    and every id in @sent { @dossier.may_ask(catalog, id) }
}

// The form is in just the lines that it's waiting in.
spec fn OpenForm.is_in(self, lines: [Line], ticket: Ticket) -> Bool {
  every id, line in lines { line.tickets.has(ticket) == @waiting.has(id) }
}

// No other form has joined or left a line.
spec fn keep_others(lines: [Line], earlier: [Line], ticket: Ticket) -> Bool {
  lines.size == earlier.size and every id, line in lines {
    every other: Ticket {
      other == ticket or line.tickets.has(other) == earlier[id].tickets.has(other)
    }
  }
}

// Nothing has changed but the order of the lines.
spec fn Worker.has_only_reordered(self, earlier: Worker) -> Bool {
  identical(@forms, earlier.forms)
    and identical(@closed, earlier.closed)
    and identical(@registries, earlier.registries)
}

// ## Calls

// This is the key that the form has for the lookup, and its purpose.
spec fn Worker.asks(self, ticket: Ticket, lookup: Lookup, key: Key, purpose: Text) -> Bool {
  opaque
  @owes(ticket) is some(dossier) and is_question_of(dossier, lookup, key, purpose)
}

// The batch has each of these forms' questions, and no other.
spec fn Worker.asks_for(self, tickets: [Ticket], batch: Batch) -> Bool {
  every key: Key {
    every purpose: Text {
      batch.asks(key, purpose)
        == any ticket in tickets { @asks(ticket, batch.lookup, key, purpose) }
    }
  }
}

// These forms have left the lookup's line for the batch, and nothing else has happened to any form.
spec fn Worker.is_boarding(
  self,
  earlier: Worker,
  id: LookupId,
  tickets: [Ticket],
  batch: Batch,
) -> Bool {
  earlier.asks_for(tickets, batch)
    and (every boarded in tickets { not @lines[id].tickets.has(boarded) })
    and every ticket: Ticket {
      @keeps(earlier, ticket)
        and @forms.has(ticket) == earlier.forms.has(ticket)
        and every step: LookupId {
          if @awaits(ticket, step) {
            earlier.awaits(ticket, step) or (step == id and tickets.has(ticket))
          }
        }
    }
}

// The call is for one of the catalog's lookups, and asks just what its own forms ask.
spec fn Worker.is_behind(self, call: Call) -> Bool {
  opaque
  @catalog.lookups.get(call.batch.lookup.id) == call.batch.lookup
    and @asks_for(call.tickets, call.batch)
}

// Each registry's throttle has counted these calls, and no others, and has forgotten no recent one.
spec fn Worker.has_counted(self, earlier: Worker, calls: [Call], now: MonotonicTime) -> Bool {
  @registries.size == earlier.registries.size and every id, state in @registries {
    state.throttle.in_flight
        == earlier.registries[id].throttle.in_flight
          + calls.count(call => call.batch.lookup.registry == id)
      and state.throttle.recent(now) == earlier.registries[id].throttle.recent(now)
  }
}

// The throttle is told that one call has ended, at this call's registry.
spec fn Worker.has_ended(self, earlier: Worker, call: Call, now: MonotonicTime) -> Bool {
  every id, state in @registries {
    earlier.registries.get(id)?.throttle is some(was)
      and if @catalog.lookups.get(call.batch.lookup.id)?.registry == id {
        state.throttle.in_flight == was.in_flight - 1
          and state.throttle.ended.items() == was.ended.items() + [now]
      } else {
        identical(state.throttle, was)
      }
  }
}

spec fn Worker.awaits(self, ticket: Ticket, id: LookupId) -> Bool {
  @forms.get(ticket) is some(open) and open.sent.has(id)
}

// A form has only started to wait for a reply if it's in one of these calls.
spec fn Worker.awaits_only(self, earlier: Worker, calls: [Call]) -> Bool {
  every ticket: Ticket {
    every id: LookupId {
      if @awaits(ticket, id) and not earlier.awaits(ticket, id) {
        any call in calls { call.batch.lookup.id == id and call.tickets.has(ticket) }
      }
    }
  }
}

// No form has learned anything, been opened or been sent.
spec fn Worker.has_only_replanned(self, earlier: Worker) -> Bool {
  every ticket: Ticket {
    @keeps(earlier, ticket)
      and (earlier.forms.has(ticket) or not @forms.has(ticket))
      and every id: LookupId { earlier.awaits(ticket, id) or not @awaits(ticket, id) }
  }
}

// While forms learn nothing, each has the same key for each lookup.
proof fn questions_are_the_same(earlier: Worker, later: Worker) {
  require identical(later.catalog, earlier.catalog)
    and every ticket: Ticket { later.keeps(earlier, ticket) }
  claim every ticket: Ticket {
    every lookup: Lookup {
      every key: Key {
        every purpose: Text {
          later.asks(ticket, lookup, key, purpose) == earlier.asks(ticket, lookup, key, purpose)
        }
      }
    }
  }

  claim every call: Call { later.is_behind(call) == earlier.is_behind(call) }
}

// ## Replies

// The form is still owed its report, and has taken its own part of the reply.
spec fn Worker.has_passed_on(
  self,
  earlier: Worker,
  ticket: Ticket,
  batch: Batch,
  reply: Reply,
) -> Bool {
  earlier.owes(ticket) is some(was)
    and @owes(ticket) is some(dossier)
    and has_heard(dossier, was, @catalog, batch, reply)
}

// A call that failed, or whose batch will be halved, teaches a form nothing.
spec fn has_heard(
  dossier: Dossier,
  was: Dossier,
  catalog: Catalog,
  batch: Batch,
  reply: Reply,
) -> Bool {
  catalog.lookups.get(batch.lookup.id) is some(lookup) and match reply {
    :answered(answers) => dossier.has_received(was, lookup, answers)
    :refused if batch.queries.size <= 1 => dossier.has_received(was, lookup, Map())
    :refused | :down(_) | :failed(_, _) => dossier.knows_the_same_as(was)
  }
}
