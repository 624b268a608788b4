// How the worker gives a call's reply to the forms that were in it.
part of worker

fn Worker.take_reply(edit self, call: Call, reply: Reply, now: MonotonicTime) {
  claim every ticket: Ticket {
    if call.tickets.has(ticket) and (old @forms).has(ticket) {
      @has_passed_on(old self, ticket, call.batch, reply)
    } else {
      @keeps(old self, ticket)
    }
  }

  claim @has_ended(old self, call, now)

  lookup = @catalog.lookups[call.batch.lookup.id]
  edit registry = @registries[lookup.registry]
  registry.throttle.finish(now)
  if reply.failure() is some((fault, pause)) {
    registry.health.note_failure(fault, pause, now)
    @divert_from(lookup.registry, fault, now)
  } else {
    registry.health.note_success()
  }

  if reply is :answered(_) { @latencies[lookup.id].note_answer(call.started, now) }

  spec earlier = self
  for at, ticket in call.tickets {
    invariant every other: Ticket {
      if call.tickets[..at].has(other) and earlier.forms.has(other) {
        @has_passed_on(earlier, other, call.batch, reply)
      } else {
        @leaves_alone(earlier, other)
      }
    }

    if not @forms.has(ticket) { continue }  // It has been closed already.
    @pass_on(ticket, call.batch, reply, now)
  }
}

fn Worker.pass_on(edit self, ticket: Ticket, batch: Batch, reply: Reply, now: MonotonicTime) {
  proved require @forms.has(ticket)
  claim @has_passed_on(old self, ticket, batch, reply)
  claim every other: Ticket { other == ticket or @leaves_alone(old self, other) }

  @deliver(ticket, batch, reply)
  @replan(ticket, now)
}

fn Worker.deliver(edit self, ticket: Ticket, batch: Batch, reply: Reply) {
  proved require @forms.has(ticket)
  claim @forms.has(ticket) and @has_passed_on(old self, ticket, batch, reply)
  claim every other: Ticket { other == ticket or @leaves_alone(old self, other) }

  edit open = @forms.get(ticket) else panic("the form is open")
  open.hear(@catalog, batch, reply)

  // One bad key mustn't spoil the others, so a batch that may have one is halved until it's alone.
  if reply is :refused | :failed(_, _) {
    comebacks = @registries[batch.lookup.registry].health.comebacks
    open.room[batch.lookup.id] = Room { keys: batch.queries.size.ceil_div(2), comebacks }
  }
}

fn OpenForm.hear(edit self, catalog: Catalog, batch: Batch, reply: Reply) {
  proved require @is_sound(catalog)
  claim @is_sound(catalog) and identical(@waiting, old @waiting)
  claim has_heard(@dossier, old @dossier, catalog, batch, reply)

  // A call is noted as timed out if it did, and as unavailable if it failed in any other way.
  claim if reply is :down(_) | :failed(_, _) {
    @dossier.outcomes.get(batch.lookup.id)
      == if reply is :failed(:timed_out, _) { Outcome.timed_out } else { :unavailable }
  }

  lookup = catalog.lookups[batch.lookup.id]
  if not @sent.swap_remove(lookup.id) { panic("a reply is only for the forms in its call") }

  match reply {
    :answered(answers) => @dossier.receive(lookup, answers)
    :refused => if batch.queries.size <= 1 { @dossier.receive(lookup, Map()) }
    :down(_) => @dossier.note_fault(lookup.id, :unavailable)
    :failed(fault, _) => @dossier.note_fault(lookup.id, fault)
  }
}
