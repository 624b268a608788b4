// Runs the worker. One task owns it and handles events, while others read forms, make calls and
// write answers.
import io
import json
import queue { Queue }
import system
import tasks
import ./batch { Reply }
import ./catalog { Lists }
import ./config { Config }
import ./form { Form, Rejection }
import ./outbox { Outbox }
import ./output
import ./registry
import ./report { FullReport }
import ./worker { Call, Ticket, Worker }

// Calls are started and deadlines are checked after at most this many events.
const events_per_turn = 256

type Event = arrived(Form) | rejected(Rejection) | input_ended(io.Error?) | replied(Call, Reply)

shared port Events = Queue<Event> { handle }
shared port Calls = Queue<Call> { handle }

fn events(take request: queue.Request<Event>) -> queue.Response<Event> { Events.handle(request) }
fn calls(take request: queue.Request<Call>) -> queue.Response<Call> { Calls.handle(request) }

pub data Summary { rejected: Int = 0, input_error: io.Error? = none }

// Returns once the input has ended and every form is answered. If it's canceled, it answers the
// open forms at once, with what they have. It fails if output is lost.
pub fn run(config: Config) -> Summary {
  with Outbox = outbox.Pending.new() {
    tasks.all(() => fill_forms(config), () => tasks.uncanceled(forever, outbox.write_all)).0
  }
}

fn fill_forms(config: Config) -> Summary {
  // The throttles bound the calls, so that queue needs no bound of its own.
  with Events = Queue<Event>.new(events_per_turn), Calls = Queue<Call>.new(system.no_limit) {
    tasks.cancel_when(
      () => handle_events(Worker.new(config.catalog)),
      () => {
        _ = tasks.all(() => read_forms(config.catalog.lists), () => make_calls(config))
      },
    )
  }
}

fn handle_events(take worker: Worker) -> Summary {
  // Each report that the worker gives out is written, and so are those that it has at the end.
  claim write_reports.calls.size == Worker.advance.calls.size + Worker.cut_short.calls.size
  claim after Worker.advance returned work {
    any write_reports(reports) returned _ { identical(reports, work.reports) }
  }

  claim after Worker.cut_short returned rest {
    any write_reports(reports) returned _ { identical(reports, rest) }
  }

  claim Worker.cut_short called and last Worker.is_idle returned true

  var summary = Summary {}, is_reading = true
  while (is_reading or not worker.is_idle()) and not tasks.is_canceled() {
    for event in take next_events(worker.next_wake()) {
      match take event {
        :arrived(form) => worker.accept(form, Clock.monotonic())
        :replied(call, reply) => worker.finish_call(call, reply, Clock.monotonic())
        :rejected(rejection) => {
          summary.rejected += 1
          Outbox.add(json.encode(rejection))
        }
        :input_ended(error) => {
          summary.input_error = error
          is_reading = false
        }
      }
    }

    work = worker.advance(Clock.monotonic())
    for call in take work.calls { _ = queue.put(calls, call) }
    write_reports(work.reports)
  }

  // The outbox is emptied between reports, so the first is printed long before the last is made.
  tasks.uncanceled(
    forever,
    () => loop {
      write_reports(worker.cut_short())
      if worker.is_idle() { break }
      _ = tasks.yield_now()
    },
  )

  Outbox.close()
  summary
}

fn write_reports(reports: Map<Ticket, FullReport>) {
  claim Outbox.add.calls.size == reports.size
  claim every _, report in reports { Outbox.add(output.encode(report)) called }

  for _, report in reports { Outbox.add(output.encode(report)) }
}

// Waits for events, and returns an empty list if `wake` comes first.
fn next_events(wake: MonotonicTime?) -> List<Event> {
  // With no time at all, the wait would take no events, and a run of deadlines could starve them.
  wait = if wake is some(time) { max(time - Clock.monotonic(), 1ms) } else { forever }
  match tasks.limit_waits(wait, () => queue.pop_many(events, events_per_turn)) {
    :ok(waiting) => waiting
    :not_yet | :done => []
  }
}

fn read_forms(lists: Lists) {
  var line_number = 0
  io.each_stdin_line(line => {
    line_number += 1
    if line.trim().is_empty() { return }
    event = Event.arrived(form.parse(line, line_number, lists)) catch rejection {
      :rejected(rejection)
    }

    if not (outbox.wait_for_room() and queue.put(events, event)) { fail NoAnswer {} }
  }) catch failure {
    // Any other failure is a cancel, and then nobody is listening.
    if failure is io.Error(e) { _ = queue.put(events, :input_ended(e)) }
    return
  }

  _ = queue.put(events, :input_ended(none))
}

fn make_calls(config: Config) {
  tasks.workers(
    max_tasks: tasks.unlimited,
    () => queue.pop(calls),
    call => { _ = queue.put(events, make_call(config, call)) },
  )
}

fn make_call(config: Config, take call: Call) -> Event {
  // The batch goes once to its own registry, and the reply comes back with that same call.
  claim before registry.ask(site, _, batch) {
    identical(batch, (old call).batch)
      and identical(config.sites.get(batch.lookup.registry), some(site))
  }

  claim registry.ask.calls.size == 1
  claim result is :replied(same, reply)
    and identical(same, old call)
    and last registry.ask returned given
    and identical(reply, given)

  id = call.batch.lookup.registry
  reply = registry.ask(config.sites[id], config.catalog.registries[id].limits.timeout, call.batch)
  :replied(call, reply)
}
