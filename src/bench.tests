// Drives a worker by hand, with no tasks and no network.
import ./batch { Batch, Reply }
import ./catalog { Catalog, Lists, Registry }
import ./dossier { Answer }
import ./facts { Key }
import ./form { Form }
import ./report { FullReport, Report }
import ./samples { fields, roomy, sample_catalog, sample_form, service, text_of }
import ./worker { Call, Worker }

// It keeps the calls that are under way, and every report.
pub data Bench {
  worker: Worker,
  now: MonotonicTime,
  calls: List<Call> = [],
  reports: List<FullReport> = [],
}

pub fn Bench.new(take catalog: Catalog = sample_catalog()) -> Bench {
  Bench { worker: Worker.new(catalog), now: Clock.monotonic() }
}

// ## Forms

pub fn Bench.accept(edit self, take form: Form) { @worker.accept(form, @now) }

pub fn Bench.submit(edit self, code: Str, wanted: Str, deadline: Duration = 10s) {
  @accept(Form { ..sample_form("code={code}", wanted), deadline })
}

pub fn Bench.submit_many(edit self, count: Int, deadline: Duration) {
  for code in 0..count { @submit("{code}", "name", deadline) }
}

// ## Replies

pub type Ending = answered | omits_a_key | refused | down | failed

// Every value is the code of the company that it belongs to, so a leak shows.
pub fn reply_to(batch: Batch, ending: Ending) -> Reply {
  var answers = Map.of(batch.queries.keys(), key => {
    (key, Answer.record(Map.of(batch.lookup.gives, field => (field, key[0].value))))
  })

  if ending is :omits_a_key { _ = answers.swap_remove(batch.queries.keys()[0]) }
  match ending {
    :answered | :omits_a_key => :answered(answers)
    :refused => :refused
    :down => :down(none)
    :failed => :failed(:timed_out, none)
  }
}

// Ends the oldest call.
pub fn Bench.reply(edit self, reply: Reply) { @worker.finish_call(@calls.remove(0), reply, @now) }

// Answers the oldest call with a record for each of its keys, in order.
pub fn Bench.answer(edit self, records: [Str]) {
  var answers = Map<Key, Answer>()
  for at, key in @calls[0].batch.queries.keys() { answers[key] = :record(fields(records[at])) }
  @reply(:answered(answers))
}

// ## Time

// Lets time pass, and describes the calls that then start, as in "company 10 11".
pub fn Bench.wait(edit self, time: Duration) -> List<Text> {
  @now = @now + time
  work = @worker.advance(@now)
  @calls.extend(work.calls)
  @reports.extend(work.reports.values())
  work.calls.map(call => {
    "{call.batch.lookup.name} {call.batch.queries.map((key, _) => text_of(key[0].value)).join(" ")}"
  })
}

// Runs for that long, or until every form is reported, and returns the time that it took. A call
// ends at once, unless `ending` gives none for its lookup's name, and then it hangs.
pub fn Bench.run(edit self, time: Duration, ending: fn(Str) -> Ending?) -> Duration {
  start = @now
  loop {
    hanging = @calls.size
    if @wait(0s).is_empty() {
      if @worker.is_idle() or @now == start + time { return @now - start }
      @now = min(@worker.next_wake() else panic("an open form has a deadline"), start + time)
    }

    for call in take @calls.split_off(hanging) {
      if ending(call.batch.lookup.name) is some(end) {
        @worker.finish_call(call, reply_to(call.batch, end), @now)
      } else {
        @calls.push(call)
      }
    }
  }
}

// ## Reports

// The value of each report's first field, or why it has none.
pub fn Bench.results(self) -> List<Text> { @reports.map(report => result_of(report.own)) }

pub fn result_of(report: Report) -> Text {
  match report.fields.values()[0] {
    :filled(source) | :disputed(source) => text_of(source.value)
    :missing(gap) => Text(gap.name)
  }
}

pub fn Bench.only_report(self) -> Report {
  [report] = @reports else panic("there's one report")
  report.own
}

// Each form has its own company's name.
pub fn Bench.has_filled(self, count: Int) -> Bool {
  @reports.size == count and @reports.all(report => {
    report.own.fields["name"] is :filled(source) and report.own.id == "code={text_of(source.value)}"
  })
}

// ## Registries that take their time

// A bench whose calls are each answered after their lookup's own delay.
pub type Timed {
  pub bench: Bench,
  delays: List<Duration>,          // one for each lookup
  ends: List<MonotonicTime> = [],  // one for each of the bench's calls
}

pub fn Timed.new(take catalog: Catalog, take delays: List<Duration>) -> Timed {
  Timed { bench: Bench.new(catalog), delays }
}

// Each lookup is its name, what it needs, what it gives and its delay, at a registry of its own.
pub fn Timed.of_lookups(lookups: [(Text, Text, Text, Duration)], lists: Lists = Map()) -> Timed {
  registries = lookups.map(((name, needs, gives, _)) => Registry {
    name,
    limits: roomy,
    services: [service(name, needs, gives, "grant")],
  })

  Timed.new(Catalog.new(registries, lists), lookups.map(lookup => lookup.3))
}

pub fn Timed.run(edit self, time: Duration, reply: fn(Batch) -> Reply) {
  end = @bench.now + time
  loop {
    _ = @bench.wait(0s)
    for call in @bench.calls[@ends.size..] {
      @ends.push(@bench.now + @delays[call.batch.lookup.id])
    }

    next = min(@bench.worker.next_wake() else end + 1s, @ends.min() else end + 1s)
    @bench.now = min(next, end)
    if next > end { return }
    while @ends.find(next) is some(at) {
      _ = @ends.remove(at)
      call = @bench.calls.remove(at)
      @bench.worker.finish_call(call, reply(call.batch), next)
    }
  }
}
