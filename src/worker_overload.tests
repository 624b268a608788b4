import ./bench { Bench, Timed }
import ./catalog { Limits, ListField, Lists }
import ./crowds { Few, Headcount }
import ./dossier { Answer }
import ./samples { roomy, route_catalog, sample_catalog, sample_form, text_of }

// ## Steady loads

// What a form needs besides the busy registry's first lookup.
table Errand          | keys_at_busy: Int {
  nothing_more        | 1
  a_second_step       | 1
  two_more_steps      | 1
  a_step_before       | 1
  a_second_step_there | 2
  rows_after          | 1
  three_rows_there    | 3
  twelve_rows_there   | 12
}

const idle = Limits { max_batch: 100, max_concurrent: 100, max_calls: 10_000 }

// The busy registry has these limits and this delay, and the idle one takes 200 ms.
fn Timed.with_busy_registry(limits: Limits, delay: Duration) -> Timed {
  at_busy = [("first", "code", "name vat board"), ("again", "vat", "turnover")]
  at_idle = [
    ("second", "vat", "address_id"),
    ("third", "address_id", "address"),
    ("before", "phone", "code"),
    ("member", "person", "role"),
  ]
  registries = [("busy", limits, at_busy[..]), ("idle", idle, at_idle[..])].map(
    ((name, own, lookups)) => {
      services =
        lookups.map(((lookup, needs, gives)) => samples.service(lookup, needs, gives, "grant"))
      catalog.Registry { name, limits: own, services }
    }
  )

  lists =
    Lists.of_pairs([("board", ListField { item: "person" }), ("group", ListField { item: "code" })])
  delays = List.filled(at_busy.size, delay) + List.filled(at_idle.size, 200ms)
  Timed.new(Catalog.new(registries, lists), delays)
}

fn Errand.form(self, id: Int) -> Form {
  group = List.filled_by(@keys_at_busy, at => "{id}.{at}").join(",")
  var form = match self {
    :nothing_more => sample_form("code={id}", "name")
    :a_second_step => sample_form("code={id}", "address_id")
    :two_more_steps => sample_form("code={id}", "address")
    :a_step_before => sample_form("phone={id}", "name")
    :a_second_step_there => sample_form("code={id}", "turnover")
    :rows_after => sample_form("code={id}", "board")
    :three_rows_there | :twelve_rows_there => sample_form("group=[{group}]", "group")
  }

  if form.wanted.has("board") { form.each["board"] = ["role"] }
  if form.wanted.has("group") { form.each["group"] = ["name"] }
  Form { ..form, id: "{id}", deadline: 2s }
}

// Every value is its key's own, and a board has that one member.
fn own_values(batch: Batch) -> Reply {
  :answered(Map.of(batch.queries.keys(), key => {
    own = key[0].value
    record = Map.of(batch.lookup.gives, field => {
      (field, if field == "board" { :list([text_of(own)]) } else { own })
    })

    (key, Answer.record(record))
  }))
}

// Sends forms evenly, and returns how many of each second's were filled, rows and all.
fn Timed.load(edit self, errand: Errand, per_second: Int, seconds: Int) -> List<Int> {
  for id in 0..per_second * seconds {
    @bench.accept(errand.form(id))
    @run(1s / per_second, own_values)
  }

  @run(2s, own_values)
  expect @bench.reports.size == per_second * seconds
  var filled = List.filled(seconds, 0)
  for report in @bench.reports {
    entries = ([report.own] + report.rows.values().flat_map(rows => rows.reports)).flat_map(
      one => one.fields.values()
    )
    expect entries.all(entry => entry is :filled(_) | :missing(:timed_out))
    id = report.own.id.to_int() else panic("it is a position")
    if entries.all(entry => entry is :filled(_)) { filled[id / per_second] += 1 }
  }

  filled
}

test "a registry that takes 100 keys a second goes on filling 80 forms, however many come" {
  var timed = Timed.with_busy_registry(Limits { ..idle, max_batch: 10, max_concurrent: 2 }, 200ms)
  filled = timed.load(each(Errand.nothing_more, Errand.a_second_step), each(110, 200), 40)
  expect filled.filter(count => count < 80) == []
}

// What holds a registry to about 60 keys a second.
type Bottleneck = calls_at_once | calls_a_second | calls_a_quarter_second
type Handful = Int where 1 <= it <= 4
type Percent = Int where 110 <= it <= 250

test "whatever the forms need next, most of an overloaded registry's answers fill one" (
  errand: Errand,
  bottleneck: Bottleneck,
  max_concurrent: Handful,
  slowness: Handful,
  load: Percent,
) {
  set_time_limit(120s)
  delay = 50ms * slowness
  plain = Limits { ..idle, max_concurrent }
  limits = match bottleneck {
    :calls_at_once => Limits { ..plain, max_batch: (3 * slowness).ceil_div(max_concurrent) }
    :calls_a_second => Limits { ..plain, max_batch: 18, max_calls: 4 }
    :calls_a_quarter_second => Limits { ..plain, max_batch: 12, max_calls: 2, period: 250ms }
  }

  // It would fill `most` forms a minute if every call were full, and every answer were used.
  calls = min(
    max_concurrent * 60_000 / delay.ms(),
    limits.max_calls * 60_000 / (limits.period + delay).ms(),
  )
  most = calls * limits.max_batch / errand.keys_at_busy

  // The first and the last forms have it easier, so they don't count.
  var timed = Timed.with_busy_registry(limits, delay)
  filled = timed.load(errand, (most * load).ceil_div(6000), 15)[3..13].sum()

  // A form with several keys there may get some of them just before the rate shuts the rest out.
  expect filled * 600 >= most * if errand.keys_at_busy == 1 { 80 } else { 50 }
}

// ## Whose turn it is

// A registry that takes one call at a time, and has been seen to take 200 ms.
fn warmed_up(max_batch: Int = 1) -> Bench {
  var bench =
    Bench.new(route_catalog([[Limits { ..idle, max_batch, max_concurrent: 1, batch_wait: 0s }]]))
  bench.submit("0", "name")
  expect bench.wait(0s) == ["a0 0"] and bench.wait(200ms) == []
  bench.answer(["name=0"])
  bench
}

test "a form that's too late loses its turn, but one that can just finish keeps it" {
  var bench = warmed_up()
  for (code, deadline) in [("late", 199ms), ("urgent", 250ms), ("patient", 1m)] {
    bench.submit(code, "name", deadline)
  }

  expect bench.wait(0s) == ["a0 urgent"]
  bench.answer(["name=1"])
  expect bench.wait(0s) == ["a0 patient"]
  bench.answer(["name=2"])
  expect bench.wait(0s) == ["a0 late"]
}

test "forms that seem too late get the room that's left in a batch, the latest deadline first" {
  var bench = warmed_up(max_batch: 3)
  for (code, deadline) in [("1", 50ms), ("2", 100ms), ("3", 150ms), ("4", 1m)] {
    bench.submit(code, "name", deadline)
  }

  expect bench.wait(0s) == ["a0 4 3 2"]
}

test "a form that's too late also loses its turn to another lookup's at the same registry" {
  var bench = Bench.new(sample_catalog(Limits { ..roomy, max_batch: 1, max_concurrent: 1 }))
  bench.submit("10", "vat_number")
  expect bench.wait(0s) == ["vat 10"] and bench.wait(200ms) == []
  bench.answer(["vat_number=EE10"])
  bench.submit("11", "vat_number", 100ms)
  bench.accept(sample_form("code=12 year=2026", "turnover"))
  expect bench.wait(0s) == ["turnover 12"]
}

test "however late its forms seem, a registry with room never leaves one in line" (
  errand: Errand,
  slowness: Few,
  per_second: Headcount,
) {
  limits = Limits { ..idle, max_concurrent: 1000, batch_wait: 0s }
  var timed = Timed.with_busy_registry(limits, 300ms * slowness)
  for id in 0..per_second * 3 {
    timed.bench.accept(errand.form(id))
    timed.run(1s / per_second, own_values)
    expect timed.bench.worker.lines[..2].all(line => line.tickets.is_empty())
  }
}

test "the largest limits and a nameless item don't upset the forecast" {
  most = Int.max_value()
  services = [
    samples.service("first", "code", "vat board", "grant"),
    samples.service("again", "vat", "name", "grant"),
  ]
  limits = Limits { max_batch: most, max_concurrent: most, max_calls: most }
  lists = Lists.of_pairs([("board", ListField { item: "" })])
  only = Catalog.new([catalog.Registry { name: "r", limits, services }], lists)
  var timed = Timed.new(only, [200ms, 200ms])

  var form = sample_form("code=1", "name board")
  form.each["board"] = ["name"]
  for _ in 0..2 {
    timed.bench.accept(form)
    timed.run(1s, own_values)
  }

  expect timed.bench.results() == ["1", "1"]
}
