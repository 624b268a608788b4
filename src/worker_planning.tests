import ./bench { Bench, Ending, Timed, reply_to, result_of }
import ./catalog { Limits }
import ./crowds { Few, Headcount }
import ./dossier { Answer }
import ./report { Report }
import ./samples { fields, roomy, route_catalog, route_of, sample_catalog, sample_form, step_name }

// ## Registries that fail

test "a failure diverts the forms in the call, those in line and those that come next" {
  var bench = Bench.new()
  bench.submit("10", "name")
  expect bench.wait(20ms) == ["company 10"]
  bench.submit("11", "name")
  bench.reply(:failed(:unavailable, none))
  bench.submit("12", "name")
  expect bench.wait(20ms) == ["vat 10 11 12"]

  expect bench.wait(100ms) == []
  bench.submit("13", "name")
  expect bench.wait(20ms) == ["company 13"]
}

test "the only route is tried again, no sooner than the registry asks" {
  var bench = Bench.new()
  bench.submit("10", "vat_number")
  expect bench.wait(20ms) == ["vat 10"]
  bench.reply(:failed(:unavailable, 3s))
  bench.submit("11", "vat_number", 1s)
  expect bench.wait(2999ms) == [] and bench.results() == ["unavailable"]
  expect bench.wait(1ms) == ["vat 10"]
}

test "a form that only the limits held up isn't told that the registry is down" {
  var bench =
    Bench.new(sample_catalog(Limits { max_batch: 1, max_concurrent: 1, max_calls: 2, period: 1m }))
  for code in ["10", "11"] { bench.submit(code, "vat_number") }
  expect bench.wait(0s) == ["vat 10"]
  bench.reply(:down(none))
  expect bench.wait(100ms) == ["vat 11"]
  bench.answer(["vat_number=EE11"])
  bench.submit("12", "vat_number")
  expect bench.wait(10s) == [] and bench.results() == ["EE11", "timed_out", "timed_out"]
}

test "a form that stays in line through an outage is told of the latest fault" {
  var bench = Bench.new(sample_catalog(Limits { ..roomy, max_batch: 1, max_concurrent: 1 }))
  for code in ["10", "11", "12", "13"] { bench.submit(code, "vat_number") }
  (earlier, latest) =
    each((Fault.unavailable, Fault.timed_out), (Fault.timed_out, Fault.unavailable))
  for fault in [earlier, earlier, latest] {
    expect bench.wait(1s).size == 1
    bench.reply(:failed(fault, none))
  }

  expect bench.wait(10s) == [] and bench.results() == List.filled(4, Text(latest.name))
}

// ## Several routes to one field

const quick = Limits { max_batch: 100, max_concurrent: 1, max_calls: 100 }
const busy = Limits { max_batch: 10, max_concurrent: 1, max_calls: 2 }

test "at half time, forms overtake a silent registry, which isn't blamed" {
  var bench = Bench.new(route_catalog([[quick], [quick]]))
  bench.submit_many(5, 2s)
  expect bench.run(2s, name => if name == "a0" { none } else { :answered }) == 1020ms
  expect bench.has_filled(5)
  expect bench.reports.all(report => report.own.lookups["a0/a0"] == :unanswered)

  bench.reply(reply_to(bench.calls[0].batch, :answered))
  bench.submit("5", "name")
  expect bench.wait(20ms) == ["a0 5"] and bench.reports.size == 5
}

test "at half time, forms overtake a busy registry" {
  var bench = Bench.new(route_catalog([[busy], [quick]]))
  bench.submit_many(300, 2s)
  expect bench.run(2s, _ => :answered) <= 1020ms and bench.has_filled(300)
}

test "a form keeps its first route open after half time" {
  var bench =
    Bench.new(route_catalog([[Limits { ..quick, max_calls: 1, period: 1500ms }], [quick]]))
  bench.submit("0", "name", 2s)
  expect bench.run(2s, _ => :answered) == 20ms
  bench.submit("1", "name", 2s)
  expect bench.run(2s, name => if name == "b0" { none } else { :answered }) == 1500ms
  expect bench.has_filled(2) and bench.calls.size == 1
}

test "half time adds routes only to what's lacking, and only those that are permitted" {
  var bench = Bench.new()
  bench.accept(sample_form("code=10 address_id=A1", "address_id address"))
  bench.accept(sample_form("code=11", "name", "permit"))
  bench.submit("12", "name")
  expect bench.wait(20ms) == ["address A1", "company 11 12"]
  expect bench.wait(4979ms) == [] and bench.wait(1ms) == [] and bench.wait(20ms) == ["vat 12"]
}

test "an overtaken call that answers before the report can still disagree" {
  var bench = Bench.new()
  bench.accept(sample_form("code=10 year=2026 vat_number=EE10", "name turnover"))
  expect bench.wait(20ms) == ["company 10", "turnover 10"]
  expect bench.wait(4980ms) == [] and bench.wait(20ms) == ["payer EE10"]
  bench.calls.reverse()
  bench.calls.swap(1, 2)
  for record in ["name=Kask", "name=Tamm", "turnover=900"] { bench.answer([record]) }
  expect bench.wait(0s) == [] and bench.reports[0].own.fields["name"] is :disputed(_)
}

test "forms go back to a registry that failed once, and don't time out at a slow backup" {
  var bench = Bench.new(route_catalog([[quick], [busy]]))
  early = each(100, 2000)  // The rest come while it rests.
  bench.submit_many(early, 2s)
  expect bench.wait(0s).size == 1
  bench.reply(:down(none))
  for code in early..2000 { bench.submit("{code}", "name", 2s) }
  expect bench.run(2s, _ => :answered) <= 120ms and bench.has_filled(2000)
}

// A form has left a0, which is resting, and waits for b0, which can take it in a second.
fn bench_with_detour(rest: Duration) -> Bench {
  var bench = Bench.new(route_catalog([[quick], [Limits { ..quick, max_calls: 1 }], [quick]]))
  bench.submit("0", "name")
  expect bench.wait(20ms) == ["a0 0"]
  bench.reply(:down(rest))
  expect bench.wait(20ms) == ["b0 0"]
  bench.answer(["name=0"])
  bench.submit("1", "name")
  bench
}

// Lets that much time pass, and names the lookups whose calls are then under way.
fn Bench.leave_hanging(edit self, time: Duration) -> List<Text> {
  _ = @run(time, _ => none)
  @calls.map(call => Text(call.batch.lookup.name))
}

test "a form goes back once the rest is over, and no sooner" {
  var bench = bench_with_detour(500ms)
  expect bench.leave_hanging(479ms) == [] and bench.leave_hanging(21ms) == ["a0"]
  bench.answer(["name=1"])
  expect bench.leave_hanging(0s) == [] and bench.has_filled(2)
}

test "a form that the backup has taken doesn't go back" {
  var bench = bench_with_detour(2s)
  expect bench.leave_hanging(4s) == ["b0"]
  bench.answer(["name=1"])
  expect bench.leave_hanging(0s) == [] and bench.reports[1].own.lookups.keys() == ["b0/b0"]
}

test "a form keeps its place at the backup while its call finds out if the registry is back" {
  var bench = bench_with_detour(500ms)
  expect bench.leave_hanging(1s) == ["a0", "b0"]
  bench.calls.reverse()
  bench.answer(["name=1"])
  expect bench.leave_hanging(0s) == ["a0"] and bench.has_filled(2)
}

test "a form that a working registry has taken back leaves the backup" {
  var bench = bench_with_detour(500ms)
  expect bench.leave_hanging(500ms) == ["a0"]
  bench.submit("2", "name")
  bench.answer(["name=1"])
  expect bench.leave_hanging(4s) == ["a0"]
}

// ## Generated routes to one field

data Pace { max_batch: Few, max_calls: Few, has_two_steps: Bool }
data Rival { pace: Pace, ending: Ending? }
type Rivals = List<Rival> where it.size <= 3

fn Pace.chain(self) -> List<Limits> {
  limits = Limits { max_batch: @max_batch, max_concurrent: 1, max_calls: @max_calls }
  List.filled(if @has_two_steps { 2 } else { 1 }, limits)
}

test "no form times out beside a route that could fill it, whatever the other routes do" (
  rivals: Rivals,
  has_two_steps: Bool,
  count: Headcount,
) {
  good = each(0..=rivals.size)
  var chains = rivals.map(rival => rival.pace.chain()), endings = rivals.map(rival => rival.ending)
  chains.insert(good, List.filled(if has_two_steps { 2 } else { 1 }, quick))
  endings.insert(good, :answered)

  var bench = Bench.new(route_catalog(chains))
  bench.submit_many(count, 2s)
  expect bench.run(2s, name => endings[route_of(name)]) <= 1040ms and bench.has_filled(count)
}

test "until half time, forms keep to one route if no registry fails" (
  rivals: Rivals,
  count: Headcount,
) {
  var bench = Bench.new(route_catalog(rivals.map(rival => rival.pace.chain()))), taken = Set<Int>()
  bench.submit_many(count, 10s)
  _ = bench.run(5s - 1us, name => {
    taken.add(route_of(name))
    rivals[route_of(name)].ending.map(_ => Ending.answered)
  })

  expect taken.size == min(rivals.size, 1)
}

type Paces = List<Pace> where 1 <= it.size <= 3
type Failures = Int where 1 <= it <= 3

test "after a short outage, no backup holds forms up, whenever they came" (
  backups: Paces,
  failures: Failures,
  count: Headcount,
  gap: Few,
) {
  // The outage is at any step of the first route, which no backup is shorter than.
  steps = if backups.all(backup => backup.has_two_steps) { each(1, 2) } else { 1 }
  (failing, ending) = ("a{each(0..steps)}", each(Ending.down, Ending.failed))
  var bench =
    Bench.new(route_catalog([List.filled(steps, quick)] + backups.map(pace => pace.chain())))
  var left: Int = failures
  for code in 0..=count {
    if code < count { bench.submit("{code}", "name", 1h) }

    // The three rests add up to 0.7 s, and a few batches then wait for company.
    _ = bench.run(if code < count { 5ms * (gap - 1) } else { 900ms }, name => {
      if name != failing or left == 0 { return :answered }
      left -= 1
      ending
    })
  }

  expect bench.has_filled(count)
}

test "a registry that stays down never keeps forms from the backup" (
  backup: Pace,
  count: Headcount,
  retries_hang: Bool,
) {
  var alone = Bench.new(route_catalog([backup.chain()]))
  alone.submit_many(count, 1h)
  needed = alone.run(1h, _ => :answered)

  var bench = Bench.new(route_catalog([[quick], backup.chain()]))
  bench.submit_many(count, 1h)
  expect bench.wait(20ms).size == 1
  ending = each(Ending.down, Ending.failed)
  bench.reply(reply_to(bench.calls[0].batch, ending))
  taken = bench.run(1h, name => {
    if name != "a0" { :answered } else if retries_hang { none } else { ending }
  })

  expect taken == needed and bench.has_filled(count)
}

// ## Keeping to a route

// The answer for the name opens a shorter way to the turnover than the one that the form has begun.
fn with_shortcut(vat: Duration, payer: Duration, report: Duration) -> Timed {
  Timed.of_lookups([
    ("vat", "code", "vat", vat),
    ("payer", "vat", "turnover", payer),
    ("company", "code", "name report_id", 0s),
    ("report", "report_id", "turnover", report),
  ])
}

// The report has another turnover than the tax board.
fn turnovers(batch: Batch) -> Reply {
  turnover = if batch.lookup.name == "report" { 90 } else { 100 }
  record = Answer.record(fields("vat=EE1 name=Kask report_id=R1 turnover={turnover}"))
  :answered(Map.of(batch.queries.keys(), key => (key, record)))
}

fn asked_in(report: Report) -> List<Text> {
  report.lookups.keys().map(source => Text(source.cut('/').0)).sorted()
}

test "a form keeps to the route that it began, though another answer opens a shorter one" {
  var timed = with_shortcut(200ms, each(0s, 1s), each(400ms, 0s))
  timed.bench.submit("1", "turnover name")
  timed.run(2s, turnovers)
  report = timed.bench.only_report()
  expect asked_in(report) == ["company", "payer", "vat"]
  expect report.fields["turnover"] is :filled(_) and result_of(report) == "100"
}

test "a dead end, a failure or half time still opens the shorter route" {
  (ending, delay) = each(
    (Reply.answered(Map.of_pairs([(samples.key("code=1"), Answer.no_record)])), 200ms),
    (Reply.down(1m), 200ms),
    (Reply.refused, 1m),
  )
  var timed = with_shortcut(delay, 0s, 0s)
  timed.bench.submit("1", "turnover name")
  for (time, results) in [(min(delay, 5s) - 1ms, ""), (50ms, "90")] {
    timed.run(time, batch => if batch.lookup.name == "vat" { ending } else { turnovers(batch) })
    expect timed.bench.results().join(" ") == results
  }
}

test "a form that's still in line for its first step takes the shorter route" {
  var timed = with_shortcut(1m, 0s, 0s)
  for code in 0..roomy.max_concurrent {
    timed.bench.submit("{code}", "vat")
    timed.run(20ms, turnovers)
  }

  timed.bench.submit("10", "turnover name")
  timed.run(40ms, turnovers)
  expect timed.bench.results() == ["90"]
    and asked_in(timed.bench.reports[0].own) == ["company", "report"]
}

// A route to the turnover has a delay for each step, and an identifier between each two. The lookup
// for the name may give any of those identifiers too.
data Leg { delay: Few, is_given_with_name: Bool }
type Legs = List<Leg> where 1 <= it.size <= 4
type Ways = List<Legs> where 1 <= it.size <= 3

test "however long each answer takes, and whatever else it gives, a form takes one route" (
  ways: Ways,
  name_delay: Few,
) {
  var lookups = List<(Text, Text, Text, Duration)>(), extras = "name"
  for at, legs in ways {
    for step, leg in legs {
      needs = if step == 0 { "code" } else { step_name(at, step - 1) }
      gives = if step == legs.size - 1 { "turnover" } else { step_name(at, step) }
      lookups.push((step_name(at, step), needs, gives, 50ms * (leg.delay - 1)))
      if leg.is_given_with_name and step > 0 { extras.add(" {needs}") }
    }
  }

  var timed = Timed.of_lookups(lookups + [("z", "code", extras, 50ms * (name_delay - 1))])
  timed.bench.submit("1", "turnover name")
  timed.run(2s, batch => reply_to(batch, :answered))
  report = timed.bench.only_report()
  expect report.fields.all((_, entry) => entry is :filled(_))
  expect Set.of(asked_in(report).filter(name => name != "z").map(name => route_of(name))).size <= 1
}
