import json { Json }
import ./bench { Bench, Ending, Timed, reply_to, result_of }
import ./catalog { Limits, ListField, Lists }
import ./crowds { Crowd, Few, Headcount, Steps }
import ./dossier { Answer }
import ./facts { Value }
import ./output
import ./report { Gap, Report }
import ./samples {
  fields, roomy, route_catalog, route_of, sample_catalog, sample_form, step_name, text_of,
}

test "each step of several forms goes in one call" {
  var bench = Bench.new()
  for code in ["10", "11", "10"] { bench.submit(code, "address") }
  expect bench.wait(19ms) == [] and bench.worker.next_wake() == bench.now + 1ms
  expect bench.wait(1ms) == ["company 10 11"]
  bench.answer(["address_id=A1", "address_id=A2"])
  expect bench.wait(20ms) == ["address A1 A2"]
  bench.answer(["address=Pikk", "address=Lai"])
  expect bench.wait(0s) == [] and bench.worker.is_idle()
  expect bench.results() == ["Pikk", "Lai", "Pikk"]
}

test "a full batch goes at once, with the most urgent forms, and the rest wait for the limits" {
  var bench = Bench.new(sample_catalog(Limits { max_batch: 2, max_concurrent: 1, max_calls: 1 }))
  bench.submit("10", "name", 9s)
  bench.submit("11", "name", 8s)
  bench.submit("12", "name", 7s)
  expect bench.wait(0s) == ["company 12 11"]
  expect bench.wait(1s) == []
  bench.answer(["name=Saar", "name=Tamm"])
  expect bench.wait(999ms) == []
  expect bench.wait(1ms) == ["company 10"]
}

test "a form is reported at its deadline, and a late answer still serves the others" {
  var bench = Bench.new()
  bench.submit("10", "name", 50ms)
  bench.submit("10", "name")
  expect bench.wait(5ms) == ["company 10"]
  expect bench.worker.next_wake() == bench.now + 20ms
  expect bench.wait(20ms) == [] and bench.wait(5ms) == ["vat 10"]
  expect bench.worker.next_wake() == bench.now + 20ms
  expect bench.wait(20ms) == [] and bench.results() == ["timed_out"]
  bench.answer(["name=Kask"])
  expect bench.wait(0s) == [] and bench.results() == ["timed_out", "Kask"]
}

test "a failure diverts the forms in the call, those in line and those that come next" {
  var bench = Bench.new()
  bench.submit("10", "name")
  expect bench.wait(20ms) == ["company 10"]
  bench.submit("11", "name")
  bench.reply(:failed(:unavailable, none))
  bench.submit("12", "name")
  expect bench.wait(20ms) == ["vat 10 11 12"]

  expect bench.wait(100ms) == []
  bench.submit("13", "name")
  expect bench.wait(20ms) == ["company 13"]
}

test "the only route is tried again, no sooner than the registry asks" {
  var bench = Bench.new()
  bench.submit("10", "vat_number")
  expect bench.wait(20ms) == ["vat 10"]
  bench.reply(:failed(:unavailable, 3s))
  bench.submit("11", "vat_number", 1s)
  expect bench.wait(2999ms) == [] and bench.results() == ["unavailable"]
  expect bench.wait(1ms) == ["vat 10"]
}

test "a call that's under way is awaited, since it may disagree" {
  var bench = Bench.new()
  bench.submit("11", "name")
  expect bench.wait(20ms) == ["company 11"]
  bench.accept(sample_form("code=10 year=2026 vat_number=EE10", "name turnover"))
  expect bench.wait(20ms) == ["company 10", "turnover 10"]

  // The first form's call fails, so the second form takes another route at its next event.
  bench.reply(:failed(:unavailable, none))
  slow = bench.calls.remove(0)
  bench.answer(["turnover=900"])
  expect bench.wait(20ms) == ["vat 11", "payer EE10"]
  bench.calls = [bench.calls[1], slow]
  bench.answer(["name=Kask"])
  expect bench.wait(0s) == [] and bench.reports.is_empty()
  bench.answer(["name=Tamm"])
  expect bench.wait(0s) == [] and bench.reports[0].own.disagreements.keys() == ["name"]
}

test "a refused batch is halved until the bad key is alone" {
  var bench = Bench.new()
  for code in ["10", "bad", "12", "13"] { bench.submit(code, "vat_number") }
  expect bench.wait(20ms) == ["vat 10 bad 12 13"]
  bench.reply(:refused)
  expect bench.wait(20ms) == ["vat 10 bad", "vat 12 13"]
  bench.reply(:refused)
  bench.answer(["vat_number=EE12", "vat_number=EE13"])
  expect bench.wait(20ms) == ["vat 10", "vat bad"]
  bench.answer(["vat_number=EE10"])
  bench.reply(:refused)
  expect bench.wait(0s) == [] and bench.results() == ["EE12", "EE13", "EE10", "unavailable"]
}

test "a batch that fails is halved, and those who came since go first" {
  var bench = Bench.new(sample_catalog(Limits { ..roomy, max_batch: 4, max_concurrent: 1 }))
  for code in ["bad", "11", "12", "13"] { bench.submit(code, "vat_number") }
  expect bench.wait(0s) == ["vat bad 11 12 13"]
  bench.reply(:failed(:unavailable, none))
  for code in ["14", "15"] { bench.submit(code, "vat_number") }
  expect bench.wait(100ms) == ["vat 14 15"]
  bench.answer(["vat_number=EE14", "vat_number=EE15"])
  expect bench.wait(0s) == ["vat bad 11"]
  bench.reply(:failed(:unavailable, none))
  expect bench.wait(100ms) == ["vat 12 13"]
}

test "a registry that says it's down keeps getting whole batches" {
  var bench = Bench.new()
  for code in ["10", "11"] { bench.submit(code, "vat_number") }
  for _ in 0..3 {
    expect bench.wait(2s) == ["vat 10 11"]
    bench.reply(:down(none))
  }
}

test "after a long outage, batches are full again" {
  var bench = Bench.new(sample_catalog(Limits { ..roomy, max_concurrent: 1 }))
  for code in 0..100 { bench.submit("{code}", "vat_number", 1h) }
  for _ in 0..200 {
    expect bench.wait(2s).size == 1
    bench.reply(:failed(:timed_out, none))
  }

  for size in [1, 99] {
    _ = bench.wait(2s)
    expect bench.calls.map(call => call.batch.queries.size) == [size]
    bench.reply(reply_to(bench.calls[0].batch, :answered))
  }
}

test "a form that only the limits held up isn't told that the registry is down" {
  var bench =
    Bench.new(sample_catalog(Limits { max_batch: 1, max_concurrent: 1, max_calls: 2, period: 1m }))
  for code in ["10", "11"] { bench.submit(code, "vat_number") }
  expect bench.wait(0s) == ["vat 10"]
  bench.reply(:down(none))
  expect bench.wait(100ms) == ["vat 11"]
  bench.answer(["vat_number=EE11"])
  bench.submit("12", "vat_number")
  expect bench.wait(10s) == [] and bench.results() == ["EE11", "timed_out", "timed_out"]
}

test "a cross-check that the limits held up doesn't look finished" {
  var bench = Bench.new(sample_catalog(Limits { ..roomy, max_calls: 1, period: 1m }))
  bench.accept(Form { ..sample_form("code=10", "name"), cross_check: true })
  expect bench.wait(20ms) == ["company 10", "vat 10"]
  bench.answer(["name=Kask"])
  bench.answer(["vat_number=EE10"])
  expect bench.wait(10s) == [] and bench.results() == ["Kask"]
  expect bench.reports[0].own.lookups["tax/payer"] == :unanswered
}

// ## Generated catalogs, against a plain model

type Letter = a | b | c | d | e
type Letters = List<Letter> where 1 <= it.size <= 2
type Conduct = answers | differs | has_no_record | times_out | refuses
data Edge { needs: Letters, gives: Letters, is_permitted: Bool, conduct: Conduct }
type Edges = List<Edge> where it.size <= 12

fn Edge.works(self) -> Bool { @is_permitted and @conduct is :answers | :differs }

fn names(letters: [Letter]) -> Text { Set.of(letters).keys().map(letter => letter.name).join(" ") }

// The letters that can be had from `a` by the edges that count.
fn closure(edges: [Edge], counts: fn(Edge) -> Bool) -> Set<Letter> {
  var held = Set.of([Letter.a])
  for _ in Letter.all {
    for edge in edges {
      if counts(edge) and edge.needs.all(need => held.has(need)) { held.extend(edge.gives) }
    }
  }

  held
}

// Runs one form to its end. Each edge is a registry of its own, which always behaves the same way.
// With `hangs`, a call that times out only does so after the form's deadline.
fn play(edges: [Edge], take form: Form, hangs: Bool = false) -> Report {
  play_with_rows(edges, form, hangs).own
}

// The catalog also has a list of `b`s, whose rows share `a` and `c`.
fn play_with_rows(edges: [Edge], take form: Form, hangs: Bool = false) -> FullReport {
  lists = Lists.of_pairs([("list", ListField { item: "b", shares: ["a", "c"] })])
  var registries = List<catalog.Registry>()
  for at, edge in edges {
    purposes = if edge.is_permitted { "grant" } else { "permit" }
    services = [samples.service("ask", names(edge.needs), names(edge.gives), purposes)]
    registries.push(catalog.Registry { name: "r{at}", limits: roomy, services })
  }

  var bench = Bench.new(Catalog.new(registries, lists))
  bench.accept(form)
  while bench.reports.is_empty() {
    while bench.calls.first()?.batch is some(batch) {
      edge = edges[batch.lookup.registry]
      expect edge.is_permitted
      match edge.conduct {
        :answers => bench.answer(List.filled(batch.queries.size, "a=1 b=1 c=1 d=1 e=1"))
        :differs => bench.answer(List.filled(batch.queries.size, "a=2 b=2 c=2 d=2 e=2"))
        :has_no_record =>
          bench.reply(:answered(Map.of(batch.queries.keys(), key => (key, Answer.no_record))))
        :times_out if hangs => _ = bench.calls.remove(0)
        :times_out => bench.reply(:failed(:timed_out, none))
        :refuses => bench.reply(:refused)
      }
    }

    _ = bench.wait((bench.worker.next_wake() else bench.now) - bench.now)
  }

  bench.reports[0]
}

test "in any catalog, a field is filled if a permitted route works, or else says why not" (
  edges: Edges,
  wanted: Letters,
  cross_check: Bool,
) {
  form = Form { ..sample_form("a=1", names(wanted)), cross_check }
  report = play(edges, form, hangs: each(false, true))
  held = closure(edges, edge => edge.works())
  for letter in wanted {
    entry = report.fields[letter.name]
    if held.has(letter) {
      is_quarrel = edges.any(edge => edge.works() and edge.conduct is :differs)
      expect entry is :filled(_) or (is_quarrel and entry is :disputed(_))
    } else {
      expect entry == :missing(expected_gap(edges, held, letter))
    }
  }
}

// An edge's conduct only shows if the form got the identifiers to ask it.
fn expected_gap(edges: [Edge], held: Set<Letter>, letter: Letter) -> Gap {
  reasons: [(Gap, [Conduct])] = [
    (:timed_out, [:answers, :differs, :times_out]),
    (:unavailable, [:answers, :differs, :times_out, :refuses]),
    (:no_record, Conduct.all),
  ]
  for (gap, conducts) in reasons {
    supposed = closure(edges, edge => {
      edge.is_permitted
        and (conducts.has(edge.conduct) or not edge.needs.all(need => held.has(need)))
    })

    if supposed.has(letter) { return gap }
  }

  if closure(edges, _ => true).has(letter) { :not_permitted } else { :no_route }
}

test "in any catalog, a report lists the disagreements that matter, and no others" (
  edges: Edges,
  wanted: Letters,
  cross_check: Bool,
) {
  report = play(edges, Form { ..sample_form("a=1", names(wanted)), cross_check })
  var useful = Set.of(wanted + [Letter.a]), heard = Set.of([(Letter.a, 1)])
  for at, edge in edges {
    outcome = report.lookups.get("r{at}/ask") else continue
    useful.extend(edge.needs)
    if outcome is :found {
      heard.extend(edge.gives.map(letter => (letter, if edge.conduct is :differs { 2 } else { 1 })))
    }
  }

  for letter in Letter.all {
    is_listed = useful.has(letter) and heard.has((letter, 1)) and heard.has((letter, 2))
    values = (report.disagreements.get(letter.name) else []).map(source => source.value)
    expect Set.of(values).size == if is_listed { 2 } else { 0 }
  }

  for _, entry in report.fields {
    (:filled(source) | :disputed(source)) = entry else continue
    links = source.chain.given + source.chain.steps.map(step => step.pair)
    expect (entry is :disputed(_)) == links.any(link => report.disagreements.has(link.field))
  }
}

test "in any catalog, a cross-check hears every source of a wanted field" (
  edges: Edges,
  target: Letter,
) {
  report = play(edges, Form { ..sample_form("a=1", target.name), cross_check: true })

  // A source that has to be told the field first is no check on it.
  held = closure(edges, edge => edge.works() and not edge.needs.has(target))
  for at, edge in edges {
    if edge.works()
        and edge.gives.has(target)
        and edge.needs.all(need => need != target and held.has(need)) {
      expect report.lookups.get("r{at}/ask") == :found
    }
  }
}

// What a caseworker reads of a report's fields.
data Reading is Json { fields: Map<Text, FieldReading> }
data FieldReading { status: Text, unheard: List<Text>? }

fn read_fields(report: Report) -> Map<Text, FieldReading> {
  (json.try_decode<Reading>(output.encode(FullReport { own: report }))
    else panic("it isn't a report")).fields
}

fn Edge.is_silent(self) -> Bool { @conduct is :times_out | :refuses }

// The same catalog, but the silent registries at these positions answer, and with other values.
fn with_dissent(edges: [Edge], speaks: fn(Int) -> Bool) -> List<Edge> {
  List.filled_by(edges.size, at => {
    edge = edges[at]
    if edge.is_silent() and speaks(at) { Edge { ..edge, conduct: :differs } } else { edge }
  })
}

test "in any catalog, a cross-checked field names each silence that could hide a dispute" (
  edges: Edges,
  wanted: Letters,
  stated: Letter,
) {
  form = Form { ..sample_form("a=1 {stated.name}=1", names(wanted)), cross_check: true }
  report = play(edges, form)
  silent = List.filled_by(edges.size, at => "r{at}/ask").filter(source => {
    report.lookups.get(source) is some(outcome) and outcome is not :found | :no_record
  })

  for name, field in read_fields(report) {
    unheard = field.unheard else []
    expect unheard == silent.filter(source => unheard.has(source))
    expect (field.unheard is not none) == not unheard.is_empty()
    if field.status != "filled" {
      expect field.status == "disputed" or unheard.is_empty()
      continue
    }

    // The field stands, whatever the lookups that it doesn't name would have said.
    rerun = play(with_dissent(edges, at => not unheard.has("r{at}/ask")), form)
    expect rerun.fields[name] is :filled(_)
  }
}

// ## Generated crowds, whose calls end in any order

// Each key goes with the purposes of the forms in the call that have that key, and no others.
fn check_call(call: Call, forms: [Form]) {
  var asked = Map<Value, List<Text>>()
  for ticket in call.tickets {
    form = forms[ticket.serial]
    asked.get_or_insert(form.known["code"], []).push_unique(form.purpose)
  }

  expect Map.of_pairs(call.batch.queries.map((key, purposes) => (key[0].value, purposes))) == asked
}

// A form is only told `unavailable` if a key was refused or a registry is still down.
fn check_blame(report: Report, down: Set<Text>) {
  if report.fields["address"] is not :missing(:unavailable) { return }
  expect report.lookups.any((source, outcome) => {
    outcome is :refused or (outcome is :unavailable and down.has(source.cut('/').0))
  })
}

test "however calls overlap and end, each form gets one report, on time and all its own" (
  steps: Steps,
) {
  limits = Limits { max_batch: 2, max_concurrent: 2, max_calls: 3, period: 100ms }
  var crowd = Crowd.new(sample_catalog(limits), hurried_deadline: 50ms, arrival_gap: 0s)
  crowd.play(steps, code => sample_form("code={code}", "address"), reply_to, (so_far, news) => {
    for report in news.reports { check_blame(report.own, so_far.down) }
    for call in so_far.bench.calls { check_call(call, so_far.forms) }
  })

  for full in crowd.bench.reports {
    (form, report) = (crowd.form_of(full), full.own)
    expect report.disagreements.is_empty()
    match report.fields["address"] {
      :filled(source) =>
        expect source.value == form.known["code"] and report.lookups["land/address"] == :found
      else => expect report.fields["address"] is :missing(:timed_out | :unavailable)
        and report.lookups.get("land/address") != :found
    }
  }
}

// ## Generated crowds, with questions that a registry always fails on

type Trouble = harmless | fails_the_call | stalls_the_call | is_refused
data Asker { trouble: Trouble, wants_vat: Bool, minutes_to_spare: Few, delay: Few }
type Askers = List<Asker> where it.size <= 16

// Ends each call as its keys decide. A key is an asker's position.
fn Bench.serve(edit self, askers: [Asker], is_vat_broken: Bool) {
  while @calls.first()?.batch is some(batch) {
    troubles = batch.queries.map(
      (key, _) => askers[text_of(key[0].value).to_int() else panic("it is a position")].trouble
    )
    @reply(
      if troubles.has(:fails_the_call) or (is_vat_broken and batch.lookup.name == "vat") {
        :failed(:unavailable, none)
      } else if troubles.has(:stalls_the_call) {
        :failed(:timed_out, none)
      } else {
        reply_to(batch, if troubles.has(:is_refused) { :refused } else { :answered })
      }
    )
  }
}

test "a form that its registry would answer is filled, whatever the other forms ask" (
  askers: Askers,
  max_batch: Few,
  max_calls: Few,
  is_vat_broken: Bool,
) {
  var bench = Bench.new(sample_catalog(Limits { max_batch, max_concurrent: each(1, 2), max_calls }))
  var harmless = Set<Text>()
  for at, asker in askers {
    wanted = if asker.wants_vat { "vat_number" } else { "turnover" }
    deadline = 10m + 1m * asker.minutes_to_spare
    form = Form { ..sample_form("code={at} year=2026", wanted), deadline }
    if asker.trouble is :harmless and not (asker.wants_vat and is_vat_broken) {
      harmless.add(form.id)
    }

    bench.accept(form)
    _ = bench.wait(5ms * (asker.delay - 1))
    bench.serve(askers, is_vat_broken)
  }

  // None of them has to wait for a troubled form's deadline.
  give_up = bench.now + 5m
  while bench.reports.count(report => harmless.has(report.own.id)) < harmless.size {
    expect bench.now < give_up
    bench.serve(askers, is_vat_broken)
    _ = bench.wait(0s)
    if bench.calls.is_empty() and bench.worker.next_wake() is some(wake) {
      _ = bench.wait(wake - bench.now)
    }
  }

  for report in bench.reports {
    expect (report.own.fields.values()[0] is :filled(_)) == harmless.has(report.own.id)
  }
}

// ## Several routes to one field

const quick = Limits { max_batch: 100, max_concurrent: 1, max_calls: 100 }
const busy = Limits { max_batch: 10, max_concurrent: 1, max_calls: 2 }

test "at half time, forms overtake a silent registry, which isn't blamed" {
  var bench = Bench.new(route_catalog([[quick], [quick]]))
  bench.submit_many(5, 2s)
  expect bench.run(2s, name => if name == "a0" { none } else { :answered }) == 1020ms
  expect bench.has_filled(5)
  expect bench.reports.all(report => report.own.lookups["a0/a0"] == :unanswered)

  bench.reply(reply_to(bench.calls[0].batch, :answered))
  bench.submit("5", "name")
  expect bench.wait(20ms) == ["a0 5"] and bench.reports.size == 5
}

test "at half time, forms overtake a busy registry" {
  var bench = Bench.new(route_catalog([[busy], [quick]]))
  bench.submit_many(300, 2s)
  expect bench.run(2s, _ => :answered) <= 1020ms and bench.has_filled(300)
}

test "a form keeps its first route open after half time" {
  var bench =
    Bench.new(route_catalog([[Limits { ..quick, max_calls: 1, period: 1500ms }], [quick]]))
  bench.submit("0", "name", 2s)
  expect bench.run(2s, _ => :answered) == 20ms
  bench.submit("1", "name", 2s)
  expect bench.run(2s, name => if name == "b0" { none } else { :answered }) == 1500ms
  expect bench.has_filled(2) and bench.calls.size == 1
}

test "half time adds routes only to what's lacking, and only those that are permitted" {
  var bench = Bench.new()
  bench.accept(sample_form("code=10 address_id=A1", "address_id address"))
  bench.accept(sample_form("code=11", "name", "permit"))
  bench.submit("12", "name")
  expect bench.wait(20ms) == ["address A1", "company 11 12"]
  expect bench.wait(4979ms) == [] and bench.wait(1ms) == [] and bench.wait(20ms) == ["vat 12"]
}

test "an overtaken call that answers before the report can still disagree" {
  var bench = Bench.new()
  bench.accept(sample_form("code=10 year=2026 vat_number=EE10", "name turnover"))
  expect bench.wait(20ms) == ["company 10", "turnover 10"]
  expect bench.wait(4980ms) == [] and bench.wait(20ms) == ["payer EE10"]
  bench.calls.reverse()
  bench.calls.swap(1, 2)
  for record in ["name=Kask", "name=Tamm", "turnover=900"] { bench.answer([record]) }
  expect bench.wait(0s) == [] and bench.reports[0].own.fields["name"] is :disputed(_)
}

test "forms go back to a registry that failed once, and don't time out at a slow backup" {
  var bench = Bench.new(route_catalog([[quick], [busy]]))
  early = each(100, 2000)  // The rest come while it rests.
  bench.submit_many(early, 2s)
  expect bench.wait(0s).size == 1
  bench.reply(:down(none))
  for code in early..2000 { bench.submit("{code}", "name", 2s) }
  expect bench.run(2s, _ => :answered) <= 120ms and bench.has_filled(2000)
}

// A form has left a0, which is resting, and waits for b0, which can take it in a second.
fn bench_with_detour(rest: Duration) -> Bench {
  var bench = Bench.new(route_catalog([[quick], [Limits { ..quick, max_calls: 1 }], [quick]]))
  bench.submit("0", "name")
  expect bench.wait(20ms) == ["a0 0"]
  bench.reply(:down(rest))
  expect bench.wait(20ms) == ["b0 0"]
  bench.answer(["name=0"])
  bench.submit("1", "name")
  bench
}

// Lets that much time pass, and names the lookups whose calls are then under way.
fn Bench.leave_hanging(edit self, time: Duration) -> List<Text> {
  _ = @run(time, _ => none)
  @calls.map(call => Text(call.batch.lookup.name))
}

test "a form goes back once the rest is over, and no sooner" {
  var bench = bench_with_detour(500ms)
  expect bench.leave_hanging(479ms) == [] and bench.leave_hanging(21ms) == ["a0"]
  bench.answer(["name=1"])
  expect bench.leave_hanging(0s) == [] and bench.has_filled(2)
}

test "a form that the backup has taken doesn't go back" {
  var bench = bench_with_detour(2s)
  expect bench.leave_hanging(4s) == ["b0"]
  bench.answer(["name=1"])
  expect bench.leave_hanging(0s) == [] and bench.reports[1].own.lookups.keys() == ["b0/b0"]
}

test "a form keeps its place at the backup while its call finds out if the registry is back" {
  var bench = bench_with_detour(500ms)
  expect bench.leave_hanging(1s) == ["a0", "b0"]
  bench.calls.reverse()
  bench.answer(["name=1"])
  expect bench.leave_hanging(0s) == ["a0"] and bench.has_filled(2)
}

test "a form that a working registry has taken back leaves the backup" {
  var bench = bench_with_detour(500ms)
  expect bench.leave_hanging(500ms) == ["a0"]
  bench.submit("2", "name")
  bench.answer(["name=1"])
  expect bench.leave_hanging(4s) == ["a0"]
}

// ## Generated routes to one field

data Pace { max_batch: Few, max_calls: Few, has_two_steps: Bool }
data Rival { pace: Pace, ending: Ending? }
type Rivals = List<Rival> where it.size <= 3

fn Pace.chain(self) -> List<Limits> {
  limits = Limits { max_batch: @max_batch, max_concurrent: 1, max_calls: @max_calls }
  List.filled(if @has_two_steps { 2 } else { 1 }, limits)
}

test "no form times out beside a route that could fill it, whatever the other routes do" (
  rivals: Rivals,
  has_two_steps: Bool,
  count: Headcount,
) {
  good = each(0..=rivals.size)
  var chains = rivals.map(rival => rival.pace.chain()), endings = rivals.map(rival => rival.ending)
  chains.insert(good, List.filled(if has_two_steps { 2 } else { 1 }, quick))
  endings.insert(good, :answered)

  var bench = Bench.new(route_catalog(chains))
  bench.submit_many(count, 2s)
  expect bench.run(2s, name => endings[route_of(name)]) <= 1040ms and bench.has_filled(count)
}

test "until half time, forms keep to one route if no registry fails" (
  rivals: Rivals,
  count: Headcount,
) {
  var bench = Bench.new(route_catalog(rivals.map(rival => rival.pace.chain()))), taken = Set<Int>()
  bench.submit_many(count, 10s)
  _ = bench.run(5s - 1us, name => {
    taken.add(route_of(name))
    rivals[route_of(name)].ending.map(_ => Ending.answered)
  })

  expect taken.size == min(rivals.size, 1)
}

type Paces = List<Pace> where 1 <= it.size <= 3
type Failures = Int where 1 <= it <= 3

test "after a short outage, no backup holds forms up, whenever they came" (
  backups: Paces,
  failures: Failures,
  count: Headcount,
  gap: Few,
) {
  // The outage is at any step of the first route, which no backup is shorter than.
  steps = if backups.all(backup => backup.has_two_steps) { each(1, 2) } else { 1 }
  (failing, ending) = ("a{each(0..steps)}", each(Ending.down, Ending.failed))
  var bench =
    Bench.new(route_catalog([List.filled(steps, quick)] + backups.map(pace => pace.chain())))
  var left: Int = failures
  for code in 0..=count {
    if code < count { bench.submit("{code}", "name", 1h) }

    // The three rests add up to 0.7 s, and a few batches then wait for company.
    _ = bench.run(if code < count { 5ms * (gap - 1) } else { 900ms }, name => {
      if name != failing or left == 0 { return :answered }
      left -= 1
      ending
    })
  }

  expect bench.has_filled(count)
}

test "a registry that stays down never keeps forms from the backup" (
  backup: Pace,
  count: Headcount,
  retries_hang: Bool,
) {
  var alone = Bench.new(route_catalog([backup.chain()]))
  alone.submit_many(count, 1h)
  needed = alone.run(1h, _ => :answered)

  var bench = Bench.new(route_catalog([[quick], backup.chain()]))
  bench.submit_many(count, 1h)
  expect bench.wait(20ms).size == 1
  ending = each(Ending.down, Ending.failed)
  bench.reply(reply_to(bench.calls[0].batch, ending))
  taken = bench.run(1h, name => {
    if name != "a0" { :answered } else if retries_hang { none } else { ending }
  })

  expect taken == needed and bench.has_filled(count)
}

// ## Keeping to a route

// The answer for the name opens a shorter way to the turnover than the one that the form has begun.
fn with_shortcut(vat: Duration, payer: Duration, report: Duration) -> Timed {
  Timed.of_lookups([
    ("vat", "code", "vat", vat),
    ("payer", "vat", "turnover", payer),
    ("company", "code", "name report_id", 0s),
    ("report", "report_id", "turnover", report),
  ])
}

// The report has another turnover than the tax board.
fn turnovers(batch: Batch) -> Reply {
  turnover = if batch.lookup.name == "report" { 90 } else { 100 }
  record = Answer.record(fields("vat=EE1 name=Kask report_id=R1 turnover={turnover}"))
  :answered(Map.of(batch.queries.keys(), key => (key, record)))
}

fn asked_in(report: Report) -> List<Text> {
  report.lookups.keys().map(source => Text(source.cut('/').0)).sorted()
}

test "a form keeps to the route that it began, though another answer opens a shorter one" {
  var timed = with_shortcut(200ms, each(0s, 1s), each(400ms, 0s))
  timed.bench.submit("1", "turnover name")
  timed.run(2s, turnovers)
  report = timed.bench.only_report()
  expect asked_in(report) == ["company", "payer", "vat"]
  expect report.fields["turnover"] is :filled(_) and result_of(report) == "100"
}

test "a dead end, a failure or half time still opens the shorter route" {
  (ending, delay) = each(
    (Reply.answered(Map.of_pairs([(samples.key("code=1"), Answer.no_record)])), 200ms),
    (Reply.down(1m), 200ms),
    (Reply.refused, 1m),
  )
  var timed = with_shortcut(delay, 0s, 0s)
  timed.bench.submit("1", "turnover name")
  for (time, results) in [(min(delay, 5s) - 1ms, ""), (50ms, "90")] {
    timed.run(time, batch => if batch.lookup.name == "vat" { ending } else { turnovers(batch) })
    expect timed.bench.results().join(" ") == results
  }
}

test "a form that's still in line for its first step takes the shorter route" {
  var timed = with_shortcut(1m, 0s, 0s)
  for code in 0..roomy.max_concurrent {
    timed.bench.submit("{code}", "vat")
    timed.run(20ms, turnovers)
  }

  timed.bench.submit("10", "turnover name")
  timed.run(40ms, turnovers)
  expect timed.bench.results() == ["90"]
    and asked_in(timed.bench.reports[0].own) == ["company", "report"]
}

// A route to the turnover has a delay for each step, and an identifier between each two. The lookup
// for the name may give any of those identifiers too.
data Leg { delay: Few, is_given_with_name: Bool }
type Legs = List<Leg> where 1 <= it.size <= 4
type Ways = List<Legs> where 1 <= it.size <= 3

test "however long each answer takes, and whatever else it gives, a form takes one route" (
  ways: Ways,
  name_delay: Few,
) {
  var lookups = List<(Text, Text, Text, Duration)>(), extras = "name"
  for at, legs in ways {
    for step, leg in legs {
      needs = if step == 0 { "code" } else { step_name(at, step - 1) }
      gives = if step == legs.size - 1 { "turnover" } else { step_name(at, step) }
      lookups.push((step_name(at, step), needs, gives, 50ms * (leg.delay - 1)))
      if leg.is_given_with_name and step > 0 { extras.add(" {needs}") }
    }
  }

  var timed = Timed.of_lookups(lookups + [("z", "code", extras, 50ms * (name_delay - 1))])
  timed.bench.submit("1", "turnover name")
  timed.run(2s, batch => reply_to(batch, :answered))
  report = timed.bench.only_report()
  expect report.fields.all((_, entry) => entry is :filled(_))
  expect Set.of(asked_in(report).filter(name => name != "z").map(name => route_of(name))).size <= 1
}
