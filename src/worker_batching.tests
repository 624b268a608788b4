import ./bench { Bench, reply_to, result_of }
import ./catalog { Limits, ListField, Lists }
import ./crowds { Crowd, Few, Steps }
import ./samples { roomy, route_catalog, sample_catalog, sample_form, text_of }

// ## Forms with the same key

fn people_catalog(limits: Limits) -> Catalog {
  services = [samples.service("person", "person", "name", "grant")]
  lists = Lists.of_pairs([("board", ListField { item: "person" })])
  Catalog.new([catalog.Registry { name: "people", limits, services }], lists)
}

test "thirty forms with the same board of twelve take two calls" {
  var bench = Bench.new(people_catalog(Limits { max_batch: 10, max_concurrent: 1, max_calls: 5 }))
  members = List.filled_by(12, at => "P{at}")
  var form = Form { ..sample_form("board=[{members.join(",")}]", "board"), deadline: 2s }
  form.each["board"] = ["name"]
  for _ in 0..30 { bench.accept(form) }

  var calls = 0
  _ = bench.run(2s, _ => {
    calls += 1
    :answered
  })

  expect calls == 2 and bench.reports.size == 30
  for report in bench.reports {
    expect report.rows["board"].reports.map(result_of) == members
  }
}

test "forms that take three codes in turn are all filled" {
  var bench =
    Bench.new(route_catalog([[Limits { max_batch: 2, max_concurrent: 1, max_calls: 10 }]]))
  for at in 0..300 { bench.submit("{at % 3}", "name", 2s) }
  expect bench.run(2s, _ => :answered) == 0s and bench.has_filled(300)
}

test "a newcomer doesn't bring a suspect key back into a large batch" {
  var bench = Bench.new(sample_catalog(Limits { ..roomy, max_concurrent: 1 }))
  for code in ["bad", "11"] { bench.submit(code, "vat_number") }
  expect bench.wait(20ms) == ["vat bad 11"]
  bench.reply(:refused)
  for code in ["bad", "12", "13"] { bench.submit(code, "vat_number", 5s) }
  expect bench.wait(20ms) == ["vat bad"]
  bench.reply(:refused)
  expect bench.wait(0s) == ["vat 12 13"] and bench.results() == ["unavailable", "unavailable"]
}

// No form is still in line for a key that one of these calls carries.
fn Bench.check_nobody_is_left(self, calls: [Call]) {
  for call in calls {
    lookup = call.batch.lookup
    for open in @worker.forms.values() {
      key = open.dossier.key_for(lookup) else continue
      expect not (open.waiting.has(lookup.id) and call.batch.queries.has(key))
    }
  }
}

test "however calls overlap and end, each takes everyone who's in line for its keys" (
  steps: Steps,
) {
  limits = Limits { max_batch: each(1, 2), max_concurrent: 1, max_calls: 3, period: 100ms }
  var crowd = Crowd.new(sample_catalog(limits), arrival_gap: none)
  crowd.play(steps, code => sample_form("code={code}", "address"), reply_to, (so_far, news) => {
    so_far.bench.check_nobody_is_left(news.calls)
  })
}

// ## Batches that are refused or fail

test "a refused batch is halved until the bad key is alone" {
  var bench = Bench.new()
  for code in ["10", "bad", "12", "13"] { bench.submit(code, "vat_number") }
  expect bench.wait(20ms) == ["vat 10 bad 12 13"]
  bench.reply(:refused)
  expect bench.wait(20ms) == ["vat 10 bad", "vat 12 13"]
  bench.reply(:refused)
  bench.answer(["vat_number=EE12", "vat_number=EE13"])
  expect bench.wait(20ms) == ["vat 10", "vat bad"]
  bench.answer(["vat_number=EE10"])
  bench.reply(:refused)
  expect bench.wait(0s) == [] and bench.results() == ["EE12", "EE13", "EE10", "unavailable"]
}

test "a batch that fails is halved, and those who came since go first" {
  var bench = Bench.new(sample_catalog(Limits { ..roomy, max_batch: 4, max_concurrent: 1 }))
  for code in ["bad", "11", "12", "13"] { bench.submit(code, "vat_number") }
  expect bench.wait(0s) == ["vat bad 11 12 13"]
  bench.reply(:failed(:unavailable, none))
  for code in ["14", "15"] { bench.submit(code, "vat_number") }
  expect bench.wait(100ms) == ["vat 14 15"]
  bench.answer(["vat_number=EE14", "vat_number=EE15"])
  expect bench.wait(0s) == ["vat bad 11"]
  bench.reply(:failed(:unavailable, none))
  expect bench.wait(100ms) == ["vat 12 13"]
}

test "a registry that says it's down keeps getting whole batches" {
  var bench = Bench.new()
  for code in ["10", "11"] { bench.submit(code, "vat_number") }
  for _ in 0..3 {
    expect bench.wait(2s) == ["vat 10 11"]
    bench.reply(:down(none))
  }
}

test "after a long outage, batches are full again" {
  var bench = Bench.new(sample_catalog(Limits { ..roomy, max_concurrent: 1 }))
  for code in 0..100 { bench.submit("{code}", "vat_number", 1h) }
  for _ in 0..200 {
    expect bench.wait(2s).size == 1
    bench.reply(:failed(:timed_out, none))
  }

  for size in [1, 99] {
    _ = bench.wait(2s)
    expect bench.calls.map(call => call.batch.queries.size) == [size]
    bench.reply(reply_to(bench.calls[0].batch, :answered))
  }
}

// ## Generated crowds, with questions that a registry always fails on

type Trouble = harmless | fails_the_call | stalls_the_call | is_refused
data Asker { trouble: Trouble, wants_vat: Bool, minutes_to_spare: Few, delay: Few }
type Askers = List<Asker> where it.size <= 16

// Ends each call as its keys decide. A key is an asker's position.
fn Bench.serve(edit self, askers: [Asker], is_vat_broken: Bool) {
  while @calls.first()?.batch is some(batch) {
    troubles = batch.queries.map(
      (key, _) => askers[text_of(key[0].value).to_int() else panic("it is a position")].trouble
    )
    @reply(
      if troubles.has(:fails_the_call) or (is_vat_broken and batch.lookup.name == "vat") {
        :failed(:unavailable, none)
      } else if troubles.has(:stalls_the_call) {
        :failed(:timed_out, none)
      } else {
        reply_to(batch, if troubles.has(:is_refused) { :refused } else { :answered })
      }
    )
  }
}

test "a form that its registry would answer is filled, whatever the other forms ask" (
  askers: Askers,
  max_batch: Few,
  max_calls: Few,
  is_vat_broken: Bool,
) {
  var bench = Bench.new(sample_catalog(Limits { max_batch, max_concurrent: each(1, 2), max_calls }))
  var harmless = Set<Text>()
  for at, asker in askers {
    wanted = if asker.wants_vat { "vat_number" } else { "turnover" }
    deadline = 10m + 1m * asker.minutes_to_spare
    form = Form { ..sample_form("code={at} year=2026", wanted), deadline }
    if asker.trouble is :harmless and not (asker.wants_vat and is_vat_broken) {
      harmless.add(form.id)
    }

    bench.accept(form)
    _ = bench.wait(5ms * (asker.delay - 1))
    bench.serve(askers, is_vat_broken)
  }

  // None of them has to wait for a troubled form's deadline.
  give_up = bench.now + 5m
  while bench.reports.count(report => harmless.has(report.own.id)) < harmless.size {
    expect bench.now < give_up
    bench.serve(askers, is_vat_broken)
    _ = bench.wait(0s)
    if bench.calls.is_empty() and bench.worker.next_wake() is some(wake) {
      _ = bench.wait(wake - bench.now)
    }
  }

  for report in bench.reports {
    expect (report.own.fields.values()[0] is :filled(_)) == harmless.has(report.own.id)
  }
}
