import ./bench { Bench, reply_to, result_of }
import ./catalog { Limits, ListField, Lists }
import ./crowds { Crowd, Steps }
import ./dossier
import ./samples { roomy, route_catalog, sample_catalog, sample_form }

// ## Forms with the same key

fn people_catalog(limits: Limits) -> Catalog {
  services = [samples.service("person", "person", "name", "grant")]
  lists = Lists.of_pairs([("board", ListField { item: "person" })])
  Catalog.new([catalog.Registry { name: "people", limits, services }], lists)
}

test "thirty forms with the same board of twelve take two calls" {
  var bench = Bench.new(people_catalog(Limits { max_batch: 10, max_concurrent: 1, max_calls: 5 }))
  members = List.filled_by(12, at => "P{at}")
  var form = Form { ..sample_form("board=[{members.join(",")}]", "board"), deadline: 2s }
  form.each["board"] = ["name"]
  for _ in 0..30 { bench.accept(form) }

  var calls = 0
  _ = bench.run(2s, _ => {
    calls += 1
    :answered
  })

  expect calls == 2 and bench.reports.size == 30
  for report in bench.reports {
    expect report.rows["board"].reports.map(result_of) == members
  }
}

test "forms that take three codes in turn are all filled" {
  var bench =
    Bench.new(route_catalog([[Limits { max_batch: 2, max_concurrent: 1, max_calls: 10 }]]))
  for at in 0..300 { bench.submit("{at % 3}", "name", 2s) }
  expect bench.run(2s, _ => :answered) == 0s and bench.has_filled(300)
}

test "a newcomer doesn't bring a suspect key back into a large batch" {
  var bench = Bench.new(sample_catalog(Limits { ..roomy, max_concurrent: 1 }))
  for code in ["bad", "11"] { bench.submit(code, "vat_number") }
  expect bench.wait(20ms) == ["vat bad 11"]
  bench.reply(:refused)
  for code in ["bad", "12", "13"] { bench.submit(code, "vat_number", 5s) }
  expect bench.wait(20ms) == ["vat bad"]
  bench.reply(:refused)
  expect bench.wait(0s) == ["vat 12 13"] and bench.results() == ["unavailable", "unavailable"]
}

// No form is still in line for a key that one of these calls carries.
fn Bench.check_nobody_is_left(self, calls: [Call]) {
  for call in calls {
    lookup = call.batch.lookup
    for open in @worker.forms.values() {
      key = open.dossier.key_for(lookup) else continue
      expect not (open.waiting.has(lookup.id) and call.batch.queries.has(key))
    }
  }
}

test "however calls overlap and end, each takes everyone who's in line for its keys" (
  steps: Steps,
) {
  limits = Limits { max_batch: each(1, 2), max_concurrent: 1, max_calls: 3, period: 100ms }
  var crowd = Crowd.new(sample_catalog(limits), arrival_gap: none)
  crowd.play(steps, code => sample_form("code={code}", "address"), reply_to, (so_far, news) => {
    so_far.bench.check_nobody_is_left(news.calls)
  })
}

// ## Forms in line at a registry that's down

test "a form that stays in line through an outage is told of the latest fault" {
  var bench = Bench.new(sample_catalog(Limits { ..roomy, max_batch: 1, max_concurrent: 1 }))
  for code in ["10", "11", "12", "13"] { bench.submit(code, "vat_number") }
  (earlier, latest) =
    each((Fault.unavailable, Fault.timed_out), (Fault.timed_out, Fault.unavailable))
  for fault in [earlier, earlier, latest] {
    expect bench.wait(1s).size == 1
    bench.reply(:failed(fault, none))
  }

  expect bench.wait(10s) == [] and bench.results() == List.filled(4, Text(latest.name))
}
