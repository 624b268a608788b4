import ./catalog { Limits, ListField, Lists }
import ./samples { roomy, sample_form, text_of }

// ## Forms with the same key

fn Bench.with_board_members(limits: Limits) -> Bench {
  services = [samples.service("person", "person", "name", "grant")]
  lists = Lists.of_pairs([("board", ListField { item: "person" })])
  people = Catalog.new([catalog.Registry { name: "people", limits, services }], lists)
  Bench { worker: Worker.new(people), now: Clock.monotonic() }
}

test "thirty forms with the same board of twelve take two calls" {
  var bench = Bench.with_board_members(Limits { max_batch: 10, max_concurrent: 1, max_calls: 5 })
  members = List.filled_by(12, at => "P{at}")
  var form = Form { ..sample_form("board=[{members.join(",")}]", "board"), deadline: 2s }
  form.each["board"] = ["name"]
  for _ in 0..30 { bench.worker.accept(form, bench.now) }

  var calls = 0
  _ = bench.run(2s, _ => {
    calls += 1
    :answered
  })

  expect calls == 2 and bench.full_reports.size == 30
  for report in bench.full_reports {
    expect report.rows["board"].reports.map(result_of) == members
  }
}

test "forms that take three codes in turn are all filled" {
  var bench = Bench.with_routes([[Limits { max_batch: 2, max_concurrent: 1, max_calls: 10 }]])
  for at in 0..300 { bench.submit("{at % 3}", "name", 2s) }
  expect bench.run(2s, _ => :answered) == 0s and bench.has_filled(300)
}

test "a newcomer doesn't bring a suspect key back into a large batch" {
  var bench = Bench.new(Limits { ..roomy, max_concurrent: 1 })
  for code in ["bad", "11"] { bench.submit(code, "vat_number") }
  expect bench.wait(20ms) == ["vat bad 11"]
  bench.reply(:refused)
  for code in ["bad", "12", "13"] { bench.submit(code, "vat_number", 5s) }
  expect bench.wait(20ms) == ["vat bad"]
  bench.reply(:refused)
  expect bench.wait(0s) == ["vat 12 13"] and bench.results() == ["unavailable", "unavailable"]
}

// No form is still in line for a key that one of these calls carries.
fn Bench.check_nobody_is_left(self, calls: [Call]) {
  for call in calls {
    lookup = call.batch.lookup
    for open in @worker.forms.values() {
      key = open.dossier.key_for(lookup) else continue
      expect not (open.waiting.has(lookup.id) and call.batch.queries.has(key))
    }
  }
}

test "however calls overlap and end, each takes everyone who's in line for its keys" (
  steps: Steps,
) {
  limits = Limits { max_batch: each(1, 2), max_concurrent: 1, max_calls: 3, period: 100ms }
  var bench = Bench.new(limits)
  for step in steps {
    match step {
      :arrive(code, is_grant, is_hurried, cross_check) => {
        plain = sample_form("code={code}", "address", if is_grant { "grant" } else { "permit" })
        deadline = if is_hurried { 90ms } else { 1s }
        bench.worker.accept(Form { ..plain, deadline, cross_check }, bench.now)
        continue
      }
      :end_call(place, ending) => if not bench.calls.is_empty() {
        call = bench.calls.remove(Int(place) % bench.calls.size)
        bench.worker.finish_call(call, reply_to(call.batch, ending), bench.now)
      }
      :pause(_) => {}
    }

    under_way = bench.calls.size
    _ = bench.wait(if step is :pause(true) { 100ms } else { 20ms })
    bench.check_nobody_is_left(bench.calls[under_way..])
  }
}
