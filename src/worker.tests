import json { Json }
import ./bench { Bench, reply_to }
import ./catalog { Limits }
import ./crowds { Crowd, Steps }
import ./drawn_catalogs { Conduct, Edge, Edges, Letter, Letters, names, play, with_dissent }
import ./facts { Value }
import ./output
import ./report { Gap, Report }
import ./samples { roomy, sample_catalog, sample_form }

test "each step of several forms goes in one call" {
  var bench = Bench.new()
  for code in ["10", "11", "10"] { bench.submit(code, "address") }
  expect bench.wait(19ms) == [] and bench.worker.next_wake() == bench.now + 1ms
  expect bench.wait(1ms) == ["company 10 11"]
  bench.answer(["address_id=A1", "address_id=A2"])
  expect bench.wait(20ms) == ["address A1 A2"]
  bench.answer(["address=Pikk", "address=Lai"])
  expect bench.wait(0s) == [] and bench.worker.is_idle()
  expect bench.results() == ["Pikk", "Lai", "Pikk"]
}

test "a full batch goes at once, with the most urgent forms, and the rest wait for the limits" {
  var bench = Bench.new(sample_catalog(Limits { max_batch: 2, max_concurrent: 1, max_calls: 1 }))
  bench.submit("10", "name", 9s)
  bench.submit("11", "name", 8s)
  bench.submit("12", "name", 7s)
  expect bench.wait(0s) == ["company 12 11"]
  expect bench.wait(1s) == []
  bench.answer(["name=Saar", "name=Tamm"])
  expect bench.wait(999ms) == []
  expect bench.wait(1ms) == ["company 10"]
}

test "a form is reported at its deadline, and a late answer still serves the others" {
  var bench = Bench.new()
  bench.submit("10", "name", 50ms)
  bench.submit("10", "name")
  expect bench.wait(5ms) == ["company 10"]
  expect bench.worker.next_wake() == bench.now + 20ms
  expect bench.wait(20ms) == [] and bench.wait(5ms) == ["vat 10"]
  expect bench.worker.next_wake() == bench.now + 20ms
  expect bench.wait(20ms) == [] and bench.results() == ["timed_out"]
  bench.answer(["name=Kask"])
  expect bench.wait(0s) == [] and bench.results() == ["timed_out", "Kask"]
}

test "a call that's under way is awaited, since it may disagree" {
  var bench = Bench.new()
  bench.submit("11", "name")
  expect bench.wait(20ms) == ["company 11"]
  bench.accept(sample_form("code=10 year=2026 vat_number=EE10", "name turnover"))
  expect bench.wait(20ms) == ["company 10", "turnover 10"]

  // The first form's call fails, so the second form takes another route at its next event.
  bench.reply(:failed(:unavailable, none))
  slow = bench.calls.remove(0)
  bench.answer(["turnover=900"])
  expect bench.wait(20ms) == ["vat 11", "payer EE10"]
  bench.calls = [bench.calls[1], slow]
  bench.answer(["name=Kask"])
  expect bench.wait(0s) == [] and bench.reports.is_empty()
  bench.answer(["name=Tamm"])
  expect bench.wait(0s) == [] and bench.reports[0].own.disagreements.keys() == ["name"]
}

test "a cross-check that the limits held up doesn't look finished" {
  var bench = Bench.new(sample_catalog(Limits { ..roomy, max_calls: 1, period: 1m }))
  bench.accept(Form { ..sample_form("code=10", "name"), cross_check: true })
  expect bench.wait(20ms) == ["company 10", "vat 10"]
  bench.answer(["name=Kask"])
  bench.answer(["vat_number=EE10"])
  expect bench.wait(10s) == [] and bench.results() == ["Kask"]
  expect bench.reports[0].own.lookups["tax/payer"] == :unanswered
}

// ## Generated catalogs, against a plain model

// The letters that can be had from `a` by the edges that count.
fn closure(edges: [Edge], counts: fn(Edge) -> Bool) -> Set<Letter> {
  var held = Set.of([Letter.a])
  for _ in Letter.all {
    for edge in edges {
      if counts(edge) and edge.needs.all(need => held.has(need)) { held.extend(edge.gives) }
    }
  }

  held
}

test "in any catalog, a field is filled if a permitted route works, or else says why not" (
  edges: Edges,
  wanted: Letters,
  cross_check: Bool,
) {
  form = Form { ..sample_form("a=1", names(wanted)), cross_check }
  report = play(edges, form, hangs: each(false, true))
  held = closure(edges, edge => edge.works())
  for letter in wanted {
    entry = report.fields[letter.name]
    if held.has(letter) {
      is_quarrel = edges.any(edge => edge.works() and edge.conduct is :differs)
      expect entry is :filled(_) or (is_quarrel and entry is :disputed(_))
    } else {
      expect entry == :missing(expected_gap(edges, held, letter))
    }
  }
}

// An edge's conduct only shows if the form got the identifiers to ask it.
fn expected_gap(edges: [Edge], held: Set<Letter>, letter: Letter) -> Gap {
  reasons: [(Gap, [Conduct])] = [
    (:timed_out, [:answers, :differs, :times_out]),
    (:unavailable, [:answers, :differs, :times_out, :refuses]),
    (:no_record, Conduct.all),
  ]
  for (gap, conducts) in reasons {
    supposed = closure(edges, edge => {
      edge.is_permitted
        and (conducts.has(edge.conduct) or not edge.needs.all(need => held.has(need)))
    })

    if supposed.has(letter) { return gap }
  }

  if closure(edges, _ => true).has(letter) { :not_permitted } else { :no_route }
}

test "in any catalog, a report lists the disagreements that matter, and no others" (
  edges: Edges,
  wanted: Letters,
  cross_check: Bool,
) {
  report = play(edges, Form { ..sample_form("a=1", names(wanted)), cross_check })
  var useful = Set.of(wanted + [Letter.a]), heard = Set.of([(Letter.a, 1)])
  for at, edge in edges {
    outcome = report.lookups.get("r{at}/ask") else continue
    useful.extend(edge.needs)
    if outcome is :found {
      heard.extend(edge.gives.map(letter => (letter, if edge.conduct is :differs { 2 } else { 1 })))
    }
  }

  for letter in Letter.all {
    is_listed = useful.has(letter) and heard.has((letter, 1)) and heard.has((letter, 2))
    values = (report.disagreements.get(letter.name) else []).map(source => source.value)
    expect Set.of(values).size == if is_listed { 2 } else { 0 }
  }

  for _, entry in report.fields {
    (:filled(source) | :disputed(source)) = entry else continue
    links = source.chain.given + source.chain.steps.map(step => step.pair)
    expect (entry is :disputed(_)) == links.any(link => report.disagreements.has(link.field))
  }
}

test "in any catalog, a cross-check hears every source of a wanted field" (
  edges: Edges,
  target: Letter,
) {
  report = play(edges, Form { ..sample_form("a=1", target.name), cross_check: true })

  // A source that has to be told the field first is no check on it.
  held = closure(edges, edge => edge.works() and not edge.needs.has(target))
  for at, edge in edges {
    if edge.works()
        and edge.gives.has(target)
        and edge.needs.all(need => need != target and held.has(need)) {
      expect report.lookups.get("r{at}/ask") == :found
    }
  }
}

// What a caseworker reads of a report's fields.
data Reading is Json { fields: Map<Text, FieldReading> }
data FieldReading { status: Text, unheard: List<Text>? }

fn read_fields(report: Report) -> Map<Text, FieldReading> {
  (json.try_decode<Reading>(output.encode(FullReport { own: report }))
    else panic("it isn't a report")).fields
}

test "in any catalog, a cross-checked field names each silence that could hide a dispute" (
  edges: Edges,
  wanted: Letters,
  stated: Letter,
) {
  form = Form { ..sample_form("a=1 {stated.name}=1", names(wanted)), cross_check: true }
  report = play(edges, form)
  silent = List.filled_by(edges.size, at => "r{at}/ask").filter(source => {
    report.lookups.get(source) is some(outcome) and outcome is not :found | :no_record
  })

  for name, field in read_fields(report) {
    unheard = field.unheard else []
    expect unheard == silent.filter(source => unheard.has(source))
    expect (field.unheard is not none) == not unheard.is_empty()
    if field.status != "filled" {
      expect field.status == "disputed" or unheard.is_empty()
      continue
    }

    // The field stands, whatever the lookups that it doesn't name would have said.
    rerun = play(with_dissent(edges, at => not unheard.has("r{at}/ask")), form)
    expect rerun.fields[name] is :filled(_)
  }
}

// ## Generated crowds, whose calls end in any order

// Each key goes with the purposes of the forms in the call that have that key, and no others.
fn check_call(call: Call, forms: [Form]) {
  var asked = Map<Value, List<Text>>()
  for ticket in call.tickets {
    form = forms[ticket.serial]
    asked.get_or_insert(form.known["code"], []).push_unique(form.purpose)
  }

  expect Map.of_pairs(call.batch.queries.map((key, purposes) => (key[0].value, purposes))) == asked
}

// A form is only told `unavailable` if a key was refused or a registry is still down.
fn check_blame(report: Report, down: Set<Text>) {
  if report.fields["address"] is not :missing(:unavailable) { return }
  expect report.lookups.any((source, outcome) => {
    outcome is :refused or (outcome is :unavailable and down.has(source.cut('/').0))
  })
}

test "however calls overlap and end, each form gets one report, on time and all its own" (
  steps: Steps,
) {
  limits = Limits { max_batch: 2, max_concurrent: 2, max_calls: 3, period: 100ms }
  var crowd = Crowd.new(sample_catalog(limits), hurried_deadline: 50ms, arrival_gap: 0s)
  crowd.play(steps, code => sample_form("code={code}", "address"), reply_to, (so_far, news) => {
    for report in news.reports { check_blame(report.own, so_far.down) }
    for call in so_far.bench.calls { check_call(call, so_far.forms) }
  })

  for full in crowd.bench.reports {
    (form, report) = (crowd.form_of(full), full.own)
    expect report.disagreements.is_empty()
    match report.fields["address"] {
      :filled(source) =>
        expect source.value == form.known["code"] and report.lookups["land/address"] == :found
      else => expect report.fields["address"] is :missing(:timed_out | :unavailable)
        and report.lookups.get("land/address") != :found
    }
  }
}
