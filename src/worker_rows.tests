import ./bench { Bench, Ending, reply_to, result_of }
import ./catalog { Limits }
import ./crowds { Crowd, Steps }
import ./dossier { Answer }
import ./drawn_catalogs { Edge, Edges, Letters, names, play, play_with_rows, with_dissent }
import ./facts { Value }
import ./samples { list_catalog, roomy, sample_form }

// A form that wants these fields, and the name of each board member.
fn board_form(known: Str, wanted: Str = "board") -> Form {
  Form { ..sample_form(known, wanted), each: Map.of_pairs([("board", ["name"])]) }
}

fn Bench.submit_board(edit self, known: Str, wanted: Str = "board") {
  @accept(board_form(known, wanted))
}

// The names in each report's rows, or why there are none.
fn Bench.boards(self) -> List<Text> {
  @reports.map(report => report.rows["board"].reports.map(result_of).join(" "))
}

test "rows share calls with other rows and forms, and equal keys go once" {
  var bench = Bench.new(list_catalog(Limits { ..roomy, max_batch: 3 }))
  bench.submit_board("code=10")
  bench.submit_board("code=11")
  expect bench.wait(20ms) == ["company 10 11"]
  bench.answer(["name=Kask board=[P2,P1]", "name=Tamm board=[P1,P3,P4,P5]"])
  bench.accept(sample_form("person=P4", "name"))
  expect bench.wait(20ms) == ["person P2 P1 P3", "person P4"]
  bench.answer(["name=Mari", "name=Jaan", "name=Liis"])
  expect bench.wait(0s) == [] and bench.boards() == ["Mari Jaan"]
  bench.answer(["name=Peeter"])
  expect bench.wait(0s) == [] and bench.worker.is_idle()

  expect result_of(bench.reports[1].own) == "Peeter"
  rows = bench.reports[2].rows["board"]
  expect rows.reports.map(result_of) == ["Jaan", "Liis", "Peeter"] and rows.left_out == 1
}

test "rows start as soon as their list has a value, and the report waits for the form too" {
  var bench = Bench.new(list_catalog())
  bench.submit_board("code=10 board=[P1]", "name board")
  expect bench.wait(20ms) == ["company 10", "person P1"]
  bench.calls.reverse()
  bench.answer(["name=Mari"])
  expect bench.wait(0s) == [] and bench.reports.is_empty()
  bench.answer(["name=Kask"])
  expect bench.wait(0s) == [] and bench.results() == ["Kask"] and bench.boards() == ["Mari"]
}

test "a row has its form's half time and deadline, however late it's opened" {
  var bench = Bench.new(list_catalog())
  bench.submit_board("code=10")
  expect bench.wait(20ms) == ["company 10"] and bench.wait(3980ms) == []
  bench.answer(["board=[P1,P2]"])
  expect bench.wait(20ms) == ["person P1 P2"] and bench.wait(979ms) == []
  expect bench.wait(1ms) == [] and bench.wait(20ms) == ["card P1 P2"]
  bench.calls.reverse()
  bench.answer(["name=Mari", ""])
  expect bench.wait(4979ms) == [] and bench.reports.is_empty()
  expect bench.wait(1ms) == [] and bench.boards() == ["Mari timed_out"]
}

test "a row that's opened after half time follows every route at once" {
  var bench = Bench.new(list_catalog())
  bench.submit_board("code=10")
  expect bench.wait(20ms) == ["company 10"] and bench.wait(6s) == []
  bench.answer(["board=[P1]"])
  expect bench.wait(20ms) == ["person P1", "card P1"]
  bench.answer(["name=Mari"])
  expect bench.wait(0s) == [] and bench.boards() == ["Mari"]
}

test "a list that comes just before a signal or the deadline still gets its rows" {
  var bench = Bench.new(list_catalog())
  bench.submit_board("code=10")
  expect bench.wait(20ms) == ["company 10"]
  is_signal = each(true, false)
  if not is_signal { bench.now = bench.now + 10s }
  bench.answer(["board=[P1,P2]"])
  if is_signal { bench.reports = bench.worker.cut_short().values() } else { _ = bench.wait(0s) }

  expect bench.boards() == ["timed_out timed_out"] and bench.worker.is_idle()
}

test "at a signal, forms are reported one at a time, each with all its rows" {
  var bench = Bench.new(list_catalog())
  for board in ["P1,P2", "P3"] { bench.submit_board("board=[{board}]") }
  for boards in ["timed_out timed_out", "timed_out"] {
    expect not bench.worker.is_idle()
    bench.reports = bench.worker.cut_short().values()
    expect bench.boards() == [boards]
  }

  expect bench.worker.is_idle() and bench.worker.cut_short().is_empty()
}

test "a row that's done still hears a disagreement that comes before the report" {
  var bench = Bench.new(list_catalog(Limits { ..roomy, max_batch: 1 }))
  bench.submit_board("board=[P1,P2]")
  expect bench.wait(0s) == ["person P1", "person P2"] and bench.wait(5s) == ["card P1", "card P2"]
  bench.calls.swap(1, 2)
  for record in ["name=Mari", "name=Maria", "name=Jaan"] { bench.answer([record]) }
  expect bench.wait(0s) == [] and bench.boards() == ["Mari Jaan"]
  expect bench.reports[0].rows["board"].reports.map(row => row.disagreements.size) == [1, 0]
  expect bench.reports[0].own.disagreements.is_empty()
    and bench.reports[0].own.fields["board"] is :filled(_)
}

test "only the value that's shown of a disputed list gets rows" {
  var bench = Bench.new(list_catalog())
  bench.accept(Form { ..board_form("code=10 vat_number=EE10"), cross_check: true })
  expect bench.wait(20ms) == ["company 10", "payer EE10"]
  bench.answer(["board=[P1]"])
  bench.answer(["board=[P2,P1]"])
  expect bench.wait(20ms) == ["person P1", "card P1"]
  for _ in 0..2 { bench.answer(["name=Mari"]) }
  expect bench.wait(0s) == [] and bench.reports[0].own.fields["board"] is :disputed(_)
  expect bench.reports[0].rows["board"].reports.map(row => row.fields["name"] is :filled(_))
    == [true]
}

test "a row may want a list, but gets no rows for it" {
  var bench = Bench.new(list_catalog())
  var form = board_form("board=[] subsidiaries=[11]", "board subsidiaries")
  form.each["subsidiaries"] = ["board"]
  bench.accept(form)
  expect bench.wait(20ms) == ["company 11"]
  bench.answer(["board=[P1]"])
  expect bench.wait(0s) == [] and bench.boards() == [""]
  row = bench.reports[0].rows["subsidiaries"].reports[0]
  expect row.fields["board"] is :filled(source) and source.value == :list(["P1"])
}

test "a row doesn't look up a `with` field that it found, except along with its item" {
  var bench = Bench.new(list_catalog())
  var form = Form { ..board_form("board=[P1]"), cross_check: each(false, true) }
  form.each["board"] = ["name", "role", "board"]
  bench.accept(form)
  expect bench.wait(20ms).sorted() == ["card P1", "person P1"]
  for _ in 0..2 { bench.answer(["code=10"]) }
  expect bench.wait(20ms) == ["role 10"]
  bench.answer(["role=chair"])
  expect bench.wait(0s) == [] and bench.worker.is_idle()

  member = bench.reports[0].rows["board"].reports[0]
  expect member.fields["name"] == :missing(:no_record) and member.fields["role"] is :filled(_)
  expect member.fields["board"] == :missing(:no_route)
}

// ## Generated catalogs

fn lettered_form(known: Str, wanted: Str, of_each: Letters, cross_check: Bool) -> Form {
  wanted_of_each = sample_form("", names(of_each)).wanted
  Form {
    ..sample_form("{known} list=[1]", "{wanted} list"),
    each: Map.of_pairs([("list", wanted_of_each)]),
    cross_check,
  }
}

test "in any catalog, a row is filled as its own form would be, had no lookup only `with` fields" (
  edges: Edges,
  wanted: Letters,
  cross_check: Bool,
) {
  hangs = each(false, true)
  form = lettered_form("a=1 b=2 d=1", "", wanted, cross_check)
  row = play_with_rows(edges, form, hangs).rows["list"].reports[0]

  // This edge leads nowhere, and keeps the names of those after it.
  useless = Edge { needs: [:a], gives: [:a], is_permitted: false, conduct: :answers }
  others = edges.map(edge => if edge.needs.all(need => need is :a | :c) { useless } else { edge })
  expect row
    == play(others, Form { ..sample_form("a=1 b=1", names(wanted)), id: "1", cross_check }, hangs)
}

test "in any catalog, a row's field names each silence that could hide a dispute, its form's too" (
  edges: Edges,
  wanted: Letters,
  of_each: Letters,
) {
  form = lettered_form("a=1 c=1", names(wanted), of_each, cross_check: true)
  report = play_with_rows(edges, form)
  row = report.rows["list"].reports[0]
  silent = List.filled_by(edges.size, at => "r{at}/ask").filter(source => {
    [row.lookups.get(source), report.own.lookups.get(source)].any(
      outcome => outcome?.is_answer == false
    )
  })

  for name, entry in row.fields {
    unheard = row.unheard.get(name) else []
    expect unheard == silent.filter(source => unheard.has(source))
    if entry is not :filled(_) { continue }

    rerun = play_with_rows(with_dissent(edges, at => not unheard.has("r{at}/ask")), form)
    expect rerun.rows["list"].reports[0].fields[name] is :filled(_)
  }
}

// ## Generated crowds, whose calls end in any order

// The boards overlap, one is empty and one is too large for each member to have a row.
fn board_of(code: Value) -> List<Text> {
  if code == :text("0") {
    []
  } else if code == :text("1") {
    ["P2", "P1"]
  } else {
    ["P1", "P3", "P2", "P4"]
  }
}

// Each name is the identifier that it was looked up by, so a leak shows.
fn reply_with_boards(batch: Batch, ending: Ending) -> Reply {
  :answered(plain) = reply_to(batch, ending) else return reply_to(batch, ending)
  :answered(Map.of(plain.keys(), key => {
    (
      key,
      Answer.record(Map.of_pairs([
        ("name", key[0].value),
        ("board", Value.list(board_of(key[0].value))),
      ])),
    )
  }))
}

fn check_rows(form: Form, report: FullReport) {
  code = form.known["code"]
  expect report.own.lookups.all((source, _) => source == "business/company")
  expect report.own.disagreements.is_empty()
  if report.own.fields["name"] is :filled(source) { expect source.value == code }
  expect report.rows.has("board") == (report.own.fields["board"] is :filled(_))

  rows = report.rows.get("board") else return
  expect rows.reports.map(row => row.id) == board_of(code).first_items(3)
  expect rows.reports.size + rows.left_out == board_of(code).size
  for row in rows.reports {
    expect row.disagreements.is_empty() and not row.lookups.has("business/company")
    expect (row.fields["name"] is :filled(_)) == row.lookups.values().has(:found)
    if form.purpose == "permit" {
      expect row.lookups.is_empty() and result_of(row) == "not_permitted"
    } else {
      expect [row.id, "timed_out", "unavailable"].has(result_of(row))
    }
  }
}

test "however calls overlap and end, each item gets its own row, in one report that's on time" (
  steps: Steps,
) {
  limits = Limits { max_batch: 2, max_concurrent: 2, max_calls: 3, period: 100ms }
  var crowd = Crowd.new(list_catalog(limits))
  crowd.play(
    steps,
    code => board_form("code={code}", "name board"),
    reply_with_boards,
    (_, _) => {},
  )
  expect crowd.bench.worker.families.is_empty()
  for report in crowd.bench.reports { check_rows(crowd.form_of(report), report) }
}
