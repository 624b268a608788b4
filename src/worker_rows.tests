import ./catalog { Limits }
import ./samples { list_catalog, roomy, sample_form }

fn Bench.with_lists(limits: Limits = roomy) -> Bench {
  Bench { worker: Worker.new(list_catalog(limits)), now: Clock.monotonic() }
}

// A form that wants these fields, and the name of each board member.
fn board_form(known: Str, wanted: Str = "board") -> Form {
  Form { ..sample_form(known, wanted), each: Map.of_pairs([("board", ["name"])]) }
}

fn Bench.submit_board(edit self, known: Str, wanted: Str = "board") {
  @worker.accept(board_form(known, wanted), @now)
}

// The names in each report's rows, or why there are none.
fn Bench.boards(self) -> List<Text> {
  @full_reports.map(report => report.rows["board"].reports.map(result_of).join(" "))
}

test "rows share calls with other rows and forms, and equal keys go once" {
  var bench = Bench.with_lists(Limits { ..roomy, max_batch: 3 })
  bench.submit_board("code=10")
  bench.submit_board("code=11")
  expect bench.wait(20ms) == ["company 10 11"]
  bench.answer(["name=Kask board=[P2,P1]", "name=Tamm board=[P1,P3,P4,P5]"])
  bench.worker.accept(sample_form("person=P4", "name"), bench.now)
  expect bench.wait(20ms) == ["person P2 P1 P3", "person P4"]
  bench.answer(["name=Mari", "name=Jaan", "name=Liis"])
  expect bench.wait(0s) == [] and bench.boards() == ["Mari Jaan"]
  bench.answer(["name=Peeter"])
  expect bench.wait(0s) == [] and bench.worker.is_idle()

  expect result_of(bench.reports[1]) == "Peeter"
  rows = bench.full_reports[2].rows["board"]
  expect rows.reports.map(result_of) == ["Jaan", "Liis", "Peeter"] and rows.left_out == 1
}

test "rows start as soon as their list has a value, and the report waits for the form too" {
  var bench = Bench.with_lists()
  bench.submit_board("code=10 board=[P1]", "name board")
  expect bench.wait(20ms) == ["company 10", "person P1"]
  bench.calls.reverse()
  bench.answer(["name=Mari"])
  expect bench.wait(0s) == [] and bench.reports.is_empty()
  bench.answer(["name=Kask"])
  expect bench.wait(0s) == [] and bench.results() == ["Kask"] and bench.boards() == ["Mari"]
}

test "a row has its form's half time and deadline, however late it's opened" {
  var bench = Bench.with_lists()
  bench.submit_board("code=10")
  expect bench.wait(20ms) == ["company 10"] and bench.wait(3980ms) == []
  bench.answer(["board=[P1,P2]"])
  expect bench.wait(20ms) == ["person P1 P2"] and bench.wait(979ms) == []
  expect bench.wait(1ms) == [] and bench.wait(20ms) == ["card P1 P2"]
  bench.calls.reverse()
  bench.answer(["name=Mari", ""])
  expect bench.wait(4979ms) == [] and bench.reports.is_empty()
  expect bench.wait(1ms) == [] and bench.boards() == ["Mari timed_out"]
}

test "a row that's opened after half time follows every route at once" {
  var bench = Bench.with_lists()
  bench.submit_board("code=10")
  expect bench.wait(20ms) == ["company 10"] and bench.wait(6s) == []
  bench.answer(["board=[P1]"])
  expect bench.wait(20ms) == ["person P1", "card P1"]
  bench.answer(["name=Mari"])
  expect bench.wait(0s) == [] and bench.boards() == ["Mari"]
}

test "a list that comes just before a signal or the deadline still gets its rows" {
  var bench = Bench.with_lists()
  bench.submit_board("code=10")
  expect bench.wait(20ms) == ["company 10"]
  is_signal = each(true, false)
  if not is_signal { bench.now = bench.now + 10s }
  bench.answer(["board=[P1,P2]"])
  if is_signal { bench.full_reports = bench.worker.stop().values() } else { _ = bench.wait(0s) }
  expect bench.boards() == ["timed_out timed_out"] and bench.worker.is_idle()
}

test "a row that's done still hears a disagreement that comes before the report" {
  var bench = Bench.with_lists(Limits { ..roomy, max_batch: 1 })
  bench.submit_board("board=[P1,P2]")
  expect bench.wait(0s) == ["person P1", "person P2"] and bench.wait(5s) == ["card P1", "card P2"]
  bench.calls.swap(1, 2)
  for record in ["name=Mari", "name=Maria", "name=Jaan"] { bench.answer([record]) }
  expect bench.wait(0s) == [] and bench.boards() == ["Mari Jaan"]
  expect bench.full_reports[0].rows["board"].reports.map(row => row.disagreements.size) == [1, 0]
  expect bench.reports[0].disagreements.is_empty()
    and bench.reports[0].fields["board"] is :filled(_)
}

test "only the value that's shown of a disputed list gets rows" {
  var bench = Bench.with_lists()
  bench.worker.accept(
    Form { ..board_form("code=10 vat_number=EE10"), cross_check: true },
    bench.now,
  )
  expect bench.wait(20ms) == ["company 10", "payer EE10"]
  bench.answer(["board=[P1]"])
  bench.answer(["board=[P2,P1]"])
  expect bench.wait(20ms) == ["person P1", "card P1"]
  for _ in 0..2 { bench.answer(["name=Mari"]) }
  expect bench.wait(0s) == [] and bench.reports[0].fields["board"] is :disputed(_)
  expect bench.full_reports[0].rows["board"].reports.map(row => row.fields["name"] is :filled(_))
    == [true]
}

test "a row may want a list, but gets no rows for it" {
  var bench = Bench.with_lists()
  var form = board_form("board=[] subsidiaries=[11]", "board subsidiaries")
  form.each["subsidiaries"] = ["board"]
  bench.worker.accept(form, bench.now)
  expect bench.wait(20ms) == ["company 11"]
  bench.answer(["board=[P1]"])
  expect bench.wait(0s) == [] and bench.boards() == [""]
  row = bench.full_reports[0].rows["subsidiaries"].reports[0]
  expect row.fields["board"] is :filled(source) and source.value == :list(["P1"])
}
