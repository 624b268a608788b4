// These tests run the real main against fake registries, on a simulated network and clock.
import unix
import server/scenarios { Peers, becomes_true, run_command, set_peer, start_command, wait }
import ./fake_registries { Registries, form_line, reports_in, with_registries }
import ./output { WrittenReport }
import ./samples { text_of }

with scenarios, Peers = Registries {}

fn fill(input: Str) -> List<WrittenReport> {
  run = run_command("catalog.json", input: input)
  expect run.exit_code == 0
  reports_in(run.stdout)
}

fn sources(report: WrittenReport, field: Str) -> List<Text> {
  (report.fields[field].chain else []).map(link => link.source)
}

test "forms share the call for each step, and each gets its own fields" {
  with_registries(() => {
    reports = fill(form_line("a", "10", "address") + form_line("b", "11", "address", "permit"))
    expect reports.map(report => report.id) == ["a", "b"]
    expect reports[0].fields["address"].value == :text("street of id:10")
    expect reports[1].fields["address"].value == :text("street of id:11")
    expect sources(reports[0], "address") == ["form", "business/company", "land/address"]
    expect Peers.heard.map(call => call.keys.size) == [2, 2]
    expect Peers.heard.all(
      call => call.purposes.map(purposes => purposes.join(" ")) == ["grant", "permit"]
    )
  })
}

test "when a registry fails, only the forms that may take another route do" {
  with_registries(() => {
    (trouble, status) = each(
      (scenarios.PeerResponse.down, "unavailable"),
      (scenarios.PeerResponse.status(404), "unavailable"),
      (scenarios.PeerResponse.drop, "unavailable"),
      (scenarios.PeerResponse.stall, "timed_out"),
    )
    set_peer("business", trouble)
    reports = fill(form_line("a", "10", "address") + form_line("b", "11", "address", "permit"))
    expect sources(reports[0], "address") == ["form", "tax/vat", "tax/payer", "land/address"]
    expect reports[1].fields["address"].status == status
    expect Peers.heard.all(call => call.keys.all(key => key.get("code") != "11"))
  })
}

test "a registry that comes back in time is used" {
  with_registries(() => {
    set_peer("land", :down)
    process = start_command("catalog.json", piped_input: form_line("a", "10", "address").bytes)
    wait(2s)
    set_peer("land", :ok)
    expect process.wait_for_exit(3s) == 0
    expect reports_in(process.stdout())[0].fields["address"].status == "filled"
  })
}

test "forms are answered as they finish, and at the deadline with what there is" {
  with_registries(() => {
    set_peer("land", :stall)
    process = start_command("catalog.json")
    process.type_text(form_line("slow", "10", "name address", deadline_ms: 700))
    process.type_text(form_line("quick", "11", "name"))
    wait(650ms)
    expect reports_in(process.stdout()).map(report => report.id) == ["quick"]
    wait(100ms)
    slow = reports_in(process.stdout())[1]
    expect slow.fields["name"].value == :text("name:10")
      and slow.fields["address"].status == "timed_out"

    process.close_input()
    expect process.wait_for_exit(100ms) == 0
  })
}

test "a cross-check finds a disagreement" {
  with_registries(() => {
    report = fill(form_line("a", "moved", "name", cross_check: true))[0]
    expect report.fields["name"].status == "disputed"
    expect report.disagreements["name"].map(source => text_of(source.value))
      == ["name:moved", "old name:moved"]
  })
}

test "a crowd is served within the limits" {
  with_registries(() => {
    var input = ""
    for n in 0..40 { input.add(form_line("{n}", "{n}", "address turnover")) }
    reports = fill(input)
    expect reports.size == 40
    expect reports.all(
      report => report.fields["address"].value == :text("street of id:{report.id}")
    )
    expect Peers.heard.count(call => call.office == :business) == 14
  })
}

test "a key that its registry always fails on doesn't stop the other forms" {
  with_registries(() => {
    var input = form_line("cursed", "cursed", "turnover")
    for n in 0..30 { input.add(form_line("{n}", "{n}", "turnover")) }
    unfilled = fill(input).filter(report => report.fields["turnover"].status != "filled")
    expect unfilled.map(report => report.id) == ["cursed"]
  })
}

test "the shortest and the longest deadline" {
  with_registries(() => {
    now = form_line("now", "10", "name", deadline_ms: 0)
    never_due = form_line("never", "11", "name", deadline_ms: 9_000_000_000_000)
    expect fill(now + never_due).map(report => report.fields["name"].status)
      == ["timed_out", "filled"]
    expect Peers.heard.map(call => call.keys.size) == [1]
  })
}

test "a bad line is rejected, and the rest are served" {
  with_registries(() => {
    run = run_command("catalog.json", input: `{"id":"x"}` + "\n\n" + form_line("a", "10", "name"))
    expect run.exit_code == 1
    expect run.stdout.lines()[0].starts_with(`{"line":1,"id":"x","error":`)
    expect reports_in(run.stdout.lines()[1])[0].fields["name"].value == :text("name:10")
  })
}

test "lost output ends the worker" {
  with_registries(() => {
    process = start_command("catalog.json")
    process.close_output()
    process.type_text(form_line("a", "10", "name"))
    expect process.wait_for_exit(1s) == 3
  })
}

test "at SIGTERM, open forms are answered with what they have" {
  with_registries(() => {
    set_peer("land", :stall)
    process = start_command("catalog.json")
    process.type_text(form_line("a", "10", "name address"))
    wait(200ms)
    process.signal(:term)
    expect process.wait_for_exit(100ms) == 143
    statuses = reports_in(process.stdout())[0].fields.values().map(field => field.status)
    expect statuses == ["filled", "timed_out"]
  })
}

test "at SIGHUP or Ctrl-C too, a form is reported at once, and the worker ends by that signal" {
  with_registries(() => {
    (signal, exit_code) = each((unix.SignalKind.hup, 129), (unix.SignalKind.int, 130))
    set_peer("land", :down)
    process = start_command("catalog.json")
    process.type_text(form_line("a", "10", "address"))
    wait(500ms)
    process.signal(signal)
    expect process.wait_for_exit(100ms) == exit_code
    expect reports_in(process.stdout()).map(report => report.fields["address"].status)
      == ["unavailable"]
  })
}

test "forms with the same id, even exact copies, each get a report" {
  with_registries(() => {
    reports = fill(form_line("a", "10", "name").repeat(300) + form_line("a", "11", "name"))
    expect reports.size == 301
    expect reports.count(report => report.fields["name"].value == :text("name:10")) == 300
    expect reports.count(report => report.fields["name"].value == :text("name:11")) == 1
  })
}

test "at SIGTERM, forms in calls and forms in line each get one report" {
  with_registries(() => {
    set_peer("business", :stall)
    process = start_command("catalog.json")
    for n in 0..20 { process.type_text(form_line("{n}", "{n}", "name")) }
    wait(200ms)
    process.signal(:term)
    expect process.wait_for_exit(100ms) == 143

    reports = reports_in(process.stdout())
    expect reports.map(report => report.id) == List.filled_by(20, n => "{n}")
    expect reports.all(report => report.fields["name"].status == "timed_out")
  })
}

const board_and_turnover = `{"id":"a","purpose":"grant","deadline_ms":2000,`
  + `"known":{"code":"10","years":["2024","2025","2026"]},"wanted":["name","board","years"],`
  + `"each":{"board":["name"],"years":["turnover"]}}`
  + "\n"

// The value of a field in each of a list's rows, or why it has none.
fn column(report: WrittenReport, list: Str, field: Str) -> List<Text> {
  rows = report.fields[list].rows else panic("the list has rows")
  rows.map(row => row.fields[field].value.map(text_of) else row.fields[field].status)
}

test "a form gets each board member's name and three years' turnover, in one call for each" {
  with_registries(() => {
    [report] = fill(board_and_turnover) else panic("it gets one report")
    expect report.fields["name"].value == :text("name:10")
    expect column(report, "board", "name") == ["name of chair:10", "name of clerk:10"]
    expect column(report, "years", "turnover")
      == ["turnover 2024:10", "turnover 2025:10", "turnover 2026:10"]
    expect report.lookups.keys() == ["business/company"]
    expect Peers.heard.map(call => call.keys.size).sorted() == [1, 2, 3]
  })
}

test "at SIGTERM, each row is reported with what it has" {
  with_registries(() => {
    set_peer("people", :stall)
    process = start_command("catalog.json")
    process.type_text(board_and_turnover)
    wait(200ms)
    process.signal(:term)
    expect process.wait_for_exit(100ms) == 143

    [report] = reports_in(process.stdout()) else panic("it gets one report")
    expect column(report, "board", "name") == ["timed_out", "timed_out"]
    expect column(report, "years", "turnover")[2] == "turnover 2026:10"
  })
}
