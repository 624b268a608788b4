// These tests run the real main on generated crowds of forms, while registries fail, stall and lose
// replies. Whatever happens, each report has to be true.
import server/scenarios { Peers, run_command, set_peer }
import ./facts { Value }
import ./fake_registries { Office, Registries, form_line, record_of, reports_in, with_registries }
import ./output { Link, WrittenField, WrittenReport }
import ./samples { text_of }

with scenarios, Peers = Registries { checks_pace: false }

type Company = kask | tamm | moved | unlisted
type Purpose = grant | permit | marketing
data Applicant { company: Company, purpose: Purpose, is_hurried: Bool, cross_check: Bool }
type Crowd = List<Applicant> where it.size <= 6

const wanted = "name address turnover board"

fn Applicant.code(self) -> Str {
  if @company is :unlisted { "none" } else { @company.name }
}

fn Applicant.may_use(self, source: Str) -> Bool {
  @purpose is :grant or (@purpose is :permit and not source.starts_with("tax/"))
}

// Replays a chain against the registries' records, starting from the applicant's own form.
fn check_chain(applicant: Applicant, field: Str, value: Value, chain: [Link]) {
  var held = Set<(Text, Value)>()
  for link in chain {
    if link.key is some(key) {
      expect applicant.may_use(link.source)
      expect key.all((name, identifier) => held.has((name, identifier)))
      texts = Map.of_pairs(key.map((name, identifier) => (name, text_of(identifier))))
      expect record_of(link.source, texts)?.get(link.field) == link.value
    } else {
      expect link.source == "form"
      expect text_of(link.value) == if link.field == "code" { applicant.code() } else { "2026" }
    }

    held.add((link.field, link.value))
  }

  expect chain.last() is some(last) and last.field == field and last.value == value
}

// Each member of the board has a row, with their own name or else a fault.
fn check_rows(board: WrittenField) {
  rows = board.rows else []
  expect (board.value else :list([])) == :list(rows.map(row => row.item))
  for row in rows {
    name = row.fields["name"]
    expect row.lookups.keys() == ["people/person"] and row.disagreements.is_empty()
    if name.status == "filled" {
      expect name.value == :text("name of {row.item}")
      expect (name.chain else []).map(link => link.source) == ["list", "people/person"]
    } else {
      expect name.status is "timed_out" | "unavailable" and name.value is none
    }
  }
}

fn check_report(applicant: Applicant, report: WrittenReport) {
  check_rows(report.fields["board"])
  expect report.fields.keys().join(" ") == wanted
  expect report.lookups.all((source, _) => applicant.may_use(source))
  expect applicant.company is :moved or report.disagreements.is_empty()
  for field, sources in report.disagreements {
    for source in sources { check_chain(applicant, field, source.value, source.chain) }
  }

  for field, entry in report.fields {
    is_permitted = applicant.may_use(if field == "turnover" { "tax/" } else { "business/" })
    expect (entry.status == "not_permitted") == not is_permitted
    match entry.status {
      "filled" | "disputed" => {
        check_chain(applicant, field, entry.value else panic("it has a value"), entry.chain else [])
        is_contested = (entry.chain else []).any(link => report.disagreements.has(link.field))
        expect (entry.status == "disputed") == is_contested
      }
      "no_record" => {
        expect applicant.company is :unlisted
        routes: [Str] = match field[..] {
          "turnover" => ["tax/turnover"]
          "board" => ["business/company"]
          else => ["business/company", "tax/vat"]
        }

        expect routes.all(
          route => not applicant.may_use(route) or report.lookups.get(route) == :no_record
        )
      }
      else =>
        expect entry.status is "timed_out" | "unavailable" | "not_permitted" and entry.value is none
    }
  }
}

fn input_for(crowd: [Applicant]) -> Text {
  var input = ""
  for at, applicant in crowd {
    deadline_ms = if applicant.is_hurried { 60 } else { 4000 }
    input.add(
      form_line(
        "{at}",
        applicant.code(),
        wanted,
        applicant.purpose.name,
        deadline_ms,
        applicant.cross_check,
      )
    )
  }

  input
}

// Checks that each applicant has exactly one report, and returns those in the crowd's order.
fn checked_reports(crowd: [Applicant], run: scenarios.CommandResult) -> List<WrittenReport> {
  reports = reports_in(run.stdout).sorted_by(report => report.id[..])
  expect run.exit_code == 0 and reports.size == crowd.size
  for at, report in reports {
    expect report.id == "{at}"
    check_report(crowd[at], report)
  }

  reports
}

test "with healthy registries, a patient form gets all that it may have" (crowd: Crowd) {
  with_registries(() => {
    for at, report in checked_reports(crowd, run_command("catalog.json", input: input_for(crowd))) {
      applicant = crowd[at]
      if applicant.is_hurried or applicant.purpose is :marketing { continue }
      expected = match applicant.company {
        :unlisted => "no_record"
        :moved if applicant.cross_check and applicant.purpose is :grant => "disputed"
        else => "filled"
      }

      expect report.fields["name"].status == expected
        and report.fields["address"].status == expected
    }
  })
}

test "with flaky registries, every report is true and on time" (crowd: Crowd) {
  with_registries(() => {
    for office in Office.all { set_peer(office.name, :flaky(40)) }
    started = Clock.monotonic()
    _ = checked_reports(crowd, run_command("catalog.json", input: input_for(crowd)))
    expect Clock.monotonic() - started < 4100ms
  })
}

test "in any order of tasks, every report is true" {
  crowd = [
    Applicant { company: :kask, purpose: :grant, is_hurried: false, cross_check: false },
    Applicant { company: :kask, purpose: :permit, is_hurried: true, cross_check: true },
    Applicant { company: :moved, purpose: :grant, is_hurried: false, cross_check: true },
    Applicant { company: :unlisted, purpose: :grant, is_hurried: false, cross_check: false },
  ]
  with_registries(() => {
    set_peer("business", :flaky(40))
    _ = checked_reports(
      crowd,
      simulate(only: [], () => run_command("catalog.json", input: input_for(crowd))),
    )
  })
}
