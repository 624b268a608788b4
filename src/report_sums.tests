import ./catalog { ListField, Lists, Registry }
import ./form { Form }
import ./samples { answer, list_catalog, lookup_named, roomy, sample_form, sample_row, service }

// A form that sums its years' turnover. Each year is named for what becomes of its lookup, or else
// for its turnover.
fn with_years(years: [Str], take form: Form = company()) -> (Dossier, List<Dossier>) {
  catalog = list_catalog()
  form.known["years"] = :list(years.map(year => Text(year)))
  form.each["years"] = ["turnover"]
  form.sum["years"] = ["turnover"]

  id = lookup_named("turnover", catalog).id
  var rows = List<Dossier>()
  for year in years.first_items(catalog.lists["years"].max_rows) {
    var row = sample_row(form, "years", year, "turnover")
    match year {
      "unasked" => {}
      "slow" => row.note_fault(id, :timed_out)
      "down" => row.note_fault(id, :unavailable)
      "unfiled" | "dormant" => answer(edit row, "turnover", "", catalog)
      else => answer(edit row, "turnover", "turnover={year}", catalog)
    }

    rows.push(row)
  }

  (Dossier.new(form), rows)
}

fn company() -> Form { sample_form("code=10 vat_number=EE10", "years") }

fn turnover_of(dossier: Dossier, rows: [Dossier]) -> Sum {
  sums = full_report(list_catalog(), dossier, rows).rows["years"].sums else panic("it was asked")
  sums["turnover"]
}

fn turnover(years: [Str], form: Form = company()) -> Sum {
  (dossier, rows) = with_years(years, form)
  turnover_of(dossier, rows)
}

fn total(cents: i128, is_disputed: Bool = false) -> Sum { :total(Total { cents, is_disputed }) }

test "a year with no return adds nothing, unless no year has one" {
  expect turnover(["1000", "unfiled", "250.5"]) == total(125_050)
  expect turnover(["0", "unfiled"]) == total(0) and turnover([]) == total(0)
  expect turnover(["unfiled", "dormant"]) == :missing(:no_record)
}

test "a year whose registry was slow or down never passes for one with no return" {
  other = each("1000", "unfiled")
  expect turnover([other, each("slow", "unasked")]) == :missing(:timed_out)
  expect turnover(["down", other]) == :missing(:unavailable)
  expect turnover(["down", other, "slow"]) == :missing(:timed_out)
}

test "a sum that no registry could be asked for says why" {
  expect turnover(["unasked"], Form { ..company(), purpose: "permit" }) == :missing(:not_permitted)
  expect turnover(["unasked"], sample_form("", "years")) == :missing(:no_route)
}

test "a value that isn't an amount outranks a missing one, wherever it comes" {
  (other, odd) = (each("1000", "unfiled", "slow"), each("1,5", "[5]"))
  expect turnover([other, odd]) == :not_an_amount and turnover([odd, other]) == :not_an_amount
}

test "a full list of the largest amounts is exact, and one more item is too many" {
  years = List.filled_by(100, at => "999999999999999.{at.zero_pad(2)}")
  largest = years.map(year => year[..])
  expect turnover(largest) == total(i128(99_999_999_999_999_900) * 100 + 4950)
  expect turnover(["1,5"] + largest) == :too_many_rows
}

test "a sum is disputed if its list is, even an empty one" {
  catalog = list_catalog()
  (board, cents) = each(("[5]", 500), ("[]", 0))
  var form = sample_form("code=10 board={board}", "board")
  form.each["board"] = ["person"]
  form.sum["board"] = ["person"]
  rows: List<Dossier> = if cents == 0 { [] } else { [sample_row(form, "board", "5", "person")] }
  var dossier = Dossier.new(form)
  answer(edit dossier, "company", "board=[6]", catalog)

  sums = full_report(catalog, dossier, rows).rows["board"].sums else panic("it was asked")
  expect sums["person"] == total(cents, is_disputed: true)
}

test "a sum is disputed if a value that it adds is, even through a shared value" {
  var (dossier, rows) = with_years(["1000", "unfiled"])
  answer(edit dossier, "payer", "code=11", list_catalog())
  expect turnover_of(dossier, rows) == total(100_000, is_disputed: true)
}

test "a cross-checked sum names the unheard lookups of its list and its values, each once" {
  catalog = list_catalog()
  var form = Form { ..sample_form("code=10 board=[P1,P2,P3]", "board"), cross_check: true }
  form.each["board"] = ["name"]
  form.sum["board"] = ["name"]
  var dossier = Dossier.new(form)
  dossier.note_fault(lookup_named("company", catalog).id, :unavailable)
  var rows = ["P1", "P2", "P3"].map(person => sample_row(form, "board", person, "name"))
  for at, (heard, silent) in [("person", "card"), ("card", "person"), ("person", "card")] {
    answer(edit rows[at], heard, "name=5", catalog)
    rows[at].note_fault(lookup_named(silent, catalog).id, :timed_out)
  }

  sums = full_report(catalog, dossier, rows).rows["board"].sums else panic("it was asked")
  unheard: List<Text> = ["business/company", "people/person", "archive/card"]
  expect sums["name"] == :total(Total { cents: 1500, is_disputed: false, unheard })
}

test "a lookup that's only on a route that the row could never finish leaves the total alone" {
  services = [
    service("advance", "year", "turnover", "grant"),
    service("filing", "year", "filing", "grant"),
    service("archive", "year", "filing", "grant"),
    service("auditor", "filing", "auditor", "grant"),
    service("audit", "auditor permit", "turnover", "grant"),
  ]
  lists = Lists.of_pairs([("years", ListField { item: "year", shares: ["permit"] })])
  catalog = Catalog.new([Registry { name: "r", limits: roomy, services }], lists)
  has_permit = each(false, true)
  var form = sample_form("years=[1,2] {if has_permit { "permit=1" } else { "" }}", "years")
  form.each["years"] = ["turnover", "auditor"]
  form.sum["years"] = ["turnover"]

  var rows = ["1", "2"].map(year => Dossier.new(form.row_for("years", lists["years"], year)))
  answer(edit rows[0], "advance", "turnover=1", catalog)
  for (name, record) in [
    ("advance", ""),
    ("filing", "filing=A"),
    ("archive", "filing=B"),
    ("auditor", ""),
  ] {
    answer(edit rows[1], name, record, catalog)
  }

  sums = full_report(catalog, Dossier.new(form), rows).rows["years"].sums else panic("it was asked")
  expect sums["turnover"] == total(100, is_disputed: has_permit)
}
