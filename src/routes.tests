import server/scenarios
import ./all_down { check, form_json, member, missing, report_json, shortcut_catalog, strings }
import ./catalog { ListField, Registry }
import ./form { Form }
import ./samples {
  answer, list_catalog, lookup_named, roomy, sample_catalog, sample_form, sample_row, service,
}

// Names the next steps, while the registries in `down` are down.
fn plan(dossier: Dossier, down: Str = "", catalog: Catalog = sample_catalog()) -> Text {
  standings = catalog.registries.map(registry => {
    if down.words().has(registry.name) { Standing.resting(:unavailable) } else { :working }
  })

  var course = Course.start()
  steps = if dossier.form.cross_check {
    all_steps(catalog, dossier)
  } else {
    course.next_steps(catalog, dossier, standings, Set())
  }

  steps.keys().sorted().map(id => catalog.lookups[id].name).join(" ")
}

fn opened(known: Str, wanted: Str, purpose: Str = "grant") -> Dossier {
  Dossier.new(sample_form(known, wanted, purpose))
}

test "the shortest chain is followed a step at a time" {
  var dossier = opened("code=10", "address")
  expect plan(dossier) == "company"
  answer(edit dossier, "company", "address_id=A1")
  expect plan(dossier) == "address"
  answer(edit dossier, "address", "address=Pikk")
  expect plan(dossier) == ""
}

test "separate chains run side by side, and nothing is asked without need" {
  expect plan(opened("code=10 year=2026", "name turnover")) == "company turnover"
  expect plan(opened("code=10", "turnover")) == ""
  expect plan(opened("code=10 name=Kask", "name")) == ""
  expect plan(opened("code=10", "shoe_size")) == ""
}

test "another route is taken when a registry is down, has failed or has no record" {
  var dossier = opened("code=10", "address")
  expect plan(dossier, down: "business") == "vat"
  dossier.note_fault(lookup_named("company").id, :timed_out)
  expect plan(dossier, down: "business") == "vat" and plan(dossier) == "company vat"
  answer(edit dossier, "company", "")
  expect plan(dossier) == "vat"
}

test "when every route is down, all are tried" {
  expect plan(opened("code=10", "name"), down: "business tax") == "company vat"
}

test "an outage is no reason to take a route that the purpose doesn't permit" {
  expect plan(opened("code=10", "address", "permit"), down: "business") == "company"
  expect plan(opened("code=10", "address", "marketing")) == ""
}

test "a cross-check asks every source, of the identifiers too" {
  var dossier = Dossier.new(Form { ..sample_form("code=10", "address"), cross_check: true })
  expect plan(dossier) == "company vat"
  answer(edit dossier, "company", "address_id=A1")
  answer(edit dossier, "address", "address=Pikk")
  answer(edit dossier, "vat", "vat_number=EE10")
  expect plan(dossier) == "payer"
}

test "a circle in the catalog is no route" {
  catalog = Catalog.new([
    Registry {
      name: "r",
      limits: roomy,
      services: [
        service("direct", "a", "goal", "grant"),
        service("side", "a", "b", "grant"),
        service("back", "goal", "c", "grant"),
        service("circle", "b c", "goal", "grant"),
      ],
    },
  ])
  expect plan(opened("a=1", "goal"), "r", catalog) == "direct"
  expect plan(opened("b=1", "goal"), "", catalog) == ""
}

test "a row never asks by its shared values alone, whatever else is down" {
  catalog = list_catalog()
  form = sample_form("code=10", "board")
  row = sample_row(form, "board", "P1", "name role")
  expect plan(row, "", catalog) == "role person"
  expect plan(row, "people archive", catalog) == "role person card"

  checked = sample_row(Form { ..form, cross_check: true }, "board", "P1", "name")
  expect plan(checked, "", catalog) == "person card"
}

test "a row may ask by its item, but not by a `with` field that it found for itself" {
  catalog = list_catalog()
  subsidiary = sample_row(sample_form("code=10", "subsidiaries"), "subsidiaries", "11", "name")
  expect plan(subsidiary, "", catalog) == "company"

  var member = sample_row(sample_form("vat_number=EE10", "board"), "board", "P1", "board")
  answer(edit member, "card", "code=12", catalog)
  expect plan(member, "", catalog) == ""
}

test "a row goes on from an identifier that it found, if that isn't in `with`" {
  catalog = list_catalog()
  form = Form { ..sample_form("", "board"), each: Map.of_pairs([("board", ["board"])]) }
  var member = Dossier.new(form.row_for("board", ListField { item: "person" }, "P1"))
  answer(edit member, "card", "code=12", catalog)
  expect plan(member, "", catalog) == "company"
}

// ## The real main, while every registry is down

test "a form whose route fails tries the other one" with scenarios {
  wanted = each(["turnover"][..], ["name", "turnover"][..])
  form = form_json([`"known":{"code":"1"}`, member("wanted", strings(wanted))])
  report = report_json(wanted.map(field => missing(field)), ["tax/vat", "business/company"])
  check(shortcut_catalog(), [form], [report])
}
