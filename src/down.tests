// These tests run the real main on forms with two routes, shared keys and sums, while every
// registry is down.
import server/scenarios { run_command }
import ./main

with scenarios

// Each lookup is written as "name needs gives", with commas between its fields.
fn registry(name: Str, lookups: [Str], max_batch: Int = 10) -> Text {
  services = lookups.map(line => {
    parts = line.words().map(part => array(part.split(',').list()))
    "\{\"name\":\"{line.cut(' ').0}\",\"needs\":{parts[1]},\"gives\":{parts[2]},\"purposes\":[\"grant\"]}"
  })

  limits = "\{\"max_batch\":{max_batch},\"max_concurrent\":1,\"max_calls\":10}"
  "\{\"name\":\"{name}\",\"url\":\"http://127.0.0.1:1/{name}\",\"limits\":{limits},\"lookups\":[{services.join(",")}]}"
}

fn array(items: [Str]) -> Text { "[{items.map(item => "\"{item}\"").join(",")}]" }

fn check(lists: Str, registries: [Text], forms: [Text], reports: [Text]) {
  catalog = "\{\"lists\":\{{lists}},\"registries\":[{registries.join(",")}]}"
  scenarios.run(main.main, autostart: false, files: [("catalog.json", catalog)], () => {
    run = run_command("catalog.json", input: forms.join("\n") + "\n")
    expect run.exit_code == 0 and run.stdout == reports.join("\n") + "\n"
  })
}

fn form(id: Str, members: Str, deadline_ms: Int = 600, purpose: Str = "grant") -> Text {
  "\{\"id\":\"{id}\",\"purpose\":\"{purpose}\",{members},\"deadline_ms\":{deadline_ms}}"
}

// A report or a row, in which these lookups were unavailable.
fn answer(label: Str, id: Str, fields: Str, down: [Str]) -> Text {
  lookups = down.map(source => "\"{source}\":\"unavailable\"").join(",")
  "\{\"{label}\":\"{id}\",\"fields\":\{{fields}},\"disagreements\":\{},\"lookups\":\{{lookups}}}"
}

fn missing(field: Str, status: Str = "unavailable") -> Text {
  "\"{field}\":\{\"status\":\"{status}\"}"
}

// The entry of a field that's known from the start. `value` is JSON, and `rest` follows the chain.
fn given(field: Str, value: Str, source: Str, rest: Str = "") -> Text {
  link = "\{\"field\":\"{field}\",\"value\":{value},\"source\":\"{source}\"}"
  "\"{field}\":\{\"status\":\"filled\",\"value\":{value},\"chain\":[{link}]{rest}}"
}

fn check_routes(forms: [Text], reports: [Text]) {
  registries = [
    registry("tax", ["vat code vat", "payer vat turnover"]),
    registry("business", ["company code name,report_id"]),
    registry("reports", ["report report_id turnover"]),
  ]
  check("", registries, forms, reports)
}

fn wants(fields: [Str]) -> Text { `"known":{"code":"1"},"wanted":` + array(fields) }

test "a form whose route fails tries the other one" {
  wanted = each(["turnover"][..], ["name", "turnover"][..])
  fields = wanted.map(field => missing(field)).join(",")
  check_routes(
    [form("f1", wants(wanted))],
    [answer("id", "f1", fields, ["tax/vat", "business/company"])],
  )
}

test "forms with the same key keep their own purposes and deadlines" {
  name = wants(["name"])
  down = ["f1", "f2"].map(id => answer("id", id, missing("name"), ["business/company"]))
  check_routes(
    [form("f1", name), form("f2", name, purpose: "survey")],
    [answer("id", "f2", missing("name", "not_permitted"), []), down[0]],
  )
  check_routes([form("f1", name, 1200), form("f2", name, 300)], [down[1], down[0]])
}

test "forms with the same board each get their own rows" {
  members: [Str] = ["P1", "P2", "P3"]
  asked = `"known":{"board":["P1","P2","P3"]},"wanted":["board"],"each":{"board":["name"]}`
  rows = members.map(person => answer("item", person, missing("name"), ["people/person"]))
  board = given("board", array(members), "form", ",\"rows\":[{rows.join(",")}]")
  check(
    `"board":{"item":"person"}`,
    [registry("people", ["person person name"], max_batch: 2)],
    [form("f1", asked, 400), form("f2", asked, 1200)],
    ["f1", "f2"].map(id => answer("id", id, board, [])),
  )
}

// Cross-checks and sums a field over a stated list.
fn check_sum(list: Str, items: [Str], field: Str, rest: Str, down: [Str]) {
  registries = [
    registry("tax", ["filing code,year return_id"]),
    registry("archive", ["filing code,year return_id"]),
    registry("returns", ["amount return_id turnover"]),
    registry("aid", ["paid code payments"]),
  ]
  asked = "\{\"{list}\":[\"{field}\"]}"
  known = "\"known\":\{\"code\":\"1\",\"{list}\":{array(items)}}"
  check(
    `"years":{"item":"year","with":["code"]},"payments":{"item":"amount"}`,
    registries,
    [
      form(
        "f1",
        "{known},\"wanted\":[\"{list}\"],\"each\":{asked},\"sum\":{asked},\"cross_check\":true",
      ),
    ],
    [answer("id", "f1", given(list, array(items), "form", rest), down)],
  )
}

test "a cross-checked sum with no total has no doubts" {
  years: [Str] = ["2024", "2025"]
  rows =
    years.map(year => answer("item", year, missing("turnover"), ["tax/filing", "archive/filing"]))
  check_sum(
    "years",
    years,
    "turnover",
    ",\"rows\":[{rows.join(",")}],\"sums\":\{{missing("turnover")}}",
    [],
  )
}

test "a cross-checked total has its list's doubts" {
  amounts: [Str] = ["100", "20.5"]
  rows = amounts.map(amount => answer("item", amount, given("amount", "\"{amount}\"", "list"), []))
  unheard = `"unheard":["aid/paid"]`
  sums = `"sums":{"amount":{"status":"filled","value":"120.50",` + unheard + "}}"
  check_sum("payments", amounts, "amount", ",{unheard},\"rows\":[{rows.join(",")}],{sums}", [
    "aid/paid",
  ])
}
