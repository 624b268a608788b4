// These tests run the real main on a catalog with lists, while every registry is down.
import server/scenarios { run_command }
import ./main

with scenarios

const closed_registries = """
  \{"lists": \{
    "board": \{"item": "person", "with": ["code"], "max_rows": 2},
    "years": \{"item": "year", "with": ["code"]},
    "subsidiaries": \{"item": "code"}
  }, "registries": [\{
    "name": "business", "url": "http://127.0.0.1:1/business",
    "limits": \{"max_batch": 10, "max_concurrent": 1, "max_calls": 10},
    "lookups": [\{
      "name": "company", "needs": ["code"], "gives": ["name", "board"],
      "purposes": ["grant", "permit"]
    }]
  }, \{
    "name": "people", "url": "http://127.0.0.1:1/people",
    "limits": \{"max_batch": 10, "max_concurrent": 1, "max_calls": 10},
    "lookups": [\{"name": "person", "needs": ["person"], "gives": ["name"], "purposes": ["permit"]}]
  }, \{
    "name": "tax", "url": "http://127.0.0.1:1/tax",
    "limits": \{"max_batch": 10, "max_concurrent": 1, "max_calls": 10},
    "lookups": [
      \{"name": "turnover", "needs": ["code", "year"], "gives": ["turnover"], "purposes": ["grant"]}
    ]
  }]}
  """

// `form` has the members that follow the purpose, and `output` has the pieces of one line.
fn check(purpose: Str, form: [Str], output: [Str], exit_code: Int = 0) {
  input = "\{\"id\":\"f1\",\"purpose\":\"{purpose}\",{form.join(",")},\"deadline_ms\":600}\n"
  scenarios.run(main.main, autostart: false, files: [("catalog.json", closed_registries)], () => {
    run = run_command("catalog.json", input: input)
    expect run.exit_code == exit_code and run.stdout == output.join("") + "\n"
  })
}

// The entry of a field that's known from the start, without its closing brace. `value` is JSON.
fn given(field: Str, value: Str, source: Str = "form") -> Text {
  link = "\{\"field\":\"{field}\",\"value\":{value},\"source\":\"{source}\"}"
  "\"{field}\":\{\"status\":\"filled\",\"value\":{value},\"chain\":[{link}]"
}

// The end of a report or a row, from the brace that closes its fields.
fn ending(lookups: Str = "") -> Text { `},"disagreements":{},"lookups":{` + lookups + "}}" }

fn row(item: Str, fields: [Str], lookups: Str = "") -> Text {
  "\{\"item\":\"{item}\",\"fields\":\{{fields.join(",")}{ending(lookups)}"
}

const start = `{"id":"f1","fields":{`
const business_is_down = `"business/company":"unavailable"`

test "a list that's wanted without rows is reported whole, without its repeats" {
  check(
    "grant",
    [`"known":{"board":["P2","P1","P2","P3"]},"wanted":["board"]`],
    [start, given("board", `["P2","P1","P3"]`), "}", ending()],
  )
}

test "each row has its own statuses and lookups" {
  rows = ["2024", "2025", "2026"].map(year => {
    row(year, [`"turnover":{"status":"unavailable"}`], `"tax/turnover":"unavailable"`)
  })

  check(
    "grant",
    [
      `"known":{"code":"10000001","years":["2024","2025","2026"]}`,
      `"wanted":["years"],"each":{"years":["turnover"]}`,
    ],
    [start, given("years", `["2024","2025","2026"]`), `,"rows":[`, rows.join(","), "]}", ending()],
  )
}

test "a board member has the company's code but not its name, and extra members are counted" {
  rows = ["P1", "P2"].map(person => row(person, [
    given("person", "\"{person}\"", "list") + "}",
    given("code", `"10000001"`) + "}",
    `"name":{"status":"not_permitted"}`,
  ]))
  check(
    "grant",
    [
      `"known":{"code":"10000001","name":"Kask OÜ","board":["P1","P2","P3"]}`,
      `"wanted":["name","board"],"each":{"board":["person","code","name"]}`,
    ],
    [
      start,
      given("name", `"Kask OÜ"`) + "},",
      given("board", `["P1","P2","P3"]`),
      `,"rows":[` + rows.join(",") + `],"rows_left_out":1}`,
      ending(),
    ],
  )
}

test "an empty list has no rows, and an item may be of a field that the form states too" {
  code = given("code", `"10000002"`, "list") + "}"
  check(
    "grant",
    [
      `"known":{"code":"10000001","years":[],"subsidiaries":["10000002"]}`,
      `"wanted":["code","years","subsidiaries"]`,
      `"each":{"years":["turnover"],"subsidiaries":["code","turnover"]}`,
    ],
    [
      start,
      given("code", `"10000001"`) + "},",
      given("years", "[]") + `,"rows":[]},`,
      given("subsidiaries", `["10000002"]`),
      `,"rows":[` + row("10000002", [code, `"turnover":{"status":"no_route"}`]) + "]}",
      ending(),
    ],
  )
}

test "a list with no value has no rows" {
  check(
    "permit",
    [`"known":{"code":"10000001"},"wanted":["board"],"each":{"board":["name"]}`],
    [start, `"board":{"status":"unavailable"}`, ending(business_is_down)],
  )
}

test "doubt about a list is shown on the list alone" {
  fields: [Str] = [given("person", `"P1"`, "list") + "}", `"name":{"status":"unavailable"}`]
  check(
    "permit",
    [
      `"known":{"code":"10000001","board":["P1"]}`,
      `"wanted":["board"],"each":{"board":["person","name"]},"cross_check":true`,
    ],
    [
      start,
      given("board", `["P1"]`),
      `,"unheard":["business/company"]`,
      `,"rows":[` + row("P1", fields, `"people/person":"unavailable"`) + "]}",
      ending(business_is_down),
    ],
  )
}

test "rows can't be asked of a list that isn't wanted" {
  check(
    "grant",
    [`"known":{"code":"10000001"},"wanted":["name"],"each":{"board":["name"]}`],
    [`{"line":1,"id":"f1","error":"each: board must be a wanted list"}`],
    exit_code: 1,
  )
}

test "a catalog in which a lookup needs a list is refused" {
  catalog = closed_registries.replace(`"needs": ["person"]`, `"needs": ["board"]`)
  input = `{"id":"f1","purpose":"grant","known":{"code":"10000001"},"wanted":["name"],`
    + `"deadline_ms":600}`
  scenarios.run(main.main, autostart: false, files: [("catalog.json", catalog)], () => {
    run = run_command("catalog.json", input: input)
    expect run.exit_code == 2 and run.stdout == "" and run.stderr.contains("board")
  })
}
