// These tests run the real main on forms that ask for sums, while every registry is down.
import server/scenarios { run_command }
import ./main

with scenarios

const closed_registries = """
  \{"lists": \{
    "payments": \{"item": "amount"}, "refunds": \{"item": "amount"},
    "transfers": \{"item": "amount"}, "loans": \{"item": "amount"},
    "sites": \{"item": "site", "with": ["fee"], "max_rows": 3},
    "board": \{"item": "person", "with": ["code"]}
  }, "registries": [\{
    "name": "business", "url": "http://127.0.0.1:1/business",
    "limits": \{"max_batch": 10, "max_concurrent": 1, "max_calls": 10},
    "lookups": [
      \{"name": "company", "needs": ["code"], "gives": ["name", "board"], "purposes": ["grant"]}
    ]
  }, \{
    "name": "jobs", "url": "http://127.0.0.1:1/jobs",
    "limits": \{"max_batch": 10, "max_concurrent": 1, "max_calls": 10},
    "lookups": [\{"name": "employer", "needs": ["person"], "gives": ["code"], "purposes": ["grant"]}]
  }]}
  """

// `form` has the members that follow the purpose, and `output` is one line.
fn check(form: [Str], output: Str, exit_code: Int = 0) {
  input = `{"id":"f1","purpose":"grant",` + form.join(",") + `,"deadline_ms":600}` + "\n"
  scenarios.run(main.main, autostart: false, files: [("catalog.json", closed_registries)], () => {
    run = run_command("catalog.json", input: input)
    expect run.exit_code == exit_code and run.stdout == "{output}\n"
  })
}

// The end of a report or a row.
fn body(fields: [Text], lookups: Str = "") -> Text {
  `"fields":{` + fields.join(",") + `},"disagreements":{},"lookups":{` + lookups + "}}"
}

fn report(fields: [Text], lookups: Str = "") -> Text { `{"id":"f1",` + body(fields, lookups) }

// The entry of a field that's known from the start. `value` is JSON, and `rest` follows the chain.
fn given(field: Str, value: Str, source: Str, rest: Str = "") -> Text {
  link = "\{\"field\":\"{field}\",\"value\":{value},\"source\":\"{source}\"}"
  "\"{field}\":\{\"status\":\"filled\",\"value\":{value},\"chain\":[{link}]{rest}}"
}

fn row(item_field: Str, item: Str, others: List<Text> = []) -> Text {
  "\{\"item\":\"{item}\",{body([given(item_field, "\"{item}\"", "list")] + others)}"
}

fn array(items: [Str]) -> Text { "[{items.map(item => "\"{item}\"").join(",")}]" }

// The entry of a stated list of amounts, with their sum if that isn't empty.
fn amounts(list: Str, items: [Str], sum: Str) -> Text {
  rows = `,"rows":[` + items.map(item => row("amount", item)).join(",") + "]"
  sums = if sum.is_empty() { "" } else { `,"sums":{"amount":` + sum + "}" }
  given(list, array(items), "form", rows + sums)
}

fn filled(value: Str) -> Text { `{"status":"filled","value":"` + value + `"}` }

const not_an_amount = `{"status":"not_an_amount"}`

test "only a list that `sum` names gets sums" {
  check(
    [
      `"known":{"payments":["100","20.5","0.10","0.20"],"refunds":["7"]}`,
      `"wanted":["payments","refunds"],"each":{"payments":["amount"],"refunds":["amount"]}`,
      `"sum":{"payments":["amount"]}`,
    ],
    report([
      amounts("payments", ["100", "20.5", "0.10", "0.20"], filled("120.80")),
      amounts("refunds", ["7"], ""),
    ]),
  )
}

// Each of the four lists has these items, and is expected to have this sum.
fn check_amounts(cases: [([Str], Str)]) {
  lists: [Str] = ["payments", "refunds", "transfers", "loans"]
  known = List.filled_by(4, at => "\"{lists[at]}\":{array(cases[at].0)}").join(",")
  asked = lists.map(list => "\"{list}\":[\"amount\"]").join(",")
  check(
    ["\"known\":\{{known}},\"wanted\":{array(lists)},\"each\":\{{asked}},\"sum\":\{{asked}}"],
    report(List.filled_by(4, at => amounts(lists[at], cases[at].0, cases[at].1))),
  )
}

test "each list has its own sum, which may be long, negative or zero" {
  check_amounts([
    (["999999999999999.99", "999999999999999.98"], filled("1999999999999999.97")),
    (["0.25", "-0.75"], filled("-0.50")),
    (["-5", "5.00", "-0"], filled("0.00")),
    (["007", "7.0"], filled("14.00")),
  ])
}

test "one value that isn't an amount leaves no sum" {
  check_amounts([
    (["5", "1 200,50"], not_an_amount),
    (["1.234"], not_an_amount),
    (["5."], not_an_amount),
    (["1000000000000000"], not_an_amount),
  ])
}

// The entry of these sites, of which the first three have rows. `rest` follows the rows.
fn sites(items: [Str], rest: Str) -> Text {
  rows = items[..3].map(site => row("site", site, [given("fee", `"12.5"`, "form")]))
  given("sites", array(items), "form", `,"rows":[` + rows.join(",") + "]" + rest)
}

test "a shared value counts for each row, and each field is summed once, in the order asked" {
  sums = `,"sums":{"fee":` + filled("37.50") + `,"site":` + not_an_amount + "}"
  check(
    [
      `"known":{"fee":"12.5","sites":["S1","S2","S3"]},"wanted":["sites"]`,
      `"each":{"sites":["site","fee"]},"sum":{"sites":["fee","site","fee"]}`,
    ],
    report([sites(["S1", "S2", "S3"], sums)]),
  )
}

test "a list with items left out has no total" {
  sums = `,"sums":{"site":{"status":"too_many_rows"},"fee":{"status":"too_many_rows"}}`
  check(
    [
      `"known":{"fee":"12.5","sites":["S1","S2","S3","S4"]},"wanted":["sites"]`,
      `"each":{"sites":["site","fee"]},"sum":{"sites":["site","fee"]}`,
    ],
    report([sites(["S1", "S2", "S3", "S4"], `,"rows_left_out":1` + sums)]),
  )
}

test "an empty list adds up to zero, and one with no value has no sums" {
  check(
    [
      `"known":{"code":"10000001","payments":[]},"wanted":["payments","board"]`,
      `"each":{"payments":["amount"],"board":["person"]}`,
      `"sum":{"payments":["amount"],"board":["person"]}`,
    ],
    report(
      [amounts("payments", [], filled("0.00")), `"board":{"status":"unavailable"}`],
      `"business/company":"unavailable"`,
    ),
  )
}

test "a sum of a field that the rows don't have is rejected" {
  check(
    [
      `"known":{"fee":"12.5","sites":["S1"]},"wanted":["sites"]`,
      `"each":{"sites":["site"]},"sum":{"sites":["fee"]}`,
    ],
    `{"line":1,"id":"f1","error":"sum: sites must be covered by each"}`,
    exit_code: 1,
  )
}

test "a member's employer is no route to the member's name" {
  member = row("person", "P1", [`"name":{"status":"no_route"}`])
  check([`"known":{"board":["P1"]},"wanted":["board"],"each":{"board":["person","name"]}`], report([
    given("board", `["P1"]`, "form", ",\"rows\":[{member}]"),
  ]))
}

test "a sum over rows whose registry is down isn't called no record" {
  member =
    `{"item":"P1",` + body([`"code":{"status":"unavailable"}`], `"jobs/employer":"unavailable"`)
  rest = `,"rows":[` + member + `],"sums":{"code":{"status":"unavailable"}}`
  check(
    [
      `"known":{"board":["P1"]},"wanted":["board"]`,
      `"each":{"board":["code"]},"sum":{"board":["code"]}`,
    ],
    report([given("board", `["P1"]`, "form", rest)]),
  )
}

test "a sum of no fields is empty" {
  check(
    [`"known":{"loans":[]},"wanted":["loans"],"each":{"loans":["amount"]},"sum":{"loans":[]}`],
    report([given("loans", "[]", "form", `,"rows":[],"sums":{}`)]),
  )
}

test "a cross-checked sum says that its list wasn't confirmed" {
  unheard = `"unheard":["business/company"]`
  rest = ",{unheard},\"rows\":[{row("person", "5")}],"
    + `"sums":{"person":{"status":"filled","value":"5.00",`
    + unheard
    + "}}"
  check(
    [
      `"known":{"code":"10000001","board":["5"]},"wanted":["board"],"cross_check":true`,
      `"each":{"board":["person"]},"sum":{"board":["person"]}`,
    ],
    report([given("board", `["5"]`, "form", rest)], `"business/company":"unavailable"`),
  )
}
