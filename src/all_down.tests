// The rig for tests that run the real main while every registry is down, and compare all that it
// prints. Each helper returns whole JSON, which is either a value or a member of an object.
import server/scenarios { CommandResult, run_command }
import ./main

fn run(catalog: Str, lines: [Text], check_result: fn(CommandResult)) {
  scenarios.run(main.main, autostart: false, files: [("catalog.json", catalog)], () => {
    check_result(run_command("catalog.json", input: lines.join("\n") + "\n"))
  })
}

// These lines of input get just these answers, in this order.
pub fn check(catalog: Str, lines: [Text], answers: [Text], exit_code: Int = 0) {
  run(catalog, lines, result => {
    expect result.exit_code == exit_code and result.stdout == answers.join("\n") + "\n"
  })
}

// The catalog is refused with a message that has this word, and the form gets no answer.
pub fn check_refused(catalog: Str, form: Str, word: Str) {
  run(catalog, [form], result => {
    expect result.exit_code == 2 and result.stdout == "" and result.stderr.contains(word)
  })
}

// ## JSON

// This doesn't use the program's own encoder, so that a change in what that writes would show.
pub fn member(name: Str, value: Str) -> Text { "{string(name)}:{value}" }
pub fn object(members: [Text]) -> Text { "\{{members.join(",")}}" }
pub fn strings(items: [Str]) -> Text { array(items.map(item => string(item))) }

fn array(values: [Text]) -> Text { "[{values.join(",")}]" }
fn string(text: Str) -> Text { "\"{text}\"" }

// ## Input

pub fn catalog_json(registries: [Text], lists: List<Text>? = none) -> Text {
  listed = member("registries", array(registries))
  declared = lists else return object([listed])
  object([member("lists", object(declared)), listed])
}

// Nothing listens at its address. Each lookup is written as "name > needs > gives > purposes".
pub fn registry_json(name: Str, lookups: [Str], max_batch: Int = 10) -> Text {
  object([
    member("name", string(name)),
    member("url", string("http://127.0.0.1:1/{name}")),
    member("limits", object([
      member("max_batch", "{max_batch}"),
      `"max_concurrent":1,"max_calls":10`,
    ])),
    member("lookups", array(lookups.map(lookup => lookup_json(lookup)))),
  ])
}

fn lookup_json(lookup: Str) -> Text {
  [name, needs, gives, purposes] = lookup.split('>').list() else panic("a lookup has four parts")
  object([
    member("name", string(name.trim())),
    member("needs", strings(needs.words().list())),
    member("gives", strings(gives.words().list())),
    member("purposes", strings(purposes.words().list())),
  ])
}

pub fn form_json(
  members: List<Text>,
  id: Str = "f1",
  purpose: Str = "grant",
  deadline_ms: Int = 600,
) -> Text {
  start: List<Text> = [member("id", string(id)), member("purpose", string(purpose))]
  object(start + members + [member("deadline_ms", "{deadline_ms}")])
}

// ## Catalogs that several subjects share

// There are two routes from a code to a turnover, and the second also gives the name.
pub fn shortcut_catalog() -> Text {
  registries = [
    registry_json("tax", ["vat > code > vat > grant", "payer > vat > turnover > grant"]),
    registry_json("business", ["company > code > name report_id > grant"]),
    registry_json("reports", ["report > report_id > turnover > grant"]),
  ]
  catalog_json(registries, lists: [])
}

// A company has a turnover for each of its years, and the tax board can dispute its code.
pub fn years_catalog() -> Text {
  registries = [
    registry_json("business", ["company > code > name > grant permit"]),
    registry_json("tax", ["payer > vat > code > grant", "turnover > code year > turnover > grant"]),
  ]
  catalog_json(registries, [`"years":{"item":"year","with":["code"]}`])
}

// ## Answers

// Each lookup in `tried` has that outcome.
pub fn report_json(
  fields: [Text],
  tried: [Str] = [],
  id: Str = "f1",
  outcome: Str = "unavailable",
) -> Text {
  findings(member("id", string(id)), fields, tried, outcome)
}

pub fn row_json(item: Str, fields: [Text], tried: [Str] = []) -> Text {
  findings(member("item", string(item)), fields, tried, "unavailable")
}

fn findings(label: Str, fields: [Text], tried: [Str], outcome: Str) -> Text {
  lookups = object(tried.map(source => member(source, string(outcome))))
  object([
    label,
    member("fields", object(fields)),
    `"disagreements":{}`,
    member("lookups", lookups),
  ])
}

pub fn rejection_json(error: Str, line: Int = 1, id: Str = "f1") -> Text {
  object([member("line", "{line}"), member("id", string(id)), member("error", string(error))])
}

// The entry of a field that the form states. The members in `rest` follow its chain.
pub fn stated(field: Str, value: Str, rest: List<Text> = []) -> Text {
  given(field, string(value), "form", rest)
}

pub fn stated_list(field: Str, items: [Str], rest: List<Text> = []) -> Text {
  given(field, strings(items), "form", rest)
}

// The entry of a row's own item.
pub fn listed(field: Str, item: Str) -> Text { given(field, string(item), "list", []) }

fn given(field: Str, value: Str, source: Str, rest: List<Text>) -> Text {
  link = object([
    member("field", string(field)),
    member("value", value),
    member("source", string(source)),
  ])
  filled(field, value, [member("chain", array([link]))] + rest)
}

pub fn total(field: Str, amount: Str, rest: List<Text> = []) -> Text {
  filled(field, string(amount), rest)
}

fn filled(field: Str, value: Str, rest: List<Text>) -> Text {
  start: List<Text> = [`"status":"filled"`, member("value", value)]
  member(field, object(start + rest))
}

// The entry of a field or a sum that has no value.
pub fn missing(field: Str, status: Str = "unavailable") -> Text {
  member(field, object([member("status", string(status))]))
}

pub fn with_unheard(sources: [Str]) -> Text { member("unheard", strings(sources)) }
pub fn with_rows(rows: [Text]) -> Text { member("rows", array(rows)) }
pub fn with_sums(sums: [Text]) -> Text { member("sums", object(sums)) }
