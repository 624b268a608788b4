// These tests run the real main on a catalog with lists, while every registry is down.
import server/scenarios
import ./all_down {
  catalog_json, check, check_refused, form_json, listed, missing, registry_json, rejection_json,
  report_json, row_json, stated, stated_list, with_rows, with_unheard,
}

with scenarios

// `member_key` is what a board member's name is looked up by.
fn list_catalog(member_key: Str = "person") -> Text {
  registries = [
    registry_json("business", ["company > code > name board > grant permit"]),
    registry_json("people", ["person > {member_key} > name > permit"]),
    registry_json("tax", ["turnover > code year > turnover > grant"]),
  ]
  catalog_json(registries, [
    `"board":{"item":"person","with":["code"],"max_rows":2}`,
    `"years":{"item":"year","with":["code"]}`,
    `"subsidiaries":{"item":"code"}`,
  ])
}

test "a list that's wanted without rows is reported whole, without its repeats" {
  form = form_json([`"known":{"board":["P2","P1","P2","P3"]},"wanted":["board"]`])
  check(list_catalog(), [form], [report_json([stated_list("board", ["P2", "P1", "P3"])])])
}

test "each row has its own statuses and lookups" {
  form = form_json([
    `"known":{"code":"10000001","years":["2024","2025","2026"]}`,
    `"wanted":["years"],"each":{"years":["turnover"]}`,
  ])
  years: [Str] = ["2024", "2025", "2026"]
  rows = years.map(year => row_json(year, [missing("turnover")], ["tax/turnover"]))
  check(list_catalog(), [form], [report_json([stated_list("years", years, [with_rows(rows)])])])
}

test "a board member has the company's code but not its name, and extra members are counted" {
  form = form_json([
    `"known":{"code":"10000001","name":"Kask OÜ","board":["P1","P2","P3"]}`,
    `"wanted":["name","board"],"each":{"board":["person","code","name"]}`,
  ])
  rows = ["P1", "P2"].map(person => row_json(person, [
    listed("person", person),
    stated("code", "10000001"),
    missing("name", "not_permitted"),
  ]))
  board = stated_list("board", ["P1", "P2", "P3"], [with_rows(rows), `"rows_left_out":1`])
  check(list_catalog(), [form], [report_json([stated("name", "Kask OÜ"), board])])
}

test "an empty list has no rows, and an item may be of a field that the form states too" {
  form = form_json([
    `"known":{"code":"10000001","years":[],"subsidiaries":["10000002"]}`,
    `"wanted":["code","years","subsidiaries"]`,
    `"each":{"years":["turnover"],"subsidiaries":["code","turnover"]}`,
  ])
  row = row_json("10000002", [listed("code", "10000002"), missing("turnover", "no_route")])
  report = report_json([
    stated("code", "10000001"),
    stated_list("years", [], [with_rows([])]),
    stated_list("subsidiaries", ["10000002"], [with_rows([row])]),
  ])
  check(list_catalog(), [form], [report])
}

test "a list with no value has no rows" {
  asked = `"known":{"code":"10000001"},"wanted":["board"],"each":{"board":["name"]}`
  form = form_json([asked], purpose: "permit")
  check(list_catalog(), [form], [report_json([missing("board")], ["business/company"])])
}

test "doubt about a list is shown on the list alone" {
  known = `"known":{"code":"10000001","board":["P1"]}`
  asked = `"wanted":["board"],"each":{"board":["person","name"]},"cross_check":true`
  form = form_json([known, asked], purpose: "permit")
  row = row_json("P1", [listed("person", "P1"), missing("name")], ["people/person"])
  board = stated_list("board", ["P1"], [with_unheard(["business/company"]), with_rows([row])])
  check(list_catalog(), [form], [report_json([board], ["business/company"])])
}

test "forms with the same board each get their own rows" {
  people = registry_json("people", ["person > person > name > grant"], max_batch: 2)
  asked = `"known":{"board":["P1","P2","P3"]},"wanted":["board"],"each":{"board":["name"]}`
  members: [Str] = ["P1", "P2", "P3"]
  rows = members.map(person => row_json(person, [missing("name")], ["people/person"]))
  board = stated_list("board", members, [with_rows(rows)])
  check(
    catalog_json([people], [`"board":{"item":"person"}`]),
    [form_json([asked], "f1", deadline_ms: 400), form_json([asked], "f2", deadline_ms: 1200)],
    ["f1", "f2"].map(id => report_json([board], id: id)),
  )
}

test "rows can't be asked of a list that isn't wanted" {
  form = form_json([`"known":{"code":"10000001"},"wanted":["name"],"each":{"board":["name"]}`])
  check(list_catalog(), [form], [rejection_json("each: board must be a wanted list")], exit_code: 1)
}

test "a catalog in which a lookup needs a list is refused" {
  form = form_json([`"known":{"code":"10000001"},"wanted":["name"]`])
  check_refused(list_catalog(member_key: "board"), form, "board")
}
