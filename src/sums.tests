// These tests run the real main on forms that ask for sums, while every registry is down.
import server/scenarios
import ./all_down {
  catalog_json, check, form_json, listed, member, missing, object, registry_json, rejection_json,
  report_json, row_json, stated, stated_list, strings, total, with_rows, with_sums, with_unheard,
  years_catalog,
}

with scenarios

fn sum_catalog() -> Text {
  registries = [
    registry_json("business", ["company > code > name board > grant"]),
    registry_json("jobs", ["employer > person > code > grant"]),
  ]
  catalog_json(registries, [
    `"payments":{"item":"amount"},"refunds":{"item":"amount"}`,
    `"transfers":{"item":"amount"},"loans":{"item":"amount"}`,
    `"sites":{"item":"site","with":["fee"],"max_rows":3}`,
    `"board":{"item":"person","with":["code"]}`,
  ])
}

fn amount_rows(items: [Str]) -> Text {
  with_rows(items.map(item => row_json(item, [listed("amount", item)])))
}

// The entry of a stated list of amounts. If it has no total, one of them isn't an amount.
fn summed(list: Str, items: [Str], amount: Str?) -> Text {
  sum = if amount is some(value) {
    total("amount", value)
  } else {
    missing("amount", "not_an_amount")
  }

  stated_list(list, items, [amount_rows(items), with_sums([sum])])
}

test "only a list that `sum` names gets sums" {
  form = form_json([
    `"known":{"payments":["100","20.5","0.10","0.20"],"refunds":["7"]}`,
    `"wanted":["payments","refunds"],"each":{"payments":["amount"],"refunds":["amount"]}`,
    `"sum":{"payments":["amount"]}`,
  ])
  report = report_json([
    summed("payments", ["100", "20.5", "0.10", "0.20"], "120.80"),
    stated_list("refunds", ["7"], [amount_rows(["7"])]),
  ])
  check(sum_catalog(), [form], [report])
}

// Each of the four lists has these items, and is expected to have this total.
fn check_amounts(cases: [([Str], Str?)]) {
  lists: [Str] = ["payments", "refunds", "transfers", "loans"]
  asked = object(lists.map(list => member(list, `["amount"]`)))
  form = form_json([
    member("known", object(List.filled_by(4, at => member(lists[at], strings(cases[at].0))))),
    member("wanted", strings(lists)),
    member("each", asked),
    member("sum", asked),
  ])
  report = report_json(List.filled_by(4, at => summed(lists[at], cases[at].0, cases[at].1)))
  check(sum_catalog(), [form], [report])
}

test "each list has its own sum, which may be long, negative or zero" {
  check_amounts([
    (["999999999999999.99", "999999999999999.98"], "1999999999999999.97"),
    (["0.25", "-0.75"], "-0.50"),
    (["-5", "5.00", "-0"], "0.00"),
    (["007", "7.0"], "14.00"),
  ])
}

test "one value that isn't an amount leaves no sum" {
  check_amounts([
    (["5", "1 200,50"], none),
    (["1.234"], none),
    (["5."], none),
    (["1000000000000000"], none),
  ])
}

fn site_rows() -> Text {
  with_rows(["S1", "S2", "S3"].map(site => row_json(site, [
    listed("site", site),
    stated("fee", "12.5"),
  ])))
}

test "a shared value counts for each row, and each field is summed once, in the order asked" {
  form = form_json([
    `"known":{"fee":"12.5","sites":["S1","S2","S3"]},"wanted":["sites"]`,
    `"each":{"sites":["site","fee"]},"sum":{"sites":["fee","site","fee"]}`,
  ])
  sums = with_sums([total("fee", "37.50"), missing("site", "not_an_amount")])
  sites = stated_list("sites", ["S1", "S2", "S3"], [site_rows(), sums])
  check(sum_catalog(), [form], [report_json([sites])])
}

test "a list with items left out has no total" {
  form = form_json([
    `"known":{"fee":"12.5","sites":["S1","S2","S3","S4"]},"wanted":["sites"]`,
    `"each":{"sites":["site","fee"]},"sum":{"sites":["site","fee"]}`,
  ])
  sums = with_sums([missing("site", "too_many_rows"), missing("fee", "too_many_rows")])
  sites = stated_list("sites", ["S1", "S2", "S3", "S4"], [site_rows(), `"rows_left_out":1`, sums])
  check(sum_catalog(), [form], [report_json([sites])])
}

test "an empty list adds up to zero, and one with no value has no sums" {
  form = form_json([
    `"known":{"code":"10000001","payments":[]},"wanted":["payments","board"]`,
    `"each":{"payments":["amount"],"board":["person"]}`,
    `"sum":{"payments":["amount"],"board":["person"]}`,
  ])
  report = report_json([summed("payments", [], "0.00"), missing("board")], ["business/company"])
  check(sum_catalog(), [form], [report])
}

test "a sum of a field that the rows don't have is rejected" {
  form = form_json([
    `"known":{"fee":"12.5","sites":["S1"]},"wanted":["sites"]`,
    `"each":{"sites":["site"]},"sum":{"sites":["fee"]}`,
  ])
  check(sum_catalog(), [form], [rejection_json("sum: sites must be covered by each")], exit_code: 1)
}

test "a member's employer is no route to the member's name" {
  form =
    form_json([`"known":{"board":["P1"]},"wanted":["board"],"each":{"board":["person","name"]}`])
  rows = with_rows([row_json("P1", [listed("person", "P1"), missing("name", "no_route")])])
  check(sum_catalog(), [form], [report_json([stated_list("board", ["P1"], [rows])])])
}

test "a sum over rows whose registry is down isn't called no record" {
  form = form_json([
    `"known":{"board":["P1"]},"wanted":["board"]`,
    `"each":{"board":["code"]},"sum":{"board":["code"]}`,
  ])
  rows = with_rows([row_json("P1", [missing("code")], ["jobs/employer"])])
  board = stated_list("board", ["P1"], [rows, with_sums([missing("code")])])
  check(sum_catalog(), [form], [report_json([board])])
}

test "a sum of no fields is empty" {
  form = form_json([
    `"known":{"loans":[]},"wanted":["loans"],"each":{"loans":["amount"]},"sum":{"loans":[]}`,
  ])
  loans = stated_list("loans", [], [with_rows([]), with_sums([])])
  check(sum_catalog(), [form], [report_json([loans])])
}

test "a sum that isn't permitted or has no route says so, as its rows do" {
  known = `"known":{"code":"1","years":["2024"]},"wanted":["years"]`
  asked = `"each":{"years":["turnover","staff"]},"sum":{"years":["turnover","staff"]}`
  form = form_json([known, asked], purpose: "permit")
  gaps = [missing("turnover", "not_permitted"), missing("staff", "no_route")]
  years = stated_list("years", ["2024"], [with_rows([row_json("2024", gaps)]), with_sums(gaps)])
  check(years_catalog(), [form], [report_json([years])])
}

test "a mistake in `each` is named before one in `sum`, and both may ask for no fields" {
  known = `"known":{"years":["2024"]},"wanted":["years"]`
  lines = [
    form_json([known, `"each":{"board":["name"]},"sum":{"years":["year"]}`], "f1"),
    form_json([known, `"each":{"years":[]},"sum":{"years":[]}`], "f2"),
  ]
  years = stated_list("years", ["2024"], [with_rows([row_json("2024", [])]), with_sums([])])
  answers = [rejection_json("each: board must be a wanted list"), report_json([years], id: "f2")]
  check(years_catalog(), lines, answers, exit_code: 1)
}

// ## Cross-checked sums

test "a cross-checked sum says that its list wasn't confirmed" {
  form = form_json([
    `"known":{"code":"10000001","board":["5"]},"wanted":["board"],"cross_check":true`,
    `"each":{"board":["person"]},"sum":{"board":["person"]}`,
  ])
  unheard = with_unheard(["business/company"])
  rows = with_rows([row_json("5", [listed("person", "5")])])
  board =
    stated_list("board", ["5"], [unheard, rows, with_sums([total("person", "5.00", [unheard])])])
  check(sum_catalog(), [form], [report_json([board], ["business/company"])])
}

test "a total of a shared value has the form's doubts about it, and a total of the items has none" {
  form = form_json([
    `"known":{"code":"7","vat":"EE7","years":["2024","2025"]},"wanted":["code","years"]`,
    `"each":{"years":["code","year"]},"sum":{"years":["code","year"]},"cross_check":true`,
  ])
  items: [Str] = ["2024", "2025"]
  unheard = with_unheard(["tax/payer"])
  code = stated("code", "7", [unheard])
  rows = with_rows(items.map(year => row_json(year, [code, listed("year", year)])))
  sums = with_sums([total("code", "14.00", [unheard]), total("year", "4049.00")])
  report = report_json([code, stated_list("years", items, [rows, sums])], ["tax/payer"])
  check(years_catalog(), [form], [report])
}

fn filing_catalog() -> Text {
  registries = [
    registry_json("tax", ["filing > code year > return_id > grant"]),
    registry_json("archive", ["filing > code year > return_id > grant"]),
    registry_json("returns", ["amount > return_id > turnover > grant"]),
    registry_json("aid", ["paid > code > payments > grant"]),
  ]
  catalog_json(registries, [`"years":{"item":"year","with":["code"]},"payments":{"item":"amount"}`])
}

test "a cross-checked sum with no total has no doubts" {
  form = form_json([
    `"known":{"code":"1","years":["2024","2025"]},"wanted":["years"],"cross_check":true`,
    `"each":{"years":["turnover"]},"sum":{"years":["turnover"]}`,
  ])
  items: [Str] = ["2024", "2025"]
  rows = items.map(year => row_json(year, [missing("turnover")], ["tax/filing", "archive/filing"]))
  years = stated_list("years", items, [with_rows(rows), with_sums([missing("turnover")])])
  check(filing_catalog(), [form], [report_json([years])])
}

test "a cross-checked total has its list's doubts" {
  form = form_json([
    `"known":{"code":"1","payments":["100","20.5"]},"wanted":["payments"],"cross_check":true`,
    `"each":{"payments":["amount"]},"sum":{"payments":["amount"]}`,
  ])
  items: [Str] = ["100", "20.5"]
  unheard = with_unheard(["aid/paid"])
  sums = with_sums([total("amount", "120.50", [unheard])])
  payments = stated_list("payments", items, [unheard, amount_rows(items), sums])
  check(filing_catalog(), [form], [report_json([payments], ["aid/paid"])])
}
