import ./dossier { Dossier }
import ./samples { answer, list_catalog, sample_catalog, sample_form, sample_row }

test "a report is one line of JSON" {
  var dossier = Dossier.new(sample_form("code=10 name=Tamm", "address_id name address"))
  answer(edit dossier, "company", "name=Kask address_id=A1")

  code = `{"field":"code","value":"10","source":"form"}`
  stated = `{"field":"name","value":"Tamm","source":"form"}`
  cited = `"source":"business/company","key":{"code":"10"}}`
  expected: [Str] = [
    `{"id":"code=10 name=Tamm","fields":{`,
    `"address_id":{"status":"filled","value":"A1","chain":[`,
    code,
    `,{"field":"address_id","value":"A1",`,
    cited,
    `]},`,
    `"name":{"status":"disputed","value":"Tamm","chain":[`,
    stated,
    `]},`,
    `"address":{"status":"timed_out"}},`,
    `"disagreements":{"name":[{"value":"Tamm","chain":[`,
    stated,
    `]},`,
    `{"value":"Kask","chain":[`,
    code,
    `,{"field":"name","value":"Kask",`,
    cited,
    `]}]},`,
    `"lookups":{"business/company":"found"}}`,
  ]
  expect encode(report.full_report(sample_catalog(), dossier, [])) == expected.join("")
}

test "a row is written like a report, and its chains start at its item" {
  catalog = list_catalog()
  var form = sample_form("code=10 years=[2026]", "years")
  form.each["years"] = ["turnover"]
  var row = sample_row(form, "years", "2026", "turnover")
  answer(edit row, "turnover", "turnover=900", catalog)

  expected: [Str] = [
    `{"id":"code=10 years=[2026]","fields":{"years":{"status":"filled","value":["2026"],"chain":[`,
    `{"field":"years","value":["2026"],"source":"form"}],`,
    `"rows":[{"item":"2026","fields":{"turnover":{"status":"filled","value":"900","chain":[`,
    `{"field":"code","value":"10","source":"form"},`,
    `{"field":"year","value":"2026","source":"list"},`,
    `{"field":"turnover","value":"900","source":"tax/turnover","key":{"code":"10","year":"2026"}}]}},`,
    `"disagreements":{},"lookups":{"tax/turnover":"found"}}]}},`,
    `"disagreements":{},"lookups":{}}`,
  ]
  expect encode(report.full_report(catalog, Dossier.new(form), [row])) == expected.join("")
}

test "items beyond the limit are counted, and the value stays whole" {
  var form = sample_form("board=[P1,P2,P3,P4,P5]", "board")
  form.each["board"] = []
  rows = ["P1", "P2", "P3"].map(item => sample_row(form, "board", item, ""))
  written =
    written_report(report.full_report(list_catalog(), Dossier.new(form), rows)).fields["board"]
  expect written.value == form.known["board"] and written.rows_left_out == 2
  expect (written.rows else []).map(row => row.item) == ["P1", "P2", "P3"]
}

expect written_sum(:total(report.Total { cents: -50, is_disputed: true }))
  == WrittenSum { status: "disputed", value: "-0.50" }
