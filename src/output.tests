import ./dossier { Dossier }
import ./samples { answer, sample_catalog, sample_form }

test "a report is one line of JSON" {
  var dossier = Dossier.new(sample_form("code=10 name=Tamm", "address_id name address"))
  answer(edit dossier, "company", "name=Kask address_id=A1")

  code = `{"field":"code","value":"10","source":"form"}`
  stated = `{"field":"name","value":"Tamm","source":"form"}`
  cited = `"source":"business/company","key":{"code":"10"}}`
  expected: [Str] = [
    `{"id":"code=10 name=Tamm","fields":{`,
    `"address_id":{"status":"filled","value":"A1","chain":[`,
    code,
    `,{"field":"address_id","value":"A1",`,
    cited,
    `]},`,
    `"name":{"status":"disputed","value":"Tamm","chain":[`,
    stated,
    `]},`,
    `"address":{"status":"timed_out"}},`,
    `"disagreements":{"name":[{"value":"Tamm","chain":[`,
    stated,
    `]},`,
    `{"value":"Kask","chain":[`,
    code,
    `,{"field":"name","value":"Kask",`,
    cited,
    `]}]},`,
    `"lookups":{"business/company":"found"}}`,
  ]
  expect encode(report.report_on(sample_catalog(), dossier)) == expected.join("")
}
