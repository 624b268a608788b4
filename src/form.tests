const sample =
  `{"id":"f1","purpose":"grant","known":{"code":"10"},"wanted":["name"],"deadline_ms":500}`

test "a form is read" {
  expect parse(sample, 1) == Form {
    id: "f1",
    purpose: "grant",
    known: Map.of_pairs([("code", Value.text("10"))]),
    wanted: ["name"],
    deadline: 500ms,
  }
}

test "a faulty form is rejected under its id" {
  (before, after) = each(
    (`"purpose":"grant",`, ""),
    (`"10"`, `""`),
    (`"10"`, "10"),
    (`"code":"10"`, `"code":"10","code":"11"`),
    ("500", "-1"),
    ("500", `500,"crosscheck":true`),
  )
  expect parse(sample.replace(before, after), 7) fails Rejection { line: 7, id: some("f1"), .. }
}

expect parse("not JSON", 2) fails Rejection { line: 2, id: none, .. }
