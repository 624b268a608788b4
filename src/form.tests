import ./catalog { ListField }
import ./samples { fields, sample_form, sample_row }

const lists = Map<Text, ListField>.of_pairs([("board", ListField { item: "person" })])

const sample =
  `{"id":"f1","purpose":"grant","known":{"code":"10"},"wanted":["name"],"deadline_ms":500}`

test "a form is read" {
  expect parse(sample, 1, each(Lists(), lists)) == Form {
    id: "f1",
    purpose: "grant",
    known: Map.of_pairs([("code", Value.text("10"))]),
    wanted: ["name"],
    deadline: 500ms,
  }
}

test "a faulty form is rejected under its id" {
  (before, after) = each(
    (`"purpose":"grant",`, ""),
    (`"10"`, `""`),
    (`"10"`, "10"),
    (`"10"`, `["10"]`),
    (`"10"`, "[]"),
    (`"code":"10"`, `"code":"10","code":"11"`),
    ("500", "-1"),
    ("500", `500,"crosscheck":true`),
  )
  expect parse(sample.replace(before, after), 7, each(Lists(), lists)) fails Rejection {
    line: 7,
    id: some("f1"),
    ..,
  }
}

expect parse("not JSON", 2, lists) fails Rejection { line: 2, id: none, .. }

fn with_board(board: Str) -> Text { sample.replace(`"10"`, `"10","board":` + board) }

test "a list keeps the first of each item, and may be empty" {
  expect parse(with_board(`["P2","P1","P2"]`), 1, lists).known["board"] == :list(["P2", "P1"])
  expect parse(with_board("[]"), 1, lists).known["board"] == :list([])
}

test "a list of any other shape rejects the form" {
  board = each(`"P1"`, `""`, "null", "7", "\{\}", `["P1",""]`, `["P1",null]`, "[7]", `[["P1"]]`)
  expect parse(with_board(board), 7, lists) fails Rejection { line: 7, id: some("f1"), .. }
}

test "without lists, a value is only said to be a string" {
  line = with_board(each("7", `["P1"]`))
  expect parse(line, 7, Lists()) fails Rejection { error: `"known.*": must be a string`, .. }
}

test "a row knows its item and the shared values that its form states, and nothing else" {
  form = sample_form("code=10 name=Kask person=P9 board=[P1]", "board")
  expect sample_row(form, "board", "P1", "name").form.known == fields("code=10 person=P1")
  expect sample_row(form, "subsidiaries", "11", "name").form.known == fields("code=11")

  uncoded = sample_form("vat_number=EE10", "board")
  expect sample_row(uncoded, "board", "P1", "name").form.known == fields("person=P1")
}

test "`each` may only name a list that's wanted" {
  (name, declared) = each(("board", lists), ("name", lists), ("name", Lists()))
  line = sample.replace("500", `500,"each":{"` + name + `":[]}`)
  expect parse(line, 7, declared) fails Rejection {
    error: "each: {name} must be a wanted list",
    ..,
  }
}

expect parse(
  sample.replace("500", `500,"row":{"list":"board","item_field":"code"}`),
  7,
  lists,
) fails Rejection { .. }

fn with_sum(sum: Str) -> Text {
  sample.replace(`["name"]`, `["board"],"each":{"board":["fee","age"]},"sum":` + sum)
}

expect parse(with_sum(`{"board":["age","fee"]}`), 1, lists).sum["board"] == ["age", "fee"]

test "`sum` may only name the lists and fields that `each` does" {
  (sum, name) = each(
    (`{"board":["fee","name"]}`, "board"),
    (`{"board":["fee"],"years":["fee"]}`, "years"),
    (`{"years":[]}`, "years"),
  )
  expect parse(with_sum(sum), 7, lists) fails Rejection {
    error: "sum: {name} must be covered by each",
    ..,
  }
}

test "without `each`, nothing can be added up" {
  line = sample.replace("500", `500,"sum":{"board":["fee"]}`)
  expect parse(line, 7, each(Lists(), lists)) fails Rejection {
    error: "sum: board must be covered by each",
    ..,
  }
}
