// These tests run the real main while every registry is down, and check that each line of input
// gets an answer of its own.
import server/scenarios
import ./all_down {
  check, form_json, missing, rejection_json, report_json, shortcut_catalog, stated, years_catalog,
}

with scenarios

const wants_name = `"known":{"code":"1"},"wanted":["name"]`

fn name_is_unavailable(id: Str) -> Text { report_json([missing("name")], ["business/company"], id) }

test "forms with the same key keep their own purposes and deadlines" {
  check(
    shortcut_catalog(),
    [form_json([wants_name], "f1"), form_json([wants_name], "f2", purpose: "survey")],
    [report_json([missing("name", "not_permitted")], id: "f2"), name_is_unavailable("f1")],
  )
  check(
    shortcut_catalog(),
    [
      form_json([wants_name], "f1", deadline_ms: 1200),
      form_json([wants_name], "f2", deadline_ms: 300),
    ],
    [name_is_unavailable("f2"), name_is_unavailable("f1")],
  )
}

test "forms with the same id are answered separately" {
  lines = [
    form_json([`"known":{"code":"1"},"wanted":["code"]`], "f1"),
    form_json([`"known":{"code":"2"},"wanted":["name"]`], "f1"),
  ]
  check(years_catalog(), lines, [report_json([stated("code", "1")]), name_is_unavailable("f1")])
}

test "a value of the wrong shape is rejected by its line's number, which counts blank lines" {
  lines: List<Text> = [
    "",
    form_json([`"known":{"years":"2024"},"wanted":["years"]`], "f1"),
    "  ",
    form_json([`"known":{"code":["1"]},"wanted":["code"]`], "f2"),
    form_json([`"known":{"code":"1"},"wanted":["code"]`], "f3"),
  ]
  answers = [
    rejection_json("known: years must be an array of non-empty strings", line: 2, id: "f1"),
    rejection_json("known: code must be a non-empty string", line: 4, id: "f2"),
    report_json([stated("code", "1")], id: "f3"),
  ]
  check(years_catalog(), lines, answers, exit_code: 1)
}

test "a form with no time gets what it states, and a field that's wanted twice is reported once" {
  form = form_json([`"known":{"code":"1"},"wanted":["name","code","name"]`], deadline_ms: 0)
  fields = [missing("name", "timed_out"), stated("code", "1")]
  check(years_catalog(), [form], [report_json(fields, ["business/company"], outcome: "unanswered")])
}
