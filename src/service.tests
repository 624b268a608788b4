// These tests run the real main while every registry is down, and check that each line of input
// gets an answer of its own.
import server/scenarios
import ./all_down { check, form_json, missing, report_json, shortcut_catalog }

with scenarios

const wants_name = `"known":{"code":"1"},"wanted":["name"]`

fn name_is_unavailable(id: Str) -> Text { report_json([missing("name")], ["business/company"], id) }

test "forms with the same key keep their own purposes and deadlines" {
  check(
    shortcut_catalog(),
    [form_json([wants_name], "f1"), form_json([wants_name], "f2", purpose: "survey")],
    [report_json([missing("name", "not_permitted")], id: "f2"), name_is_unavailable("f1")],
  )
  check(
    shortcut_catalog(),
    [
      form_json([wants_name], "f1", deadline_ms: 1200),
      form_json([wants_name], "f2", deadline_ms: 300),
    ],
    [name_is_unavailable("f2"), name_is_unavailable("f1")],
  )
}
