// These tests run the real main on a simulated machine.
import server/scenarios { CommandResult, run_command, write_file }
import ./all_down { catalog_json, check_refused, form_json, registry_json }

with scenarios

const small_catalog = """
  \{"registries": [\{
    "name": "business", "url": "http://business.example",
    "limits": \{"max_batch": 5, "max_concurrent": 1, "max_calls": 10\},
    "lookups": [\{"name": "company", "needs": ["code"], "gives": ["name"], "purposes": ["grant"]\}]
  \}]\}
  """

// Returns what the command says of the small catalog after one change to it.
fn complaint(before: Str, after: Str) -> Text {
  write_file("catalog.json", small_catalog.replace(before, after))
  run = run_command("catalog.json")
  expect run.exit_code == 2 and run.stdout == ""
  run.stderr
}

test "a good catalog is accepted" {
  scenarios.run(main, autostart: false, files: [("catalog.json", small_catalog)], () => {
    expect run_command("catalog.json") == CommandResult {}
  })
}

test "a mistake in the catalog is named, and stops the worker from starting" {
  scenarios.run(main, autostart: false, () => {
    expect run_command("missing.json").exit_code == 2
    expect complaint(`"max_batch": 5`, `"max_batch": 0`).contains("max_batch")
    expect complaint(`10}`, `10, "period_ms": 0}`).contains("period_ms must be above 0")
    expect complaint(`10}`, `10, "timeout_ms": 0}`).contains("timeout_ms must be above 0")
    expect complaint(`, "purposes": ["grant"]`, "").contains("purposes")
    expect complaint(`"max_calls"`, `"max_call"`).contains("max_call")
    expect complaint(`["code"]`, `[]`).contains("can't be empty")
    expect complaint(`["name"]`, `["name", "name"]`).contains("name is listed twice")
    expect complaint(`"company"`, `".."`).contains("must be letters")
    expect complaint("http:", "ftp:").contains("isn't http or https")
  })
}

test "a catalog that lists a registry twice is refused" {
  business = registry_json("business", ["company > code > name > grant permit"])
  form = form_json([`"known":{"code":"1"},"wanted":["code"]`])
  check_refused(catalog_json([business, business]), form, "twice")
}

// Returns what the command says of the small catalog with these members in its `lists`.
fn complaint_of_lists(lists: Str) -> Text {
  complaint(`{"registries"`, `{"lists": {` + lists + `}, "registries"`)
}

test "a list that a lookup needs, or whose rows couldn't be told apart, is named" {
  scenarios.run(main, autostart: false, () => {
    (lists, said) = each(
      (`"code": {"item": "part"}`, "the list code can't be an identifier"),
      (`"board": {"item": "board"}`, "the list board can't have the list board as its item"),
      (
        `"board": {"item": "years"}, "years": {"item": "year"}`,
        "the list board can't have the list years as its item",
      ),
      (
        `"years": {"item": "year"}, "board": {"item": "person", "with": ["code", "years"]}`,
        "the list board can't have the list years in with",
      ),
      (
        `"board": {"item": "person", "with": ["code", "person"]}`,
        "the list board can't have its item person in with",
      ),
      (`"board": {"item": "person", "max_rows": 0}`, "max_rows"),
      (`"board": {"with": []}`, "item"),
    )
    expect complaint_of_lists(lists).contains(said)
  })
}
