// These tests run the real main on cross-checks that can't finish, since every registry is down.
import server/scenarios { CommandResult, run_command }
import ./main

with scenarios

const catalog = """
  \{"registries": [\{
    "name": "business", "url": "http://127.0.0.1:1/business",
    "limits": \{"max_batch": 10, "max_concurrent": 1, "max_calls": 10\},
    "lookups": [
      \{"name": "company", "needs": ["code"], "gives": ["name"], "purposes": ["grant", "permit"]\}
    ]
  \}, \{
    "name": "tax", "url": "http://127.0.0.1:1/tax",
    "limits": \{"max_batch": 10, "max_concurrent": 1, "max_calls": 10\},
    "lookups": [
      \{"name": "vat", "needs": ["code"], "gives": ["vat_number"], "purposes": ["grant"]\},
      \{"name": "payer", "needs": ["vat_number"], "gives": ["name"], "purposes": ["grant"]\}
    ]
  \}]\}
  """

const states_name = `"known":{"code":"10000001","name":"Kask AS"},"wanted":["name"]`
const checked = `"deadline_ms":600,"cross_check":true`

const stated_name = `"name":{"status":"filled","value":"Kask AS","chain":[`
  + `{"field":"name","value":"Kask AS","source":"form"}]`

const unconfirmed_name = stated_name + `,"unheard":["business/company"]}`
const business_is_down = `"business/company":"unavailable"`

// Each argument has the members of a JSON object.
fn check(purpose: Str, form: [Str], fields: [Str], lookups: Str) {
  input = `{"id":"f1",` + "\"purpose\":\"{purpose}\",{form.join(",")}" + "}\n"
  stdout = `{"id":"f1","fields":{`
    + fields.join(",")
    + `},"disagreements":{},"lookups":{`
    + lookups
    + "}}\n"
  scenarios.run(main.main, autostart: false, files: [("catalog.json", catalog)], () => {
    run = run_command("catalog.json", input: input)
    expect run.exit_code == 0 and run.stdout == stdout
  })
}

test "a field whose cross-check didn't finish names the lookup that wasn't heard" {
  check("permit", [states_name, checked], [unconfirmed_name], business_is_down)
}

test "so does one whose cross-check had no time to start" {
  check(
    "permit",
    [states_name, `"deadline_ms":0,"cross_check":true`],
    [unconfirmed_name],
    `"business/company":"unanswered"`,
  )
}

test "the first step of a longer route is unheard too" {
  check(
    "grant",
    [states_name, checked],
    [stated_name + `,"unheard":["business/company","tax/vat"]}`],
    business_is_down + `,"tax/vat":"unavailable"`,
  )
}

test "only the fields that the lookup bears on name it" {
  known = `"known":{"code":"10000001","name":"Kask AS","phone":"5550100"}`
  phone = `"phone":{"status":"filled","value":"5550100","chain":[`
    + `{"field":"phone","value":"5550100","source":"form"}]}`
  check(
    "permit",
    [known, `"wanted":["name","phone","vat_number"]`, checked],
    [unconfirmed_name, phone, `"vat_number":{"status":"not_permitted"}`],
    business_is_down,
  )
}

test "nothing is unheard without a cross-check, or for a field with no value" {
  check("permit", [states_name, `"deadline_ms":600`], [stated_name + "}"], "")

  missing = `"name":{"status":"unavailable"}`
  check(
    "permit",
    [`"known":{"code":"10000001"},"wanted":["name"]`, checked],
    [missing],
    business_is_down,
  )
  check(
    "permit",
    [`"known":{"code":"10000001","vat_number":"EE100000001"},"wanted":["name"],"deadline_ms":600`],
    [missing],
    business_is_down,
  )
}
