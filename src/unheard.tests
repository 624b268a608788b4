import server/scenarios { run_command }
import ./catalog { Limits, Registry }
import ./dossier { Answer }
import ./facts { Value }
import ./form { Form }
import ./main
import ./report
import ./samples { roomy, sample_form, service }

with scenarios

// ## The real main, while every registry is down

const closed_registries = """
  \{"registries": [\{
    "name": "business", "url": "http://127.0.0.1:1/business",
    "limits": \{"max_batch": 10, "max_concurrent": 1, "max_calls": 10\},
    "lookups": [
      \{"name": "company", "needs": ["code"], "gives": ["name"], "purposes": ["grant", "permit"]\}
    ]
  \}, \{
    "name": "tax", "url": "http://127.0.0.1:1/tax",
    "limits": \{"max_batch": 10, "max_concurrent": 1, "max_calls": 10\},
    "lookups": [
      \{"name": "vat", "needs": ["code"], "gives": ["vat_number"], "purposes": ["grant"]\},
      \{"name": "payer", "needs": ["vat_number"], "gives": ["name"], "purposes": ["grant"]\}
    ]
  \}]\}
  """

const states_name = `"known":{"code":"10000001","name":"Kask AS"},"wanted":["name"]`
const checked = `"deadline_ms":600,"cross_check":true`

const stated_name = `"name":{"status":"filled","value":"Kask AS","chain":[`
  + `{"field":"name","value":"Kask AS","source":"form"}]`

const unconfirmed_name = stated_name + `,"unheard":["business/company"]}`
const business_is_down = `"business/company":"unavailable"`

// Each argument has the members of a JSON object.
fn check(purpose: Str, form: [Str], fields: [Str], lookups: Str) {
  input = `{"id":"f1",` + "\"purpose\":\"{purpose}\",{form.join(",")}" + "}\n"
  stdout = `{"id":"f1","fields":{`
    + fields.join(",")
    + `},"disagreements":{},"lookups":{`
    + lookups
    + "}}\n"
  scenarios.run(main.main, autostart: false, files: [("catalog.json", closed_registries)], () => {
    run = run_command("catalog.json", input: input)
    expect run.exit_code == 0 and run.stdout == stdout
  })
}

test "a field whose cross-check didn't finish names the lookup that wasn't heard" {
  check("permit", [states_name, checked], [unconfirmed_name], business_is_down)
}

test "so does one whose cross-check had no time to start" {
  check(
    "permit",
    [states_name, `"deadline_ms":0,"cross_check":true`],
    [unconfirmed_name],
    `"business/company":"unanswered"`,
  )
}

test "the first step of a longer route is unheard too" {
  check(
    "grant",
    [states_name, checked],
    [stated_name + `,"unheard":["business/company","tax/vat"]}`],
    business_is_down + `,"tax/vat":"unavailable"`,
  )
}

test "only the fields that the lookup bears on name it" {
  known = `"known":{"code":"10000001","name":"Kask AS","phone":"5550100"}`
  phone = `"phone":{"status":"filled","value":"5550100","chain":[`
    + `{"field":"phone","value":"5550100","source":"form"}]}`
  check(
    "permit",
    [known, `"wanted":["name","phone","vat_number"]`, checked],
    [unconfirmed_name, phone, `"vat_number":{"status":"not_permitted"}`],
    business_is_down,
  )
}

test "nothing is unheard without a cross-check, or for a field with no value" {
  check("permit", [states_name, `"deadline_ms":600`], [stated_name + "}"], "")

  missing = `"name":{"status":"unavailable"}`
  check(
    "permit",
    [`"known":{"code":"10000001"},"wanted":["name"]`, checked],
    [missing],
    business_is_down,
  )
  check(
    "permit",
    [`"known":{"code":"10000001","vat_number":"EE100000001"},"wanted":["name"],"deadline_ms":600`],
    [missing],
    business_is_down,
  )
}

// ## Which silences count

// Each lookup is written as "needs > gives > what became of it", and is named by its position.
// Returns the positions of those that are unheard for the first wanted field.
fn doubts(known: Str, wanted: Str, lookups: [Str]) -> Text {
  parts = lookups.map(line => line.split('>').map(part => Text(part.trim())))
  services = List.filled_by(parts.size, at => service("{at}", parts[at][0], parts[at][1], "grant"))
  catalog = Catalog.new([Registry { name: "r", limits: roomy, services }])
  var dossier = Dossier.new(Form { ..sample_form(known, wanted), cross_check: true })
  for lookup in catalog.lookups {
    key = dossier.key_for(lookup) else continue
    record = Answer.record(Map.of(lookup.gives, field => (field, Value.text("1"))))
    match parts[lookup.id][2][..] {
      "found" => dossier.receive(lookup, Map.of_pairs([(key, record)]))
      "no_record" => dossier.receive(lookup, Map.of_pairs([(key, Answer.no_record)]))
      "refused" => dossier.receive(lookup, Map())
      "down" => dossier.note_fault(lookup.id, :unavailable)
      else => {}
    }
  }

  sources = report.report_on(catalog, dossier).unheard.get(dossier.form.wanted[0]) else []
  sources.join(" ").replace("r/", "")
}

test "a silence about any link of the chain counts, even on a disputed field" {
  expect doubts("a=1", "c", ["a > b > found", "b > c > found", "a > b > refused"]) == "2"
  expect doubts("a=1", "b c", ["a > b > found", "a > c a > down"]) == "1"
  expect doubts("a=1 b=2", "b", ["a > b > found", "a > b > down"]) == "1"
}

test "so does one about an identifier that was only used to check the field" {
  expect doubts("a=1 c=1", "c", ["a > b > down", "a > b > found", "b > c > found"]) == "0"
}

test "a silence doesn't count if no lookup could have followed it" {
  expect doubts("a=1 d=1", "d", ["a > b > down", "a > c > down", "b c > d > untried"]) == "0 1"
  expect doubts("a=1 d=1", "d", ["a > b > down", "a > c > no_record", "b c > d > untried"]) == ""

  // What the form states is what's looked up, and is only checked if it's wanted.
  expect doubts("a=1 b=1 c=1", "c b", ["a > b > down", "b > c > found"]) == ""
  expect doubts("a=1", "b c", ["a > b > found", "a > c > down", "c > a > untried"]) == ""
}
