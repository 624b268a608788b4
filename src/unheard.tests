import server/scenarios
import ./all_down {
  catalog_json, check, form_json, missing, registry_json, report_json, stated, with_unheard,
}
import ./catalog { Registry }
import ./dossier { Answer }
import ./facts { Value }
import ./form { Form }
import ./report
import ./samples { roomy, sample_form, service }

with scenarios

// ## The real main, while every registry is down

fn two_routes_to_a_name() -> Text {
  catalog_json([
    registry_json("business", ["company > code > name > grant permit"]),
    registry_json("tax", ["vat > code > vat_number > grant", "payer > vat_number > name > grant"]),
  ])
}

const states_name = `"known":{"code":"10000001","name":"Kask AS"},"wanted":["name"]`
const checked = `"cross_check":true`
const business: [Str] = ["business/company"]

fn unconfirmed_name(sources: [Str]) -> Text { stated("name", "Kask AS", [with_unheard(sources)]) }

test "a field whose cross-check didn't finish names the lookup that wasn't heard" {
  form = form_json([states_name, checked], purpose: "permit")
  check(two_routes_to_a_name(), [form], [report_json([unconfirmed_name(business)], business)])
}

test "so does one whose cross-check had no time to start" {
  form = form_json([states_name, checked], purpose: "permit", deadline_ms: 0)
  answer = report_json([unconfirmed_name(business)], business, outcome: "unanswered")
  check(two_routes_to_a_name(), [form], [answer])
}

test "the first step of a longer route is unheard too" {
  form = form_json([states_name, checked])
  both: [Str] = ["business/company", "tax/vat"]
  check(two_routes_to_a_name(), [form], [report_json([unconfirmed_name(both)], both)])
}

test "only the fields that the lookup bears on name it" {
  known = `"known":{"code":"10000001","name":"Kask AS","phone":"5550100"}`
  form = form_json([known, `"wanted":["name","phone","vat_number"]`, checked], purpose: "permit")
  fields = [
    unconfirmed_name(business),
    stated("phone", "5550100"),
    missing("vat_number", "not_permitted"),
  ]
  check(two_routes_to_a_name(), [form], [report_json(fields, business)])
}

test "nothing is unheard without a cross-check, or for a field with no value" {
  unchecked = form_json([states_name], purpose: "permit")
  check(two_routes_to_a_name(), [unchecked], [report_json([stated("name", "Kask AS")])])

  for asked in [
    `"known":{"code":"10000001"},"wanted":["name"],"cross_check":true`,
    `"known":{"code":"10000001","vat_number":"EE100000001"},"wanted":["name"]`,
  ] {
    form = form_json([asked], purpose: "permit")
    check(two_routes_to_a_name(), [form], [report_json([missing("name")], business)])
  }
}

// ## Which silences count

// Each lookup is written as "needs > gives > what became of it", and is named by its position.
// Returns the positions of those that are unheard for the first wanted field.
fn doubts(known: Str, wanted: Str, lookups: [Str]) -> Text {
  parts = lookups.map(line => line.split('>').map(part => Text(part.trim())))
  services = List.filled_by(parts.size, at => service("{at}", parts[at][0], parts[at][1], "grant"))
  catalog = Catalog.new([Registry { name: "r", limits: roomy, services }])
  var dossier = Dossier.new(Form { ..sample_form(known, wanted), cross_check: true })
  for lookup in catalog.lookups {
    key = dossier.key_for(lookup) else continue
    record = Answer.record(Map.of(lookup.gives, field => (field, Value.text("1"))))
    match parts[lookup.id][2][..] {
      "found" => dossier.receive(lookup, Map.of_pairs([(key, record)]))
      "no_record" => dossier.receive(lookup, Map.of_pairs([(key, Answer.no_record)]))
      "refused" => dossier.receive(lookup, Map())
      "down" => dossier.note_fault(lookup.id, :unavailable)
      else => {}
    }
  }

  sources = report.report_on(catalog, dossier).unheard.get(dossier.form.wanted[0]) else []
  sources.join(" ").replace("r/", "")
}

test "a silence about any link of the chain counts, even on a disputed field" {
  expect doubts("a=1", "c", ["a > b > found", "b > c > found", "a > b > refused"]) == "2"
  expect doubts("a=1", "b c", ["a > b > found", "a > c a > down"]) == "1"
  expect doubts("a=1 b=2", "b", ["a > b > found", "a > b > down"]) == "1"
}

test "so does one about an identifier that was only used to check the field" {
  expect doubts("a=1 c=1", "c", ["a > b > down", "a > b > found", "b > c > found"]) == "0"
}

test "a silence doesn't count if no lookup could have followed it" {
  expect doubts("a=1 d=1", "d", ["a > b > down", "a > c > down", "b c > d > untried"]) == "0 1"
  expect doubts("a=1 d=1", "d", ["a > b > down", "a > c > no_record", "b c > d > untried"]) == ""

  // What the form states is what's looked up, and is only checked if it's wanted.
  expect doubts("a=1 b=1 c=1", "c b", ["a > b > down", "b > c > found"]) == ""
  expect doubts("a=1", "b c", ["a > b > found", "a > c > down", "c > a > untried"]) == ""
}
