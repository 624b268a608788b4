import ./samples { answer, fields, key, lookup_named, sample_form, text_of }

fn shared_answers() -> Map<Key, Answer> {
  var answers = Map<Key, Answer>()
  answers[key("code=10")] = :record(fields("name=Kask owner=Mari"))
  answers[key("code=11")] = :record(fields("name=Tamm address_id=A2"))
  answers[key("code=12")] = :no_record
  answers
}

test "a form takes the listed fields of its own record from a batch, and nothing else" {
  var dossier = Dossier.new(sample_form("code=10", "name owner"))
  dossier.receive(lookup_named("company"), shared_answers())
  expect dossier.findings.map(finding => finding.pair) == key("name=Kask")
}

test "a key that the registry passes over isn't taken to have no record" {
  (known, outcome) = each(("code=12", Outcome.no_record), ("code=13", Outcome.refused))
  var dossier = Dossier.new(sample_form(known, "name"))
  dossier.receive(lookup_named("company"), shared_answers())
  expect dossier.outcomes.values() == [outcome] and dossier.findings.is_empty()
}

test "the applicant's value stays in use, and each source has its own chain" {
  var dossier = Dossier.new(sample_form("code=10 name=Kask", "name"))
  answer(edit dossier, "vat", "vat_number=EE10")
  answer(edit dossier, "payer", "name=Tamm")
  expect dossier.value("name") == :text("Kask")

  sources = dossier.sources("name")
  expect sources.map(source => text_of(source.value)) == ["Kask", "Tamm"]
  expect sources[0].chain == Chain { given: key("name=Kask"), steps: [] }
  expect sources[1].chain.given == key("code=10")
  expect sources[1].chain.steps.map(step => step.source) == ["tax/vat", "tax/payer"]
}

test "a lookup has no key until all of its identifiers are known" {
  turnover = lookup_named("turnover")
  expect Dossier.new(sample_form("code=10", "")).key_for(turnover) is none
  expect Dossier.new(sample_form("year=2026 code=10", "")).key_for(turnover)
    == key("code=10 year=2026")
}

test "a form takes every listed field, however many it has already" {
  names = List.filled_by(300, n => "field{n}")
  wide = Lookup { ..lookup_named("company"), gives: names }
  var dossier = Dossier.new(sample_form("code=10", "field299"))
  for id, value in ["first", "second"] {
    record = Map.of(names, name => (name, Value.text(value)))
    dossier.receive(Lookup { ..wide, id }, Map.of_pairs([(key("code=10"), Answer.record(record))]))
  }

  expect dossier.findings.map(finding => finding.pair.field) == names + names
  expect dossier.sources("field299").map(source => text_of(source.value)) == ["first", "second"]
}
