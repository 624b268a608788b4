import ./dossier { Fault }
import ./samples { answer, lookup_named, sample_catalog, sample_form, text_of }

fn opened(known: Str, wanted: Str, purpose: Str = "grant") -> Dossier {
  Dossier.new(sample_form(known, wanted, purpose))
}

fn entry(dossier: Dossier, field: Str) -> Entry {
  report_on(sample_catalog(), dossier).fields[field]
}

test "a field that can't be asked for says why" {
  expect entry(opened("code=10", "vat_number", "permit"), "vat_number") == :missing(:not_permitted)
  expect entry(opened("code=10", "turnover"), "turnover") == :missing(:no_route)
  expect entry(opened("", "name"), "name") == :missing(:no_route)
}

test "there's no record only once every route has said so" {
  var dossier = opened("code=10", "address")
  answer(edit dossier, "company", "")
  expect entry(dossier, "address") == :missing(:timed_out)
  answer(edit dossier, "vat", "")
  expect entry(dossier, "address") == :missing(:no_record)
}

test "a fault early in one chain isn't hidden by another chain's lack of a record" {
  (fault, gap) = each((Fault.timed_out, Gap.timed_out), (Fault.unavailable, Gap.unavailable))
  var dossier = opened("code=10", "address")
  answer(edit dossier, "company", "")
  dossier.note_fault(lookup_named("vat").id, fault)
  expect entry(dossier, "address") == :missing(gap)
}

test "a disputed identifier marks the fields that rest on it" {
  var dossier = opened("code=10", "address vat_number")
  answer(edit dossier, "company", "name=Kask address_id=A1")
  answer(edit dossier, "address", "address=Pikk")
  answer(edit dossier, "vat", "vat_number=EE10")
  answer(edit dossier, "payer", "name=Tamm address_id=A2")

  report = report_on(sample_catalog(), dossier)
  expect report.fields["address"] is :disputed(source) and source.value == :text("Pikk")
  expect report.fields["vat_number"] is :filled(_)
  expect report.disagreements.keys() == ["address_id"]  // Nobody asked for the name.
  expect report.disagreements["address_id"].map(other => text_of(other.value)) == ["A1", "A2"]
}

test "a registry that contradicts the applicant is a disagreement" {
  var dossier = opened("code=10 name=Kask", "address_id")
  answer(edit dossier, "company", "name=Tamm address_id=A1")
  report = report_on(sample_catalog(), dossier)
  expect report.fields["address_id"] is :filled(_)
  expect report.disagreements["name"].map(source => text_of(source.value)) == ["Kask", "Tamm"]
}

test "a list is only disputed by one with other items" {
  catalog = samples.list_catalog()
  (board, is_disputed) = each(("[P2,P1]", false), ("[P1]", true), ("[]", true))
  var dossier = opened("code=10 board=[P1,P2]", "board")
  answer(edit dossier, "company", "board={board}", catalog)

  report = report_on(catalog, dossier)
  expect report.fields["board"] is :filled(source) | :disputed(source)
    and source.value == :list(["P1", "P2"])
  expect (report.fields["board"] is :disputed(_)) == is_disputed
  expect report.disagreements.has("board") == is_disputed
}

test "a lookup by shared values alone is no route for a row" {
  catalog = samples.list_catalog()
  var row = samples.sample_row(sample_form("code=10", "board"), "board", "P1", "name board")
  for lookup in ["person", "card"] { answer(edit row, lookup, "", catalog) }
  expect report_on(catalog, row).fields.values() == [Entry.missing(:no_record), :missing(:no_route)]
}
