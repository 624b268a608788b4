import ./form { Form }
import ./samples { answer, list_catalog, lookup_named, sample_form, sample_row }

// A cross-check whose code the tax board can dispute, with rows for one list.
fn opened_with(list: Str, item: Str, wanted: Str) -> (Dossier, Dossier) {
  var form = Form {
    ..sample_form("code=10 vat_number=EE10 {list}=[{item}]", "code {list}"),
    cross_check: true,
  }

  row = sample_row(form, list, item, wanted)
  form.each[list] = row.form.wanted
  (Dossier.new(form), row)
}

fn disputed_in(report: Report) -> List<Text> {
  report.fields.keys().filter(field => report.fields[field] is :disputed(_))
}

test "a shared value that the form's sources dispute marks just the fields that rest on it" {
  catalog = list_catalog()
  var (dossier, row) = opened_with("board", "P1", "person code name role")
  answer(edit dossier, "payer", "code=11 board=[P2]", catalog)
  answer(edit row, "person", "name=Mari", catalog)
  answer(edit row, "role", "role=chair", catalog)

  report = full_report(catalog, dossier, [row])
  member = report.rows["board"].reports[0]
  expect disputed_in(member) == ["code", "role"] and member.disagreements.is_empty()
  expect report.own.disagreements.keys() == ["code", "board"]
}

test "a shared value that the form didn't hear about adds to a row's own unheard lookups" {
  catalog = list_catalog()
  var (dossier, row) = opened_with("board", "P1", "person name role")
  dossier.note_fault(lookup_named("payer", catalog).id, :unavailable)
  row.note_fault(lookup_named("card", catalog).id, :timed_out)
  answer(edit row, "person", "name=Mari", catalog)
  answer(edit row, "role", "role=chair", catalog)

  member = full_report(catalog, dossier, [row]).rows["board"].reports[0]
  expect member.unheard.keys() == ["name", "role"] and disputed_in(member) == []
  expect member.unheard["name"] == ["archive/card"]
  expect member.unheard["role"] == ["tax/payer", "archive/card"]
  expect not member.lookups.has("tax/payer")
}

test "an item isn't shared, even if the form has a doubtful value for the same field" {
  catalog = list_catalog()
  var (dossier, row) = opened_with("subsidiaries", "10", "code")
  if each(true, false) {
    answer(edit dossier, "payer", "code=11", catalog)
  } else {
    dossier.note_fault(lookup_named("payer", catalog).id, :unavailable)
  }

  subsidiary = full_report(catalog, dossier, [row]).rows["subsidiaries"].reports[0]
  expect subsidiary.fields["code"] is :filled(_) and subsidiary.unheard.is_empty()
}

test "what a row finds about a shared value is shown on that row alone" {
  catalog = list_catalog()
  var (dossier, row) = opened_with("board", "P1", "code")
  answer(edit row, "card", "code=11", catalog)

  report = full_report(catalog, dossier, [row])
  expect report.rows["board"].reports[0].disagreements.keys() == ["code"]
  expect disputed_in(report.own) == [] and report.own.disagreements.is_empty()
}
