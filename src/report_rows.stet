// Adds a form's rows to its report.
part of report

// `rows` has each list that has a value, and that the form asked for the rows of.
pub data FullReport { own: Report, rows: Map<Text, Rows> = Map() }

// A row's report has its item as its id.
pub data Rows { item_field: Text, reports: List<Report>, left_out: Size }

// `rows` has the dossiers of the form's rows, with those of each list in that list's order.
pub fn full_report(catalog: Catalog, dossier: Dossier, rows: [Dossier]) -> FullReport {
  proved require dossier.keeps_to(catalog) and every row in rows { row.keeps_to(catalog) }
  claim identical(result.own, report_on(catalog, dossier))

  var tables = Map<Text, Rows>()
  for name, _ in dossier.form.each {
    items = dossier.items(name) else continue
    tables[name] = rows_of(catalog, dossier, name, items, rows)
  }

  FullReport { own: report_on(catalog, dossier), rows: tables }
}

fn rows_of(catalog: Catalog, dossier: Dossier, name: Str, items: [Text], rows: [Dossier]) -> Rows {
  proved require dossier.keeps_to(catalog) and every row in rows { row.keeps_to(catalog) }

  list = catalog.lists[name]
  shown = list.items_with_rows(items)
  var reports = List<Report>()
  for row in rows {
    if row.form.row?.list != name { continue }
    if row.form != dossier.form.row_for(name, list, shown[reports.size]) {
      panic("a row is for its own item")
    }

    reports.push(report_on(catalog, row))
  }

  if reports.size != shown.size { panic("each of the first items has a row") }
  Rows { item_field: list.item, reports, left_out: items.size - shown.size }
}
