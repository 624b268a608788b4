// Adds a form's rows to its report.
part of report

// `rows` has each list that has a value, and that the form asked for the rows of.
pub data FullReport { own: Report, rows: Map<Text, Rows> = Map() }

// A row's report has its item as its id.
pub data Rows { item_field: Text, reports: List<Report>, left_out: Size }

// `rows` has the dossiers of the form's rows, with those of each list in that list's order.
pub fn full_report(catalog: Catalog, dossier: Dossier, rows: [Dossier]) -> FullReport {
  proved require dossier.keeps_to(catalog) and every row in rows { row.keeps_to(catalog) }
  claim identical(result.own, report_on(catalog, dossier))

  var tables = Map<Text, Rows>()
  for name, _ in dossier.form.each {
    items = dossier.items(name) else continue
    tables[name] = rows_of(catalog, dossier, name, items, rows)
  }

  FullReport { own: report_on(catalog, dossier), rows: tables }
}

fn rows_of(catalog: Catalog, dossier: Dossier, name: Str, items: [Text], rows: [Dossier]) -> Rows {
  proved require dossier.keeps_to(catalog) and every row in rows { row.keeps_to(catalog) }

  list = catalog.lists[name]
  shown = list.items_with_rows(items)
  silences = silences_of(catalog, dossier)
  var reports = List<Report>()
  for row in rows {
    if row.form.row?.list != name { continue }
    if row.form != dossier.form.row_for(name, list, shown[reports.size]) {
      panic("a row is for its own item")
    }

    reports.push(row_report(catalog, dossier, silences, row))
  }

  if reports.size != shown.size { panic("each of the first items has a row") }
  Rows { item_field: list.item, reports, left_out: items.size - shown.size }
}

fn silences_of(catalog: Catalog, dossier: Dossier) -> List<Silence> {
  if not dossier.form.cross_check { return [] }
  unheard.silences(catalog, dossier, prospects_of(catalog, dossier).owed)
}

// A row is reported as a form of its own would be, except that its form's doubts about a shared
// value mark the fields that rest on that value. `silences` are the form's.
fn row_report(catalog: Catalog, dossier: Dossier, silences: [Silence], row: Dossier) -> Report {
  proved require row.keeps_to(catalog)

  Report { id, fields: own_fields, unheard: own_doubts, disagreements: listed, lookups } =
    take report_on(catalog, row)
  var fields = Map<Text, Entry>(), doubts = Map<Text, List<Text>>()
  for field, entry in take own_fields {
    links = shared_links(row, entry)
    sources =
      in_catalog_order(catalog, own_doubts.get(field) else [], unheard.bearing_on(silences, links))
    if not sources.is_empty() { doubts[field] = sources }
    fields[field] = entry.marked(links.given.any(pair => dossier.contradicts(pair)))
  }

  Report { id, fields, unheard: doubts, disagreements: listed, lookups }
}

// The part of an entry's chain that the row has from its form.
fn shared_links(row: Dossier, entry: Entry) -> Chain {
  (:filled(source) | :disputed(source)) = entry else return Chain { given: [], steps: [] }
  Chain { given: source.chain.given.filter(pair => row.form.shares(pair.field)), steps: [] }
}

fn Entry.marked(take self, is_disputed: Bool) -> Entry {
  match take self {
    :filled(source) => if is_disputed { :disputed(source) } else { :filled(source) }
    other => other
  }
}

// Merges two lists of sources that are each in the catalog's order.
fn in_catalog_order(catalog: Catalog, own: [Text], inherited: [Text]) -> List<Text> {
  if inherited.is_empty() { return copy own }
  catalog.lookups
    .map(lookup => lookup.source)
    .filter(source => own.has(source) or inherited.has(source))
}
