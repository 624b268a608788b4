// Adds a form's rows to its report.
part of report

// `rows` has each list that has a value, and that the form asked for the rows of.
pub data FullReport { own: Report, rows: Map<Text, Rows> = Map() }

// A row's report has its item as its id.
pub data Rows {
  item_field: Text,
  reports: List<Report>,
  left_out: Size,
  sums: Map<Text, Sum>? = none,  // if the form asked for any of this list
}

// `row_dossiers` has those of each list in that list's order.
pub fn full_report(catalog: Catalog, dossier: Dossier, row_dossiers: [Dossier]) -> FullReport {
  proved require dossier.keeps_to(catalog) and every row in row_dossiers { row.keeps_to(catalog) }
  claim identical(result.own, report_on(catalog, dossier))

  // Just the lists that the form asked about, and has a value for, get rows.
  claim every name: Text {
    result.rows.has(name) == (dossier.form.each.has(name) and dossier.has(name))
  }

  claim every name, rows in result.rows { rows.accounts_for(catalog, dossier, name) }
  claim result.draws_on(catalog, dossier, row_dossiers)

  // Each list has the sums that were asked of it, over just its own rows.
  claim every name, rows in result.rows {
    rows.adds_up(catalog, dossier, row_dossiers, result.own, name)
  }

  own = report_on(catalog, dossier)
  var tables = Map<Text, Rows>()
  for name, _ in dossier.form.each {
    items = dossier.items(name) else continue
    var rows = rows_of(catalog, dossier, name, items, row_dossiers)
    rows.sums = dossier.form.sum.get(name).map(fields => {
      ledger = Ledger {
        catalog,
        list: name,
        form_dossier: dossier,
        form_report: own,
        row_dossiers,
        row_reports: rows.reports,
        left_out: rows.left_out,
      }

      ledger.sums_of(fields)
    })

    tables[name] = rows
  }

  FullReport { own, rows: tables }
}

fn rows_of(
  catalog: Catalog,
  dossier: Dossier,
  name: Str,
  items: [Text],
  row_dossiers: [Dossier],
) -> Rows {
  proved require dossier.keeps_to(catalog) and every row in row_dossiers { row.keeps_to(catalog) }
  proved require dossier.value(name) is some(:list(own)) and own == items
  claim result.accounts_for(catalog, dossier, name)
    and result.draws_on(catalog, dossier, name, row_dossiers)

  list = catalog.lists[name]
  shown = list.items_with_rows(items)
  form = Hearing.new(catalog, dossier)
  var reports = List<Report>()
  for row in row_dossiers {
    if row.form.row?.list != name { continue }
    if row.form != dossier.form.row_for(name, list, shown[reports.size]) {
      panic("a row is for its own item")
    }

    reports.push(row_report(form, row))
  }

  if reports.size != shown.size { panic("each of the first items has a row") }
  Rows { item_field: list.item, reports, left_out: items.size - shown.size }
}

// No item vanishes. Each of the first `max_rows` has its row, in order, and the rest are counted.
spec fn Rows.accounts_for(self, catalog: Catalog, dossier: Dossier, name: Str) -> Bool {
  catalog.lists.get(name) is some(list)
    and dossier.value(name) is some(:list(items))
    and @item_field == list.item
    and @reports.size == min(items.size, list.max_rows)
    and @reports.size + @left_out == items.size
    and every at, report in @reports { report.id == items[at] }
}

spec fn Rows.adds_up(
  self,
  catalog: Catalog,
  form_dossier: Dossier,
  row_dossiers: [Dossier],
  form_report: Report,
  list: Str,
) -> Bool {
  fields = form_dossier.form.sum.get(list) else return @sums is none
  ledger = Ledger {
    catalog,
    list,
    form_dossier,
    form_report,
    row_dossiers,
    row_reports: @reports,
    left_out: @left_out,
  }

  @sums is some(sums) and ledger.are_sums(sums, fields)
}

pub spec fn FullReport.draws_on(
  self,
  catalog: Catalog,
  dossier: Dossier,
  row_dossiers: [Dossier],
) -> Bool {
  every name, rows in @rows { rows.draws_on(catalog, dossier, name, row_dossiers) }
}

// Each row's report is made from the dossier of that item's own row.
spec fn Rows.draws_on(
  self,
  catalog: Catalog,
  dossier: Dossier,
  name: Str,
  row_dossiers: [Dossier],
) -> Bool {
  every report in @reports {
    any row in row_dossiers { report.is_on_row(catalog, dossier, name, row) }
  }
}

// The report is the one that a form of its own would get, with the marks of its form's doubts.
spec fn Report.is_on_row(
  self,
  catalog: Catalog,
  dossier: Dossier,
  name: Str,
  row: Dossier,
) -> Bool {
  opaque
  catalog.lists.get(name) is some(list)
    and row.form.is_row_for(dossier.form, name, list, @id)
    and row.keeps_to(catalog)
    and @adds_doubts(report_on(catalog, row), catalog, dossier, row)
}

spec fn Report.adds_doubts(
  self,
  own: Report,
  catalog: Catalog,
  dossier: Dossier,
  row: Dossier,
) -> Bool {
  opaque
  @id == own.id
    and identical(@disagreements, own.disagreements)
    and identical(@lookups, own.lookups)
    and (every field, _ in @fields { own.fields.has(field) })
    and (every field, sources in @unheard { own.fields.has(field) and sources.size > 0 })
    and every field, entry in own.fields {
      @fields.get(field) is some(shown)
        and is_marked(shown, entry, dossier, row)
        and adds_unheard(
          @unheard.get(field) else [],
          own.unheard.get(field) else [],
          entry,
          catalog,
          dossier,
          row,
        )
    }
}

// A filled field is disputed if and only if the form's sources dispute a shared value in its chain.
spec fn is_marked(shown: Entry, own: Entry, dossier: Dossier, row: Dossier) -> Bool {
  opaque
  if own is :filled(source) and any pair in source.chain.given {
    row.form.shares(pair.field) and not is_unanimous(dossier, pair.field, pair.value)
  } {
    shown is :disputed(same) and same == source
  } else {
    shown == own
  }
}

// A field keeps its own unheard lookups. If it rests on a shared value it may gain the form's, and
// does gain each of those that gives that value.
spec fn adds_unheard(
  sources: [Text],
  own: [Text],
  entry: Entry,
  catalog: Catalog,
  dossier: Dossier,
  row: Dossier,
) -> Bool {
  opaque
  (every source in own { sources.has(source) })
    and (every source in sources {
      own.has(source)
        or (dossier.form.cross_check
          and unheard.was_unheard(catalog, dossier, source)
          and entry is :filled(value) | :disputed(value)
          and any pair in value.chain.given { row.form.shares(pair.field) })
    })
    and if dossier.form.cross_check and entry is :filled(value) | :disputed(value) {
      every lookup in catalog.lookups {
        every pair in value.chain.given {
          if unheard.is_unheard(dossier, lookup)
              and row.form.shares(pair.field)
              and lookup.gives.has(pair.field) {
            sources.has(lookup.source)
          }
        }
      }
    }
}

// A row is reported as a form of its own would be, except that its form's doubts about a shared
// value mark the fields that rest on that value.
fn row_report(form: Hearing, row: Dossier) -> Report {
  proved require row.keeps_to(form.catalog)
  claim result.id == row.form.id
    and result.adds_doubts(report_on(form.catalog, row), form.catalog, form.dossier, row)

  own = report_on(form.catalog, row)
  var fields = Map<Text, Entry>(), unheard_of = Map<Text, List<Text>>()
  for field, entry in own.fields {
    invariant every done, _ in fields { own.fields.has(done) and not _rest.has(done) }
    invariant every done, sources in unheard_of { fields.has(done) and sources.size > 0 }
    invariant every done, plain in own.fields {
      _rest.has(done)
        or (fields.get(done) is some(shown) and is_marked(shown, plain, form.dossier, row))
    }

    invariant every done, plain in own.fields {
      _rest.has(done)
        or adds_unheard(
          unheard_of.get(done) else [],
          own.unheard.get(done) else [],
          plain,
          form.catalog,
          form.dossier,
          row,
        )
    }

    (marked, sources) = with_shared_doubts(entry, own.unheard.get(field) else [], form, row)
    fields[field] = marked
    if not sources.is_empty() { unheard_of[field] = sources }
  }

  Report { ..own, fields, unheard: unheard_of }
}

// Returns a row's entry and its unheard lookups, with the form's doubts added to the row's own.
fn with_shared_doubts(
  entry: Entry,
  own_unheard: [Text],
  form: Hearing,
  row: Dossier,
) -> (Entry, List<Text>) {
  proved require every source in own_unheard { unheard.was_unheard(form.catalog, row, source) }
  claim is_marked(result.0, entry, form.dossier, row)
  claim adds_unheard(result.1, own_unheard, entry, form.catalog, form.dossier, row)

  (:filled(source) | :disputed(source)) = entry else return (entry, copy own_unheard)
  var doubts = form.doubts_about_shared(row.form, source.chain.given)
  marked = if doubts.is_disputed { Entry.disputed(source) } else { entry }
  if doubts.unheard.is_empty() { return (marked, copy own_unheard) }

  doubts.unheard.extend(own_unheard)
  (marked, in_catalog_order(form.catalog, doubts.unheard))
}
