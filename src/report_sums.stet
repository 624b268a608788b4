// Adds up a field over a list's rows. It runs once they're closed, so it can't affect a lookup.
part of report

pub type Sum = total(Total) | too_many_rows | not_an_amount | missing(Gap)

pub data Total {
  cents: i128,
  is_disputed: Bool,
  unheard: List<Text> = [],  // the lookups that might yet have disputed it
}

// In each of these, no registry has said that there's no record. The first that a row has is shown.
const unknowns: List<Gap> = [:timed_out, :unavailable, :not_permitted, :no_route]

// Has each field once, in the order asked. `dossier` and `own` are those of the form that has the
// list, and `dossiers` are those of all its rows.
fn sums_of(
  catalog: Catalog,
  dossier: Dossier,
  dossiers: [Dossier],
  own: Report,
  list: Str,
  rows: Rows,
  fields: [Text],
) -> Map<Text, Sum> {
  claim are_sums(result, catalog, dossier, dossiers, own, list, rows.reports, rows.left_out, fields)

  var sums = Map<Text, Sum>()
  for field in fields {
    if not sums.has(field) {
      sums[field] = sum_of(catalog, dossier, dossiers, own, list, rows, field)
    }
  }

  sums
}

fn sum_of(
  catalog: Catalog,
  dossier: Dossier,
  dossiers: [Dossier],
  own: Report,
  list: Str,
  rows: Rows,
  field: Str,
) -> Sum {
  claim is_sum(result, catalog, dossier, dossiers, own, list, rows.reports, rows.left_out, field)

  // No total is short of a row, and no sum is "no record", because a registry was slow or down.
  claim if result is :total(_) | :missing(:no_record) {
    rows.left_out == 0 and every row in rows.reports {
      row.fields.get(field) is some(:filled(_) | :disputed(_) | :missing(:no_record))
    }
  }

  if rows.left_out > 0 { return :too_many_rows }

  var cents = i128(0), is_disputed = own.fields[list] is :disputed(_)
  for at, row in rows.reports {
    invariant cents == rows.reports[..at].sum(done => cents_of(done, field))
    invariant is_disputed
      == (own.disputes(list) or any done in rows.reports[..at] { done.disputes(field) })
    invariant every done in rows.reports[..at] {
      done.fields.has(field)
        and if done.value_of(field) is some(value) { amounts.is_an_amount(value) }
    }

    entry = row.fields[field]
    (:filled(source) | :disputed(source)) = entry else continue
    cents += amounts.cents_in(source.value) else return :not_an_amount
    if entry is :disputed(_) { is_disputed = true }
  }

  // A row only adds nothing if it has no record. One whose value is unknown might add anything.
  for gap in unknowns {
    if rows.reports.any(row => row.fields[field] == :missing(gap)) { return :missing(gap) }
  }

  if not rows.reports.is_empty() and rows.reports.all(row => row.fields[field] is :missing(_)) {
    return :missing(:no_record)
  }

  gaps = doubts_in_gaps(catalog, dossier, dossiers, list, field)
  :total(Total {
    cents,
    is_disputed: is_disputed or gaps.is_disputed,
    unheard: unheard_in_sum(catalog, own, list, rows, gaps, field),
  })
}

// A row that adds nothing might have had a record under another identifier. These are the doubts
// about the identifiers that such rows looked up on the way to the field.
fn doubts_in_gaps(
  catalog: Catalog,
  dossier: Dossier,
  rows: [Dossier],
  list: Str,
  field: Str,
) -> Doubts {
  claim result.is_disputed == any row in rows {
    is_gap(row, list, field) and used_a_disputed_key(catalog, dossier, row, field)
  }

  // Only a lookup that a cross-check left unanswered is named.
  claim every source in result.unheard {
    any row in rows {
      is_gap(row, list, field)
        and (left_unheard(catalog, row, source) or left_unheard(catalog, dossier, source))
    }
  }

  // Each of those that itself gives such an identifier is named.
  claim every row in rows {
    every source: Text {
      if is_gap(row, list, field) and could_change_a_key(catalog, dossier, row, field, source) {
        result.unheard.has(source)
      }
    }
  }

  var doubts = Doubts {}
  form = Hearing.new(catalog, dossier)
  for row in rows {
    if row.form.row?.list != list or row.has(field) { continue }
    doubts.add(doubts_about_keys(form, row, field))
  }

  doubts
}

// The doubts about the identifiers that a row looked up on the way to a field.
fn doubts_about_keys(form: Hearing, row: Dossier, field: Str) -> Doubts {
  claim result.is_disputed == used_a_disputed_key(form.catalog, form.dossier, row, field)
  claim every source in result.unheard {
    left_unheard(form.catalog, row, source) or left_unheard(form.catalog, form.dossier, source)
  }

  claim every source: Text {
    if could_change_a_key(form.catalog, form.dossier, row, field, source) {
      result.unheard.has(source)
    }
  }

  used = routes.identifiers_toward(form.catalog, row, field)
  var doubts = Hearing.new(form.catalog, row).doubts_about(used)
  doubts.add(form.doubts_about_shared(row.form, used))
  doubts
}

spec fn used_a_disputed_key(catalog: Catalog, dossier: Dossier, row: Dossier, field: Str) -> Bool {
  opaque
  any pair in routes.identifiers_toward(catalog, row, field) {
    not is_unanimous(row, pair.field, pair.value)
      or (row.form.shares(pair.field) and not is_unanimous(dossier, pair.field, pair.value))
  }
}

// The row's cross-check didn't hear this source of an identifier, or the form's of a shared one.
spec fn could_change_a_key(
  catalog: Catalog,
  dossier: Dossier,
  row: Dossier,
  field: Str,
  source: Str,
) -> Bool {
  opaque
  any lookup in catalog.lookups {
    lookup.source == source and any pair in routes.identifiers_toward(catalog, row, field) {
      lookup.gives.has(pair.field)
        and ((row.form.cross_check and unheard.is_unheard(row, lookup))
          or (row.form.shares(pair.field)
            and dossier.form.cross_check
            and unheard.is_unheard(dossier, lookup)))
    }
  }
}

spec fn is_gap(row: Dossier, list: Str, field: Str) -> Bool {
  row.form.row is some(own) and own.list == list and not row.has(field)
}

// Those of the list, of the values that are added and of the gaps, in the catalog's order.
fn unheard_in_sum(
  catalog: Catalog,
  own: Report,
  list: Str,
  rows: Rows,
  gaps: Doubts,
  field: Str,
) -> List<Text> {
  claim is_unheard_in_sum(result, catalog, own, list, rows.reports, gaps, field)

  var sources = Set.of(own.unheard.get(list) else [])
  for at, row in rows.reports {
    invariant every source: Text {
      sources.has(source)
        == (own.names_unheard(list, source)
          or any done in rows.reports[..at] { done.names_unheard(field, source) })
    }

    sources.extend(row.unheard.get(field) else [])
  }

  sources.add_all(gaps.unheard)
  in_catalog_order(catalog, sources)
}

// There's a sum for each of the fields, and for no other.
spec fn are_sums(
  sums: Map<Text, Sum>,
  catalog: Catalog,
  dossier: Dossier,
  dossiers: [Dossier],
  own: Report,
  list: Str,
  rows: [Report],
  left_out: Size,
  fields: [Text],
) -> Bool {
  (every field in fields { sums.has(field) }) and every field, sum in sums {
    fields.has(field) and is_sum(sum, catalog, dossier, dossiers, own, list, rows, left_out, field)
  }
}

// The first case that fits applies.
spec fn is_sum(
  sum: Sum,
  catalog: Catalog,
  dossier: Dossier,
  dossiers: [Dossier],
  own: Report,
  list: Str,
  rows: [Report],
  left_out: Size,
  field: Str,
) -> Bool {
  opaque
  if left_out > 0 { return sum is :too_many_rows }
  if any row in rows {
    row.value_of(field) is some(value) and not amounts.is_an_amount(value)
  } {
    return sum is :not_an_amount
  }

  if has_gap(rows, field, :timed_out) { return sum is :missing(:timed_out) }
  if has_gap(rows, field, :unavailable) { return sum is :missing(:unavailable) }
  if has_gap(rows, field, :not_permitted) { return sum is :missing(:not_permitted) }
  if has_gap(rows, field, :no_route) { return sum is :missing(:no_route) }
  if rows.size > 0 and every row in rows { row.value_of(field) is none } {
    return sum is :missing(:no_record)
  }

  gaps = doubts_in_gaps(catalog, dossier, dossiers, list, field)
  sum is :total(total)
    and total.cents == rows.sum(row => cents_of(row, field))
    and total.is_disputed
      == (own.disputes(list) or gaps.is_disputed or any row in rows { row.disputes(field) })
    and is_unheard_in_sum(total.unheard, catalog, own, list, rows, gaps, field)
}

spec fn Report.value_of(self, field: Str) -> Value? {
  if @fields.get(field) is some(:filled(source) | :disputed(source)) { source.value } else { none }
}

spec fn Report.disputes(self, field: Str) -> Bool { @fields.get(field) is some(:disputed(_)) }

spec fn cents_of(row: Report, field: Str) -> Int {
  if row.value_of(field) is some(value) { amounts.exact_cents(value) } else { 0 }
}

spec fn has_gap(rows: [Report], field: Str, gap: Gap) -> Bool {
  any row in rows { row.fields.get(field) is some(:missing(own)) and own == gap }
}

spec fn is_unheard_in_sum(
  sources: [Text],
  catalog: Catalog,
  own: Report,
  list: Str,
  rows: [Report],
  gaps: Doubts,
  field: Str,
) -> Bool {
  opaque
  every source: Text {
    sources.has(source)
      == ((any lookup in catalog.lookups { lookup.source == source })
        and (own.names_unheard(list, source)
          or gaps.unheard.has(source)
          or any row in rows { row.names_unheard(field, source) }))
  }
}

spec fn Report.names_unheard(self, field: Str, source: Str) -> Bool {
  @unheard.get(field) is some(sources) and sources.has(source)
}
