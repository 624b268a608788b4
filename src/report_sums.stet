// Adds up a field over a list's rows. It reads just their reports, so it can't affect a lookup.
part of report

pub type Sum = total(Total) | too_many_rows | not_an_amount | missing(Gap)

pub data Total {
  cents: i128,
  is_disputed: Bool,
  unheard: List<Text> = [],  // the lookups that might yet have disputed it
}

// In each of these, no registry has said that there's no record. The first that a row has is shown.
const unknowns: List<Gap> = [:timed_out, :unavailable, :not_permitted, :no_route]

// Has each field once, in the order asked. `own` is the report on the form that has the list.
fn sums_of(catalog: Catalog, own: Report, list: Str, rows: Rows, fields: [Text]) -> Map<Text, Sum> {
  var sums = Map<Text, Sum>()
  for field in fields {
    if not sums.has(field) { sums[field] = sum_of(catalog, own, list, rows, field) }
  }

  sums
}

fn sum_of(catalog: Catalog, own: Report, list: Str, rows: Rows, field: Str) -> Sum {
  if rows.left_out > 0 { return :too_many_rows }

  var cents = i128(0), is_disputed = own.fields[list] is :disputed(_)
  for row in rows.reports {
    entry = row.fields[field]
    (:filled(source) | :disputed(source)) = entry else continue
    cents += amounts.cents_in(source.value) else return :not_an_amount
    if entry is :disputed(_) { is_disputed = true }
  }

  // A row only adds nothing if it has no record. One whose value is unknown might add anything.
  for gap in unknowns {
    if rows.reports.any(row => row.fields[field] == :missing(gap)) { return :missing(gap) }
  }

  if not rows.reports.is_empty() and rows.reports.all(row => row.fields[field] is :missing(_)) {
    return :missing(:no_record)
  }

  :total(Total { cents, is_disputed, unheard: unheard_in_sum(catalog, own, list, rows, field) })
}

// Those of the list and of the values that are added, in the catalog's order.
fn unheard_in_sum(catalog: Catalog, own: Report, list: Str, rows: Rows, field: Str) -> List<Text> {
  var sources = Set.of(own.unheard.get(list) else [])
  for row in rows.reports { sources.extend(row.unheard.get(field) else []) }
  catalog.lookups.map(lookup => lookup.source).filter(source => sources.has(source))
}
