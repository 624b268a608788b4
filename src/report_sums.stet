// Adds up a field over a list's rows. It runs once they're closed, so it can't affect a lookup.
part of report

pub type Sum = total(Total) | too_many_rows | not_an_amount | missing(Gap)

pub data Total {
  cents: i128,
  is_disputed: Bool,
  unheard: List<Text> = [],  // the lookups that might yet have disputed it
}

// In each of these, no registry has said that there's no record. The first that a row has is shown.
const unknowns: List<Gap> = [:timed_out, :unavailable, :not_permitted, :no_route]

// One of a form's lists, with all that its sums are worked out from.
type Ledger {
  catalog: read Catalog,
  list: Str,
  form_dossier: read Dossier,
  form_report: read Report,
  row_dossiers: [Dossier],  // of all the form's rows, whichever list they're in
  row_reports: [Report],    // of just this list's rows
  left_out: Size,
}

// Has each field once, in the order asked.
fn Ledger.sums_of(self, fields: [Text]) -> Map<Text, Sum> {
  claim @are_sums(result, fields)

  var sums = Map<Text, Sum>()
  for field in fields {
    if not sums.has(field) { sums[field] = @sum_of(field) }
  }

  sums
}

fn Ledger.sum_of(self, field: Str) -> Sum {
  claim @is_sum(result, field)

  // No total is short of a row, and no sum is "no record", because a registry was slow or down.
  claim if result is :total(_) | :missing(:no_record) {
    @left_out == 0 and every row in @row_reports {
      row.fields.get(field) is some(:filled(_) | :disputed(_) | :missing(:no_record))
    }
  }

  if @left_out > 0 { return :too_many_rows }
  cents = add_up(@row_reports, field) else return :not_an_amount

  // A row only adds nothing if it has no record. One whose value is unknown might add anything.
  for gap in unknowns {
    if @row_reports.any(row => row.fields[field] == :missing(gap)) { return :missing(gap) }
  }

  if not @row_reports.is_empty() and @row_reports.all(row => row.fields[field] is :missing(_)) {
    return :missing(:no_record)
  }

  var doubts = @doubts_about_values(field)
  doubts.add(@doubts_about_blank_rows(field))
  :total(Total {
    cents,
    is_disputed: doubts.is_disputed,
    unheard: in_catalog_order(@catalog, doubts.unheard),
  })
}

// Adds up the values that the rows have for a field. Returns none if one of them isn't an amount.
fn add_up(rows: [Report], field: Str) -> i128? {
  claim (result is none) == has_non_amount(rows, field)
  claim if result is some(cents) {
    cents == rows.sum(row => cents_of(row, field)) and every row in rows { row.fields.has(field) }
  }

  var cents = i128(0)
  for row in rows {
    (:filled(source) | :disputed(source)) = row.fields[field] else continue
    cents += try amounts.cents_in(source.value)
  }

  cents
}

// The doubts that the reports show about the list, and about the values that are added.
fn Ledger.doubts_about_values(self, field: Str) -> Doubts {
  claim result.is_disputed == @shows_dispute(field)
  claim every source: Text { result.unheard.has(source) == @shows_unheard(field, source) }

  var doubts = Doubts {}
  doubts.add_shown(@form_report, @list)
  for at, row in @row_reports {
    invariant doubts.is_disputed
      == (@form_report.disputes(@list) or any done in @row_reports[..at] { done.disputes(field) })
    invariant every source: Text {
      doubts.unheard.has(source)
        == (@form_report.names_unheard(@list, source)
          or any done in @row_reports[..at] { done.names_unheard(field, source) })
    }

    doubts.add_shown(row, field)
  }

  doubts
}

// A blank row is one that adds nothing. It might have had a record under another identifier, so
// these are the doubts about the identifiers that such rows looked up on the way to the field.
fn Ledger.doubts_about_blank_rows(self, field: Str) -> Doubts {
  claim result.is_disputed == any row in @row_dossiers {
    @is_blank(row, field) and used_a_disputed_key(@catalog, @form_dossier, row, field)
  }

  // Only a lookup that a cross-check left unanswered is named.
  claim every source in result.unheard {
    any row in @row_dossiers {
      @is_blank(row, field)
        and (left_unheard(@catalog, row, source) or left_unheard(@catalog, @form_dossier, source))
    }
  }

  // Each of those that itself gives such an identifier is named.
  claim every row in @row_dossiers {
    every source: Text {
      if @is_blank(row, field) and could_change_a_key(@catalog, @form_dossier, row, field, source) {
        result.unheard.has(source)
      }
    }
  }

  var doubts = Doubts {}
  form = Hearing.new(@catalog, @form_dossier)
  for row in @row_dossiers {
    if row.form.row?.list != @list or row.has(field) { continue }
    doubts.add(doubts_about_keys(form, row, field))
  }

  doubts
}

// ## The terms of the claims

// There's a sum for each of the fields, and for no other.
spec fn Ledger.are_sums(self, sums: Map<Text, Sum>, fields: [Text]) -> Bool {
  (every field in fields { sums.has(field) })
    and every field, sum in sums { fields.has(field) and @is_sum(sum, field) }
}

// The first case that fits applies.
spec fn Ledger.is_sum(self, sum: Sum, field: Str) -> Bool {
  opaque
  rows = @row_reports
  if @left_out > 0 { return sum is :too_many_rows }
  if has_non_amount(rows, field) { return sum is :not_an_amount }
  if has_gap(rows, field, :timed_out) { return sum is :missing(:timed_out) }
  if has_gap(rows, field, :unavailable) { return sum is :missing(:unavailable) }
  if has_gap(rows, field, :not_permitted) { return sum is :missing(:not_permitted) }
  if has_gap(rows, field, :no_route) { return sum is :missing(:no_route) }
  if rows.size > 0 and every row in rows { row.value_of(field) is none } {
    return sum is :missing(:no_record)
  }

  blanks = @doubts_about_blank_rows(field)
  sum is :total(total)
    and total.cents == rows.sum(row => cents_of(row, field))
    and total.is_disputed == (@shows_dispute(field) or blanks.is_disputed)
    and every source: Text {
      total.unheard.has(source)
        == ((any lookup in @catalog.lookups { lookup.source == source })
          and (@shows_unheard(field, source) or blanks.unheard.has(source)))
    }
}

spec fn has_non_amount(rows: [Report], field: Str) -> Bool {
  any row in rows {
    row.value_of(field) is some(value) and not amounts.is_an_amount(value)
  }
}

spec fn has_gap(rows: [Report], field: Str, gap: Gap) -> Bool {
  any row in rows { row.fields.get(field) is some(:missing(own)) and own == gap }
}

spec fn cents_of(row: Report, field: Str) -> Int {
  if row.value_of(field) is some(value) { amounts.exact_cents(value) } else { 0 }
}

spec fn Ledger.shows_dispute(self, field: Str) -> Bool {
  @form_report.disputes(@list) or any row in @row_reports { row.disputes(field) }
}

spec fn Ledger.shows_unheard(self, field: Str, source: Str) -> Bool {
  @form_report.names_unheard(@list, source)
    or any row in @row_reports { row.names_unheard(field, source) }
}

spec fn Ledger.is_blank(self, row: Dossier, field: Str) -> Bool {
  row.form.row is some(own) and own.list == @list and not row.has(field)
}

spec fn Report.value_of(self, field: Str) -> Value? {
  if @fields.get(field) is some(:filled(source) | :disputed(source)) { source.value } else { none }
}

spec fn Report.disputes(self, field: Str) -> Bool { @fields.get(field) is some(:disputed(_)) }

spec fn Report.names_unheard(self, field: Str, source: Str) -> Bool {
  @unheard.get(field) is some(sources) and sources.has(source)
}
