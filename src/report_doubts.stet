// Finds the doubts that pass from a form to its rows, and from a row to a total.
part of report

// Why some values can't be taken as confirmed.
data Doubts {
  is_disputed: Bool = false,
  unheard: Set<Text> = Set(),  // the lookups that might yet have disputed one of them
}

fn Doubts.add(edit self, other: Doubts) {
  if other.is_disputed { @is_disputed = true }
  @unheard.add_all(other.unheard)
}

// Adds those that a report shows about one of its fields.
fn Doubts.add_shown(edit self, report: Report, field: Str) {
  if report.fields[field] is :disputed(_) { @is_disputed = true }
  @unheard.extend(report.unheard.get(field) else [])
}

// What a form or a row heard, and what its cross-check didn't. The silences are slow to find, so a
// form's are kept here for all of its rows.
type Hearing { catalog: read Catalog, dossier: read Dossier, silences: List<Silence> }
  claim if @dossier.form.cross_check {
    unheard.are_silences(@silences, @catalog, @dossier)
  } else {
    @silences.is_empty()
  }

fn Hearing.new(catalog: Catalog, dossier: Dossier) -> Hearing {
  claim identical(result.catalog, catalog) and identical(result.dossier, dossier)

  if not dossier.form.cross_check { return Hearing { catalog, dossier, silences: [] } }
  silences = unheard.silences(catalog, dossier, prospects_of(catalog, dossier).owed)
  Hearing { catalog, dossier, silences }
}

fn Hearing.doubts_about(self, pairs: [Pair]) -> Doubts {
  claim result.is_disputed
    == any pair in pairs { not is_unanimous(@dossier, pair.field, pair.value) }

  // Only a lookup that a cross-check left unanswered is named.
  claim every source in result.unheard {
    pairs.size > 0 and left_unheard(@catalog, @dossier, source)
  }

  // Each of those that itself gives one of the fields is named.
  claim every lookup in @catalog.lookups {
    every pair in pairs {
      if @dossier.form.cross_check
          and unheard.is_unheard(@dossier, lookup)
          and lookup.gives.has(pair.field) {
        result.unheard.has(lookup.source)
      }
    }
  }

  is_disputed = pairs.any(pair => @dossier.contradicts(pair))
  if @silences.is_empty() { return Doubts { is_disputed } }
  sources = unheard.bearing_on(@silences, pairs.map(pair => pair.field[..]))
  Doubts { is_disputed, unheard: Set.of(sources) }
}

// A form's doubts about those of a row's pairs that the row has from the form.
fn Hearing.doubts_about_shared(self, row: Form, pairs: [Pair]) -> Doubts {
  claim every _ in result.unheard {
    any pair in pairs { row.shares(pair.field) }
  }

  @doubts_about(pairs.filter(pair => row.shares(pair.field)))
}

// The doubts about the identifiers that a row looked up on the way to a field.
fn doubts_about_keys(form: Hearing, row: Dossier, field: Str) -> Doubts {
  claim result.is_disputed == used_a_disputed_key(form.catalog, form.dossier, row, field)
  claim every source in result.unheard {
    left_unheard(form.catalog, row, source) or left_unheard(form.catalog, form.dossier, source)
  }

  claim every source: Text {
    if could_change_a_key(form.catalog, form.dossier, row, field, source) {
      result.unheard.has(source)
    }
  }

  used = upstream.identifiers_toward(form.catalog, row, field)
  var doubts = Hearing.new(form.catalog, row).doubts_about(used)
  doubts.add(form.doubts_about_shared(row.form, used))
  doubts
}

spec fn used_a_disputed_key(catalog: Catalog, dossier: Dossier, row: Dossier, field: Str) -> Bool {
  opaque
  any pair in upstream.identifiers_toward(catalog, row, field) {
    not is_unanimous(row, pair.field, pair.value)
      or (row.form.shares(pair.field) and not is_unanimous(dossier, pair.field, pair.value))
  }
}

// The row's cross-check didn't hear this source of an identifier, or the form's of a shared one.
spec fn could_change_a_key(
  catalog: Catalog,
  dossier: Dossier,
  row: Dossier,
  field: Str,
  source: Str,
) -> Bool {
  opaque
  any lookup in catalog.lookups {
    lookup.source == source and any pair in upstream.identifiers_toward(catalog, row, field) {
      lookup.gives.has(pair.field)
        and ((row.form.cross_check and unheard.is_unheard(row, lookup))
          or (row.form.shares(pair.field)
            and dossier.form.cross_check
            and unheard.is_unheard(dossier, lookup)))
    }
  }
}

spec fn left_unheard(catalog: Catalog, dossier: Dossier, source: Str) -> Bool {
  dossier.form.cross_check and unheard.was_unheard(catalog, dossier, source)
}

fn in_catalog_order(catalog: Catalog, sources: Set<Text>) -> List<Text> {
  claim every source: Text {
    result.has(source)
      == (sources.has(source) and any lookup in catalog.lookups { lookup.source == source })
  }

  catalog.lookups.filter_map(lookup => if sources.has(lookup.source) {
    lookup.source
  } else {
    none
  })
}
