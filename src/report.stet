// Decides what a form is told about each field, from whatever its dossier holds.
import ./catalog { Catalog, Lookup }
import ./dossier { Dossier, Outcome, Sourced }
import ./routes

// A field is `disputed` if sources disagree about it, or about an identifier in its chain.
pub type Entry = filled(Sourced) | disputed(Sourced) | missing(Gap)

pub type Gap = no_record | timed_out | unavailable | not_permitted | no_route

pub data Report {
  id: Text,
  fields: Map<Text, Entry>,
  disagreements: Map<Text, List<Sourced>>,
  lookups: Map<Text, Outcome>,
}

pub fn report_on(catalog: Catalog, dossier: Dossier) -> Report {
  // The report has an entry for each wanted field, and for no other.
  claim every field in dossier.form.wanted { result.fields.has(field) }
  claim every field, entry in result.fields {
    dossier.form.wanted.has(field) and entry == entry_for(catalog, dossier, field)
  }

  var fields = Map<Text, Entry>()
  for field in dossier.form.wanted { fields[field] = entry_for(catalog, dossier, field) }

  var lookups = Map<Text, Outcome>()
  for id, outcome in dossier.outcomes { lookups[catalog.lookups[id].source] = outcome }

  Report { id: dossier.form.id, fields, disagreements: disagreements(catalog, dossier), lookups }
}

fn entry_for(catalog: Catalog, dossier: Dossier, field: Str) -> Entry {
  // Whatever is known is reported, with a complete chain of sources.
  claim (result is :missing(_)) == not dossier.has(field)
  claim if result is :filled(source) | :disputed(source) { dossier.backs(field, source) }

  // A field isn't passed off as settled if any source gave another value for it, or for a link in
  // its chain.
  claim if result is :filled(source) {
    (every pair in source.chain.given { is_unanimous(dossier, pair.field, pair.value) })
      and (every step in source.chain.steps {
        is_unanimous(dossier, step.pair.field, step.pair.value)
      })
  }

  claim if result is :missing(gap) { gap == gap_for(catalog, dossier, field) }

  source = dossier.sources(field).first() else return :missing(gap_for(catalog, dossier, field))
  is_disputed = source.chain.given.any(pair => dossier.contradicts(pair))
    or source.chain.steps.any(step => dossier.contradicts(step.pair))
  if is_disputed { :disputed(source) } else { :filled(source) }
}

spec fn is_unanimous(dossier: Dossier, field: Str, value: Str) -> Bool {
  (dossier.form.known.get(field) else value) == value and every finding in dossier.findings {
    finding.pair.field != field or finding.pair.value == value
  }
}

// Says why a field is missing, by asking which lookups could still have led to it.
fn gap_for(catalog: Catalog, dossier: Dossier, field: Str) -> Gap {
  // "No record" means that the field would still be missing even if every permitted lookup that
  // timed out, failed or was never made had succeeded.
  claim if result is :no_record {
    any reach: routes.Reach {
      not routes.can_get(dossier, reach, field) and supposes_success(catalog, dossier, reach)
    }
  }

  // In particular, no registry that could have been asked for it has yet to answer.
  claim every lookup in catalog.lookups {
    if is_owed(dossier, lookup)
        and lookup.gives.has(field)
        and lookup.needs.all(need => dossier.has(need)) {
      result is :timed_out | :unavailable
    }
  }

  purpose = dossier.form.purpose
  owed = routes.reach_of(catalog, dossier, lookup => {
    lookup.permits(purpose) and not dossier.is_answered(lookup.id)
  })

  if routes.can_get(dossier, owed, field) {
    slow = routes.reach_of(catalog, dossier, lookup => {
      lookup.permits(purpose)
        and dossier.outcomes.get(lookup.id) is none | some(:unanswered | :timed_out)
    })

    return if slow.has(field) { :timed_out } else { :unavailable }
  }

  if routes.reach_of(catalog, dossier, lookup => lookup.permits(purpose)).has(field) {
    return :no_record
  }

  if routes.reach_of(catalog, dossier, _ => true).has(field) { :not_permitted } else { :no_route }
}

// The form may have this lookup, and the registry has given neither a record nor "no record".
spec fn is_owed(dossier: Dossier, lookup: Lookup) -> Bool {
  lookup.purposes.has(dossier.form.purpose)
    and dossier.outcomes.get(lookup.id) is not some(:found | :no_record)
}

// `reach` has all that the form would get if every lookup that it's owed were to succeed.
spec fn supposes_success(catalog: Catalog, dossier: Dossier, reach: routes.Reach) -> Bool {
  every lookup in catalog.lookups {
    if is_owed(dossier, lookup) and routes.can_make(dossier, reach, lookup) {
      every field in lookup.gives { routes.can_get(dossier, reach, field) }
    }
  }
}

// A lookup may also give fields that the form has no use for. Those aren't disclosed, even here.
fn disagreements(catalog: Catalog, dossier: Dossier) -> Map<Text, List<Sourced>> {
  var disputed = Map<Text, List<Sourced>>()
  for finding in dossier.findings {
    field = finding.pair.field
    if disputed.has(field) or not dossier.contradicts(finding.pair) { continue }
    is_identifier = dossier.outcomes.any((id, _) => catalog.lookups[id].needs.has(field))
    if is_identifier or dossier.form.known.has(field) or dossier.form.wanted.has(field) {
      disputed[field] = dossier.sources(field)
    }
  }

  disputed
}
