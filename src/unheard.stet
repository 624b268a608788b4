// Finds what a cross-check didn't hear, and which values that leaves in doubt.
import ./catalog { Catalog, Lookup, LookupId }
import ./dossier { Dossier }
import ./reach { Reach, can_get }
import ./upstream

// A lookup that was tried and not answered, and the fields that it could have led to a value for.
pub data Silence { source: Text, fields: Set<Text> }

// These are in the catalog's order. `owed` has what the unanswered lookups could have added.
pub fn silences(catalog: Catalog, dossier: Dossier, owed: Reach) -> List<Silence> {
  claim are_silences(result, catalog, dossier)

  if dossier.outcomes.all((_, outcome) => outcome.is_answer) { return [] }

  checks = upstream.cross_checks(catalog, dossier.form)
  var found = List<Silence>()
  for lookup in catalog.lookups {
    if not dossier.outcomes.has(lookup.id) or dossier.is_answered(lookup.id) { continue }
    fields = fields_after(catalog, dossier, owed, checks, lookup)
    found.push(Silence { source: lookup.source, fields })
  }

  found
}

pub spec fn are_silences(found: [Silence], catalog: Catalog, dossier: Dossier) -> Bool {
  (every silence in found { was_unheard(catalog, dossier, silence.source) })
    and every lookup in catalog.lookups {
      if is_unheard(dossier, lookup) {
        any silence in found {
          silence.source == lookup.source
            and every field in lookup.gives { silence.fields.has(field) }
        }
      }
    }
}

// The fields that a lookup gives, and those that the `checks` could have gone on to from there. Had
// it answered first, its value would be in use for any identifier that the form doesn't state.
fn fields_after(
  catalog: Catalog,
  dossier: Dossier,
  owed: Reach,
  checks: Set<LookupId>,
  silent: Lookup,
) -> Set<Text> {
  claim every field in silent.gives { result.has(field) }

  var fields = Set.of(silent.gives)
  loop {
    size = fields.size
    for id in checks {
      next = catalog.lookups[id]
      if next.needs.any(need => fields.has(need) and not dossier.form.known.has(need))
          and next.needs.all(need => fields.has(need) or can_get(dossier, owed, need)) {
        fields.extend(next.gives)
      }
    }

    if fields.size == size { return fields }
  }
}

// Names the silent lookups that could have led to another value for one of these fields.
pub fn bearing_on(silent: [Silence], fields: [Str]) -> List<Text> {
  claim every source in result {
    any silence in silent { silence.source == source and silence.bears_on(fields) }
  }

  claim every silence in silent {
    if silence.bears_on(fields) { result.has(silence.source) }
  }

  var sources = List<Text>()
  for silence in silent {
    if silence.bears_on(fields) { sources.push(silence.source) }
  }

  sources
}

fn Silence.bears_on(self, fields: [Str]) -> Bool { fields.any(field => @fields.has(field)) }

// The lookup was tried, and the registry has given neither a record nor "no record".
pub spec fn is_unheard(dossier: Dossier, lookup: Lookup) -> Bool {
  dossier.outcomes.get(lookup.id) is some(:refused | :unanswered | :timed_out | :unavailable)
}

pub spec fn was_unheard(catalog: Catalog, dossier: Dossier, source: Str) -> Bool {
  any lookup in catalog.lookups { lookup.source == source and is_unheard(dossier, lookup) }
}
