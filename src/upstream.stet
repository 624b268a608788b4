// Works back from a field to the lookups that are on a route to it.
import ./catalog { Catalog, Lookup, LookupId }
import ./dossier { Dossier }
import ./facts { Pair }
import ./form { Form }
import ./reach { can_make, reach_of }

// Says of each lookup whether it's permitted and could be in a chain of usable ones to the target.
// A chain that starts from the target is no way to it, and none goes back past what's stated.
pub fn upstream_of(
  catalog: Catalog,
  form: Form,
  target: Str,
  is_usable: fn(Lookup) -> Bool,
) -> List<Bool> {
  claim result.size == catalog.lookups.size
  claim every id, lookup in catalog.lookups {
    if result[id] { form.is_allowed(lookup) }
  }

  claim every id, lookup in catalog.lookups {
    if gives_directly(catalog, form, id, target) and is_usable(lookup) { result[id] }
  }

  var is_upstream = List.filled(catalog.lookups.size, false), pending: List<Text> = [target]
  while pending.pop() is some(field) {
    invariant pending.has(target) or every id, lookup in catalog.lookups {
      if gives_directly(catalog, form, id, target) and is_usable(lookup) { is_upstream[id] }
    }

    for at, id in catalog.givers_of(field) {
      invariant pending.has(target) or every other, giver in catalog.lookups {
        if gives_directly(catalog, form, other, target) and is_usable(giver) {
          is_upstream[other] or (field == target and catalog.givers_of(field)[at..].has(other))
        }
      }

      lookup = catalog.lookups[id]
      if is_upstream[id] or not form.may_make(lookup) or lookup.needs.has(target) { continue }
      if not is_usable(lookup) { continue }

      is_upstream[id] = true
      for need in lookup.needs {
        if not form.known.has(need) { pending.push(need) }
      }
    }
  }

  is_upstream
}

// The lookups that a cross-check of this form makes, if it gets their identifiers.
pub fn cross_checks(catalog: Catalog, form: Form) -> Set<LookupId> {
  var checks = Set<LookupId>()
  for field in form.wanted {
    for id, is_upstream in upstream_of(catalog, form, field, _ => true) {
      if is_upstream { checks.add(id) }
    }
  }

  checks
}

// The identifiers that a form has looked up on its routes to the target.
pub fn identifiers_toward(catalog: Catalog, dossier: Dossier, target: Str) -> List<Pair> {
  // Each was in the key of a lookup that was tried.
  claim every pair in result {
    any id, _ in dossier.outcomes { has_in_key(catalog, dossier, id, pair) }
  }

  // That has the whole key of each one that itself gives the target.
  claim every id, _ in dossier.outcomes {
    if gives_directly(catalog, dossier.form, id, target) {
      every pair: Pair {
        if has_in_key(catalog, dossier, id, pair) { result.has(pair) }
      }
    }
  }

  form = dossier.form
  reach = reach_of(catalog, dossier, lookup => form.may_make(lookup))
  is_on_route = upstream_of(catalog, form, target, lookup => can_make(dossier, reach, lookup))

  var identifiers = List<Pair>()
  for id, _ in dossier.outcomes {
    if not is_on_route[id] { continue }
    key = dossier.key_for(catalog.lookups[id]) else panic("a lookup that was tried has its key")
    identifiers.extend(key)
  }

  identifiers
}

spec fn has_in_key(catalog: Catalog, dossier: Dossier, id: LookupId, pair: Pair) -> Bool {
  catalog.lookups.get(id) is some(lookup) and dossier.key_for(lookup) is some(key) and key.has(pair)
}

spec fn gives_directly(catalog: Catalog, form: Form, id: LookupId, target: Str) -> Bool {
  catalog.lookups.get(id) is some(lookup)
    and form.is_allowed(lookup)
    and lookup.gives.has(target)
    and not lookup.needs.has(target)
}
