// Plans chains of lookups. A form's plan is made afresh whenever something is learned for it, so
// only the next steps are returned.
import ./catalog { Catalog, Lookup, LookupId }
import ./dossier { Dossier }
import ./form { Form }

// For each field that a form lacks but could get, the last lookup of the shortest chain to it.
pub type Reach = Map<Text, LookupId>

pub fn can_get(dossier: Dossier, reach: Reach, field: Str) -> Bool {
  claim result == (dossier.has(field) or any reached, _ in reach { reached == field })

  reach.has(field) or dossier.has(field)
}

pub fn can_make(dossier: Dossier, reach: Reach, lookup: Lookup) -> Bool {
  claim result == every need in lookup.needs { dossier.has(need) or reach.has(need) }

  lookup.needs.all(field => can_get(dossier, reach, field))
}

// Finds what the usable lookups could add to a dossier, if each of them gave all of its fields.
pub fn reach_of(catalog: Catalog, dossier: Dossier, is_usable: fn(Lookup) -> Bool) -> Reach {
  // No chain is overlooked, however long it is, and none is made up.
  claim is_closed(catalog, dossier, result, is_usable)
  claim is_least(catalog, dossier, result, is_usable)
  claim every _, id in result {
    catalog.lookups.get(id) is some(lookup) and is_usable(lookup)
  }

  // Each round makes the chains one step longer. Within a round, the catalog's order decides.
  var reach = Reach()
  loop {
    invariant is_least(catalog, dossier, reach, is_usable)

    var useful = List<LookupId>()
    for id, lookup in catalog.lookups {
      invariant every earlier in useful {
        earlier < catalog.lookups.size
          and is_usable(catalog.lookups[earlier])
          and can_make(dossier, reach, catalog.lookups[earlier])
      }

      if is_usable(lookup) and adds_to(dossier, reach, lookup) { useful.push(id) }
    }

    if useful.is_empty() { return reach }
    prove every id in useful {
      every field in catalog.lookups[id].gives { is_due(catalog, dossier, field, is_usable) }
    }

    for id in useful {
      invariant is_least(catalog, dossier, reach, is_usable)

      for field in catalog.lookups[id].gives {
        invariant is_least(catalog, dossier, reach, is_usable)

        if not can_get(dossier, reach, field) { reach[field] = id }
      }
    }
  }
}

spec fn is_least(
  catalog: Catalog,
  dossier: Dossier,
  reach: Reach,
  is_usable: fn(Lookup) -> Bool,
) -> Bool {
  every field, _ in reach { is_due(catalog, dossier, field, is_usable) }
}

// Every set of fields that overlooks no chain has this one.
spec fn is_due(
  catalog: Catalog,
  dossier: Dossier,
  field: Str,
  is_usable: fn(Lookup) -> Bool,
) -> Bool {
  every other: Reach {
    if is_closed(catalog, dossier, other, is_usable) { can_get(dossier, other, field) }
  }
}

spec fn is_closed(
  catalog: Catalog,
  dossier: Dossier,
  reach: Reach,
  is_usable: fn(Lookup) -> Bool,
) -> Bool {
  every lookup in catalog.lookups {
    if is_usable(lookup) and can_make(dossier, reach, lookup) {
      every field in lookup.gives { can_get(dossier, reach, field) }
    }
  }
}

fn adds_to(dossier: Dossier, reach: Reach, lookup: Lookup) -> Bool {
  can_make(dossier, reach, lookup) and not lookup.gives.all(field => can_get(dossier, reach, field))
}

// Returns the lookups that a form needs now, and has the identifiers for. If there are none,
// nothing more can be found for it. `is_down` has an item for each registry. A form that's in a
// hurry follows every route to what it lacks.
pub fn next_steps(
  catalog: Catalog,
  dossier: Dossier,
  is_down: [Bool],
  is_hurried: Bool,
) -> Set<LookupId> {
  claim every id in result { dossier.may_ask(catalog, id) }

  healthy = reach_of(catalog, dossier, lookup => {
    is_open(dossier, lookup) and not is_down[lookup.registry] and not dossier.has_fault(lookup.id)
  })

  var steps = Set<LookupId>()
  for field in dossier.form.wanted {
    if dossier.has(field) and not dossier.form.cross_check { continue }

    // With no healthy route, there's no telling which registry will be back first.
    if dossier.form.cross_check or is_hurried or not healthy.has(field) {
      add_every_route(edit steps, catalog, dossier, field)
    } else {
      add_best_route(edit steps, catalog, dossier, healthy, field)
    }
  }

  steps
}

fn is_open(dossier: Dossier, lookup: Lookup) -> Bool {
  lookup.permits(dossier.form.purpose) and not dossier.is_settled(lookup.id)
}

fn is_ready(dossier: Dossier, lookup: Lookup) -> Bool {
  lookup.needs.all(need => dossier.has(need))
}

fn add_best_route(
  edit steps: Set<LookupId>,
  catalog: Catalog,
  dossier: Dossier,
  reach: Reach,
  target: Str,
) {
  proved require every _, id in reach {
    dossier.may_use(catalog, id) and not dossier.is_settled(id)
  }

  claim every id in steps { (old steps).has(id) or dossier.may_ask(catalog, id) }

  var pending: List<Text> = [target], seen = Set<LookupId>()
  while pending.pop() is some(field) {
    id = reach.get(field) else continue  // The form has it already.
    if not seen.add(id) { continue }
    lookup = catalog.lookups[id]
    if is_ready(dossier, lookup) { steps.add(id) } else { pending.extend(lookup.needs) }
  }
}

fn add_every_route(edit steps: Set<LookupId>, catalog: Catalog, dossier: Dossier, target: Str) {
  claim every id in steps { (old steps).has(id) or dossier.may_ask(catalog, id) }

  candidates = upstream_of(catalog, dossier.form, target)
  reach = reach_of(catalog, dossier, lookup => candidates[lookup.id] and is_open(dossier, lookup))

  form = dossier.form
  var pending: List<Text> = [target], seen = Set<LookupId>()
  while pending.pop() is some(field) {
    for id in catalog.givers_of(field) {
      lookup = catalog.lookups[id]
      if not candidates[id] or not can_make(dossier, reach, lookup) or not seen.add(id) { continue }
      if not dossier.is_settled(id) and is_ready(dossier, lookup) { steps.add(id) }

      // A cross-check also covers the identifiers that were found on the way.
      for need in lookup.needs {
        is_sure = if form.cross_check { form.known.has(need) } else { dossier.has(need) }
        if not is_sure { pending.push(need) }
      }
    }
  }
}

// The lookups that a cross-check of this form makes, if it gets their identifiers.
pub fn cross_checks(catalog: Catalog, form: Form) -> Set<LookupId> {
  var checks = Set<LookupId>()
  for field in form.wanted {
    for id, is_upstream in upstream_of(catalog, form, field) {
      if is_upstream { checks.add(id) }
    }
  }

  checks
}

// Says of each lookup whether it's permitted and could be in a chain to the target. A chain that
// starts from the target is no way to it, and none goes back past what the form states.
fn upstream_of(catalog: Catalog, form: Form, target: Str) -> List<Bool> {
  claim result.size == catalog.lookups.size
  claim every id, lookup in catalog.lookups {
    if result[id] { lookup.purposes.has(form.purpose) }
  }

  var is_upstream = List.filled(catalog.lookups.size, false), pending: List<Text> = [target]
  while pending.pop() is some(field) {
    for id in catalog.givers_of(field) {
      lookup = catalog.lookups[id]
      if is_upstream[id] or not lookup.permits(form.purpose) or lookup.needs.has(target) {
        continue
      }

      is_upstream[id] = true
      for need in lookup.needs {
        if not form.known.has(need) { pending.push(need) }
      }
    }
  }

  is_upstream
}
