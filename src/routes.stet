// Plans chains of lookups. A form is planned again whenever something is learned for it, so only
// the next steps are returned.
import ./catalog { Catalog, Lookup, LookupId }
import ./dossier { Dossier }
import ./health { Standing }
import ./reach { Reach, can_get, can_make, reach_of }
import ./upstream { upstream_of }

// Returns the lookups that a form needs now, and has the identifiers for, while it takes one route
// to each field. If there are none, nothing more can be found for it. `standings` has an item for
// each registry.
//
// `planned` has the routes that the form is on. It keeps to those that it has begun, even if an
// answer for another field has opened a shorter one.
//
// `choices` is empty until the form has to avoid a failure. From then on it has the lookups of the
// routes that the form has left or turned to, and the form goes by whichever takes it first.
pub fn next_steps(
  catalog: Catalog,
  dossier: Dossier,
  standings: [Standing],
  sent: Set<LookupId>,
  edit planned: Reach,
  edit choices: Set<LookupId>,
) -> Set<LookupId> {
  claim every id in result { dossier.may_ask(catalog, id) }

  var kept = if choices.is_empty() { begun(catalog, dossier, standings, planned) } else { Reach() }
  healthy = avoid_failures(catalog, dossier, standings, kept, edit choices)
  add_chains(edit kept, catalog, dossier, healthy, copy dossier.form.wanted)
  planned = kept

  // A registry that hasn't answered since it failed may never do so, so it isn't counted on.
  under_way = if choices.is_empty() or sent.is_empty() {
    Reach()
  } else {
    reach_of(catalog, dossier, lookup => {
      standings[lookup.registry] is :working
        and is_on_offer(dossier, standings, choices, lookup)
        and (sent.has(lookup.id) or not is_ready(dossier, lookup))
    })
  }

  var steps = Set<LookupId>(), undecided = List<Text>()
  for field in dossier.form.wanted {
    if under_way.has(field) {
      add_best_route(edit steps, catalog, dossier, under_way, field)
    } else if not healthy.has(field) {
      // With no healthy route, there's no telling which registry will be back first.
      if not dossier.has(field) { add_every_route(edit steps, catalog, dossier, field) }
    } else if choices.is_empty() {
      add_best_route(edit steps, catalog, dossier, healthy, field)
    } else {
      undecided.push(field)
    }
  }

  add_routes(edit steps, catalog, dossier, undecided, lookup => {
    is_on_offer(dossier, standings, choices, lookup)
  })

  steps
}

// The same, for a form that follows every route: a cross-check, or one that's past half time.
pub fn all_steps(catalog: Catalog, dossier: Dossier) -> Set<LookupId> {
  claim every id in result { dossier.may_ask(catalog, id) }

  var steps = Set<LookupId>()
  for field in dossier.form.wanted {
    if dossier.form.cross_check or not dossier.has(field) {
      add_every_route(edit steps, catalog, dossier, field)
    }
  }

  steps
}

// The planned chains that the form has begun, and that have met no dead end or failure.
fn begun(catalog: Catalog, dossier: Dossier, standings: [Standing], planned: Reach) -> Reach {
  claim every _, id in result { dossier.may_use(catalog, id) and not dossier.is_settled(id) }

  var kept = Reach()
  for target, _ in planned {
    if can_get(dossier, kept, target) { continue }

    var chain = Reach()
    add_chains(edit chain, catalog, dossier, planned, [target])
    if chain.any((_, id) => has_begun(dossier, catalog.lookups[id])) and chain.all((_, id) => {
      lookup = catalog.lookups[id]
      dossier.is_open_to(lookup) and not has_failed(dossier, standings, lookup)
    }) {
      for field, id in chain { kept[field] = id }
    }
  }

  kept
}

// The lookup has been tried, or an earlier step has found one of its identifiers.
fn has_begun(dossier: Dossier, lookup: Lookup) -> Bool {
  dossier.outcomes.has(lookup.id)
    or lookup.needs.any(need => dossier.has(need) and not dossier.form.known.has(need))
}

// Adds what's left of the chains that `reach` has to these fields.
fn add_chains(
  edit chains: Reach,
  catalog: Catalog,
  dossier: Dossier,
  reach: Reach,
  take pending: List<Text>,
) {
  while pending.pop() is some(field) {
    if can_get(dossier, chains, field) { continue }
    id = reach.get(field) else continue
    chains[field] = id
    pending.extend(catalog.lookups[id].needs)
  }
}

// Finds the best routes to the wanted fields that have no failure on them, where those in `kept`
// count as the best. If there were better ones, both those and these are added to `choices`.
fn avoid_failures(
  catalog: Catalog,
  dossier: Dossier,
  standings: [Standing],
  kept: Reach,
  edit choices: Set<LookupId>,
) -> Reach {
  proved require every _, id in kept { dossier.may_use(catalog, id) and not dossier.is_settled(id) }
  claim every _, id in result { dossier.may_use(catalog, id) and not dossier.is_settled(id) }

  // A large catalog is slow to search, and most of it leads to nothing that this form wants.
  is_useful = leads_to_lacking(catalog, dossier)
  var avoided = choices.filter(id => has_failed(dossier, standings, catalog.lookups[id]))
  loop {
    var reach = reach_of(catalog, dossier, lookup => {
      is_useful[lookup.id] and not avoided.has(lookup.id) and dossier.is_open_to(lookup)
    })

    for field, id in kept { reach[field] = id }

    // This only saves time, when nothing has failed.
    if choices.is_empty()
        and not catalog.lookups.any(lookup => has_failed(dossier, standings, lookup)) {
      return reach
    }

    best = lookups_to(catalog, reach, copy dossier.form.wanted)
    failed = best.filter(id => has_failed(dossier, standings, catalog.lookups[id]))
    if not failed.is_empty() or not choices.is_empty() { choices.add_all(best) }
    if failed.is_empty() { return reach }
    avoided.add_all(failed)
  }
}

// Says of each lookup whether it gives something on the way to a wanted field that the form lacks.
fn leads_to_lacking(catalog: Catalog, dossier: Dossier) -> List<Bool> {
  var is_useful = List.filled(catalog.lookups.size, false)
  var pending = dossier.form.wanted.filter(field => not dossier.has(field))
  while pending.pop() is some(field) {
    for id in catalog.givers_of(field) {
      if replace(edit is_useful[id], true) { continue }
      pending.append(catalog.lookups[id].needs.filter(need => not dossier.has(need)))
    }
  }

  is_useful
}

fn has_failed(dossier: Dossier, standings: [Standing], lookup: Lookup) -> Bool {
  standings[lookup.registry].is_down or dossier.has_fault(lookup.id)
}

fn is_on_offer(
  dossier: Dossier,
  standings: [Standing],
  choices: Set<LookupId>,
  lookup: Lookup,
) -> Bool {
  standings[lookup.registry] is not :resting
    and choices.has(lookup.id)
    and dossier.is_open_to(lookup)
}

fn is_ready(dossier: Dossier, lookup: Lookup) -> Bool {
  lookup.needs.all(need => dossier.has(need))
}

fn add_best_route(
  edit steps: Set<LookupId>,
  catalog: Catalog,
  dossier: Dossier,
  reach: Reach,
  target: Str,
) {
  proved require every _, id in reach {
    dossier.may_use(catalog, id) and not dossier.is_settled(id)
  }

  claim every id in steps { (old steps).has(id) or dossier.may_ask(catalog, id) }

  for id in lookups_to(catalog, reach, [target]) {
    if is_ready(dossier, catalog.lookups[id]) { steps.add(id) }
  }
}

// All the lookups of the shortest chains to these fields.
fn lookups_to(catalog: Catalog, reach: Reach, take pending: List<Text>) -> Set<LookupId> {
  claim every id in result {
    any _, last in reach { last == id }
  }

  var lookups = Set<LookupId>()
  while pending.pop() is some(field) {
    id = reach.get(field) else continue  // The form has it already, or can't get it.
    if lookups.add(id) { pending.extend(catalog.lookups[id].needs) }
  }

  lookups
}

fn add_every_route(edit steps: Set<LookupId>, catalog: Catalog, dossier: Dossier, target: Str) {
  claim every id in steps { (old steps).has(id) or dossier.may_ask(catalog, id) }

  candidates = upstream_of(catalog, dossier.form, target, _ => true)
  add_routes(edit steps, catalog, dossier, [target], lookup => candidates[lookup.id])
}

// Adds the next steps of each chain of usable lookups to these fields.
fn add_routes(
  edit steps: Set<LookupId>,
  catalog: Catalog,
  dossier: Dossier,
  take pending: List<Text>,
  is_usable: fn(Lookup) -> Bool,
) {
  proved require every lookup in catalog.lookups {
    if is_usable(lookup) { dossier.form.is_allowed(lookup) }
  }

  claim every id in steps { (old steps).has(id) or dossier.may_ask(catalog, id) }

  form = dossier.form
  var seen = Set<LookupId>(), reach: Reach? = none  // This is slow to find, and often not needed.
  while pending.pop() is some(field) {
    for id in catalog.givers_of(field) {
      lookup = catalog.lookups[id]
      if not is_usable(lookup) or not seen.add(id) { continue }
      if is_ready(dossier, lookup) {
        if not dossier.is_settled(id) { steps.add(id) }
      } else {
        if reach is none {
          reach =
            reach_of(catalog, dossier, other => is_usable(other) and dossier.is_open_to(other))
        }

        if reach is some(found) and not can_make(dossier, found, lookup) { continue }
      }

      // A cross-check also covers the identifiers that were found on the way.
      for need in lookup.needs {
        is_sure = if form.cross_check { form.known.has(need) } else { dossier.has(need) }
        if not is_sure { pending.push(need) }
      }
    }
  }
}
