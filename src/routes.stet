// Plans chains of lookups. A form is planned again whenever something is learned for it, so only
// the next steps are returned.
import ./catalog { Catalog, Lookup, LookupId }
import ./dossier { Dossier }
import ./facts { Pair }
import ./form { Form }
import ./health { Standing }

// For each field that a form lacks but could get, the last lookup of the shortest chain to it.
pub type Reach = Map<Text, LookupId>

pub fn can_get(dossier: Dossier, reach: Reach, field: Str) -> Bool {
  claim result == (dossier.has(field) or any reached, _ in reach { reached == field })

  reach.has(field) or dossier.has(field)
}

pub fn can_make(dossier: Dossier, reach: Reach, lookup: Lookup) -> Bool {
  claim result == every need in lookup.needs { dossier.has(need) or reach.has(need) }

  lookup.needs.all(field => can_get(dossier, reach, field))
}

// Finds what the usable lookups could add to a dossier, if each of them gave all of its fields.
pub fn reach_of(catalog: Catalog, dossier: Dossier, is_usable: fn(Lookup) -> Bool) -> Reach {
  // No chain is overlooked, however long it is, and none is made up.
  claim is_closed(catalog, dossier, result, is_usable)
  claim is_least(catalog, dossier, result, is_usable)
  claim every _, id in result {
    catalog.lookups.get(id) is some(lookup) and is_usable(lookup)
  }

  // Each round makes the chains one step longer. Within a round, the catalog's order decides.
  var reach = Reach()
  loop {
    invariant is_least(catalog, dossier, reach, is_usable)

    var useful = List<LookupId>()
    for id, lookup in catalog.lookups {
      invariant every earlier in useful {
        earlier < catalog.lookups.size
          and is_usable(catalog.lookups[earlier])
          and can_make(dossier, reach, catalog.lookups[earlier])
      }

      if is_usable(lookup) and adds_to(dossier, reach, lookup) { useful.push(id) }
    }

    if useful.is_empty() { return reach }
    prove every id in useful {
      every field in catalog.lookups[id].gives { is_due(catalog, dossier, field, is_usable) }
    }

    for id in useful {
      invariant is_least(catalog, dossier, reach, is_usable)

      for field in catalog.lookups[id].gives {
        invariant is_least(catalog, dossier, reach, is_usable)

        if not can_get(dossier, reach, field) { reach[field] = id }
      }
    }
  }
}

spec fn is_least(
  catalog: Catalog,
  dossier: Dossier,
  reach: Reach,
  is_usable: fn(Lookup) -> Bool,
) -> Bool {
  every field, _ in reach { is_due(catalog, dossier, field, is_usable) }
}

// Every set of fields that overlooks no chain has this one.
spec fn is_due(
  catalog: Catalog,
  dossier: Dossier,
  field: Str,
  is_usable: fn(Lookup) -> Bool,
) -> Bool {
  every other: Reach {
    if is_closed(catalog, dossier, other, is_usable) { can_get(dossier, other, field) }
  }
}

spec fn is_closed(
  catalog: Catalog,
  dossier: Dossier,
  reach: Reach,
  is_usable: fn(Lookup) -> Bool,
) -> Bool {
  every lookup in catalog.lookups {
    if is_usable(lookup) and can_make(dossier, reach, lookup) {
      every field in lookup.gives { can_get(dossier, reach, field) }
    }
  }
}

fn adds_to(dossier: Dossier, reach: Reach, lookup: Lookup) -> Bool {
  can_make(dossier, reach, lookup) and not lookup.gives.all(field => can_get(dossier, reach, field))
}

// Returns the lookups that a form needs now, and has the identifiers for, while it takes one route
// to each field. If there are none, nothing more can be found for it. `standings` has an item for
// each registry.
//
// `planned` has the routes that the form is on. It keeps to those that it has begun, even if an
// answer for another field has opened a shorter one.
//
// `choices` is empty until the form has to avoid a failure. From then on it has the lookups of the
// routes that the form has left or turned to, and the form goes by whichever takes it first.
pub fn next_steps(
  catalog: Catalog,
  dossier: Dossier,
  standings: [Standing],
  sent: Set<LookupId>,
  edit planned: Reach,
  edit choices: Set<LookupId>,
) -> Set<LookupId> {
  claim every id in result { dossier.may_ask(catalog, id) }

  var kept = if choices.is_empty() { begun(catalog, dossier, standings, planned) } else { Reach() }
  healthy = avoid_failures(catalog, dossier, standings, kept, edit choices)
  add_chains(edit kept, catalog, dossier, healthy, copy dossier.form.wanted)
  planned = kept

  // A registry that hasn't answered since it failed may never do so, so it isn't counted on.
  under_way = if choices.is_empty() or sent.is_empty() {
    Reach()
  } else {
    reach_of(catalog, dossier, lookup => {
      standings[lookup.registry] is :working
        and is_on_offer(dossier, standings, choices, lookup)
        and (sent.has(lookup.id) or not is_ready(dossier, lookup))
    })
  }

  var steps = Set<LookupId>(), undecided = List<Text>()
  for field in dossier.form.wanted {
    if under_way.has(field) {
      add_best_route(edit steps, catalog, dossier, under_way, field)
    } else if not healthy.has(field) {
      // With no healthy route, there's no telling which registry will be back first.
      if not dossier.has(field) { add_every_route(edit steps, catalog, dossier, field) }
    } else if choices.is_empty() {
      add_best_route(edit steps, catalog, dossier, healthy, field)
    } else {
      undecided.push(field)
    }
  }

  add_routes(edit steps, catalog, dossier, undecided, lookup => {
    is_on_offer(dossier, standings, choices, lookup)
  })

  steps
}

// The same, for a form that follows every route: a cross-check, or one that's past half time.
pub fn all_steps(catalog: Catalog, dossier: Dossier) -> Set<LookupId> {
  claim every id in result { dossier.may_ask(catalog, id) }

  var steps = Set<LookupId>()
  for field in dossier.form.wanted {
    if dossier.form.cross_check or not dossier.has(field) {
      add_every_route(edit steps, catalog, dossier, field)
    }
  }

  steps
}

// The planned chains that the form has begun, and that have met no dead end or failure.
fn begun(catalog: Catalog, dossier: Dossier, standings: [Standing], planned: Reach) -> Reach {
  claim every _, id in result { dossier.may_use(catalog, id) and not dossier.is_settled(id) }

  var kept = Reach()
  for target, _ in planned {
    if can_get(dossier, kept, target) { continue }

    var chain = Reach()
    add_chains(edit chain, catalog, dossier, planned, [target])
    if chain.any((_, id) => has_begun(dossier, catalog.lookups[id])) and chain.all((_, id) => {
      lookup = catalog.lookups[id]
      is_open(dossier, lookup) and not has_failed(dossier, standings, lookup)
    }) {
      for field, id in chain { kept[field] = id }
    }
  }

  kept
}

// The lookup has been tried, or an earlier step has found one of its identifiers.
fn has_begun(dossier: Dossier, lookup: Lookup) -> Bool {
  dossier.outcomes.has(lookup.id)
    or lookup.needs.any(need => dossier.has(need) and not dossier.form.known.has(need))
}

// Adds what's left of the chains that `reach` has to these fields.
fn add_chains(
  edit chains: Reach,
  catalog: Catalog,
  dossier: Dossier,
  reach: Reach,
  take pending: List<Text>,
) {
  while pending.pop() is some(field) {
    if can_get(dossier, chains, field) { continue }
    id = reach.get(field) else continue
    chains[field] = id
    pending.extend(catalog.lookups[id].needs)
  }
}

// Finds the best routes to the wanted fields that have no failure on them, where those in `kept`
// count as the best. If there were better ones, both those and these are added to `choices`.
fn avoid_failures(
  catalog: Catalog,
  dossier: Dossier,
  standings: [Standing],
  kept: Reach,
  edit choices: Set<LookupId>,
) -> Reach {
  proved require every _, id in kept { dossier.may_use(catalog, id) and not dossier.is_settled(id) }
  claim every _, id in result { dossier.may_use(catalog, id) and not dossier.is_settled(id) }

  // A large catalog is slow to search, and most of it leads to nothing that this form wants.
  is_useful = leads_to_lacking(catalog, dossier)
  var avoided = choices.filter(id => has_failed(dossier, standings, catalog.lookups[id]))
  loop {
    var reach = reach_of(catalog, dossier, lookup => {
      is_useful[lookup.id] and not avoided.has(lookup.id) and is_open(dossier, lookup)
    })

    for field, id in kept { reach[field] = id }

    // This only saves time, when nothing has failed.
    if choices.is_empty()
        and not catalog.lookups.any(lookup => has_failed(dossier, standings, lookup)) {
      return reach
    }

    best = lookups_to(catalog, reach, copy dossier.form.wanted)
    failed = best.filter(id => has_failed(dossier, standings, catalog.lookups[id]))
    if not failed.is_empty() or not choices.is_empty() { choices.add_all(best) }
    if failed.is_empty() { return reach }
    avoided.add_all(failed)
  }
}

// Says of each lookup whether it gives something on the way to a wanted field that the form lacks.
fn leads_to_lacking(catalog: Catalog, dossier: Dossier) -> List<Bool> {
  var is_useful = List.filled(catalog.lookups.size, false)
  var pending = dossier.form.wanted.filter(field => not dossier.has(field))
  while pending.pop() is some(field) {
    for id in catalog.givers_of(field) {
      if replace(edit is_useful[id], true) { continue }
      pending.append(catalog.lookups[id].needs.filter(need => not dossier.has(need)))
    }
  }

  is_useful
}

fn has_failed(dossier: Dossier, standings: [Standing], lookup: Lookup) -> Bool {
  standings[lookup.registry].is_down or dossier.has_fault(lookup.id)
}

fn is_on_offer(
  dossier: Dossier,
  standings: [Standing],
  choices: Set<LookupId>,
  lookup: Lookup,
) -> Bool {
  standings[lookup.registry] is not :resting and choices.has(lookup.id) and is_open(dossier, lookup)
}

fn is_open(dossier: Dossier, lookup: Lookup) -> Bool {
  dossier.form.may_make(lookup) and not dossier.is_settled(lookup.id)
}

fn is_ready(dossier: Dossier, lookup: Lookup) -> Bool {
  lookup.needs.all(need => dossier.has(need))
}

fn add_best_route(
  edit steps: Set<LookupId>,
  catalog: Catalog,
  dossier: Dossier,
  reach: Reach,
  target: Str,
) {
  proved require every _, id in reach {
    dossier.may_use(catalog, id) and not dossier.is_settled(id)
  }

  claim every id in steps { (old steps).has(id) or dossier.may_ask(catalog, id) }

  for id in lookups_to(catalog, reach, [target]) {
    if is_ready(dossier, catalog.lookups[id]) { steps.add(id) }
  }
}

// All the lookups of the shortest chains to these fields.
fn lookups_to(catalog: Catalog, reach: Reach, take pending: List<Text>) -> Set<LookupId> {
  claim every id in result {
    any _, last in reach { last == id }
  }

  var lookups = Set<LookupId>()
  while pending.pop() is some(field) {
    id = reach.get(field) else continue  // The form has it already, or can't get it.
    if lookups.add(id) { pending.extend(catalog.lookups[id].needs) }
  }

  lookups
}

fn add_every_route(edit steps: Set<LookupId>, catalog: Catalog, dossier: Dossier, target: Str) {
  claim every id in steps { (old steps).has(id) or dossier.may_ask(catalog, id) }

  candidates = upstream_of(catalog, dossier.form, target, _ => true)
  add_routes(edit steps, catalog, dossier, [target], lookup => candidates[lookup.id])
}

// Adds the next steps of each chain of usable lookups to these fields.
fn add_routes(
  edit steps: Set<LookupId>,
  catalog: Catalog,
  dossier: Dossier,
  take pending: List<Text>,
  is_usable: fn(Lookup) -> Bool,
) {
  proved require every lookup in catalog.lookups {
    if is_usable(lookup) { dossier.form.is_allowed(lookup) }
  }

  claim every id in steps { (old steps).has(id) or dossier.may_ask(catalog, id) }

  form = dossier.form
  var seen = Set<LookupId>(), reach: Reach? = none  // This is slow to find, and often not needed.
  while pending.pop() is some(field) {
    for id in catalog.givers_of(field) {
      lookup = catalog.lookups[id]
      if not is_usable(lookup) or not seen.add(id) { continue }
      if is_ready(dossier, lookup) {
        if not dossier.is_settled(id) { steps.add(id) }
      } else {
        if reach is none {
          reach = reach_of(catalog, dossier, other => is_usable(other) and is_open(dossier, other))
        }

        if reach is some(found) and not can_make(dossier, found, lookup) { continue }
      }

      // A cross-check also covers the identifiers that were found on the way.
      for need in lookup.needs {
        is_sure = if form.cross_check { form.known.has(need) } else { dossier.has(need) }
        if not is_sure { pending.push(need) }
      }
    }
  }
}

// The lookups that a cross-check of this form makes, if it gets their identifiers.
pub fn cross_checks(catalog: Catalog, form: Form) -> Set<LookupId> {
  var checks = Set<LookupId>()
  for field in form.wanted {
    for id, is_upstream in upstream_of(catalog, form, field, _ => true) {
      if is_upstream { checks.add(id) }
    }
  }

  checks
}

// How long it would take, once a lookup has given these fields, to get the wanted fields and the
// rows that follow from them. `time_of` is none for a lookup that can't be counted on.
pub fn time_after(
  catalog: Catalog,
  dossier: Dossier,
  given: [Text],
  time_of: fn(Lookup) -> Duration?,
) -> Duration {
  form = dossier.form
  times = times_from(catalog, dossier, given.filter(field => is_sought(dossier, field)), time_of)
  var longest = 0s
  for field in form.wanted {
    var time = times.get(field) else continue
    if form.each.has(field) and not dossier.has(field) {
      list = catalog.lists[field]
      row = Dossier.new(form.row_for(field, list, "any item"))
      own = times_from(catalog, row, [list.item], time_of)
      time = time + (row.form.wanted.filter_map(wanted => own.get(wanted)).max() else 0s)
    }

    longest = max(longest, time)
  }

  longest
}

// How long it would take to get each field that follows from `start`, by the fewest steps.
fn times_from(
  catalog: Catalog,
  dossier: Dossier,
  start: [Text],
  time_of: fn(Lookup) -> Duration?,
) -> Map<Text, Duration> {
  var times = Map.of(start, field => (field, 0s))
  while dossier.form.wanted.any(field => is_sought(dossier, field) and not times.has(field)) {
    round = catalog.lookups.filter_map(lookup => {
      ready_at = try lookup.needs.filter_map(need => times.get(need)).max()
      if is_open(dossier, lookup) { (lookup.id, ready_at + try time_of(lookup)) } else { none }
    })

    size = times.size
    for (id, time) in round {
      for field in catalog.lookups[id].gives {
        if is_sought(dossier, field) and not times.has(field) { times[field] = time }
      }
    }

    if times.size == size { break }
  }

  times
}

fn is_sought(dossier: Dossier, field: Str) -> Bool {
  not dossier.has(field) or (dossier.form.cross_check and dossier.form.wanted.has(field))
}

// The identifiers that a form has looked up on its routes to the target.
pub fn identifiers_toward(catalog: Catalog, dossier: Dossier, target: Str) -> List<Pair> {
  // Each was in the key of a lookup that was tried.
  claim every pair in result {
    any id, _ in dossier.outcomes { has_in_key(catalog, dossier, id, pair) }
  }

  // That has the whole key of each one that itself gives the target.
  claim every id, _ in dossier.outcomes {
    if gives_directly(catalog, dossier.form, id, target) {
      every pair: Pair {
        if has_in_key(catalog, dossier, id, pair) { result.has(pair) }
      }
    }
  }

  form = dossier.form
  reach = reach_of(catalog, dossier, lookup => form.may_make(lookup))
  is_on_route = upstream_of(catalog, form, target, lookup => can_make(dossier, reach, lookup))

  var identifiers = List<Pair>()
  for id, _ in dossier.outcomes {
    if not is_on_route[id] { continue }
    key = dossier.key_for(catalog.lookups[id]) else panic("a lookup that was tried has its key")
    identifiers.extend(key)
  }

  identifiers
}

spec fn has_in_key(catalog: Catalog, dossier: Dossier, id: LookupId, pair: Pair) -> Bool {
  catalog.lookups.get(id) is some(lookup) and dossier.key_for(lookup) is some(key) and key.has(pair)
}

spec fn gives_directly(catalog: Catalog, form: Form, id: LookupId, target: Str) -> Bool {
  catalog.lookups.get(id) is some(lookup)
    and form.is_allowed(lookup)
    and lookup.gives.has(target)
    and not lookup.needs.has(target)
}

// Says of each lookup whether it's permitted and could be in a chain of usable ones to the target.
// A chain that starts from the target is no way to it, and none goes back past what's stated.
fn upstream_of(
  catalog: Catalog,
  form: Form,
  target: Str,
  is_usable: fn(Lookup) -> Bool,
) -> List<Bool> {
  claim result.size == catalog.lookups.size
  claim every id, lookup in catalog.lookups {
    if result[id] { form.is_allowed(lookup) }
  }

  claim every id, lookup in catalog.lookups {
    if gives_directly(catalog, form, id, target) and is_usable(lookup) { result[id] }
  }

  var is_upstream = List.filled(catalog.lookups.size, false), pending: List<Text> = [target]
  while pending.pop() is some(field) {
    invariant pending.has(target) or every id, lookup in catalog.lookups {
      if gives_directly(catalog, form, id, target) and is_usable(lookup) { is_upstream[id] }
    }

    for at, id in catalog.givers_of(field) {
      invariant pending.has(target) or every other, giver in catalog.lookups {
        if gives_directly(catalog, form, other, target) and is_usable(giver) {
          is_upstream[other] or (field == target and catalog.givers_of(field)[at..].has(other))
        }
      }

      lookup = catalog.lookups[id]
      if is_upstream[id] or not form.may_make(lookup) or lookup.needs.has(target) { continue }
      if not is_usable(lookup) { continue }

      is_upstream[id] = true
      for need in lookup.needs {
        if not form.known.has(need) { pending.push(need) }
      }
    }
  }

  is_upstream
}
