// Plans chains of lookups. A form is planned again whenever something is learned for it, so only
// the next steps are returned. If there are none, nothing more can be found for it.
import ./catalog { Catalog, Lookup, LookupId }
import ./dossier { Dossier }
import ./health { Standing }
import ./reach { Reach, can_make, chains_to, reach_of }
import ./upstream { upstream_of }

// ## One route to each field

// A form's course is `direct` until it has to avoid a failure, and has the chains that it's on.
// From then on it's a `detour`, whose choices are the lookups of the routes that it has left or
// turned to.
pub type Course = direct(planned: Reach) | detour(choices: Set<LookupId>)

pub fn Course.start() -> Course { :direct(Reach()) }

// Returns the lookups that a form needs now, and has the identifiers for. `standings` has an item
// for each registry, and `sent` has the lookups whose calls the form is in.
pub fn Course.next_steps(
  edit self,
  catalog: Catalog,
  dossier: Dossier,
  standings: [Standing],
  sent: Set<LookupId>,
) -> Set<LookupId> {
  claim every id in result { dossier.may_ask(catalog, id) }

  planner = Planner { catalog, dossier, standings, is_useful: leads_to_lacking(catalog, dossier) }
  match edit self {
    :detour(choices) => planner.detour_steps(Reach(), sent, edit choices)
    :direct(planned) => {
      // It keeps to the chains that it has begun, even if another answer has opened a shorter one.
      begun = planner.begun(planned)
      var best = planner.best_chains(begun, avoided: Set())
      if best.any((_, id) => planner.has_failed(id)) {
        var choices = Set.of(best.values())
        steps = planner.detour_steps(begun, sent, edit choices)
        self = :detour(choices)
        return steps
      }

      steps = planner.first_steps(best)
      for field, id in begun { best[field] = id }
      planned = best
      steps
    }
  }
}

// What a form's routes are chosen from.
type Planner {
  catalog: read Catalog,
  dossier: read Dossier,
  standings: [Standing],
  is_useful: List<Bool>,  // for each lookup, since a large catalog is slow to search in full
}

// Says of each lookup whether it gives something on the way to a wanted field that the form lacks.
fn leads_to_lacking(catalog: Catalog, dossier: Dossier) -> List<Bool> {
  var is_useful = List.filled(catalog.lookups.size, false)
  var pending = dossier.form.wanted.filter(field => not dossier.has(field))
  while pending.pop() is some(field) {
    for id in catalog.givers_of(field) {
      if replace(edit is_useful[id], true) { continue }
      pending.append(catalog.lookups[id].needs.filter(need => not dossier.has(need)))
    }
  }

  is_useful
}

fn Planner.has_failed(self, id: LookupId) -> Bool {
  @standings[@catalog.lookups[id].registry].outage() is not none or @dossier.has_fault(id)
}

// The form may make each lookup of these chains, and has had no final answer to any.
spec fn Planner.may_follow(self, chains: Reach) -> Bool {
  every _, id in chains {
    @dossier.may_use(@catalog, id) and not @dossier.is_settled(id)
  }
}

// The planned chains that the form has begun, and that have met no dead end or failure.
fn Planner.begun(self, planned: Reach) -> Reach {
  claim @may_follow(result)

  var begun = Reach()
  for target, _ in planned {
    if begun.has(target) or @dossier.has(target) { continue }

    chain = chains_to(@catalog, @dossier, planned, [target])
    if chain.any((_, id) => has_begun(@dossier, @catalog.lookups[id]))
        and chain.all(
          (_, id) => @dossier.is_open_to(@catalog.lookups[id]) and not @has_failed(id)
        ) {
      for field, id in chain { begun[field] = id }
    }
  }

  begun
}

// The lookup has been tried, or an earlier step has found one of its identifiers.
fn has_begun(dossier: Dossier, lookup: Lookup) -> Bool {
  dossier.outcomes.has(lookup.id)
    or lookup.needs.any(need => dossier.has(need) and not dossier.form.known.has(need))
}

// The shortest chains to the wanted fields that have no avoided lookup, where those that are begun
// count as the shortest.
fn Planner.best_chains(self, begun: Reach, avoided: Set<LookupId>) -> Reach {
  proved require @may_follow(begun)
  claim @may_follow(result)

  var reach = reach_of(@catalog, @dossier, lookup => {
    @is_useful[lookup.id] and not avoided.has(lookup.id) and @dossier.is_open_to(lookup)
  })

  for field, id in begun { reach[field] = id }
  chains_to(@catalog, @dossier, reach, @dossier.form.wanted)
}

// The lookups of these chains that the form has the identifiers for.
fn Planner.first_steps(self, chains: Reach) -> Set<LookupId> {
  proved require @may_follow(chains)
  claim every id in result { @dossier.may_ask(@catalog, id) }

  var steps = Set<LookupId>()
  for _, id in chains {
    if is_ready(@dossier, @catalog.lookups[id]) { steps.add(id) }
  }

  steps
}

fn is_ready(dossier: Dossier, lookup: Lookup) -> Bool {
  lookup.needs.all(need => dossier.has(need))
}

// ## Detours

// A form on a detour waits for all of its choices, and goes with whichever takes it first.
fn Planner.detour_steps(
  self,
  begun: Reach,
  sent: Set<LookupId>,
  edit choices: Set<LookupId>,
) -> Set<LookupId> {
  proved require @may_follow(begun)
  claim every id in result { @dossier.may_ask(@catalog, id) }

  healthy = @avoid_failures(begun, edit choices)
  under_way = @under_way(choices, sent)
  var steps = Set<LookupId>(), undecided = List<Text>()
  for field in @dossier.form.wanted {
    if under_way.has(field) {
      steps.add_all(@first_steps(chains_to(@catalog, @dossier, under_way, [field])))
    } else if healthy.has(field) {
      undecided.push(field)
    } else if not @dossier.has(field) {
      // With no healthy route, there's no telling which registry will be back first.
      add_every_route(edit steps, @catalog, @dossier, field)
    }
  }

  add_routes(edit steps, @catalog, @dossier, undecided, lookup => @is_on_offer(choices, lookup))
  steps
}

// Returns the best chains that have no failure on them. Their lookups become choices, and so do
// those of any better chains that had to be passed over.
fn Planner.avoid_failures(self, begun: Reach, edit choices: Set<LookupId>) -> Reach {
  proved require @may_follow(begun)
  claim @may_follow(result)

  var avoided = choices.filter(id => @has_failed(id))
  loop {
    best = @best_chains(begun, avoided)
    for _, id in best { choices.add(id) }
    failed = best.filter_map((_, id) => if @has_failed(id) { id } else { none })
    if failed.is_empty() { return best }
    avoided.extend(failed)
  }
}

// The fields that the form can expect from the choices that have taken it. A registry that hasn't
// answered since it failed may never do so, so it isn't counted on.
fn Planner.under_way(self, choices: Set<LookupId>, sent: Set<LookupId>) -> Reach {
  claim @may_follow(result)

  if sent.is_empty() { return Reach() }
  reach_of(@catalog, @dossier, lookup => {
    @standings[lookup.registry] is :working
      and @is_on_offer(choices, lookup)
      and (sent.has(lookup.id) or not is_ready(@dossier, lookup))
  })
}

fn Planner.is_on_offer(self, choices: Set<LookupId>, lookup: Lookup) -> Bool {
  @standings[lookup.registry] is not :resting(_)
    and choices.has(lookup.id)
    and @dossier.is_open_to(lookup)
}

// ## Every route

// Returns the lookups that a form needs now, and has the identifiers for, while it follows every
// route. A cross-check does that, and so does a form that's past half time.
pub fn all_steps(catalog: Catalog, dossier: Dossier) -> Set<LookupId> {
  claim every id in result { dossier.may_ask(catalog, id) }

  var steps = Set<LookupId>()
  for field in dossier.form.wanted {
    if dossier.form.cross_check or not dossier.has(field) {
      add_every_route(edit steps, catalog, dossier, field)
    }
  }

  steps
}

fn add_every_route(edit steps: Set<LookupId>, catalog: Catalog, dossier: Dossier, target: Str) {
  claim every id in steps { (old steps).has(id) or dossier.may_ask(catalog, id) }

  candidates = upstream_of(catalog, dossier.form, target, _ => true)
  add_routes(edit steps, catalog, dossier, [target], lookup => candidates[lookup.id])
}

// Adds the next steps of each chain of usable lookups to these fields.
fn add_routes(
  edit steps: Set<LookupId>,
  catalog: Catalog,
  dossier: Dossier,
  take pending: List<Text>,
  is_usable: fn(Lookup) -> Bool,
) {
  proved require every lookup in catalog.lookups {
    if is_usable(lookup) { dossier.form.is_allowed(lookup) }
  }

  claim every id in steps { (old steps).has(id) or dossier.may_ask(catalog, id) }

  form = dossier.form
  var seen = Set<LookupId>(), reach: Reach? = none  // This is slow to find, and often not needed.
  while pending.pop() is some(field) {
    for id in catalog.givers_of(field) {
      lookup = catalog.lookups[id]
      if not is_usable(lookup) or not seen.add(id) { continue }
      if is_ready(dossier, lookup) {
        if not dossier.is_settled(id) { steps.add(id) }
      } else {
        if reach is none {
          reach =
            reach_of(catalog, dossier, other => is_usable(other) and dossier.is_open_to(other))
        }

        if reach is some(found) and not can_make(dossier, found, lookup) { continue }
      }

      // A cross-check also covers the identifiers that were found on the way.
      for need in lookup.needs {
        is_sure = if form.cross_check { form.known.has(need) } else { dossier.has(need) }
        if not is_sure { pending.push(need) }
      }
    }
  }
}
