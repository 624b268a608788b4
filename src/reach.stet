// Finds the fields that chains of lookups could add to what a form has.
import ./catalog { Catalog, Lookup, LookupId }
import ./dossier { Dossier }

// For each field that a form lacks but could get, the last lookup of the shortest chain to it.
pub type Reach = Map<Text, LookupId>

pub fn can_get(dossier: Dossier, reach: Reach, field: Str) -> Bool {
  claim result == (dossier.has(field) or any reached, _ in reach { reached == field })

  reach.has(field) or dossier.has(field)
}

pub fn can_make(dossier: Dossier, reach: Reach, lookup: Lookup) -> Bool {
  claim result == every need in lookup.needs { dossier.has(need) or reach.has(need) }

  lookup.needs.all(field => can_get(dossier, reach, field))
}

// Finds what the usable lookups could add to a dossier, if each of them gave all of its fields.
pub fn reach_of(catalog: Catalog, dossier: Dossier, is_usable: fn(Lookup) -> Bool) -> Reach {
  // No chain is overlooked, however long it is, and none is made up.
  claim is_closed(catalog, dossier, result, is_usable)
  claim is_least(catalog, dossier, result, is_usable)
  claim every _, id in result {
    catalog.lookups.get(id) is some(lookup) and is_usable(lookup)
  }

  // Each round makes the chains one step longer. Within a round, the catalog's order decides.
  var reach = Reach()
  loop {
    invariant is_least(catalog, dossier, reach, is_usable)

    var useful = List<LookupId>()
    for id, lookup in catalog.lookups {
      invariant every earlier in useful {
        earlier < catalog.lookups.size
          and is_usable(catalog.lookups[earlier])
          and can_make(dossier, reach, catalog.lookups[earlier])
      }

      if is_usable(lookup) and adds_to(dossier, reach, lookup) { useful.push(id) }
    }

    if useful.is_empty() { return reach }
    prove every id in useful {
      every field in catalog.lookups[id].gives { is_due(catalog, dossier, field, is_usable) }
    }

    for id in useful {
      invariant is_least(catalog, dossier, reach, is_usable)

      for field in catalog.lookups[id].gives {
        invariant is_least(catalog, dossier, reach, is_usable)

        if not can_get(dossier, reach, field) { reach[field] = id }
      }
    }
  }
}

spec fn is_least(
  catalog: Catalog,
  dossier: Dossier,
  reach: Reach,
  is_usable: fn(Lookup) -> Bool,
) -> Bool {
  every field, _ in reach { is_due(catalog, dossier, field, is_usable) }
}

// Every set of fields that overlooks no chain has this one.
spec fn is_due(
  catalog: Catalog,
  dossier: Dossier,
  field: Str,
  is_usable: fn(Lookup) -> Bool,
) -> Bool {
  every other: Reach {
    if is_closed(catalog, dossier, other, is_usable) { can_get(dossier, other, field) }
  }
}

spec fn is_closed(
  catalog: Catalog,
  dossier: Dossier,
  reach: Reach,
  is_usable: fn(Lookup) -> Bool,
) -> Bool {
  every lookup in catalog.lookups {
    if is_usable(lookup) and can_make(dossier, reach, lookup) {
      every field in lookup.gives { can_get(dossier, reach, field) }
    }
  }
}

fn adds_to(dossier: Dossier, reach: Reach, lookup: Lookup) -> Bool {
  can_make(dossier, reach, lookup) and not lookup.gives.all(field => can_get(dossier, reach, field))
}

// Keeps of `reach` just what's left of its chains to these fields. They're in the targets' order,
// and each runs back from its target.
pub fn chains_to(catalog: Catalog, dossier: Dossier, reach: Reach, targets: [Text]) -> Reach {
  claim every field, id in result { reach.get(field) == id }

  var chains = Reach(), pending = targets.map(target => target[..])
  pending.reverse()
  while pending.pop() is some(field) {
    id = reach.get(field) else continue
    if can_get(dossier, chains, field) { continue }
    chains[field] = id
    for need in catalog.lookups[id].needs { pending.push(need) }
  }

  chains
}
