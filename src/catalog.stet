// Which registry turns which identifiers into which facts, for which purposes, and how fast.
import json { Json }
import time

// The name of a registry or a lookup. A lookup's name is a part of its URL.
pub type Name = Text where is_name(it), "must be letters, digits, _ and -"

pub type FieldNames = List<Text> where not it.is_empty(), "can't be empty"
pub type Count = Int where it >= 1

// Positions in `Catalog.registries` and `Catalog.lookups`.
pub type RegistryId = Size
pub type LookupId = Size

fn is_name(text: Str) -> Bool {
  not text.is_empty() and text.bytes.all(c => c.is_letter() or c.is_digit() or c is '_' | '-')
}

pub data Limits {
  max_batch: Count,       // keys in one call
  max_concurrent: Count,  // calls at once
  max_calls: Count,       // calls in any one `period`
  period: time.Milliseconds = 1s,
  timeout: time.Milliseconds = 2s,
  batch_wait: time.Milliseconds = 20ms,  // how long a lookup waits for others to share its call
}
  where period > 0s, "period_ms must be above 0",
    timeout > 0s, "timeout_ms must be above 0",
    batch_wait >= 0s, "batch_wait_ms can't be negative"

pub Limits is Json {
  period as "period_ms"
  timeout as "timeout_ms"
  batch_wait as "batch_wait_ms"
}

// One thing that a registry can be asked. `purposes` has no default, since it controls access.
pub data Service is Json { name: Name, needs: FieldNames, gives: FieldNames, purposes: List<Text> }

pub data Registry { name: Name, limits: Limits, services: List<Service> }

// A field whose value is a list. Each of its items is a value for the field `item`.
pub data ListField {
  item: Text,
  shares: List<Text> = [],  // the fields that its rows are told, if the form states them
  max_rows: Count = 100,
}

pub ListField is Json { shares as "with" }

pub fn ListField.items_with_rows(self, items: [Text]) -> [Text] { items.first_items(@max_rows) }

pub type Lists = Map<Text, ListField>

// A service, with what the worker has to know about its registry.
pub data Lookup {
  id: LookupId,
  registry: RegistryId,
  source: Text,  // how a report cites it, such as "business/company"
  name: Name,
  needs: List<Text>,
  gives: List<Text>,
  lists: List<Text>,  // those of `gives` that are lists
  purposes: List<Text>,
  max_batch: Count,
}

pub fn Lookup.permits(self, purpose: Str) -> Bool {
  claim result == any listed in @purposes { listed == purpose }

  @purposes.has(purpose)
}

// The lookup has just the purposes, the fields and the limit that are listed for this service.
spec fn Lookup.stands_for(self, registry: Registry, service: Service) -> Bool {
  @name == service.name
    and @source == "{registry.name}/{service.name}"
    and @needs == service.needs
    and @gives == service.gives
    and @purposes == service.purposes
    and @max_batch == registry.limits.max_batch
}

// Lookups keep the order of the catalog file, which is the operator's order of preference.
pub type Catalog {
  pub readonly registries: List<Registry>,
  pub readonly lookups: List<Lookup>,
  pub readonly lists: Lists,
  givers: Map<Text, List<LookupId>>,
}
  // Each lookup is a service of the registry that it's sent to.
  claim every id, lookup in @lookups {
    lookup.id == id
      and @registries.get(lookup.registry) is some(registry)
      and any service in registry.services { lookup.stands_for(registry, service) }
  }
  // No service is left out.
  claim every id, registry in @registries {
    every service in registry.services {
      any lookup in @lookups {
        lookup.registry == id and lookup.stands_for(registry, service)
      }
    }
  }
  // The index has just the lookups that give each field.
  claim every field, ids in @givers {
    every id in ids { @lookups.get(id) is some(lookup) and lookup.gives.has(field) }
  }
  claim every id, lookup in @lookups {
    every field in lookup.gives { is_indexed(@givers, field, id) }
  }

pub type Repeated { what: Text }

pub Repeated is Shown {
  fn text(self) -> Text { "{@what} is listed twice" }
}

pub type BadList { name: Text, reason: Text }

pub BadList is Shown {
  fn text(self) -> Text { "the list {@name} {@reason}" }
}

pub fn Catalog.new(take registries: List<Registry>, take lists: Lists = Map()) -> Catalog {
  claim if succeeds {
    result.registries == old registries and identical(result.lists, old lists)
  }

  claim if succeeds {
    every name, list in result.lists { is_well_made(name, list, result.lists, result.lookups) }
  }

  claim if succeeds {
    every lookup in result.lookups {
      every field in lookup.gives { lookup.lists.has(field) == result.lists.has(field) }
    }
  }

  refuse_repeats("the registry", registries.map(registry => registry.name))

  var lookups = List<Lookup>()
  for registry_id, registry in registries {
    for service in registry.services {
      source = "{registry.name}/{service.name}"
      refuse_repeats("in what {source} needs,", service.needs)
      refuse_repeats("in what {source} gives,", service.gives)
      lookups.push(Lookup {
        id: lookups.size,
        registry: registry_id,
        source,
        name: service.name,
        needs: service.needs,
        gives: service.gives,
        lists: service.gives.filter(field => lists.has(field)),
        purposes: service.purposes,
        max_batch: registry.limits.max_batch,
      })
    }
  }

  refuse_repeats("the lookup", lookups.map(lookup => lookup.source))
  for name, list in lists { check_list(name, list, lists, lookups) }

  givers = index_by_field(lookups)
  Catalog { registries, lookups, lists, givers }
}

fn check_list(name: Str, list: ListField, lists: Lists, lookups: [Lookup]) {
  claim succeeds == is_well_made(name, list, lists, lookups)

  if lookups.first_where(lookup => lookup.needs.has(name)) is some(lookup) {
    fail BadList { name, reason: "can't be an identifier, but {lookup.source} needs it" }
  }

  if lists.has(list.item) {
    fail BadList { name, reason: "can't have the list {list.item} as its item" }
  }

  for field in list.shares {
    if field == list.item {
      fail BadList { name, reason: "can't have its item {field} in with" }
    }

    if lists.has(field) {
      fail BadList { name, reason: "can't have the list {field} in with" }
    }
  }
}

// No key can hold the list, and its rows start from single values, of which the item isn't shared.
spec fn is_well_made(name: Str, list: ListField, lists: Lists, lookups: [Lookup]) -> Bool {
  (every lookup in lookups { not lookup.needs.has(name) })
    and not lists.has(list.item)
    and every field in list.shares { field != list.item and not lists.has(field) }
}

fn index_by_field(lookups: [Lookup]) -> Map<Text, List<LookupId>> {
  claim every field, ids in result {
    every id in ids { lookups.get(id) is some(lookup) and lookup.gives.has(field) }
  }

  claim every id, lookup in lookups {
    every field in lookup.gives { is_indexed(result, field, id) }
  }

  var givers = Map<Text, List<LookupId>>()
  for id, lookup in lookups {
    invariant every done in 0..id {
      every field in lookups[done].gives { is_indexed(givers, field, done) }
    }

    for at, field in lookup.gives {
      invariant every done in 0..id {
        every other in lookups[done].gives { is_indexed(givers, other, done) }
      }

      invariant every other in lookup.gives[..at] { is_indexed(givers, other, id) }

      givers.get_or_insert(field, []).push(id)
    }
  }

  givers
}

spec fn is_indexed(givers: Map<Text, List<LookupId>>, field: Str, id: Int) -> Bool {
  givers.get(field) is some(ids) and any listed in ids { listed == id }
}

pub fn Catalog.givers_of(self, field: Str) -> [LookupId] { @givers.get(field) else [] }

fn refuse_repeats(kind: Str, names: [Text]) {
  var seen = Set<Text>()
  for name in names {
    if not seen.add(name) { fail Repeated { what: "{kind} {name}" } }
  }
}
