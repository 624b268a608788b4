// Reads the catalog file, which is the only place that a registry's address can come from.
import error
import json { Json }
import settings
import system
import web
import ./catalog { Catalog, Limits, Lists, Name, Registry, Service }

pub data CatalogFile is Json { lists: Lists = Map(), registries: List<RegistryEntry> }

data RegistryEntry { name: Name, url: system.Setting, limits: Limits, lookups: List<Service> }

// `sites` has the address of each of the catalog's registries.
pub data Config { catalog: Catalog, sites: List<web.Site> }

pub fn CatalogFile.config(self) -> Config {
  // Each registry has the limits and the lookups that the file lists for it.
  claim if succeeds {
    result.catalog.registries.size == @registries.size
      and result.sites.size == @registries.size
      and every id, entry in @registries {
        registry = result.catalog.registries[id]
        registry.name == entry.name
          and registry.limits == entry.limits
          and registry.services == entry.lookups
      }
  }

  claim if succeeds { identical(result.catalog.lists, @lists) }

  registries = @registries.map(entry => Registry {
    name: entry.name,
    limits: entry.limits,
    services: entry.lookups,
  })

  Config { catalog: Catalog.new(registries, @lists), sites: @registries.map(entry => entry.site()) }
}

fn RegistryEntry.site(self) -> web.Site {
  url = settings.parse_url(@url) else fail error.other("the url of {@name} isn't http or https")
  web.site(url)
}
