import ./samples { roomy, service }

test "each lookup has its own service's purposes and fields, and its own registry's limit" {
  catalog = Catalog.new([
    Registry { name: "idle", limits: roomy, services: [] },
    Registry {
      name: "tax",
      limits: Limits { ..roomy, max_batch: 7 },
      services: [
        service("vat", "code", "vat name", "grant"),
        service("debt", "vat year", "debt", ""),
      ],
    },
    Registry { name: "land", limits: roomy, services: [service("vat", "plot", "name", "permit")] },
  ])

  expect catalog.lookups.map(lookup => lookup.source) == ["tax/vat", "tax/debt", "land/vat"]
  expect catalog.lookups.map(lookup => lookup.purposes.join(" ")) == ["grant", "", "permit"]
  expect catalog.lookups.map(lookup => lookup.needs.join(" ")) == ["code", "vat year", "plot"]
  expect catalog.lookups.map(lookup => lookup.gives.join(" ")) == ["vat name", "debt", "name"]
  expect catalog.lookups.map(lookup => lookup.registry) == [1, 1, 2]
  expect catalog.lookups.map(lookup => lookup.max_batch) == [7, 7, 100]
  expect catalog.givers_of("name") == [0, 2] and catalog.givers_of("code").is_empty()
}

test "a purpose has to be listed exactly" {
  expect not samples.lookup_named("vat").permits(each("", "gran", "grants", "Grant", " grant"))
}

test "a name that could stand for two things is refused" {
  vat = service("vat", "code", "vat", "grant")
  tax = Registry { name: "tax", limits: roomy, services: [vat] }
  expect Catalog.new([tax, tax]) fails Repeated { what: "the registry tax" }
  expect Catalog.new([Registry { ..tax, services: [vat, vat] }]) fails Repeated {
    what: "the lookup tax/vat",
  }

  expect Catalog.new([
    Registry { ..tax, services: [service("vat", "code code", "vat", "")] },
  ]) fails Repeated { what: "in what tax/vat needs, code" }
}

expect json.decode_strict<ListField>(`{"item":"person"}`)
  == ListField { item: "person", shares: [], max_rows: 100 }
