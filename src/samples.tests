// A small catalog, and short ways to write forms and answers.
import ./catalog { Catalog, Limits, ListField, Lookup, Registry, Service }
import ./dossier { Answer, Dossier }
import ./facts { Key, Pair, Value }
import ./form { Form }

pub const roomy = Limits { max_batch: 100, max_concurrent: 10, max_calls: 1000 }

// There are two routes from a code to an address, and the one through the tax board is longer.
pub fn sample_catalog(limits: Limits = roomy) -> Catalog {
  Catalog.new([
    Registry {
      name: "business",
      limits,
      services: [service("company", "code", "name address_id", "grant permit")],
    },
    Registry {
      name: "tax",
      limits,
      services: [
        service("vat", "code", "vat_number", "grant"),
        service("payer", "vat_number", "name address_id", "grant"),
        service("turnover", "code year", "turnover", "grant"),
      ],
    },
    Registry {
      name: "land",
      limits,
      services: [service("address", "address_id", "address", "grant permit")],
    },
  ]) catch e {
    panic("{e}")
  }
}

// A board's members have names, as companies do, and a company has a board too.
pub fn list_catalog(limits: Limits = roomy) -> Catalog {
  registries: List<Registry> = [
    Registry {
      name: "business",
      limits,
      services: [
        service("company", "code", "name board", "grant permit"),
        service("role", "code person", "role", "grant"),
      ],
    },
    Registry {
      name: "tax",
      limits,
      services: [
        service("payer", "vat_number", "code board", "grant"),
        service("turnover", "code year", "turnover", "grant"),
      ],
    },
    Registry { name: "people", limits, services: [service("person", "person", "name", "grant")] },
    Registry {
      name: "archive",
      limits,
      services: [service("card", "person", "name code", "grant")],
    },
  ]
  lists = Map<Text, ListField>.of_pairs([
    ("board", ListField { item: "person", shares: ["code"], max_rows: 3 }),
    ("years", ListField { item: "year", shares: ["code"] }),
    ("subsidiaries", ListField { item: "code" }),
  ])
  Catalog.new(registries, lists) catch e { panic("{e}") }
}

// Each route leads from a code to a name, and has a registry for each step. The first route's
// registries and lookups are "a0", "a1" and so on, and the next one's "b0".
pub fn route_catalog(routes: [List<Limits>]) -> Catalog {
  var registries = List<Registry>()
  for at, route in routes {
    for step, limits in route {
      name = step_name(at, step)
      needs = if step == 0 { "code" } else { step_name(at, step - 1) }
      gives = if step == route.size - 1 { "name" } else { name }
      registries.push(Registry { name, limits, services: [service(name, needs, gives, "grant")] })
    }
  }

  Catalog.new(registries) catch e { panic("{e}") }
}

pub fn step_name(route: Int, step: Int) -> Text { "{Char('a' + u8(route))}{step}" }

// The position of the route that a step is on.
pub fn route_of(step_name: Str) -> Int { Int(step_name[0] - 'a') }

pub fn service(name: Str, needs: Str, gives: Str, purposes: Str) -> Service {
  Service { name, needs: words(needs), gives: words(gives), purposes: words(purposes) }
}

pub fn lookup_named(name: Str, catalog: Catalog = sample_catalog()) -> Lookup {
  catalog.lookups.first_where(lookup => lookup.name == name) else panic("no such lookup")
}

fn words(text: Str) -> List<Text> { text.words().map(word => Text(word)) }

// Reads "code=10 year=2026 board=[P1,P2]".
pub fn key(text: Str) -> Key {
  text.words().map(word => {
    (field, value) = word.cut('=')
    Pair { field, value: value_of(value else panic("a pair has an =")) }
  })
}

fn value_of(text: Str) -> Value {
  items = text.strip_prefix("[")?.strip_suffix("]") else return :text(text)
  :list(words(items.replace(",", " ")))
}

pub fn fields(text: Str) -> Map<Text, Value> { facts.by_field(key(text)) }

pub fn sample_form(known: Str, wanted: Str, purpose: Str = "grant") -> Form {
  Form { id: known, purpose, known: fields(known), wanted: words(wanted), deadline: 10s }
}

// Gives the dossier a lookup's answer for its key. An empty text stands for "no record".
pub fn answer(edit dossier: Dossier, name: Str, record: Str, catalog: Catalog = sample_catalog()) {
  lookup = lookup_named(name, catalog)
  own = dossier.key_for(lookup) else panic("the form lacks an identifier")
  reply: Answer = if record.is_empty() { :no_record } else { :record(fields(record)) }
  dossier.receive(lookup, Map.of_pairs([(own, reply)]))
}

pub fn text_of(value: Value) -> Text {
  :text(text) = value else panic("it's a list")
  text
}

// The row for one item of a list in `list_catalog`.
pub fn sample_row(take form: Form, list: Str, item: Str, wanted: Str) -> Dossier {
  form.each[list] = words(wanted)
  Dossier.new(form.row_for(list, list_catalog().lists[list], item))
}
