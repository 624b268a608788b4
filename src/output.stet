// How a report is written as JSON.
import json { Json }
import ./dossier { Outcome, Sourced }
import ./facts { Chain, Value }
import ./report { Entry, Report }

pub data WrittenReport is Json {
  id: Text,
  fields: Map<Text, WrittenField>,
  disagreements: Map<Text, List<WrittenSource>>,
  lookups: Map<Text, Outcome>,
}

pub data WrittenField {
  status: Text,
  value: Value? = none,
  chain: List<Link>? = none,
  unheard: List<Text>? = none,
}

pub data WrittenSource { value: Value, chain: List<Link> }

// A value from the form has the source "form" and no key. A lookup's source has a slash in it.
pub data Link { field: Text, value: Value, source: Text, key: Map<Text, Value>? = none }

pub fn encode(report: Report) -> Text {
  // The line has the report's own statuses, values, chains and unheard lookups, and nothing else.
  claim any written: WrittenReport { json.spells(result, written) and written.shows(report) }

  json.encode(written_report(report))
}

fn written_report(report: Report) -> WrittenReport {
  claim result.shows(report)

  WrittenReport {
    id: report.id,
    fields: Map.of_pairs(
      report.fields.map((field, entry) => (field, written_field(entry, report.unheard.get(field))))
    ),
    disagreements: Map.of_pairs(report.disagreements.map((field, sources) => {
      (field, sources.map(source => written_source(source)))
    })),
    lookups: report.lookups,
  }
}

fn written_field(entry: Entry, unheard: read List<Text>?) -> WrittenField {
  claim result.shows(entry) and result.unheard == unheard

  match entry {
    :filled(source) => WrittenField {
      status: "filled",
      value: source.value,
      chain: links(source.chain),
      unheard,
    }
    :disputed(source) => WrittenField {
      status: "disputed",
      value: source.value,
      chain: links(source.chain),
      unheard,
    }
    :missing(gap) => WrittenField { status: gap.name, unheard }
  }
}

fn written_source(source: Sourced) -> WrittenSource {
  WrittenSource { value: source.value, chain: links(source.chain) }
}

fn links(chain: Chain) -> List<Link> {
  claim show_chain(result, chain)

  given = chain.given.map(pair => Link { field: pair.field, value: pair.value, source: "form" })
  given + chain.steps.map(step => Link {
    field: step.pair.field,
    value: step.pair.value,
    source: step.source,
    key: facts.by_field(step.key),
  })
}

spec fn WrittenReport.shows(self, report: Report) -> Bool {
  @id == report.id
    and @lookups == report.lookups
    and (every field, _ in @fields { report.fields.has(field) })
    and (every field, entry in report.fields {
      @fields.get(field) is some(written)
        and written.shows(entry)
        and written.unheard == report.unheard.get(field)
    })
    and (every field, _ in @disagreements { report.disagreements.has(field) })
    and every field, sources in report.disagreements {
      @disagreements.get(field) is some(written) and show_sources(written, sources)
    }
}

spec fn WrittenField.shows(self, entry: Entry) -> Bool {
  opaque
  match entry {
    :filled(source) | :disputed(source) => @status
        == (if entry is :filled(_) { "filled" } else { "disputed" })
      and @value == source.value
      and @chain is some(links)
      and show_chain(links, source.chain)
    :missing(gap) => @status == gap.name and @value is none and @chain is none
  }
}

spec fn show_sources(written: [WrittenSource], sources: [Sourced]) -> Bool {
  written.size == sources.size and every at, source in sources {
    written[at].value == source.value and show_chain(written[at].chain, source.chain)
  }
}

spec fn show_chain(links: [Link], chain: Chain) -> Bool {
  opaque
  links.size == chain.given.size + chain.steps.size
    and (every at, pair in chain.given {
      link = links[at]
      link.field == pair.field
        and link.value == pair.value
        and link.source == "form"
        and link.key is none
    })
    and every at, step in chain.steps {
      link = links[chain.given.size + at]
      link.field == step.pair.field
        and link.value == step.pair.value
        and link.source == step.source
        and link.key is some(key)
        and facts.is_written_as(step.key, key)
    }
}
