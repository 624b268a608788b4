// How a report is written as JSON.
import json { Json }
import ./dossier { Outcome, Sourced }
import ./facts { Chain }
import ./report { Entry, Report }

pub data WrittenReport is Json {
  id: Text,
  fields: Map<Text, WrittenField>,
  disagreements: Map<Text, List<WrittenSource>>,
  lookups: Map<Text, Outcome>,
}

pub data WrittenField { status: Text, value: Text? = none, chain: List<Link>? = none }
pub data WrittenSource { value: Text, chain: List<Link> }

// A value from the form has the source "form" and no key. A lookup's source has a slash in it.
pub data Link { field: Text, value: Text, source: Text, key: Map<Text, Text>? = none }

pub fn encode(report: Report) -> Text {
  json.encode(WrittenReport {
    id: report.id,
    fields: Map.of_pairs(report.fields.map((field, entry) => (field, written_field(entry)))),
    disagreements: Map.of_pairs(report.disagreements.map((field, sources) => {
      (field, sources.map(source => written_source(source)))
    })),
    lookups: report.lookups,
  })
}

fn written_field(entry: Entry) -> WrittenField {
  match entry {
    :filled(source) => WrittenField {
      status: "filled",
      value: source.value,
      chain: links(source.chain),
    }
    :disputed(source) => WrittenField {
      status: "disputed",
      value: source.value,
      chain: links(source.chain),
    }
    :missing(gap) => WrittenField { status: gap.name }
  }
}

fn written_source(source: Sourced) -> WrittenSource {
  WrittenSource { value: source.value, chain: links(source.chain) }
}

fn links(chain: Chain) -> List<Link> {
  given = chain.given.map(pair => Link { field: pair.field, value: pair.value, source: "form" })
  given + chain.steps.map(step => Link {
    field: step.pair.field,
    value: step.pair.value,
    source: step.source,
    key: facts.by_field(step.key),
  })
}
