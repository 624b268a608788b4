// How a report is written as JSON.
import json { Json }
import ./amounts
import ./dossier { Outcome, Sourced }
import ./facts { Chain, Value }
import ./report { Entry, FullReport, Report, Rows, Sum }

pub data WrittenReport is Json {
  id: Text,
  fields: Map<Text, WrittenField>,
  disagreements: Map<Text, List<WrittenSource>>,
  lookups: Map<Text, Outcome>,
}

pub data WrittenRow {
  item: Text,
  fields: Map<Text, WrittenField>,
  disagreements: Map<Text, List<WrittenSource>>,
  lookups: Map<Text, Outcome>,
}

pub data WrittenField {
  status: Text,
  value: Value? = none,
  chain: List<Link>? = none,
  unheard: List<Text>? = none,
  rows: List<WrittenRow>? = none,
  rows_left_out: Size? = none,
  sums: Map<Text, WrittenSum>? = none,
}

pub data WrittenSum { status: Text, value: Text? = none, unheard: List<Text>? = none }

pub data WrittenSource { value: Value, chain: List<Link> }

// A value from the form has the source "form" and no key, and a row's item has the source "list". A
// lookup's source has a slash in it.
pub data Link { field: Text, value: Value, source: Text, key: Map<Text, Value>? = none }

pub fn encode(report: FullReport) -> Text {
  // The line has the report's own statuses, values, chains, unheard lookups, rows and sums, and
  // nothing else.
  claim any written: WrittenReport { json.spells(result, written) and written.shows(report) }

  json.encode_deep(written_report(report)) catch _ { panic("a row has no rows of its own") }
}

fn written_report(report: FullReport) -> WrittenReport {
  claim result.shows(report)

  own = report.own
  WrittenReport {
    id: own.id,
    fields: Map.of_pairs(own.fields.map((field, entry) => {
      (field, written_field(entry, own.unheard.get(field), none).with_rows(report.rows.get(field)))
    })),
    disagreements: written_disagreements(own, none),
    lookups: own.lookups,
  }
}

fn WrittenField.with_rows(take self, rows: read Rows?) -> WrittenField {
  claim identical(result, WrittenField {
    ..old self,
    rows: result.rows,
    rows_left_out: result.rows_left_out,
    sums: result.sums,
  })

  claim result.shows_rows(rows)

  WrittenField {
    ..self,
    rows: rows.map(all => all.reports.map(row => written_row(row, all.item_field))),
    rows_left_out: if rows is some(all) and all.left_out > 0 { all.left_out } else { none },
    sums: rows?.sums.map(written_sums),
  }
}

fn written_sums(sums: Map<Text, Sum>) -> Map<Text, WrittenSum> {
  claim show_sums(result, sums)

  Map.of_pairs(sums.map((field, sum) => (field, written_sum(sum))))
}

fn written_sum(sum: Sum) -> WrittenSum {
  claim result.shows(sum)

  match sum {
    :total(total) => WrittenSum {
      status: if total.is_disputed { "disputed" } else { "filled" },
      value: amounts.written(total.cents),
      unheard: if total.unheard.is_empty() { none } else { total.unheard },
    }
    :too_many_rows => WrittenSum { status: "too_many_rows" }
    :not_an_amount => WrittenSum { status: "not_an_amount" }
    :missing(gap) => WrittenSum { status: gap.name }
  }
}

fn written_row(row: Report, item_field: Str) -> WrittenRow {
  claim result.shows(row, item_field)

  WrittenRow {
    item: row.id,
    fields: Map.of_pairs(row.fields.map((field, entry) => {
      (field, written_field(entry, row.unheard.get(field), item_field))
    })),
    disagreements: written_disagreements(row, item_field),
    lookups: row.lookups,
  }
}

fn written_field(entry: Entry, unheard: read List<Text>?, item_field: Str?) -> WrittenField {
  claim result.shows(entry, item_field) and result.unheard == unheard and result.shows_rows(none)

  match entry {
    :filled(source) => WrittenField {
      status: "filled",
      value: source.value,
      chain: links(source.chain, item_field),
      unheard,
    }
    :disputed(source) => WrittenField {
      status: "disputed",
      value: source.value,
      chain: links(source.chain, item_field),
      unheard,
    }
    :missing(gap) => WrittenField { status: gap.name, unheard }
  }
}

fn written_disagreements(report: Report, item_field: Str?) -> Map<Text, List<WrittenSource>> {
  claim show_disagreements(result, report, item_field)

  Map.of_pairs(report.disagreements.map((field, sources) => {
    (field, sources.map(source => written_source(source, item_field)))
  }))
}

fn written_source(source: Sourced, item_field: Str?) -> WrittenSource {
  WrittenSource { value: source.value, chain: links(source.chain, item_field) }
}

fn links(chain: Chain, item_field: Str?) -> List<Link> {
  claim show_chain(result, chain, item_field)

  given = chain.given.map(pair => Link {
    field: pair.field,
    value: pair.value,
    source: if item_field == pair.field { "list" } else { "form" },
  })

  given + chain.steps.map(step => Link {
    field: step.pair.field,
    value: step.pair.value,
    source: step.source,
    key: facts.by_field(step.key),
  })
}

spec fn WrittenReport.shows(self, report: FullReport) -> Bool {
  own = report.own
  @id == own.id
    and @lookups == own.lookups
    and show_fields(@fields, own, none)
    and (every field, written in @fields { written.shows_rows(report.rows.get(field)) })
    and show_disagreements(@disagreements, own, none)
}

spec fn WrittenField.shows_rows(self, rows: Rows?) -> Bool {
  if rows is some(all) {
    (@rows_left_out else 0) == all.left_out
      and @rows_left_out != 0
      and @rows is some(written)
      and written.size == all.reports.size
      and every at, row in all.reports { written[at].shows(row, all.item_field) }
      and if all.sums is some(sums) {
        @sums is some(shown) and show_sums(shown, sums)
      } else {
        @sums is none
      }
  } else {
    @rows is none and @rows_left_out is none and @sums is none
  }
}

spec fn show_sums(written: Map<Text, WrittenSum>, sums: Map<Text, Sum>) -> Bool {
  opaque
  (every field, _ in written { sums.has(field) })
    and every field, sum in sums { written.get(field) is some(shown) and shown.shows(sum) }
}

spec fn WrittenSum.shows(self, sum: Sum) -> Bool {
  opaque
  (@value is not none) == (sum is :total(_)) and @unheard != [] and match sum {
    :total(total) => @status == (if total.is_disputed { "disputed" } else { "filled" })
      and @value == fixed_point_text(total.cents, 2)
      and (@unheard else []) == total.unheard
    :too_many_rows => @status == "too_many_rows" and @unheard is none
    :not_an_amount => @status == "not_an_amount" and @unheard is none
    :missing(gap) => @status == gap.name and @unheard is none
  }
}

spec fn WrittenRow.shows(self, row: Report, item_field: Str) -> Bool {
  opaque
  @item == row.id
    and @lookups == row.lookups
    and show_fields(@fields, row, item_field)
    and (every _, written in @fields {
      written.rows is none and written.rows_left_out is none and written.sums is none
    })
    and show_disagreements(@disagreements, row, item_field)
}

spec fn show_fields(fields: Map<Text, WrittenField>, report: Report, item_field: Str?) -> Bool {
  (every field, _ in fields { report.fields.has(field) }) and every field, entry in report.fields {
    fields.get(field) is some(written)
      and written.shows(entry, item_field)
      and written.unheard == report.unheard.get(field)
  }
}

spec fn WrittenField.shows(self, entry: Entry, item_field: Str?) -> Bool {
  opaque
  match entry {
    :filled(source) | :disputed(source) => @status
        == (if entry is :filled(_) { "filled" } else { "disputed" })
      and @value == source.value
      and @chain is some(links)
      and show_chain(links, source.chain, item_field)
    :missing(gap) => @status == gap.name and @value is none and @chain is none
  }
}

spec fn show_disagreements(
  listed: Map<Text, List<WrittenSource>>,
  report: Report,
  item_field: Str?,
) -> Bool {
  (every field, _ in listed { report.disagreements.has(field) })
    and every field, sources in report.disagreements {
      listed.get(field) is some(written) and show_sources(written, sources, item_field)
    }
}

spec fn show_sources(written: [WrittenSource], sources: [Sourced], item_field: Str?) -> Bool {
  written.size == sources.size and every at, source in sources {
    written[at].value == source.value and show_chain(written[at].chain, source.chain, item_field)
  }
}

spec fn show_chain(links: [Link], chain: Chain, item_field: Str?) -> Bool {
  opaque
  links.size == chain.given.size + chain.steps.size
    and (every at, pair in chain.given {
      link = links[at]
      link.field == pair.field
        and link.value == pair.value
        and link.source == (if item_field == pair.field { "list" } else { "form" })
        and link.key is none
    })
    and every at, step in chain.steps {
      link = links[chain.given.size + at]
      link.field == step.pair.field
        and link.value == step.pair.value
        and link.source == step.source
        and link.key is some(key)
        and facts.is_written_as(step.key, key)
    }
}
