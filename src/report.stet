// Decides what a form is told about each field, from whatever its dossier holds.
part report_doubts, report_rows, report_sums

import ./amounts
import ./catalog { Catalog, Lookup }
import ./dossier { Dossier, Outcome, Sourced }
import ./facts { Chain, Pair, Value }
import ./form { Form }
import ./reach { Reach, can_get, can_make, reach_of }
import ./unheard { Silence }
import ./upstream

// A field is `disputed` if sources disagree about it, or about an identifier in its chain.
pub type Entry = filled(Sourced) | disputed(Sourced) | missing(Gap)

pub type Gap = no_record | timed_out | unavailable | not_permitted | no_route

pub data Report {
  id: Text,
  fields: Map<Text, Entry>,
  unheard: Map<Text, List<Text>>,  // for a field, the lookups that might yet have disputed it
  disagreements: Map<Text, List<Sourced>>,
  lookups: Map<Text, Outcome>,
}

pub fn report_on(catalog: Catalog, dossier: Dossier) -> Report {
  proved require dossier.keeps_to(catalog)
  claim result.id == dossier.form.id

  // The report has an entry for each wanted field, and for no other.
  claim every field in dossier.form.wanted { result.fields.has(field) }
  claim every field, _ in result.fields { dossier.form.wanted.has(field) }

  // Whatever is known is reported, with a complete chain of sources.
  claim every field, entry in result.fields {
    if entry is :filled(source) | :disputed(source) {
      dossier.backs(field, source) and dossier.value(field) == source.value
    } else {
      not dossier.has(field)
    }
  }

  // A field is disputed if and only if some source gave another value for it, or for a link in its
  // chain.
  claim every _, entry in result.fields {
    if entry is :filled(source) | :disputed(source) {
      (entry is :filled(_)) == is_undisputed(dossier, source.chain)
    }
  }

  // The report lists just the fields that sources differ about and that the form has a use for.
  claim every field: Text {
    result.disagreements.has(field) == must_list(catalog, dossier, field)
  }

  // Those include each link that makes a field disputed.
  claim every _, entry in result.fields {
    if entry is :disputed(source) { shows_disputes(result.disagreements, dossier, source.chain) }
  }

  claim every field, sources in result.disagreements { sources == dossier.sources(field) }

  // Only a cross-checked value is left in doubt, and only by lookups that weren't answered.
  claim has_only_unheard(catalog, dossier, result.fields, result.unheard)

  // It names each of those that gives that field, or a link in its chain.
  claim if dossier.form.cross_check {
    names_the_unheard(catalog, dossier, result.fields, result.unheard)
  }

  // Each gap has its true reason. "No record" means that the field would still be missing even if
  // every permitted lookup that timed out, failed or was never made had succeeded.
  claim every field, entry in result.fields {
    if entry is :missing(gap) { explains(gap, catalog, dossier, field) }
  }

  var fields = Map<Text, Entry>()
  prospects = prospects_of(catalog, dossier)
  for field in dossier.form.wanted { fields[field] = entry_for(dossier, prospects, field) }

  var lookups = Map<Text, Outcome>()
  for id, outcome in dossier.outcomes { lookups[catalog.lookups[id].source] = outcome }

  listed = disagreements(catalog, dossier)
  proof links_are_listed(catalog, dossier, listed)
  doubts = unheard_by_field(catalog, dossier, prospects.owed, fields)
  Report { id: dossier.form.id, fields, unheard: doubts, disagreements: listed, lookups }
}

fn unheard_by_field(
  catalog: Catalog,
  dossier: Dossier,
  owed: Reach,
  fields: Map<Text, Entry>,
) -> Map<Text, List<Text>> {
  claim has_only_unheard(catalog, dossier, fields, result)
  claim if dossier.form.cross_check { names_the_unheard(catalog, dossier, fields, result) }

  var doubts = Map<Text, List<Text>>()
  if not dossier.form.cross_check { return doubts }

  silences = unheard.silences(catalog, dossier, owed)
  for field, entry in fields {
    invariant every done, shown in fields {
      _rest.has(done) or names_the_unheard_for(catalog, dossier, shown, doubts.get(done) else [])
    }

    (:filled(value) | :disputed(value)) = entry else continue
    sources = unheard.bearing_on(silences, value.chain.fields())
    prove names_the_unheard_for(catalog, dossier, entry, sources)
    if not sources.is_empty() { doubts[field] = sources }
  }

  doubts
}

spec fn has_only_unheard(
  catalog: Catalog,
  dossier: Dossier,
  fields: Map<Text, Entry>,
  doubts: Map<Text, List<Text>>,
) -> Bool {
  every field, sources in doubts {
    dossier.form.cross_check
      and fields.get(field) is some(:filled(_) | :disputed(_))
      and sources.size > 0
      and every source in sources { unheard.was_unheard(catalog, dossier, source) }
  }
}

spec fn names_the_unheard(
  catalog: Catalog,
  dossier: Dossier,
  fields: Map<Text, Entry>,
  doubts: Map<Text, List<Text>>,
) -> Bool {
  every field, entry in fields {
    names_the_unheard_for(catalog, dossier, entry, doubts.get(field) else [])
  }
}

spec fn names_the_unheard_for(
  catalog: Catalog,
  dossier: Dossier,
  entry: Entry,
  sources: [Text],
) -> Bool {
  if entry is :filled(value) | :disputed(value) {
    every lookup in catalog.lookups {
      if unheard.is_unheard(dossier, lookup) and gives_a_link(lookup, value.chain) {
        sources.has(lookup.source)
      }
    }
  }
}

spec fn gives_a_link(lookup: Lookup, chain: Chain) -> Bool {
  (any pair in chain.given { lookup.gives.has(pair.field) })
    or any step in chain.steps { lookup.gives.has(step.pair.field) }
}

// Each link of a wanted field's chain is that field, is on the form or was used as an identifier.
proof fn links_are_listed(catalog: Catalog, dossier: Dossier, listed: Map<Text, List<Sourced>>) {
  require dossier.keeps_to(catalog)
  require every field: Text { listed.has(field) == must_list(catalog, dossier, field) }
  claim every field in dossier.form.wanted {
    every source: Sourced {
      if dossier.backs(field, source) { shows_disputes(listed, dossier, source.chain) }
    }
  }
}

fn entry_for(dossier: Dossier, prospects: Prospects, field: Str) -> Entry {
  source = dossier.sources(field).first() else return :missing(prospects.gap_for(field))
  is_disputed = source.chain.given.any(pair => dossier.contradicts(pair))
    or source.chain.steps.any(step => dossier.contradicts(step.pair))
  if is_disputed { :disputed(source) } else { :filled(source) }
}

spec fn must_list(catalog: Catalog, dossier: Dossier, field: Str) -> Bool {
  has_use_for(catalog, dossier, field) and any finding in dossier.findings {
    finding.pair.field == field and not is_unanimous(dossier, field, finding.pair.value)
  }
}

// The field is wanted, is stated on the form, or is an identifier for a lookup that was tried.
spec fn has_use_for(catalog: Catalog, dossier: Dossier, field: Str) -> Bool {
  dossier.form.wanted.has(field) or dossier.form.known.has(field) or any id, _ in dossier.outcomes {
    catalog.lookups.get(id) is some(lookup) and lookup.needs.has(field)
  }
}

spec fn shows_disputes(listed: Map<Text, List<Sourced>>, dossier: Dossier, chain: Chain) -> Bool {
  (every pair in chain.given {
    is_unanimous(dossier, pair.field, pair.value) or listed.has(pair.field)
  })
    and every step in chain.steps {
      is_unanimous(dossier, step.pair.field, step.pair.value) or listed.has(step.pair.field)
    }
}

spec fn is_undisputed(dossier: Dossier, chain: Chain) -> Bool {
  (every pair in chain.given { is_unanimous(dossier, pair.field, pair.value) })
    and (every step in chain.steps { is_unanimous(dossier, step.pair.field, step.pair.value) })
}

spec fn is_unanimous(dossier: Dossier, field: Str, value: Value) -> Bool {
  facts.agree(dossier.form.known.get(field) else value, value)
    and every finding in dossier.findings {
      finding.pair.field != field or facts.agree(finding.pair.value, value)
    }
}

// What a form lacks but could have had, by ever wider sets of lookups.
type Prospects {
  slow: Reach,  // by permitted lookups that ran out of time
  owed: Reach,  // by permitted lookups that weren't answered, for any reason
  permitted: Reach,
  possible: Reach,
}

fn prospects_of(catalog: Catalog, dossier: Dossier) -> Prospects {
  claim is_reach(catalog, dossier, :slow, result.slow)
  claim is_reach(catalog, dossier, :owed, result.owed)
  claim is_reach(catalog, dossier, :permitted, result.permitted)
  claim is_reach(catalog, dossier, :possible, result.possible)

  form = dossier.form
  Prospects {
    slow: reach_of(catalog, dossier, lookup => {
      form.may_make(lookup)
        and dossier.outcomes.get(lookup.id) is none | some(:unanswered | :timed_out)
    }),
    owed: reach_of(catalog, dossier, lookup => {
      form.may_make(lookup) and not dossier.is_answered(lookup.id)
    }),
    permitted: reach_of(catalog, dossier, lookup => form.may_make(lookup)),
    possible: reach_of(catalog, dossier, lookup => form.counts_as_route(lookup)),
  }
}

fn Prospects.gap_for(self, field: Str) -> Gap {
  if @slow.has(field) { return :timed_out }
  if @owed.has(field) { return :unavailable }
  if @permitted.has(field) { return :no_record }
  if @possible.has(field) { :not_permitted } else { :no_route }
}

// No registry that could have been asked for a field has yet to answer when that's "no record".
pub proof fn silence_is_not_absence(
  catalog: Catalog,
  dossier: Dossier,
  lookup: Lookup,
  field: Str,
) {
  require dossier.keeps_to(catalog)
  require catalog.lookups.has(lookup) and is_owed(dossier, lookup) and lookup.gives.has(field)
  require every need in lookup.needs { dossier.has(need) }
  claim report_on(catalog, dossier).fields.get(field) is not some(:missing(:no_record))
}

// A field that a slow registry could have given is called a timeout, and nothing else.
pub proof fn a_timeout_is_called_one(
  catalog: Catalog,
  dossier: Dossier,
  lookup: Lookup,
  field: Str,
) {
  require dossier.keeps_to(catalog)
  require catalog.lookups.has(lookup) and dossier.form.is_allowed(lookup)
  require dossier.outcomes.get(lookup.id) == :timed_out and lookup.gives.has(field)
  require every need in lookup.needs { dossier.has(need) }
  claim if report_on(catalog, dossier).fields.get(field) is some(:missing(gap)) {
    gap is :timed_out
  }
}

// Each of these has all the lookups of the one before, so just one reason fits any gap.
type Lookups = slow | owed | permitted | possible

spec fn is_among(lookups: Lookups, dossier: Dossier, lookup: Lookup) -> Bool {
  match lookups {
    :slow => is_owed(dossier, lookup)
      and dossier.outcomes.get(lookup.id) is not some(:unavailable | :refused)
    :owed => is_owed(dossier, lookup)
    :permitted => dossier.form.is_allowed(lookup)
    :possible => dossier.form.is_subject_of(lookup)
  }
}

// The form may have this lookup, and the registry has given neither a record nor "no record".
spec fn is_owed(dossier: Dossier, lookup: Lookup) -> Bool {
  dossier.form.is_allowed(lookup)
    and dossier.outcomes.get(lookup.id) is not some(:found | :no_record)
}

spec fn explains(gap: Gap, catalog: Catalog, dossier: Dossier, field: Str) -> Bool {
  match gap {
    :timed_out => leads_to(catalog, dossier, :slow, field)
    :unavailable =>
      leads_to(catalog, dossier, :owed, field) and not leads_to(catalog, dossier, :slow, field)
    :no_record =>
      leads_to(catalog, dossier, :permitted, field) and not leads_to(catalog, dossier, :owed, field)
    :not_permitted => leads_to(catalog, dossier, :possible, field)
      and not leads_to(catalog, dossier, :permitted, field)
    :no_route => not leads_to(catalog, dossier, :possible, field)
  }
}

// Some chain of these lookups leads to the field from what the form has.
spec fn leads_to(catalog: Catalog, dossier: Dossier, lookups: Lookups, field: Str) -> Bool {
  every reach: Reach {
    if supposes_success(catalog, dossier, lookups, reach) { can_get(dossier, reach, field) }
  }
}

// `reach` has at least what the form would get if each of these lookups were to succeed.
spec fn supposes_success(
  catalog: Catalog,
  dossier: Dossier,
  lookups: Lookups,
  reach: Reach,
) -> Bool {
  every lookup in catalog.lookups {
    if is_among(lookups, dossier, lookup) and can_make(dossier, reach, lookup) {
      every field in lookup.gives { can_get(dossier, reach, field) }
    }
  }
}

// `reach` has just what these lookups lead to.
spec fn is_reach(catalog: Catalog, dossier: Dossier, lookups: Lookups, reach: Reach) -> Bool {
  supposes_success(catalog, dossier, lookups, reach)
    and every field, _ in reach { leads_to(catalog, dossier, lookups, field) }
}

// A lookup may also give fields that the form has no use for. Those aren't disclosed, even here.
fn disagreements(catalog: Catalog, dossier: Dossier) -> Map<Text, List<Sourced>> {
  claim every field, sources in result { sources == dossier.sources(field) }
  claim every field: Text { result.has(field) == must_list(catalog, dossier, field) }

  var disputed = Map<Text, List<Sourced>>()
  for finding in dossier.findings {
    field = finding.pair.field
    if disputed.has(field) or not dossier.contradicts(finding.pair) { continue }
    is_identifier = dossier.outcomes.any((id, _) => catalog.lookups[id].needs.has(field))
    if is_identifier or dossier.form.known.has(field) or dossier.form.wanted.has(field) {
      disputed[field] = dossier.sources(field)
    }
  }

  disputed
}
