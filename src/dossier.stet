// One form, and all that has been learned for it. Only this module can add to a dossier, so the
// rules about what may reach a form are here.
import fnv
import json { Json }
import ./catalog { Catalog, ListField, Lookup, LookupId }
import ./facts { Chain, Finding, Key, Pair, Value }
import ./form { Form }

// What a registry said about one key.
pub type Answer = record(Map<Text, Value>) | no_record

// Whether they're the same, but for the order of a list.
pub fn Answer.agrees_with(self, other: Answer) -> Bool {
  claim result == say_the_same(self, other)

  (:record(record), :record(second)) = (self, other) else return self == other
  second.all((field, _) => record.has(field))
    and record.all((field, value) => second.get(field) is some(given) and value.agrees_with(given))
}

pub spec fn say_the_same(one: Answer, other: Answer) -> Bool {
  if one is :record(record) and other is :record(second) {
    (every field, _ in second { record.has(field) }) and every field, value in record {
      second.get(field) is some(given) and facts.agree(value, given)
    }
  } else {
    one is :no_record and other is :no_record
  }
}

pub type Fault = timed_out | unavailable

// What has become of a lookup. One that's `refused` reached a registry that gave no usable answer
// for this key. Unlike a fault, that isn't tried again.
pub table Outcome | is_answer: Bool | is_final: Bool | is_fault: Bool {
  found           | true            | true           | false
  no_record       | true            | true           | false
  refused         | false           | true           | false
  unanswered      | false           | false          | false
  timed_out       | false           | false          | true
  unavailable     | false           | false          | true
}

pub Outcome is Json

pub type Dossier {
  pub readonly form: Form,
  pub readonly findings: List<Finding> = [],
  pub readonly outcomes: Map<LookupId, Outcome> = Map(),
}
  // Everything that was found goes back, step by step, to what's on the form.
  claim facts.is_grounded(@form.known, @findings)
  // Nothing changes what the applicant wrote, or takes back what was found.
  claim every method {
    identical(@form, old @form) and (old @findings).is_prefix_of(@findings)
  }

pub fn Dossier.new(take form: Form) -> Dossier {
  claim identical(result.form, old form)
  claim result.findings.is_empty() and result.outcomes.is_empty()
  claim every catalog: Catalog { result.keeps_to(catalog) }

  Dossier { form }
}

// The value that's used for a field: the applicant's own, or else the first that was found. It
// never changes, so each lookup has one key for as long as the form is open.
pub fn Dossier.value(self, field: Str) -> read Value? {
  claim if @form.known.has(field) {
    result == @form.known[field]
  } else {
    result == @findings.filter(finding => finding.pair.field == field).first()?.pair.value
  }

  if @form.known.get(field) is some(stated) { return stated }
  (try @findings.first_where(finding => finding.pair.field == field)).pair.value
}

// The items of the value that's used for a list.
pub fn Dossier.items(self, list: Str) -> [Text]? {
  claim if result is some(items) {
    @value(list) is some(:list(own)) and own == items
  } else {
    not @has(list)
  }

  :list(items) = try @value(list) else panic("a list's value is checked as it's read")
  items
}

pub fn Dossier.has(self, field: Str) -> Bool {
  claim result
    == (@form.known.has(field) or any finding in @findings { finding.pair.field == field })

  @value(field) is not none
}

pub spec fn Dossier.holds(self, pair: Pair) -> Bool {
  facts.is_stated(@form.known, pair) or facts.is_found(@findings, pair)
}

// Returns none while one of the lookup's identifiers is missing.
pub fn Dossier.key_for(self, lookup: Lookup) -> Key? {
  claim (result is not none) == every need in lookup.needs { @has(need) }
  claim if result is some(key) {
    key.map(pair => pair.field) == lookup.needs and every pair in key { @holds(pair) }
  }

  claim if result is some(key) {
    every pair in key { @value(pair.field) == pair.value }
  }

  var key = Key()
  for field in lookup.needs { key.push(Pair { field, value: try @value(field) }) }
  key
}

// Forms that have the same key for a lookup have the same digest, and others seldom do.
pub fn Dossier.digest_for(self, lookup: Lookup) -> u64 {
  var digest = fnv.hash_64("")
  for field in lookup.needs {
    some(:text(value)) =
      @value(field) else panic("the form has each identifier, and none is a list")
    digest = fnv.hash_64([0xff], fnv.hash_64(value, digest))  // No text has that byte.
  }

  digest
}

pub fn Dossier.is_answered(self, id: LookupId) -> Bool { @outcomes.get(id)?.is_answer else false }
pub fn Dossier.is_settled(self, id: LookupId) -> Bool { @outcomes.get(id)?.is_final else false }
pub fn Dossier.has_fault(self, id: LookupId) -> Bool { @outcomes.get(id)?.is_fault else false }

// Whether the form may make this lookup, and has had no final answer to it.
pub fn Dossier.is_open_to(self, lookup: Lookup) -> Bool {
  @form.may_make(lookup) and not @is_settled(lookup.id)
}

// A second try keeps the fault of the first, until the registry answers.
pub fn Dossier.note_unanswered(edit self, id: LookupId) {
  claim every any_id: LookupId { @is_answered(any_id) == (old self).is_answered(any_id) }
  claim @outcomes.get(id) == ((old @outcomes).get(id) else :unanswered)
  claim @findings == old @findings
  claim every other: LookupId {
    other == id or @outcomes.get(other) == (old @outcomes).get(other)
  }

  claim every catalog: Catalog {
    if @may_use(catalog, id) {
      @keeps_up_with(old self, catalog, id)
        and @may_ask(catalog, id) == (old self).may_ask(catalog, id)
    }
  }

  if not @outcomes.has(id) { @outcomes[id] = :unanswered }
}

pub fn Dossier.note_fault(edit self, id: LookupId, fault: Fault) {
  // A fault never passes for an answer.
  claim not @is_answered(id) and @findings == old @findings
  claim @outcomes.get(id) == if fault is :timed_out { Outcome.timed_out } else { :unavailable }
  claim every other: LookupId {
    other == id or @outcomes.get(other) == (old @outcomes).get(other)
  }

  claim every catalog: Catalog {
    if (old self).may_ask(catalog, id) {
      @keeps_up_with(old self, catalog, id) and @may_ask(catalog, id)
    }
  }

  @outcomes[id] = match fault {
    :timed_out => :timed_out
    :unavailable => :unavailable
  }
}

// The lookup is still unanswered, but its registry is no longer to blame.
pub fn Dossier.withdraw_fault(edit self, id: LookupId) {
  claim not @has_fault(id) and @knows_the_same_as(old self)
  claim every catalog: Catalog {
    if (old self).keeps_to(catalog) { @keeps_to(catalog) }
  }

  if @has_fault(id) { @outcomes[id] = :unanswered }
}

// Takes this form's part of the answers to a batch, which may be for many other forms too.
pub fn Dossier.receive(edit self, lookup: Lookup, answers: Map<Key, Answer>) {
  // All that's added is from the record for this form's own key, and is a field that the catalog
  // lists.
  claim @findings.size >= old @findings.size and @findings[..old @findings.size] == old @findings
  claim every finding in @findings[old @findings.size..] {
    (old self).key_for(lookup) == finding.key and is_from(finding, lookup, answers)
  }

  // Each listed field of that record is added, whatever the form holds already. One that was
  // dropped would become a false "no record", or hide a disagreement.
  claim (old self).key_for(lookup) is some(own) and @has_taken(lookup, own, answers)

  // The lookup counts as answered only if the registry spoke of this key.
  claim @is_answered(lookup.id) == ((old self).key_for(lookup) is some(own) and answers.has(own))
  claim every other: LookupId {
    other == lookup.id or @outcomes.get(other) == (old @outcomes).get(other)
  }

  claim every catalog: Catalog {
    if catalog.lookups.get(lookup.id) == lookup and @may_use(catalog, lookup.id) {
      @keeps_up_with(old self, catalog, lookup.id)
    }
  }

  key = @key_for(lookup) else panic("a lookup is only made once its identifiers are known")
  @outcomes[lookup.id] = match answers.get(key) {
    none => :refused
    some(:no_record) => :no_record
    some(:record(record)) => {
      for field in lookup.gives {
        value = record.get(field) else continue
        @findings.push(Finding { pair: Pair { field, value }, source: lookup.source, key })
      }

      :found
    }
  }
}

// The dossier shows what the answers say of this key, and all of it.
spec fn Dossier.has_taken(self, lookup: Lookup, key: Key, answers: Map<Key, Answer>) -> Bool {
  outcome = @outcomes.get(lookup.id)
  match answers.get(key) {
    none => outcome == :refused
    some(:no_record) => outcome == :no_record
    some(:record(record)) => outcome == :found and every field in lookup.gives {
      if record.get(field) is some(value) {
        any finding in @findings {
          finding.pair.field == field
            and finding.pair.value == value
            and finding.source == lookup.source
            and finding.key == key
        }
      }
    }
  }
}

// Nothing has been learned since then, though lookups may have been tried or have failed.
pub spec fn Dossier.knows_the_same_as(self, earlier: Dossier) -> Bool {
  identical(@form, earlier.form) and @findings == earlier.findings and every id: LookupId {
    if @is_settled(id) or earlier.is_settled(id) { @outcomes.get(id) == earlier.outcomes.get(id) }
  }
}

// All that has been learned since then is what the answers say of this form's own key.
pub spec fn Dossier.has_received(
  self,
  earlier: Dossier,
  lookup: Lookup,
  answers: Map<Key, Answer>,
) -> Bool {
  opaque

  claim if result { identical(@form, earlier.form) }

  identical(@form, earlier.form)
    and earlier.key_for(lookup) is some(own)
    and @has_taken(lookup, own, answers)
    and earlier.findings.is_prefix_of(@findings)
    and (every finding in @findings[earlier.findings.size..] {
      finding.key == own and is_from(finding, lookup, answers)
    })
    and every id: LookupId {
      if id != lookup.id and (@is_settled(id) or earlier.is_settled(id)) {
        @outcomes.get(id) == earlier.outcomes.get(id)
      }
    }
}

spec fn is_from(finding: Finding, lookup: Lookup, answers: Map<Key, Answer>) -> Bool {
  finding.source == lookup.source
    and lookup.gives.has(finding.pair.field)
    and answers.get(finding.key) is some(:record(record))
    and record.get(finding.pair.field) == finding.pair.value
}

// Each lookup that was tried is in the catalog and permitted, and each finding is from one of them.
pub spec fn Dossier.keeps_to(self, catalog: Catalog) -> Bool {
  opaque
  (every id, _ in @outcomes { @may_use(catalog, id) }) and every finding in @findings {
    any id, _ in @outcomes {
      catalog.lookups.get(id) is some(lookup) and could_give(lookup, finding)
    }
  }
}

pub spec fn Dossier.may_use(self, catalog: Catalog, id: LookupId) -> Bool {
  catalog.lookups.get(id) is some(lookup) and @form.is_allowed(lookup)
}

// The lookup is permitted, the form has its identifiers, and it has had no final answer.
pub spec fn Dossier.may_ask(self, catalog: Catalog, id: LookupId) -> Bool {
  opaque

  claim if result { @may_use(catalog, id) and not @is_settled(id) }

  @may_use(catalog, id)
    and not @is_settled(id)
    and every need in catalog.lookups[id].needs { @has(need) }
}

// News of one lookup keeps the dossier to the catalog, and takes no other lookup from the form.
pub spec fn Dossier.keeps_up_with(self, earlier: Dossier, catalog: Catalog, id: LookupId) -> Bool {
  (not earlier.keeps_to(catalog) or @keeps_to(catalog)) and every other: LookupId {
    if other != id and earlier.may_ask(catalog, other) { @may_ask(catalog, other) }
  }
}

spec fn could_give(lookup: Lookup, finding: Finding) -> Bool {
  finding.source == lookup.source
    and lookup.gives.has(finding.pair.field)
    and (every pair in finding.key { lookup.needs.has(pair.field) })
    and every need in lookup.needs {
      any pair in finding.key { pair.field == need }
    }
}

// One source's word for a field.
pub data Sourced { value: Value, chain: Chain }

// The chain has no gap or detour, holds only what this form stated or found, and ends with the
// value.
pub spec fn Dossier.backs(self, field: Str, source: Sourced) -> Bool {
  chain = source.chain
  end = chain.steps.last()?.pair else chain.given.last()
  chain.is_complete()
    and chain.is_lean()
    and (every pair in chain.given { facts.is_stated(@form.known, pair) })
    and (every step in chain.steps { @findings.has(step) })
    and end is some(last)
    and last.field == field
    and last.value == source.value
}

// Whatever is looked up for a row comes from that row's own item.
pub proof fn a_row_starts_from_its_item(
  catalog: Catalog,
  form: Form,
  name: Str,
  list: ListField,
  row: Dossier,
  field: Str,
  source: Sourced,
) {
  require row.form.is_row_for(form, name, list, row.form.id)
  require row.keeps_to(catalog) and row.backs(field, source)
  claim if row.form.row is some(own) and source.chain.steps.first() is some(step) {
    any pair in step.key {
      pair.field == own.item_field and facts.is_stated(row.form.known, pair)
    }
  }

  first = source.chain.steps.first() else return
  prove row.findings.has(first)
  prove any lookup in catalog.lookups { row.form.is_allowed(lookup) and could_give(lookup, first) }
}

// Whether the form or any registry has given another value for the pair's field.
pub fn Dossier.contradicts(self, pair: Pair) -> Bool {
  (@form.known.get(pair.field) is some(stated) and not stated.agrees_with(pair.value))
    or @findings.any(
      other => other.pair.field == pair.field and not other.pair.value.agrees_with(pair.value)
    )
}

// Returns what each source says of a field, starting with the value that's in use.
pub fn Dossier.sources(self, field: Str) -> List<Sourced> {
  claim every source in result { @backs(field, source) }

  claim result.first()?.value == @value(field)

  // No source is left out.
  claim if @form.known.get(field) is some(stated) {
    any source in result { source.value == stated }
  }

  claim every finding in @findings {
    if finding.pair.field == field {
      any source in result {
        source.value == finding.pair.value and source.chain.steps.last() == finding
      }
    }
  }

  var sources = List<Sourced>()
  if @form.known.get(field) is some(value) {
    sources.push(Sourced { value, chain: Chain { given: [Pair { field, value }], steps: [] } })
  }

  for at, finding in @findings {
    if finding.pair.field != field { continue }
    chain = facts.chain_to_last(@form.known, @findings[..at + 1])
    sources.push(Sourced { value: finding.pair.value, chain })
  }

  sources
}
