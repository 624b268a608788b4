// Values, and the chains of sources behind them.
import json { Json }

pub type Value = text(Text) | list(List<Text>)

pub Value is Json { tag = :untagged }

// Returns the value without its repeats, or none if it has the wrong shape or an empty string.
pub fn Value.checked(take self, is_list: Bool) -> Value? {
  claim (result is not none) == match old self {
    :text(text) => not is_list and text != ""
    :list(items) => is_list and every item in items { item != "" }
  }

  claim if result is some(kept) { agree(kept, old self) }
  claim if result is some(:list(items)) {
    every at, item in items { not items[..at].has(item) }
  }

  match take self {
    :text(text) => if is_list or text.is_empty() { none } else { :text(text) }
    :list(items) => if not is_list or items.has("") { none } else { :list(Set.of(items).keys()) }
  }
}

// Two lists agree if they have the same items, in any order.
pub fn Value.agrees_with(self, other: Value) -> Bool {
  claim result == agree(self, other)

  self == other
    or (self is :list(items) and other is :list(others) and Set.of(items) == Set.of(others))
}

pub spec fn agree(one: Value, other: Value) -> Bool {
  if one is :list(items) and other is :list(others) {
    (every item in items { others.has(item) }) and every item in others { items.has(item) }
  } else {
    one == other
  }
}

pub data Pair { field: Text, value: Value }

// The identifiers that a lookup is made with, in the order of its `needs`.
pub type Key = List<Pair>

pub fn by_field(key: Key) -> Map<Text, Value> {
  claim is_written_as(key, result)

  Map.of(key, pair => (pair.field, pair.value))
}

// The JSON object has each of the key's fields, and only the key's own values.
pub spec fn is_written_as(key: Key, object: Map<Text, Value>) -> Bool {
  (every pair in key { object.has(pair.field) }) and every field, value in object {
    any pair in key { pair.field == field and pair.value == value }
  }
}

// A value that a lookup returned for a key.
pub data Finding { pair: Pair, source: Text, key: Key }

// Where one value came from. It starts with what the applicant wrote, and ends with that value.
pub data Chain { given: List<Pair>, steps: List<Finding> }

// The field of each link.
pub fn Chain.fields(self) -> List<Str> {
  claim every pair in @given { result.has(pair.field) }
  claim every step in @steps { result.has(step.pair.field) }

  var fields = List<Str>()
  for pair in @given { fields.push(pair.field) }
  for step in @steps { fields.push(step.pair.field) }
  fields
}

pub spec fn is_stated(known: Map<Text, Value>, pair: Pair) -> Bool {
  known.get(pair.field) == pair.value
}

pub spec fn is_found(findings: [Finding], pair: Pair) -> Bool {
  any finding in findings { finding.pair == pair }
}

// Each finding was looked up by values that are on the form or were found before it.
pub spec fn is_grounded(known: Map<Text, Value>, findings: [Finding]) -> Bool {
  every at, finding in findings {
    every pair in finding.key { is_stated(known, pair) or is_found(findings[..at], pair) }
  }
}

// Every identifier that a step uses is in the chain too, ahead of that step.
pub spec fn Chain.is_complete(self) -> Bool {
  every at, step in @steps {
    every pair in step.key { @given.has(pair) or is_found(@steps[..at], pair) }
  }
}

// The chain shows nothing but the values that led to its end.
pub spec fn Chain.is_lean(self) -> Bool {
  (every at, step in @steps {
    at == @steps.size - 1 or is_used(@steps[at + 1..], step.pair)
  })
    and if @steps.is_empty() {
      @given.size == 1
    } else {
      every pair in @given { is_used(@steps, pair) }
    }
}

pub spec fn is_used(findings: [Finding], pair: Pair) -> Bool {
  any finding in findings { finding.key.has(pair) }
}

// Returns the chain that leads to the last of the findings.
pub fn chain_to_last(known: Map<Text, Value>, findings: [Finding]) -> Chain {
  require findings.size > 0
  proved require is_grounded(known, findings)
  claim result.is_complete() and result.is_lean()
  claim result.steps.last() == findings.last()
  claim every step in result.steps { findings.has(step) }
  claim every pair in result.given { is_stated(known, pair) }

  // Walk back in time. `needed` has the identifiers whose source hasn't been reached yet.
  last = findings.size - 1
  var steps: List<Finding> = [findings[last]], needed = copy findings[last].key
  for at in reverse 0..last {
    invariant every pair in needed { is_stated(known, pair) or is_found(findings[..at], pair) }
    invariant every pair in needed { is_used(steps, pair) }
    invariant every place, step in steps {
      place == steps.size - 1 or is_used(steps[place + 1..], step.pair)
    }

    finding = findings[at]
    if needed.has(finding.pair) and is_first_source(known, findings[..at], finding.pair) {
      needed.retain(pair => pair != finding.pair)
      needed.append(finding.key.filter(pair => not needed.has(pair)))
      steps.insert(0, finding)
    }
  }

  Chain { given: needed, steps }
}

// A finding that only confirms a value is no part of the chains that use the value.
fn is_first_source(known: Map<Text, Value>, earlier: [Finding], pair: Pair) -> Bool {
  known.get(pair.field) != pair.value and not earlier.any(finding => finding.pair == pair)
}
