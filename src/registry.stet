// Calls a registry over HTTP. README.md describes the protocol.
import json { Json, RawJson }
import web
import ./batch { Batch, Reply }
import ./catalog { Lookup }
import ./dossier { Answer }
import ./facts { Key, Pair, Value }

data Request is Json { queries: List<Query> }
data Query { key: Map<Text, Value>, purposes: List<Text> }

// Answers are read one at a time, so that a bad one costs only the forms that asked for it.
data Response is Json { answers: List<RawJson> }
data Addressed is Json { key: RawJson }
data Verdict is Json { status: Text, fields: Map<Text, RawJson>? }

// One item of a response. `answer` is none if only the key could be read.
data Entry { key: Key, answer: Answer? }

pub fn ask(site: web.Site, timeout: Duration, batch: Batch) -> Reply {
  // What's sent is the batch's keys, each with its own purposes, and nothing else. It's sent once.
  claim before web.Client.send(_, _, call) {
    call.body is :json(body)
      and any request: Request { json.spells(body, request) and request.carries(batch) }
  }

  // It goes to the batch's own lookup, with no headers of ours, and isn't repeated or redirected.
  claim before web.Client.send(client, path, call) {
    identical(client, web.Client { site, timeout })
      and identical(path, path_for_claim(batch.lookup))
      and call.headers.is_empty()
      and call.effect is :once
      and call.max_redirects == 0
  }

  claim web.Client.send.calls.size <= 1
  claim if result is :answered(answers) {
    last web.Client.send returned sent
      and sent is :response(response)
      and entries_in(batch.lookup, response.body) is some(entries)
      and are_answers_in(entries, answers)
  }

  claim never uses network except [web.Client.send]

  queries = batch.queries.map((key, purposes) => Query { key: facts.by_field(key), purposes })
  body = json.encode(Request { queries })

  // The client mustn't repeat a call by itself, since the throttle wouldn't count that. An error's
  // status and Retry-After are wanted even if its body is cut off.
  call = web.Request { method: "POST", body: :json(body), effect: :once, truncate_body: true }
  sent = web.Client { site, timeout }.send("/{batch.lookup.name}", call)
  reply_from(batch.lookup, sent, Clock.now())
}

// A claim can't write out a Url. The code has its own, so that one slip can't change both.
fn path_for_claim(lookup: Lookup) -> Url { "/{lookup.name}" }

spec fn Request.carries(self, batch: Batch) -> Bool {
  @queries.size == batch.queries.size and every at, entry in batch.queries.entry_list() {
    @queries[at].purposes == entry.value and facts.is_written_as(entry.key, @queries[at].key)
  }
}

fn reply_from(lookup: Lookup, sent: web.SendResult, now: Moment) -> Reply {
  // Nothing but a 200 can say that there's a record or none. Not even a 404 does.
  claim if result is :answered(_) { sent is :response(response) and response.status == 200 }
  claim (result is :failed(:timed_out, _)) == is_too_slow(sent)
  claim if sent is :response(response) and response.status == 200 {
    if response.truncated {
      result is :refused
    } else if entries_in(lookup, response.body) is some(entries) {
      result is :answered(answers) and are_answers_in(entries, answers)
    } else {
      result is :failed(:unavailable, _)
    }
  }

  match sent {
    :response(response) => match response.status {
      200 if response.truncated => :refused  // A smaller batch gets a smaller response.
      200 => {
        entries = entries_in(lookup, response.body) else return :failed(:unavailable, none)
        :answered(answers_in(entries))
      }
      400 | 413 | 422 => :refused
      408 | 504 => :failed(:timed_out, response.retry_after(now))
      429 | 503 => :down(response.retry_after(now))
      else => :failed(:unavailable, response.retry_after(now))
    }
    :too_large(200, _) => :refused
    :timed_out | :not_sent(:timed_out) | :canceled(_) => :failed(:timed_out, none)
    :truncated(200, :timed_out | :stalled | :out_of_time) => :failed(:timed_out, none)
    :not_sent(_) => :down(none)
    :too_large(_, _) | :truncated(_, _) | :invalid(_) | :lost(_) => :failed(:unavailable, none)
  }
}

// Time ran out before the call was sent, before a response began or partway through its answers.
spec fn is_too_slow(sent: web.SendResult) -> Bool {
  sent is :not_sent(:timed_out) | :timed_out | :canceled(_)
    or sent is :truncated(200, :timed_out | :stalled | :out_of_time)
    or (sent is :response(response) and response.status is 408 | 504)
}

// Answers are matched by the key that they repeat, and never by position. A key is left out if its
// answer can't be read, or if it has two that differ.
fn answers_in(take entries: List<Entry>) -> Map<Key, Answer> {
  claim are_answers_in(old entries, result)

  var answers = Map<Key, Answer>(), doubtful = Set<Key>()
  for at, entry in take entries {
    invariant every key, answer in answers {
      any seen in (old entries)[..at] { seen.key == key and identical(seen.answer, some(answer)) }
    }

    invariant every seen in (old entries)[..at] {
      doubtful.has(seen.key) or (answers.get(seen.key) is some(answer) and seen.says(answer))
    }

    invariant every key in doubtful { is_in_doubt(old entries, key) }

    Entry { key, answer } = take entry
    if answers.get(key) is some(earlier) {
      if not (answer is some(later) and later.agrees_with(earlier)) { doubtful.add(key) }
    } else if take answer is some(first) {
      answers[key] = first
    } else {
      doubtful.add(key)
    }
  }

  answers.retain((key, _) => not doubtful.has(key))
  answers
}

spec fn are_answers_in(entries: [Entry], answers: Map<Key, Answer>) -> Bool {
  // A key's answer comes from an entry that repeats that key, and no such entry says otherwise.
  are_own = every key, answer in answers {
    (any entry in entries { entry.key == key and entry.answer == answer })
      and every entry in entries {
        if entry.key == key { entry.says(answer) }
      }
  }

  // A key is only left out because of its own entries.
  are_own and every entry in entries { answers.has(entry.key) or is_in_doubt(entries, entry.key) }
}

spec fn is_in_doubt(entries: [Entry], key: Key) -> Bool {
  any one in entries {
    one.key == key
      and if one.answer is some(answer) {
        any other in entries { other.key == key and not other.says(answer) }
      }
  }
}

spec fn Entry.says(self, answer: Answer) -> Bool {
  @answer is some(own) and dossier.say_the_same(own, answer)
}

fn entries_in(lookup: Lookup, body: [u8]) -> List<Entry>? {
  // Each entry has the key and the answer of one item in the response, and none is passed over.
  claim (result is none) == (items_in(body) is none)
  claim if result is some(entries) and items_in(body) is some(items) {
    (every entry in entries {
      any raw in items {
        key_in(lookup, raw) == entry.key and identical(answer_in(lookup, raw), entry.answer)
      }
    })
      and every raw in items {
        if key_in(lookup, raw) is some(key) {
          any entry in entries {
            key == entry.key and identical(answer_in(lookup, raw), entry.answer)
          }
        }
      }
  }

  var entries = List<Entry>()
  for raw in try items_in(body) {
    key = key_in(lookup, raw) else continue
    entries.push(Entry { key, answer: answer_in(lookup, raw) })
  }

  entries
}

// This isn't strict, since a repeated name inside one answer would then fail the whole batch.
fn items_in(body: [u8]) -> List<RawJson>? {
  (json.decode<Response>(mark_stray_bytes(body)) catch _ { return none }).answers
}

// A byte that isn't UTF-8 would fail the whole batch too. So it becomes half a surrogate pair,
// which `read` refuses in just the text that has it. The spaces keep that from joining another
// escape.
fn mark_stray_bytes(body: [u8]) -> List<u8> {
  claim if body.utf8() is not none { result == body }

  if body.utf8() is not none { return copy body }

  var marked = List<u8>(), at = 0
  while at < body.size {
    if body.decode_char(at) is some((_, size)) {
      marked.extend(body[at..at + size])
      at += size
    } else {
      marked.extend(` \ud800 `)
      at += 1
    }
  }

  marked
}

// Only the key is read strictly, so that an answer with a flaw elsewhere still counts against it.
fn repeated_key(raw: RawJson) -> Map<Text, Value>? {
  read<Map<Text, Value>>((try json.try_decode<Addressed>(raw.text())).key.text())
}

fn key_in(lookup: Lookup, raw: RawJson) -> Key? {
  // An entry is for a key only if it repeats each of that key's identifiers, and no others.
  claim if result is some(key) {
    key.map(pair => pair.field) == lookup.needs
      and repeated_key(raw) is some(repeated)
      and (every pair in key { repeated.get(pair.field) == pair.value })
      and facts.is_written_as(key, repeated)
  }

  claim if repeated_key(raw) is some(repeated)
      and every field: Text { repeated.has(field) == lookup.needs.has(field) } {
    result is not none
  }

  repeated = try repeated_key(raw)
  if not repeated.all((field, _) => lookup.needs.has(field)) { return none }

  var key = Key()
  for field in lookup.needs { key.push(Pair { field, value: try repeated.get(field) }) }
  key
}

fn answer_in(lookup: Lookup, raw: RawJson) -> Answer? {
  // There's no record only if the entry says so.
  claim (result is some(:no_record)) == (read<Verdict>(raw.text())?.status == "no_record")

  // A record has each listed field that the entry has a value for, and nothing else.
  claim if result is some(:record(record)) {
    read<Verdict>(raw.text()) is some(verdict)
      and verdict.status == "found"
      and verdict.fields is some(fields)
      and every field: Text {
        record.get(field)
          == if lookup.gives.has(field) { value_in(lookup, fields, field) } else { none }
      }
  }

  verdict = try read<Verdict>(raw.text())
  if verdict.status == "no_record" { return :no_record }
  if verdict.status != "found" { return none }

  fields = try verdict.fields
  var record = Map<Text, Value>()
  for field in lookup.gives {
    written = fields.get(field) else continue
    if written.text() == "null" { continue }
    value = try read<Value>(written.text())
    if value is :text("") { continue }
    record[field] = try value.checked(lookup.lists.has(field))
  }

  :record(record)
}

spec fn value_in(lookup: Lookup, fields: Map<Text, RawJson>, field: Str) -> Value? {
  written = (try fields.get(field)).text()
  if written != "null" and read<Value>(written) is some(value) {
    value.checked(lookup.lists.has(field))
  } else {
    none
  }
}

// Strict reading refuses a repeated name, which could make an answer seem to be for another key,
// and half a surrogate pair, which could make two identifiers read alike.
fn read<T: Json + Owned>(text: [u8]) -> T? {
  json.decode_strict<T>(text, ignores_unknown_names: true) catch _ { none }
}
