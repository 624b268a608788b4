// Calls a registry over HTTP. README.md describes the protocol.
import json { Json, RawJson }
import web
import ./batch { Batch, Reply }
import ./catalog { Lookup }
import ./dossier { Answer }
import ./facts { Key, Pair }

data Request is Json { queries: List<Query> }
data Query { key: Map<Text, Text>, purposes: List<Text> }

// Answers are read one at a time, so that a bad one costs only the forms that asked for it.
data Response is Json { answers: List<RawJson> }
data Addressed is Json { key: RawJson }
data Verdict is Json { status: Text, fields: Map<Text, RawJson>? }

pub fn ask(site: web.Site, timeout: Duration, batch: Batch) -> Reply {
  // What's sent is the batch's keys, each with its own purposes, and nothing else. It's sent once.
  claim before web.Client.send(_, _, call) {
    call.body is :json(body)
      and any request: Request { json.spells(body, request) and request.carries(batch) }
  }

  claim web.Client.send.calls.size <= 1
  claim never uses network except [web.Client.send]

  queries = batch.queries.map((key, purposes) => Query { key: facts.by_field(key), purposes })
  body = json.encode(Request { queries })

  // The client mustn't repeat a call by itself, since the throttle wouldn't count that.
  call = web.Request { method: "POST", body: :json(body), effect: :once }
  sent = web.Client { site, timeout }.send("/{batch.lookup.name}", call)
  reply_from(batch.lookup, sent, Clock.now())
}

spec fn Request.carries(self, batch: Batch) -> Bool {
  @queries.size == batch.queries.size and every at, entry in batch.queries.entry_list() {
    @queries[at].purposes == entry.value and facts.is_written_as(entry.key, @queries[at].key)
  }
}

fn reply_from(lookup: Lookup, sent: web.SendResult, now: Moment) -> Reply {
  // Nothing but a 200 can say that there's a record or none. Not even a 404 does.
  claim if result is :answered(_) { sent is :response(response) and response.status == 200 }
  claim if sent is :timed_out { result is :failed(:timed_out, _) }

  match sent {
    :response(response) => match response.status {
      200 => :answered(answers_in(lookup, response.body) else return :failed(:unavailable, none))
      400 | 413 | 422 => :refused
      408 | 504 => :failed(:timed_out, response.retry_after(now))
      else => :failed(:unavailable, response.retry_after(now))
    }
    :too_large(200, _) => :refused  // A smaller batch gets a smaller response.
    :timed_out | :not_sent(:timed_out) | :canceled(_) => :failed(:timed_out, none)
    :too_large(_, _) | :truncated(_, _) | :not_sent(_) | :invalid(_) | :lost(_) =>
      :failed(:unavailable, none)
  }
}

// Answers are matched by the key that they repeat, and never by position. A key is left out if its
// answer can't be read, or if it has two that differ.
fn answers_in(lookup: Lookup, body: [u8]) -> Map<Key, Answer>? {
  var answers = Map<Key, Answer>(), doubtful = Set<Key>()
  for raw in try entries_in(body) {
    key = key_in(lookup, raw) else continue
    if answer_in(lookup, raw) is some(answer) and (answers.get(key) else answer) == answer {
      answers[key] = answer
    } else {
      doubtful.add(key)
    }
  }

  answers.retain((key, _) => not doubtful.has(key))
  answers
}

// This isn't strict, since a repeated name inside one answer would then fail the whole batch.
fn entries_in(body: [u8]) -> List<RawJson>? {
  (json.decode<Response>(body) catch _ { return none }).answers
}

// Only the key is read strictly, so that an answer with a flaw elsewhere still counts against it.
fn repeated_key(raw: RawJson) -> Map<Text, Text>? {
  read<Map<Text, Text>>((try json.try_decode<Addressed>(raw.text())).key.text())
}

fn key_in(lookup: Lookup, raw: RawJson) -> Key? {
  repeated = try repeated_key(raw)
  if repeated.size != lookup.needs.size { return none }

  var key = Key()
  for field in lookup.needs { key.push(Pair { field, value: try repeated.get(field) }) }
  key
}

fn answer_in(lookup: Lookup, raw: RawJson) -> Answer? {
  verdict = try read<Verdict>(raw.text())
  if verdict.status == "no_record" { return :no_record }
  if verdict.status != "found" { return none }

  fields = try verdict.fields
  var record = Map<Text, Text>()
  for field in lookup.gives {
    written = fields.get(field) else continue
    if written.text() == "null" { continue }
    value = try read<Text>(written.text())
    if not value.is_empty() { record[field] = value }
  }

  :record(record)
}

// Strict reading refuses a repeated name, which could make an answer seem to be for another key,
// and half a surrogate pair, which could make two identifiers read alike.
fn read<T: Json + Owned>(text: [u8]) -> T? {
  json.decode_strict<T>(text, ignores_unknown_names: true) catch _ { none }
}
