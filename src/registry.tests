import ./dossier { Dossier }
import ./samples { fields, key, lookup_named, sample_form }

fn reply_to(status: u16, body: [u8] = []) -> Reply {
  response = web.Response { status, body: copy body }
  reply_from(lookup_named("company"), :response(response), Moment.epoch())
}

fn answered(answers: [Str]) -> Map<Key, Answer> {
  :answered(by_key) =
    reply_to(200, `{"answers":[` + answers.join(",") + "]\}") else panic("it failed")
  by_key
}

const kask =
  `{"key":{"code":"10"},"status":"found","fields":{"name":"Kask","address_id":null,"staff":7}}`

const nobody = `{"key":{"code":"11"},"status":"no_record"}`

test "a call carries the keys and their purposes, and nothing else from the forms" {
  var batch = Batch.new(lookup_named("company"))
  expect batch.add(Dossier.new(sample_form("code=11 year=2026", "name")), 9)
  var http = web.FakeHttp { replies: [web.reply(200, `{"answers":[` + nobody + "]\}")] }
  with Http = edit http {
    reply = ask(web.site("https://business.example"), 1s, batch)
    expect reply is :answered(answers) and answers.get(key("code=11")) == :no_record
  }

  expect http.sent[0].body == `{"queries":[{"key":{"code":"11"},"purposes":["grant"]}]}`.bytes
}

test "each key is sent with the purposes of just the forms that asked for it" {
  var batch = Batch.new(lookup_named("company"))
  for (known, purpose) in [
    ("code=10", "grant"),
    ("code=11", "permit"),
    ("code=12", "permit"),
    ("code=12", "grant"),
    ("code=10", "grant"),
  ] {
    expect batch.add(Dossier.new(sample_form(known, "name", purpose)), 9)
  }

  var http = web.FakeHttp { replies: [web.reply(503, "")] }
  with Http = edit http { _ = ask(web.site("https://business.example"), 1s, batch) }

  queries: [Str] = [
    `{"key":{"code":"10"},"purposes":["grant"]}`,
    `{"key":{"code":"11"},"purposes":["permit"]}`,
    `{"key":{"code":"12"},"purposes":["permit","grant"]}`,
  ]
  expect http.sent.map(sent => sent.body.utf8_lossy())
    == [`{"queries":[` + queries.join(",") + "]\}"]
}

test "answers are matched by key" {
  answers = answered([nobody, kask, kask])
  expect answers.size == 2
  expect answers[key("code=10")] == :record(fields("name=Kask"))
  expect answers[key("code=11")] == :no_record
}

test "a doubtful answer is left out, and spares the others" {
  doubtful = each(
    `{"key":{"code":"11"},"status":"timeout"}`,
    `{"key":{"code":"11"}}`,
    `{"key":{"code":"11"},"status":"found"}`,
    `{"key":{"code":"11"},"status":"found","fields":{"name":7}}`,
    `{"key":{"code":"11"},"status":"found","fields":{"name":["Tamm"]}}`,
    `{"key":{"code":"11"},"status":"found","fields":{"name":[]}}`,
    `{"key":{"code":"11","branch":"2"},"status":"no_record"}`,
    `{"key":{"code":"11"},"status":"no_record"},{"key":{"code":"11"},"status":"found","fields":{}}`,
    `{"key":{"code":"11"},"status":"found","fields":{"name":"Tamm","name":"Saar"}}`,
    `{"key":{"code":"11"},"status":"found","status":"no_record"}`,
    `{"key":{"code":"11"},"status":"found","fields":{"a":1,"a":2}},` + nobody,
    `{"key":{"code":"11","code":"10"},"status":"no_record"}`,
    `{"key":{"code":"11"},"key":{"code":"10"},"status":"no_record"}`,
    `{"key":{"code":"11"},"status":"found","fields":{"name":"\ud800"}}`,
    `{"key":{"code":"\ud800"},"status":"no_record"}`,
    `{"key":{"code":11},"status":"no_record"}`,
    `{"key":null,"status":"no_record"}`,
    `{"status":"no_record"}`,
    "7",
  )
  expect answered([doubtful, kask]).keys() == [key("code=10")]
}

test "a record in Latin-1 costs only its own key" {
  latin_1 =
    concat([`{"key":{"code":"11"},"status":"found","fields":{"name":"Tamm O`, [0xDC], `"}}`])
  expect reply_to(200, concat([`{"answers":[`, latin_1, ",", kask, "]\}"])) is :answered(answers)
    and answers.keys() == [key("code=10")]
}

test "an error is never taken for a lack of records" {
  expect reply_to(each(204, 301, 401, 404, 500)) == :failed(:unavailable, none)
  expect reply_to(each(429, 503)) == :down(none)
  expect reply_to(200, each("", "\{\}", "<html>", `{"answers":[`)) == :failed(:unavailable, none)
  expect reply_to(200, each(`{"answers":null}`, `{"answers":[],"answers":[]}`))
    == :failed(:unavailable, none)
  expect reply_to(504) == :failed(:timed_out, none)
  expect reply_to(400) == :refused
}

test "a call that broke is never taken for a lack of records" {
  company = lookup_named("company")
  expect reply_from(company, :too_large(200, :body), Moment.epoch()) == :refused
  expect reply_from(company, :too_large(503, :body), Moment.epoch()) == :failed(:unavailable, none)
  expect reply_from(company, :not_sent(:peer_closed), Moment.epoch()) == :down(none)
  expect reply_from(company, :timed_out, Moment.epoch()) == :failed(:timed_out, none)
  expect reply_from(company, :truncated(200, :timed_out), Moment.epoch())
    == :failed(:timed_out, none)
  expect reply_from(company, :truncated(200, :ended_early), Moment.epoch())
    == :failed(:unavailable, none)
  expect reply_to(408) == :failed(:timed_out, none) and reply_to(each(413, 422)) == :refused
}

test "a response over 16 MB is refused, even if its start can be read" {
  var batch = Batch.new(lookup_named("company"))
  expect batch.add(Dossier.new(sample_form("code=11", "name")), 9)
  body = `{"answers":[` + nobody + "]\}" + " ".repeat(16 << 20)
  with Http = web.FakeHttp { replies: [web.reply(200, body)] } {
    expect ask(web.site("https://business.example"), 1s, batch) == :refused
  }
}

// ## Lists

// The answer for a key that has an item in the response for each of these boards.
fn answer_with(boards: [Str]) -> Answer? {
  lookup = Lookup { ..lookup_named("company"), gives: ["name", "board"], lists: ["board"] }
  items =
    boards.map(board => `{"key":{"code":"11"},"status":"found","fields":{"board":` + board + "}}")
  body = `{"answers":[` + items.join(",") + "," + kask + "]}"
  answers = answers_in(entries_in(lookup, body) else panic("it isn't a response"))
  expect answers[key("code=10")] == :record(fields("name=Kask"))
  answers.get(key("code=11"))
}

fn board_of(items: [Text]) -> Answer { :record(Map.of_pairs([("board", Value.list(items))])) }

test "a record's list loses its repeats, and an empty one is a value" {
  expect answer_with([`["P2", "P1", "P2"]`]) == board_of(["P2", "P1"])
  expect answer_with(["[]"]) == board_of([])
  expect answer_with([each("null", `""`)]) == :record(Map())
}

test "a list of any other shape costs only its own key" {
  board = each(`"P1"`, "7", "\{}", `["P1",""]`, `["P1",null]`, "[7]", `[["P1"]]`, `["\ud800"]`)
  expect answer_with([board]) is none
}

test "two answers for a key only differ if their lists have different items" {
  expect answer_with([`["P2","P1"]`, `["P1","P2"]`]) == board_of(["P2", "P1"])
  expect answer_with([`["P2","P1"]`, each(`["P1"]`, "[]", "null")]) is none
  expect answer_with(["null", "[]"]) is none
}

// ## Generated responses, against a plain model

// Identifiers that careless reading would confuse, and how each is written in JSON.
table Spelling | value: Str | written: Str {
  one          | "1"        | `"1"`
  escaped      | "1"        | `"\u0031"`
  padded       | "01"       | `"01"`
  spaced       | "1 "       | `"1 "`
}

// What an item says, and the turnover that it stands for. An empty one is a record without that.
table Saying | written: Str                                     | turnover: Str? {
  low        | `"status":"found","fields":{"turnover":"5","owner":"Mari"}` | "5"
  high       | `"fields":{"turnover":"9"},"note":[],"status":"found"` | "9"
  null       | `"status":"found","fields":{"turnover": null }`  | ""
  blank      | `"status":"found","fields":{"turnover":""}`      | ""
  nothing    | `"status":"no_record","fields":{"turnover":"5"}` | "no record"
  garbled    | `"status":"found","fields":{"turnover":5}`       | none
  late       | `"status":"timeout"`                             | none
}

data Item { code: Spelling, year: Spelling, is_year_first: Bool, saying: Saying }

fn Item.json(self) -> Text {
  (code, year) = (`"code":` + @code.written, `"year":` + @year.written)
  identifiers = if @is_year_first { "{year},{code}" } else { "{code},{year}" }
  `{"key":{` + identifiers + "\}," + @saying.written + "\}"
}

test "each key gets what the response says of that key, and nothing from another" (
  items: List<Item>,
) {
  body = `{"answers":[` + items.map(item => item.json()).join(",") + "]\}"
  sent = web.SendResult.response(web.Response { status: 200, body: copy body.bytes })
  :answered(answers) =
    reply_from(lookup_named("turnover"), sent, Moment.epoch()) else panic("it failed")

  var expected = Map<Key, Answer>()
  for item in items {
    turnover = item.saying.turnover else continue
    same_key = items.filter(
      other => other.code.value == item.code.value and other.year.value == item.year.value
    )
    if same_key.any(other => other.saying.turnover != turnover) { continue }
    own: Key = [
      Pair { field: "code", value: :text(item.code.value) },
      Pair { field: "year", value: :text(item.year.value) },
    ]
    expected[own] = match turnover {
      "no record" => :no_record
      "" => :record(Map())
      else => :record(fields("turnover={turnover}"))
    }
  }

  expect answers == expected
}

// A place in an item that holds text, and what comes before and after that.
table Place          | before: Str                                | after: Str {
  identifier         | `{"key":{"code":"11`                       | `"},"status":"no_record"}`
  status             | `{"key":{"code":"11"},"status":"no_record` | `"}`
  listed             | `{"key":{"code":"11"},"status":"found","fields":{"name":"` | `"}}`
  after_half_a_pair  | `{"key":{"code":"11"},"status":"found","fields":{"name":"\ud83d` | `"}}`
  before_half_a_pair | `{"key":{"code":"11"},"status":"found","fields":{"name":"` | `\ude00"}}`
  unlisted           | `{"key":{"code":"11"},"status":"found","fields":{"name":"Tamm","owner":"` | `"}}`
}

type OddBytes = List<u8> where not it.is_empty()

test "whatever bytes an item's text has, no value is garbled and no other key suffers" (
  drawn: OddBytes,
) {
  place = each(Place.all)
  odd = drawn.map(byte => byte | 0x80)
  neighbor = `{"key":{"code":"12"},"status":"found","fields":{"name":"Õun"}}`
  body = concat([`{"answers":[`, place.before, odd, place.after, ",", neighbor, "]\}"])

  var expected = Map.of_pairs([(key("code=12"), Answer.record(fields("name=Õun")))])
  match (place, odd.utf8()) {
    (:unlisted, _) => expected[key("code=11")] = :record(fields("name=Tamm"))
    (:listed, some(text)) => expected[key("code=11")] = :record(fields("name={text}"))
    (:identifier, some(text)) => expected[key("code=11{text}")] = :no_record
    else => {}
  }

  expect reply_to(200, body) == :answered(expected)
}
