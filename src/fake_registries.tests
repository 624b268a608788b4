// The registries of demo/catalog.json, for tests that run the real main. They check every call
// against the catalog's permissions and limits, which are written out again here.
import json { Json }
import server/scenarios { FakeResponse, PeerRequest, Peers, peer_address }
import ./facts { Value }
import ./main
import ./output { WrittenReport }

const demo_catalog: [u8] = embed "../demo/catalog.json"

pub table Office | max_batch: Int | max_concurrent: Int | max_calls: Int {
  business       | 3              | 2                   | 5
  tax            | 10             | 1                   | 10
  land           | 5              | 2                   | 10
  people         | 4              | 2                   | 10
}

const latency_ms = 30

// Every value names the company that it belongs to, so a leak shows. The company "none" has no
// records, and the tax board has another name and address for "moved".
pub fn record_of(source: Str, key: Map<Text, Text>) -> Map<Text, Value>? {
  company = key.get("code") else key.values()[0].cut(':').1 else return none
  if company == "none" { return none }

  mark = if source == "tax/payer" and company == "moved" { "old " } else { "" }
  pairs: List<(Text, Text)> = match source {
    "business/company" | "tax/payer" => [
      ("name", "{mark}name:{company}"),
      ("address_id", "{mark}id:{company}"),
    ]
    "tax/vat" => [("vat_number", "vat:{company}")]
    "tax/turnover" => [("turnover", "turnover {key["year"]}:{company}")]
    "land/address" => [("address", "street of {key["address_id"]}")]
    "people/person" => [("name", "name of {key["person"]}")]
    else => panic("there's no such lookup")
  }

  var record = Map.of(pairs, ((field, value)) => (field, Value.text(value)))
  record["owner"] = :text("secret:{company}")
  record["board"] = :list(["chair:{company}", "clerk:{company}"])
  record
}

data Queries is Json { queries: List<Query> }
data Query { key: Map<Text, Text>, purposes: List<Text> }
data Answers is Json { answers: List<Answer> }
data Answer { key: Map<Text, Text>, status: Text, fields: Map<Text, Value>? }

pub data Heard {
  source: Text,
  office: Office,
  at: Moment,
  keys: List<Map<Text, Text>>,
  purposes: List<List<Text>>,
}

// Injected faults can have a registry act on a call long after the worker gave up on it, so tests
// that use them turn `checks_pace` off.
pub shared type Registries { pub heard: List<Heard> = [], pub checks_pace: Bool = true }

pub Registries is Peers {
  fn respond(edit self, request: PeerRequest) -> FakeResponse {
    office = Office.from_name(request.peer) else panic("there's no such registry")
    ["POST", _, lookup] = request.route else panic("there's no such route")
    source = "{request.peer}/{lookup}"
    queries = (json.try_decode<Queries>(request.body) else panic("the call is malformed")).queries

    expect 1 <= queries.size <= office.max_batch
    for query in queries {
      expect not query.purposes.is_empty()
      expect query.purposes.all(
        purpose => purpose == "grant" or (purpose == "permit" and office != :tax)
      )
    }

    if @checks_pace {
      earlier = @heard.filter(call => call.office == office)
      expect earlier.count(call => request.at - call.at < 1s) < office.max_calls

      // A fake's delay runs on a clock of whole milliseconds.
      under_way = earlier.count(call => request.at.ms() < call.at.ms() + latency_ms)
      expect under_way < office.max_concurrent
    }

    @heard.push(Heard {
      source,
      office,
      at: request.at,
      keys: queries.map(query => query.key),
      purposes: queries.map(query => query.purposes),
    })

    // The registries have a bug that one company's code sets off.
    if queries.any(query => query.key.get("code") == "cursed") {
      return FakeResponse { status: 500, delay_ms: latency_ms }
    }

    answers = queries.reversed().map(query => {
      fields = record_of(source, query.key)
      Answer { key: query.key, status: if fields is none { "no_record" } else { "found" }, fields }
    })

    FakeResponse { body: json.encode(Answers { answers }), delay_ms: latency_ms }
  }
}

pub fn with_registries(scene: fn()) {
  var catalog = demo_catalog.utf8_lossy()
  for office in Office.all {
    catalog =
      catalog.replace("http://127.0.0.1:8700/{office.name}", "{peer_address(office.name)}/v1")
  }

  scenarios.run(main.main, autostart: false, files: [("catalog.json", catalog)], scene)
}

// A line of input, for a form that knows a company's code and the year. If it wants the board, it
// asks for each member's name.
pub fn form_line(
  id: Str,
  code: Str,
  wanted: Str,
  purpose: Str = "grant",
  deadline_ms: Int = 5000,
  cross_check: Bool = false,
) -> Text {
  form = json.object()
    .put("id", id)
    .put("purpose", purpose)
    .object("known", json.object().put("code", code).put("year", "2026"))
    .put("wanted", wanted.words().map(word => Text(word)))
    .put("deadline_ms", deadline_ms)
    .put("cross_check", cross_check)
  if not wanted.words().has("board") { return "{form.finish()}\n" }
  "{form.object("each", json.object().put("board", ["name"])).finish()}\n"
}

pub fn reports_in(stdout: Str) -> List<WrittenReport> {
  stdout.lines().map(line => json.try_decode<WrittenReport>(line) else panic("it isn't a report"))
}
