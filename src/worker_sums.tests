// Sums over rows that the worker has filled. report_sums.tests has the rules for adding up.
import ./batch { Batch, Reply }
import ./bench { Ending, Timed, reply_to }
import ./catalog { Limits, ListField, Lists }
import ./crowds { Crowd, Few, Steps }
import ./dossier { Answer }
import ./facts { Key }
import ./form { Form }
import ./output
import ./samples { list_catalog, sample_form, text_of }

// ## Sums in generated crowds

// Each amount is made of its key's code and item, so one from another form or list shows. The item
// 00 has no record, and nor has the company, which a cross-check asks for its board.
fn reply_with_amounts(batch: Batch, ending: Ending) -> Reply {
  :answered(plain) = reply_to(batch, ending) else return reply_to(batch, ending)
  :answered(Map.of(plain.keys(), key => {
    [code, item] = key.map(pair => text_of(pair.value)) else return (key, Answer.no_record)
    record = samples.fields("{batch.lookup.gives[0]}={code}.{item}")
    (key, if item == "00" { Answer.no_record } else { :record(record) })
  }))
}

fn crowd_with_amounts(steps: Steps, asks_sums: Bool) -> Crowd {
  var crowd = Crowd.new(list_catalog(Limits { max_batch: 4, max_concurrent: 2, max_calls: 1000 }))
  crowd.play(steps, code => form_with_lists(code, asks_sums), reply_with_amounts, (_, _) => {})
  crowd
}

fn form_with_lists(code: Int, asks_sums: Bool) -> Form {
  asked = Map<Text, List<Text>>.of_pairs([("years", ["turnover"]), ("board", ["role"])])
  Form {
    ..sample_form("code={code} years=[01,00,02] board=[40,00]", "years board"),
    each: asked,
    sum: if asks_sums { asked } else { Map() },
  }
}

test "however calls overlap and end, asking for sums changes no call and no other answer" (
  steps: Steps,
) {
  summed = crowd_with_amounts(steps, asks_sums: true)
  var reports = copy summed.bench.reports
  for edit report in reports {
    for list in ["years", "board"] { report.rows[list].sums = none }
  }

  plain = crowd_with_amounts(steps, asks_sums: false)
  expect summed.started == plain.started and reports == plain.bench.reports
}

test "however calls overlap and end, a sum has a value only if it's whole, and then it's its own" (
  steps: Steps,
) {
  crowd = crowd_with_amounts(steps, asks_sums: true)
  for report in crowd.bench.reports {
    code = text_of(crowd.form_of(report).known["code"]).to_int() else panic("it is a number")
    expected: [(Str, Str, Int)] = [
      ("years", "turnover", 200 * code + 3),
      ("board", "role", 100 * code + 40),
    ]
    for (list, field, cents) in expected {
      rows = report.rows[list]
      sum = (rows.sums else panic("it was asked"))[field]
      if rows.reports.all(row => row.lookups.values().any(outcome => outcome.is_answer)) {
        expect sum is :total(total) and total.cents == cents and not total.is_disputed
      } else {
        expect sum is :missing(:timed_out | :unavailable | :not_permitted)
      }
    }
  }
}

// ## Rows that add nothing to a sum

// The tax board has returns worth 100 and 500, but the archive names one for 2025 that has no
// record. `trouble` is how a call to the tax board ends if it has 2025.
fn filings(batch: Batch, trouble: Ending) -> Reply {
  var answers = Map<Key, Answer>()
  for key, _ in batch.queries {
    record = match (batch.lookup.name[..], text_of(key[key.size - 1].value)[..]) {
      ("tax", "2025") if trouble is :omits_a_key => continue
      ("tax", "2025") if trouble is not :answered => return reply_to(batch, trouble)
      ("archive", "2025") => "return_id=OLD"
      (_, "R2024") => "turnover=100"
      (_, "R2025") => "turnover=500"
      (_, "OLD") => ""
      (_, year) => "return_id=R{year}"
    }

    answers[key] = if record.is_empty() { :no_record } else { :record(samples.fields(record)) }
  }

  :answered(answers)
}

test "a sum that's short of a year doesn't look confirmed" {
  (trouble, delay, sum) = each(
    (Ending.failed, 0s, `{"status":"filled","value":"100.00","unheard":["tax/tax"]}`),
    (Ending.omits_a_key, 0s, `{"status":"filled","value":"100.00","unheard":["tax/tax"]}`),
    (Ending.answered, 300ms, `{"status":"disputed","value":"100.00"}`),
    (Ending.answered, 0s, `{"status":"disputed","value":"600.00"}`),
  )
  var timed = Timed.of_lookups(
    [
      ("tax", "code year", "return_id", delay),
      ("archive", "code year", "return_id", 150ms),
      ("returns", "return_id", "turnover", 0s),
    ],
    Lists.of_pairs([("years", ListField { item: "year", shares: ["code"] })]),
  )
  asked = Map<Text, List<Text>>.of_pairs([("years", ["turnover"])])
  plain = sample_form("code=1 years=[2024,2025]", "years")
  form = Form { ..plain, each: asked, sum: asked, cross_check: true, deadline: 2s }
  timed.bench.accept(form)
  timed.run(2s, batch => filings(batch, trouble))
  expect output.encode(timed.bench.reports[0]).contains(`"sums":{"turnover":` + sum + "}")
}

type Word = truth | falsehood | silence
data Witness { word: Word, delay: Few }
type Witnesses = List<Witness> where 1 <= it.size <= 3

// A lookup is named for its word. Only 2025 has returns, only true identifiers have records, and
// 2024's turnover is known in advance.
fn testimony(batch: Batch) -> Reply {
  var answers = Map<Key, Answer>()
  for key, _ in batch.queries {
    name = batch.lookup.name
    is_on_file = key.all(pair => {
      pair.value == :text("1")
        or pair.value == :text(if name == "advance" { "2024" } else { "2025" })
    })

    if is_on_file and name.ends_with("silence") { continue }
    value = if name.ends_with("falsehood") { 2 } else { 1 }
    record = samples.fields("{batch.lookup.gives[0]}={value}")
    answers[key] = if is_on_file { :record(record) } else { :no_record }
  }

  :answered(answers)
}

test "a total shows every doubt on the way to its field and no other, whatever a row adds" (
  of_code: Witness,
  of_filing: Witnesses,
  of_return: Witnesses,
  of_site: Witnesses,
  cross_check: Bool,
) {
  var lookups: List<(Text, Text, Text, Duration)> = [
    ("advance", "year", "turnover", 0s),
    ("amount", "return", "turnover", 0s),
    ("staff", "site", "staff", 0s),
  ]
  steps: [(Str, Str, [Witness])] = [
    ("vat", "code", [of_code]),
    ("code year", "filing", of_filing),
    ("filing", "return", of_return),
    ("filing", "site", of_site),
  ]
  for (needs, gives, witnesses) in steps {
    for at, witness in witnesses {
      lookups.push(("{gives}-{at}-{witness.word.name}", needs, gives, 10ms * witness.delay))
    }
  }

  lists = Lists.of_pairs([("years", ListField { item: "year", shares: ["code"] })])
  var timed = Timed.of_lookups(lookups, lists)
  var form = Form { ..sample_form("code=1 vat=1 years=[2024,2025]", "code years"), cross_check }
  form.each["years"] = ["turnover", "staff"]
  form.sum["years"] = ["turnover"]
  timed.bench.accept(form)
  timed.run(10s, testimony)

  report = timed.bench.reports[0]
  rows = report.rows["years"]
  :total(total) = (rows.sums else panic("it was asked"))["turnover"] else return
  shown = [report.own] + rows.reports
  expect total.is_disputed == shown.any(one => one.disagreements.any((field, _) => field != "site"))
  expect total.unheard == lookups.map(lookup => "{lookup.0}/{lookup.0}").filter(source => {
    cross_check
      and not source.starts_with("site")
      and shown.any(one => one.lookups.get(source) == :refused)
  })
}
