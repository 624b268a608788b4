# prefill

A worker that fills application forms from public registries. It reads forms on standard input,
plans a chain of lookups for each wanted field, batches matching steps from different forms, keeps
within each registry's limits, and takes another route when a registry is down. It writes each
form's report as soon as it's done, or at its deadline with whatever it has.

## Try it

    stet build
    python3 demo/registries.py &
    sleep 1
    tmp/main demo/catalog.json < demo/forms.jsonl
    kill $!

To see other routes taken, start `demo/registries.py business`, which has that registry down.

The worker runs until its input ends and every form is answered. It exits with 1 if it rejected a
line, 2 if it can't read the catalog or the input, and 3 if output was lost. At SIGTERM or Ctrl-C it
reports on the open forms at once, and leaves the rest of the input unanswered.

## Forms and reports

Each is one line of JSON. Reports come in the order that they finish.

    {"id":"f1","purpose":"grant","known":{"code":"10000001"},"wanted":["name"],"deadline_ms":2000}

Values are strings, and the deadline counts from when the worker takes the form. A form follows one
route to each field. With `"cross_check":true` it follows every permitted route. The report, here
spread over several lines, is:

    {"id":"f1",
     "fields":{"name":{"status":"filled","value":"Kask OÜ","chain":[
       {"field":"code","value":"10000001","source":"form"},
       {"field":"name","value":"Kask OÜ","source":"business/company","key":{"code":"10000001"}}]}},
     "disagreements":{},
     "lookups":{"business/company":"found"}}

| A field's status | Meaning |
|-|-|
| `filled` | It has a `value`, and a `chain` of sources that starts at the form. |
| `disputed` | The same, but sources disagree about it or an identifier in its chain. `disagreements` has each source's value and chain. |
| `no_record` | Every permitted route ended at a registry that answered and didn't have it. |
| `timed_out` | A route was still open at the deadline, or its registry was too slow. |
| `unavailable` | The routes that were left had a registry that was down or refused the key. |
| `not_permitted` | There's a route, but not for this purpose. |
| `no_route` | Nothing in the catalog leads to it from what the form knows. |

`lookups` says what became of each lookup that was tried: `found`, `no_record`, `refused`,
`timed_out`, `unavailable` or `unanswered`. A line that isn't a form gets
`{"line":3,"id":"f3","error":"…"}`.

## The catalog

[demo/catalog.json](demo/catalog.json) is an example. Each registry has a `name`, a `url`, `limits`
and `lookups`. A lookup has a `name`, the identifiers that it `needs`, the fields that it `gives`
and the `purposes` that permit it. The shortest route is preferred, and then the one listed first.

| Limit | Meaning | Default |
|-|-|-|
| `max_batch` | Keys in one call | required |
| `max_concurrent` | Calls at once | required |
| `max_calls`, `period_ms` | Calls in any one period | required, 1000 |
| `timeout_ms` | How long a call may take before another route is tried | 2000 |
| `batch_wait_ms` | How long a lookup waits for others to share its call | 20 |

A call is a POST to `URL/LOOKUP`. The registry responds with 200, and repeats each key, in any order.

    {"queries":[{"key":{"code":"1"},"purposes":["grant"]},{"key":{"code":"2"},"purposes":["permit"]}]}

    {"answers":[{"key":{"code":"2"},"status":"no_record"},
                {"key":{"code":"1"},"status":"found","fields":{"name":"Kask OÜ"}}]}

## What's proved and what's tested

Proved:
- **Purposes.** A form is only ever added to a batch whose lookup its purpose permits, and adds only
  its own key. This is checked each time that a form joins a batch, and one function, which sends a
  batch, is the only way to the network.
- **No leaks.** From a batch's answers, a form takes only the record under its own key, and only the
  fields that the catalog lists for that lookup.
- **Sources.** A report has an entry for just the wanted fields. Each value has a chain with no gap,
  made of what that form stated or found.
- **Disagreements.** A field isn't `filled` if any source that was heard gave another value for it or
  for a link in its chain. If sources differ about a wanted field, each one's value is listed.
- **Timeouts.** A field is `no_record` only if it would still be missing had every unanswered,
  permitted lookup succeeded. A failed call never counts as an answer, and only a 200 has answers.
- **Limits.** No batch has too many keys. The throttle never counts more calls than the limits
  allow, and forgets one only when a whole period has passed since it ended.

Only tested:
- Reading and writing JSON, including finding each key's answer in a response.
- The scheduler, which ties those parts together: that each call goes through the throttle and its
  reply to the right forms, that matching steps share a call, and that each form gets one report by
  its deadline. The whole program runs against fake registries that stall, fail and lose replies.
- That a field is filled whenever a permitted route works, against a model on generated catalogs.
- Real sockets, with 50,000 forms and a registry down.
