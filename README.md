# prefill

prefill is for an Estonian agency that takes applications from businesses, and wants them never to
retype a fact that the state already holds. It fills in each form from public registries, and says
where every value came from, so that a caseworker can check it. The registries here are invented.

It's a command, called the worker below, that reads forms on standard input. A form says what the
applicant has stated, which fields are wanted and for what purpose. A catalog says which registry
turns which identifiers into which facts. The worker plans a chain of lookups for each wanted field,
batches matching steps from different forms, keeps within each registry's limits, and takes another
route when a registry is down. It writes each form's report as soon as it's done, or at its deadline
with whatever it has.

## Try it

You need Stet and Python 3. These commands build the worker, start the demo's registries on port
8700, and fill six forms:

    stet build
    python3 demo/registries.py &
    sleep 1
    tmp/main demo/catalog.json < demo/forms.jsonl
    kill $!

The first form, `f1`, states only a company's code, and wants its address. No registry gives that
directly, so the worker asks two in turn. Each report is one line, and this is `f1`'s, spread over
several:

    {"id":"f1",
     "fields":{"address":{"status":"filled","value":"Pikk 1, Tallinn","chain":[
       {"field":"code","value":"10000001","source":"form"},
       {"field":"address_id","value":"A1","source":"business/company","key":{"code":"10000001"}},
       {"field":"address","value":"Pikk 1, Tallinn","source":"land/address",
        "key":{"address_id":"A1"}}]}},
     "disagreements":{},
     "lookups":{"business/company":"found","land/address":"found"}}

The form `f4` has a code that no registry knows:

    {"id":"f4",
     "fields":{"name":{"status":"no_record"}},
     "disagreements":{},
     "lookups":{"business/company":"no_record","tax/vat":"no_record"}}

Of the others, `f2` wants a field that its purpose doesn't permit, `f3` finds that two registries
disagree, `f5` gets each board member's name, and `f6` adds up three years' turnover. To see other
routes taken, start `python3 demo/registries.py business`, which has that registry down. Then `f1`
gets its address by way of the tax board.

The worker runs until its input ends and every form is answered. It exits with 1 if it rejected a
line, 2 if it can't read the catalog or the input, and 3 if output was lost. At SIGTERM, SIGHUP or
Ctrl-C it starts at once to report on the open forms, leaves the rest of the input unanswered, and
ends by that signal. It may take up to 60 s to finish. Reports that haven't been read by then are
lost, as they are at a second Ctrl-C.

## Forms and reports

Each is one line of JSON. Reports come in the order that they finish.

    {"id":"f1","purpose":"grant","known":{"code":"10000001"},"wanted":["name"],"deadline_ms":2000}

Values are strings or [lists](#lists-and-rows), and the deadline counts from when the worker takes
the form. A form follows one route to each field. Once half its time has passed, it follows every
permitted route to the fields that it still lacks, which discloses its identifiers to more
registries, and it's reported as soon as it has them. With `"cross_check":true` it follows every
permitted route from the start, and waits for them all. The report, here spread over several lines,
is:

    {"id":"f1",
     "fields":{"name":{"status":"filled","value":"Kask OÜ","chain":[
       {"field":"code","value":"10000001","source":"form"},
       {"field":"name","value":"Kask OÜ","source":"business/company","key":{"code":"10000001"}}]}},
     "disagreements":{},
     "lookups":{"business/company":"found"}}

| A field's status | Meaning |
|-|-|
| `filled` | It has a `value`, and a `chain` of sources that starts at the form. |
| `disputed` | The same, but sources disagree about it or an identifier in its chain. `disagreements` has each source's value and chain. |
| `no_record` | Every permitted route ended at a registry that answered and didn't have it. |
| `timed_out` | A route was still open at the deadline, or its registry was too slow. |
| `unavailable` | The routes that were left had a registry that was down or refused the key. |
| `not_permitted` | There's a route, but not for this purpose. |
| `no_route` | Nothing in the catalog leads to it from what the form knows. |

A cross-check that didn't finish keeps those statuses. But a `filled` or `disputed` field then has
`unheard` after its `chain`, as in `"unheard":["business/company"]`. That lists, in the catalog's
order, each lookup that was tried and is neither `found` nor `no_record`, and that could have led to
another value for the field or for a link in its chain. It's left out if there are none.

`lookups` says what became of each lookup that was tried: `found`, `no_record`, `refused`,
`timed_out`, `unavailable` or `unanswered`. A line that isn't a form gets
`{"line":3,"id":"f3","error":"…"}`.

## The catalog

[demo/catalog.json](demo/catalog.json) is an example. Each registry has a `name`, a `url`, `limits`
and `lookups`. A lookup has a `name`, the identifiers that it `needs`, the fields that it `gives`
and the `purposes` that permit it. The shortest route is preferred, and then the one listed first.
A form keeps to a route that it has begun, even if an answer for another field opens a shorter one.
It leaves a route at a dead end, or if its registry fails. If it's still waiting on another when
that registry's rest is over, it goes with whichever can take it first.

| Limit | Meaning | Default |
|-|-|-|
| `max_batch` | Keys in one call | required |
| `max_concurrent` | Calls at once | required |
| `max_calls`, `period_ms` | Calls in any one period | required, 1000 |
| `timeout_ms` | How long a call may take before another route is tried | 2000 |
| `batch_wait_ms` | How long a lookup waits for others to share its call | 20 |

A call is a POST to `URL/LOOKUP`. The registry responds with 200, and repeats each key, in any
order.

    {"queries":[{"key":{"code":"1"},"purposes":["grant"]},{"key":{"code":"2"},"purposes":["permit"]}]}

    {"answers":[{"key":{"code":"2"},"status":"no_record"},
                {"key":{"code":"1"},"status":"found","fields":{"name":"Kask OÜ"}}]}

## Lists and rows

The catalog may declare list fields. Here each item of `board` is a `person`:

    "lists":{"board":{"item":"person","with":["code"],"max_rows":100}}

`with` defaults to none, and `max_rows`, at least 1, to 100. Lookups may give a list. The catalog is
refused if a lookup needs one, if an `item` or a `with` field is one, or if `with` has the item.

A list's value is an array of non-empty strings, and repeats after the first are dropped. An empty
array means that there are none. Any other shape, or an array for an ordinary field, rejects the
form or makes that key's answer unreadable, though a registry's null or empty string is just absent.
Two lists agree if they have the same items, in any order.

A form may ask for fields of each item of a list that it wants:

    "wanted":["board"],"each":{"board":["name"]}

Once the list has a value, each of its first `max_rows` items gets a row. Only the value that's
shown gets rows, even if it's disputed.

- A row is filled as a form of its own would be, with the form's purpose, `cross_check`, deadline
  and half time. Rows share calls with other rows and forms.
- It knows its item and its shared values, which are the `with` fields that the form states, and
  nothing else that the form states or finds.
- It makes no lookup whose key would hold only its list's `with` fields, whether the form states
  them or the row finds them, and counts none as a route. So a board member's `name` isn't the
  company's.
- It may want a list, but gets no rows for it.

The form gets one report, when its fields and all its rows are done, or at its deadline or a signal.
The list's entry then has `rows`, after `chain` and any `unheard`, and then `"rows_left_out":N` if
items were beyond `max_rows`. Its `value` is always whole. A row is written like a report:

    {"item":"P1",
     "fields":{"name":{"status":"filled","value":"Mari Kask","chain":[
       {"field":"person","value":"P1","source":"list"},
       {"field":"name","value":"Mari Kask","source":"people/person","key":{"person":"P1"}}]}},
     "disagreements":{},
     "lookups":{"people/person":"found"}}

The item has the source `list`, and the list's own chain goes on from there. A shared value has the
source `form`. The form and each row have just their own `disagreements` and `lookups`. Rows don't
change the list's status, and doubt about the list is shown on the list alone. But a shared value
that the form's sources dispute, or that its unheard lookups could have, makes each row's field that
rests on it `disputed`, or adds to its `unheard`.

## Sums

A form may have fields added up over a list's rows:

    "each":{"years":["turnover"]},"sum":{"years":["turnover"]}

If `sum` names a list or a field that `each` doesn't, the line's error is
`sum: LIST must be covered by each`. If the list's entry has `rows`, it ends with `sums`, which has
each field once, in the order asked. A sum has no chain, since its rows have theirs, and asking for
one changes no lookup and nothing else in the report.

    "sums":{"turnover":{"status":"filled","value":"1250.50"}}

An amount is an optional minus, one to 15 digits (0 to 9), and optionally a point and one or two
digits. A sum may be longer. It's written with two decimals, and zero has no minus. The first of
these that fits applies, and only the last has a `value`:

| A sum's status | When |
|-|-|
| `too_many_rows` | Items were left out. |
| `not_an_amount` | A row's value isn't an amount. |
| `timed_out`, `unavailable`, `not_permitted` or `no_route`, in that order | A row's field has that status, so the total isn't known. |
| `no_record` | There are rows, and each is `no_record`. |
| `filled` or `disputed` | The value is the total. A row that's `no_record` adds nothing, and an empty list makes `"0.00"`. It's `disputed` if the list or a value that it adds is, or as below. |

A `no_record` row might have had a record under another identifier. So the total is also `disputed`
if sources disagree about an identifier that such a row looked up on a route to that field, even a
shared one.

In a cross-check that didn't finish, a total may be followed by `unheard`. That has the lookups that
are `unheard` for the list or a value that it adds, and the unanswered ones that could have led to
another value for such an identifier, each once, in the catalog's order.

## Rules, and the limits that they set

### Purposes

- **A purpose permits lookups, and not fields.** To keep one field from a purpose, list it under a
  lookup of its own.
- **A form's purpose and identifiers are taken as stated.** Whatever feeds the worker has to check
  that the applicant may act for that business.

### Load

- **A flood isn't turned away.** Each form is taken as it comes, and its deadline starts. At a busy
  registry, a form that's too late to finish loses its turn to those that can, and gets only the
  room that's left over. Those that the limits can't fit in end as `timed_out`. A flood also makes
  reports late: by up to about 0.6 s, with 2,000 forms of 50 fields at once. A row costs about as
  much as a form, so 2,000 forms of 100 rows are as late, and take about 300 MB.
- **A large catalog slows each report.** With 50 lookups that nothing wants, the reports for those
  2,000 forms of 100 rows take about 12 s to make, at their deadline or after a signal. That holds
  up other forms too. Beside such a flood, a small form with a deadline of 0.5 s took up to 2.6 s
  with 10 unused lookups, and 8.8 s with 50.
- **A signal waits for the step in hand.** That can take seconds if a registry that was working goes
  down with millions of rows in line, since each of them then looks for another route.

### Registries

- **A call is over when the worker hangs up.** So a registry that goes on working after `timeout_ms`
  can have more than `max_concurrent` calls under way.
- **A restart forgets the rate.** Limits are for one run of one worker, so a registry can get more
  than `max_calls` in a period that has a restart in it.
- **A key that draws a 500 is tried until its deadline,** since a 500 may be an outage. Other forms
  get their turn, but may wait out a rest of 2 s, and a registry with such a key in every batch
  looks down for a long time.
- **A key that a 200 omits or garbles isn't asked again.** So one empty list of answers, or a number
  in a listed field that wasn't even wanted, leaves a form with no other route `unavailable`.
- **A field's name that isn't UTF-8 refuses its key,** even if the catalog doesn't list that field.
- **A 422 refuses a key for every form that shares it in that call,** even if the purpose of just
  one of those forms caused it.
- **A registry that closes each connection without `Connection: close` looks down,** and many of its
  forms go unfilled.

### Identifiers, rows and sums

- **Only the first value of a disputed identifier is looked up,** since the other may be someone
  else's. That's the applicant's own, or else the first to arrive. So a field can be `no_record`
  though the other value has a record.
- **If a form doesn't state a `with` field, a row may find another business's,** and a sum then
  takes that business's figures. To prevent that, state the field on the form.
- **A row still goes on from identifiers that it finds, if they aren't in `with`.** So if a lookup
  by `person` gives a company's `vat_number`, a member with no `name` on record can get that
  company's. The chain shows it. To prevent that, add `vat_number` to the list's `with`.
- **A list's repeats are dropped before it's summed.** So if the items are themselves amounts, two
  payments of `"100"` count once. Give each payment an identifier, and look up its amount.

## What's proved and what's tested

`stet prove` checks the proofs, and `stet test --scripts` runs the tests. The proofs start from the
catalog, the forms and the responses as they were decoded from JSON. They don't say how long the
worker takes, or that it can't stop on an error.

These are proved. What they say of a form's lookups and fields holds for each of its rows too.

- **Purposes.** A form is only sent in, and only learns from, lookups that the catalog permits for
  its purpose. A call carries just its own forms' keys and purposes, and nothing else is sent.
- **No leaks.** A form takes only the record under its own key, and only the fields that the catalog
  lists. A row starts from just its item and shared values, and never fills its form's own fields.
- **Sources.** Each field's value has an unbroken chain of what its own form stated or found.
- **Disagreements.** A field is `disputed` just when a source that was heard gave another value for
  a link in its chain, and `disagreements` has each value. For a row, its form's sources count too
  if the link is a shared value.
- **Missing fields.** A failed call never counts as an answer. A field is `no_record` only if no
  permitted chain of unanswered lookups leads to it. Since only an identifier's first value is
  looked up, a source that was slow or down might still have had another that leads to a record.
- **Sums.** A sum has the status that the table gives, and a total counts each of its list's rows
  once. It's exact to the cent, trusting Stet's library to turn digits into a number.
- **Doubts.** A cross-checked field's `unheard` has only unanswered lookups, and has each of those
  that itself gives a link in its chain. A total has the doubts of its list and its values, and
  those about the keys that a `no_record` row used to look up the field itself. Finding the lookups
  and identifiers that are further back on a route is only tested.
- **Limits.** No batch has too many keys, and each call is counted by its registry's throttle, which
  never counts more calls than the limits allow.
- **One report.** The scheduler gives out one report for each form that it accepts. It asks to be
  woken by each deadline, and then reports every form that's due. The JSON that's queued for output
  has the same statuses, values, chains, doubts, rows and sums.

Some rules are checked on every call instead, so that a bug would stop the worker. A call has to fit
its registry's limits, a reply has to be for forms that are waiting for it, and each of the first
`max_rows` items has to have its own row. Given that, it's proved that the other items are counted.

These are only tested, by examples or on generated catalogs and crowds of forms:

- JSON is read correctly, including each registry's `url` and which answers are unreadable.
- The whole program answers each form once and on time while registries stall, fail and lose
  replies. That doesn't count the time that the worker itself takes, so a flood can make it late.
- The worker tries hard enough, since one that gave up at once would meet every proof. It fills a
  field whenever a permitted route works, and a cross-check hears every source.
- Forms and rows share calls, keep to one route until half time, and go back after an outage.
- An overloaded registry fills at least 80% of the forms that its limits allow, or 50% if each needs
  several keys there.
- Asking for a sum changes nothing else, a report's `lookups` is right, and its parts are in order.
- A lookup that's never answered is `timed_out` or `unavailable` by its registry's latest call, so a
  timeout and then a 503 is `unavailable`.
- The built program copes with 50,000 forms over real sockets, with 40,000 rows, and with a list of
  200,000 items. With 20,000 open forms of 100 rows, its reports start within 3 s of SIGTERM and are
  all written. `slow/floods.py` tries floods of other shapes.
