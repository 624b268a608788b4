# prefill

A worker that fills application forms from public registries. It reads forms on standard input,
plans a chain of lookups for each wanted field, batches matching steps from different forms, keeps
within each registry's limits, and takes another route when a registry is down. It writes each
form's report as soon as it's done, or at its deadline with whatever it has.

## Try it

    stet build
    python3 demo/registries.py &
    sleep 1
    tmp/main demo/catalog.json < demo/forms.jsonl
    kill $!

The demo's last two forms ask for each board member's name, and for three years' turnover and its
sum. To see other routes taken, start `demo/registries.py business`, which has that registry down.

The worker runs until its input ends and every form is answered. It exits with 1 if it rejected a
line, 2 if it can't read the catalog or the input, and 3 if output was lost. At SIGTERM, SIGHUP or
Ctrl-C it starts at once to report on the open forms, leaves the rest of the input unanswered, and
ends by that signal. It may take up to 60 s to finish. Reports that haven't been read by then are
lost, as they are at a second Ctrl-C.

## Forms and reports

Each is one line of JSON. Reports come in the order that they finish.

    {"id":"f1","purpose":"grant","known":{"code":"10000001"},"wanted":["name"],"deadline_ms":2000}

Values are strings or [lists](#lists-and-rows), and the deadline counts from when the worker takes
the form. A form follows one route to each field. Once half its time has passed, it follows every
permitted route to the fields that it still lacks, which discloses its identifiers to more
registries, and it's reported as soon as it has them. With `"cross_check":true` it follows every
permitted route from the start, and waits for them all. The report, here spread over several lines,
is:

    {"id":"f1",
     "fields":{"name":{"status":"filled","value":"Kask OÜ","chain":[
       {"field":"code","value":"10000001","source":"form"},
       {"field":"name","value":"Kask OÜ","source":"business/company","key":{"code":"10000001"}}]}},
     "disagreements":{},
     "lookups":{"business/company":"found"}}

| A field's status | Meaning |
|-|-|
| `filled` | It has a `value`, and a `chain` of sources that starts at the form. |
| `disputed` | The same, but sources disagree about it or an identifier in its chain. `disagreements` has each source's value and chain. |
| `no_record` | Every permitted route ended at a registry that answered and didn't have it. |
| `timed_out` | A route was still open at the deadline, or its registry was too slow. |
| `unavailable` | The routes that were left had a registry that was down or refused the key. |
| `not_permitted` | There's a route, but not for this purpose. |
| `no_route` | Nothing in the catalog leads to it from what the form knows. |

A cross-check that didn't finish keeps those statuses. But a `filled` or `disputed` field then has
`unheard` after its `chain`, as in `"unheard":["business/company"]`. That lists, in the catalog's
order, each lookup that was tried and is neither `found` nor `no_record`, and that could have led to
another value for the field or for a link in its chain. It's left out if there are none.

`lookups` says what became of each lookup that was tried: `found`, `no_record`, `refused`,
`timed_out`, `unavailable` or `unanswered`. A line that isn't a form gets
`{"line":3,"id":"f3","error":"…"}`.

## The catalog

[demo/catalog.json](demo/catalog.json) is an example. Each registry has a `name`, a `url`, `limits`
and `lookups`. A lookup has a `name`, the identifiers that it `needs`, the fields that it `gives`
and the `purposes` that permit it. The shortest route is preferred, and then the one listed first.
A form keeps to a route that it has begun, even if an answer for another field opens a shorter one.
It leaves a route at a dead end, or if its registry fails. If it's still waiting on another when
that registry's rest is over, it goes with whichever can take it first.

| Limit | Meaning | Default |
|-|-|-|
| `max_batch` | Keys in one call | required |
| `max_concurrent` | Calls at once | required |
| `max_calls`, `period_ms` | Calls in any one period | required, 1000 |
| `timeout_ms` | How long a call may take before another route is tried | 2000 |
| `batch_wait_ms` | How long a lookup waits for others to share its call | 20 |

A call is a POST to `URL/LOOKUP`. The registry responds with 200, and repeats each key, in any
order.

    {"queries":[{"key":{"code":"1"},"purposes":["grant"]},{"key":{"code":"2"},"purposes":["permit"]}]}

    {"answers":[{"key":{"code":"2"},"status":"no_record"},
                {"key":{"code":"1"},"status":"found","fields":{"name":"Kask OÜ"}}]}

## Lists and rows

The catalog may declare list fields. Here each item of `board` is a `person`:

    "lists":{"board":{"item":"person","with":["code"],"max_rows":100}}

`with` defaults to none, and `max_rows`, at least 1, to 100. Lookups may give a list. The catalog is
refused if a lookup needs one, if an `item` or a `with` field is one, or if `with` has the item.

A list's value is an array of non-empty strings, and repeats after the first are dropped. An empty
array means that there are none. Any other shape, or an array for an ordinary field, rejects the
form or makes that key's answer unreadable, though a registry's null or empty string is just absent.
Two lists agree if they have the same items, in any order.

A form may ask for fields of each item of a list that it wants:

    "wanted":["board"],"each":{"board":["name"]}

Once the list has a value, each of its first `max_rows` items gets a row. Only the value that's
shown gets rows, even if it's disputed.

- A row is filled as a form of its own would be, with the form's purpose, `cross_check`, deadline
  and half time. Rows share calls with other rows and forms.
- It knows its item and its shared values, which are the `with` fields that the form states, and
  nothing else that the form states or finds.
- It makes no lookup whose key would hold only its list's `with` fields, whether the form states
  them or the row finds them, and counts none as a route. So a board member's `name` isn't the
  company's.
- It may want a list, but gets no rows for it.

The form gets one report, when its fields and all its rows are done, or at its deadline or a signal.
The list's entry then has `rows`, after `chain` and any `unheard`, and then `"rows_left_out":N` if
items were beyond `max_rows`. Its `value` is always whole. A row is written like a report:

    {"item":"P1",
     "fields":{"name":{"status":"filled","value":"Mari Kask","chain":[
       {"field":"person","value":"P1","source":"list"},
       {"field":"name","value":"Mari Kask","source":"people/person","key":{"person":"P1"}}]}},
     "disagreements":{},
     "lookups":{"people/person":"found"}}

The item has the source `list`, and the list's own chain goes on from there. A shared value has the
source `form`. The form and each row have just their own `disagreements` and `lookups`. Rows don't
change the list's status, and doubt about the list is shown on the list alone. But a shared value
that the form's sources dispute, or that its unheard lookups could have, makes each row's field that
rests on it `disputed`, or adds to its `unheard`.

## Sums

A form may have fields added up over a list's rows:

    "each":{"years":["turnover"]},"sum":{"years":["turnover"]}

If `sum` names a list or a field that `each` doesn't, the line's error is
`sum: LIST must be covered by each`. If the list's entry has `rows`, it ends with `sums`, which has
each field once, in the order asked. A sum has no chain, since its rows have theirs, and asking for
one changes no lookup and nothing else in the report.

    "sums":{"turnover":{"status":"filled","value":"1250.50"}}

An amount is an optional minus, one to 15 digits (0 to 9), and optionally a point and one or two
digits. A sum may be longer. It's written with two decimals, and zero has no minus. The first of
these that fits applies, and only the last has a `value`:

| A sum's status | When |
|-|-|
| `too_many_rows` | Items were left out. |
| `not_an_amount` | A row's value isn't an amount. |
| `timed_out`, `unavailable`, `not_permitted` or `no_route`, in that order | A row's field has that status, so the total isn't known. |
| `no_record` | There are rows, and each is `no_record`. |
| `filled` or `disputed` | The value is the total. A row that's `no_record` adds nothing, and an empty list makes `"0.00"`. It's `disputed` if the list or a value that it adds is, or as below. |

A `no_record` row might have had a record under another identifier. So the total is also `disputed`
if sources disagree about an identifier that such a row looked up on a route to that field, even a
shared one.

In a cross-check that didn't finish, a total may be followed by `unheard`. That has the lookups that
are `unheard` for the list or a value that it adds, and the unanswered ones that could have led to
another value for such an identifier, each once, in the catalog's order.

## Rules, and the limits that they set

- **A purpose permits lookups, and not fields.** To keep one field from a purpose, list it under a
  lookup of its own.
- **A form's purpose and identifiers are taken as stated.** Whatever feeds the worker has to check
  that the applicant may act for that business.
- **A flood isn't turned away.** Each form is taken as it comes, and its deadline starts. At a busy
  registry, a form that's too late to finish loses its turn to those that can, and gets only the
  room that's left over. Those that the limits can't fit in end as `timed_out`. A flood also makes
  reports late: by up to about 0.6 s, with 2,000 forms of 50 fields at once. A row costs about as
  much as a form, so 2,000 forms of 100 rows are as late, and take about 300 MB.
- **A large catalog slows each report.** With 50 lookups that nothing wants, the reports for those
  2,000 forms of 100 rows take about 12 s to make, at their deadline or after a signal. That holds
  up other forms too. Beside such a flood, a small form with a deadline of 0.5 s took up to 2.6 s
  with 10 unused lookups, and 8.8 s with 50.
- **A signal waits for the step in hand.** That can take seconds if a registry that was working goes
  down with millions of rows in line, since each of them then looks for another route.
- **A call is over when the worker hangs up.** So a registry that goes on working after `timeout_ms`
  can have more than `max_concurrent` calls under way.
- **A restart forgets the rate.** Limits are for one run of one worker, so a registry can get more
  than `max_calls` in a period that has a restart in it.
- **A key that draws a 500 is tried until its deadline,** since a 500 may be an outage. Other forms
  get their turn, but may wait out a rest of 2 s, and a registry with such a key in every batch
  looks down for a long time.
- **A key that a 200 omits or garbles isn't asked again.** So one empty list of answers, or a number
  in a listed field that wasn't even wanted, leaves a form with no other route `unavailable`.
- **A field's name that isn't UTF-8 refuses its key,** even if the catalog doesn't list that field.
- **A 422 refuses a key for every form that shares it in that call,** even if the purpose of just
  one of those forms caused it.
- **A registry that closes each connection without `Connection: close` looks down,** and many of its
  forms go unfilled.
- **Only the first value of a disputed identifier is looked up,** since the other may be someone
  else's. That's the applicant's own, or else the first to arrive. So a field can be `no_record`
  though the other value has a record.
- **If a form doesn't state a `with` field, a row may find another business's,** and a sum then
  takes that business's figures. To prevent that, state the field on the form.
- **A row still goes on from identifiers that it finds, if they aren't in `with`.** So if a lookup
  by `person` gives a company's `vat_number`, a member with no `name` on record can get that
  company's. The chain shows it. To prevent that, add `vat_number` to the list's `with`.
- **A list's repeats are dropped before it's summed.** So if the items are themselves amounts, two
  payments of `"100"` count once. Give each payment an identifier, and look up its amount.

## What's proved and what's tested

The proofs start from the catalog, the forms and the responses as they were decoded from JSON. They
don't say how long the worker takes, or that it can't stop on an error.

Only an identifier's first value is looked up. So the proofs allow a field to be `no_record` though
another source, even one that was slow or down, had an identifier that leads to a record. A row like
that adds nothing to a sum, but its doubts about the identifier reach the total.

Proved:
- **The catalog.** Each lookup has just the purposes, fields and batch limit that are listed for it,
  and none is left out. Each registry is throttled by its own limits. No lookup needs a list, no
  item or `with` field is one, and no `with` has its item.
- **Purposes.** A form only waits for, is sent in or learns from a lookup that its purpose permits.
  A call has just the keys of its own forms, each with just the purposes of the forms that asked for
  it. Its request has nothing else, and goes once to that lookup's address. The function that sends
  it is the only way to the network.
- **No leaks.** A key's answer comes only from items of the response that repeat that very key, and
  is only dropped if one of them is unreadable or two differ. A reply is paired with its own call.
  The scheduler gives it to each form of that call that's still open, and to no other. A form takes
  only the record under its own key, and from that, all the listed fields and no others.
- **Sources.** A report has an entry for just the wanted fields, and a value for each that the form
  stated or found. Its chain has no gap or detour, and is made of what that form stated or found.
- **Disagreements.** A field with a value is `disputed` if and only if a source that was heard gave
  another value for it or for a link in its chain. Each such link is under `disagreements`, with
  each source's value. That has just the fields in dispute that are wanted, stated or used as
  identifiers.
- **Unheard lookups.** Only a cross-checked field with a value has `unheard`, which is never empty
  and has only lookups that were tried and not answered. It has each of those that itself gives the
  field or a link in its chain. Finding those that are further back on a route is only tested.
- **Lists.** Two lists count as different values only if they have different items.
- **Missing fields.** Each has the one status that fits, by which lookups could still have led to
  it. So it's `no_record` only if no permitted chain of lookups that are still unanswered leads to
  it, and it's `timed_out` if a lookup that's noted as timed out could have given it. A failed call
  never counts as an answer, and only a 200 has answers.
- **One report.** The scheduler keeps each form that it accepts until it gives out one report for
  it, made from what that form learned. It asks to be woken by each deadline, and whenever it runs
  it reports every form that's due. Each report that it gives out is queued for output, as JSON with
  the same statuses, values, chains, `unheard`, rows and sums.
- **Limits.** No batch has too many keys, and each call is counted by its registry's throttle. That
  never counts more calls than the limits allow, and forgets one only when a whole period has passed
  since it ended.
- **Rows.** A row has its form's purpose, `cross_check` and deadline, and starts with just its item
  and shared values. It's never in a lookup by `with` fields alone, and the first lookup in each of
  its chains is by its item. What's proved above of a form's lookups and fields holds for each row.
  The form's own fields are worked out without its rows.
- **Shared values.** A row's field is also `disputed` if the form's sources dispute a shared value
  in its chain. In a cross-check, its `unheard` also has each of the form's unheard lookups that
  itself gives that value. A field with no shared value in its chain gets neither from the form.
- **Sums.** A list has just the sums that were asked of it, each with the status that the table
  gives. A value counts as an amount if and only if it has that shape. A total counts each of its
  own list's rows once, and is exact to the cent, trusting Stet's library to turn an amount's digits
  into a number. No sum is a total or `no_record` unless every item has a row, with a value or
  `no_record`.
- **A total's doubts.** It's `disputed` if and only if its list is, a value that it adds is, or
  sources disagree about an identifier that a `no_record` row looked up on a route to the field. Its
  `unheard` has those of its list and its values, and each unanswered lookup of a cross-check that
  itself gives such an identifier. Any others in it were unanswered for the form or such a row.
  Those identifiers were all looked up by the row, and include the keys of the lookups that give the
  field itself. Finding the identifiers and the lookups that are further back is only tested.

Checked on every call while the worker runs, so that a bug would stop it:
- A registry's limits have room for each call that's scheduled.
- A form is still in line when its turn comes, is still open when it's planned again, and is waiting
  for the reply to each call that it's in.
- A form and its rows are closed together, and each of the first `max_rows` items has its own row,
  in order. Given that, it's proved that `rows_left_out` counts all the others.
- Each amount can be turned into cents.
- A form has each identifier of a lookup that it waits for or has tried, and none is a list.

Only tested:
- Decoding JSON, including which answers count as unreadable, the order of a list's items, that a
  list on a form loses its repeats, and what `each` and `sum` may name. Responses are compared with
  a model.
- The order of `sums`, and that asking for one changes nothing else. Generated crowds make the same
  calls and get the same answers with and without sums.
- When rows start and end, and their half time. On generated catalogs, a row's report is that of a
  form of its own, and its `unheard` covers whole routes, its form's too. In generated crowds, each
  item gets its own row, on time.
- Whether a lookup that was never answered ends as `timed_out` or `unavailable`. That follows its
  registry's latest call, so a timeout and then a 503 is `unavailable`.
- The tasks and queues around the scheduler: that each line is accepted once, each call is made and
  each reply is handed back once, the scheduler is woken on time, and what's queued gets printed. So
  "one answer, by its deadline" is proved of the scheduler and tested of the whole program, which
  runs against fake registries that stall, fail and lose replies. Neither counts the time that the
  worker itself takes, so a flood of forms can make reports late.
- That the worker tries hard enough, since one that gave up at once would meet every proof above. On
  generated catalogs, a field is filled whenever a permitted route works, and a cross-check hears
  every source. In generated crowds, keys that a registry always fails on don't stop the other
  forms. Examples cover sharing calls, resting a registry and halving a batch.
- Who goes in a call. In generated crowds, a call takes everyone who's in line for its keys. Under
  generated overloads, a registry fills at least 80% of the forms that its limits allow, or 50% if
  each needs several keys there, and one with room leaves no form in line.
- When a form takes more routes. On generated routes, forms keep to one until half time if no
  registry fails, whatever else the answers give. They're filled just after it if any route works,
  go back after a short outage, and lose no time at the backup to a registry that stays down.
- The order of `unheard`, and that it covers whole routes. On generated catalogs, a `filled` field
  stays so when the silent lookups that it doesn't name all give other values.
- Reading each registry's `url`, and a report's `lookups`.
- Real sockets, with 50,000 forms and a registry down, with 40,000 rows and a list of 200,000 items,
  and with a sum of 20,000 of the largest amounts.
- That reports start within 3 s of SIGTERM and are all written, with 20,000 forms of 100 rows, with
  50 unused lookups and with a slow reader. `slow/floods.py` tries floods of other shapes.
