# Reviews

## 2027-01-09, of 376dff7

I ran the built worker against fake registries over HTTP, and found three bugs.

Tried, with nothing wrong:
- The edges of an amount, `max_rows`, deadlines, limits and Retry-After. Two lists that share items,
  and an exact sum of 200,000 of the largest amounts.
- 1,500 random catalogs with 25 forms each, whose registries were up, down, flaky, slow or left keys
  out. I checked purposes, batch sizes, chains, rows, sums and that each form got one report.
- One key among 100 rows that draws a 400, 500 or 504, a response cut short, and SIGTERM while busy.
- The same form twice, a line cut short, a line of 100 MB, and the worker's own output as input.

### Bugs, worst first

In these, every lookup permits the purpose `g`, and limits that aren't given are `max_batch` 50,
`max_concurrent` 4 and `max_calls` 10000. The catalog has
`"lists":{"years":{"item":"year","with":["code"]}}`. Times are from a machine with four cores.

**1. A cross-checked sum is short, `filled` and has no `unheard`, because a registry failed.**

    {"id":"a","purpose":"g","known":{"code":"1","years":["2024","2025"]},"wanted":["years"],
     "each":{"years":["turnover"]},"sum":{"years":["turnover"]},"cross_check":true,"deadline_ms":2000}

| Lookup | Needs | Gives | Its records |
|-|-|-|-|
| `tax/filing` | `code`, `year` | `return_id` | 2024 is `R2024`, and 2025 is `R2025`. |
| `archive/filing` | `code`, `year` | `return_id` | 2024 is `R2024`, and 2025 is `OLD`. It takes 150 ms. |
| `returns/amount` | `return_id` | `turnover` | `R2024` is `100`, and `R2025` is `500`. `OLD` has none. |

With all three working, the sum is `{"status":"disputed","value":"600.00"}`. Now let `tax/filing`
give a 500 for any batch that has 2025, or leave that key out of its 200.
- Right: the sum names `tax/filing` as `unheard`, or has no total. That lookup went unanswered and
  would have put the sum in dispute, which is rule 8, and NOTES.md holds sums to that rule.
- Seen: `{"status":"filled","value":"100.00"}`, just as if it were confirmed. The row for 2025 is
  `no_record`, and the only trace is in that row's `lookups`. README.md's narrower wording, "the
  list or a value that it adds", allows this, so it and rule 8 disagree.

**2. While one registry is down, forms that don't need it are seconds late, and go unfilled.**
`tax/t` gives `turnover` by `code` and `year`, has `max_concurrent` 100 and `max_batch` 10, and
gives every call a 503 after 1 s. Send 2,000 forms like the one above, without `cross_check`, each
with its own `code`, 100 stated years and `deadline_ms` 10000. A second later, start sending four
small forms a second, for 10 s, with `deadline_ms` 500. Each wants just a `name`, which another
registry gives at once.
- Right: each small form is filled, and is at most about 0.6 s late, which is what README.md gives
  for this very flood. See also rule 7, "whatever the registries do".
- Seen: of 40 small forms, 25 to 30 were late and 13 or 14 weren't filled. The worst took 5 s. With
  `max_concurrent` 500 it took 14 s, and the flood's own reports were 4 to 5 s late. With
  `max_concurrent` 4, or with `tax/t` giving a 200 after 1 s, all 40 were filled within 0.7 s.

**3. Lookups that no form wants make reports up to 11 s late.** Send the same flood and small forms,
the latter for 12 s. `tax/t` works, with `max_batch` 10 and `max_calls` 10, so most rows run out of
time. Add lookups to the catalog, five to a registry, that each need `year` and `code` and give
three fields of their own. Nothing wants those fields.
- Right: reports are at most about 0.6 s late, as README.md says of 2,000 forms of 100 rows.
- Seen: with 0, 10, 20 and 50 such lookups, the slowest small form took 0.8, 3.2, 5.4 and 11.7 s,
  against its deadline of 0.5 s. With 50, the flood's last report came 22 s after the start.

### For the owner to decide

These follow README.md or NOTES.md. I tried each, and each could hurt a user.
- **A disputed identifier can leave a sum short and `filled`.** In bug 1's catalog, let `tax/filing`
  work but answer last. The sum is `filled` at `100.00`, though the row lists the dispute, and it's
  `disputed` at `600.00` in the other order. Without `cross_check`, it's `filled` at `600.00`, or at
  `100.00` if `tax/filing` is down. Should such a row count as a year with no return?
- **A row can find another business's `code`, and the sum takes that business's figures.** A form
  stated only its VAT number, and found `code` 1 and its board. A member's row found `code` 2 by
  `person`, and looked up `share` by that and `person`. The sum was `filled` at `9000.00`, against
  `10.00` for a form that states `code` 1. Where a row can't find a `code`, the sum is `no_route`,
  even if the same report has `code` filled. Should rows share a `with` field that the form finds?
- **A member with no `name` gets a company's,** as `filled`, by way of a VAT number that the row
  found. This is the limit that the last ticket accepted.
- **Equal amounts count once.** A registry's list `["100","100","50"]` sums to `150.00`, `filled`.
- **A record whose amount is null or misnamed adds nothing.** A return that was found with
  `"turnover":null`, or with `"Turnover":"7"`, is `no_record`, and the sum is `filled` without it.
- **A number in a field that nobody wanted loses the sum.** `"staff":3` beside a good `turnover`
  makes it `unavailable`.
- **A registry can get more than its limits.** One that hangs had four calls under way, with
  `max_concurrent` 1. Two runs in a row made two calls, with a limit of one a minute.

## 2027-01-09, of 661e249

A second review of the same code, so the bugs above are still open. I ran the built worker against
fake registries over HTTP, mostly under steady load, and found four more.

Tried, with nothing wrong:
- 1,200 random catalogs with 14 forms each, against a model. A field was filled just when a
  permitted route worked, and none was `timed_out` early. The registries' own logs showed that the
  rate, `max_concurrent` and Retry-After were kept.
- Responses that are chunked, have no length, begin with a BOM, drip, take 12 s, redirect, repeat
  `key` or are nested a million deep. URLs with a slash or a query, and too few file descriptors.
- Forms with a BOM, CRLF, Latin-1 or repeated names. A catalog that's misspelled, cut short, linked
  or piped. A full disk, closed input or output, and a reader that pauses.
- 120,000 forms with sums in a minute, with a 500 now and then. All were right, in under 12 MB.

### Bugs, worst first

Purposes and limits that aren't given are as in the first review. Forms have the purpose `g` and
`deadline_ms` 2000, unless another is given.

**4. With 10% more forms than a registry can take, none is filled at all.** `business/company` gives
`name` by `code`, has `max_batch` 10 and `max_concurrent` 2, and answers every call in 200 ms. So it
can take about 100 keys a second. For 40 s, send 110 forms a second, evenly, each with its own
`code`:

    {"id":"7","purpose":"g","known":{"code":"7"},"wanted":["name"],"deadline_ms":2000}

- Right: about nine in ten are filled. README.md has only "those that the registries' limits can't
  fit in" end as `timed_out`.
- Seen: 1,756 of 4,400 were filled, and not one of the 2,554 that came after the 17th second. They
  were `timed_out`, while the registry went on answering 100 of their keys a second, 4,126 in all.
  At 200 a second, none was filled after the first 2 s. At 95 a second, all were.

**5. SIGTERM during a flood loses every open form's report.** Use bug 3's catalog with 30 lookups
that nothing wants, and nothing listening at `tax`. Send its 2,000 forms of 100 rows from a file,
with `deadline_ms` 600000 and output to a file. Once all are read, send SIGTERM.
- Right: 2,000 reports, and then the signal. README.md says that it "reports on the open forms at
  once", and rule 7 gives each form an answer.
- Seen: no report at all. After 5 s it ended with "the grace period after a signal ran out" on
  standard error. With 20 such lookups, all 2,000 came. It doesn't depend on bug 3, since 20,000
  such forms were all lost with just `tax/t` in the catalog.

**6. Forms time out in line for a key that's being answered for others.** `people/person` gives
`name` by `person` at once, with `max_batch` 10, `max_concurrent` 1 and `max_calls` 5. The catalog
has `"lists":{"board":{"item":"person"}}`. Send 30 forms at once that state the same board, `P0` to
`P11`, with `"wanted":["board"],"each":{"board":["name"]}`.
- Right: all are filled, since their 12 keys fit in two calls. SPEC.md has the worker batch
  "matching steps from different forms", and README.md says that rows share calls with other forms.
- Seen: 22 forms had rows that weren't filled. The registry got ten calls, and was asked about each
  person eight or nine times. With a board of ten, all 30 were filled by one call.
- It needs no rows. With `max_batch` 2 and `max_calls` 10, 300 forms that took three keys in turn
  had 260 `timed_out`. The same forms, sorted by key, were all filled by three calls.

**7. A form takes two routes to one field at once, before half time and with nothing failing.**

    {"id":"a","purpose":"g","known":{"code":"1"},"wanted":["name","turnover"],"deadline_ms":10000}

| Lookup, in the catalog's order | Needs | Gives | It takes |
|-|-|-|-|
| `tax/vat` | `code` | `vat` | 200 ms |
| `tax/payer` | `vat` | `turnover`, as `100` | no time |
| `business/company` | `code` | `name`, `report_id` | no time |
| `reports/report` | `report_id` | `turnover`, as `90` | 400 ms |

- Right: by rule 9, only one of `tax/payer` and `reports/report` is asked, and `turnover` is
  `filled`.
- Seen: `reports/report` was called while `tax/vat` was under way, and then `tax/payer` while
  `reports/report` was. So one more registry learned of the business, and `turnover` was `disputed`.
  If `reports/report` answers at once, it's `filled` at `90`. A form that doesn't want `name` gets
  `100`.

### For the owner to decide
- **A slow reader loses reports at a signal.** The worker ends 5 s after it, which neither README.md
  nor NOTES.md says. A reader that took 200 KB a second got 18,890 of 30,001 reports, and half of
  the next. The exit is by the signal, as when all went well, and not 3. Should it wait?
- **One form's purpose can get another's key refused.** A registry gave a 422 for a purpose that
  the catalog permits. A `g` form that shared its key with such a form was `unavailable`, and wasn't
  tried again. Alone, it's `filled`.
- **A registry that closes each connection without saying so looks down.** It answered every call
  that it read, but sent no `Connection: close`. With `max_batch` 5 and `deadline_ms` 3000, 1,177 of
  2,000 forms were `unavailable`.
- **A Latin-1 name of a field that the catalog doesn't list,** such as `käive`, makes that key
  `refused`. A Latin-1 value in such a field is harmless.
