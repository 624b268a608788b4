# Reviews

## 2027-01-09, of 376dff7

I ran the built worker against fake registries over HTTP, and found three bugs.

Tried, with nothing wrong:
- The edges of an amount, `max_rows`, deadlines, limits and Retry-After. Two lists that share items,
  and an exact sum of 200,000 of the largest amounts.
- 1,500 random catalogs with 25 forms each, whose registries were up, down, flaky, slow or left keys
  out. I checked purposes, batch sizes, chains, rows, sums and that each form got one report.
- One key among 100 rows that draws a 400, 500 or 504, a response cut short, and SIGTERM while busy.
- The same form twice, a line cut short, a line of 100 MB, and the worker's own output as input.

### Bugs, worst first

In these, every lookup permits the purpose `g`, and limits that aren't given are `max_batch` 50,
`max_concurrent` 4 and `max_calls` 10000. The catalog has
`"lists":{"years":{"item":"year","with":["code"]}}`. Times are from a machine with four cores.

**1. A cross-checked sum is short, `filled` and has no `unheard`, because a registry failed.**

    {"id":"a","purpose":"g","known":{"code":"1","years":["2024","2025"]},"wanted":["years"],
     "each":{"years":["turnover"]},"sum":{"years":["turnover"]},"cross_check":true,"deadline_ms":2000}

| Lookup | Needs | Gives | Its records |
|-|-|-|-|
| `tax/filing` | `code`, `year` | `return_id` | 2024 is `R2024`, and 2025 is `R2025`. |
| `archive/filing` | `code`, `year` | `return_id` | 2024 is `R2024`, and 2025 is `OLD`. It takes 150 ms. |
| `returns/amount` | `return_id` | `turnover` | `R2024` is `100`, and `R2025` is `500`. `OLD` has none. |

With all three working, the sum is `{"status":"disputed","value":"600.00"}`. Now let `tax/filing`
give a 500 for any batch that has 2025, or leave that key out of its 200.
- Right: the sum names `tax/filing` as `unheard`, or has no total. That lookup went unanswered and
  would have put the sum in dispute, which is rule 8, and NOTES.md holds sums to that rule.
- Seen: `{"status":"filled","value":"100.00"}`, just as if it were confirmed. The row for 2025 is
  `no_record`, and the only trace is in that row's `lookups`. README.md's narrower wording, "the
  list or a value that it adds", allows this, so it and rule 8 disagree.

**2. While one registry is down, forms that don't need it are seconds late, and go unfilled.**
`tax/t` gives `turnover` by `code` and `year`, has `max_concurrent` 100 and `max_batch` 10, and
gives every call a 503 after 1 s. Send 2,000 forms like the one above, without `cross_check`, each
with its own `code`, 100 stated years and `deadline_ms` 10000. A second later, start sending four
small forms a second, for 10 s, with `deadline_ms` 500. Each wants just a `name`, which another
registry gives at once.
- Right: each small form is filled, and is at most about 0.6 s late, which is what README.md gives
  for this very flood. See also rule 7, "whatever the registries do".
- Seen: of 40 small forms, 25 to 30 were late and 13 or 14 weren't filled. The worst took 5 s. With
  `max_concurrent` 500 it took 14 s, and the flood's own reports were 4 to 5 s late. With
  `max_concurrent` 4, or with `tax/t` giving a 200 after 1 s, all 40 were filled within 0.7 s.

**3. Lookups that no form wants make reports up to 11 s late.** Send the same flood and small forms,
the latter for 12 s. `tax/t` works, with `max_batch` 10 and `max_calls` 10, so most rows run out of
time. Add lookups to the catalog, five to a registry, that each need `year` and `code` and give
three fields of their own. Nothing wants those fields.
- Right: reports are at most about 0.6 s late, as README.md says of 2,000 forms of 100 rows.
- Seen: with 0, 10, 20 and 50 such lookups, the slowest small form took 0.8, 3.2, 5.4 and 11.7 s,
  against its deadline of 0.5 s. With 50, the flood's last report came 22 s after the start.

### For the owner to decide

These follow README.md or NOTES.md. I tried each, and each could hurt a user.
- **A disputed identifier can leave a sum short and `filled`.** In bug 1's catalog, let `tax/filing`
  work but answer last. The sum is `filled` at `100.00`, though the row lists the dispute, and it's
  `disputed` at `600.00` in the other order. Without `cross_check`, it's `filled` at `600.00`, or at
  `100.00` if `tax/filing` is down. Should such a row count as a year with no return?
- **A row can find another business's `code`, and the sum takes that business's figures.** A form
  stated only its VAT number, and found `code` 1 and its board. A member's row found `code` 2 by
  `person`, and looked up `share` by that and `person`. The sum was `filled` at `9000.00`, against
  `10.00` for a form that states `code` 1. Where a row can't find a `code`, the sum is `no_route`,
  even if the same report has `code` filled. Should rows share a `with` field that the form finds?
- **A member with no `name` gets a company's,** as `filled`, by way of a VAT number that the row
  found. This is the limit that the last ticket accepted.
- **Equal amounts count once.** A registry's list `["100","100","50"]` sums to `150.00`, `filled`.
- **A record whose amount is null or misnamed adds nothing.** A return that was found with
  `"turnover":null`, or with `"Turnover":"7"`, is `no_record`, and the sum is `filled` without it.
- **A number in a field that nobody wanted loses the sum.** `"staff":3` beside a good `turnover`
  makes it `unavailable`.
- **A registry can get more than its limits.** One that hangs had four calls under way, with
  `max_concurrent` 1. Two runs in a row made two calls, with a limit of one a minute.
