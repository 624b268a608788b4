# Notes

## Open questions about the spec
None.

## Rules that must always hold
Every rule about my form's lookups and fields holds for its rows' too.

1. No registry is asked about me unless my form's purpose permits that lookup.
2. My form never gets a field that was looked up for someone else's identifiers. Whatever is looked
   up for a row comes from that row's own item, and never fills another row or my form's own fields.
3. Every filled field shows where it came from, step by step, back to what I wrote on the form. A
   sum leaves that to its rows.
4. I'm told "no record" only when the registries said so, and never because one was slow or down.
5. When my sources disagree, I'm told, and see each value.
6. No registry gets larger batches, more calls at once or more calls in a period than it allows.
   Within those limits, a busy registry's answers go on filling forms.
7. Every form gets exactly one answer, by its deadline, whatever the registries do.
8. If a lookup that went unanswered could have put my cross-checked field or total in dispute, that
   field or total says so. A total shows doubts even about rows that add nothing.
9. Until half its time has passed, my form takes one route at a time to each field, unless it asks
   for a cross-check or one of its registries has failed.
10. No item of my list vanishes: each has its row, or is counted in `rows_left_out`.
11. A sum is exact to the cent, and counts each of its own list's rows once. Asking for one changes
    no lookup, and nothing else in my report.

## Other rules that a user would notice

### Forms and reports
- A form is rejected if it has an empty value, or a name that forms don't have, such as a misspelled
  option. A line with mistakes in both `each` and `sum` gets the error for `each`.
- Forms with the same id are answered separately. Blank lines are skipped. Nothing is cached or
  saved.
- A wanted field that the form already states is filled from the form. Only a cross-check looks it
  up.
- Before half time, a form that has all of its fields waits for a call that's under way, unless it's
  a retry, since the answer may disagree. After half time, it's reported at once if the fields that
  it lacks have no route left.
- Until a form is reported, it and its rows still take the answers to their calls, even those that
  are done and are only waiting for another row.
- While nobody reads the reports, open forms go on, but no new ones are taken.

### Disagreements and doubts
- When sources disagree, the value shown is the applicant's own, or else the first to arrive.
- Values are compared exactly, so a difference in case or spacing is a disagreement. So are a list's
  items, but their order doesn't count, even between two answers for one key in a response.
- Disagreements are listed for fields that are wanted, stated or used as identifiers, and no others.
- A row's field that's disputed only through a shared value has that value under the form's
  `disagreements`. Its `unheard` has the form's lookups and the row's together, each once.
- A lookup is `unheard` for a field even if another source gave the identifier that it would have,
  since its value might have come first and been looked up. It isn't if the cross-check could have
  gone no further from its answer, as when the next lookup needs something that has no record.

### Routes
- A route is begun once one of its lookups has been sent, or has an identifier that was found. A
  form that's only in line for the first step may still take a shorter one.
- A lookup that's made for one field may give another too, which doesn't count as a second route.
- A form goes back only to a route that it left, or passed over because a registry on it was down,
  and can do so between the steps of a backup route. Until that registry answers, the form keeps its
  place at the backup, so both may get its key, and `lookups` shows the registry's fault, perhaps
  even if the backup took the form first.
- A call that another route overtakes goes on, and only counts against its registry if it then fails
  or times out. `lookups` shows it as `unanswered`, and leaves out one that was still in line.

### Lines and batches
- Forms wait for a busy registry, earliest deadline first. A row waits with its form's deadline.
- A form waits for a fuller batch for at most a tenth of the time that it has left.
- Each form or row that's in line for a key goes with that lookup's next call that carries it, but
  not with one that's already under way. That call is no larger than any of them may be in.
- A form is too late if, at its turn, it has less than 1.25 times the time that this lookup, its
  rows in that line and the steps after them would take. For that lookup it then goes behind all
  that aren't, latest deadline first. Once one of its rows has gone, the rest need no such margin.
- A lookup is expected to take as long as the second slowest of its last eight answers, or no time
  if it has had none for 10 s.
- A call counts toward the rate until a whole period after it ends.

### Registries that fail
- A registry that fails rests for 0.1 s, doubling up to 2 s, or for as long as its Retry-After says.
  A form with no other route keeps trying until its deadline, and its `lookups` shows the registry's
  latest fault even if its own key was never sent, or `unanswered` if the registry works again.
- While a registry's last call has failed, its lookups and their forms take turns, whatever their
  deadlines. A form whose call failed goes after those that came during the rest.
- A call that fails may be the fault of one key, so its batch is halved for the next try, unless it
  got a 429 or a 503 or was never sent. A success after five rests in a row undoes the halving.
- A batch that gets a 400, 413 or 422, or a response over 16 MB, is halved until the key at fault is
  alone. That key is `refused` and isn't tried again, and so is one that's missing from a response,
  or has an unreadable answer or two that differ.
- An answer is unreadable if it repeats a name, or if a listed field has the wrong shape, isn't
  UTF-8 or has half a surrogate pair. That costs only its own key. A null or empty field counts as
  absent, and a response that isn't JSON is a failed call.

### Sums
- A row's value that's a list isn't an amount. A `sum` that names a list and no fields gets
  `"sums":{}`.
