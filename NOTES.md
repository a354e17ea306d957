# Notes

## Open questions about the spec
None.

## Rules that must always hold
1. A callback is charged to exactly one visit: the latest earlier one on that drain. A fix is never
   charged with another crew's visit whose call came before that fix.
2. A crew isn't blamed when the customer's next answer to its advice, in that episode and before the
   repair is made, is a refusal. That answer may be recorded on its own visit or a later one. Nobody
   is excused without a refusal in their own episode: one on that visit, an earlier one whose advice
   hadn't yet been carried out, or a later one that answers the advice of that visit, or of one that
   passed its excuse on.
3. A visit whose guarantee is still running stays out of the rates, even if it has already failed.
4. Every visit is in exactly one episode, and is counted once in a report.
5. A crew isn't marked down for being sent to harder blockages. How its fixes turned out on a cause
   that it alone faced has no effect on its ratio, and if it did no worse than the company on any
   cause, its ratio isn't over 1.
6. A crew records only its own calls, once each, at a time between the call and now. It can't change
   or remove a record, or say that a customer declined. Only the owner sees the reports.
7. No write begins with a token that has been revoked or replaced, even if its request was sent first.
8. A customer's decision never passes to a different repair unless the office says so.
9. A refused request changes nothing.
10. A repair is never a callback. Recording or removing one changes no charge, episode, guarantee or
    number of visits.
11. Verdicts, advice and reports follow the records as they stand, in whatever order they were
    entered, corrected or removed. A decision counts the same whether it came with its visit or by a
    correction.
12. A search for a property's own address always lists that property.

Rule 6 stops at what a crew reports, which is taken on trust. Its choice of `visited_at` can change its
own verdicts and another crew's, and its choice of cause changes its expected callbacks and weights.
Its cause, its advice and an `accepted` also decide whether a refusal excuses it, and the crews that
follow. Its `accepted` keeps the advice off the `awaiting` list, and supersedes earlier advice of that
repair, even if it was declined. It also stops a later refusal from excusing that earlier advice.
A callback that it never records isn't counted, and a late entry needs no approval. The office's checks
are `GET /calls?is_open=true` and each visit's `called_at` beside its `visited_at`, and it can record or
correct the visit itself.

## Other rules

### Guarantees and callbacks
- A guarantee's days are 24 hours each. It starts at its visit's time, and is over at the very moment
  that it ends.
- Each visit keeps the length of guarantee that was in force when it was recorded, even through a
  correction. One that's removed and recorded again gets today's length.
- A call isn't a callback until its visit is recorded. Until then, the fix shows as `lasted` once its
  guarantee ends. So a late entry or a correction can change the report for a past period.
- A return for a different cause is still a callback.
- A visit whose call came before another crew's fix isn't charged to an earlier visit either, even its
  own crew's. If it comes after that fix's guarantee, it begins a new episode.

### Excuses and repairs
- A visit has its `excused_by` from the start, even while its outcome is `in_guarantee`.
- Once a callback doesn't take an excuse, it's passed no further, even for the first cause.
- A later refusal excuses advice whatever the two visits' causes and crews.
- A repair carries out advice whatever the customer's decision was.
- `other` is one kind like the rest. Any `other` repair carries out any `other` advice before it, and
  two visits with the cause `other` have the same cause.

### Entering and correcting records
- A call has at most one visit, which is the assigned crew's. A second trip needs a second call.
- Two visits to one drain at the same moment are taken for a double entry, and the second gets 409.
- Once a call has a visit, only its `problem` can change. To move it to another drain or crew, remove
  the visit, correct the call, and record the visit again.
- A repair can't be corrected. Remove it, and record it again.
- A call's problem, and a visit's or a repair's notes, have up to 2,000 characters.
- Accounts, crews, properties and drains are never deleted.

### Names and addresses
- A name has up to 200 characters, and is shown as it was typed.
- Crews' names, addresses, and the drain labels at one property are unique, ignoring case, spacing and
  invisible characters, and counting ‘ and ’ as '. A missing space makes a different name.
- Duplicates that an older build let in are kept. An address or a label stays taken until the last of
  them is corrected. Each can be saved unchanged, but only one of them can be respelled as that same
  name, and the rest get 409.
- A search with nothing visible in it gets 400, unless an older build stored that very address. An
  empty `?address=` lists every property.

### Lists
- Calls, visits and repairs are listed with the last one entered first. Advice is in the order of its
  visits, even if a correction added it later.
- A crew's verdicts give it the ids of other crews' visits that are linked to its own. Of what they
  found or did, it learns only what its own `excused_by` implies.

### Reports
- A report's period goes by the visit's time, includes `from` and leaves out `until`. A visit in the
  period is still charged with a callback that came after it.
- The rates report leaves out a crew, a cause or a method with no visits. A rate is null if nothing is
  rated.
- A crew is compared with the company's rates for the same period. Its expected callbacks are rounded
  up to 0.0001 for each cause.
- Crews are ranked by ratio, to two places, then by most rated visits, then by lowest id. Those with
  no ratio are last.
- A drain is chronic if it had at least three visits in the period, unless `min_visits` says
  otherwise. Excused visits and those in guarantee count. With no `from`, the period is the 365 days
  before `until`, or before now.
- Chronic drains are ranked by visits, then callbacks, then the latest visit, then lowest id. The
  report lists 100 unless `limit` says otherwise, up to 1,000.
- A drain's main cause is its commonest in the period, and in a tie the most recent.
