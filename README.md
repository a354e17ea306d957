# Drain Callback Report

An HTTP service on Postgres that decides which emergency drain visits were repeats of a failed fix,
and compares crews fairly given the kinds of blockage they faced.

A visit is a **callback** if it, or its call, came during the guarantee of the latest earlier visit
to that drain, and it's charged to that visit. A chain of callbacks is an **episode**. Each visit has
one outcome, and only the last two count toward a rate:

| Outcome | Meaning |
|-|-|
| `in_guarantee` | Its guarantee is still running |
| `excused` | The customer declined the repair that the crew advised |
| `called_back` | A callback is charged to it |
| `lasted` | None is |

A crew's **expected** callbacks are its rated visits for each cause, times the whole company's
callback rate for that cause. That rate includes the crew's own visits, so the more of a cause it
takes, the more it's compared with itself. Each `by_cause` line therefore has a **weight**: the share
of that cause's rated visits in the period that *other* crews made, rounded up to 0.01.

A crew's `ratio` is the sum of weight × actual over its causes, divided by the sum of weight ×
expected, from the figures as shown. It's null if the divisor is 0, and under 1 is better than the
company. The crew's own `rated`, `actual` and `expected` aren't weighted. The ratio has limits:
- Work that one crew alone faces has a weight of 0, and isn't judged, however well or badly it went.
- A rank can still depend on a crew's mix of shared causes.
- A recorded cause is taken on trust. A crew can keep visits out of its ratio by giving them a cause
  that no other crew uses, so look at the lines with a low weight.
- A ratio from a few visits says little, so look at `rated` too.

NOTES.md has the finer rules.

## Running it
Build it with `stet build`, and give it an empty database on Postgres 14 or later.

    export OWNER_TOKEN=$(openssl rand -hex 16)
    DATABASE_URL=postgres://user:password@localhost/drains tmp/main

To try it on a development database, run `kit/bin/with-database tmp/main` instead. The other
settings are GUARANTEE_DAYS (30), HOST (127.0.0.1), PORT (8080) and HOSTS, the names it answers to.
Then, in a shell with the same OWNER_TOKEN:

    api() { path=$1; shift; curl -s "127.0.0.1:8080$path" -H "Authorization: Bearer $OWNER_TOKEN" "$@"; echo; }
    api /crews --json '{"name": "Night Owls"}'
    api /properties --json '{"address": "12 Mill Lane"}'
    api /properties/1/drains --json '{"label": "Kitchen to main"}'
    api /calls --json '{"drain_id": 1, "crew_id": 1, "received_at": "2026-06-01T01:00:00Z"}'
    api /calls/1/visit --json '{"visited_at": "2026-06-01T02:00:00Z", "cause": "roots", "method": "rodding"}'
    api /calls --json '{"drain_id": 1, "crew_id": 1, "received_at": "2026-06-09T23:00:00Z"}'
    api /calls/2/visit --json '{"visited_at": "2026-06-10T00:30:00Z", "cause": "roots", "method": "root_cutting"}'
    api /reports/rates      # One fix of two lasted, so the lasting_rate is 0.5000.

## Routes
Each takes a bearer token. OWNER_TOKEN is the first owner's, and the *office* is a dispatcher or an
owner. Bodies are JSON, a field in brackets is optional, and a time is RFC 3339 and defaults to now.

| Route | Who | Takes |
|-|-|-|
| `POST /accounts`, `GET /accounts` | Owner | `name`, `role` (`crew`, `dispatcher` or `owner`), and `crew_id` for a crew |
| `POST`, `DELETE /accounts/:id/token` | Owner | Nothing. It issues a token in place of the last, or revokes it. Account 1's is OWNER_TOKEN, and gets 409 |
| `POST /crews` | Owner | `name` |
| `GET /crews` | All | |
| `POST /properties`, `PUT /properties/:id` | Office | `address` |
| `GET /properties`, `/properties/:id` | Office | [`?address=` any part of one] |
| `POST /properties/:id/drains`, `PUT /drains/:id` | Office | `label` |
| `GET /properties/:id/drains`, `/drains/:id`, `/drains/:id/episodes` | Office | |
| `POST /calls`, `PATCH`, `DELETE /calls/:id` | Office | `drain_id`, [`received_at`, `problem`, `crew_id`] |
| `GET /calls`, `/calls/:id` | Office, or its crew | [`?drain_id`, `crew_id`, `is_open`] |
| `POST /calls/:id/visit` | Office, or its crew | `cause`, `method`, [`visited_at`, `advised_repair`, `notes`] |
| `PATCH`, `DELETE /visits/:id` | Office | Any of those, or `repair_decision` (`accepted`, `declined` or null) |
| `GET /visits`, `/visits/:id` | Office, or its crew | [`?drain_id`, `crew_id`]. Each visit has its `verdict` |
| `GET /reports/rates` | Owner | [`?from`, `until`, `crew_id`, `cause`, `method`] |
| `GET /reports/crews` | Owner | [`?from`, `until`] |
| `GET /reports/chronic-drains` | Owner | [`?from`, `until`, `min_visits`, `limit`, `offset`] |
| `GET /healthz` | No token | |

- **Causes:** grease, roots, wipes, scale, silt, foreign_object, pipe_damage, other.
- **Methods:** plunging, rodding, snaking, jetting, root_cutting, chemical, other.
- **Repairs:** relining, excavation, descaling, root_removal, grease_trap, other.

A list other than episodes or a report has up to 100 `items`, or fewer with `?limit=`, and a `next` to
pass as `?after=`. A write that's sent again with the same `Idempotency-Key` header is only done once,
unless it issues a token.

The three reports, and every list that has pages, answer 400 to a query parameter that they don't
take, even an empty one. The reply's `field` names it.

If a visit has a decision, a correction that changes `advised_repair` has to give `repair_decision`
too, or it gets 400. Send the same decision if the advice was a typo, or null if the customer has yet
to answer. Sending the same advice again isn't a change, and a decision needs an advised repair.

Entering a `received_at` or a `visited_at` before 2000-01-01T00:00:00Z, or correcting one to such a
time, gets 400. A wrong date from 2000 on can't be caught, and can still hide or move a callback.
Records that already have an earlier time are read and counted, and can be removed or put right. To
put right a call that has a visit, remove the visit, correct the call, and record the visit again. A
report's `from` and `until` can be any time.

## What's proved, and what's tested
Proved, for any history of a drain:
- A visit is charged to another exactly when that's the latest earlier one and its guarantee covers
  the visit or its call. No visit is charged with two callbacks.
- A callback is in the episode of the visit that it's charged to, and any other visit begins one.
  Grouping visits into episodes lists each once, under the episode that its verdict names.
- A visit is `called_back` exactly when its guarantee is over, no repair was declined, and it has a
  callback.
- A chronic drain's visits, callbacks, declined repairs, main cause and last visit are the period's.

Proved, for any drains and crews that a report is given:
- Splitting rows into histories loses no visit, repeats none, and never cuts a drain in two.
  Passing on the last drain, once the rows have ended, is only tested.
- The rates report counts each visit that matches its period and filters once overall, and once under
  its crew, its cause and its method. It counts no others, and has one line for each group with any.
  That it's given every crew's name, without which a crew has no line, is only tested.
  A lasting-fix rate is the share of `lasted` among `lasted` and `called_back`, to the nearest 0.0001.
- The crews report counts the company and the crews from the same visits, judged at the same moment.
  Each crew has one line, whose figures and weights come from those counts by the formulas above.
- A crew that did no worse than the company on any cause never has more callbacks than expected, or
  a ratio over 1. Its counts for a cause on which no other crew has a rated visit leave its ratio just
  as it would be without them.
- A ratio is weighted actual over weighted expected, to the nearest 0.01, and is never rounded past 1.
  Up to a trillion callbacks, it's only null when the divisor is 0, and then the crew had no callback
  on a cause that it shared.
- Both rankings are in the order that NOTES.md gives, ties included, and ranking loses no line.

The proofs are about calls that return, and stop at the database and the handlers. They don't show
that the SQL reads the right rows, that a handler passes on every history with the period and the time
that it should, or that the JSON says what was worked out. Nothing can show that a crew's record is
true: it chooses its own `visited_at`, which can move a callback (rule 6 in NOTES.md).

Checked at run time: rows come in order of drain and time, and a visit's time is between its call and
now. The database's constraints allow one visit for each call, none before its call, and one at a time
on a drain.

Only tested: the SQL, the handlers and the JSON, grouping stored visits by drain and matching them to
their verdicts, that an episode is listed in one piece, the chronic list's threshold, default period
and pages, which names count as the same, who may see and change what, refusing unknown parameters
and times before 2000, keeping a decision with its repair, and that a refusal changes nothing. The
tests:
- compare verdicts, episodes and all three reports with a plain model, as visits are entered late,
  moved, corrected and removed, customers decide, the guarantee changes and time passes
- try every route as each role, and check that no reply to a crew depends on what another crew found
- try each report and paged list with the others' parameters, each kind of correction to advice and
  decisions, and each way of entering a time
- race writers, and revoke tokens while their requests are arriving
- check the reports on 100,000 visits against separate SQL, and ask for six at once on 500,000

On a million visits, a report took from 2 to 5 seconds on four cores. Its time limit is 60 seconds.
