# Drain Callback Report

An HTTP service on Postgres that decides which emergency drain visits were repeats of a failed fix,
and compares crews fairly given the kinds of blockage they faced.

A visit is a **callback** if it, or its call, came during the guarantee of the latest earlier visit
to that drain, and it's charged to that visit. A chain of such visits is an **episode**.

There's one exception, for two calls about one blockage. A visit isn't a callback if another crew made
the latest earlier visit, and its own call came strictly before that visit's time. It's charged to
nobody, and no count of callbacks includes it. It still joins the episode, and takes or passes on an
excuse, just as a callback would. The exception has limits:
- It rests on the call's recorded time. A call that's logged with a time at or after the fix makes a
  callback, even if the customer rang earlier, and one that's logged too early hides a real callback.
- One crew that records both visits still has a callback.

Each visit has one outcome, and only the last two count toward a rate:

| Outcome | Meaning |
|-|-|
| `in_guarantee` | Its guarantee is still running |
| `excused` | It has an `excused_by`, because a customer declined a repair |
| `called_back` | A callback is charged to it |
| `lasted` | None is |

A **repair** is lasting work that the office records. It isn't a visit, and is never a callback. It
**carries out** a visit's advice if it's of that kind, on that drain, and at or after the visit's time.

A verdict's `excused_by` is the id of the visit whose declined repair excuses it, or null. A visit with
a declined repair names itself, even once that repair is made. A callback, by any crew, takes the
`excused_by` of the visit that it's charged to, if all of these hold:
- The two visits have the same cause.
- The callback advises nothing, or advises the declined repair again and has no decision.
- No repair at or before the callback's `visited_at` carries out the declined advice.

A visit that takes no such excuse, and advised a repair that has no decision, names a *later* visit if
both of these hold. It passes that excuse on in the same way.
- The next decision on that kind of repair in its episode, by `visited_at`, is that visit's refusal.
- No repair at or before the refusing visit's `visited_at` carries out its advice.

**The excuse rests on the recorded cause, and on repairs that we're told of.** A crew that records the
same cause is excused, whatever it really found. If a customer has the work done elsewhere, callbacks
go on being excused until the office records that repair.

A crew's **expected** callbacks are its rated visits for each cause, times the whole company's
callback rate for that cause. That rate includes the crew's own visits, so the more of a cause it
takes, the more it's compared with itself. Each `by_cause` line therefore has a **weight**: the share
of that cause's rated visits in the period that *other* crews made, rounded up to 0.01.

A crew's `ratio` is the sum of weight × actual over its causes, divided by the sum of weight ×
expected, from the figures as shown. Under 1 is better than the company. If the divisor is 0, it's 1.00
if any of the crew's lines has a weight above 0, since it did as well as the company, and otherwise
null. The crew's own `rated`, `actual` and `expected` aren't weighted. The ratio has limits:
- Work that one crew alone faces has a weight of 0, and isn't judged, however well or badly it went.
- A rank can still depend on a crew's mix of shared causes.
- A recorded cause is taken on trust. A crew can keep visits out of its ratio by giving them a cause
  that no other crew uses, so look at the lines with a low weight.
- A ratio from a few visits says little, so look at `rated` too.

NOTES.md has the finer rules.

## Running it
Build it with `stet build`, and give it an empty database on Postgres 14 or later.

    export OWNER_TOKEN=$(openssl rand -hex 16)
    DATABASE_URL=postgres://user:password@localhost/drains tmp/main

To try it on a development database, run `kit/bin/with-database tmp/main` instead. The other
settings are GUARANTEE_DAYS (30), HOST (127.0.0.1), PORT (8080) and HOSTS, the names it answers to.
Then, in a shell with the same OWNER_TOKEN:

    api() { path=$1; shift; curl -s "127.0.0.1:8080$path" -H "Authorization: Bearer $OWNER_TOKEN" "$@"; echo; }
    api /crews --json '{"name": "Night Owls"}'
    api /properties --json '{"address": "12 Mill Lane"}'
    api /properties/1/drains --json '{"label": "Kitchen to main"}'
    api /calls --json '{"drain_id": 1, "crew_id": 1, "received_at": "2026-06-01T01:00:00Z"}'
    api /calls/1/visit --json '{"visited_at": "2026-06-01T02:00:00Z", "cause": "roots", "method": "rodding"}'
    api /calls --json '{"drain_id": 1, "crew_id": 1, "received_at": "2026-06-09T23:00:00Z"}'
    api /calls/2/visit --json '{"visited_at": "2026-06-10T00:30:00Z", "cause": "roots", "method": "root_cutting"}'
    api /reports/rates      # One fix of two lasted, so the lasting_rate is 0.5000.

A new version upgrades the database as it starts, so stop any older copies first. **Going back to an
older version isn't supported.** One may still start, but it can let in a name that's already there,
and store addresses that a search then misses.

## Routes
Each takes a bearer token. OWNER_TOKEN is the first owner's, and the *office* is a dispatcher or an
owner. Bodies are JSON, a field in brackets is optional, and a time is RFC 3339 and defaults to now.

| Route | Who | Takes |
|-|-|-|
| `POST /accounts`, `GET /accounts` | Owner | `name`, `role` (`crew`, `dispatcher` or `owner`), and `crew_id` for a crew |
| `POST`, `DELETE /accounts/:id/token` | Owner | Nothing. It issues a token in place of the last, or revokes it. Account 1's is OWNER_TOKEN, and gets 409 |
| `POST /crews` | Owner | `name` |
| `GET /crews` | All | |
| `POST /properties`, `PUT /properties/:id` | Office | `address` |
| `GET /properties`, `/properties/:id` | Office | [`?address=` any part of one] |
| `POST /properties/:id/drains`, `PUT /drains/:id` | Office | `label` |
| `GET /properties/:id/drains`, `/drains/:id`, `/drains/:id/episodes` | Office | |
| `POST /calls`, `PATCH`, `DELETE /calls/:id` | Office | `drain_id`, [`received_at`, `problem`, `crew_id`] |
| `GET /calls`, `/calls/:id` | Office, or its crew | [`?drain_id`, `crew_id`, `is_open`] |
| `POST /calls/:id/visit` | Office, or its crew | `cause`, `method`, [`visited_at`, `advised_repair`, `repair_decision`, `notes`]. A decision is `accepted`, `declined` or null, and only the office can send `declined` |
| `PATCH`, `DELETE /visits/:id` | Office | Any of those |
| `GET /visits`, `/visits/:id` | Office, or its crew | [`?drain_id`, `crew_id`]. Each visit has its `verdict` |
| `POST /drains/:id/repairs` | Office | `repair`, [`repaired_at`, `notes`]. A time in the future gets 400, and the same drain, kind and time again gets 409 |
| `GET /drains/:id/repairs`, `DELETE /repairs/:id` | Office | |
| `GET /advice` | Office | [`?status`, `drain_id`, `crew_id`] |
| `GET /reports/rates` | Owner | [`?from`, `until`, `crew_id`, `cause`, `method`] |
| `GET /reports/crews` | Owner | [`?from`, `until`] |
| `GET /reports/chronic-drains` | Owner | [`?from`, `until`, `min_visits`, `limit`, `offset`] |
| `GET /healthz` | No token | |

- **Causes:** grease, roots, wipes, scale, silt, foreign_object, pipe_damage, other.
- **Methods:** plunging, rodding, snaking, jetting, root_cutting, chemical, other.
- **Repairs:** relining, excavation, descaling, root_removal, grease_trap, other.

A list other than episodes or a report has up to 100 `items`, or fewer with `?limit=`, and a `next` to
pass as `?after=`. A write that's sent again with the same `Idempotency-Key` header is only done once,
unless it issues a token.

`?address=` lists every property whose address has that text, compared as names are (see NOTES.md).
That includes each duplicate that an upgrade kept.

The three reports, and every list that has pages, answer 400 to a query parameter that they don't
take, even an empty one. The reply's `field` names it.

`/advice` has an item for each visit that advised a repair. Its `status` is the first that fits:

| Status | Meaning |
|-|-|
| `done` | A repair carries it out. `repair_id` is the earliest by time, and is otherwise null |
| `superseded` | A later visit to that drain advises the same repair. Advice with a decision is only superseded by advice with one |
| `accepted`, `declined` | The customer's decision |
| `awaiting` | The customer has yet to answer |

A chronic drain's `last_repaired_at` is the time of its latest repair of any kind, even one before the
period. With an `until`, only repairs before it count. `visits_since_repair` counts the period's visits
strictly after that time. Both are null without such a repair. `declined_repairs` counts only the
visits' own decisions.

A decision can be sent with its visit, or added, changed or cleared by a correction. One with no advised
repair gets 400, and so does a crew's `declined`, since it would excuse that crew's own callbacks. The
visit then isn't recorded, and its call stays open. The crew can send it again without the decision,
for the office to add.

If a visit has a decision, a correction that changes `advised_repair` has to give `repair_decision`
too, or it gets 400. Send the same decision if the advice was a typo, or null if the customer has yet
to answer. Sending the same advice again isn't a change.

Entering a `received_at`, a `visited_at` or a `repaired_at` before 2000-01-01T00:00:00Z, or correcting
one to such a time, gets 400. A wrong date from 2000 on can't be caught, and can still hide or move a
callback, or end an excuse at the wrong visit.

Records already dated before 2000 are read and counted, and can be removed or put right. To
put right a call that has a visit, remove the visit, correct the call, and record the visit again. A
report's `from` and `until` can be any time.

## What's proved, and what's tested
Proved, for any history of a drain:
- A visit is charged to another exactly when that's the latest earlier one, its guarantee covers the
  visit or its call, and the exception above doesn't apply. No visit is charged with two callbacks, or
  with another crew's visit whose call came before it.
- A visit is in the episode of the one before if that one's guarantee covers it or its call, and
  otherwise begins one. An episode's `callbacks` counts just its visits that are charged to another.
  Grouping visits into episodes lists each once, under the episode that its verdict names.
- A visit's `excused_by` is exactly what the rules above give. It always names a visit in the same
  episode whose repair was declined. An earlier one's advice hadn't yet been carried out, and a later
  one answers advice that was given at or before the excused visit.
- A visit is never `called_back` when the customer's next answer to its advice, in that episode and
  before the repair is made, is a refusal.
- A visit is `in_guarantee` until its guarantee is over. After that, it's `excused` exactly when it
  has an `excused_by`, and `called_back` exactly when it has a callback and no excuse.
- Repairs change no charge, episode or guarantee, and only change an outcome by way of an excuse.
- A chronic drain's visits, callbacks, declined repairs, main cause and last visit are the period's.
  Its last repair, and its visits since, are as described above.

Proved, for any drains and crews that a report is given:
- As a report groups visits by drain, it loses none, repeats none, and never cuts a history in two.
  Passing on the last drain is only tested.
- The rates report counts each visit that matches its period and filters once overall, and once under
  its crew, its cause and its method. It counts no others, and has one line for each group with any.
- A lasting-fix rate is the share of `lasted` among `lasted` and `called_back`, to the nearest 0.0001.
- The crews report counts the company and the crews from the same visits, judged at the same moment.
  Each crew has one line, whose figures and weights come from those counts by the formulas above.
- A crew that did at least as well as the company on every cause never has more callbacks than
  expected, or a ratio over 1.
- A cause on which no other crew has a rated visit has no effect on a crew's ratio.
- A ratio is rounded to the nearest 0.01, and rounding never takes it to the other side of 1. A crew
  has a ratio exactly when another crew has a rated visit for one of the causes that it's rated on (up
  to a trillion callbacks).
- Crews and chronic drains are ranked in the order that NOTES.md gives, ties included, and ranking
  loses no line. The better of two crews can still rank lower: see the ratio's limits above.

Proved, for a customer's decision:
- A visit that a crew sends as `declined` is refused. The check of roles refuses no other decision.
- The check for advice refuses a decision exactly when no repair is advised.

The proofs cover the calculations, and not the way in or out. They don't show that a request gets an
answer, that the right records are read and passed on, or that the JSON says what was worked out.
Nothing can show that a crew's record is true: it chooses its own `visited_at`, which can move a
callback (rule 6 in NOTES.md).

Checked at run time: visits are read in order of drain and time, and a visit's time is between its call
and now. The database's constraints allow one visit for each call, none before its call, one at a time
on a drain, and no decision without advice.

Only tested:
- **Access:** who may see and change what, including telling a crew from the office, and that a crew
  can't add `declined` by a correction.
- **Storing:** recording, correcting and removing records, that a visit keeps its guarantee's length,
  and that a refused request changes nothing.
- **Decisions:** that both routes make the check for advice, that an allowed decision is stored and
  stays with its repair, and that it counts the same with its visit as by a correction.
- **Verdicts:** that they come from all of a drain's visits and repairs, that each is shown with the
  right visit, and that an episode is listed in one piece.
- **Reports:** that each is given every drain and crew, and the right period and time. Also the chronic
  list's threshold, default period and pages.
- **Advice:** the whole list, and its statuses.
- **Input:** which names count as the same, and refusing unknown parameters and times before 2000.
- **Addresses:** what a search lists, and that an upgrade keeps duplicates and lets no more in.

The tests:
- compare verdicts, episodes, advice and all three reports with a plain model, as visits are entered
  late, moved, corrected and removed, customers decide at the visit or afterwards, repairs are
  recorded and removed, the guarantee changes and time passes
- try every route as each role, and check that no reply to a crew depends on what another crew found,
  except by way of its own excuse
- try each report and paged list with the others' parameters, each kind of correction to advice and
  decisions, and each way of entering a time
- upgrade a database that has many spellings of each address, and then search and correct them
- race writers, and revoke tokens while their requests are arriving
- check the reports and the advice on 100,000 visits against separate code, and ask for six reports
  at once on 500,000

On a million visits, a report took from 1 to 5 seconds on four cores. Its time limit is 60 seconds. A
page of advice usually took under a second. When all of those visits had advice, searching them for a
status that none had took up to 10 seconds.
