# Drain Callback Report

An overnight drain company loses money whenever a crew has to go back to the same pipe. This HTTP
service works out which visits were such **callbacks**, and which fix each one is held against. It
then compares the crews fairly, given the kinds of blockage that each faced. It's written in Stet, and
keeps its data in Postgres.

Three kinds of people use it:
- **Dispatchers** log properties, drains and calls, and give each call to a crew. They also correct
  mistakes, and record repairs and what customers decided.
- **Crews** record what caused each blockage, how they cleared it, and any repair that they advised.
- **Owners** read the reports: how often fixes last, how the crews compare, and which drains keep
  blocking. They also add crews and accounts, and can do all that a dispatcher can.

On this page, the *office* is a dispatcher or an owner.

## Try it
You need Stet, Postgres 14 or later, curl and openssl. Run all of this in one shell, from this folder.
First build the server, and start it on a new, empty database:

```sh
stet build
export OWNER_TOKEN=$(openssl rand -hex 16)
DATA=$(mktemp -d) kit/bin/with-database tmp/main > server.log 2>&1 &
curl -s --retry 30 --retry-delay 1 --retry-connrefused 127.0.0.1:8080/healthz; echo
api() { route=$1; shift; curl -s "127.0.0.1:8080$route" -H "Authorization: Bearer $OWNER_TOKEN" "$@"; echo; }
```

Add two crews and a drain. The Moles clear roots from it on 1 June. It blocks again, and the Owls clear
it on 10 June.

```sh
api /crews --json '{"name": "Moles"}'
api /crews --json '{"name": "Owls"}'
api /properties --json '{"address": "12 Mill Lane"}'
api /properties/1/drains --json '{"label": "Kitchen to main"}'
api /calls --json '{"drain_id": 1, "crew_id": 1, "received_at": "2026-06-01T01:00:00Z"}'
api /calls/1/visit --json '{"visited_at": "2026-06-01T02:00:00Z", "cause": "roots", "method": "rodding"}'
api /calls --json '{"drain_id": 1, "crew_id": 2, "received_at": "2026-06-10T01:00:00Z"}'
api /calls/2/visit --json '{"visited_at": "2026-06-10T02:00:00Z", "cause": "roots", "method": "root_cutting"}'
```

The last reply ends with the verdict on the Owls' visit:

```json
{"outcome":"lasted","guarantee_ends_at":"2026-07-10T02:00:00.000Z","callback_of":1,
 "called_back_by":null,"episode_id":1,"excused_by":null}
```

`"callback_of":1` says that it's a callback, which counts against visit 1, the Moles' fix. The Owls'
own fix `lasted`, because nobody had to go back in the next 30 days. Now compare the crews:

```sh
api /reports/crews
```

```json
{"crews":[
 {"crew_id":2,"name":"Owls","rated":1,"actual":0,"expected":0.5000,"ratio":0.00,
  "by_cause":[{"cause":"roots","rated":1,"actual":0,"expected":0.5000,"weight":0.50}]},
 {"crew_id":1,"name":"Moles","rated":1,"actual":1,"expected":0.5000,"ratio":2.00,
  "by_cause":[{"cause":"roots","rated":1,"actual":1,"expected":0.5000,"weight":0.50}]}]}
```

One of the company's two fixes of roots came back, so a crew that made one is `expected` to have half
a callback. The Moles had a whole one, so their `ratio` is 2.00: twice as many as expected. The Owls
had none, so theirs is 0.00, and they're listed first. A ratio under 1 is better than the company as a
whole. It takes many more visits than this before a ratio says much.

When you're done, stop the server with `kill $!`.

## Running it for real
Give the server an empty database of its own, and a token for the first owner:

```sh
OWNER_TOKEN=... DATABASE_URL=postgres://user:password@localhost/drains tmp/main
```

| Setting | Default | Meaning |
|-|-|-|
| DATABASE_URL | | The Postgres database, which any number of copies can share |
| OWNER_TOKEN | | The token of account 1, at least 16 bytes long. It's only revoked by changing it |
| GUARANTEE_DAYS | 30 | How many days a fix is guaranteed for, from 1 to 3650 |
| HOST, PORT | 127.0.0.1, 8080 | Where it listens |
| HOSTS | | The names that it answers to |

That owner adds everyone else's account, and issues their tokens.

A new version upgrades the database as it starts, so stop any older copies first. **Going back to an
older version isn't supported.** One may still start, but it can let in a name that's already there,
and store addresses that a search then misses.

## How it judges
This section has the main rules, and [NOTES.md](NOTES.md) has the finer ones.

### Callbacks and episodes
A visit is a **callback** if it, or its call, came during the guarantee of the latest earlier visit
to that drain, and it's charged to that visit. A chain of such visits is an **episode**.

There's one exception, for two calls about one blockage. A visit isn't a callback if another crew made
the latest earlier visit, and its own call came strictly before that visit's time. It's charged to
nobody, and no count of callbacks includes it. It still joins the episode, and takes or passes on an
excuse, just as a callback would.

Each visit has one outcome, which is the first of these that fits. Only the last two are **rated**,
which means that they count toward rates and ratios.

| Outcome | Meaning |
|-|-|
| `in_guarantee` | Its guarantee is still running |
| `excused` | It has an `excused_by`, because a customer declined a repair. Its fix may even have lasted |
| `called_back` | A callback is charged to it |
| `lasted` | No callback is charged to it |

### Repairs and excuses
A **repair** is lasting work that the office records. It isn't a visit, and is never a callback. It
**carries out** a visit's advice if it's of that kind, on that drain, and at or after the visit's time.

A verdict's `excused_by` is the id of the visit whose declined repair excuses it, or null. A visit with
a declined repair names itself, even once that repair is made. A callback, by any crew, takes the
`excused_by` of the visit that it's charged to, if all of these hold:
- The two visits have the same cause.
- The callback advises nothing, or advises the declined repair again and has no decision.
- No repair at or before the callback's `visited_at` carries out the declined advice.

A visit that takes no such excuse, and advised a repair that has no decision, names a *later* visit if
both of these hold. It passes that excuse on in the same way.
- The next decision on that kind of repair in its episode, by `visited_at`, is that visit's refusal.
- No repair at or before the refusing visit's `visited_at` carries out its advice.

### Comparing crews
A crew's **expected** callbacks are its rated visits for each cause, times the whole company's
callback rate for that cause. That rate includes the crew's own visits, so the more of a cause it
takes, the more it's compared with itself. Each `by_cause` line therefore has a **weight**: the share
of that cause's rated visits in the period that *other* crews made, rounded up to 0.01.

A crew's `ratio` is the sum of weight × actual over its causes, divided by the sum of weight ×
expected, from the figures as shown. Under 1 is better than the company. If the divisor is 0, it's 1.00
if any of the crew's lines has a weight above 0, since it did as well as the company, and otherwise
null. The crew's own `rated`, `actual` and `expected` aren't weighted.

## Routes
Each route takes a bearer token. Bodies are JSON, and a field in brackets is optional. A time is
RFC 3339, and one that's left out of a new record is now.

| Route | Who | Takes |
|-|-|-|
| `POST /accounts`, `GET /accounts` | Owner | `name`, `role` (`crew`, `dispatcher` or `owner`), and `crew_id` for a crew |
| `POST`, `DELETE /accounts/:id/token` | Owner | Nothing. It issues a token in place of the last, or revokes it. Account 1's is OWNER_TOKEN, and gets 409 |
| `POST /crews` | Owner | `name` |
| `GET /crews` | All | |
| `POST /properties`, `PUT /properties/:id` | Office | `address` |
| `GET /properties`, `/properties/:id` | Office | [`?address=` any part of one] |
| `POST /properties/:id/drains`, `PUT /drains/:id` | Office | `label` |
| `GET /properties/:id/drains`, `/drains/:id`, `/drains/:id/episodes` | Office | |
| `POST /calls`, `PATCH`, `DELETE /calls/:id` | Office | `drain_id`, [`received_at`, `problem`, `crew_id`] |
| `GET /calls`, `/calls/:id` | Office, or its crew | [`?drain_id`, `crew_id`, `is_open`] |
| `POST /calls/:id/visit` | Office, or its crew | `cause`, `method`, [`visited_at`, `advised_repair`, `repair_decision`, `notes`]. A decision is `accepted`, `declined` or null, and only the office can send `declined` |
| `PATCH`, `DELETE /visits/:id` | Office | Any of those |
| `GET /visits`, `/visits/:id` | Office, or its crew | [`?drain_id`, `crew_id`]. Each visit has its `verdict` |
| `POST /drains/:id/repairs` | Office | `repair`, [`repaired_at`, `notes`]. The same drain, kind and time again gets 409 |
| `GET /drains/:id/repairs`, `DELETE /repairs/:id` | Office | |
| `GET /advice` | Office | [`?status`, `drain_id`, `crew_id`] |
| `GET /reports/rates` | Owner | [`?from`, `until`, `crew_id`, `cause`, `method`] |
| `GET /reports/crews` | Owner | [`?from`, `until`] |
| `GET /reports/chronic-drains` | Owner | [`?from`, `until`, `min_visits`, `limit`, `offset`] |
| `GET /healthz` | No token | |

- **Causes:** grease, roots, wipes, scale, silt, foreign_object, pipe_damage, other.
- **Methods:** plunging, rodding, snaking, jetting, root_cutting, chemical, other.
- **Repairs:** relining, excavation, descaling, root_removal, grease_trap, other.

### Lists and retries
A list other than episodes or a report has up to 100 `items`, or fewer with `?limit=`, and a `next` to
pass as `?after=`.

The three reports, and every list that has pages, answer 400 to a query parameter that they don't
take, even an empty one. The reply's `field` names it.

`?address=` lists every property whose address has that text, compared as names are (see NOTES.md).
That includes each duplicate that an upgrade kept.

A write that's sent again with the same `Idempotency-Key` header is only done once, unless it issues a
token. A key lasts a day.

### Entering times
A `received_at`, a `visited_at` or a `repaired_at` gets 400 if it's in the future, or before
2000-01-01T00:00:00Z. So does a visit that's dated before its call. That applies to corrections too,
but a report's `from` and `until` can be any time.

Records that are already dated before 2000 are read and counted, and can be removed or put right.
Their other fields can be corrected, even if the correction sends that same time again. To put right a
call that has a visit, remove the visit, correct the call, and record the visit again.

### Recording a customer's decision
A decision can be sent with its visit, or added, changed or cleared by a correction. One with no advised
repair gets 400, and so does a crew's `declined`, since it would excuse that crew's own callbacks. The
visit then isn't recorded, and its call stays open. The crew can send it again without the decision,
and the advice is `awaiting` until the office adds it.

If a visit has a decision, a correction that changes `advised_repair` has to give `repair_decision`
too, or it gets 400. Send the same decision if the advice was a typo, or null if the customer has yet
to answer. Sending the same advice again isn't a change.

### Following up advice
`/advice` has an item for each visit that advised a repair. Its `status` is the first that fits:

| Status | Meaning |
|-|-|
| `done` | A repair carries it out. `repair_id` is the earliest by time, and is otherwise null |
| `superseded` | A later visit to that drain advises the same repair. Advice with a decision is only superseded by advice with one |
| `accepted`, `declined` | The customer's decision |
| `awaiting` | The customer has yet to answer |

### Finding chronic drains
`/reports/chronic-drains` ranks the drains that have needed the most visits.

A chronic drain's `last_repaired_at` is the time of its latest repair of any kind, even one before the
period. With an `until`, only repairs before it count. `visits_since_repair` counts the period's visits
strictly after that time. Both are null without such a repair. `declined_repairs` counts only the
visits' own decisions.

## Limits
**The service takes records on trust.**
- The exception for two calls rests on the call's recorded time. A call that's logged with a time at
  or after the fix makes a callback, even if the customer rang earlier, and one that's logged too early
  hides a real callback. One crew that records both visits still has a callback.
- An excuse rests on the recorded cause, and on repairs that we're told of. A crew that records the
  same cause is excused, whatever it really found. If a customer has the work done elsewhere, callbacks
  go on being excused until the office records that repair.
- A wrong date from 2000 on can't be caught, and can still hide or move a callback, or end an excuse
  at the wrong visit.
- Removing a visit and its call leaves no trace in any list or report, so the office can erase a
  callback without the owner seeing it.

**A ratio doesn't tell the whole story.**
- Work that one crew alone faces has a weight of 0, and isn't judged, however well or badly it went.
- A rank can still depend on a crew's mix of shared causes.
- A recorded cause is taken on trust. A crew can keep visits out of its ratio by giving them a cause
  that no other crew uses, so look at the lines with a low weight.
- A ratio from a few visits says little, so look at `rated` too.

**Keys and tokens may not last as you'd expect.**
- An `Idempotency-Key` lasts a day. A write that's sent again after that is treated as a new one.
- Revoking an owner's token leaves the accounts that they made working. Revoke each of those too, if
  it should stop.

**Large reports take a few seconds.** On a million visits, a report took from 1 to 5 seconds on four
cores. Its time limit is 60 seconds. A page of advice usually took under a second. When all of those
visits had advice, searching them for a status that none had took up to 10 seconds.

## What's proved, and what's tested
`stet prove` checks the proofs, which hold for every input. `stet test --scripts` runs the tests, which
try only some. In short, the calculations are proved, and HTTP, access and storage are only tested.

### Proved
These are proved for any history of a drain:
- A visit is charged to another exactly when that's the latest earlier one, its guarantee covers the
  visit or its call, and the exception for two calls doesn't apply. No visit is charged with two
  callbacks, or with another crew's visit whose call came before it.
- A visit is in the episode of the one before if that one's guarantee covers it or its call, and
  otherwise begins one. An episode's `callbacks` counts just its visits that are charged to another.
  Grouping visits into episodes lists each once, under the episode that its verdict names.
- A visit's `excused_by` is exactly what the rules above give. It always names a visit in the same
  episode whose repair was declined. An earlier one's advice hadn't yet been carried out, and a later
  one answers advice that was given at or before the excused visit.
- A visit is never `called_back` when the customer's next answer to its advice, in that episode and
  before the repair is made, is a refusal.
- A visit is `in_guarantee` until its guarantee is over. After that, it's `excused` exactly when it
  has an `excused_by`, and `called_back` exactly when it has a callback and no excuse.
- Repairs change no charge, episode or guarantee, and only change an outcome by way of an excuse.
- A chronic drain's visits, callbacks, declined repairs, main cause and last visit are the period's.
  Its last repair, and its visits since, are as described above.

These are proved for any drains and crews that a report is given:
- Grouping visits by drain loses none, repeats none, and never cuts a history in two. That each
  group, including the last, is then passed to the report is only tested.
- The rates report counts each visit that matches its period and filters once overall, and once under
  its crew, its cause and its method. It counts no others, and has one line for each group with any.
- A lasting-fix rate is the share of `lasted` among `lasted` and `called_back`, to the nearest 0.0001.
- The crews report counts the company and the crews from the same visits, judged at the same moment.
  Each crew has one line, whose figures and weights come from those counts by the formulas above.
- A crew that did at least as well as the company on every cause never has more callbacks than
  expected, or a ratio over 1.
- A cause on which no other crew has a rated visit has no effect on a crew's ratio.
- A ratio is rounded to the nearest 0.01, and rounding never takes it to the other side of 1. A crew
  has a ratio exactly when another crew has a rated visit for one of the causes that it's rated on (up
  to a trillion callbacks).
- Crews and chronic drains are ranked in the order that NOTES.md gives, ties included, and ranking
  loses no line. The better of two crews can still rank lower: see [Limits](#limits).

These are proved about the checks on what's entered:
- A visit that a crew sends as `declined` is refused. The check of roles refuses no other decision.
- The check for advice refuses a decision exactly when no repair is advised.
- The check of a time passes exactly when the time isn't in the future, isn't before the visit's
  call, and is either unchanged or not too early. That "too early" means before 2000 is only tested.

The proofs cover the calculations, and not the way in or out. They don't show that a request gets an
answer, that the right records are read and passed on, or that the JSON says what was worked out.
Nothing can show that a crew's record is true: it chooses its own `visited_at`, which can move a
callback (rule 6 in NOTES.md).

### Checked at run time
The server checks that it reads visits in order of drain and time. The database's constraints allow one
visit for each call, none before its call, one at a time on a drain, and no decision without advice.

### Only tested
- **Access.** Each role sees and changes only what it may, a crew is told apart from the office, and a
  crew can't add `declined` by a correction.
- **Storing.** Records are added, corrected and removed as asked. A visit keeps its guarantee's length,
  and a refused request changes nothing.
- **Decisions.** Both routes make the check for advice. An allowed decision is stored and stays with
  its repair, and it counts the same with its visit as by a correction.
- **Verdicts.** They come from all of a drain's visits and repairs, each is shown with the right visit,
  and an episode is listed in one piece.
- **Reports.** Each is given every drain and crew, and the right period and time. The chronic list has
  the right threshold, default period and pages.
- **Advice.** The list has the right items and statuses.
- **Input.** The right names count as the same, unknown parameters are refused, and each route that
  takes a time checks it. A bad setting stops the server before it changes the database.
- **Addresses.** A search lists the right properties, and an upgrade keeps duplicates and lets no more
  in.

The tests compare verdicts, episodes, advice and all three reports with a plain model. They do so as
visits are entered late, moved, corrected and removed, customers decide at the visit or afterwards,
repairs are recorded and removed, the guarantee changes and time passes.

They try every route as each role, and check that no reply to a crew depends on what another crew
found, except by way of its own excuse. They try each report and paged list with the others'
parameters, each kind of correction to advice and decisions, and each way of entering a time. They
upgrade a database that has many spellings of each address, and then search and correct them. They also
race writers, and revoke tokens while their requests are arriving.

The scripts in test/ check the reports and the advice on 100,000 visits against separate code, and ask
for six reports at once on 500,000.

## Reading the code
Start with `charged_to` in src/history.stet, which decides what's a callback. src/excuses.stet finds the
excuses, src/verdicts.stet gives each visit its outcome, and src/expected.stet works out the ratio.
src/main.stet leads to the routes. [AGENTS.md](AGENTS.md) says how to make a change.
