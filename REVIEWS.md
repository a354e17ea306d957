# Reviews

## 2027-01-07, at 65e0fda
**No bug found.** I tried these on the running service:
- 8,000 random entries, corrections, removals and repairs, with times on and a microsecond either side
  of each boundary. Verdicts, episodes, advice, pages and all three reports matched a separate model,
  written from README.md and NOTES.md.
- Every route with no token and a wrong one, and as two crews and a dispatcher. Odd names, times, query
  strings and JSON, and repeated `Idempotency-Key`s.
- 30 crews writing at once, and races to record, reassign, cancel and correct the same record.
- A second copy with another GUARANTEE_DAYS, killed during writes that were then sent again. None was
  lost or doubled. A report whose database connection was cut got 503, and no partial figures.
- A million visits, with 5,000 on one drain that had the longest notes. A list took about a second at
  most, and a report 3 seconds. Nine reports at once, among writes, took up to 15 seconds.

### For the owner to decide
These follow the rules as they're written, but each could hurt someone. I saw each of them happen. The
worst is first. Dates are in 2026, and each case is on one drain unless it says otherwise.

1. **A crew can move its callback onto another crew.** Crew 1 is called on 06-01 and records nothing.
   Crew 2 goes back on 06-10. Crew 1 then dates its own visit 06-11. Crew 2 is `called_back`, and crew
   1 `lasted`. Leaving `visited_at` out of a late entry also puts it last. Should a visit long after its
   call need the office?
2. **A refusal on the doorstep can still cost the crew.** A crew's `declined` gets 400 (the open
   question in NOTES.md). Say it sends its 06-01 visit again with just the advice, `relining`, and the
   office only records the refusal on the callback of 06-10. The first visit is `called_back`, and its
   advice is `superseded`, so it drops off the `awaiting` list with its answer still missing.
3. **A crew's unchecked `accepted` can put blame on another crew.** Crew 1's relining is declined on
   06-01, which excuses its returns on 06-15 and 06-20. Crew 2 enters a visit on 06-10, with relining
   `accepted`. Crew 1's 06-15 visit becomes `called_back`, and the refusal leaves the `declined` list.
4. **A crew can hide failures under a cause that nobody else uses.** Over many drains, crew 1 has 11
   callbacks in 20 visits, 10 of them recorded as `other`. Crew 2 has 2 in 10. Crew 1 ranks first, with
   a ratio of 0.67 against 1.33.
5. **A crew that's better on every cause can rank lower.** The table shows fixes that lasted. Crew 1
   beats crew 2 on both causes, but has the harder mix, and ranks below it.

   | Crew | Grease | Roots | Ratio |
   |-|-|-|-|
   | 2 | 19 of 20 | 0 of 1 | 0.74 |
   | 1 | 1 of 1 | 10 of 20 | 0.95 |
   | 3 | 15 of 20 | 10 of 20 | 1.14 |

6. **A callback that's never recorded counts as a success.** After a visit on 06-01, a call on 06-10
   is given to the same crew and left open. The visit is `lasted`.
7. **One refusal excuses without limit.** A refusal on 01-01 excused all 22 of another crew's
   fortnightly returns, up to 11-25.
8. **A slip in typing hides a callback, with no warning.** With the return of 06-10 dated 2025, both
   visits are `lasted`. `12Mill Lane` is also accepted beside `12 Mill Lane`, and `O’Neil` beside
   `O'Neil`, so one drain can get two histories. There's no way to merge them but to enter the visits again.
9. **Redoing a visit can change its verdict.** After GUARANTEE_DAYS went from 30 to 7, a visit that was
   called back in 9 days was removed and recorded again, as it must be to change its crew. It became `lasted`.
10. **A decision can land on advice that has just changed.** One person corrects `relining` to `other`,
    as another sends `{"repair_decision":"declined"}` for the relining. If the correction arrives first,
    both get 200, and `other` is declined. Sending `advised_repair` with each decision would keep the two together.
11. **Any `other` repair closes any `other` advice.** A new drain cover, recorded months later, marked
    unrelated advice as `done`.

## 2027-01-07, at a85b271
**One small bug, which only affects a database from an older build.** I looked where the review above
didn't, and tried these on the running service:
- Upgrading a database that the build at 99cacc8 had filled, with two copies starting at once and the
  old one still running. Visits, decisions, tokens and an `Idempotency-Key` all carried over. Also
  going back to that build, a dump and restore, and a database with another time zone and date style.
- Corrections with misspelled, repeated, escaped and null fields, and periods in the years 0 and 9999.
- One key sent 12 times at once, by another account, and after its visit was removed.
- Paging through calls, visits and advice as visits were added and removed. None was skipped or repeated.
- 600,000 visits and 200,000 repairs, loaded under a running server, with 1,000 visits on each of 100
  drains. A list took about a second at most. 24 lists at once beside all three reports took up to 8
  seconds, on one core or four, and none failed. 40 abandoned reports didn't hold up the next.

### Bug: searching for an address misses a duplicate that the upgrade kept
**Input.** On the build at 99cacc8, add the property `"9\u00a0Elm Road"` (pasted, with a no-break
space), and then `"9 Elm Road"`. Give each a drain, and record a visit to the first on 2026-06-01.
Start today's build on that database, and ask for `GET /properties?address=9%C2%A0Elm%20Road`, which
is property 1's exact address.

**Right answer.** A list that has property 1. README.md says that `?address=` takes any part of an
address, and NOTES.md says that such duplicates are kept. The older build found it by this same request.

**What it did.** It listed only property 2. So did `9%20Elm%20Road` and `9%20Elm`, though `Elm%20Road`
listed both. The dispatcher sees only the twin with no history, and no sign of the other. I logged a
return on 06-10 against the one that was found, and both visits were `lasted`.

### For the owner to decide
These add to the list above. I saw each of them happen, and the worst is first.

12. **Two calls about one blockage make a callback.** Two people ring at 01:00 and 01:05, and a crew is
    sent for each. They arrive at 02:00 and 02:10. The first is `called_back`, though both calls came
    before anyone had touched the drain, and the second gets the credit.
13. **A crew with no callbacks can rank last, and one visit can rank first.** Crew 1 has 20 grease fixes,
    which all lasted. Crews 2 and 3 each have one that lasted, and five roots fixes that all failed. They
    get a ratio of 1.00, and crew 1 is below them with none. In another period, a crew with 1 of 1
    lasting ranked above one with 49 of 50.
14. **A dispatcher can erase a callback.** Removing the return visit and then its call turns the first
    visit into `lasted`. No list or report shows the owner that they existed, so the check of open
    calls in NOTES.md wouldn't find it.
15. **Different work doesn't end an excuse, or close the advice.** Relining is declined on 03-01, and
    the pipe is dug up instead (`excavation`) on 03-05. Another crew's failed fix of 03-10 is still
    `excused`. On another drain, unanswered advice to reline stayed `awaiting` after an excavation.
16. **A crew is charged for a blockage that came after the repair.** It advises `root_removal` on 06-01,
    which is done on 06-05. A `foreign_object` on 06-20 makes it `called_back`.
17. **An `Idempotency-Key` only lasts a day,** and README.md gives no limit. I aged a stored key by a day
    in the database, and sent its call again. It was logged twice. A phone that retries after a weekend
    offline would do the same.
18. **Revoking an owner leaves the accounts that they made.** A second owner added a third and issued
    its token, which still read the reports after the second's was revoked. `GET /accounts` doesn't say
    who made an account, or which have a token.
19. **Going back to an older build lets duplicates in again.** The build at 99cacc8 still starts on an
    upgraded database. There I added `"4\u00a0Oak Way"`. Back on today's build, a search for `4 Oak`
    found nothing, and `4 Oak Way` was accepted as a new property.
