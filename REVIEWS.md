# Reviews

## 2027-01-07, at 65e0fda
**No bug found.** I tried these on the running service:
- 8,000 random entries, corrections, removals and repairs, with times on and a microsecond either side
  of each boundary. Verdicts, episodes, advice, pages and all three reports matched a separate model,
  written from README.md and NOTES.md.
- Every route with no token and a wrong one, and as two crews and a dispatcher. Odd names, times, query
  strings and JSON, and repeated `Idempotency-Key`s.
- 30 crews writing at once, and races to record, reassign, cancel and correct the same record.
- A second copy with another GUARANTEE_DAYS, killed during writes that were then sent again. None was
  lost or doubled. A report whose database connection was cut got 503, and no partial figures.
- A million visits, with 5,000 on one drain that had the longest notes. A list took about a second at
  most, and a report 3 seconds. Nine reports at once, among writes, took up to 15 seconds.

### For the owner to decide
These follow the rules as they're written, but each could hurt someone. I saw each of them happen. The
worst is first. Dates are in 2026, and each case is on one drain unless it says otherwise.

1. **A crew can move its callback onto another crew.** Crew 1 is called on 06-01 and records nothing.
   Crew 2 goes back on 06-10. Crew 1 then dates its own visit 06-11. Crew 2 is `called_back`, and crew
   1 `lasted`. Leaving `visited_at` out of a late entry also puts it last. Should a visit long after its
   call need the office?
2. **A refusal on the doorstep can still cost the crew.** A crew's `declined` gets 400 (the open
   question in NOTES.md). Say it sends its 06-01 visit again with just the advice, `relining`, and the
   office only records the refusal on the callback of 06-10. The first visit is `called_back`, and its
   advice is `superseded`, so it drops off the `awaiting` list with its answer still missing.
3. **A crew's unchecked `accepted` can put blame on another crew.** Crew 1's relining is declined on
   06-01, which excuses its returns on 06-15 and 06-20. Crew 2 enters a visit on 06-10, with relining
   `accepted`. Crew 1's 06-15 visit becomes `called_back`, and the refusal leaves the `declined` list.
4. **A crew can hide failures under a cause that nobody else uses.** Over many drains, crew 1 has 11
   callbacks in 20 visits, 10 of them recorded as `other`. Crew 2 has 2 in 10. Crew 1 ranks first, with
   a ratio of 0.67 against 1.33.
5. **A crew that's better on every cause can rank lower.** The table shows fixes that lasted. Crew 1
   beats crew 2 on both causes, but has the harder mix, and ranks below it.

   | Crew | Grease | Roots | Ratio |
   |-|-|-|-|
   | 2 | 19 of 20 | 0 of 1 | 0.74 |
   | 1 | 1 of 1 | 10 of 20 | 0.95 |
   | 3 | 15 of 20 | 10 of 20 | 1.14 |

6. **A callback that's never recorded counts as a success.** After a visit on 06-01, a call on 06-10
   is given to the same crew and left open. The visit is `lasted`.
7. **One refusal excuses without limit.** A refusal on 01-01 excused all 22 of another crew's
   fortnightly returns, up to 11-25.
8. **A slip in typing hides a callback, with no warning.** With the return of 06-10 dated 2025, both
   visits are `lasted`. `12Mill Lane` is also accepted beside `12 Mill Lane`, and `O’Neil` beside
   `O'Neil`, so one drain can get two histories. There's no way to merge them but to enter the visits again.
9. **Redoing a visit can change its verdict.** After GUARANTEE_DAYS went from 30 to 7, a visit that was
   called back in 9 days was removed and recorded again, as it must be to change its crew. It became `lasted`.
10. **A decision can land on advice that has just changed.** One person corrects `relining` to `other`,
    as another sends `{"repair_decision":"declined"}` for the relining. If the correction arrives first,
    both get 200, and `other` is declined. Sending `advised_repair` with each decision would keep the two together.
11. **Any `other` repair closes any `other` advice.** A new drain cover, recorded months later, marked
    unrelated advice as `done`.
