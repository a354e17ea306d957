# Notes

## Open questions about the spec
- **How long is the guarantee?** The spec doesn't say. It's 30 days of 24 hours, or the setting
  GUARANTEE_DAYS. Each visit keeps the length that was in force when it was recorded.
- **Does the call or the visit have to fall within the guarantee?** Either will do. A customer who
  rings on the last night has a callback, even if the crew only arrives after the guarantee ends.
- **Is a return for a different cause a callback?** Yes. The crew had to go back to the same pipe.
- **Does a visit with a declined repair count for the crew if the fix lasted anyway?** No. It stays
  out of all the rates however it turned out. Counting only the ones that lasted would reward a crew
  for advising repairs that it knows will be declined.
- **Does a declined repair excuse later visits to that drain?** No. It excuses the visit that advised
  it, so a crew that goes back has to record the advice again.
- **What makes a drain chronic?** Three visits in 365 days. The owner can ask for other numbers.

## Rules that must always hold
1. A callback is charged to exactly one visit: the latest earlier one on that drain, whatever order
   the visits were entered in.
2. A crew isn't blamed when the customer declined the repair that it advised.
3. A visit whose guarantee is still running stays out of the rates, even if it has already failed.
4. Every visit is in exactly one episode, and is counted once in a report.
5. A crew isn't marked down for being sent to harder blockages. It's only compared with how the
   company did on the same causes.
6. A crew can't improve its own figures: it records only its own calls, and can't change a record or
   say that a customer declined. Only the owner sees the reports.
