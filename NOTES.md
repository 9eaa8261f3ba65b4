# Notes

## Open questions for the owner
None.

## Rules that must always hold
In these, an overrun counts as a contractor's delay. So does a client's delay that's out of time,
unless it was first recorded as neutral.
1. A delay absorbed entirely by spare time earns no extension.
2. Overlapping delays never earn the same calendar day twice for one milestone.
3. Days when both sides were at fault follow the contract's stated rule.
4. A refund never exceeds what was deducted.
5. Track work happens only on closure dates, and the wait for the next closure counts against the
   delay that caused it.
6. Accepting a delay as the client's never leaves the contractor worse off.
7. The dates and the money don't depend on the order in which things are listed.
8. No assessment is ever given for a dispute with a completion before its first day of work.
9. Adding correctly written tasks that no milestone needs, with any delays to them alone, changes no
   milestone's dates or money, and never gets a dispute refused.
10. If every task that a milestone lists has a real finish, its delayed finish is the latest of them,
    and each day lost since its planned finish is in exactly one period, which names a delay or an
    overrun.
11. A dispute with no real finishes is assessed from its plan, its delays and its completion dates
    alone, with no overruns.
12. A day earns site costs only if a client's delay that isn't out of time cost it.
13. Notices never change a milestone's planned or delayed finish.
14. In a dispute with no `notice_days`, nothing is out of time, and `notified` changes no answer.
15. Listing a task in a milestone that already needs it, or in the `after` of a task that already
    comes after it, changes no date or amount.
16. A delay's days after a milestone's completion cost no milestone anything through the tasks that
    this milestone needs.

## Other rules that a user would notice
- Both sides are at fault when, on the same date, a delay of each side would have moved the milestone
  without the other. A delay on a parallel task that only uses up the slack left by an earlier delay
  has moved nothing, even if their dates overlap.
- Spare time belongs to whoever uses it first. That includes the gap between a planned finish and a
  later promised date.
- Whoever was stopping the work on the date that a closure went out of reach answers for missing it.
  They answer for the whole wait, however short their delay was, and even if another delay would have
  missed the same closure a few days later.
- Each milestone has its own daily rate of site costs, and the amounts add up. A cost that several
  milestones share belongs on the last of them alone.
- A delay that is nobody's fault earns time, but no site costs. On a day that either side also
  caused, it is ignored.
- The time for notice runs from a delay's own `from`, even if that's before the first day of work, or
  the delay stopped no work until later. A delay that stopped no work at all can be out of time.
- A delay that's out of time is the contractor's on a day that it shares, too. So with a neutral
  delay the day earns nothing, and with a client's delay that's in time it's both sides'.
- Only real finishes correct the schedule. A task ends on its own. One with none is *limited* by the
  earliest of any needed task that comes after it: it may end sooner, but no later, even if its track
  isn't closed on that date. A milestone's real completion ends its own charge, and all delays to the
  tasks that it needs, and nothing else. So where the tasks have no real finish or limit:
  - A client's delay earns the whole wait for a closure that it misses in the schedule, even if the
    completion date shows that the closure was caught.
  - A task that the schedule still has in hand at a completion goes on, and can hold up a later
    milestone.
  - A delay earns nothing if the schedule has its tasks done by then, even if they really weren't.
- Lateness that was in the plan before any delay is the contractor's.
- So is lateness that no listed delay explains. Time that the contractor made up shortens the
  extension only if a task's real finish shows it, but site costs are never owed for more days than
  the milestone was really late.
- The refund is what was deducted beyond the recalculated charge, so a deduction that was too large
  from the start comes back too. Nothing is ever claimed from the contractor.
- A delay is reported as absorbed if it stopped work that a milestone still needed, but cost none a
  day past its promised date. That includes a delay whose time was all made up.
- Unbroken track work is scheduled only in a closure that's long enough for all of it. A delay during
  a shorter one stops no work, even if the task's real finish is in that closure.
- A milestone needs the tasks that it lists, and every task that those come after, directly or
  through others.
- A task that no milestone needs may run out of closures, end after the year 9999 or be stopped for
  ever. It's still checked for a repeated id, an unknown task, a track with no closures at all and a
  circle. Its real finish has to be a valid date, and is otherwise ignored.
- A delay that stops only such tasks is listed as having stopped no work that a milestone still
  needed. One that also stops needed tasks counts for those as usual.
- If a needed task with no real finish or limit runs out of closures or would end after the year 9999,
  the whole dispute is refused, even if a completion shows that it was done, and even if an overrun
  pushed it there. The refusal names such a task. No closure is ever assumed.
- A delay that ends on 9999-12-31 never ends. If it stops work on a needed task with no real finish or
  limit, the dispute is refused, unless a milestone that needs the task has a real completion date.
- A dispute is refused if an amount is too large to hold, above about 92 quadrillion, even if it only
  gets that large through reassignment.
