# Notes

## Rules that must always hold
In these, an overrun counts as a contractor's delay. So does a client's delay that's out of time,
unless it was first recorded as neutral.
1. A delay absorbed entirely by spare time earns no extension.
2. Overlapping delays never earn the same calendar day twice for one milestone.
3. Days when both sides were at fault follow the contract's stated rule.
4. A refund never exceeds what was deducted.
5. Track work happens only on closure dates, and the wait for the next closure counts against the
   delay that caused it.
6. Accepting a delay as the client's never leaves the contractor worse off.
7. How a job is written down changes no milestone's dates or money. Its lists may be in any order,
   and may name a task that's already waited for. It may also have correctly written tasks that no
   milestone needs, with any delays to them alone, and those never get it refused.
8. No assessment is ever given for a dispute with a completion before its first day of work.
9. If every task that a milestone lists has a real finish, its delayed finish is the latest of them,
   and each day lost since its planned finish is in exactly one period, which names a delay or an
   overrun. Only a task with a real finish can overrun.
10. A day earns site costs only if a client's delay that isn't out of time cost it.
11. Notices never change a milestone's planned or delayed finish, and count for nothing without
    `notice_days`.
12. A delay's days after a milestone's completion cost no milestone anything through the tasks that
    this milestone needs.

## Other rules that a user would notice
These are the ones that neither SPEC.md nor README.md gives.

### Who answers for a day
- Both sides are at fault when, on the same date, a delay of each side would have moved the milestone
  without the other. A delay on a parallel task that only uses up the slack left by an earlier delay
  has moved nothing, even if their dates overlap.
- Spare time belongs to whoever uses it first. That includes the gap between a planned finish and a
  later promised date.
- Whoever makes the job miss a closure answers for the whole wait, however short their delay was, and
  even if another delay would have missed the same closure a few days later.
- A delay that is nobody's fault is ignored on a day that either side also caused.
- A delay that's out of time is the contractor's on a day that it shares, too. So with a neutral
  delay the day earns nothing, and with a client's delay that's in time it's both sides'.
- A delay can be out of time even if it stopped no work, or none until its time for notice had run
  out. That time runs even before the first day of work.
- Lateness that was in the plan before any delay is the contractor's, and so is lateness that no
  listed delay explains.

### The schedule
- Where tasks have no real finish or limit, the schedule is believed over a completion date. A
  client's delay earns the whole wait for a closure that the completion shows was caught. A task
  that's still in hand at a completion can hold up a later milestone. A delay earns nothing if the
  schedule has its tasks done by then, even if they really weren't.
- Unbroken track work is scheduled only in a closure that's long enough for all of it. A delay during
  a shorter one stops no work, even if the task's real finish is in that closure.
- A delay is reported as absorbed if it stopped work that a milestone still needed, but cost none a
  day past its promised date. One that stops only tasks which no milestone needs is reported as
  having stopped no work. If it stops needed tasks too, it counts for those as usual.

### Money
- Each milestone has its own daily rate of site costs. The amounts add up, and what was overpaid on
  one isn't set off against another. A cost that several milestones share belongs on the last of them
  alone.
- A deduction that was too large from the start comes back too. Nothing is ever claimed from the
  contractor.

### Refusals
- Every task, needed or not, is checked for a repeated id, an unknown task, a track with no closures
  at all and a circle.
- If a needed task with no real finish or limit runs out of closures or would end after the year 9999,
  the refusal names such a task. That's so even if a completion shows that it was done, or an overrun
  pushed it there. No closure is ever assumed.
- A delay that ends on 9999-12-31 never ends. If it stops work on a needed task with no real finish or
  limit, the dispute is refused, unless a milestone that needs the task was completed before then.
- A dispute is refused if an amount is too large to hold, above about 92 quadrillion, even if it only
  gets that large through reassignment.
