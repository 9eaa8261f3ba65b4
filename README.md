# Late Completion Charges Reopened

A library, with a small command, that recalculates a contractor's lateness charges when delays are
reassigned to the client. It inserts the delays into the schedule a day at a time, in date order, to
see which moved each milestone, including waits for the next track closure. Out come revised
deadlines, deductions to return and site costs owed.

[NOTES.md](NOTES.md) lists the readings of a contract that it assumes. Check those against yours.

## Running it

    stet build src/reopen/main.stet -o out/reopen
    out/reopen examples/junction.json
    out/reopen examples/junction.json --reassign staff-short --json

In [the example](examples/junction.json), four days without site access miss a weekend closure, and
cost a fortnight. [Its report](examples/junction.txt) shows what moved each milestone, and the money
before and after reassignment. `--reassign` tries accepting one more delay, and can be repeated.

With no file, the command reads standard input. It exits with 1 if the dispute has a mistake in it,
2 for a wrong option or unreadable input, and 3 if output was lost. A pipe that's closed early, as by
`| head`, ends it quietly with 141.

Its time grows with the number of tasks that milestones need, times the days of delay that stop them.
With 10,000 tasks, 5,000 five-day delays take under two seconds. With 2,000 tasks, one delay of a
thousand years takes about twelve. A day of overrun takes about as long as a day of delay.
Have each milestone list only its last tasks, which gives the same figures. If 200 milestones each
list every task that they need, the job of 10,000 tasks takes half a minute.

## The dispute
Dates are written as `2026-03-02`, and ranges include both ends. Every day is a calendar day. Money
has up to two decimal places. Fields in *italics* can be left out.

| Field | What it holds |
|-|-|
| `start` | The first day of work. |
| `shared_fault` | What days caused by both sides earn: `"no_relief"`, `"time_only"`, `"time_and_costs"`, or `{"client_percent": 50}` for time and costs on that share of them, rounded down for each milestone. |
| `tasks` | An `id`, the `days` of work, the tasks that it comes *`after`*, and a *`not_before`* date. With a *`track`*, it's worked only on that track's closure dates. If *`unbroken`*, it needs consecutive dates, and starts again when it's stopped. Also the date its work really *`finished`*. |
| *`closures`* | A `track`, closed `from` one date `to` another. |
| `milestones` | An `id`, the `tasks` that it needs, its `due` date, the `daily_charge` and the amount `deducted`. Also the date it was really *`completed`* (the schedule's date otherwise), its *`daily_site_cost`*, and any *`site_costs_paid`*. |
| *`delays`* | An `id`, the `tasks` that couldn't be worked `from` one date `to` another, and the `cause` as first recorded: `"contractor"`, `"client"` or `"neutral"`. Also the date that the contractor *`notified`* it. |
| *`reassigned`* | The ids of the delays that are now accepted as the client's. |
| *`notice_days`* | How many days after a client's delay begins it may still be notified: a whole number from 0 up. |

A dispute is refused if a milestone's `completed` is before `start`, and the first such milestone
that's listed is named. Promised dates, delays and closures may be before `start`. **A mistyped
completion date on or after `start` can't be told from a true one,** and changes the money with no
warning, for other milestones as well as its own. So check those dates yourself.

A day of delay after a milestone's `completed` stops no work on any task that this milestone needs,
whichever milestone is being assessed. The day of completion itself still counts, and the delay's
other tasks are stopped as usual. **A completion does nothing more:** it doesn't end a task that the
schedule still has in hand, or show that time was made up. Only a real finish does that.

Tasks that no milestone needs, directly or through other tasks, can stay in the dispute, with their
delays. They're checked for mistakes but not scheduled, so it doesn't matter if they can never be
finished. If a needed task can't be finished, and no real finish shows that it was, the whole dispute
is refused.

A closure of a track that no task names, needed or not, changes no figure and isn't refused, since a
railway's list often covers other tracks too. But it may be a typo that has lost the job a closure.
So the assessment's `unused_tracks` has each such track once, in the order of the closures, and the
report lists any just before the totals.

## Real finishes
A task with a `finished` date ends on that date.

- **It never ends later,** whatever work the schedule has left, even in the planned finish. So time
  that was made up earns nothing, and a delay whose time was all made up is listed as absorbed. Days
  of delay on or after that date stop no work on it.
- **It never ends earlier.** On each earlier date that the schedule would complete it, the day's work
  is lost. Unless a listed delay stops it then, the task *overruns*. That counts as a one-day
  contractor's delay, but can't be reassigned. To excuse it, list a delay.

A task with no `finished` date is scheduled from the plan and the delays, but never ends later than
the earliest real finish of any needed task that comes after it, directly or through others. That
date limits it just as its own would, whatever work or closures are left. It may still end earlier,
and never overruns.

Each period names its `delays` and its `overruns`, and either may be empty. The charge still runs to
`completed`, or else to the delayed finish.

In [this example](examples/slow-cabling.json), cabling should have ended on 03-11. It was still going
when the client stopped it from 03-16 to 03-24, and it was finished on 03-25. Without that date, the
delay would earn nothing. With it, [the report](examples/slow-cabling.txt) gives nine days:

    Arose on    Finish moved to  Days past due  Fault       Delays
    2026-03-11  2026-03-21                   5  contractor  overrun of cabling
    2026-03-16  2026-03-30                   9  client      no-access

**A finish date has limits:**
- It doesn't show when time was lost or made up, so both are taken to fall at the task's end.
- Where several delays stopped a task, the earliest keep the days that weren't made up, whoever
  caused them.
- Where an undated task ran slow, a later dated one takes the blame.
- It limits the tasks before it for every milestone, but only while some milestone needs its task. So
  adding a milestone can change another's money.

A dispute is refused if:
- A task is finished before `start`, or before its `not_before`.
- A task is finished before one that it comes after, directly or through others, or before such a
  task's `not_before`. The same day is accepted.
- A track task is finished on a date when its track isn't closed.
- A milestone is completed before a task that it needs is finished.

The `finished` of a task that no milestone needs must be a valid date, and is otherwise ignored.

## Notices
A client's delay, whether recorded so or reassigned, is *out of time* if it's `notified` more than
`notice_days` after its `from`. The whole delay then counts as the contractor's, though it stops the
same work and costs the same days. Notice given before the delay began is in time. Delays that are
the contractor's or nobody's fault need no notice, and with no `notice_days`, nothing is out of time.

**A delay with no `notified` is taken to be in time,** and earns time and money with no warning. If
notice was never given, put in a date that's too late.

There's one exception. A delay that was recorded as neutral, and is reassigned but out of time, still
counts as nobody's fault. It earns no site costs, but keeps its time, since accepting a delay as the
client's never leaves the contractor worse off.

The time for notice runs from each delay's own `from`. So if one stoppage is listed as several
delays, the later ones may be in time when the first isn't.

Each delay's finding has `out_of_time`, as it stands after reassignment. In
[this example](examples/late-notice.json), two delays are notified on the same date, which is a day
too late for the first. [The report](examples/late-notice.txt) says so after its effect:

    no-access      held up live (notice too late)
    late-drawings  held up live

## The library
`charges.assess` takes a [Dispute](src/dispute.stet), and returns an
[Assessment](src/assessment.stet) or fails with a `Problem`. It does no input or output. Add this
folder to your project with `stet add FOLDER rail/charges`, and then:

```stet
import rail/charges { Amount, Dispute }

pub fn refund_if_all_accepted(facts: Dispute) -> Amount {
  reassigned = facts.delays.map(delay => delay.id)
  charges.assess(Dispute { ..facts, reassigned }).total_refund
}
```

## How far it's checked
**Proved** of every assessment that `charges.assess` returns, before and after reassignment:
- Its dispute has no completion date before the first day of work. No needed task is finished before
  the real finish or the `not_before` of one that it comes after, directly or through others.
- Each milestone's planned and delayed finish is the one that you'd get by living through the job a
  day at a time, with track work done only on the listed closure dates. No task goes on past its real
  finish or, if it has none, that of any needed task after it. No delay stops a task after the
  completion of any milestone that needs it. The delayed finish has the delays and overruns up to the
  milestone's own completion.
- If every task that a milestone lists has a real finish, its delayed finish is the latest of them.
- Each day between the planned and delayed finishes is in exactly one period, so overlapping delays
  never earn a day twice for one milestone.
- Every period names a delay or an overrun. It names just those that would have cost its days alone,
  given the earlier ones. So the whole wait for a closure goes to whatever stopped the work on the
  day that the closure went out of reach. A task with no real finish never overruns.
- Each lost day past the promised date counts against the side or sides that cost it. Overruns count
  as the contractor's. So do delays that are out of time, unless they were recorded as neutral.
- The deadline moves by a day for each of those days that's the client's or nobody's fault, and the
  client's days earn site costs too. Days of both sides follow the contract's rule.
- The charge runs from the revised deadline to the completion. The refund is whatever was deducted
  beyond that charge, and so is never more than was deducted.
- Site costs are owed for the days that earn them, but for no more days than the milestone was
  completed after its promised date. Any that were already paid are taken off.
- Site costs are owed for no more days than were lost to client's delays that aren't out of time.
- A delay's `out_of_time` is true just if it's the client's after reassignment, and was notified more
  than `notice_days` after it began. So with no `notice_days`, it never is.
- A finish that stays within its spare time earns no extension. If no reassigned delay cost a
  milestone a day past its promised date, reassignment doesn't change its figures.
- Reassignment leaves the contractor no worse off on any milestone.
- `unused_tracks` has just the tracks that have a closure but that no task names, once each.
- The totals are the sums of the milestones' figures after reassignment.

**Proved** of two disputes, if neither is refused:
- Accepting more delays as the client's never gives a milestone an earlier deadline, a higher charge,
  a smaller refund or less in site costs.
- Listing things in another order changes no milestone's finish dates, deadlines or amounts.
- Nor does adding tasks that no milestone needs, with any delays to them alone.
- Nor does listing a task in a milestone that already needs it, or in the `after` of a task that
  already comes after it.
- Changing `notice_days` or any `notified` changes no milestone's planned or delayed finish.

The proofs take their meaning from [scenario.stet](src/spec/scenario.stet), which defines the day-by-day
job, and [rules.stet](src/spec/rules.stet), which defines what its lost days earn. Both follow the readings
in NOTES.md, and neither shows that those are your contract's. The proofs also take your dates as
true: a mistyped `finished`, `completed` or `notified`, or a closure left out, can change the money
with no warning.

**Only tested:**
- Which disputes are refused, and why. The proofs don't say that a sound dispute gets an answer.
  Random disputes test the refusals for running out of closures, a delay that never ends, a
  completion before the start and a contradicted real finish. They also test that adding work which
  no milestone needs, or naming work that's already waited for, never gets a dispute refused.
  Examples test the other refusals.
- Each delay's effect, where one period ends and the next begins, and what else a period shows: its
  days past due, its fault, the date that it arose, whether it's a knock-on and the order of its
  names. No amount is worked out from these. On random disputes, with and without real finishes, the
  whole assessment is compared with that of a slow day-by-day model.
- That listing a delay twice, or splitting it into parts, changes no figures. Each part has to be
  notified as many days after its own `from` as the whole was. Parts that share one `notified` date
  can earn more than the whole. Random disputes test this.
- That notices change no delay's effect, and change nothing at all with no `notice_days`. Random
  disputes test this too.
- That cutting each delay short, task by task, at the completions that end it changes no figures. The
  proofs have this rule in the day-by-day job, but don't compare the two disputes.
- The order of `unused_tracks`, against the model.
- Reading and writing JSON, the report, the command with its exit codes, and calling the library
  from another project, by examples.

**Checked on every call:** one day's delays and overruns together move a milestone just as far as the
worst of them does alone. The proofs of the delayed finish and its periods rely on that check, which
would panic if it failed.
