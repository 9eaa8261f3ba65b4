# Late Completion Charges Reopened

A railway contractor has had money deducted for finishing late, and the client now accepts that some
of the delays were its own fault. This library, with its small command, works out what that changes.
It inserts the delays into the schedule a day at a time, in date order, to see which of them really
held up each milestone, including waits for the next track closure. It gives the revised deadlines,
the deductions to return and the site costs that are owed.

[NOTES.md](NOTES.md) lists the readings of a contract that it assumes. Check those against yours.

## A first dispute
In [examples/missed-closure.json](examples/missed-closure.json), cabling has to be done before a
changeover, which needs a weekend when the track is closed. The contractor couldn't get on site for
three days. That was recorded as its own fault, but has now been *reassigned* to the client.

```json
{
  "start": "2026-03-02",
  "shared_fault": "time_only",
  "tasks": [
    { "id": "cabling", "days": 10 },
    { "id": "changeover", "days": 2, "after": ["cabling"], "track": "main", "unbroken": true }
  ],
  "closures": [
    { "track": "main", "from": "2026-03-14", "to": "2026-03-15" },
    { "track": "main", "from": "2026-03-28", "to": "2026-03-29" }
  ],
  "milestones": [
    { "id": "live", "tasks": ["changeover"], "due": "2026-03-15",
      "daily_charge": 1000, "deducted": 14000, "daily_site_cost": 500 }
  ],
  "delays": [
    { "id": "no-access", "tasks": ["cabling"],
      "from": "2026-03-04", "to": "2026-03-06", "cause": "contractor" }
  ],
  "reassigned": ["no-access"]
}
```

Build the command, and give it that file:

```sh
stet build src/reopen/main.stet -o out/reopen
out/reopen examples/missed-closure.json
```

It prints this report:

```text
Milestone live
  Promised        2026-03-15
  Planned finish  2026-03-15
  With delays     2026-03-29
  Completed       2026-03-29
  Deducted         14,000.00

  Arose on    Finish moved to  Days past due  Fault   Delays
  2026-03-06  2026-03-16                   1  client  no-access
  2026-03-06  2026-03-29                  13  client  no-access (closure wait or restart)

  Reassignment          Before       After
  Extension, days            0          14
  Revised deadline  2026-03-15  2026-03-29
  Days late                 14           0
  Charge             14,000.00        0.00
  Refund                  0.00   14,000.00
  Site cost days             0          14
  Site costs owed         0.00    7,000.00

Delays
  no-access  held up live

Totals
  Deductions to return  14,000.00
  Site costs owed        7,000.00
```

The plan had two days to spare, so the third day without access made the changeover miss its weekend
and wait a fortnight for the next. Once that delay is the client's, the deadline moves by 14 days,
the whole deduction comes back, and the contractor is owed 14 days of site costs.

Each row under "Arose on" is a *period*. It gives some days that the finish was pushed across, and
what cost them. [examples/junction.json](examples/junction.json) is a larger dispute, and
[its report](examples/junction.txt) has two milestones and days that both sides caused.

## Running the command
The command reads a dispute from the file that you name, or else from standard input. `--reassign`
tries accepting one more delay, and can be repeated. `--json` prints JSON in place of the report.

    out/reopen examples/junction.json --reassign staff-short --json

It exits with 1 if the dispute has a mistake in it, 2 for a wrong option or unreadable input, and 3 if
output was lost. A pipe that's closed early, as by `| head`, ends it quietly with 141.

## Calling the library
`charges.assess` takes a [Dispute](src/dispute.stet), and returns an
[Assessment](src/assessment.stet) or fails with a `Problem`. It does no input or output. Add this
folder to your project with `stet add FOLDER rail/charges`, and then call it like this:

```stet
import rail/charges { Amount, Dispute }

pub fn refund_if_all_accepted(facts: Dispute) -> Amount {
  reassigned = facts.delays.map(delay => delay.id)
  charges.assess(Dispute { ..facts, reassigned }).total_refund
}
```

## Writing a dispute
Dates are written as `2026-03-02`, and ranges include both ends. Every day is a calendar day. Money
has up to two decimal places. Fields in *italics* can be left out.

| Field | What it holds |
|-|-|
| `start` | The first day of work. |
| `shared_fault` | What days caused by both sides earn: `"no_relief"`, `"time_only"`, `"time_and_costs"`, or `{"client_percent": 50}` for time and costs on that share of them, rounded down for each milestone. |
| `tasks` | An `id`, the `days` of work, the tasks that it comes *`after`*, and a *`not_before`* date. With a *`track`*, it's worked only on that track's closure dates. If *`unbroken`*, it needs consecutive dates, and starts again when it's stopped. Also the date its work really *`finished`*. |
| *`closures`* | A `track`, closed `from` one date `to` another. |
| `milestones` | An `id`, the `tasks` that it needs, its `due` date, the `daily_charge` and the amount `deducted`. Also the date it was really *`completed`* (the schedule's date otherwise), its *`daily_site_cost`*, and any *`site_costs_paid`*. |
| *`delays`* | An `id`, the `tasks` that couldn't be worked `from` one date `to` another, and the `cause` as first recorded: `"contractor"`, `"client"` or `"neutral"`. Also the date that the contractor *`notified`* it. |
| *`reassigned`* | The ids of the delays that are now accepted as the client's. |
| *`notice_days`* | How many days after a client's delay begins it may still be notified: a whole number from 0 up. |

## How a dispute is assessed
A day that a milestone lost past its promised date earns time and site costs if the client caused it,
only time if it was nobody's fault, and nothing if the contractor caused it. Days that both sides
caused follow `shared_fault`. The charge then runs from the revised deadline to the milestone's
`completed`, or else to its *delayed finish*, which is its finish with the delays inserted.

**Only needed work is scheduled.** A milestone *needs* the tasks that it lists, and every task that
those come after, directly or through others. Other tasks can stay in the dispute, with their delays.
They're checked for mistakes, but it doesn't matter if they can never be finished. Their `finished`
must be a valid date, and is otherwise ignored.

**A task with a `finished` date ends on that date,** which is its *real finish*.
- It never ends later, whatever work the schedule has left, even in the planned finish. So time that
  was made up earns nothing, and a delay whose time was all made up is listed as absorbed. Days of
  delay on or after that date stop no work on it.
- It never ends earlier. On each earlier date that the schedule would complete it, the day's work is
  lost. Unless a listed delay stops it then, the task *overruns*. That counts as a one-day
  contractor's delay, but can't be reassigned. To excuse it, list a delay. Each period names its
  `delays` and its `overruns`, and either may be empty.

In [examples/slow-cabling.json](examples/slow-cabling.json), cabling should have ended on 03-11, but
was still going when the client stopped it from 03-16 to 03-24. That delay would earn nothing without
cabling's real finish of 03-25. With it, [the report](examples/slow-cabling.txt) gives five days of
overrun, and then nine days to the client.

**A real finish also limits the tasks before it.** A task with none of its own is scheduled from the
plan and the delays, but never ends later than the earliest real finish of any needed task that comes
after it, directly or through others. That date limits it just as its own would, whatever work or
closures are left, and even if its track isn't closed then. It may still end earlier, and never
overruns.

**A milestone's completion ends the delays to its tasks.** A day of delay after its `completed` stops
no work on any task that it needs, whichever milestone is being assessed. The day of completion itself
still counts, and the delay's other tasks are stopped as usual. A completion doesn't end a task that
the schedule still has in hand, or show that time was made up. Only a real finish does that.

**A late notice makes a client's delay the contractor's.** A client's delay, whether recorded so or
reassigned, is *out of time* if it's `notified` more than `notice_days` after its `from`. The whole
delay then counts as the contractor's, though it stops the same work and costs the same days. Notice
given before the delay began is in time. Delays that are the contractor's or nobody's fault need no
notice, and with no `notice_days`, nothing is out of time.

There's one exception. A delay that was recorded as neutral, and is reassigned but out of time, still
counts as nobody's fault. It earns no site costs, but keeps its time, since accepting a delay as the
client's never leaves the contractor worse off.

Each delay's finding has `out_of_time`, as it stands after reassignment. In
[examples/late-notice.json](examples/late-notice.json), one delay is notified a day too late, and
[the report](examples/late-notice.txt) adds "(notice too late)" to its effect.

## When a dispute is refused
A dispute with a mistake gets no figures at all. That includes an id that's repeated or unknown, and
any of these:
- A milestone is completed before `start`. The first such milestone that's listed is named. Promised
  dates, delays and closures may be before `start`.
- A milestone is completed before a task that it needs is finished.
- A needed task is finished before `start`, or before its `not_before`.
- A needed task is finished before one that it comes after, directly or through others, or before
  such a task's `not_before`. The same day is accepted.
- A needed track task is finished on a date when its track isn't closed.
- A needed task can't be finished, and no real finish shows that it was.

## What to check yourself
The program takes your dates as true, so each of these can change the money without a refusal.
- **A mistyped date can't be told from a true one,** unless it's refused as above. A wrong `finished`,
  `completed` or `notified`, or a closure that's left out, changes the money with no warning. A wrong
  completion can do that for other milestones as well as its own.
- **A delay with no `notified` is taken to be in time,** and earns time and money with no warning. If
  notice was never given, put in a date that's too late.
- **The time for notice runs from each delay's own `from`.** So if one stoppage is listed as several
  delays, the later ones may be in time when the first isn't.
- **A mistyped track may have lost the job a closure.** A closure of a track that no task names,
  needed or not, changes no figure and isn't refused, since a railway's list often covers other tracks
  too. So the assessment's `unused_tracks` has each such track once, in the order of the closures, and
  the report lists any just before the totals.
- **A real finish doesn't show when time was lost or made up,** so both are taken to fall at the
  task's end. Where several delays stopped a task, the earliest keep the days that weren't made up,
  whoever caused them. Where an undated task ran slow, a later dated one takes the blame.
- **Adding a milestone can change another's money,** even if it has none of its own. It may bring a
  completion. It may also make a finished task needed, and a real finish limits the tasks before it
  for every milestone, but only while some milestone needs its task.

## What is proved, and what is only tested
### Proved
These are proved of every assessment that `charges.assess` returns, before and after reassignment:
- Its dispute has no completion date before the first day of work. No needed task is finished before
  the real finish or the `not_before` of one that it comes after, directly or through others.
- Each milestone's planned and delayed finish is the one that you'd get by living through the job a
  day at a time, with track work done only on the listed closure dates. No task goes on past its real
  finish or, if it has none, that of any needed task after it. No delay stops a task after the
  completion of any milestone that needs it. The delayed finish has the delays and overruns up to the
  milestone's own completion.
- If every task that a milestone lists has a real finish, its delayed finish is the latest of them.
- Each day between the planned and delayed finishes is in exactly one period, so overlapping delays
  never earn a day twice for one milestone.
- Every period names a delay or an overrun. It names just those that would have cost its days alone,
  given the earlier ones. So the whole wait for a closure goes to whatever stopped the work on the
  day that the closure went out of reach. A task with no real finish never overruns.
- Each lost day past the promised date counts against the side or sides that cost it. Overruns count
  as the contractor's. So do delays that are out of time, unless they were recorded as neutral.
- The deadline moves by a day for each of those days that's the client's or nobody's fault, and the
  client's days earn site costs too. Days of both sides follow the contract's rule.
- The charge runs from the revised deadline to the completion. The refund is whatever was deducted
  beyond that charge, and so is never more than was deducted.
- Site costs are owed for the days that earn them, but for no more days than the milestone was
  completed after its promised date. Any that were already paid are taken off.
- Site costs are owed for no more days than were lost to client's delays that aren't out of time.
- A delay's `out_of_time` is true just if it's the client's after reassignment, and was notified more
  than `notice_days` after it began. So with no `notice_days`, it never is.
- A finish that stays within its spare time earns no extension. If no reassigned delay cost a
  milestone a day past its promised date, reassignment doesn't change its figures.
- Reassignment leaves the contractor no worse off on any milestone.
- `unused_tracks` has just the tracks that have a closure but that no task names, once each.
- The totals are the sums of the milestones' figures after reassignment.

These are proved of any two disputes, if neither is refused:
- Accepting more delays as the client's never gives a milestone an earlier deadline, a higher charge,
  a smaller refund or less in site costs.
- Listing things in another order changes no milestone's finish dates, deadlines or amounts.
- Nor does adding tasks that no milestone needs, with any delays to them alone.
- Nor does listing a task in a milestone that already needs it, or in the `after` of a task that
  already comes after it.
- Changing `notice_days` or any `notified` changes no milestone's planned or delayed finish.

The proofs take their meaning from [scenario.stet](src/spec/scenario.stet), which defines the
day-by-day job, [rules.stet](src/spec/rules.stet), which defines what its lost days earn, and
[changes.stet](src/spec/changes.stet), which defines how two disputes may differ. They follow the
readings here and in NOTES.md. They don't show that those are your contract's, or that your dates are
true.

### Checked on every call
One day's delays and overruns together move a milestone just as far as the worst of them does alone.
The proofs of the delayed finish and its periods rely on that check, which would panic if it failed.

### Only tested
- The proofs don't say that a sound dispute gets an answer, so it's only tested which disputes are
  refused, and why. Random disputes test the refusals for running out of closures, a delay that never
  ends, a completion before the start and a contradicted real finish. They also test that adding work
  which no milestone needs, or naming work that's already waited for, never gets a dispute refused.
  Examples test the other refusals, and which of several mistakes is named.
- Random disputes, with and without real finishes, compare the whole assessment with that of a slow
  day-by-day model. That tests each delay's effect, the order of `unused_tracks`, where one period
  ends and the next begins, and what else a period shows: its days past due, its fault, the date that
  it arose, whether it's a knock-on and the order of its names. No amount is worked out from these.
- Random disputes test that listing a delay twice, or splitting it into parts, changes no figures.
  Each part has to be notified as many days after its own `from` as the whole was. Parts that share
  one `notified` date can earn more than the whole.
- They test that notices change no delay's effect, and change nothing at all with no `notice_days`.
- They test that cutting each delay short, task by task, at the completions that end it changes no
  figures. The proofs have this rule in the day-by-day job, but don't compare the two disputes.
- Examples test reading and writing JSON, the report, the command with its exit codes, and calling the
  library from another project.

To run the proofs and the tests, use `stet prove --thorough` and `stet test --thorough --scripts`.
[AGENTS.md](AGENTS.md) says where each is.

## Time and memory
The time grows with the number of tasks that milestones need, times the days of delay that stop them.
With 10,000 tasks, 5,000 five-day delays take under two seconds. With 2,000 tasks, one delay of a
thousand years takes about twelve. A day of overrun takes about as long as a day of delay.

Have each milestone list only its last tasks, which gives the same figures. If 200 milestones each
list every task that they need, the job of 10,000 tasks takes half a minute.

A closure that runs to 9999-12-31 takes about 24 MB for each track, so 200 such tracks need about
4.8 GB.
