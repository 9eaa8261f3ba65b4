# Late Completion Charges Reopened

A library, with a small command, that recalculates a contractor's lateness charges when delays are
reassigned to the client. It inserts the delays into the schedule a day at a time, in date order, to
see which moved each milestone, including waits for the next track closure. Out come revised
deadlines, deductions to return and site costs owed.

[NOTES.md](NOTES.md) lists the readings of a contract that it assumes. Check those against yours.

## Running it

    stet build -o out/reopen
    out/reopen examples/junction.json
    out/reopen examples/junction.json --reassign staff-short --json

In [the example](examples/junction.json), four days without site access miss a weekend closure, and
cost a fortnight. [Its report](examples/junction.txt) shows what moved each milestone, and the money
before and after reassignment. `--reassign` tries accepting one more delay, and can be repeated.

With no file, the command reads standard input. It exits with 1 if the dispute has a mistake in it,
2 for a wrong option or unreadable input, and 3 if output was lost.

## The dispute
Dates are written as `2026-03-02`, and ranges include both ends. Every day is a calendar day. Money
has up to two decimal places. Fields in *italics* can be left out.

| Field | What it holds |
|-|-|
| `start` | The first day of work. |
| `shared_fault` | What days caused by both sides earn: `"no_relief"`, `"time_only"`, `"time_and_costs"`, or `{"client_percent": 50}` for time and costs on that share of them, rounded down for each milestone. |
| `tasks` | An `id`, the `days` of work, the tasks that it comes *`after`*, and a *`not_before`* date. With a *`track`*, it's worked only on that track's closure dates. If *`unbroken`*, it needs consecutive dates, and starts again when it's stopped. |
| *`closures`* | A `track`, closed `from` one date `to` another. |
| `milestones` | An `id`, the `tasks` that it needs, its `due` date, the `daily_charge` and the amount `deducted`. Also the date it was really *`completed`* (the schedule's date otherwise), its *`daily_site_cost`*, and any *`site_costs_paid`*. |
| *`delays`* | An `id`, the `tasks` that couldn't be worked `from` one date `to` another, and the `cause` as first recorded: `"contractor"`, `"client"` or `"neutral"`. |
| *`reassigned`* | The ids of the delays that are now accepted as the client's. |

## The library
`charges.assess` takes a [Dispute](src/dispute.stet), and returns an
[Assessment](src/assessment.stet) or fails with a `Problem`. It does no input or output. From a module
in src/:

```stet
import ./charges
import ./dispute { Dispute }
import ./settlement { Amount }

pub fn refund_if_all_accepted(facts: Dispute) -> Amount {
  reassigned = facts.delays.map(delay => delay.id)
  charges.assess(Dispute { ..facts, reassigned }).total_refund
}
```

## How far it's checked
**Proved** of every assessment that the library returns, in its figures after reassignment:
- No milestone's refund is more than was deducted for it, and the totals are the milestones' sums.
- No deadline moves by more days than the delays pushed the finish past it. So a finish that stays
  within its spare time earns no extension, and overlapping delays can't earn more days than were lost.

**Proved** of the steps on the way:
- Each day that a finish slips past its promised date is counted exactly once, and no other day is.
- Once those days are totaled by fault, shared days follow the contract's rule, the client's days earn
  time, and the contractor's earn nothing. The charge, refund and site costs follow exactly from that.
- Given the day that it's ready, track work takes the first closure days that it fits, and every
  closure day comes from a closure that was supplied.

**Only tested:** the schedule's dates, which delay caused each day, and the totals by fault.
These are compared with a slow day-by-day model on random disputes. Random disputes also test that
reassigning a delay never costs the contractor, and that reordering, repeating or splitting delays
changes nothing. Examples test which disputes are accepted, the report and the command. A job of
10,000 tasks and 5,000 delays takes under two seconds.

**Checked on every call:** the days put down to delays add up to how far the schedule moved.
