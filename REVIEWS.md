# Reviews
The owner has decided every case below. The ticket on work that was shown to be done changed cases 6,
9 and 12, the impossible finish in case 5, and the report's words in case 8. The rest stand as they
are, including case 1, which was the open question in NOTES.md.

## 2027-01-08, at 15bde8c
**No bug found.**

### What was tried, on the built command
- 20,000 random disputes against a separately written day-by-day model, with closures, unbroken work,
  real finishes, completions, notices and every rule for shared days. The 15,868 answers agreed in
  finishes, extensions, refunds, site costs, each day's blame, the milestones held up and
  `out_of_time`. Both refused the other 4,132.
- Extreme and oddly written amounts, days and dates, repeated keys, nulls, a byte order mark, UTF-16,
  a file cut short, doubled or nested, its own output as input, odd characters in ids and in
  `--reassign`, and a full disk. Each was read rightly or refused.
- Size. README.md's timings held for the jobs that they describe, and a chain of 300,000 tasks took
  under a second. Three kinds of job cost more:
  - 10,000 tasks and 5,000 five-day delays take 11 s if each of 50 milestones lists every task up to
    its stage, and 32 s with 200 milestones. Listing only the last tasks gives the same report in
    1.5 s.
  - 10,000 tasks side by side, each overrunning by 1 to 60 days, take 16 s.
  - A closure that runs to 9999-12-31 takes 24 MB for each track, so 200 such tracks took 4.8 GB.

### For the owner to decide
These follow README.md and NOTES.md, but could cost someone money with no warning. Dates are in 2026,
and shared fault earns time only.

Cases 1 to 5 start from examples/late-notice.json with "no-access" as its only delay. That stops
"cabling" from 03-04 to 03-09, and is reassigned. If its notice is in time, it earns 6 days, a refund
of 6,000 and site costs of 3,000. Notified on 03-19, it earns nothing.

1. **A late notice doesn't bar a delay that was recorded as neutral.** Reassigned and notified on
   03-19, it keeps 6 days and 6,000, though the report says `(notice too late)`. The ticket on notices
   would give it nothing. This is the open question in NOTES.md.
2. **How a stoppage is recorded can get round the bar.** As two client's delays, 03-04 and 03-05 to
   03-09, both notified on 03-19, it earns 5 days, 5,000 and 2,500. With a second client's record of
   the same days that has no `notified`, it earns 6 days and 6,000.
3. **A slip in the notices favours the contractor.** With no `notified`, with 2025-03-19 typed for
   2026-03-19, or with a late `notified` but no `notice_days`, it earns everything. Should the report
   point out a notice that's missing, or long before its delay?
4. **The bar can take more than the delay's own relief.** A neutral flood on the same days earns 6
   days and 6,000 alone. List the late client's delay beside it, and both earn nothing. Also, a delay
   from 02-01 to 03-07 is out of time if it's notified on 03-02, the first day that it stopped work.
5. **A mistyped or impossible `finished` is believed.** With the notice in time, and "testing"
   finished on 2027-03-22 for 2026-03-22, the refund falls from 6,000 to 0. And "testing" may be
   finished on 03-20 though "cabling", which it comes after, has a `not_before` of 06-01. README.md
   warns only of a mistyped `completed`.

In cases 6 to 8, "testing" gives way to "changeover", 2 unbroken days on a track that's closed 03-14
to 03-15 and 03-28 to 03-29. "live" is due on 03-15, with 14,000 deducted. "no-access" ends on 03-06
and is in time, so it earns 14 days, 14,000 and 7,000.

6. **A mistyped track in a closure isn't noticed.** With "mian" for "main" in the first closure, the
   plan waits for the second, and "no-access" is absorbed and earns nothing. Should a closure of a
   track that no task uses be pointed out?
7. **A completion date isn't tested against the closures.** Completed on 03-17, which shows that the
   first closure was caught, "live" still gets 14 days, 14,000 and 1,000. If "changeover" is also
   given its real finish of 03-15, it gets no days, 12,000 and no site costs. Completed on 03-05,
   before any closure, it's accepted, and all 14,000 comes back.
8. **One day can carry a whole wait.** The contractor stops "cabling" from 03-04 to 03-05 and from
   03-07 to 03-15, and the client only on 03-06. The client answers for all 14 days, 14,000 and 7,000,
   though the contractor's 11 days would have missed the closure alone. Both of the contractor's
   delays are reported as "absorbed by spare time".

## 2027-01-08, at 7b5ecb8
**No bug found.** This review looked where the one above didn't.

### What was tried
- 3,000 random disputes of up to 30 tasks and 25 delays, each rewritten in ways that shouldn't change
  its figures: moved to another century, one milestone alone, a task cut in two, a delay listed task
  by task, closures listed day by day, repeated entries, true `finished` and `completed` dates added,
  delays that stopped no work dropped, and `--reassign` in place of `reassigned`. All agreed, and the
  report's refunds and site costs matched the JSON's. Only naming a task that was already needed
  through others changed any figures, in 9 disputes. That's case 9 below.
- The library from another project, on 500 disputes. It agreed with the command, README.md's sample
  worked, and disputes and assessments came back from JSON unchanged.
- Input through a link, a broken link, a slow named pipe and a folder, Windows line ends, closed input
  and output, wrong options, circles and misshapen `shared_fault` rules. Each was read rightly or
  refused.
- Other shapes of job with 10,000 tasks. Cross-linked chains, weekend closures, 2,000 milestones and
  300 site-wide delays each took under 2 s. A million links took 11 s. A site-wide delay to 2099 took
  10 s, and one from the year 1 took 8 s.

### For the owner to decide
These follow README.md and NOTES.md, but could cost someone money with no warning. Each starts from
examples/late-notice.json, with no `notice_days` and "no-access" as its only delay. As it stands, that
earns 6 days, a refund of 6,000 and site costs of 3,000. Dates are in 2026.

9. **Naming a task that's already needed can change the money.** "no-access" runs to 03-15, and only
   "testing" has a real finish, on 03-18. If "live" lists "testing", it gets 2 days and site costs of
   1,000. If it lists "cabling" too, it gets 7 days and 3,500, for a finish on 03-23, five days after
   testing shows that cabling was done. If the delay isn't reassigned, the refund falls from 4,000
   to 0. Adding "cabling" to the `after` of a task that follows "testing" does the same. README.md
   advises listing only the last tasks for speed, and doesn't say that this can change the figures.
   Should a real finish also end the tasks before it?
10. **A day's delay can earn a restart that never happened.** "cabling" is unbroken and finished on
    03-31, and 20,000 was deducted. If "no-access" is only on 03-12, it earns 1 day, 1,000 and 500. If
    it's only on 03-21, it earns 10 days, 10,000 and 5,000. The difference comes from a restart on
    03-12 that the overrun assumes, and that the dispute doesn't record.
11. **The client pays site costs though a slow task would have finished later anyway.** "testing" also
    comes after "relay-room", 10 days, finished on 03-31, and 20,000 was deducted. Cabling is done two
    weeks before that, but "no-access" still earns 6 days, 6,000 and 3,000. If the contractor lists
    its own delay to "relay-room", from 03-04 to 03-23, the site costs go. So it pays to leave it out.
12. **A delay is paid for after a completion shows that its task was done.** Milestone "cabled" needs
    "cabling", has no charge or site cost, and was completed on 03-11. "live" was completed on 04-05,
    with 20,000 deducted, and "no-access" runs from 03-11 to 03-30. It earns 20 days, 20,000 and
    10,000. With cabling's `finished` of 03-11 too, it earns nothing.
13. **A real delay earns nothing without a `finished`.** "no-access" stops "testing" from 03-17 to
    03-22, and "live" was completed on 03-23. It earns nothing, as it "stopped no scheduled work". With
    testing's `finished` of 03-23 too, it earns 6 days, 5,000 and 3,000. Should the report point out a
    completion that disagrees with the schedule, here and in case 12?
14. **A lost closure earns nothing if the plan was too long for it.** "testing" gives way to
    "changeover", as in cases 6 to 8, and that was finished on 03-29. "no-access" stops it from 03-14
    to 03-15. Planned as 2 days, it earns 14 days, 14,000 and 7,000. Planned as 3, it earns nothing,
    though it was really done in a closure as short as the one that was lost.
15. **Nothing is set off between milestones.** Milestone "cabled" needs "cabling", is due on 03-11 and
    has a daily site cost of 500 too. The same six days of delay are paid twice, 6,000 in all. If that
    6,000 is entered as paid on "cabled" alone, 3,000 is still owed on "live".
