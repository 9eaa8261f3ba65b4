Milestone signals-live
  Promised        2026-03-29
  Planned finish  2026-03-29
  With delays     2026-04-12
  Completed       2026-04-12
  Deducted         28,000.00

  Arose on    Finish moved to  Days past due  Fault   Delays
  2026-03-19  2026-03-30                   1  client  no-access
  2026-03-19  2026-04-12                  13  client  no-access (closure wait or restart)

  Reassignment          Before       After
  Extension, days            0          14
  Revised deadline  2026-03-29  2026-04-12
  Days late                 14           0
  Charge             28,000.00        0.00
  Refund                  0.00   28,000.00
  Site cost days             0          14
  Site costs owed         0.00        0.00

Milestone handover
  Promised        2026-04-05
  Planned finish  2026-04-03
  With delays     2026-04-21
  Completed       2026-04-21
  Deducted          8,000.00

  Arose on    Finish moved to  Days past due  Fault       Delays
  2026-03-19  2026-04-04                   0  client      no-access
  2026-03-19  2026-04-17                  12  client      no-access (closure wait or restart)
  2026-04-14  2026-04-19                   2  contractor  staff-short
  2026-04-16  2026-04-21                   2  both        staff-short, late-drawings

  Reassignment          Before       After
  Extension, days            0          14
  Revised deadline  2026-04-05  2026-04-19
  Days late                 16           2
  Charge              8,000.00    1,000.00
  Refund                  0.00    7,000.00
  Site cost days             0          12
  Site costs owed         0.00   10,206.00

Delays
  room-locked    absorbed by spare time, or made up
  no-access      held up signals-live, handover
  staff-short    held up handover
  late-drawings  held up handover

Totals
  Deductions to return  35,000.00
  Site costs owed       10,206.00
