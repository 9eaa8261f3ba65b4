Milestone live
  Promised        2026-03-16
  Planned finish  2026-03-16
  With delays     2026-03-30
  Completed       2026-03-30
  Deducted         14,000.00

  Arose on    Finish moved to  Days past due  Fault       Delays
  2026-03-11  2026-03-21                   5  contractor  overrun of cabling
  2026-03-16  2026-03-30                   9  client      no-access

  Reassignment          Before       After
  Extension, days            0           9
  Revised deadline  2026-03-16  2026-03-25
  Days late                 14           5
  Charge             14,000.00    5,000.00
  Refund                  0.00    9,000.00
  Site cost days             0           9
  Site costs owed         0.00    4,500.00

Delays
  no-access  held up live

Totals
  Deductions to return  9,000.00
  Site costs owed       4,500.00
