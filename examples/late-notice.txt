Milestone live
  Promised        2026-03-16
  Planned finish  2026-03-16
  With delays     2026-03-24
  Completed       2026-03-24
  Deducted          6,000.00

  Arose on    Finish moved to  Days past due  Fault       Delays
  2026-03-04  2026-03-20                   4  contractor  no-access
  2026-03-08  2026-03-22                   2  both        no-access, late-drawings
  2026-03-10  2026-03-24                   2  client      late-drawings

  Reassignment          Before       After
  Extension, days            4           4
  Revised deadline  2026-03-20  2026-03-20
  Days late                  4           4
  Charge              4,000.00    4,000.00
  Refund              2,000.00    2,000.00
  Site cost days             2           2
  Site costs owed     1,000.00    1,000.00

Delays
  no-access      held up live (notice too late)
  late-drawings  held up live

Totals
  Deductions to return  2,000.00
  Site costs owed       1,000.00
