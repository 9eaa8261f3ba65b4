#!/bin/sh
# Adds the library to a new project, as a user would, and calls it from there.
set -eu

library=$PWD
scratch=$(mktemp -d)
trap 'rm -rf "$scratch"' EXIT

stet new "$scratch/caller" tool empty
cd "$scratch/caller"
stet add "$library" rail/charges

cat > src/main.stet <<'STET'
import time { Date }
import rail/charges { Delay, Dispute, Milestone, Task }

fn main() {
  day = Date.from_day_number(0)
  facts = Dispute {
    start: day,
    shared_fault: :time_only,
    tasks: [Task { id: "wiring", days: 1 }],
    milestones: [
      Milestone { id: "wired", tasks: ["wiring"], due: day, daily_charge: 500, deducted: 500 },
    ],
    delays: [Delay { id: "locked out", tasks: ["wiring"], from: day, to: day, cause: :contractor }],
    reassigned: ["locked out"],
  }

  Console.print("{charges.assess(facts).total_refund}")
}
STET

refund=$(stet run)
[ "$refund" = 500.00 ] || { echo "expected a refund of 500.00, but got: $refund"; exit 1; }
