#!/bin/sh
# Runs the built program on a large job, whose answer can be worked out by hand.
#
# There are 50 sections, each a chain of 200 five-day tasks that ends on its due date. Each section
# has 100 separate five-day delays, all reassigned, so it earns 500 days.
set -eu

scratch=$(mktemp -d)
trap 'rm -rf "$scratch"' EXIT
cd "$scratch"

python3 - > large.json <<'PYTHON'
import datetime, json

def date(day):
    return str(datetime.date(2026, 1, 1) + datetime.timedelta(day))

tasks, milestones, delays = [], [], []
for section in range(50):
    chain = [f"task {section}.{step}" for step in range(200)]
    for step, task in enumerate(chain):
        tasks.append({"id": task, "days": 5, "after": chain[:step][-1:], "track": "main"})
    milestones.append({"id": f"section {section}", "tasks": chain, "due": date(999),
                       "daily_charge": 100, "deducted": 50000, "daily_site_cost": 10})
    for step in range(100):
        delays.append({"id": f"delay {section}.{step}", "tasks": [chain[step]],
                       "from": date(step * 10), "to": date(step * 10 + 4), "cause": "contractor"})

print(json.dumps({
    "start": date(0), "shared_fault": "time_only", "tasks": tasks, "milestones": milestones,
    "closures": [{"track": "main", "from": date(0), "to": date(1499)}],
    "delays": delays, "reassigned": [delay["id"] for delay in delays],
}))
PYTHON

"$PROGRAM" large.json > out
grep -qx '  Deductions to return  2,500,000.00' out
grep -qx '  Site costs owed         250,000.00' out

# Each task now has the real finish that those delays gave it, but only every other delay is listed.
# So each section earns 250 days, and overruns for 250.
python3 - > dated.json <<'PYTHON'
import datetime, json

dispute = json.load(open("large.json"))
for index, task in enumerate(dispute["tasks"]):
    done = index % 200 + 1
    days = 5 * done + 5 * min(done, 100)
    task["finished"] = str(datetime.date(2026, 1, 1) + datetime.timedelta(days - 1))
dispute["delays"] = dispute["delays"][::2]
dispute["reassigned"] = dispute["reassigned"][::2]
print(json.dumps(dispute))
PYTHON

"$PROGRAM" dated.json > out
grep -qx '  Deductions to return  1,250,000.00' out
grep -qx '  Site costs owed         125,000.00' out
[ "$(grep -c ' 5  contractor  overrun of task ' out)" = 2500 ]

# Every delay is now notified, and every other one a day too late. So each section earns 250 days.
python3 - > notified.json <<'PYTHON'
import datetime, json

dispute = json.load(open("large.json"))
dispute["notice_days"] = 14
for index, delay in enumerate(dispute["delays"]):
    began = datetime.date.fromisoformat(delay["from"])
    delay["notified"] = str(began + datetime.timedelta(14 + index % 2))
print(json.dumps(dispute))
PYTHON

"$PROGRAM" notified.json > out
grep -qx '  Deductions to return  1,250,000.00' out
grep -qx '  Site costs owed         125,000.00' out
[ "$(grep -c ' (notice too late)$' out)" = 2500 ]

# Only each section's last task now has a real finish, 250 days late. That limits all the tasks before
# it, though the milestone lists them too, so each section earns 250 days.
python3 - > limited.json <<'PYTHON'
import datetime, json

dispute = json.load(open("large.json"))
for task in dispute["tasks"][199::200]:
    task["finished"] = str(datetime.date(2026, 1, 1) + datetime.timedelta(1249))
print(json.dumps(dispute))
PYTHON

"$PROGRAM" limited.json > out
grep -qx '  Site costs owed         125,000.00' out
[ "$(grep -c ' absorbed by spare time, or made up$' out)" = 2500 ]

# Each section now has a second milestone, which needs the delayed tasks and was completed after half
# of the delays. So each section earns 250 days.
python3 - > completed.json <<'PYTHON'
import datetime, json

dispute = json.load(open("large.json"))
completed = str(datetime.date(2026, 1, 1) + datetime.timedelta(499))
for task in dispute["tasks"][99::200]:
    dispute["milestones"].append({"id": f"{task['id']} done", "tasks": [task["id"]], "due": completed,
                                  "completed": completed, "daily_charge": 0, "deducted": 0})
print(json.dumps(dispute))
PYTHON

"$PROGRAM" completed.json > out
grep -qx '  Site costs owed         125,000.00' out
[ "$(grep -c ' stopped no scheduled work ' out)" = 2500 ]
