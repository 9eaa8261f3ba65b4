{
  "start": "2026-03-02",
  "shared_fault": "time_only",
  "tasks": [
    { "id": "cabling", "days": 10, "finished": "2026-03-25" },
    { "id": "testing", "days": 5, "after": ["cabling"] }
  ],
  "milestones": [
    { "id": "live", "tasks": ["testing"], "due": "2026-03-16",
      "daily_charge": 1000, "deducted": 14000, "daily_site_cost": 500 }
  ],
  "delays": [
    { "id": "no-access", "tasks": ["cabling"],
      "from": "2026-03-16", "to": "2026-03-24", "cause": "contractor" }
  ],
  "reassigned": ["no-access"]
}
