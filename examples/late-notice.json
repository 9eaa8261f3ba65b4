{
  "start": "2026-03-02",
  "shared_fault": "time_only",
  "notice_days": 14,
  "tasks": [
    { "id": "cabling", "days": 10 },
    { "id": "testing", "days": 5, "after": ["cabling"] }
  ],
  "milestones": [
    { "id": "live", "tasks": ["testing"], "due": "2026-03-16",
      "daily_charge": 1000, "deducted": 6000, "daily_site_cost": 500 }
  ],
  "delays": [
    { "id": "no-access", "tasks": ["cabling"],
      "from": "2026-03-04", "to": "2026-03-09", "cause": "contractor", "notified": "2026-03-19" },
    { "id": "late-drawings", "tasks": ["cabling"],
      "from": "2026-03-08", "to": "2026-03-11", "cause": "client", "notified": "2026-03-19" }
  ],
  "reassigned": ["no-access"]
}
