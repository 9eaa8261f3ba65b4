{
  "start": "2026-03-02",
  "shared_fault": "time_only",
  "tasks": [
    { "id": "cabling", "days": 10 },
    { "id": "changeover", "days": 2, "after": ["cabling"], "track": "main", "unbroken": true }
  ],
  "closures": [
    { "track": "main", "from": "2026-03-14", "to": "2026-03-15" },
    { "track": "main", "from": "2026-03-28", "to": "2026-03-29" }
  ],
  "milestones": [
    { "id": "live", "tasks": ["changeover"], "due": "2026-03-15",
      "daily_charge": 1000, "deducted": 14000, "daily_site_cost": 500 }
  ],
  "delays": [
    { "id": "no-access", "tasks": ["cabling"],
      "from": "2026-03-04", "to": "2026-03-06", "cause": "contractor" }
  ],
  "reassigned": ["no-access"]
}
