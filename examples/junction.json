{
  "start": "2026-03-02",
  "shared_fault": "time_only",
  "tasks": [
    { "id": "design", "days": 10 },
    { "id": "cabling", "days": 15, "after": ["design"] },
    { "id": "relay-room", "days": 8, "after": ["design"] },
    { "id": "changeover", "days": 2, "after": ["cabling", "relay-room"],
      "track": "main", "unbroken": true },
    { "id": "records", "days": 5, "after": ["changeover"] }
  ],
  "closures": [
    { "track": "main", "from": "2026-03-28", "to": "2026-03-29" },
    { "track": "main", "from": "2026-04-11", "to": "2026-04-12" },
    { "track": "main", "from": "2026-04-25", "to": "2026-04-26" }
  ],
  "milestones": [
    { "id": "signals-live", "tasks": ["changeover"], "due": "2026-03-29",
      "daily_charge": 2000, "deducted": 28000 },
    { "id": "handover", "tasks": ["records"], "due": "2026-04-05", "completed": "2026-04-21",
      "daily_charge": 500, "deducted": 8000, "daily_site_cost": 850.50 }
  ],
  "delays": [
    { "id": "room-locked", "tasks": ["relay-room"],
      "from": "2026-03-13", "to": "2026-03-16", "cause": "contractor" },
    { "id": "no-access", "tasks": ["cabling"],
      "from": "2026-03-18", "to": "2026-03-21", "cause": "contractor" },
    { "id": "staff-short", "tasks": ["records"],
      "from": "2026-04-14", "to": "2026-04-17", "cause": "contractor" },
    { "id": "late-drawings", "tasks": ["records"],
      "from": "2026-04-16", "to": "2026-04-17", "cause": "contractor" }
  ],
  "reassigned": ["room-locked", "no-access", "late-drawings"]
}
