{
  "time_zone": "Europe/Berlin",
  "working_hours": [{"days": ["mon", "tue", "wed", "thu", "fri"], "from": "09:00", "to": "17:00"}],
  "holidays": ["2026-12-25", "2027-01-01"],
  "carriers": ["blue", "green", "red"],
  "answer_hours": 8,
  "correction_hours": 16,
  "review_hours": 1,
  "lead_hours": 2,
  "silence": "approve",
  "objections": {"wrong_account": "pause", "fraud": "reject"},
  "windows": [{"days": ["mon", "tue", "wed", "thu", "fri"], "at": "20:00", "capacity": 3}]
}
