{
  "time_zone": "America/Los_Angeles",
  "week_start": "2026-12-06",
  "pay_period": "weekly",
  "overtime": {
    "weekly_hours": 40,
    "daily_hours": 8,
    "double_time_hours": 12,
    "seventh_day_hours": 8
  },
  "rounding": { "minutes": 15, "clock_in": "nearest", "clock_out": "nearest" }
}
