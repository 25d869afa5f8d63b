{
  "members": 10,
  "file_hours": [{"first": 6, "last": 96, "step": 6}, {"first": 108, "last": 192, "step": 12}],
  "running_totals": {"snow": 0.05},
  "grid": {"columns": 4, "rows": 3},
  "products": [
    {
      "name": "rain-3day", "field": "rain", "over_hours": "sum", "over_members": "mean",
      "cycles": [0, 12], "hours": {"first": 6, "last": 72, "step": 6}, "deadline": "0s",
      "min_members": 4, "reissue_gain": 4, "max_run_age_hours": 24
    },
    {
      "name": "frost", "field": "temperature", "over_hours": "min", "over_members": {"chance_below": 0},
      "cycles": [0, 12], "hours": {"first": 6, "last": 24, "step": 6}, "deadline": "0s",
      "min_members": 7, "reissue_gain": 3, "max_run_age_hours": 0
    },
    {
      "name": "rain-days-4-6", "field": "rain", "over_hours": "sum", "over_members": "mean",
      "cycles": [0, 12], "period": {"from": 72, "to": 144}, "deadline": "0s",
      "min_members": 4, "reissue_gain": 4, "max_run_age_hours": 24
    },
    {
      "name": "snow-days-5-7", "field": "snow", "over_hours": "sum", "over_members": {"percentile": 90},
      "cycles": [0, 12], "period": {"from": 96, "to": 168}, "deadline": "0s",
      "min_members": 4, "reissue_gain": 4, "max_run_age_hours": 24
    }
  ]
}
