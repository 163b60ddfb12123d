test "a report that was saved before they had a `seen_at` shows the time of its entry" {
  var state = State {}
  at = Moment.from_seconds(1_800_000_000)
  state.reports.insert("old", Report { by: "crew", at, clear: ["A"], note: "" })
  expect view(state, "old").seen_at == "2027-01-15T13:30:00+05:30"
}
