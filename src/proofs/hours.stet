// Why the starts that are worked out for one week are just those that the windows permit.
part of hours

spec fn is_within_one(spans: [Span], start: Int, work: Int) -> Bool {
  any span in spans { span.start <= start and start + work <= span.end }
}

// Work that stays within the spans stays within one of them, since the minute after each is shut.
proof fn no_gap_is_crossed(spans: [Span], start: Int, work: WorkMinutes) {
  require are_apart(spans)
  claim is_within_one(spans, start, work)
    == every time in start..start + work { covers(spans, time) }

  prove every span in spans { not covers(spans, span.end) }
}

proof fn repeats_weekly(windows: [Window], start: Int, work: Int) {
  claim can_start(windows, start, work)
    == can_start(windows, start.floor_mod(minutes_per_week), work)

  spec elapsed = start.floor_mod(minutes_per_week)
  prove every time in start..start + work {
    is_permitted(windows, time) == is_permitted(windows, time - start + elapsed)
  }
}
