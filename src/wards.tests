// Compares what each ward is shown with its open complaints. The histories in planning.tests call
// this after every change.
pub fn check_outlooks(state: State) {
  for (id, ward) in state.wards.all().to_list() {
    own = state.open_complaints().filter(((_, each)) => state.manhole(each.manhole).ward == id)

    // Work that was over before a complaint came in isn't booked for it.
    ends = own.filter_map(((_, each)) => {
      end = try state.visit(try each.visit).booking()?.span.end
      if each.entered_at < local_time.moment_of(end) + 1s { some(end) } else { none }
    })

    shown = view(id, ward, outlooks(state))
    expect shown.open_complaints == own.size
    expect shown.unbooked_complaints == own.size - ends.size

    // The day of the last minute of work, where minute 0 begins 1970-01-05.
    expect shown.expected_date
      == ends.max().map(end => time.date(Moment.epoch() + 24h * (4 + (end - 1) / 1_440)))
  }
}
