// Rules 1 to 4 of NOTES.md: what a booking needs, and when it has to be left alone.
part of state

// Some of these look at every open visit, since a change to a road or a unit can spoil a booking
// too.
fn guard_bookings(before: State, after: State, open: [(Text, Visit)], edit tx: Tx) {
  // Rule 1.
  tx.guard_rule(
    "each booking has a robot that fits, the help it needs, permitted hours, shifts and no closure",
    all_suit(before, after, open, tx.now),
  )

  // Rule 2.
  bookings = open.filter_map(((_, visit)) => visit.booking())
  tx.guard_rule("no unit is booked twice at once", not is_double_booked(bookings))

  // Rule 3 is proved in `State.rules`. Without this, a booking could escape it by looking as if its
  // crew had set out.
  tx.guard_rule(
    "a visit is never removed, and a new booking gives half an hour's notice",
    gives_notice(before, after, tx.now),
  )

  // Rule 4. These allow a near booking to be kept, and insist on it for one that has ended.
  tx.guard_rule(
    "only a booking that's too near to be made again has time to spare",
    wastes_no_time(before, after, open, tx.now),
  )
  tx.guard_rule(
    "work that has ended stands until it's reported or missed",
    keeps_ended_work(before, after, tx.now),
  )
}

// No change to the town can spoil work that has already ended.
fn all_suit(before: State, after: State, open: [(Text, Visit)], now: Moment) -> Bool {
  (fleet, closures) = (after.fleet(), after.closures.all().values())
  open.all(((id, visit)) => {
    booking = visit.booking() else return true
    (has_ended(visit, now) and has_kept_booking(before.visits.get(id), visit, now))
      or booking.suits(after.site(visit.manhole), fleet, closures)
  })
}

fn is_double_booked(bookings: [Booking]) -> Bool {
  var free_from = Map<Text, Int>()
  for booking in bookings.sorted_by(each => each.span.start) {
    for unit in booking.units() {
      if free_from.get(unit) is some(end) and booking.span.start < end { return true }
      free_from[unit] = booking.span.end
    }
  }

  false
}

// The change touches no visit and no pipe. It's inline so that each route's proof can see into it.
inline fn keeps_order(before: State, after: State) -> Bool {
  after.visits.all_changes(before.visits, (_, _, _) => false)
    and after.manholes.all_changes(before.manholes, (_, earlier, later) => {
      known = earlier else return true  // Nothing drains into a new manhole.
      later is some(manhole) and manhole.drains_to == known.drains_to
    })
}

fn gives_notice(before: State, after: State, now: Moment) -> Bool {
  minute = local_time.minute_of(now)
  after.visits.all_changes(before.visits, (_, earlier, later) => {
    visit = later else return false
    booking = visit.booking() else return true
    booking.span.start > minute + 30 or has_kept_booking(earlier, visit, now)
  })
}

fn wastes_no_time(before: State, after: State, open: [(Text, Visit)], now: Moment) -> Bool {
  first_new_start = schedule.first_new_start(local_time.minute_of(now))
  open.all(((id, visit)) => {
    booking = visit.booking() else return true
    booking.minutes() <= after.manhole(visit.manhole).work_minutes
      or (booking.span.start < first_new_start
        and has_kept_booking(before.visits.get(id), visit, now))
  })
}

fn keeps_ended_work(before: State, after: State, now: Moment) -> Bool {
  after.visits.all_changes(before.visits, (_, earlier, later) => {
    known = earlier else return true
    visit = later else return false
    is_missed = known.missed_at() is some(deadline) and deadline <= now
    if is_missed or not has_ended(known, now) { return true }
    visit.status == known.status or visit.status is :done(_, _) or not is_still_needed(after, known)
  })
}

// This goes by the clock, and not by planning's `Booking.has_ended`, which it checks.
fn has_ended(visit: Visit, now: Moment) -> Bool { visit.booked_end() is some(end) and end <= now }

// Its booking is the one that it had. Until that ends, it may give up its traffic team.
fn has_kept_booking(earlier: Visit?, visit: Visit, now: Moment) -> Bool {
  known = earlier else return false
  made = known.booking() else return false
  has_given_up_team = not has_ended(known, now) and visit.booking() == made.without_team()
  known.manhole == visit.manhole and (visit.booking() == made or has_given_up_team)
}

// One of the visit's complaints is still open, and still suspects its manhole.
fn is_still_needed(state: State, visit: Visit) -> Bool {
  visit.complaints.any(id => {
    state.complaints.get(id) is some(complaint)
      and complaint.closed_by is none
      and complaint.trail.suspects.has(visit.manhole)
  })
}
