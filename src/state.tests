// These tests break the rules in `State.rules` on purpose. The routes never do, so nothing else
// would notice if a rule were weakened.
import ./book { Finding }
import ./diary { Span }
import ./intake
import ./samples
import ./town { Scope }

const start = Moment.from_seconds(1_800_000_000)

// Manholes A and B drain apart, and each has a complaint and a booked visit. A's is the older.
fn busy_town() -> State {
  var state = State {}
  Site { manhole, road } = samples.site()
  state.jobs.put("clerk", :clerk("w"))
  state.jobs.put("crew", :crew)
  state.roads.put("r", road)
  for id, unit in samples.fleet_of("slim truck") { state.units.put(id, unit) }
  for (id, age) in [("A", 1s), ("B", 0s)] {
    state.manholes.put(id, manhole)
    var tx = saved_state.fake_tx("office", start - age, office_role)
    _ = intake.enter_and_replan(edit state, edit tx, id, "")
  }

  state
}

// Returns the name of the rule that the edit breaks, or "" if it's allowed.
fn broken_by(user: Str, make_edit: fn(edit State)) -> Text {
  broken_from(busy_town(), user, make_edit)
}

fn broken_from(before: State, user: Str, make_edit: fn(edit State)) -> Text {
  broken_at(start, before, user, make_edit)
}

fn broken_at(now: Moment, before: State, user: Str, make_edit: fn(edit State)) -> Text {
  role = if user == "office" { office_role } else { 0 }
  var after = copy before, tx = saved_state.fake_tx(user, now, role)
  make_edit(edit after)
  saved_state.run_rules(before, after, edit tx)
  tx.broken_rule.map(rule => "{rule}") else ""
}

// Edits the complaint at A.
fn edit_complaint(edit state: State, change: fn(edit Complaint)) {
  id = copy state.open_complaints()[0].0
  expect state.complaints.update(id, change)
}

fn close_by_report_of(edit state: State, manhole: Str, seen_at: Moment = start) {
  state.reports.insert("report", Report {
    by: "crew",
    at: start,
    seen_at,
    clear: [manhole],
    note: "",
  })

  edit_complaint(edit state, complaint => complaint.closed_by = "report")
  replan(edit state)
}

fn replan(edit state: State) {
  var tx = saved_state.fake_tx("office", start, office_role)
  planning.replan(edit state, edit tx)
}

// Edits the open visit at the manhole.
fn edit_visit(edit state: State, manhole: Str, change: fn(edit Visit)) {
  (id, _) = state.visits.find(it => it.open_at, manhole) else panic("it has a visit")
  expect state.visits.update(id, change)
}

test "only the office sets up the town" {
  expect broken_by("office", state => state.wards.put("w", Ward { name: "Ward" })) == ""
  expect broken_by("clerk", state => state.jobs.put("clerk", :crew)).contains("only the office")
  holiday = Closure { scope: :town, span: Span { start: 0, end: 1 }, note: "" }
  expect broken_by("crew", state => state.closures.put("c", holiday)).contains("only the office")
}

test "a booking can't outlast what made it suitable" {
  table_name = each("manholes", "roads", "shifts", "closures", "units")
  broken = broken_by("office", state => match table_name {
    "manholes" => state.manholes.put("A", samples.site(depth_mm: 4_001).manhole)
    "roads" => state.roads.put("r", samples.site("22:00", "05:00").road)
    "shifts" => state.units.put("truck", Unit { kind: :truck, in_service: true, shifts: [] })
    "closures" => {
      scope = each(Scope.town, Scope.road("r"), Scope.unit("slim"), Scope.unit("truck"))
      made = state.open_visits()[0].1.booking() else panic("A is booked")
      span = Span { start: made.span.end - 1, end: made.span.end }
      state.closures.put("c", Closure { scope, span, note: "" })
    }
    else => state.units.remove("truck")
  })

  expect broken.contains("a robot that fits")
}

test "no unit is booked twice at once" {
  broken = broken_by("office", state => {
    open = state.open_visits()
    state.visits.put(open[1].0, Visit { ..open[1].1, status: open[0].1.status })
  })

  expect broken.contains("booked twice")
}

test "a complaint is closed only by a crew's report of its own location" {
  expect broken_by("crew", state => close_by_report_of(edit state, "A")) == ""
  expect broken_by("crew", state => close_by_report_of(edit state, "B")).contains("own location")
  expect broken_by("clerk", state => close_by_report_of(edit state, "A")).contains("only a crew")
}

test "a complaint isn't closed by what a crew saw before it was entered" {
  expect broken_by("crew", state => close_by_report_of(edit state, "A", start - 1s)) == ""
  expect broken_by("crew", state => close_by_report_of(edit state, "A", start - 1_001ms))
    .contains("since seen clear")
}

// A report of either kind that leaves A blocked. It's from before reports had a `seen_at`.
fn blockage_at_a(state: State) -> Report {
  finding = each(Finding.still_blocked, Finding.blocked_downstream)
  Report { by: "crew", at: start, visit: state.open_visits()[0].0, finding, clear: [], note: "" }
}

test "a manhole can't be reported blocked and be left with no open complaint" {
  is_closed = each(false, true)
  broken = broken_by("crew", state => {
    state.reports.insert("blocked", blockage_at_a(state))
    if is_closed { close_by_report_of(edit state, "A") }
  })

  expect if is_closed { broken.contains("leaves blocked") } else { broken == "" }
}

test "a manhole isn't reported clear as of an earlier second than it was seen blocked" {
  var before = busy_town()
  before.reports.insert("blocked", blockage_at_a(before))
  expect broken_from(before, "crew", state => close_by_report_of(edit state, "A")) == ""
  expect broken_from(before, "crew", state => close_by_report_of(edit state, "A", start - 1ms))
    .contains("since seen blocked")
}

test "a complaint keeps its row, its waiting time and a visit" {
  expect broken_by("office", state => state.complaints.clear()).contains("never removed")
  expect broken_by("office", state => edit_complaint(edit state, it => it.waiting_since += 1s))
    .contains("never loses waiting time")
  expect broken_by("office", state => edit_complaint(edit state, it => it.visit = none))
    .contains("has an open visit")
}

test "a waiting time can't be made up, even if the complaint and its visit agree on it" {
  broken = broken_by("office", state => {
    edit_complaint(edit state, it => it.waiting_since -= 1ms)
    replan(edit state)
  })

  expect broken.contains("exactly its oldest")
}

test "a visit can't take the waiting time of a complaint that isn't its own" {
  broken = broken_by("office", state => {
    (older, complaint) = copy state.open_complaints()[0]
    later = copy state.open_complaints()[1].0
    expect state.complaints.update(later, it => it.waiting_since = complaint.waiting_since)
    edit_visit(edit state, "B", visit => {
      visit.complaints.push(older)
      visit.waiting_since = complaint.waiting_since
    })
  })

  expect broken.contains("only its own")
}

test "a complaint isn't backdated, either while it's open or as it closes" {
  expect broken_by("office", state => edit_complaint(edit state, it => it.entered_at -= 1s))
    .contains("times are its own")
  broken = broken_by("crew", state => {
    edit_complaint(edit state, it => it.waiting_since -= 1s)
    close_by_report_of(edit state, "A")
  })

  expect broken.contains("times are its own")
}

test "a complaint's visit lists it, and is at a manhole that it suspects" {
  expect broken_by("office", state => edit_visit(edit state, "A", it => it.complaints.clear()))
    .contains("has an open visit")
  expect broken_by("office", state => edit_complaint(edit state, it => it.trail.suspects = ["B"]))
    .contains("has an open visit")
}

// Moves the booking at A, whose road is open all day, to this many minutes after `start`.
fn broken_by_booking_in(minutes: Int) -> Text {
  broken_by("office", state => {
    state.roads.put("r", samples.site("00:00", "24:00").road)
    state.units.put("spare", Unit { kind: :truck, in_service: true })
    state.units.put("deep", samples.fleet_of("deep").values()[0])
    from = local_time.minute_of(start) + minutes
    booking = Booking {
      span: Span { start: from, end: from + 120 },
      robot: "deep",
      truck: "spare",
      traffic_team: none,
    }

    edit_visit(edit state, "A", visit => visit.status = :open(:booked(booking)))
  })
}

test "a new booking can't be too soon, or in the past" {
  expect broken_by_booking_in(31) == ""
  expect broken_by_booking_in(each(30, -60)).contains("half an hour's notice")
}

// Makes the edit this long after the booking at A has ended.
fn broken_after_work(delay: Duration, make_edit: fn(edit State)) -> Text {
  before = busy_town()
  end = before.open_visits()[0].1.booked_end() else panic("A is booked")
  broken_at(end + delay, before, "office", make_edit)
}

fn broken_by_unbooking(delay: Duration) -> Text {
  broken_after_work(
    delay,
    state => edit_visit(edit state, "A", it => it.status = :open(:waiting(:no_truck))),
  )
}

test "a booking can't be taken away between its end and when it counts as missed" {
  expect broken_by_unbooking(each(0s, 12h - 1ms)).contains("work that has ended")
  expect broken_by_unbooking(each(-1ms, 12h)) == ""
}

test "a booking needn't suit the town if it has ended and is unchanged" {
  too_deep = samples.site(depth_mm: 4_001).manhole
  expect broken_after_work(0s, state => state.manholes.put("A", too_deep)) == ""
  expect broken_after_work(-1ms, state => state.manholes.put("A", too_deep))
    .contains("a robot that fits")
  broken = broken_after_work(0s, state => edit_booking(edit state, made => made.robot = "unknown"))
  expect broken.contains("a robot that fits")
}

test "a booking is longer than its work only if it was kept, and is too near to be made again" {
  cut = Manhole { ..samples.site().manhole, work_minutes: 90 }
  expect broken_after_work(each(-2h - 30m, -1h, 0s), state => state.manholes.put("A", cut)) == ""
  expect broken_after_work(-2h - 31m, state => state.manholes.put("A", cut))
    .contains("time to spare")

  // A new booking isn't let off, even if it's near.
  broken = broken_after_work(-2h - 30m, state => {
    state.manholes.put("A", cut)
    edit_booking(edit state, made => made.span.start += 1)
  })

  expect broken.contains("time to spare")
}

// Edits the booking at A.
fn edit_booking(edit state: State, change: fn(edit Booking)) {
  edit_visit(edit state, "A", visit => {
    var made = visit.booking() else panic("A is booked")
    change(edit made)
    visit.status = :open(:booked(made))
  })
}

test "a booking that's under way may give up a team that it doesn't need, and nothing else" {
  var before = busy_town()
  before.units.put("team", Unit { kind: :traffic_team, in_service: true })
  before.roads.put("r", samples.site(needs_traffic_help: true).road)
  replan(edit before)
  before.units.put("spare", Unit { kind: :truck, in_service: true })
  end = before.open_visits()[0].1.booked_end() else panic("A is booked")
  (needs_help, truck, rule) = each(
    (false, "truck", ""),
    (false, "spare", "half an hour's notice"),
    (true, "truck", "the help it needs"),
  )

  broken = broken_at(end - 1m, before, "office", state => {
    state.roads.put("r", samples.site(needs_traffic_help: needs_help).road)
    edit_booking(edit state, made => made = Booking { ..made.without_team(), truck })
    edit_visit(edit state, "B", visit => visit.status = :open(:waiting(:no_truck)))
  })

  expect if rule == "" { broken == "" } else { broken.contains(rule) }
}

test "bookings clash if they share any one unit for a minute" {
  first = Booking { span: Span { start: 0, end: 120 }, robot: "r", truck: "t", traffic_team: "p" }
  apart = Booking { span: Span { start: 119, end: 239 }, robot: "R", truck: "T", traffic_team: "P" }
  sharing = each(
    Booking { ..apart, robot: "r" },
    Booking { ..apart, truck: "t" },
    Booking { ..apart, traffic_team: "p" },
  )
  expect is_double_booked([sharing, first]) and not is_double_booked([apart, first])
  expect not is_double_booked([Booking { ..sharing, span: Span { start: 120, end: 240 } }, first])
}

// Moves the complaint at A to B.
fn move_complaint(edit state: State) {
  edit_complaint(edit state, complaint => {
    complaint.manhole = "B"
    complaint.trail.suspects = ["B"]
  })

  replan(edit state)
}

test "a complaint is moved only if it's open, and stays open" {
  expect broken_by("crew", state => move_complaint(edit state)) == ""
  broken = broken_by("crew", state => {
    move_complaint(edit state)
    close_by_report_of(edit state, each("A", "B"))
  })

  expect broken.contains("own location")

  var closed = busy_town()
  id = copy closed.open_complaints()[0].0
  close_by_report_of(edit closed, "A")
  expect broken_from(
    closed,
    "crew",
    state => _ = state.complaints.update(id, it => it.manhole = "B"),
  ).contains("own location")
}

test "a complaint that's moved has its own waiting time, and not one that it got by a merge" {
  var before = busy_town()
  edit_complaint(edit before, it => it.waiting_since -= 1h)
  replan(edit before)
  expect broken_from(before, "crew", state => move_complaint(edit state))
    .contains("exactly its oldest")
  broken = broken_from(before, "crew", state => {
    edit_complaint(edit state, it => it.waiting_since = it.entered_at)
    move_complaint(edit state)
  })

  expect broken == ""
}

test "a complaint isn't moved so as to leave a known blockage with none" {
  var before = busy_town()
  before.reports.insert("1", blockage_at_a(before))
  expect broken_from(before, "crew", state => move_complaint(edit state)).contains("known blockage")
  before.reports.insert("2", Report { by: "crew", at: start, clear: ["A"], note: "" })
  expect broken_from(before, "crew", state => move_complaint(edit state)) == ""
}

test "a blockage's complaint is never moved, or made into an ordinary one" {
  var before = busy_town()
  edit_complaint(edit before, it => it.is_of_blockage = true)
  expect broken_from(before, "office", state => move_complaint(edit state))
    .contains("where the crew found it")
  expect broken_from(
    before,
    "office",
    state => edit_complaint(edit state, it => it.is_of_blockage = false),
  ).contains("where the crew found it")
  expect broken_from(before, "crew", state => close_by_report_of(edit state, "A")) == ""
}

test "a clerk moves a complaint only within their own ward" {
  var before = busy_town()
  (from, to) = (each("w", "other"), each("w", "other"))
  expect before.manholes.update("A", it => it.ward = from)
  expect before.manholes.update("B", it => it.ward = to)
  broken = broken_from(before, "clerk", state => move_complaint(edit state))
  expect if from == "w" and to == "w" { broken == "" } else { broken.contains("another ward") }
  expect broken_from(before, each("crew", "office"), state => move_complaint(edit state)) == ""
}

test "a complaint isn't closed by an old report, and a report isn't changed" {
  var before = busy_town()
  before.reports.insert("old", Report { by: "crew", at: start, clear: ["A"], note: "" })
  expect broken_from(
    before,
    "crew",
    state => edit_complaint(edit state, it => it.closed_by = "old"),
  ).contains("own location")
  expect broken_from(
    before,
    "crew",
    state => _ = state.reports.update("old", it => it.clear.push("B")),
  ).contains("never changed")
}
