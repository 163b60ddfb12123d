// The stored data, and the rules that every change to it has to pass.
import server/saved_state { Tx }
import server/store
import ./access
import ./book { Complaint, Report, Visit }
import ./booking { Booking, Fleet, Site }
import ./local_time
import ./planning
import ./schedule
import ./town { Closure, Job, Manhole, Road, Unit, Ward }

// The members' role for the municipal office, which keeps the map, the fleet and the accounts.
pub const office_role = 1

// Planning can take time in the square of this, and has to fit in one change (slow/largest.py).
pub const max_open_complaints = 1_000

// A complaint is found under "open" or "closed".
pub data ComplaintIndexes { status: store.Index<Text> }

pub ComplaintIndexes is store.Indexes<Text, Complaint> {
  fn add_keys(edit self, _id: Text, complaint: Complaint) {
    @status.add(if complaint.closed_by is none { "open" } else { "closed" })
  }
}

// A report of a blockage is found by the second in which its crew looked.
pub data ReportIndexes { blocked_at: store.Index<Int> }

pub ReportIndexes is store.Indexes<Text, Report> {
  fn add_keys(edit self, _id: Text, report: Report) {
    if report.is_of_blockage() { @blocked_at.add(report.looked_at().seconds()) }
  }
}

pub data VisitIndexes { open_at: store.Index<Text>, missed: store.Due }

pub VisitIndexes is store.Indexes<Text, Visit> {
  fn add_keys(edit self, _id: Text, visit: Visit) {
    if visit.status is :open(_) { @open_at.add_unique(visit.manhole) }
    @missed.add(visit.missed_at())
  }
}

// All of the town's staff may read every table, so no row is private.
pub type State {
  pub jobs: store.Table<Text, Job> = store.Table(),  // by the member's id
  pub wards: store.Table<Text, Ward> = store.Table(),
  pub roads: store.Table<Text, Road> = store.Table(),
  pub manholes: store.Table<Text, Manhole> = store.Table(),
  pub units: store.Table<Text, Unit> = store.Table(),
  pub closures: store.Table<Text, Closure> = store.Table(),
  pub complaints: store.Table<Text, Complaint, store.InMemory, ComplaintIndexes> = store.Table(),
  pub reports: store.Table<Text, Report, store.InMemory, ReportIndexes> = store.Table(),
  pub visits: store.Table<Text, Visit, store.InMemory, VisitIndexes> = store.Table(),
}

pub State is store.Tables

pub const database = saved_state.Database<State>.new()

pub fn State.manhole(self, id: Str) -> Manhole {
  @manholes.get(id) else panic("a manhole is never removed")
}

pub fn State.complaint(self, id: Str) -> Complaint {
  @complaints.get(id) else panic("a complaint is never removed")
}

// In the order that they were entered.
pub fn State.open_complaints(self) -> List<(Text, Complaint)> {
  @complaints.all_with_key(it => it.status, "open").to_list()
}

pub fn State.open_complaint_count(self) -> Int { @complaints.count_by(it => it.status, "open") }

pub fn State.has_open_complaint_at(self, manhole: Str) -> Bool {
  @open_complaints().any(((_, complaint)) => complaint.manhole == manhole)
}

pub fn State.visit(self, id: Str) -> Visit {
  @visits.get(id) else panic("a visit is never removed")
}

pub fn State.open_visits(self) -> List<(Text, Visit)> { @visits.all_by(it => it.open_at).to_list() }

// Those of the manholes that a report of a blockage saw in a later second than `seen_at`.
pub fn State.blocked_after(self, manholes: [Text], seen_at: Moment) -> List<Text> {
  var blocked = Set<Text>()
  for row in @reports.all_by(it => it.blocked_at).after(seen_at.seconds()) {
    blocked.add(@reported_manhole(row.value()))
  }

  manholes.filter(manhole => blocked.has(manhole))
}

// The manhole's latest report of a blockage, unless one that was entered since lists it as clear.
pub fn State.known_blockage(self, manhole: Text) -> Report? {
  for row in @reports.all().reversed() {
    report = row.value()
    if report.clear.has(manhole) { return none }
    if report.is_of_blockage() and @reported_manhole(report) == manhole { return report }
  }

  none
}

fn State.reported_manhole(self, report: Report) -> Text {
  @visit(report.visit else panic("a finding is about a visit")).manhole
}

pub fn State.site(self, id: Str) -> Site {
  manhole = @manhole(id)
  Site { manhole, road: @roads.get(manhole.road) else panic("a road is never removed") }
}

pub fn State.fleet(self) -> Fleet { @units.all().to_map() }

pub fn State.remove_closures(edit self, is_unwanted: fn(Closure) -> Bool) {
  for (id, closure) in @closures.all().to_list() {
    if is_unwanted(closure) { @closures.remove(id) }
  }
}

// The manhole and up to `pipes` more below it, in the order that water reaches them.
pub fn State.path_from(self, id: Str, pipes: Size) -> List<Text> {
  var path: List<Text> = [id], next = @manhole(id).drains_to
  while path.size <= pipes {
    below = next else break
    next = @manhole(below).drains_to
    path.push(below)
  }

  path
}

// The report has closed the open complaints at these manholes that were entered by the second of
// `seen_at`. No other has been closed, opened or moved, and any that's new is open at `blocked`.
pub spec fn closes_just(
  before: State,
  after: State,
  clear: [Text],
  seen_at: Moment,
  report: Text?,
  blocked: Text?,
) -> Bool {
  every id: Text {
    if before.complaints.row(id) is some(earlier) {
      is_closing = earlier.closed_by is none
        and clear.has(earlier.manhole)
        and earlier.entered_at.seconds() <= seen_at.seconds()
      after.complaints.row(id) is some(later)
        and later.manhole == earlier.manhole
        and later.entered_at == earlier.entered_at
        and later.is_of_blockage == earlier.is_of_blockage
        and later.closed_by == if is_closing { report } else { earlier.closed_by }
    } else if after.complaints.row(id) is some(added) {
      added.closed_by is none and blocked == some(added.manhole)
    }
  }
}

pub spec fn closes_none(before: State, after: State) -> Bool {
  closes_just(before, after, [], Moment.epoch(), none, blocked: none)
}

fn is_double_booked(bookings: [Booking]) -> Bool {
  var free_from = Map<Text, Int>()
  for booking in bookings.sorted_by(each => each.span.start) {
    for unit in booking.units() {
      if free_from.get(unit) is some(end) and booking.span.start < end { return true }
      free_from[unit] = booking.span.end
    }
  }

  false
}

// A complaint's waiting time before a change merges it. One that the change enters or moves has
// only its own.
fn unmerged_wait(before: State, id: Str, complaint: Complaint) -> Moment {
  earlier =
    before.complaints.read(id, known => (known.manhole == complaint.manhole, known.waiting_since))
  if earlier is some((true, waiting_since)) { waiting_since } else { complaint.entered_at }
}

fn oldest_wait(before: State, after: State, ids: [Text]) -> Moment? {
  ids.filter_map(id => after.complaints.read(id, it => unmerged_wait(before, id, it))).min()
}

// Its booking is the one that it had. Until that ends, it may give up its traffic team.
fn has_kept_booking(earlier: Visit?, visit: Visit, now: Moment) -> Bool {
  known = earlier else return false
  made = known.booking() else return false
  has_given_up_team = not known.has_ended(now) and visit.booking() == made.without_team()
  known.manhole == visit.manhole and (visit.booking() == made or has_given_up_team)
}

// One of the visit's complaints is still open, and still suspects its manhole.
fn is_still_needed(state: State, visit: Visit) -> Bool {
  visit.complaints.any(id => {
    state.complaints.get(id) is some(complaint)
      and complaint.closed_by is none
      and complaint.trail.suspects.has(visit.manhole)
  })
}

pub State is saved_state.Stored {
  keeps_members = true

  fn rules(before: State, after: State, edit tx: Tx) {
    // A new table won't compile until it's listed here.
    State { jobs, wards, roads, manholes, units, closures, complaints, reports, visits } = after

    is_setup_unchanged = jobs.all_changes(before.jobs, (_, _, _) => false)
      and wards.all_changes(before.wards, (_, _, _) => false)
      and roads.all_changes(before.roads, (_, _, _) => false)
      and manholes.all_changes(before.manholes, (_, _, _) => false)
      and units.all_changes(before.units, (_, _, _) => false)
      and closures.all_changes(before.closures, (_, _, _) => false)
    tx.guard_rule("only the office sets up the town", tx.role >= office_role or is_setup_unchanged)

    may_report = access.may_report(before, tx)
    tx.guard_rule(
      "only a crew or the office reports",
      reports.all_changes(before.reports, (_, _, _) => may_report),
    )

    // These look at every open visit, since a change to a road or a unit can spoil a booking too.
    // But it can't spoil work that has already ended.
    (open_visits, fleet, closed) = (after.open_visits(), after.fleet(), closures.all().values())
    all_suit = open_visits.all(((id, visit)) => {
      booking = visit.booking() else return true
      (visit.has_ended(tx.now) and has_kept_booking(before.visits.get(id), visit, tx.now))
        or booking.suits(after.site(visit.manhole), fleet, closed)
    })

    tx.guard_rule(
      "each booking has a robot that fits, the help it needs, permitted hours, shifts and no closure",
      all_suit,
    )
    bookings = open_visits.filter_map(((_, visit)) => visit.booking())
    tx.guard_rule("no unit is booked twice at once", not is_double_booked(bookings))

    // Otherwise a booking could escape "downstream first" by looking as if its crew had set out.
    now = local_time.minute_of(tx.now)
    gives_notice = visits.all_changes(before.visits, (_, earlier, later) => {
      visit = later else return false
      booking = visit.booking() else return true
      booking.span.start > now + 30 or has_kept_booking(earlier, visit, tx.now)
    })

    tx.guard_rule(
      "a visit is never removed, and a new booking gives half an hour's notice",
      gives_notice,
    )

    wastes_no_time = open_visits.all(((id, visit)) => {
      booking = visit.booking() else return true
      booking.minutes() <= after.manhole(visit.manhole).work_minutes
        or (booking.span.start < schedule.first_new_start(now)
          and has_kept_booking(before.visits.get(id), visit, tx.now))
    })

    tx.guard_rule(
      "only a booking that's too near to be made again has time to spare",
      wastes_no_time,
    )

    keeps_ended_work = visits.all_changes(before.visits, (_, earlier, later) => {
      known = earlier else return true
      visit = later else return false
      is_missed = known.missed_at() is some(deadline) and deadline <= tx.now
      if is_missed or not known.has_ended(tx.now) { return true }
      visit.status == known.status
        or visit.status is :done(_, _)
        or not is_still_needed(after, known)
    })

    tx.guard_rule("work that has ended stands until it's reported or missed", keeps_ended_work)

    // Downstream first. It's proved and not tested here, since a test would walk the whole map.
    if not tx.skips_proof {
      keeps_order = visits.all_changes(before.visits, (_, _, _) => false)
        and manholes.all_changes(before.manholes, (_, earlier, later) => {
          known = earlier else return true  // Nothing drains into a new manhole.
          later is some(manhole) and manhole.drains_to == known.drains_to
        })

      proved require keeps_order or planning.is_downstream_first(after, now)
    }

    keeps_place = complaints.all_changes(before.complaints, (id, _, later) => {
      complaint = later else return false
      complaint.waiting_since <= unmerged_wait(before, id, complaint)
    })

    tx.guard_rule(
      "a complaint is never removed, and never loses waiting time where it is",
      keeps_place,
    )

    keeps_times = complaints.all_changes(before.complaints, (_, earlier, later) => {
      complaint = later else return false
      complaint.entered_at == (earlier?.entered_at else tx.now)
        and (complaint.closed_by is none or complaint.waiting_since == earlier?.waiting_since)
    })

    tx.guard_rule("a complaint's times are its own, unless it's merged", keeps_times)

    closed_when_clear = complaints.all_changes(before.complaints, (_, earlier, later) => {
      complaint = later else return false
      if earlier is some(known) and known.manhole != complaint.manhole {
        return known.closed_by is none and complaint.closed_by is none
      }

      if complaint.closed_by == earlier?.closed_by { return true }
      report = complaint.closed_by else return false
      not before.reports.has(report)
        and reports.get(report) is some(seen)
        and seen.clear.has(complaint.manhole)
        and complaint.entered_at.seconds() <= seen.looked_at().seconds()
    })

    kept_closed_when_clear = tx.keeps_rule(
      "only a new report that its own location was since seen clear closes a complaint",
      closed_when_clear,
    )
    proved require kept_closed_when_clear
    tx.guard_rule("a report is never changed", reports.all_old_rows(before.reports, _ => false))

    stays_in_ward = complaints.all_changes(before.complaints, (_, earlier, later) => {
      some(:clerk(own)) = before.jobs.get(tx.user_id) else return true
      known = earlier else return true
      complaint = later else return true
      known.manhole == complaint.manhole
        or (before.manholes.get(known.manhole)?.ward == own
          and before.manholes.get(complaint.manhole)?.ward == own)
    })

    kept_stays_in_ward =
      tx.keeps_rule("a clerk moves no complaint into or out of another ward", stays_in_ward)
    proved require kept_stays_in_ward

    stays_at_blockage = complaints.all_changes(before.complaints, (_, earlier, later) => {
      known = earlier else return true
      complaint = later else return true
      not known.is_of_blockage or (complaint.is_of_blockage and complaint.manhole == known.manhole)
    })

    kept_stays_at_blockage =
      tx.keeps_rule("a blockage's complaint stays where the crew found it", stays_at_blockage)
    proved require kept_stays_at_blockage

    open_count = after.open_complaint_count()
    tx.guard_rule(
      "at most 1,000 open complaints",
      open_count <= max_open_complaints,
      message: "Too many complaints are open.",
    )

    // Whatever the finding, a visit leaves its manhole reported clear or with a complaint. That
    // complaint then stays open until the manhole is reported clear, like any other.
    keeps_blockages = reports.all_changes(before.reports, (_, _, later) => {
      report = later else return false
      visit = visits.get(report.visit else return true) else return false
      report.clear.has(visit.manhole)
        or after.has_open_complaint_at(visit.manhole)
        or open_count >= max_open_complaints
    })

    tx.guard_rule("a manhole that a crew leaves blocked has an open complaint", keeps_blockages)

    leaves_no_blockage = complaints.all_changes(before.complaints, (_, earlier, later) => {
      known = earlier else return true
      later?.manhole == known.manhole
        or after.has_open_complaint_at(known.manhole)
        or after.known_blockage(known.manhole) is none
    })

    tx.guard_rule("no correction leaves a known blockage without a complaint", leaves_no_blockage)

    is_fresh = reports.all_changes(before.reports, (_, _, later) => {
      later is some(report) and before.blocked_after(report.clear, report.looked_at()).is_empty()
    })

    tx.guard_rule("no report lists as clear a manhole that was since seen blocked", is_fresh)

    is_attended = after.open_complaints().all(((id, complaint)) => {
      visit = visits.get(complaint.visit else return false) else return false
      visit.status is :open(_)
        and visit.complaints.has(id)
        and complaint.trail.suspects.has(visit.manhole)
        and visit.waiting_since == complaint.waiting_since
    })

    tx.guard_rule("each open complaint has an open visit, with the same waiting time", is_attended)

    // Each open complaint is listed by its own visit, so this leaves no room for any other.
    listed = open_visits.sum(((_, visit)) => visit.complaints.size)
    tx.guard_rule("an open visit lists only its own open complaints", listed == open_count)

    has_oldest_wait = open_visits.all(((_, visit)) => {
      oldest_wait(before, after, visit.complaints) == visit.waiting_since
    })

    tx.guard_rule("a visit has exactly its oldest complaint's waiting time", has_oldest_wait)

    tx.guard_rule("at most 5,000 staff", jobs.size() <= 5_000, message: "There are too many staff.")
    tx.guard_rule(
      "at most 50,000 manholes",
      manholes.size() <= 50_000,
      message: "There are too many manholes.",
    )
    tx.guard_rule("at most 100 units", units.size() <= 100, message: "The fleet is too large.")
    tx.guard_rule(
      "at most 200 closures",
      closures.size() <= 200,
      message: "There are too many closures.",
    )
    tx.guard_rule("at most 500 wards", wards.size() <= 500, message: "There are too many wards.")
    tx.guard_rule(
      "at most 10,000 roads",
      roads.size() <= 10_000,
      message: "There are too many roads.",
    )
  }
}
