// The stored data and its queries. The rules that every change to it has to pass are in rules/.
part rules/access, rules/bookings, rules/complaints, rules/blockages, rules/quotas

import server/saved_state { Tx }
import server/store
import ./access
import ./book { Complaint, Report, Visit }
import ./booking { Booking, Fleet, Site }
import ./local_time
import ./planning
import ./schedule
import ./town { Closure, Job, Manhole, Road, Unit, Ward }

// The members' role for the municipal office, which keeps the map, the fleet and the accounts.
pub const office_role = 1

// A complaint is found under "open" or "closed".
pub data ComplaintIndexes { status: store.Index<Text> }

pub ComplaintIndexes is store.Indexes<Text, Complaint> {
  fn add_keys(edit self, _id: Text, complaint: Complaint) {
    @status.add(if complaint.closed_by is none { "open" } else { "closed" })
  }
}

// A report of a blockage is found by the second in which its crew looked.
pub data ReportIndexes { blocked_at: store.Index<Int> }

pub ReportIndexes is store.Indexes<Text, Report> {
  fn add_keys(edit self, _id: Text, report: Report) {
    if report.is_of_blockage() { @blocked_at.add(report.looked_at().seconds()) }
  }
}

pub data VisitIndexes { open_at: store.Index<Text>, missed: store.Due }

pub VisitIndexes is store.Indexes<Text, Visit> {
  fn add_keys(edit self, _id: Text, visit: Visit) {
    if visit.status is :open(_) { @open_at.add_unique(visit.manhole) }
    @missed.add(visit.missed_at())
  }
}

// All of the town's staff may read every table, so no row is private.
pub type State {
  pub jobs: store.Table<Text, Job> = store.Table(),  // by the member's id
  pub wards: store.Table<Text, Ward> = store.Table(),
  pub roads: store.Table<Text, Road> = store.Table(),
  pub manholes: store.Table<Text, Manhole> = store.Table(),
  pub units: store.Table<Text, Unit> = store.Table(),
  pub closures: store.Table<Text, Closure> = store.Table(),
  pub complaints: store.Table<Text, Complaint, store.InMemory, ComplaintIndexes> = store.Table(),
  pub reports: store.Table<Text, Report, store.InMemory, ReportIndexes> = store.Table(),
  pub visits: store.Table<Text, Visit, store.InMemory, VisitIndexes> = store.Table(),
}

pub State is store.Tables

pub const database = saved_state.Database<State>.new()

pub fn State.manhole(self, id: Str) -> Manhole {
  @manholes.get(id) else panic("a manhole is never removed")
}

pub fn State.complaint(self, id: Str) -> Complaint {
  @complaints.get(id) else panic("a complaint is never removed")
}

// In the order that they were entered.
pub fn State.open_complaints(self) -> List<(Text, Complaint)> {
  @complaints.all_with_key(it => it.status, "open").to_list()
}

pub fn State.open_complaint_count(self) -> Int { @complaints.count_by(it => it.status, "open") }

pub fn State.has_open_complaint_at(self, manhole: Str) -> Bool {
  @open_complaints().any(((_, complaint)) => complaint.manhole == manhole)
}

pub fn State.visit(self, id: Str) -> Visit {
  @visits.get(id) else panic("a visit is never removed")
}

pub fn State.open_visits(self) -> List<(Text, Visit)> { @visits.all_by(it => it.open_at).to_list() }

// Those of the manholes that a report of a blockage saw in a later second than `seen_at`.
pub fn State.blocked_after(self, manholes: [Text], seen_at: Moment) -> List<Text> {
  var blocked = Set<Text>()
  for row in @reports.all_by(it => it.blocked_at).after(seen_at.seconds()) {
    blocked.add(@reported_manhole(row.value()))
  }

  manholes.filter(manhole => blocked.has(manhole))
}

// The manhole's latest report of a blockage, unless one that was entered since lists it as clear.
pub fn State.known_blockage(self, manhole: Text) -> Report? {
  for row in @reports.all().reversed() {
    report = row.value()
    if report.clear.has(manhole) { return none }
    if report.is_of_blockage() and @reported_manhole(report) == manhole { return report }
  }

  none
}

fn State.reported_manhole(self, report: Report) -> Text {
  @visit(report.visit else panic("a finding is about a visit")).manhole
}

pub fn State.site(self, id: Str) -> Site {
  manhole = @manhole(id)
  Site { manhole, road: @roads.get(manhole.road) else panic("a road is never removed") }
}

pub fn State.fleet(self) -> Fleet { @units.all().to_map() }

pub fn State.remove_closures(edit self, is_unwanted: fn(Closure) -> Bool) {
  for (id, closure) in @closures.all().to_list() {
    if is_unwanted(closure) { @closures.remove(id) }
  }
}

// The manhole and up to `pipes` more below it, in the order that water reaches them.
pub fn State.path_from(self, id: Str, pipes: Size) -> List<Text> {
  var path: List<Text> = [id], next = @manhole(id).drains_to
  while path.size <= pipes {
    below = next else break
    next = @manhole(below).drains_to
    path.push(below)
  }

  path
}

// The report has closed the open complaints at these manholes that were entered by the second of
// `seen_at`. No other has been closed, opened or moved, and any that's new is open at `blocked`.
pub spec fn closes_just(
  before: State,
  after: State,
  clear: [Text],
  seen_at: Moment,
  report: Text?,
  blocked: Text?,
) -> Bool {
  every id: Text {
    if before.complaints.row(id) is some(earlier) {
      is_closing = earlier.closed_by is none
        and clear.has(earlier.manhole)
        and earlier.entered_at.seconds() <= seen_at.seconds()
      after.complaints.row(id) is some(later)
        and later.manhole == earlier.manhole
        and later.entered_at == earlier.entered_at
        and later.is_of_blockage == earlier.is_of_blockage
        and later.closed_by == if is_closing { report } else { earlier.closed_by }
    } else if after.complaints.row(id) is some(added) {
      added.closed_by is none and blocked == some(added.manhole)
    }
  }
}

pub spec fn closes_none(before: State, after: State) -> Bool {
  closes_just(before, after, [], Moment.epoch(), none, blocked: none)
}

pub State is saved_state.Stored {
  keeps_members = true

  // Each of these is in the file of that name in rules/, and the numbers are those of NOTES.md. A
  // change is refused for the first rule that it breaks, so a quota's 409 can't hide a bug.
  fn rules(before: State, after: State, edit tx: Tx) {
    open_visits = after.open_visits()
    guard_access(before, after, edit tx)                   // 10
    guard_bookings(before, after, open_visits, edit tx)    // 1 to 4
    guard_complaints(before, after, open_visits, edit tx)  // 5 to 7
    guard_blockages(before, after, edit tx)                // 8 and 9
    guard_quotas(after, edit tx)

    // Rule 3 is proved and not guarded, since a guard would walk the whole map. This has to stay
    // here: it's what passes the `proved require` lines in rules/ on to every route and job.
    if not tx.skips_proof {
      is_untouched = keeps_order(before, after)
      proved require is_untouched
        or planning.is_downstream_first(after, local_time.minute_of(tx.now))
    }
  }
}
