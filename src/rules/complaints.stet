// Rules 5 to 7 of NOTES.md: a complaint keeps its place, and has a visit until it's seen clear.
part of state

fn guard_complaints(before: State, after: State, open: [(Text, Visit)], edit tx: Tx) {
  // Rule 5, of each complaint.
  tx.guard_rule(
    "a complaint is never removed, and never loses waiting time where it is",
    keeps_place(before, after),
  )
  tx.guard_rule(
    "a complaint's times are its own, unless it's merged",
    keeps_times(before, after, tx.now),
  )

  // Rules 6 and 7: what may close it.
  kept_open_until_clear = tx.keeps_rule(
    "only a new report that its own location was since seen clear closes a complaint",
    stays_open_until_clear(before, after),
  )
  proved require kept_open_until_clear
  tx.guard_rule("a report is never changed", after.reports.all_old_rows(before.reports, _ => false))

  // Rule 6: until then, it has a visit.
  tx.guard_rule(
    "each open complaint has an open visit, with the same waiting time",
    is_attended(after),
  )

  // Each open complaint is listed by its own visit, so this leaves no room for any other.
  listed = open.sum(((_, visit)) => visit.complaints.size)
  tx.guard_rule(
    "an open visit lists only its own open complaints",
    listed == after.open_complaint_count(),
  )

  // Rule 5, of the complaints that are merged.
  tx.guard_rule(
    "a visit has exactly its oldest complaint's waiting time",
    open.all(((_, visit)) => oldest_wait(before, after, visit.complaints) == visit.waiting_since),
  )
}

fn keeps_place(before: State, after: State) -> Bool {
  after.complaints.all_changes(before.complaints, (id, _, later) => {
    complaint = later else return false
    complaint.waiting_since <= unmerged_wait(before, id, complaint)
  })
}

fn keeps_times(before: State, after: State, now: Moment) -> Bool {
  after.complaints.all_changes(before.complaints, (_, earlier, later) => {
    complaint = later else return false
    complaint.entered_at == (earlier?.entered_at else now)
      and (complaint.closed_by is none or complaint.waiting_since == earlier?.waiting_since)
  })
}

// It's inline so that each route's proof can see into it.
inline fn stays_open_until_clear(before: State, after: State) -> Bool {
  after.complaints.all_changes(before.complaints, (_, earlier, later) => {
    complaint = later else return false
    if earlier is some(known) and known.manhole != complaint.manhole {
      return known.closed_by is none and complaint.closed_by is none
    }

    if complaint.closed_by == earlier?.closed_by { return true }
    report = complaint.closed_by else return false
    not before.reports.has(report)
      and after.reports.get(report) is some(seen)
      and seen.clear.has(complaint.manhole)
      and complaint.entered_at.seconds() <= seen.looked_at().seconds()
  })
}

fn is_attended(state: State) -> Bool {
  state.open_complaints().all(((id, complaint)) => {
    visit = state.visits.get(complaint.visit else return false) else return false
    visit.status is :open(_)
      and visit.complaints.has(id)
      and complaint.trail.suspects.has(visit.manhole)
      and visit.waiting_since == complaint.waiting_since
  })
}

// A complaint's waiting time before a change merges it. One that the change enters or moves has
// only its own.
fn unmerged_wait(before: State, id: Str, complaint: Complaint) -> Moment {
  earlier =
    before.complaints.read(id, known => (known.manhole == complaint.manhole, known.waiting_since))
  if earlier is some((true, waiting_since)) { waiting_since } else { complaint.entered_at }
}

fn oldest_wait(before: State, after: State, ids: [Text]) -> Moment? {
  ids.filter_map(id => after.complaints.read(id, it => unmerged_wait(before, id, it))).min()
}
