// Rules 8 and 9 of NOTES.md: a blockage that a crew has found isn't forgotten.
part of state

fn guard_blockages(before: State, after: State, edit tx: Tx) {
  // Rule 8.
  kept_at_blockage = tx.keeps_rule(
    "a blockage's complaint stays where the crew found it",
    stays_at_blockage(before, after),
  )
  proved require kept_at_blockage
  tx.guard_rule(
    "a manhole that a crew leaves blocked has an open complaint",
    reports_keep_blockages(before, after),
  )
  tx.guard_rule(
    "no correction leaves a known blockage without a complaint",
    corrections_keep_blockages(before, after),
  )

  // Rule 9.
  tx.guard_rule(
    "no report lists as clear a manhole that was since seen blocked",
    are_reports_fresh(before, after),
  )
}

// It's inline so that each route's proof can see into it.
inline fn stays_at_blockage(before: State, after: State) -> Bool {
  after.complaints.all_changes(before.complaints, (_, earlier, later) => {
    known = earlier else return true
    complaint = later else return true
    not known.is_of_blockage or (complaint.is_of_blockage and complaint.manhole == known.manhole)
  })
}

// Whatever the finding, a visit leaves its manhole reported clear or with a complaint. That
// complaint then stays open until the manhole is reported clear, like any other.
fn reports_keep_blockages(before: State, after: State) -> Bool {
  after.reports.all_changes(before.reports, (_, _, later) => {
    report = later else return false
    visit = after.visits.get(report.visit else return true) else return false
    report.clear.has(visit.manhole)
      or after.has_open_complaint_at(visit.manhole)
      or after.open_complaint_count() >= max_open_complaints
  })
}

fn corrections_keep_blockages(before: State, after: State) -> Bool {
  after.complaints.all_changes(before.complaints, (_, earlier, later) => {
    known = earlier else return true
    later?.manhole == known.manhole
      or after.has_open_complaint_at(known.manhole)
      or after.known_blockage(known.manhole) is none
  })
}

fn are_reports_fresh(before: State, after: State) -> Bool {
  after.reports.all_changes(before.reports, (_, _, later) => {
    later is some(report) and before.blocked_after(report.clear, report.looked_at()).is_empty()
  })
}
