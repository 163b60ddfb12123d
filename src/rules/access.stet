// Who may change what, which includes rule 10 of NOTES.md.
part of state

fn guard_access(before: State, after: State, edit tx: Tx) {
  tx.guard_rule(
    "only the office sets up the town",
    tx.role >= office_role or is_setup_unchanged(before, after),
  )

  may_report = access.may_report(before, tx)
  tx.guard_rule(
    "only a crew or the office reports",
    after.reports.all_changes(before.reports, (_, _, _) => may_report),
  )

  // Rule 10.
  kept_in_ward = tx.keeps_rule(
    "a clerk moves no complaint into or out of another ward",
    stays_in_ward(before, after, tx.user_id),
  )
  proved require kept_in_ward
}

fn is_setup_unchanged(before: State, after: State) -> Bool {
  // A new table won't compile until it's listed here, and then it needs rules.
  State { jobs, wards, roads, manholes, units, closures, complaints: _, reports: _, visits: _ } =
    after
  jobs.all_changes(before.jobs, (_, _, _) => false)
    and wards.all_changes(before.wards, (_, _, _) => false)
    and roads.all_changes(before.roads, (_, _, _) => false)
    and manholes.all_changes(before.manholes, (_, _, _) => false)
    and units.all_changes(before.units, (_, _, _) => false)
    and closures.all_changes(before.closures, (_, _, _) => false)
}

// It's inline so that each route's proof can see into it.
inline fn stays_in_ward(before: State, after: State, user_id: Str) -> Bool {
  after.complaints.all_changes(before.complaints, (_, earlier, later) => {
    some(:clerk(own)) = before.jobs.get(user_id) else return true
    known = earlier else return true
    complaint = later else return true
    known.manhole == complaint.manhole
      or (before.manholes.get(known.manhole)?.ward == own
        and before.manholes.get(complaint.manhole)?.ward == own)
  })
}
