// What a crew's report does to the complaints.
import server/saved_state { Tx }
import ./book { Complaint, Note, Report }
import ./planning
import ./state { State }

// Saves a report that these manholes are clear, and returns its id.
pub fn report_clear(edit state: State, edit tx: Tx, clear: [Text], take note: Note) -> Text {
  report = tx.new_id()
  state.reports.insert(report, Report { by: tx.user_id, at: tx.now, clear, note })
  seen = Set.of(clear)
  for (id, complaint) in state.open_complaints() {
    if seen.has(complaint.manhole) {
      state.complaints.put(id, Complaint { ..complaint, visit: none, closed_by: report })
      continue
    }

    // Only the highest of the clear manholes below it matters.
    whole = complaint.trail.passed + complaint.trail.suspects
    if whole.first_where(manhole => seen.has(manhole)) is some(flowing) {
      state.complaints.put(id, Complaint {
        ..complaint,
        trail: complaint.trail.after_flowing(flowing),
      })
    }
  }

  planning.replan(edit state, edit tx)
  report
}
