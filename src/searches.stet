// Where each complaint's blockage is looked for: how its search begins, and how a report or a
// changed pipe moves it. Nothing here plans again.
import ./book { Complaint, Report }
import ./state { closes_none, State }
import ./tracing { Path, Trail }

// The search for an overflow that nothing is known about.
pub fn fresh(state: State, manhole: Str) -> Trail {
  Trail { suspects: state.path_from(manhole, tracing.reach) }
}

// The search for a blockage that a crew has found at the manhole, or further down. In that case it
// reaches as far as any other complaint's from there, with the manhole itself already passed. If
// the map has since lost the pipe below, there's nowhere else to look.
pub fn of_blockage(state: State, manhole: Str, report: Report) -> Trail {
  if report.finding is some(:blocked_downstream)
      and Path.of(copy fresh(state, manhole).suspects[1..]) is some(below) {
    return Trail { passed: [manhole], suspects: below }
  }

  Trail { suspects: [manhole] }
}

// A crew found the blockage in this manhole, and left it there.
pub fn follow_blocked_at(edit state: State, manhole: Str, looked_at: Moment) {
  claim closes_none(old state, state)

  retrace(edit state, looked_at, trail => trail.after_blocked_at(manhole))
}

// A crew found this manhole backed up from `below`, the next one down. A search that has no suspect
// left has used up its reach, and so gets the whole of a fresh one from there.
pub fn follow_backed_up(edit state: State, manhole: Str, below: Str, looked_at: Moment) {
  claim closes_none(old state, state)

  onward = fresh(state, below).suspects
  retrace(edit state, looked_at, trail => trail.after_backed_up(manhole, onward))
}

// A crew saw these manholes flowing. Of several below an overflow, only the highest matters.
pub fn follow_clear(edit state: State, clear: Set<Text>, looked_at: Moment) {
  claim closes_none(old state, state)

  retrace(edit state, looked_at, trail => {
    whole = trail.passed + trail.suspects
    trail.after_flowing(whole.first_where(manhole => clear.has(manhole)) else return trail)
  })
}

// A finding bears on every complaint that suspects its manhole, and not only on the visit's own,
// unless it came in after the crew looked.
fn retrace(edit state: State, looked_at: Moment, update: fn(Trail) -> Trail) {
  claim closes_none(old state, state)

  for (id, complaint) in state.open_complaints() {
    if not complaint.was_entered_by(looked_at) { continue }
    trail = update(complaint.trail)
    if trail != complaint.trail { _ = state.complaints.update(id, row => row.trail = trail) }
  }
}

// Starts over for each complaint that was traced through this manhole's old pipe.
pub fn restart_through(edit state: State, manhole: Str) {
  for (id, complaint) in state.open_complaints() {
    if not complaint.trail.crosses(manhole) { continue }
    state.complaints.put(id, Complaint { ..complaint, trail: fresh(state, complaint.manhole) })
  }
}
