// Checks that alter something which shouldn't matter, plan again, and compare the two plans. Unlike
// those in checks.tests they call `replan`, so they can't find a mistake that both plans share.
import server/saved_state
import ../book { Visit }
import ../local_time
import ../planning { replan }
import ../state { office_role, State }

// The visits after a change that has no news, by id.
fn replanned(take state: State, now: Moment) -> List<(Text, Visit)> {
  var tx = saved_state.fake_tx("office", now, office_role)
  replan(edit state, edit tx)
  state.open_visits()
}

// A visit that can't be booked, or whose crew has set out, isn't in the queue. So however long it
// has waited, nobody's booking is any different.
pub fn check_nobody_jumps_queue(state: State, now: Moment) {
  var aged = copy state
  for (_, visit) in state.open_visits() {
    if visit.booking() is some(made) and local_time.moment_of(made.span.start) > now { continue }
    for id in visit.complaints {
      expect aged.complaints.update(id, it => it.waiting_since = Moment.epoch())
    }
  }

  expect replanned(aged, now).map(pair => pair.1.status)
    == state.open_visits().map(pair => pair.1.status)
}

// Without news, the complaints are still merged as they were once the next crew has set out.
pub fn check_merging_lasts(state: State, now: Moment) {
  open = state.open_visits()
  starts = open.filter_map(((_, visit)) => local_time.moment_of((try visit.booking()).span.start))
  later = starts.filter(start => start > now).min() else return
  if open.any(((_, visit)) => visit.missed_at() is some(deadline) and deadline <= later) { return }
  expect replanned(copy state, later).map(((id, visit)) => (id, visit.complaints.sorted()))
    == open.map(((id, visit)) => (id, visit.complaints.sorted()))
}

// Without the closures, the same complaints would have the same visits and waiting times, and the
// same visits would be waiting, for the same reasons.
pub fn check_closures_only_delay(state: State, now: Moment) {
  var reopened = copy state
  reopened.closures.clear()
  without = replanned(reopened, now)
  expect without.size == state.open_visits().size
  for (id, visit) in without {
    actual = state.visit(id)
    expect Visit { ..visit, status: actual.status } == actual
    expect visit.status == actual.status
      or (visit.booking() is not none and actual.booking() is not none)
  }
}
