// What a crew's report does to the complaints and the visits.
import error
import server/saved_state { Tx }
import ./book { Complaint, Finding, Note, Report, Visit }
import ./intake
import ./local_time
import ./planning
import ./searches
import ./state { closes_just, max_open_complaints, State }

// Saves a report that the manhole is clear, and returns its id. `seen_at` is when the crew says
// that it looked.
pub fn report_clear(
  edit state: State,
  edit tx: Tx,
  manhole: Str,
  seen_at: Moment?,
  take note: Note,
) -> Text {
  claim if succeeds {
    (old state).reports.row(result) is none
      and state.reports.row(result) is some(saved)
      and saved.clear == [manhole]
      and saved.seen_at == some(seen_at else tx.now)
      and closes_just(old state, state, [manhole], seen_at else tx.now, result, blocked: none)
  }

  claim succeeds == (old state).blocked_after([manhole], seen_at else tx.now).is_empty()
  claim if fails { identical(state, old state) }

  refuse_if_stale(state, [manhole], seen_at else tx.now)
  id = tx.new_id()
  report = Report {
    by: tx.user_id,
    at: tx.now,
    seen_at: seen_at else tx.now,
    clear: [manhole],
    note,
  }

  save_and_apply(edit state, id, report)
  planning.replan(edit state, edit tx)
  id
}

// Ends a visit with its crew's report, and returns the report's id. `also_clear` are the other
// manholes that they looked at and found flowing.
pub fn report_visit(
  edit state: State,
  edit tx: Tx,
  visit_id: Str,
  finding: Finding,
  also_clear: [Text],
  seen_at: Moment?,
  take note: Note,
) -> Text {
  // The report lists just what the crew said was clear, and when. That decides which complaints
  // close.
  claim if succeeds {
    (old state).reports.row(result) is none
      and state.reports.row(result) is some(saved)
      and (old state).visits.row(visit_id) is some(sent_to)
      and saved.seen_at is some(looked_at)
      and looked_at == match (seen_at, sent_to.status) {
        (some(given), _) => given
        (none, :open(:booked(made))) => min(tx.now, local_time.moment_of(made.span.end))
        else => tx.now
      }
      and closes_just(
        old state,
        state,
        saved.clear,
        looked_at,
        result,
        blocked: if finding is :still_blocked | :blocked_downstream {
          some(sent_to.manhole)
        } else {
          none
        },
      )
      and every manhole: Text {
        saved.clear.has(manhole)
          == (also_clear.has(manhole)
            or (manhole == sent_to.manhole and finding is :cleared | :no_blockage))
      }
  }

  visit = error.found(state.visits.get(visit_id))
  if visit.status is not :open(_) {
    fail error.conflict("that visit is done, merged or cancelled", code: "visit_closed")
  }

  error.check(also_clear.all(id => state.manholes.has(id)), "also_clear has an unknown manhole")
  error.check(
    finding.is_clear or not also_clear.has(visit.manhole),
    "a manhole can't be both blocked and clear",
  )

  looked_at = seen_at else min(tx.now, visit.booked_end() else tx.now)
  var clear = Set<Text>()
  if finding.is_clear { clear.add(visit.manhole) }
  clear.extend(also_clear)
  refuse_if_stale(state, clear.keys(), looked_at)
  match finding {
    :cleared | :no_blockage => {}
    :still_blocked => searches.follow_blocked_at(edit state, visit.manhole, looked_at)
    :blocked_downstream => {
      below = state.manhole(visit.manhole).drains_to
        else fail error.conflict("the map has nothing below that manhole", code: "at_outfall")
      searches.follow_backed_up(edit state, visit.manhole, below, looked_at)
    }
  }

  id = tx.new_id()
  state.visits.put(visit_id, Visit { ..visit, status: :done(id, visit.booking()) })
  report = Report {
    by: tx.user_id,
    at: tx.now,
    seen_at: looked_at,
    visit: visit_id,
    finding,
    clear: clear.keys(),
    note,
  }

  save_and_apply(edit state, id, report)

  // The blockage gets a complaint of its own, which outlasts the overflows that it caused.
  if not finding.is_clear
      and not state.has_open_complaint_at(visit.manhole)
      and state.open_complaint_count() < max_open_complaints {
    intake.enter_blockage_unplanned(edit state, edit tx, visit.manhole, report)
  }

  planning.replan(edit state, edit tx)
  id
}

// The message names each manhole that the crew has to leave out. Those are codes from the map, so
// they're safe to send and to log.
fn refuse_if_stale(state: State, clear: [Text], looked_at: Moment) {
  blocked = state.blocked_after(clear, looked_at)
  if blocked.is_empty() { return }
  var message: LogLine = "leave out what was seen still blocked after you looked:"
  for manhole in blocked { message.add(" {manhole}") }
  fail error.conflict(error.any_text(message), code: "stale_report")
}

// Saves the report, closes the complaints at its clear manholes, and traces the rest again.
fn save_and_apply(edit state: State, report_id: Str, report: Report) {
  claim (old state).reports.row(report_id) is none and state.reports.row(report_id) == some(report)
  claim closes_just(old state, state, report.clear, report.looked_at(), report_id, blocked: none)

  state.reports.insert(report_id, report)
  seen = Set.of(report.clear)
  close_complaints(edit state, report_id, seen, report.looked_at())
  searches.follow_clear(edit state, seen, report.looked_at())
}

fn close_complaints(edit state: State, report_id: Str, seen: Set<Text>, looked_at: Moment) {
  claim closes_just(old state, state, seen.keys(), looked_at, report_id, blocked: none)

  open = state.open_complaints()
  for at, (id, complaint) in open {
    invariant every key: Text {
      earlier = (old state).complaints.row(key)
      if earlier is some(row)
          and seen.has(row.manhole)
          and row.was_entered_by(looked_at)
          and any i in 0..at { open[i].0 == key } {
        state.complaints.row(key) is some(later)
          and later.manhole == row.manhole
          and later.entered_at == row.entered_at
          and later.is_of_blockage == row.is_of_blockage
          and later.closed_by == some(report_id)
      } else {
        state.complaints.row(key) == earlier
      }
    }

    if seen.has(complaint.manhole) and complaint.was_entered_by(looked_at) {
      state.complaints.put(id, Complaint { ..complaint, visit: none, closed_by: report_id })
    }
  }
}
