// How a complaint gets into the book, or moves to another manhole. A function that's `unplanned`
// leaves its complaint without a visit, so its caller has to end the change with `planning.replan`.
import error
import server/saved_state { Tx }
import ./access
import ./book { Complaint, Note, Report }
import ./planning
import ./searches
import ./state { State }
import ./town { Code }
import ./tracing { Trail }

// Enters an overflow, and returns the new complaint's id.
pub fn enter_and_replan(
  edit state: State,
  edit tx: Tx,
  take manhole: Code,
  take note: Note,
) -> Text {
  trail = searches.fresh(state, manhole)
  id = insert_unplanned(edit state, edit tx, tx.user_id, manhole, note, trail)
  planning.replan(edit state, edit tx)
  id
}

// Moves an open complaint to another manhole, and begins its search afresh from there. It leaves
// behind any waiting time that it got by a merge.
pub fn move_and_replan(edit state: State, edit tx: Tx, id: Str, manhole: Code) {
  claim if succeeds {
    (old state).complaints.row(id) is some(earlier)
      and state.complaints.row(id) is some(later)
      and later.manhole == manhole
      and later.entered_at == earlier.entered_at
      and later.closed_by is none
  }

  // It closes no complaint, and moves no other.
  claim every key: Text {
    if (old state).complaints.row(key) is some(earlier) {
      state.complaints.row(key) is some(later)
        and later.closed_by == earlier.closed_by
        and later.is_of_blockage == earlier.is_of_blockage
        and (key == id or later.manhole == earlier.manhole)
    }
  }

  claim if fails or (old state).complaints.row(id)?.manhole == manhole {
    identical(state, old state)
  }

  claim if (old state).complaints.row(id) is some(earlier) and earlier.is_of_blockage { fails }

  complaint = error.found(state.complaints.get(id))
  to_ward = error.check_field("manhole", state.manholes.get(manhole), "isn't on the map").ward
  if not access.may_correct_complaint(state, tx, state.manhole(complaint.manhole).ward, to_ward) {
    fail error.forbidden("both manholes have to be in your ward", code: "other_ward")
  }

  if complaint.closed_by is not none {
    fail error.conflict("that complaint is closed", code: "complaint_closed")
  }

  if complaint.is_of_blockage {
    fail error.conflict("a crew found a blockage at that manhole", code: "blockage_complaint")
  }

  if manhole == complaint.manhole { return }

  // It keeps its visit for now, so that planning can tell whether a crew has set out for it.
  state.complaints.put(id, Complaint {
    ..complaint,
    manhole,
    entered_manhole: complaint.entered_manhole else complaint.manhole,
    waiting_since: complaint.entered_at,
    trail: searches.fresh(state, manhole),
  })

  // The complaint may have been all that kept a blockage in the book. If the quota has no room for
  // another, the whole change is refused.
  if not state.has_open_complaint_at(complaint.manhole)
      and state.known_blockage(complaint.manhole) is some(report) {
    enter_blockage_unplanned(edit state, edit tx, complaint.manhole, report)
  }

  planning.replan(edit state, edit tx)
}

// Gives the report's blocked manhole a complaint.
pub fn enter_blockage_unplanned(edit state: State, edit tx: Tx, manhole: Code, report: Report) {
  trail = searches.of_blockage(state, manhole, report)
  _ = insert_unplanned(
    edit state,
    edit tx,
    report.by,
    manhole,
    report.note,
    trail,
    is_of_blockage: true,
  )
}

// Adds a complaint's row, and returns its id.
pub fn insert_unplanned(
  edit state: State,
  edit tx: Tx,
  take entered_by: Text,
  take manhole: Code,
  take note: Note,
  take trail: Trail,
  is_of_blockage: Bool = false,
) -> Text {
  id = tx.new_id()
  state.complaints.insert(id, Complaint {
    manhole,
    note,
    entered_by,
    entered_at: tx.now,
    waiting_since: tx.now,
    trail,
    is_of_blockage,
  })

  id
}
