// The routes for complaints.
import error
import json { Json }
import server/http { Created, Request, Response, SignedIn }
import server/saved_state { Tx }
import server/verbs { Verbs }
import ./access
import ./book { Complaint, Note, Report }
import ./local_time
import ./paging { Page, PageSize }
import ./planning
import ./searches
import ./state { database, State }
import ./town { Code }
import ./tracing { Trail }
import ./visits { VisitView }

pub fn add_routes(edit router: http.Router<Text>) {
  router.read("GET /complaints", list)
  router.read("GET /complaints/:id", show)
  router.write("POST /complaints", create)
  router.write("POST /complaints/:id/correct", correct)
}

type Status = open | closed

data ComplaintView is Json {
  id: Text,
  manhole: Text,
  entered_manhole: Text?,
  ward: Text,
  status: Status,
  note: Text,
  entered_by: Text,
  entered_at: Text,
  waiting_since: Text,
  visit: VisitView?,
  closed_by_report: Text?,
}

fn view(state: State, id: Str, complaint: Complaint) -> ComplaintView {
  ComplaintView {
    id,
    manhole: complaint.manhole,
    entered_manhole: complaint.entered_manhole,
    ward: state.manhole(complaint.manhole).ward,
    status: if complaint.closed_by is none { :open } else { :closed },
    note: complaint.note,
    entered_by: complaint.entered_by,
    entered_at: local_time.format(complaint.entered_at),
    waiting_since: local_time.format(complaint.waiting_since),
    visit: complaint.visit.map(visit => visits.view(visit, state.visit(visit))),
    closed_by_report: complaint.closed_by,
  }
}

data Search is http.Query {
  status: Status = :open,
  ward: Code?,
  from: Text = "",
  limit: PageSize = 100,
}

fn list(_: SignedIn<Text>, request: Request, search: Search) -> Page<ComplaintView> {
  database.read(request, state => {
    rows = state.complaints.all_with_key(it => it.status, search.status.name)
    page = rows.page(search.from, search.limit, (id, complaint) => {
      if search.ward is some(ward) and state.manhole(complaint.manhole).ward != ward { return none }
      some(view(state, id, complaint))
    })

    Page { items: page.items, next: page.next }
  })
}

fn show(_: SignedIn<Text>, request: Request, id: Str) -> ComplaintView {
  database.read(request, state => view(state, id, error.found(state.complaints.get(id))))
}

data ComplaintForm is Json { manhole: Code, note: Note = "" }

fn create(caller: SignedIn<Text>, request: Request, form: ComplaintForm) -> Response {
  database.write(request, caller, (state, tx) => {
    manhole = error.check_field("manhole", state.manholes.get(form.manhole), "isn't on the map")
    if not access.may_enter_complaint(state, tx, manhole.ward) {
      fail error.forbidden("that manhole is in another ward", code: "other_ward")
    }

    id = enter(edit state, edit tx, form.manhole, form.note)
    Created(view(state, id, state.complaint(id))).respond()
  })
}

// Returns the new complaint's id.
pub fn enter(edit state: State, edit tx: Tx, take manhole: Code, take note: Note) -> Text {
  trail = searches.fresh(state, manhole)
  id = add(edit state, edit tx, tx.user_id, manhole, note, trail)
  planning.replan(edit state, edit tx)
  id
}

// Gives the report's blocked manhole a complaint. The caller has to plan a visit for it.
pub fn add_blockage(edit state: State, edit tx: Tx, manhole: Code, report: Report) {
  trail = searches.of_blockage(state, manhole, report)
  _ = add(edit state, edit tx, report.by, manhole, report.note, trail, is_of_blockage: true)
}

// Like `enter`, but the caller says where its search begins, and then has to plan a visit for it.
pub fn add(
  edit state: State,
  edit tx: Tx,
  take entered_by: Text,
  take manhole: Code,
  take note: Note,
  take trail: Trail,
  is_of_blockage: Bool = false,
) -> Text {
  id = tx.new_id()
  state.complaints.insert(id, Complaint {
    manhole,
    note,
    entered_by,
    entered_at: tx.now,
    waiting_since: tx.now,
    trail,
    is_of_blockage,
  })

  id
}

data CorrectionForm is Json { manhole: Code }

fn correct(caller: SignedIn<Text>, request: Request, id: Str, form: CorrectionForm) -> Response {
  database.write(request, caller, (state, tx) => {
    move_to(edit state, edit tx, id, form.manhole)
    http.json_of(200, view(state, id, state.complaint(id)))
  })
}

// Moves an open complaint to another manhole, and begins its search afresh from there. It leaves
// behind any waiting time that it got by a merge.
pub fn move_to(edit state: State, edit tx: Tx, id: Str, manhole: Code) {
  claim if succeeds {
    (old state).complaints.row(id) is some(earlier)
      and state.complaints.row(id) is some(later)
      and later.manhole == manhole
      and later.entered_at == earlier.entered_at
      and later.closed_by is none
  }

  // It closes no complaint, and moves no other.
  claim every key: Text {
    if (old state).complaints.row(key) is some(earlier) {
      state.complaints.row(key) is some(later)
        and later.closed_by == earlier.closed_by
        and later.is_of_blockage == earlier.is_of_blockage
        and (key == id or later.manhole == earlier.manhole)
    }
  }

  claim if fails or (old state).complaints.row(id)?.manhole == manhole {
    identical(state, old state)
  }

  claim if (old state).complaints.row(id) is some(earlier) and earlier.is_of_blockage { fails }

  complaint = error.found(state.complaints.get(id))
  to_ward = error.check_field("manhole", state.manholes.get(manhole), "isn't on the map").ward
  if not access.may_correct_complaint(state, tx, state.manhole(complaint.manhole).ward, to_ward) {
    fail error.forbidden("both manholes have to be in your ward", code: "other_ward")
  }

  if complaint.closed_by is not none {
    fail error.conflict("that complaint is closed", code: "complaint_closed")
  }

  if complaint.is_of_blockage {
    fail error.conflict("a crew found a blockage at that manhole", code: "blockage_complaint")
  }

  if manhole == complaint.manhole { return }

  // It keeps its visit for now, so that planning can tell whether a crew has set out for it.
  state.complaints.put(id, Complaint {
    ..complaint,
    manhole,
    entered_manhole: complaint.entered_manhole else complaint.manhole,
    waiting_since: complaint.entered_at,
    trail: searches.fresh(state, manhole),
  })

  // The complaint may have been all that kept a blockage in the book. If the quota has no room for
  // another, the whole change is refused.
  if not state.has_open_complaint_at(complaint.manhole)
      and state.known_blockage(complaint.manhole) is some(report) {
    add_blockage(edit state, edit tx, complaint.manhole, report)
  }

  planning.replan(edit state, edit tx)
}
