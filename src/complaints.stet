// The routes for complaints.
import error
import json { Json }
import server/http { Created, Request, Response, SignedIn }
import server/verbs { Verbs }
import ./access
import ./book { Complaint, Note }
import ./intake
import ./local_time
import ./paging { Page, PageSize }
import ./state { database, State }
import ./town { Code }
import ./visits { VisitView }

pub fn add_routes(edit router: http.Router<Text>) {
  router.read("GET /complaints", list)
  router.read("GET /complaints/:id", show)
  router.write("POST /complaints", create)
  router.write("POST /complaints/:id/correct", correct)
}

type Status = open | closed

data ComplaintView is Json {
  id: Text,
  manhole: Text,
  entered_manhole: Text?,
  ward: Text,
  status: Status,
  note: Text,
  entered_by: Text,
  entered_at: Text,
  waiting_since: Text,
  visit: VisitView?,
  closed_by_report: Text?,
}

fn view(state: State, id: Str, complaint: Complaint) -> ComplaintView {
  ComplaintView {
    id,
    manhole: complaint.manhole,
    entered_manhole: complaint.entered_manhole,
    ward: state.manhole(complaint.manhole).ward,
    status: if complaint.closed_by is none { :open } else { :closed },
    note: complaint.note,
    entered_by: complaint.entered_by,
    entered_at: local_time.format(complaint.entered_at),
    waiting_since: local_time.format(complaint.waiting_since),
    visit: complaint.visit.map(visit => visits.view(visit, state.visit(visit))),
    closed_by_report: complaint.closed_by,
  }
}

data Search is http.Query {
  status: Status = :open,
  ward: Code?,
  from: Text = "",
  limit: PageSize = 100,
}

fn list(_: SignedIn<Text>, request: Request, search: Search) -> Page<ComplaintView> {
  database.read(request, state => {
    rows = state.complaints.all_with_key(it => it.status, search.status.name)
    page = rows.page(search.from, search.limit, (id, complaint) => {
      if search.ward is some(ward) and state.manhole(complaint.manhole).ward != ward { return none }
      some(view(state, id, complaint))
    })

    Page { items: page.items, next: page.next }
  })
}

fn show(_: SignedIn<Text>, request: Request, id: Str) -> ComplaintView {
  database.read(request, state => view(state, id, error.found(state.complaints.get(id))))
}

data ComplaintForm is Json { manhole: Code, note: Note = "" }

fn create(caller: SignedIn<Text>, request: Request, form: ComplaintForm) -> Response {
  database.write(request, caller, (state, tx) => {
    manhole = error.check_field("manhole", state.manholes.get(form.manhole), "isn't on the map")
    if not access.may_enter_complaint(state, tx, manhole.ward) {
      fail error.forbidden("that manhole is in another ward", code: "other_ward")
    }

    id = intake.enter_and_replan(edit state, edit tx, form.manhole, form.note)
    Created(view(state, id, state.complaint(id))).respond()
  })
}

data CorrectionForm is Json { manhole: Code }

fn correct(caller: SignedIn<Text>, request: Request, id: Str, form: CorrectionForm) -> Response {
  database.write(request, caller, (state, tx) => {
    intake.move_and_replan(edit state, edit tx, id, form.manhole)
    http.json_of(200, view(state, id, state.complaint(id)))
  })
}
