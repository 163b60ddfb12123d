// The routes for crews' reports.
import error
import json { Json }
import server/http { Created, Request, Response, SignedIn }
import server/saved_state { Tx }
import server/verbs { Verbs }
import ./access
import ./book { Finding, Note, Report }
import ./findings
import ./local_time
import ./state { database, State }
import ./town { Code }

pub fn add_routes(edit router: http.Router<Text>) {
  router.read("GET /reports/:id", show)
  router.write("POST /manholes/:id/clear", report_clear)
  router.write("POST /visits/:id/report", report_visit)
}

data ReportView is Json {
  id: Text,
  by: Text,
  at: Text,
  seen_at: Text,
  visit: Text?,
  finding: Finding?,
  clear: List<Text>,
  note: Text,
}

fn view(state: State, id: Str) -> ReportView {
  report = error.found(state.reports.get(id))
  Report { by, at, visit, finding, clear, note, .. } = report
  seen_at = local_time.format(report.looked_at())
  ReportView { id, by, at: local_time.format(at), seen_at, visit, finding, clear, note }
}

fn show(_: SignedIn<Text>, id: Str) -> ReportView { view(database.state(), id) }

fn permit_report(state: State, tx: Tx) {
  if not access.may_report(state, tx) {
    fail error.forbidden("only a crew or the office can report", code: "not_a_crew")
  }
}

data ClearForm is Json { note: Note = "" }

fn report_clear(caller: SignedIn<Text>, request: Request, id: Code, form: ClearForm) -> Response {
  claim before findings.report_clear(_, _, manhole, _) { manhole == id }

  database.write(request, caller, (state, tx) => {
    permit_report(state, tx)
    _ = error.found(state.manholes.get(id))
    report = findings.report_clear(edit state, edit tx, id, form.note)
    Created(view(state, report)).respond()
  })
}

data VisitForm is Json { finding: Finding, also_clear: List<Text> = [], note: Note = "" }

fn report_visit(caller: SignedIn<Text>, request: Request, id: Str, form: VisitForm) -> Response {
  claim before findings.report_visit(_, _, visit, finding, also_clear, _) {
    visit == id and finding == form.finding and also_clear == form.also_clear
  }

  database.write(request, caller, (state, tx) => {
    permit_report(state, tx)
    report =
      findings.report_visit(edit state, edit tx, id, form.finding, form.also_clear, form.note)
    Created(view(state, report)).respond()
  })
}
