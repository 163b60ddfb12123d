// The routes for crews' reports.
import error
import json { Json }
import time
import server/http { Created, Request, Response, SignedIn }
import server/saved_state { Tx }
import server/verbs { Verbs }
import ./access
import ./book { Finding, Note, Report }
import ./findings
import ./local_time
import ./state { database, State }
import ./town { Code }

pub fn add_routes(edit router: http.Router<Text>) {
  router.read("GET /reports/:id", show)
  router.write("POST /manholes/:id/clear", report_clear)
  router.write("POST /visits/:id/report", report_visit)
}

data ReportView is Json {
  id: Text,
  by: Text,
  at: Text,
  seen_at: Text,
  visit: Text?,
  finding: Finding?,
  clear: List<Text>,
  note: Text,
}

fn view(state: State, id: Str) -> ReportView {
  report = error.found(state.reports.get(id))
  Report { by, at, visit, finding, clear, note, .. } = report
  seen_at = local_time.format(report.looked_at())
  ReportView { id, by, at: local_time.format(at), seen_at, visit, finding, clear, note }
}

fn show(_: SignedIn<Text>, id: Str) -> ReportView { view(database.state(), id) }

fn permit_report(state: State, tx: Tx) {
  if not access.may_report(state, tx) {
    fail error.forbidden("only a crew or the office can report", code: "not_a_crew")
  }
}

fn read_seen_at(sent: Text?, now: Moment) -> Moment? {
  text = try sent
  seen_at = error.check_field(
    "seen_at",
    time.parse(text),
    "must be a time such as 2027-03-02T11:00:00+05:30",
  )
  error.check(seen_at <= now, "seen_at can't be in the future")
  seen_at
}

spec fn is_as_sent(seen_at: Moment?, sent: Text?) -> Bool {
  if sent is some(text) {
    seen_at is not none and seen_at == time.parse(text)
  } else {
    seen_at is none
  }
}

data ClearForm is Json { seen_at: Text?, note: Note = "" }

fn report_clear(caller: SignedIn<Text>, request: Request, id: Code, form: ClearForm) -> Response {
  claim before findings.report_clear(_, _, manhole, seen_at, _) {
    manhole == id and is_as_sent(seen_at, form.seen_at)
  }

  database.write(request, caller, (state, tx) => {
    permit_report(state, tx)
    _ = error.found(state.manholes.get(id))
    seen_at = read_seen_at(form.seen_at, tx.now)
    report = findings.report_clear(edit state, edit tx, id, seen_at, form.note)
    Created(view(state, report)).respond()
  })
}

data VisitForm is Json {
  finding: Finding,
  also_clear: List<Text> = [],
  seen_at: Text?,
  note: Note = "",
}

fn report_visit(caller: SignedIn<Text>, request: Request, id: Str, form: VisitForm) -> Response {
  claim before findings.report_visit(_, _, visit, finding, also_clear, seen_at, _) {
    visit == id
      and finding == form.finding
      and also_clear == form.also_clear
      and is_as_sent(seen_at, form.seen_at)
  }

  database.write(request, caller, (state, tx) => {
    permit_report(state, tx)
    seen_at = read_seen_at(form.seen_at, tx.now)
    report = findings.report_visit(
      edit state,
      edit tx,
      id,
      form.finding,
      form.also_clear,
      seen_at,
      form.note,
    )
    Created(view(state, report)).respond()
  })
}
