// The routes that show visits.
import error
import format
import json { Json }
import server/http { Request, SignedIn }
import server/verbs { Verbs }
import ./book { Visit }
import ./local_time
import ./state { database }

pub fn add_routes(edit router: http.Router<Text>) {
  router.read("GET /visits", list)
  router.read("GET /visits/:id", show)
}

pub type StatusName = open | merged | cancelled

pub data VisitView is Json {
  id: Text,
  manhole: Text,
  status: StatusName,
  waiting_since: Text,
  complaint_count: Int,
  merged_into: Text? = none,
}

pub fn view(id: Str, visit: Visit) -> VisitView {
  var shown = VisitView {
    id,
    manhole: visit.manhole,
    status: :open,
    waiting_since: local_time.format(visit.waiting_since),
    complaint_count: visit.complaints.size,
  }

  match visit.status {
    :open => {}
    :merged(into) => {
      shown.status = :merged
      shown.merged_into = into
    }
    :cancelled => shown.status = :cancelled
  }

  shown
}

data VisitList is Json { visits: List<VisitView> }

fn list(_: SignedIn<Text>, request: Request) -> VisitList {
  database.read(request, state => {
    VisitList { visits: state.open_visits().map(((id, visit)) => view(id, visit)) }
  })
}

// `locations` are the manholes that were complained about, which the crew should look at too.
data VisitDetail is Json {
  visit: format.Flat<VisitView>,
  complaints: List<Text>,
  locations: List<Text>,
}

fn show(_: SignedIn<Text>, request: Request, id: Str) -> VisitDetail {
  database.read(request, state => {
    visit = error.found(state.visits.get(id))
    locations = Set.of(visit.complaints.map(complaint => state.complaint(complaint).manhole)).keys()
    VisitDetail { visit: format.Flat(view(id, visit)), complaints: visit.complaints, locations }
  })
}
