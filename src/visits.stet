// The routes that show visits, and the job that books missed ones again.
import error
import format
import json { Json }
import server/http { Request, SignedIn }
import server/jobs
import server/saved_state { Tx }
import server/verbs { Verbs }
import ./book { Visit }
import ./booking { Booking, Obstacle }
import ./local_time
import ./planning
import ./state { database, State }

pub fn add_routes(edit router: http.Router<Text>) {
  router.read("GET /visits", list)
  router.read("GET /visits/:id", show)
  router.background(
    () => jobs.when_due(database, state => state.visits.times(it => it.missed), rebook)
  )
}

fn rebook(edit state: State, edit tx: Tx, _missed_visit: Str) {
  planning.replan(edit state, edit tx)
}

pub type StatusName = booked | waiting | done | merged | cancelled

pub data VisitView is Json {
  id: Text,
  manhole: Text,
  status: StatusName,
  waiting_since: Text,
  complaint_count: Int,
  booking: BookingView? = none,
  reason: Obstacle? = none,
  report: Text? = none,
  merged_into: Text? = none,
}

pub data BookingView is Json {
  start: Text,
  end: Text,
  robot: Text,
  truck: Text,
  traffic_team: Text?,
}

fn booking_view(booking: Booking) -> BookingView {
  Booking { span, robot, truck, traffic_team } = booking
  BookingView {
    start: local_time.format(local_time.moment_of(span.start)),
    end: local_time.format(local_time.moment_of(span.end)),
    robot,
    truck,
    traffic_team,
  }
}

pub fn view(id: Str, visit: Visit) -> VisitView {
  var shown = VisitView {
    id,
    manhole: visit.manhole,
    status: :booked,
    waiting_since: local_time.format(visit.waiting_since),
    complaint_count: visit.complaints.size,
  }

  match visit.status {
    :open(:booked(booking)) => shown.booking = booking_view(booking)
    :open(:waiting(obstacle)) => {
      shown.status = :waiting
      shown.reason = obstacle
    }
    :done(report, booking) => {
      shown.status = :done
      shown.report = report
      shown.booking = booking.map(booking_view)
    }
    :merged(into) => {
      shown.status = :merged
      shown.merged_into = into
    }
    :cancelled => shown.status = :cancelled
  }

  shown
}

data VisitList is Json { visits: List<VisitView> }

// The open visits, in the order that they start. Those that have no booking come last.
fn list(_: SignedIn<Text>, request: Request) -> VisitList {
  database.read(request, state => {
    in_order = state.open_visits()
      .sorted_by(((_, visit)) => { visit.booking()?.span.start else Int.max_value() })

    VisitList { visits: in_order.map(((id, visit)) => view(id, visit)) }
  })
}

// `locations` are the manholes that were complained about, which the crew should look at too.
data VisitDetail is Json {
  visit: format.Flat<VisitView>,
  complaints: List<Text>,
  locations: List<Text>,
}

fn show(_: SignedIn<Text>, request: Request, id: Str) -> VisitDetail {
  database.read(request, state => {
    visit = error.found(state.visits.get(id))
    locations = Set.of(visit.complaints.map(complaint => state.complaint(complaint).manhole)).keys()
    VisitDetail { visit: format.Flat(view(id, visit)), complaints: visit.complaints, locations }
  })
}
