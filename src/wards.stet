// The routes for wards, and the date when each can expect its work to be done.
import error
import json { Json }
import time
import server/http { Request, Response, SignedIn, Staff }
import server/verbs { Verbs }
import ./hours { Minute }
import ./local_time
import ./state { database, State }
import ./town { Code, Name, Ward }

pub fn add_routes(edit router: http.Router<Text>) {
  router.read("GET /wards", list)
  router.read("GET /wards/:id", show)
  router.write("PUT /wards/:id", save)
}

// A ward's open complaints, and when the last of their booked visits ends.
data Outlook { open: Int = 0, unbooked: Int = 0, last_end: Minute? = none }

// By ward. A complaint counts for the ward where it overflows, wherever its visit is.
fn outlooks(state: State) -> Map<Text, Outlook> {
  var by_ward = Map<Text, Outlook>()
  for (_, visit) in state.open_visits() {
    end = visit.booking()?.span.end
    for id in visit.complaints {
      complaint = state.complaint(id)
      edit outlook = by_ward.get_or_insert(state.manhole(complaint.manhole).ward, Outlook {})
      outlook.open += 1

      // One that came in after the work had ended is waiting for the report, or for a new booking.
      if end is some(minute) and complaint.was_entered_by(local_time.moment_of(minute)) {
        outlook.last_end = max(minute, outlook.last_end else minute)
      } else {
        outlook.unbooked += 1
      }
    }
  }

  by_ward
}

data WardView {
  id: Text,
  name: Text,
  open_complaints: Int,
  unbooked_complaints: Int,
  expected_date: time.Date?,
}

WardView is Json { writes_null = true }
data WardList is Json { wards: List<WardView> }

fn view(id: Str, ward: Ward, by_ward: Map<Text, Outlook>) -> WardView {
  outlook = by_ward.get(id) else Outlook {}
  WardView {
    id,
    name: ward.name,
    open_complaints: outlook.open,
    unbooked_complaints: outlook.unbooked,
    // Work that ends at midnight is done on the day before.
    expected_date: outlook.last_end.map(end => local_time.date_of(end - 1)),
  }
}

fn list(_: SignedIn<Text>, request: Request) -> WardList {
  database.read(request, state => {
    by_ward = outlooks(state)
    WardList { wards: state.wards.all().to_list().map(((id, ward)) => view(id, ward, by_ward)) }
  })
}

fn show(_: SignedIn<Text>, request: Request, id: Code) -> WardView {
  database.read(request, state => view(id, error.found(state.wards.get(id)), outlooks(state)))
}

data WardForm is Json { name: Name }

fn save(office: Staff<Text>, request: Request, id: Code, form: WardForm) -> Response {
  ward = Ward { name: form.name }
  database.write(request, office, (state, _) => {
    state.wards.put(id, ward)
    http.json_of(200, view(id, ward, outlooks(state)))
  })
}
