// The routes for roads and their permitted hours.
import error
import json { Json }
import server/http { Request, Response, SignedIn, Staff }
import server/saved_state { Tx }
import server/verbs { Verbs }
import ./hours { Days, Window }
import ./paging { Page, Wanted }
import ./planning
import ./state { database, State }
import ./town { Code, Name, Road }

pub fn add_routes(edit router: http.Router<Text>) {
  router.read("GET /roads", list)
  router.write("PUT /roads/:id", save)
}

data WindowForm is Json { days: Days, from: Text, to: Text }
type WindowForms = List<WindowForm> where it.size <= 28
data RoadForm is Json { name: Name, hours: WindowForms, needs_traffic_help: Bool }
data RoadView is Json { id: Text, name: Text, hours: List<WindowForm>, needs_traffic_help: Bool }

fn view(id: Str, road: Road) -> RoadView {
  RoadView {
    id,
    name: road.name,
    hours: road.hours.map(window => WindowForm {
      days: window.days,
      from: window.from(),
      to: window.to(),
    }),
    needs_traffic_help: road.needs_traffic_help,
  }
}

fn WindowForm.to_window(self) -> Window {
  error.check_field(
    "hours",
    Window.between(@days, @from, @to),
    "each window needs two different times, such as 09:00 and 17:00",
  )
}

fn list(_: SignedIn<Text>, request: Request, wanted: Wanted) -> Page<RoadView> {
  database.read(request, state => {
    page = state.roads.all().page(wanted.from, wanted.limit, (id, road) => view(id, road))
    Page { items: page.items, next: page.next }
  })
}

fn save(office: Staff<Text>, request: Request, id: Code, form: RoadForm) -> Response {
  road = Road {
    name: form.name,
    hours: form.hours.map(window => window.to_window()),
    needs_traffic_help: form.needs_traffic_help,
  }

  database.write(request, office, (state, tx) => {
    put(edit state, edit tx, id, road)
    http.json_of(200, view(id, road))
  })
}

pub fn put(edit state: State, edit tx: Tx, id: Str, road: Road) {
  state.roads.put(id, road)
  planning.replan(edit state, edit tx)
}
