// The routes for roads and their permitted hours.
import json { Json }
import server/http { Request, Response, SignedIn, Staff }
import server/saved_state { Tx }
import server/verbs { Verbs }
import ./paging { Page, Wanted }
import ./planning
import ./state { database, State }
import ./town { Code, Name, Road }
import ./window_forms { WindowForm, WindowForms }

pub fn add_routes(edit router: http.Router<Text>) {
  router.read("GET /roads", list)
  router.write("PUT /roads/:id", save)
}

data RoadForm is Json { name: Name, hours: WindowForms, needs_traffic_help: Bool }
data RoadView is Json { id: Text, name: Text, hours: List<WindowForm>, needs_traffic_help: Bool }

fn view(id: Str, road: Road) -> RoadView {
  RoadView {
    id,
    name: road.name,
    hours: window_forms.view(road.hours),
    needs_traffic_help: road.needs_traffic_help,
  }
}

fn list(_: SignedIn<Text>, request: Request, wanted: Wanted) -> Page<RoadView> {
  database.read(request, state => {
    page = state.roads.all().page(wanted.from, wanted.limit, (id, road) => view(id, road))
    Page { items: page.items, next: page.next }
  })
}

fn save(office: Staff<Text>, request: Request, id: Code, form: RoadForm) -> Response {
  road = Road {
    name: form.name,
    hours: window_forms.read("hours", form.hours),
    needs_traffic_help: form.needs_traffic_help,
  }

  database.write(request, office, (state, tx) => {
    put(edit state, edit tx, id, road)
    http.json_of(200, view(id, road))
  })
}

pub fn put(edit state: State, edit tx: Tx, id: Str, road: Road) {
  state.roads.put(id, road)
  planning.replan(edit state, edit tx)
}
