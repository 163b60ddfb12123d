// The routes for the pipe map.
import error
import json { Json }
import server/http { Request, Response, SignedIn, Staff }
import server/saved_state { Tx }
import server/verbs { Verbs }
import ./hours { WorkMinutes }
import ./paging { Page, Wanted }
import ./planning
import ./searches
import ./state { database, State }
import ./town { Code, Manhole, Millimetres }

pub fn add_routes(edit router: http.Router<Text>) {
  router.read("GET /manholes", list)
  router.read("GET /manholes/:id", show)
  router.write("PUT /manholes/:id", save)
}

data ManholeForm is Json {
  ward: Code,
  road: Code,
  opening_mm: Millimetres,
  depth_mm: Millimetres,
  work_minutes: WorkMinutes = 120,
  drains_to: Code?,
}

data ManholeView {
  id: Text,
  ward: Text,
  road: Text,
  opening_mm: Int,
  depth_mm: Int,
  work_minutes: Int,
  drains_to: Text?,
}

ManholeView is Json { writes_null = true }

fn view(id: Str, manhole: Manhole) -> ManholeView {
  Manhole { ward, road, opening_mm, depth_mm, work_minutes, drains_to } = manhole
  ManholeView { id, ward, road, opening_mm, depth_mm, work_minutes, drains_to }
}

fn list(_: SignedIn<Text>, request: Request, wanted: Wanted) -> Page<ManholeView> {
  database.read(request, state => {
    page = state.manholes.all().page(wanted.from, wanted.limit, (id, manhole) => view(id, manhole))
    Page { items: page.items, next: page.next }
  })
}

fn show(_: SignedIn<Text>, id: Code) -> ManholeView {
  view(id, error.found(database.state().manholes.get(id)))
}

fn save(office: Staff<Text>, request: Request, id: Code, form: ManholeForm) -> Response {
  ManholeForm { ward, road, opening_mm, depth_mm, work_minutes, drains_to } = form
  manhole = Manhole { ward, road, opening_mm, depth_mm, work_minutes, drains_to }
  database.write(request, office, (state, tx) => {
    put(edit state, edit tx, id, manhole)
    http.json_of(200, view(id, manhole))
  })
}

// Adds or corrects a manhole. The map never has a loop, or a pipe to an unknown manhole.
pub fn put(edit state: State, edit tx: Tx, id: Str, manhole: Manhole) {
  error.check(state.wards.has(manhole.ward), "there is no such ward")
  error.check(state.roads.has(manhole.road), "there is no such road")
  earlier = state.manholes.get(id)
  is_rerouted = earlier is some(known) and known.drains_to != manhole.drains_to
  if manhole.drains_to is some(below) {
    error.check(state.manholes.has(below), "add the manhole that it drains to first")
    if is_rerouted and state.path_from(below, state.manholes.size()).has(id) {
      fail error.conflict("that pipe would make a loop", code: "pipe_loop")
    }
  }

  state.manholes.put(id, manhole)
  if is_rerouted { searches.restart_through(edit state, id) }

  // Nothing drains into a new manhole yet, so it can't alter the plan.
  if earlier is not none { planning.replan(edit state, edit tx) }
}
