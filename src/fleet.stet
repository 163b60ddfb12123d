// The routes for robots, waste trucks and traffic teams.
import error
import json { Json }
import server/http { Request, Response, SignedIn, Staff }
import server/saved_state { Tx }
import server/verbs { Verbs }
import ./planning
import ./state { database, State }
import ./town { Code, Kind, Millimetres, Robot, Unit }
import ./window_forms { WindowForm, WindowForms }

pub fn add_routes(edit router: http.Router<Text>) {
  router.read("GET /fleet", list)
  router.write("PUT /fleet/:id", save)
  router.write("DELETE /fleet/:id", retire)
}

type KindName = robot | truck | traffic_team

data UnitForm is Json {
  kind: KindName,
  min_opening_mm: Millimetres?,
  max_depth_mm: Millimetres?,
  in_service: Bool = true,
  shifts: WindowForms?,
}

data UnitView is Json {
  id: Text,
  kind: KindName,
  min_opening_mm: Int? = none,
  max_depth_mm: Int? = none,
  in_service: Bool,
  shifts: List<WindowForm>?,
}

data FleetView is Json { units: List<UnitView> }

fn UnitForm.to_kind(self) -> Kind {
  match (@kind, @min_opening_mm, @max_depth_mm) {
    (:robot, some(min_opening_mm), some(max_depth_mm)) =>
      :robot(Robot { min_opening_mm, max_depth_mm })
    (:truck, none, none) => :truck
    (:traffic_team, none, none) => :traffic_team
    else => fail error.bad_request(
      "a robot needs min_opening_mm and max_depth_mm, and others have neither"
    )
  }
}

fn view(id: Str, unit: Unit) -> UnitView {
  Unit { kind, in_service, .. } = unit
  shifts = unit.shifts.map(windows => window_forms.view(windows))
  match kind {
    :robot(Robot { min_opening_mm, max_depth_mm }) => UnitView {
      id,
      kind: :robot,
      min_opening_mm,
      max_depth_mm,
      in_service,
      shifts,
    }
    :truck => UnitView { id, kind: :truck, in_service, shifts }
    :traffic_team => UnitView { id, kind: :traffic_team, in_service, shifts }
  }
}

fn list(_: SignedIn<Text>) -> FleetView {
  FleetView { units: database.state().units.all().to_list().map(((id, unit)) => view(id, unit)) }
}

fn save(office: Staff<Text>, request: Request, id: Code, form: UnitForm) -> Response {
  var unit = Unit { kind: form.to_kind(), in_service: form.in_service }
  if form.shifts is some(forms) { unit.shifts = window_forms.read("shifts", forms) }
  database.write(request, office, (state, tx) => {
    put(edit state, edit tx, id, unit)
    http.json_of(200, view(id, unit))
  })
}

fn retire(office: Staff<Text>, request: Request, id: Code) -> Response {
  database.write(request, office, (state, tx) => {
    remove(edit state, edit tx, id)
    http.empty(204)
  })
}

pub fn put(edit state: State, edit tx: Tx, id: Str, unit: Unit) {
  state.units.put(id, unit)
  planning.replan(edit state, edit tx)
}

pub fn remove(edit state: State, edit tx: Tx, id: Str) {
  _ = error.found(state.units.get(id))
  state.units.remove(id)
  state.remove_closures(closure => closure.scope is :unit(unit) and unit == id)
  planning.replan(edit state, edit tx)
}
