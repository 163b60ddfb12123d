// The routes for closures of the town, a road or a unit.
import error
import json { Json }
import server/http { Request, Response, SignedIn, Staff }
import server/saved_state { Tx }
import server/verbs { Verbs }
import ./book { Note }
import ./diary { Span }
import ./hours { Minute, minutes_per_day }
import ./local_time
import ./planning
import ./state { database, State }
import ./town { Closure, Code, Scope }

const max_minutes = 31 * minutes_per_day

pub fn add_routes(edit router: http.Router<Text>) {
  router.read("GET /closures", list)
  router.write("PUT /closures/:id", save)
  router.write("DELETE /closures/:id", lift)
}

data ClosureForm is Json { from: Text, to: Text, road: Code?, unit: Code?, note: Note = "" }
data ClosureView is Json { id: Text, from: Text, to: Text, road: Text?, unit: Text?, note: Text }
data ClosureList is Json { closures: List<ClosureView> }

fn read_time(field: Str, text: Str) -> Minute {
  error.check_field(
    field,
    local_time.parse_minute(text),
    "must be a time in whole minutes, such as 2027-03-02T11:00:00+05:30",
  )
}

fn ClosureForm.to_closure(self) -> Closure {
  scope: Scope = match (@road, @unit) {
    (none, none) => :town
    (some(road), none) => :road(road)
    (none, some(unit)) => :unit(unit)
    else => fail error.bad_request("a closure has at most one of road and unit")
  }

  (start, end) = (read_time("from", @from), read_time("to", @to))
  error.check(start < end, "a closure has to end after it begins")
  error.check(end - start <= max_minutes, "a closure lasts at most 31 days, so enter several")
  Closure { scope, span: Span { start, end }, note: @note }
}

fn view(id: Str, closure: Closure) -> ClosureView {
  ClosureView {
    id,
    from: local_time.format(local_time.moment_of(closure.span.start)),
    to: local_time.format(local_time.moment_of(closure.span.end)),
    road: if closure.scope is :road(road) { road } else { none },
    unit: if closure.scope is :unit(unit) { unit } else { none },
    note: closure.note,
  }
}

fn list(_: SignedIn<Text>) -> ClosureList {
  now = Clock.now()
  current = database.state().closures.all().to_list().filter(((_, each)) => not each.has_ended(now))
  in_order = current.sorted_by(((id, closure)) => (closure.span.start, id[..]))
  ClosureList { closures: in_order.map(((id, closure)) => view(id, closure)) }
}

fn save(office: Staff<Text>, request: Request, id: Code, form: ClosureForm) -> Response {
  closure = form.to_closure()
  database.write(request, office, (state, tx) => {
    put(edit state, edit tx, id, closure)
    http.json_of(200, view(id, closure))
  })
}

fn lift(office: Staff<Text>, request: Request, id: Code) -> Response {
  database.write(request, office, (state, tx) => {
    remove(edit state, edit tx, id)
    http.empty(204)
  })
}

pub fn put(edit state: State, edit tx: Tx, id: Str, closure: Closure) {
  error.check(not closure.has_ended(tx.now), "a closure has to end in the future")
  match closure.scope {
    :town => {}
    :road(road) => error.check(state.roads.has(road), "there is no such road")
    :unit(unit) => error.check(state.units.has(unit), "there is no such unit")
  }

  // Those that have ended count as deleted, so they mustn't use up the quota.
  state.remove_closures(each => each.has_ended(tx.now))
  state.closures.put(id, closure)
  planning.replan(edit state, edit tx)
}

pub fn remove(edit state: State, edit tx: Tx, id: Str) {
  if error.found(state.closures.get(id)).has_ended(tx.now) { fail error.not_found() }
  state.closures.remove(id)
  planning.replan(edit state, edit tx)
}
