// The small town that the drawn histories are set in, and the steps that they take. Each step makes
// the change that its route would.
import server/saved_state { Tx }
import ../book { Finding }
import ../closures
import ../diary { Span }
import ../findings
import ../fleet as units
import ../hours { Weekday, Window, WorkMinutes }
import ../intake
import ../local_time
import ../manholes
import ../plain_tracing { News }
import ../planning { replan }
import ../roads
import ../state { State }
import ../town { Closure, Code, Kind, Manhole, Road, Robot, Scope, Unit, Ward }

// Manhole 0 is the outfall. Two streets join at each of 1 and 2, and a long main runs from 7 to 19.
pub type Spot = Int where 0 <= it < 20
pub type Hour = Int where 0 <= it < 24
pub type Few = Int where 0 <= it < 6

// How long before its report a crew says that it looked.
pub type Lag = seconds(Few) | hours(Hour)

fn Lag.before(self, now: Moment) -> Moment {
  match self {
    :seconds(count) => now - 1s * count
    :hours(count) => now - 1h * count
  }
}

pub type Closed = town | road(is_highway: Bool) | unit(Few)

// In minutes from now.
pub type Offset = Int where -600 <= it < 3_000
pub type Length = Int where 1 <= it <= 6_000

pub type Step =
  | complain(Spot)
  | correct(complaint: Spot, to: Spot)
  | see_clear(Spot, Lag?)
  | report(visit: Spot, finding: Finding, also_clear: Spot?, lag: Lag?)
  | report_at(Spot, Finding)
  | pass_minutes(u8)
  | pass_hours(Hour)
  | pass_end(seconds: Few)  // to just after the next booking ends
  | set_service(unit: Few, in_service: Bool)
  | set_kind(unit: Few, like: Few)
  | resize(unit: Few, is_slim: Bool, is_long: Bool)
  | remove_unit(Few)
  | set_shift(unit: Few, days: List<Weekday>, opens: Hour, closes: Hour)
  | extend_shift(unit: Few, closes: Hour)
  | clear_shifts(Few)
  | close(id: Few, what: Closed, from: Offset, length: Length)
  | reopen(id: Few)
  | set_traffic_help(is_highway: Bool, is_needed: Bool)
  | set_hours(is_highway: Bool, days: List<Weekday>, opens: Hour, closes: Hour)
  | extend_hours(is_highway: Bool, closes: Hour)
  | measure(Spot, is_narrow: Bool, is_deep: Bool)
  | move(Spot, is_highway: Bool, is_east: Bool)
  | set_work(Spot, WorkMinutes)
  | reroute(Spot, below: Spot)

const kinds: List<Kind> = [
  :robot(Robot { min_opening_mm: 450, max_depth_mm: 4_000 }),
  :robot(Robot { min_opening_mm: 600, max_depth_mm: 9_000 }),
  :truck,
  :truck,
  :traffic_team,
  :traffic_team,
]

pub fn new_town() -> State {
  var state = State {}
  for ward in ["east", "west"] { state.wards.put(ward, Ward { name: "Ward" }) }
  for (is_highway, opens, closes) in [(false, 8, 20), (true, 22, 5)] {
    open = windows(Weekday.all, opens, closes)
    road = Road { name: "Road", hours: open, needs_traffic_help: is_highway }
    state.roads.put(road_id(is_highway), road)
  }

  for at, kind in kinds { state.units.put("u{at}", Unit { kind, in_service: true }) }
  for spot in 0..20 {
    below = if spot <= 7 { (spot - 1) / 2 } else { spot - 1 }
    state.manholes.put("m{spot}", Manhole {
      ward: if spot % 2 == 0 { "east" } else { "west" },
      road: road_id(spot % 3 == 0),
      opening_mm: 600,
      depth_mm: 3_000,
      work_minutes: 60 + 15 * (spot % 5),
      drains_to: if spot == 0 { none } else { "m{below}" },
    })
  }

  state
}

fn road_id(is_highway: Bool) -> Code {
  if is_highway { "highway" } else { "lane" }
}

fn windows(days: [Weekday], opens: Hour, closes: Hour) -> List<Window> {
  if days.is_empty() or opens == closes { return [] }
  length = (closes - opens).floor_mod(24) * 60
  [Window { days: copy days.first_items(7), opens: opens * 60, length }]
}

// Adds a window that opens at the hour when the last one closes.
fn extend(edit open: List<Window>, closes: Hour) {
  last = open.last() else return
  open += windows(last.days, (last.opens + last.length) / 60 % 24, closes)
}

fn edit_road(edit state: State, edit tx: Tx, is_highway: Bool, change: fn(edit Road)) {
  var road = state.roads.get(road_id(is_highway)) else panic("the town has both roads")
  change(edit road)
  roads.put(edit state, edit tx, road_id(is_highway), road)
}

// A unit that was removed comes back as it first was.
fn edit_unit(edit state: State, edit tx: Tx, which: Few, change: fn(edit Unit)) {
  var unit = state.units.get("u{which}") else Unit { kind: kinds[which], in_service: true }
  change(edit unit)
  units.put(edit state, edit tx, "u{which}", unit)
}

fn edit_manhole(edit state: State, edit tx: Tx, spot: Spot, change: fn(edit Manhole)) {
  var manhole = state.manhole("m{spot}")
  change(edit manhole)
  manholes.put(edit state, edit tx, "m{spot}", manhole)
}

// Returns none if the step is refused, or there's nothing for it to do.
pub fn apply(edit state: State, edit tx: Tx, step: Step) -> News? {
  match step {
    :complain(spot) => _ = intake.enter_and_replan(edit state, edit tx, "m{spot}", "")
    :correct(which, spot) => return correct(edit state, edit tx, which, "m{spot}")
    :see_clear(spot, lag) => return see_clear(edit state, edit tx, "m{spot}", lag)
    :report(which, finding, also, lag) =>
      return report(edit state, edit tx, which, finding, also, lag)
    :report_at(spot, finding) => {
      which = try state.open_visits().find_where(((_, visit)) => visit.manhole == "m{spot}")
      return report(edit state, edit tx, which, finding, none, none)
    }
    :pass_minutes(_) | :pass_hours(_) | :pass_end(_) => replan(edit state, edit tx)
    :set_service(which, in_service) =>
      edit_unit(edit state, edit tx, which, unit => unit.in_service = in_service)
    :set_kind(which, like) => edit_unit(edit state, edit tx, which, unit => unit.kind = kinds[like])
    :resize(which, is_slim, is_long) => edit_unit(edit state, edit tx, which, unit => {
      unit.kind = :robot(Robot {
        min_opening_mm: if is_slim { 599 } else { 600 },
        max_depth_mm: if is_long { 4_001 } else { 4_000 },
      })
    })
    :remove_unit(which) => {
      if not state.units.has("u{which}") { return none }
      units.remove(edit state, edit tx, "u{which}")
    }
    :set_shift(which, days, opens, closes) =>
      edit_unit(edit state, edit tx, which, unit => unit.shifts = windows(days, opens, closes))
    :extend_shift(which, closes) => edit_unit(edit state, edit tx, which, unit => {
      if edit unit.shifts is some(shifts) { extend(edit shifts, closes) }
    })
    :clear_shifts(which) => edit_unit(edit state, edit tx, which, unit => unit.shifts = none)
    :close(id, what, from, length) => return close(edit state, edit tx, "c{id}", what, from, length)
    :reopen(id) => return reopen(edit state, edit tx, "c{id}")
    :set_traffic_help(is_highway, is_needed) =>
      edit_road(edit state, edit tx, is_highway, road => road.needs_traffic_help = is_needed)
    :set_hours(is_highway, days, opens, closes) =>
      edit_road(edit state, edit tx, is_highway, road => road.hours = windows(days, opens, closes))
    :extend_hours(is_highway, closes) =>
      edit_road(edit state, edit tx, is_highway, road => extend(edit road.hours, closes))
    :measure(spot, is_narrow, is_deep) => edit_manhole(edit state, edit tx, spot, manhole => {
      manhole.opening_mm = if is_narrow { 599 } else { 600 }
      manhole.depth_mm = if is_deep { 4_001 } else { 4_000 }
    })
    :move(spot, is_highway, is_east) => edit_manhole(edit state, edit tx, spot, manhole => {
      manhole.road = road_id(is_highway)
      manhole.ward = if is_east { "east" } else { "west" }
    })
    :set_work(spot, minutes) =>
      edit_manhole(edit state, edit tx, spot, manhole => manhole.work_minutes = minutes)
    :reroute(spot, below) => return reroute(edit state, edit tx, "m{spot}", "m{below}")
  }

  News {}
}

// Tries the change, and expects it to be refused just if `is_wrong`. Returns none if it's refused.
fn attempt<E>(is_wrong: Bool, take news: News, change: fn() fails E) -> News? {
  change() catch _ {
    expect is_wrong
    return none
  }

  expect not is_wrong
  news
}

fn correct(edit state: State, edit tx: Tx, which: Int, manhole: Code) -> News? {
  ids = state.complaints.all().keys()
  if ids.is_empty() { return none }
  (id, before) = (ids[which % ids.size], copy state)
  complaint = before.complaint(id)
  is_wrong = complaint.closed_by is not none or complaint.is_of_blockage
  news = try attempt(is_wrong, News { corrected: (id, manhole) }, () => {
    intake.move_and_replan(edit state, edit tx, id, manhole)
  })

  if complaint.manhole != manhole { return news }
  expect state.open_complaints() == before.open_complaints()
  expect state.open_visits() == before.open_visits()
  none
}

fn see_clear(edit state: State, edit tx: Tx, manhole: Text, lag: Lag?) -> News? {
  given = lag.map(it => it.before(tx.now))
  seen_at = given else tx.now
  attempt(is_stale(state, [manhole], seen_at), News { clear: [manhole], seen_at }, () => {
    _ = findings.report_clear(edit state, edit tx, manhole, given, "")
  })
}

fn report(
  edit state: State,
  edit tx: Tx,
  which: Int,
  finding: Finding,
  also_clear: Spot?,
  lag: Lag?,
) -> News? {
  open = state.open_visits()
  if open.is_empty() { return none }
  (id, visit) = open[which % open.size]
  others: List<Text> = if also_clear is some(spot) { ["m{spot}"] } else { [] }
  is_flowing = finding is :cleared | :no_blockage
  clear = if is_flowing { others + ["{visit.manhole}"] } else { others }
  given = lag.map(it => it.before(tx.now))
  end = visit.booking().map(made => local_time.moment_of(made.span.end))
  seen_at = given else if end is some(left_at) and left_at < tx.now { left_at } else { tx.now }
  is_wrong = (not is_flowing and others.has(visit.manhole))
    or is_stale(state, clear, seen_at)
    or (finding is :blocked_downstream and state.manhole(visit.manhole).drains_to is none)
  attempt(is_wrong, News { clear, finding: (visit.manhole, finding), seen_at }, () => {
    _ = findings.report_visit(edit state, edit tx, id, finding, others, given, "")
  })
}

fn close(
  edit state: State,
  edit tx: Tx,
  id: Str,
  what: Closed,
  from: Offset,
  length: Length,
) -> News? {
  scope: Scope = match what {
    :town => :town
    :road(is_highway) => :road(road_id(is_highway))
    :unit(which) => :unit("u{which}")
  }

  start = local_time.minute_of(tx.now) + from
  closure = Closure { scope, span: Span { start, end: start + length }, note: "" }
  is_wrong = from + length <= 0 or (scope is :unit(unit) and not state.units.has(unit))
  attempt(is_wrong, News {}, () => closures.put(edit state, edit tx, id, closure))
}

fn reopen(edit state: State, edit tx: Tx, id: Str) -> News? {
  is_there =
    state.closures.get(id) is some(closure) and tx.now < local_time.moment_of(closure.span.end)
  attempt(not is_there, News {}, () => closures.remove(edit state, edit tx, id))
}

fn reroute(edit state: State, edit tx: Tx, id: Text, below: Code) -> News? {
  manhole = Manhole { ..state.manhole(id), drains_to: below }
  news = if manhole == state.manhole(id) { News {} } else { News { rerouted: id } }
  is_loop = drains_through(state, below, id)
  attempt(is_loop, news, () => manholes.put(edit state, edit tx, id, manhole))
}

// In a later second, a crew visited one of these manholes and didn't find it clear.
fn is_stale(state: State, clear: [Text], seen_at: Moment) -> Bool {
  state.visits.all().values().any(visit => {
    :done(id, _) = visit.status else return false
    state.reports.get(id) is some(report)
      and not report.clear.has(visit.manhole)
      and clear.has(visit.manhole)
      and report.seen_at is some(blocked_at)
      and blocked_at >= Moment.from_seconds(seen_at.seconds()) + 1s
  })
}

// A manhole drains through itself.
pub fn drains_through(state: State, upper: Str, lower: Str) -> Bool {
  upper == lower or drains_through(state, state.manhole(upper).drains_to else return false, lower)
}
