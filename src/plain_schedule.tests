// A slow, plain version of the scheduler's choices, from README.md and NOTES.md. It shares no code
// with the scheduler. It says when each visit has to start, and leaves the choice of units open.
import ./book { Visit }
import ./booking { Booking, Obstacle, Site }
import ./diary { Span }
import ./hours { Minute, Window }
import ./plain_tracing { pipe_from }
import ./state { State }
import ./town { Kind, Unit }

// Oldest first, but each visit comes after those downstream that hold it up.
fn in_turn(state: State, now: Minute) -> List<Visit> {
  open = state.open_visits().map(((_, visit)) => visit)
  var order = List<Visit>()
  for visit in open.sorted_by(each => (each.waiting_since, each.manhole[..])) {
    if (visit.booking()?.span.start else now) <= now { continue }
    for manhole in reverse pipe_from(state, visit.manhole) {
      if open.first_where(each => each.manhole == manhole) is some(found) {
        order.push_unique(found)
      }
    }
  }

  order + open.filter(visit => not order.has(visit))
}

fn fits(kind: Kind, site: Site) -> Bool {
  kind is :robot(robot)
    and robot.min_opening_mm <= site.manhole.opening_mm
    and robot.max_depth_mm >= site.manhole.depth_mm
}

fn is_open(windows: [Window], minute: Minute) -> Bool {
  windows.any(window => window.days.any(day => {
    (minute - Int(day) * 1_440 - window.opens).floor_mod(7 * 1_440) < window.length
  }))
}

fn is_within(windows: [Window], site: Site, start: Minute) -> Bool {
  for minute in reverse start..start + site.manhole.work_minutes {
    if not is_open(windows, minute) { return false }
  }

  true
}

// The minutes of the week when one of the road's windows or one of the units' shifts begins. If
// work can start at all, it can start at one of these.
fn beginnings(site: Site, units: [Unit]) -> List<Minute> {
  windows = site.road.hours + units.flat_map(unit => unit.shifts else [])
  windows.flat_map(window => window.days.map(day => Int(day) * 1_440 + window.opens))
}

fn has_long_enough_hours(site: Site) -> Bool {
  beginnings(site, []).any(start => is_within(site.road.hours, site, start))
}

// The road permits work from this time, and one of each kind that it needs is on shift for all of
// it.
fn can_work(site: Site, units: [Unit], start: Minute) -> Bool {
  if not is_within(site.road.hours, site, start) { return false }
  on_shift = units
    .filter(unit => if unit.shifts is some(shifts) { is_within(shifts, site, start) } else { true })
    .map(unit => unit.kind)
  on_shift.any(kind => fits(kind, site))
    and on_shift.has(:truck)
    and (on_shift.has(:traffic_team) or not site.road.needs_traffic_help)
}

pub fn has_shared_stretch(site: Site, units: [Unit]) -> Bool {
  beginnings(site, units).any(start => can_work(site, units, start))
}

fn lack(state: State, site: Site) -> Obstacle? {
  units = state.units.all().values()
  ready = units.filter(unit => unit.in_service)
  kinds = ready.map(unit => unit.kind)
  if not units.any(unit => fits(unit.kind, site)) { return :no_robot_fits }
  if not kinds.any(kind => fits(kind, site)) { return :robot_out_of_service }
  if not kinds.has(:truck) { return :no_truck }
  if site.road.needs_traffic_help and not kinds.has(:traffic_team) { return :no_traffic_team }
  if not has_long_enough_hours(site) { return :hours_too_short }
  if has_shared_stretch(site, ready) { none } else { :no_shared_shift }
}

// Nobody waits for good at a manhole that isn't their own, while there's another where the town
// could look for their blockage. A unit that's out of service is expected back, and work that has
// ended is soon reported or missed.
pub fn check_nobody_is_stranded(state: State, now: Minute) {
  var repaired = copy state
  for id in state.units.all().keys() { _ = repaired.units.update(id, it => it.in_service = true) }
  for (_, complaint) in state.open_complaints() {
    visit = state.visit(complaint.visit else panic("an open complaint has a visit"))
    if visit.booking() is some(made) and made.span.end <= now { continue }
    place = visit.manhole
    workable = complaint.trail.suspects.filter(id => lack(repaired, state.site(id)) is none)
    expect place == complaint.manhole or workable.has(place) or workable.is_empty()
  }
}

// Goes through the weeks from `from`. Work can first start then, or when a window or a shift
// begins, or when a closure or some other work ends.
fn earliest_start(state: State, site: Site, taken: [Booking], from: Minute) -> Minute {
  (week, units) = (7 * 1_440, state.units.all().to_list())
  closures = state.closures.all().values()
  var monday = from / week * week
  loop {
    times = beginnings(site, units.map(pair => pair.1)).map(minute => monday + minute)
      + taken.map(other => other.span.end)
      + closures.map(closure => closure.span.end)
      + [from]
    for start in times.sorted() {
      if start < max(monday, from) or start >= monday + week { continue }
      end = start + site.manhole.work_minutes
      closed = closures
        .filter(closure => closure.span.start < end and start < closure.span.end)
        .map(closure => closure.scope)
      if closed.has(:town) or closed.has(:road(site.manhole.road)) { continue }
      busy = taken
        .filter(other => other.span.start < end and start < other.span.end)
        .flat_map(other => [other.robot, other.truck, other.traffic_team else ""])
      free = units.filter(
        ((id, unit)) => unit.in_service and not busy.has(id) and not closed.has(:unit(id))
      )
      if can_work(site, free.map(pair => pair.1), start) { return start }
    }

    monday += week
  }
}

// The visits that hold this one up.
fn downstream(state: State, visit: Visit, open: [Visit]) -> List<Visit> {
  below = pipe_from(state, visit.manhole)[1..]
  open.filter(other => below.has(other.manhole) and other.booking() is not none)
}

// `held` has the earlier bookings that have ended or could still be carried out, by manhole.
pub fn check(state: State, held: Map<Text, Booking>, now: Minute) {
  var first_new = now + 31
  while first_new % 15 != 0 { first_new += 1 }

  order = in_turn(state, now)
  var kept = Map<Text, Booking>()
  for visit in order {
    earlier = held.get(visit.manhole) else continue
    is_clear_below = downstream(state, visit, order).all(other => {
      kept.get(other.manhole) is some(lower) and lower.span.end <= earlier.span.start
    })

    if earlier.span.start <= now or (earlier.span.start < first_new and is_clear_below) {
      expect visit.booking() == some(earlier)
      kept[visit.manhole] = earlier
    }
  }

  var taken = kept.values()
  for visit in order {
    if kept.has(visit.manhole) { continue }
    site = state.site(visit.manhole)
    if lack(state, site) is some(obstacle) {
      expect visit.status == :open(:waiting(obstacle))
      continue
    }

    ends = downstream(state, visit, order).filter_map(other => other.booking()?.span.end)
    from = max(first_new, ends.max() else first_new)
    start = earliest_start(state, site, taken, from)
    expect visit.booking()?.span == Span { start, end: start + site.manhole.work_minutes }
    if visit.booking() is some(made) { taken.push(made) }
  }
}
