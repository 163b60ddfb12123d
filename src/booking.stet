// Finding a time, a robot, a truck and any traffic help for one visit.
part proofs/booking

import json { Json }
import ./availability { Availability, Candidate, Needs, Pool }
import ./diary { Diary, Span }
import ./hours { Minute, Starts, WorkMinutes }
import ./roster { is_on_shift, Roster }
import ./town { Closure, Kind, Manhole, Road, Scope, Unit }

pub data Site { manhole: Manhole, road: Road }

// The units, by id.
pub type Fleet = Map<Text, Unit>

// A booking can't be without a robot, and has no place for a person who enters.
pub data Booking { span: Span, robot: Text, truck: Text, traffic_team: Text? }

pub fn Booking.units(self) -> List<Text> {
  if @traffic_team is some(team) { [@robot, @truck, team] } else { [@robot, @truck] }
}

pub fn Booking.minutes(self) -> Int { @span.end - @span.start }

// Its crew has set out. That stays true once the work has ended.
pub fn Booking.has_begun(self, now: Minute) -> Bool { @span.start <= now }

pub fn Booking.has_ended(self, now: Minute) -> Bool { @span.end <= now }

pub fn Booking.without_team(self) -> Booking { Booking { ..self, traffic_team: none } }

// Why a visit can't be booked at any time.
pub type Obstacle =
  | no_robot_fits
  | robot_out_of_service
  | no_truck
  | no_traffic_team
  | hours_too_short
  | no_shared_shift

pub Obstacle is Json

pub type Outcome = booked(Booking) | waiting(Obstacle)

// The unit is in service, and on shift for every minute from `start` to `end`.
spec fn is_at_work(unit: Unit, start: Int, end: Int) -> Bool {
  unit.in_service and if unit.shifts is some(shifts) { hours.can_start(shifts, start, end - start) }
}

// No closure with this scope has a minute in common with the time from `start` to `end`.
pub spec fn is_open(closures: [Closure], scope: Scope, start: Int, end: Int) -> Bool {
  every closure in closures {
    if closure.scope == scope { closure.span.end <= start or end <= closure.span.start }
  }
}

// What a booking has to have, in the words of NOTES.md. It shares no code with the search.
pub spec fn is_sound(booking: Booking, site: Site, fleet: Fleet, closures: [Closure]) -> Bool {
  Booking { span, robot, truck, traffic_team } = booking
  has_robot = fleet.get(robot) is some(unit)
    and is_at_work(unit, span.start, span.end)
    and unit.kind is :robot(size)
    and size.min_opening_mm <= site.manhole.opening_mm
    and size.max_depth_mm >= site.manhole.depth_mm
  has_truck = fleet.get(truck) is some(unit)
    and is_at_work(unit, span.start, span.end)
    and unit.kind is :truck
  has_team = traffic_team is some(team)
    and fleet.get(team) is some(unit)
    and is_at_work(unit, span.start, span.end)
    and unit.kind is :traffic_team
  has_robot
    and has_truck
    and (if site.road.needs_traffic_help { has_team } else { traffic_team is none })
    and span.end - span.start >= site.manhole.work_minutes
    and every time in span.start..span.end { hours.is_permitted(site.road.hours, time) }
    and is_open(closures, :town, span.start, span.end)
    and is_open(closures, :road(site.manhole.road), span.start, span.end)
    and is_open(closures, :unit(robot), span.start, span.end)
    and is_open(closures, :unit(truck), span.start, span.end)
    and if traffic_team is some(team) { is_open(closures, :unit(team), span.start, span.end) }
}

// At this time of the week, the town has all that a booking at this site needs.
spec fn is_staffed(site: Site, fleet: Fleet, start: Int) -> Bool {
  end = start + site.manhole.work_minutes
  has_robot = any _, unit in fleet {
    is_at_work(unit, start, end)
      and unit.kind is :robot(size)
      and size.min_opening_mm <= site.manhole.opening_mm
      and size.max_depth_mm >= site.manhole.depth_mm
  }

  has_truck = any _, unit in fleet { is_at_work(unit, start, end) and unit.kind is :truck }
  has_team = any _, unit in fleet { is_at_work(unit, start, end) and unit.kind is :traffic_team }
  has_hours = hours.can_start(site.road.hours, start, site.manhole.work_minutes)
  has_robot and has_truck and has_hours and (has_team or not site.road.needs_traffic_help)
}

pub spec fn is_bookable(site: Site, fleet: Fleet) -> Bool {
  any start: Int { is_staffed(site, fleet, start) }
}

spec fn Booking.takes(self, unit: Text) -> Bool {
  unit == @robot or unit == @truck or @traffic_team == some(unit)
}

// They need the same unit at the same time.
pub spec fn clash(a: Booking, b: Booking) -> Bool {
  shares_unit =
    b.takes(a.robot) or b.takes(a.truck) or (a.traffic_team is some(team) and b.takes(team))
  shares_unit and a.span.start < b.span.end and b.span.start < a.span.end
}

fn is_fitting_robot(kind: Kind, manhole: Manhole) -> Bool {
  kind is :robot(robot) and robot.fits(manhole)
}

// Robots that are out of service count too.
fn has_robot_for(fleet: Fleet, manhole: Manhole) -> Bool {
  fleet.any((_, unit) => is_fitting_robot(unit.kind, manhole))
}

fn all_units(fleet: Fleet, is_wanted: fn(Kind) -> Bool) -> List<Text> {
  fleet.filter_map((id, unit) => if is_wanted(unit.kind) { some(id) } else { none })
}

// Whether the town has the robot, the traffic help, the hours and the shifts that set this site
// apart from others. Units that are out of service count, and a town with no truck is judged
// without one, so that a breakdown doesn't split the merged visits.
pub fn is_workable(site: Site, edit roster: Roster) -> Bool {
  Site { manhole, road } = site
  robots = all_units(roster.fleet, kind => is_fitting_robot(kind, manhole))
  trucks = all_units(roster.fleet, kind => kind is :truck)
  teams = all_units(roster.fleet, kind => road.needs_traffic_help and kind is :traffic_team)
  if robots.is_empty() or (road.needs_traffic_help and teams.is_empty()) { return false }

  work = manhole.work_minutes
  var starts = roster.with_any(Starts(road.hours, work), robots, work)
  if not trucks.is_empty() { starts = roster.with_any(starts, trucks, work) }
  if road.needs_traffic_help { starts = roster.with_any(starts, teams, work) }
  not starts.is_empty()
}

fn is_ready(
  fleet: Fleet,
  id: Str,
  start: Minute,
  work: WorkMinutes,
  is_wanted: fn(Kind) -> Bool,
) -> Bool {
  unit = fleet.get(id) else return false
  is_on_shift = if unit.shifts is some(shifts) { hours.permit(shifts, start, work) } else { true }
  unit.in_service and is_on_shift and is_wanted(unit.kind)
}

fn Booking.is_ruled_out_by(self, closure: Closure, site: Site) -> Bool {
  closure.span.start < @span.end and @span.start < closure.span.end and match closure.scope {
    :town => true
    :road(road) => road == site.manhole.road
    :unit(unit) => @units().has(unit)
  }
}

// Whether the booking is within the road's hours and its units' shifts, is outside their closures
// and the town's, and has all that the site needs. Any time that it has to spare counts too.
pub fn Booking.suits(self, site: Site, fleet: Fleet, closures: [Closure]) -> Bool {
  claim if result { is_sound(self, site, fleet, closures) }

  start = @span.start
  work = WorkMinutes.of(@minutes()) else return false
  has_traffic_help = match @traffic_team {
    some(team) => site.road.needs_traffic_help
      and is_ready(fleet, team, start, work, kind => kind is :traffic_team)
    none => not site.road.needs_traffic_help
  }

  has_traffic_help
    and is_ready(fleet, @robot, start, work, kind => is_fitting_robot(kind, site.manhole))
    and is_ready(fleet, @truck, start, work, kind => kind is :truck)
    and work >= site.manhole.work_minutes
    and hours.permit(site.road.hours, start, work)
    and not closures.any(closure => @is_ruled_out_by(closure, site))
}

// Each unit's diary, by its id.
pub type Calendar { diaries: Map<Text, Diary> = Map() }

pub fn Calendar.new() -> Calendar { Calendar {} }

spec fn Calendar.is_free(self, unit: Text, start: Int, end: Int) -> Bool {
  if @diaries.get(unit) is some(diary) { diary.is_free(start, end) } else { true }
}

spec fn Calendar.has_room(self, booking: Booking) -> Bool {
  Span { start, end } = booking.span
  @is_free(booking.robot, start, end)
    and @is_free(booking.truck, start, end)
    and if booking.traffic_team is some(team) { @is_free(team, start, end) }
}

spec fn Calendar.has_span(self, unit: Text, span: Span) -> Bool {
  @diaries.get(unit) is some(diary) and diary.spans.has(span)
}

pub spec fn Calendar.holds(self, booking: Booking) -> Bool {
  @has_span(booking.robot, booking.span)
    and @has_span(booking.truck, booking.span)
    and if booking.traffic_team is some(team) { @has_span(team, booking.span) }
}

// It holds the new booking and all that `before` did, none of which clashes with the new one.
pub spec fn Calendar.adds(self, before: Calendar, booking: Booking) -> Bool {
  @holds(booking) and every other: Booking {
    if before.holds(other) {
      @holds(other) and not clash(booking, other) and not clash(other, booking)
    }
  }
}

fn Calendar.reserve(edit self, booking: Booking) {
  proved require @has_room(booking)
  proved require booking.robot != booking.truck
  proved require if booking.traffic_team is some(team) {
    team != booking.robot and team != booking.truck
  }

  claim @adds(old self, booking)

  @reserve_unit(booking.robot, booking.span)
  @reserve_unit(booking.truck, booking.span)
  if booking.traffic_team is some(team) { @reserve_unit(team, booking.span) }
}

fn Calendar.reserve_unit(edit self, unit: Str, span: Span) {
  proved require @is_free(unit, span.start, span.end)

  @diaries.get_or_insert(unit, Diary()).reserve(span)
}

fn Calendar.first_free(self, unit: Str, from: Minute, work: WorkMinutes) -> Minute {
  if @diaries.get(unit) is some(diary) { diary.first_free(from, work) } else { from }
}

// Those of the units that are on shift at one of the starts.
fn Calendar.pool(self, roster: Roster, units: [Text], starts: Starts, work: WorkMinutes) -> Pool {
  claim every id: Text {
    every time: Int {
      result.offers(id, time)
        == (units.has(id)
          and starts.has(time)
          and is_on_shift(roster.fleet, id, time, work)
          and @is_free(id, time, time + work)
          and is_open(roster.closures, :unit(id), time, time + work))
    }
  }

  Pool(units.filter_map(id => Candidate { id, times: try @unit_times(roster, id, starts, work) }))
}

fn Calendar.unit_times(
  self,
  roster: Roster,
  id: Text,
  starts: Starts,
  work: WorkMinutes,
) -> Availability? {
  claim every time: Int {
    (result is some(times) and times.has(time))
      == (starts.has(time)
        and is_on_shift(roster.fleet, id, time, work)
        and @is_free(id, time, time + work)
        and is_open(roster.closures, :unit(id), time, time + work))
  }

  (booked, closed) = (@diaries.get(id) else Diary(), roster.closed_times(:unit(id)))
  Availability.of(roster.with_unit(starts, id, work), (booked, closed), work)
}

fn road_times(roster: Roster, id: Text, starts: Starts, work: WorkMinutes) -> Availability? {
  claim every time: Int {
    (result is some(times) and times.has(time))
      == (starts.has(time)
        and is_open(roster.closures, :town, time, time + work)
        and is_open(roster.closures, :road(id), time, time + work))
  }

  (town, road) = (roster.closed_times(:town), roster.closed_times(:road(id)))
  Availability.of(starts, (town, road), work)
}

fn ready_units(fleet: Fleet, is_wanted: fn(Kind) -> Bool) -> List<Text> {
  fleet.filter_map((id, unit) => if unit.in_service and is_wanted(unit.kind) {
    some(id)
  } else {
    none
  })
}

// The units in service that a visit could have, and the starts at which its road permits work and
// one of each kind that it needs is on shift.
data Options { robots: List<Text>, trucks: List<Text>, teams: List<Text>, starts: Starts }

type Survey = has(Options) | lacks(Obstacle)

spec fn are_ready_units(
  site: Site,
  fleet: Fleet,
  robots: [Text],
  trucks: [Text],
  teams: [Text],
) -> Bool {
  every id: Text {
    kind = if fleet.get(id) is some(unit) and unit.in_service { some(unit.kind) } else { none }
    robots.has(id) == (kind is some(:robot(robot)) and robot.fits(site.manhole))
      and trucks.has(id) == (kind is some(:truck))
      and teams.has(id) == (site.road.needs_traffic_help and kind is some(:traffic_team))
  }
}

fn survey(site: Site, edit roster: Roster) -> Survey {
  claim match result {
    :lacks(_) => not is_bookable(site, roster.fleet)
    :has(options) => are_ready_units(
      site, roster.fleet, options.robots, options.trucks, options.teams,
    )
      and every time: Int {
        options.starts.has(time) == is_staffed(site, roster.fleet, time)
      }
  }

  Site { manhole, road } = site
  robots = ready_units(roster.fleet, kind => is_fitting_robot(kind, manhole))
  trucks = ready_units(roster.fleet, kind => kind is :truck)
  teams = ready_units(roster.fleet, kind => road.needs_traffic_help and kind is :traffic_team)
  if not has_robot_for(roster.fleet, manhole) { return :lacks(:no_robot_fits) }
  if robots.is_empty() { return :lacks(:robot_out_of_service) }
  if trucks.is_empty() { return :lacks(:no_truck) }
  if road.needs_traffic_help and teams.is_empty() { return :lacks(:no_traffic_team) }

  prove are_ready_units(site, roster.fleet, robots, trucks, teams)
  work = manhole.work_minutes
  var starts = Starts(road.hours, work)
  if starts.is_empty() { return :lacks(:hours_too_short) }
  starts = roster.with_any(starts, robots, work)
  starts = roster.with_any(starts, trucks, work)
  if road.needs_traffic_help { starts = roster.with_any(starts, teams, work) }
  prove every time: Int { starts.has(time) == is_staffed(site, roster.fleet, time) } by {
    staffed_by_lists(site, roster.fleet, robots, trucks, teams, time)
  }

  if starts.is_empty() { return :lacks(:no_shared_shift) }
  :has(Options { robots, trucks, teams, starts })
}

// A visit to the site could start at this time, since the road's hours permit it, all that it needs
// is on shift and free, and none of that is closed.
spec fn Calendar.allows(self, site: Site, fleet: Fleet, closures: [Closure], start: Int) -> Bool {
  end = start + site.manhole.work_minutes
  has_robot = any id, unit in fleet {
    is_at_work(unit, start, end)
      and unit.kind is :robot(size)
      and size.min_opening_mm <= site.manhole.opening_mm
      and size.max_depth_mm >= site.manhole.depth_mm
      and @is_free(id, start, end)
      and is_open(closures, :unit(id), start, end)
  }

  has_truck = any id, unit in fleet {
    is_at_work(unit, start, end)
      and unit.kind is :truck
      and @is_free(id, start, end)
      and is_open(closures, :unit(id), start, end)
  }

  has_team = any id, unit in fleet {
    is_at_work(unit, start, end)
      and unit.kind is :traffic_team
      and @is_free(id, start, end)
      and is_open(closures, :unit(id), start, end)
  }

  has_hours = hours.can_start(site.road.hours, start, site.manhole.work_minutes)
    and is_open(closures, :town, start, end)
    and is_open(closures, :road(site.manhole.road), start, end)
  has_robot and has_truck and has_hours and (has_team or not site.road.needs_traffic_help)
}

// The earliest booking, at `from` or later, that suits the site and whose units are free.
pub fn Calendar.find(self, site: Site, edit roster: Roster, from: Minute) -> Outcome {
  claim if result is :waiting(_) { not is_bookable(site, roster.fleet) }
  claim if result is :booked(found) { is_sound(found, site, roster.fleet, roster.closures) }
  claim if result is :booked(found) { found.minutes() == site.manhole.work_minutes }
  claim if result is :booked(found) { found.span.start >= from and @has_room(found) }
  claim if result is :booked(found) {
    every time in from..found.span.start { not @allows(site, roster.fleet, roster.closures, time) }
  }

  options = match survey(site, edit roster) {
    :lacks(lack) => return :waiting(lack)
    :has(found) => found
  }

  (starts, work) = (options.starts, site.manhole.work_minutes)
  needs = Needs {
    road: road_times(roster, site.manhole.road, starts, work)
      else panic("the survey found a start"),
    robots: @pool(roster, options.robots, starts, work),
    trucks: @pool(roster, options.trucks, starts, work),
    teams: @pool(roster, options.teams, starts, work),
    wants_team: site.road.needs_traffic_help,
  }

  prove every time: Int {
    if @allows(site, roster.fleet, roster.closures, time) { needs.are_met(time) }
  }

  (start, robot, truck, traffic_team) = needs.first_met(from)
  :booked(Booking { span: Span { start, end: start + work }, robot, truck, traffic_team })
}

// Why the site can't be booked at any time, or none if it can.
pub fn obstacle(site: Site, edit roster: Roster) -> Obstacle? {
  claim if result is not none { not is_bookable(site, roster.fleet) }

  if survey(site, edit roster) is :lacks(lack) { lack } else { none }
}

// Like `find`, and takes the booking.
pub fn Calendar.book(edit self, site: Site, edit roster: Roster, from: Minute) -> Outcome {
  claim match result {
    :booked(made) => is_sound(made, site, roster.fleet, roster.closures)
      and made.minutes() == site.manhole.work_minutes
      and made.span.start >= from
      and @adds(old self, made)
    :waiting(_) => not is_bookable(site, roster.fleet) and identical(self, old self)
  }

  outcome = @find(site, edit roster, from)
  if outcome is :booked(booking) { @reserve(booking) }
  outcome
}

// Takes a booking that was made earlier. Returns false if it no longer suits the site, or its units
// aren't free.
pub fn Calendar.keep(
  edit self,
  booking: Booking,
  site: Site,
  fleet: Fleet,
  closures: [Closure],
) -> Bool {
  claim if result {
    is_sound(booking, site, fleet, closures) and @adds(old self, booking)
  } else {
    identical(self, old self)
  }

  if not booking.suits(site, fleet, closures) { return false }
  start = booking.span.start
  is_free = booking.units().all(unit => @first_free(unit, start, booking.minutes()) == start)
  if is_free { @reserve(booking) }
  is_free
}
