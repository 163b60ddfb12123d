// What a booking is, and what makes one sound.
import json { Json }
import ./diary { Span }
import ./hours { Minute, WorkMinutes }
import ./town { Closure, Kind, Manhole, Road, Scope, Unit }

pub data Site { manhole: Manhole, road: Road }

// The units, by id.
pub type Fleet = Map<Text, Unit>

// A booking can't be without a robot, and has no place for a person who enters.
pub data Booking { span: Span, robot: Text, truck: Text, traffic_team: Text? }

pub fn Booking.units(self) -> List<Text> {
  if @traffic_team is some(team) { [@robot, @truck, team] } else { [@robot, @truck] }
}

pub fn Booking.minutes(self) -> Int { @span.end - @span.start }

// Its crew has set out. That stays true once the work has ended.
pub fn Booking.has_begun(self, now: Minute) -> Bool { @span.start <= now }

pub fn Booking.has_ended(self, now: Minute) -> Bool { @span.end <= now }

pub fn Booking.without_team(self) -> Booking { Booking { ..self, traffic_team: none } }

// Why a visit can't be booked at any time.
pub type Obstacle =
  | no_robot_fits
  | robot_out_of_service
  | no_truck
  | no_traffic_team
  | hours_too_short
  | no_shared_shift

pub Obstacle is Json

pub type Outcome = booked(Booking) | waiting(Obstacle)

// The unit is in service, and on shift for every minute from `start` to `end`.
pub spec fn is_at_work(unit: Unit, start: Int, end: Int) -> Bool {
  unit.in_service and if unit.shifts is some(shifts) { hours.can_start(shifts, start, end - start) }
}

// No closure with this scope has a minute in common with the time from `start` to `end`.
pub spec fn is_open(closures: [Closure], scope: Scope, start: Int, end: Int) -> Bool {
  every closure in closures {
    if closure.scope == scope { closure.span.end <= start or end <= closure.span.start }
  }
}

// What a booking has to have, in the words of NOTES.md. It shares no code with the search.
pub spec fn is_sound(booking: Booking, site: Site, fleet: Fleet, closures: [Closure]) -> Bool {
  Booking { span, robot, truck, traffic_team } = booking
  has_robot = fleet.get(robot) is some(unit)
    and is_at_work(unit, span.start, span.end)
    and unit.kind is :robot(size)
    and size.min_opening_mm <= site.manhole.opening_mm
    and size.max_depth_mm >= site.manhole.depth_mm
  has_truck = fleet.get(truck) is some(unit)
    and is_at_work(unit, span.start, span.end)
    and unit.kind is :truck
  has_team = traffic_team is some(team)
    and fleet.get(team) is some(unit)
    and is_at_work(unit, span.start, span.end)
    and unit.kind is :traffic_team
  has_robot
    and has_truck
    and (if site.road.needs_traffic_help { has_team } else { traffic_team is none })
    and span.end - span.start >= site.manhole.work_minutes
    and every time in span.start..span.end { hours.is_permitted(site.road.hours, time) }
    and is_open(closures, :town, span.start, span.end)
    and is_open(closures, :road(site.manhole.road), span.start, span.end)
    and is_open(closures, :unit(robot), span.start, span.end)
    and is_open(closures, :unit(truck), span.start, span.end)
    and if traffic_team is some(team) { is_open(closures, :unit(team), span.start, span.end) }
}

spec fn Booking.takes(self, unit: Text) -> Bool {
  unit == @robot or unit == @truck or @traffic_team == some(unit)
}

// They need the same unit at the same time.
pub spec fn clash(a: Booking, b: Booking) -> Bool {
  shares_unit =
    b.takes(a.robot) or b.takes(a.truck) or (a.traffic_team is some(team) and b.takes(team))
  shares_unit and a.span.start < b.span.end and b.span.start < a.span.end
}

pub fn is_fitting_robot(kind: Kind, manhole: Manhole) -> Bool {
  kind is :robot(robot) and robot.fits(manhole)
}

fn is_ready(
  fleet: Fleet,
  id: Str,
  start: Minute,
  work: WorkMinutes,
  is_wanted: fn(Kind) -> Bool,
) -> Bool {
  unit = fleet.get(id) else return false
  is_on_shift = if unit.shifts is some(shifts) { hours.permit(shifts, start, work) } else { true }
  unit.in_service and is_on_shift and is_wanted(unit.kind)
}

fn Booking.is_ruled_out_by(self, closure: Closure, site: Site) -> Bool {
  closure.span.start < @span.end and @span.start < closure.span.end and match closure.scope {
    :town => true
    :road(road) => road == site.manhole.road
    :unit(unit) => @units().has(unit)
  }
}

// Whether the booking is within the road's hours and its units' shifts, is outside their closures
// and the town's, and has all that the site needs. Any time that it has to spare counts too.
pub fn Booking.suits(self, site: Site, fleet: Fleet, closures: [Closure]) -> Bool {
  claim if result { is_sound(self, site, fleet, closures) }

  start = @span.start
  work = WorkMinutes.of(@minutes()) else return false
  has_traffic_help = match @traffic_team {
    some(team) => site.road.needs_traffic_help
      and is_ready(fleet, team, start, work, kind => kind is :traffic_team)
    none => not site.road.needs_traffic_help
  }

  has_traffic_help
    and is_ready(fleet, @robot, start, work, kind => is_fitting_robot(kind, site.manhole))
    and is_ready(fleet, @truck, start, work, kind => kind is :truck)
    and work >= site.manhole.work_minutes
    and hours.permit(site.road.hours, start, work)
    and not closures.any(closure => @is_ruled_out_by(closure, site))
}
