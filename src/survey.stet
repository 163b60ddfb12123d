// Whether the town has what a site needs at some time of the week, whatever is booked or closed.
part proofs/survey

import ./booking { Fleet, is_at_work, is_fitting_robot, Obstacle, Site }
import ./hours { Starts }
import ./roster { is_on_shift, Roster }
import ./town { Kind, Manhole }

// At this time of the week, the town has all that a booking at this site needs.
pub spec fn is_staffed(site: Site, fleet: Fleet, start: Int) -> Bool {
  end = start + site.manhole.work_minutes
  has_robot = any _, unit in fleet {
    is_at_work(unit, start, end)
      and unit.kind is :robot(size)
      and size.min_opening_mm <= site.manhole.opening_mm
      and size.max_depth_mm >= site.manhole.depth_mm
  }

  has_truck = any _, unit in fleet { is_at_work(unit, start, end) and unit.kind is :truck }
  has_team = any _, unit in fleet { is_at_work(unit, start, end) and unit.kind is :traffic_team }
  has_hours = hours.can_start(site.road.hours, start, site.manhole.work_minutes)
  has_robot and has_truck and has_hours and (has_team or not site.road.needs_traffic_help)
}

pub spec fn is_bookable(site: Site, fleet: Fleet) -> Bool {
  any start: Int { is_staffed(site, fleet, start) }
}

pub spec fn are_ready_units(
  site: Site,
  fleet: Fleet,
  robots: [Text],
  trucks: [Text],
  teams: [Text],
) -> Bool {
  every id: Text {
    kind = if fleet.get(id) is some(unit) and unit.in_service { some(unit.kind) } else { none }
    robots.has(id) == (kind is some(:robot(robot)) and robot.fits(site.manhole))
      and trucks.has(id) == (kind is some(:truck))
      and teams.has(id) == (site.road.needs_traffic_help and kind is some(:traffic_team))
  }
}

// The units in service that a visit could have, and the starts at which its road permits work and
// one of each kind that it needs is on shift.
pub data Options { robots: List<Text>, trucks: List<Text>, teams: List<Text>, starts: Starts }

pub type Survey = has(Options) | lacks(Obstacle)

pub fn of(site: Site, edit roster: Roster) -> Survey {
  claim match result {
    :lacks(_) => not is_bookable(site, roster.fleet)
    :has(options) => are_ready_units(
      site, roster.fleet, options.robots, options.trucks, options.teams,
    )
      and every time: Int {
        options.starts.has(time) == is_staffed(site, roster.fleet, time)
      }
  }

  Site { manhole, road } = site
  robots = ready_units(roster.fleet, kind => is_fitting_robot(kind, manhole))
  trucks = ready_units(roster.fleet, kind => kind is :truck)
  teams = ready_units(roster.fleet, kind => road.needs_traffic_help and kind is :traffic_team)
  if not has_robot_for(roster.fleet, manhole) { return :lacks(:no_robot_fits) }
  if robots.is_empty() { return :lacks(:robot_out_of_service) }
  if trucks.is_empty() { return :lacks(:no_truck) }
  if road.needs_traffic_help and teams.is_empty() { return :lacks(:no_traffic_team) }

  prove are_ready_units(site, roster.fleet, robots, trucks, teams)
  work = manhole.work_minutes
  var starts = Starts(road.hours, work)
  if starts.is_empty() { return :lacks(:hours_too_short) }
  starts = roster.with_any(starts, robots, work)
  starts = roster.with_any(starts, trucks, work)
  if road.needs_traffic_help { starts = roster.with_any(starts, teams, work) }
  prove every time: Int { starts.has(time) == is_staffed(site, roster.fleet, time) } by {
    staffed_by_lists(site, roster.fleet, robots, trucks, teams, time)
  }

  if starts.is_empty() { return :lacks(:no_shared_shift) }
  :has(Options { robots, trucks, teams, starts })
}

// Why the site can't be booked at any time, or none if it can.
pub fn obstacle(site: Site, edit roster: Roster) -> Obstacle? {
  claim if result is not none { not is_bookable(site, roster.fleet) }

  if of(site, edit roster) is :lacks(lack) { lack } else { none }
}

// Whether the town has the robot, the traffic help, the hours and the shifts that set this site
// apart from others. Units that are out of service count, and a town with no truck is judged
// without one, so that a breakdown doesn't split the merged visits.
pub fn is_workable(site: Site, edit roster: Roster) -> Bool {
  Site { manhole, road } = site
  robots = all_units(roster.fleet, kind => is_fitting_robot(kind, manhole))
  trucks = all_units(roster.fleet, kind => kind is :truck)
  teams = all_units(roster.fleet, kind => road.needs_traffic_help and kind is :traffic_team)
  if robots.is_empty() or (road.needs_traffic_help and teams.is_empty()) { return false }

  work = manhole.work_minutes
  var starts = roster.with_any(Starts(road.hours, work), robots, work)
  if not trucks.is_empty() { starts = roster.with_any(starts, trucks, work) }
  if road.needs_traffic_help { starts = roster.with_any(starts, teams, work) }
  not starts.is_empty()
}

// Robots that are out of service count too.
fn has_robot_for(fleet: Fleet, manhole: Manhole) -> Bool {
  fleet.any((_, unit) => is_fitting_robot(unit.kind, manhole))
}

fn ready_units(fleet: Fleet, is_wanted: fn(Kind) -> Bool) -> List<Text> {
  fleet.filter_map((id, unit) => if unit.in_service and is_wanted(unit.kind) {
    some(id)
  } else {
    none
  })
}

fn all_units(fleet: Fleet, is_wanted: fn(Kind) -> Bool) -> List<Text> {
  fleet.filter_map((id, unit) => if is_wanted(unit.kind) { some(id) } else { none })
}
