// Whether the town has what a site needs at some time of the week, whatever is booked or closed.
part proofs/survey

import ./booking { Fleet, is_at_work, is_fitting_robot, Obstacle, Site }
import ./hours { Starts, WorkMinutes }
import ./roster { is_on_shift, Roster }
import ./town { Manhole }

// At this time of the week, the town has all that a booking at this site needs.
spec fn is_staffed(site: Site, fleet: Fleet, start: Int) -> Bool {
  end = start + site.manhole.work_minutes
  has_robot = any _, unit in fleet {
    is_at_work(unit, start, end)
      and unit.kind is :robot(size)
      and size.min_opening_mm <= site.manhole.opening_mm
      and size.max_depth_mm >= site.manhole.depth_mm
  }

  has_truck = any _, unit in fleet { is_at_work(unit, start, end) and unit.kind is :truck }
  has_team = any _, unit in fleet { is_at_work(unit, start, end) and unit.kind is :traffic_team }
  has_hours = hours.can_start(site.road.hours, start, site.manhole.work_minutes)
  has_robot and has_truck and has_hours and (has_team or not site.road.needs_traffic_help)
}

pub spec fn is_bookable(site: Site, fleet: Fleet) -> Bool {
  any start: Int { is_staffed(site, fleet, start) }
}

spec fn are_ready_units(site: Site, fleet: Fleet, units: Units) -> Bool {
  Units { robots, trucks, teams } = units
  every id: Text {
    kind = if fleet.get(id) is some(unit) and unit.in_service { some(unit.kind) } else { none }
    robots.has(id) == (kind is some(:robot(robot)) and robot.fits(site.manhole))
      and trucks.has(id) == (kind is some(:truck))
      and teams.has(id) == (site.road.needs_traffic_help and kind is some(:traffic_team))
  }
}

// The ids of the units that a visit to one site could have. There are no teams if it needs none.
pub data Units { robots: List<Text>, trucks: List<Text>, teams: List<Text> }

// The units in service that a visit could have, and the starts at which its road permits work and
// one of each kind that it needs is on shift.
pub data Options { units: Units, starts: Starts }

pub type Survey = has(Options) | lacks(Obstacle)

// What a visit to the site could have, or the first thing that the town lacks for it.
pub fn of(site: Site, edit roster: Roster) -> Survey {
  claim match result {
    :lacks(_) => not is_bookable(site, roster.fleet)
    :has(options) => are_ready_units(site, roster.fleet, options.units) and every time: Int {
      options.starts.has(time) == is_staffed(site, roster.fleet, time)
    }
  }

  Site { manhole, road } = site
  units = units_for(site, roster.fleet, counts_out_of_service: false)
  if not has_robot_for(roster.fleet, manhole) { return :lacks(:no_robot_fits) }
  if units.robots.is_empty() { return :lacks(:robot_out_of_service) }
  if units.trucks.is_empty() { return :lacks(:no_truck) }
  if road.needs_traffic_help and units.teams.is_empty() { return :lacks(:no_traffic_team) }

  permitted = Starts(road.hours, manhole.work_minutes)
  if permitted.is_empty() { return :lacks(:hours_too_short) }
  starts = units.on_shift(permitted, manhole.work_minutes, edit roster)
  prove every time: Int { starts.has(time) == is_staffed(site, roster.fleet, time) } by {
    staffed_by_lists(site, roster.fleet, units, time)
  }

  if starts.is_empty() { return :lacks(:no_shared_shift) }
  :has(Options { units, starts })
}

// Why the site can't be booked at any time, or none if it can.
pub fn obstacle(site: Site, edit roster: Roster) -> Obstacle? {
  claim if result is not none { not is_bookable(site, roster.fleet) }

  if of(site, edit roster) is :lacks(lack) { lack } else { none }
}

// Whether complaints may be sent to the site. It asks what `of` does, with two differences, so that
// a breakdown doesn't split the merged visits: units that are out of service count, and a town with
// no truck is judged without one.
pub fn is_workable(site: Site, edit roster: Roster) -> Bool {
  Site { manhole, road } = site
  units = units_for(site, roster.fleet, counts_out_of_service: true)
  if units.robots.is_empty() or (road.needs_traffic_help and units.teams.is_empty()) {
    return false
  }

  permitted = Starts(road.hours, manhole.work_minutes)
  not units.on_shift(permitted, manhole.work_minutes, edit roster).is_empty()
}

fn units_for(site: Site, fleet: Fleet, counts_out_of_service: Bool) -> Units {
  claim if not counts_out_of_service { are_ready_units(site, fleet, result) }
  claim site.road.needs_traffic_help or result.teams.is_empty()

  var units = Units { robots: [], trucks: [], teams: [] }
  for id, unit in fleet {
    if not unit.in_service and not counts_out_of_service { continue }
    match unit.kind {
      :robot(robot) => if robot.fits(site.manhole) { units.robots.push(id) }
      :truck => units.trucks.push(id)
      :traffic_team => if site.road.needs_traffic_help { units.teams.push(id) }
    }
  }

  units
}

// Those of the starts at which a robot is on shift for all of the work, along with a truck and a
// team if there are any.
fn Units.on_shift(self, take starts: Starts, work: WorkMinutes, edit roster: Roster) -> Starts {
  claim every time: Int {
    result.has(time)
      == ((old starts).has(time)
        and (any id in @robots { is_on_shift(roster.fleet, id, time, work) })
        and (@trucks.is_empty() or any id in @trucks { is_on_shift(roster.fleet, id, time, work) })
        and (@teams.is_empty() or any id in @teams { is_on_shift(roster.fleet, id, time, work) }))
  }

  starts = roster.with_any(starts, @robots, work)
  if not @trucks.is_empty() { starts = roster.with_any(starts, @trucks, work) }
  if not @teams.is_empty() { starts = roster.with_any(starts, @teams, work) }
  starts
}

// Robots that are out of service count too.
fn has_robot_for(fleet: Fleet, manhole: Manhole) -> Bool {
  fleet.any((_, unit) => is_fitting_robot(unit.kind, manhole))
}
