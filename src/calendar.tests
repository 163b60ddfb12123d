import ./samples { fleet_of, site }

fn book(edit calendar: Calendar, place: Site, units: Str, from: Minute = 0) -> Booking {
  var roster = Roster(fleet_of(units), [])
  :booked(found) = calendar.book(place, edit roster, from) else panic("it can be booked")
  expect found.suits(place, fleet_of(units), [])
  found
}

fn find(calendar: Calendar, place: Site, take fleet: Fleet) -> Outcome {
  var roster = Roster(fleet, [])
  calendar.find(place, edit roster, 0)
}

test "one robot has to fit both the opening and the depth" {
  var calendar = Calendar()
  units = "deep slim truck"
  expect book(edit calendar, site(opening_mm: 450, depth_mm: 4_000), units).robot == "slim"
  expect book(edit calendar, site(opening_mm: 600, depth_mm: 4_001), units).robot == "deep"

  unfit = each(site(opening_mm: 449), site(depth_mm: 9_001), site(opening_mm: 599, depth_mm: 4_001))
  expect find(calendar, unfit, fleet_of(units)) == :waiting(:no_robot_fits)
}

test "a visit that can't be booked says why" {
  calendar = Calendar()
  var fleet = fleet_of("slim truck")
  expect find(calendar, site(), fleet_of("slim team")) == :waiting(:no_truck)
  expect find(calendar, site(needs_traffic_help: true), fleet) == :waiting(:no_traffic_team)
  expect find(calendar, site("09:00", "10:59"), fleet) == :waiting(:hours_too_short)
  if edit fleet.get("slim") is some(robot) { robot.in_service = false }
  expect find(calendar, site(), fleet) == :waiting(:robot_out_of_service)
}

test "two robots work at once only with two trucks and two traffic teams" {
  (units, second_hour) = each(
    ("deep slim truck1 truck2 team1 team2", 9),
    ("deep slim truck1 team1 team2", 11),
    ("deep slim truck1 truck2 team1", 11),
    ("slim truck1 truck2 team1 team2", 11),
  )

  var calendar = Calendar()
  expect book(edit calendar, site(needs_traffic_help: true), units).span.start == 9 * 60
  expect book(edit calendar, site(needs_traffic_help: true), units).span.start == second_hour * 60
}

test "a gap is filled only if it's long enough" {
  var calendar = Calendar()
  for from in [11 * 60, 15 * 60 - 1] { _ = book(edit calendar, site(), "slim truck", from) }
  expect book(edit calendar, site(), "slim truck").span.start == 9 * 60
  expect book(edit calendar, site(), "slim truck").span.start == (24 + 9) * 60
}

test "a booking stops suiting a site whose facts change" {
  var calendar = Calendar()
  found = book(edit calendar, site(), "slim truck")
  changed = each(site(depth_mm: 4_001), site("09:01"), site(needs_traffic_help: true))
  expect not found.suits(changed, fleet_of("slim truck team"), [])
  expect not found.suits(site(), fleet_of(each("slim", "truck")), [])
}

test "a visit waits for a shared shift only if nothing else is lacking" {
  var fleet = fleet_of("slim truck team")
  if edit fleet.get(each("slim", "truck", "team")) is some(unit) {
    unit.shifts = each([], site("15:01", "23:00").road.hours)
  }

  expect find(Calendar(), site(needs_traffic_help: true), fleet) == :waiting(:no_shared_shift)
  expect find(Calendar(), site("09:00", "10:59"), fleet) == :waiting(:hours_too_short)
}

test "when one crew's robot and the other's truck are closed for months, the first one back is booked" {
  var fleet = fleet_of("slim deep truck1 truck2")
  for id, edit unit in fleet {
    is_early = id == "slim" or id == "truck1"
    unit.shifts =
      (if is_early { site("09:00", "13:00") } else { site("13:00", "17:00") }).road.hours
  }

  (robot_days, truck_days) = (each(6, 7, 8, 15, 30, 64, 65, 66, 200), each(7, 14, 29, 65, 150))
  closures = [("slim", robot_days), ("truck2", truck_days)].map(((id, days)) => {
    Closure { scope: :unit(id), span: Span { start: 0, end: days * 1_440 + 600 }, note: "" }
  })

  var roster = Roster(fleet, closures)
  expect Calendar().find(site(), edit roster, 0) is :booked(found)
    and found.span.start == min(robot_days * 1_440 + 600, truck_days * 1_440 + 13 * 60)
}
