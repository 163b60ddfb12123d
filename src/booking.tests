import ./samples { fleet_of, site }

fn book(edit calendar: Calendar, place: Site, units: Str, from: Minute = 0) -> Booking {
  :booked(found) = calendar.book(place, fleet_of(units), from) else panic("it can be booked")
  expect found.suits(place, fleet_of(units))
  found
}

test "one robot has to fit both the opening and the depth" {
  var calendar = Calendar()
  units = "deep slim truck"
  expect book(edit calendar, site(opening_mm: 450, depth_mm: 4_000), units).robot == "slim"
  expect book(edit calendar, site(opening_mm: 600, depth_mm: 4_001), units).robot == "deep"

  unfit = each(site(opening_mm: 449), site(depth_mm: 9_001), site(opening_mm: 599, depth_mm: 4_001))
  expect calendar.find(unfit, fleet_of(units), 0) == :waiting(:no_robot_fits)
}

test "a visit that can't be booked says why" {
  calendar = Calendar()
  var fleet = fleet_of("slim truck")
  expect calendar.find(site(), fleet_of("slim team"), 0) == :waiting(:no_truck)
  expect calendar.find(site(needs_traffic_help: true), fleet, 0) == :waiting(:no_traffic_team)
  expect calendar.find(site("09:00", "10:59"), fleet, 0) == :waiting(:hours_too_short)
  if edit fleet.get("slim") is some(robot) { robot.in_service = false }
  expect calendar.find(site(), fleet, 0) == :waiting(:robot_out_of_service)
}

test "two robots work at once only with two trucks and two traffic teams" {
  (units, second_hour) = each(
    ("deep slim truck1 truck2 team1 team2", 9),
    ("deep slim truck1 team1 team2", 11),
    ("deep slim truck1 truck2 team1", 11),
    ("slim truck1 truck2 team1 team2", 11),
  )

  var calendar = Calendar()
  expect book(edit calendar, site(needs_traffic_help: true), units).span.start == 9 * 60
  expect book(edit calendar, site(needs_traffic_help: true), units).span.start == second_hour * 60
}

test "a gap is filled only if it's long enough" {
  var calendar = Calendar()
  for from in [11 * 60, 15 * 60 - 1] { _ = book(edit calendar, site(), "slim truck", from) }
  expect book(edit calendar, site(), "slim truck").span.start == 9 * 60
  expect book(edit calendar, site(), "slim truck").span.start == (24 + 9) * 60
}

test "a booking stops suiting a site whose facts change" {
  var calendar = Calendar()
  found = book(edit calendar, site(), "slim truck")
  changed = each(site(depth_mm: 4_001), site("09:01"), site(needs_traffic_help: true))
  expect not found.suits(changed, fleet_of("slim truck team"))
  expect not found.suits(site(), fleet_of(each("slim", "truck")))
}
