// When a visit is booked, with which units, and in what order.
import json
import server/scenarios { wait }
import ../main { with_server }
import ./helpers {
  broken_robot, complain, complain_in_turn, enter_long_sewer, expected_date, latest, open_town,
  open_town_at_four, planned, put_manhole, put_road, put_shifts, shift, small_robot, start_of,
  starts_of, Town, truck,
}

with scenarios

test "a visit gets the robot and a truck, within the road's hours" {
  with_server(() => {
    Town { office, clerk, .. } = open_town()
    expect put_road(office, "lane", "09:00", "17:15").status() == 200
    today = complain(clerk, "A")
    expect today.json_at("visit.booking")
      == json.object()
        .put("start", "2027-03-01T15:15:00+05:30")
        .put("end", "2027-03-01T17:15:00+05:30")
        .put("robot", "robot-1")
        .put("truck", "truck-1")
        .finish()
    expect start_of(clerk, complain(clerk, "X")) == "03-02T09:00"

    expect put_road(office, "lane", "09:00", "17:14").status() == 200
    expect start_of(clerk, today) == "03-02T09:00"
  })
}

test "a visit may run on from one of its road's windows into the next" {
  with_server(() => {
    Town { office, clerk, .. } = open_town()
    hours =
      `[{"days":["sun"],"from":"23:00","to":"24:00"},{"days":["mon"],"from":"00:00","to":"01:00"}]`
    road = `{"name":"Lane","needs_traffic_help":false,"hours":` + hours + `}`
    expect office.put("/roads/lane", road).status() == 200
    entered = complain(clerk, "A")
    expect entered.text_at("visit.status") == "booked" and start_of(clerk, entered) == "03-07T23:00"
  })
}

test "a road that's always open can be worked on over midnight" {
  with_server(() => {
    Town { office, clerk, .. } = open_town()
    expect put_road(office, "lane", "00:00", "24:00").status() == 200
    wait(8h)
    expect start_of(clerk, complain(clerk, "A")) == "03-01T23:15"
  })
}

test "a busy road waits for traffic help, and is then booked at night" {
  with_server(() => {
    Town { office, clerk, .. } = open_town()
    expect put_road(office, "lane", "23:00", "05:00", needs_help: true).status() == 200
    entered = complain(clerk, "A")
    expect entered.text_at("visit.reason") == "no_traffic_team"
    expect office.put("/fleet/police", `{"kind":"traffic_team"}`).status() == 200
    expect start_of(clerk, entered) == "03-01T23:00"
    expect latest(clerk, entered).text_at("visit.booking.traffic_team") == "police"
  })
}

test "a manhole that's too deep waits for a robot that reaches" {
  with_server(() => {
    Town { office, clerk, .. } = open_town()
    entered = complain(clerk, "A")
    expect put_manhole(office, "A", "J", depth_mm: 4_001).status() == 200
    expect latest(clerk, entered).text_at("visit.reason") == "no_robot_fits"
    expect office.put("/fleet/robot-2", small_robot.replace("4000", "4001")).status() == 200
    expect latest(clerk, entered).text_at("visit.booking.robot") == "robot-2"
    expect office.delete("/fleet/robot-2").status() == 204
    expect latest(clerk, entered).text_at("visit.status") == "waiting"
  })
}

test "a new complaint far downstream is taken first, and the others by waiting time" {
  with_server(() => {
    Town { office, clerk, .. } = open_town()
    enter_long_sewer(office, 15)
    _ = complain_in_turn(clerk, "X15 A X")
    expect planned(clerk) == "X X15 A"
  })
}

test "a new complaint doesn't jump the queue for an old one upstream that it isn't holding up" {
  with_server(() => {
    Town { office, clerk, .. } = open_town()
    enter_long_sewer(office, 15)
    _ = complain(clerk, "X15")
    if each("no robot fits it", "its crew has set out") == "no robot fits it" {
      expect put_manhole(office, "X15", "X14", opening_mm: 300).status() == 200
    }

    wait(19h)
    older = complain(clerk, "A")
    wait(1m)
    newer = complain(clerk, "X")
    expect start_of(clerk, older) < start_of(clerk, newer)
  })
}

test "visits keep to the shifts that their units share, and come forward when those widen" {
  with_server(() => {
    Town { office, clerk, .. } = open_town_at_four()
    two_days = shift("08:00", "14:00", `["tue","thu"]`)
    expect put_shifts(office, "robot-1", small_robot, [two_days]).status() == 200
    expect put_shifts(office, "truck-1", truck, [shift("10:00", "18:00")]).status() == 200
    entered = complain_in_turn(clerk, "X Y Z")
    expect starts_of(clerk, entered) == "03-02T10:00 03-02T12:00 03-04T10:00"
    expect expected_date(clerk, "east") == `"2027-03-04"`

    expect office.put("/fleet/robot-1", small_robot).status() == 200
    expect starts_of(clerk, entered) == "03-02T10:00 03-02T12:00 03-02T14:00"
    expect expected_date(clerk, "east") == `"2027-03-02"`
  })
}

test "a visit may run across one unit's shifts, but units don't hand over" {
  with_server(() => {
    Town { office, clerk, .. } = open_town_at_four()
    expect put_road(office, "lane", "22:00", "05:00").status() == 200
    evening = shift("15:00", "23:00")
    expect put_shifts(office, "robot-1", small_robot, [evening]).status() == 200
    expect put_shifts(office, "robot-2", small_robot, [shift("23:00", "07:00")]).status() == 200
    x = complain(clerk, "X")
    expect start_of(clerk, x) == "03-01T23:00" and x.text_at("visit.booking.robot") == "robot-2"

    longer = [evening, shift("23:00", "01:00")]
    expect put_shifts(office, "robot-1", small_robot, longer).status() == 200
    expect start_of(clerk, x) == "03-01T22:00"
    expect latest(clerk, x).text_at("visit.booking.robot") == "robot-1"
  })
}

test "merging passes over a manhole with no shared shift, counting units that are out of service" {
  with_server(() => {
    Town { office, clerk, .. } = open_town_at_four()
    expect put_road(office, "main", "22:00", "05:00").status() == 200
    expect put_manhole(office, "J", "K", road: "main").status() == 200
    expect put_shifts(office, "robot-1", small_robot, [shift("09:00", "17:00")]).status() == 200
    entered = complain_in_turn(clerk, "A B")
    expect planned(clerk) == "K" and starts_of(clerk, entered) == "03-02T09:00 03-02T09:00"

    night = [shift("22:00", "06:00")]
    expect put_shifts(office, "robot-2", broken_robot, night).status() == 200
    expect planned(clerk) == "J"
    expect latest(clerk, entered[0]).text_at("visit.reason") == "no_shared_shift"
    expect clerk.get("/wards/east").int_at("unbooked_complaints") == 2

    expect put_shifts(office, "robot-2", small_robot, night).status() == 200
    expect starts_of(clerk, entered) == "03-01T22:00 03-01T22:00"

    expect put_shifts(office, "truck-1", truck, [shift("09:00", "17:00")]).status() == 200
    expect planned(clerk) == "K"
    expect office.delete("/fleet/truck-1").status() == 204
    expect planned(clerk) == "J" and latest(clerk, entered[0]).text_at("visit.reason") == "no_truck"
  })
}
