// The office sets up the wards, the staff, the roads, the map and the fleet.
import server/scenarios { anonymous, kill, start }
import ../main { with_server }
import ./helpers {
  add_staff, enter_fleet, enter_map, log_in, put_manhole, put_road, put_shifts, shift, small_robot,
  truck,
}

with scenarios

test "the office names a ward, and a stranger can't" {
  with_server(() => {
    office = log_in("office")
    expect office.put("/wards/east", `{"name":"കിഴക്കേക്കോട്ട"}`).text_at("name") == "കിഴക്കേക്കോട്ട"
    expect office.put("/wards/east", `{"name":""}`).status() == 400
    expect anonymous().put("/wards/east", `{"name":"East"}`).status() == 401
  })
}

test "a town with 500 wards can rename one, but not add one" {
  set_time_limit(120s)
  with_server(() => {
    office = log_in("office")
    for n in 0..500 {
      expect office.put("/wards/w{n}", `{"name":"Ward"}`).status() == 200
    }

    refused = office.put("/wards/new", `{"name":"Ward"}`)
    expect refused.status() == 409 and refused.text_at("message") == "There are too many wards."
    expect office.put("/wards/w0", `{"name":"First"}`).status() == 200
  })
}

test "the office adds and dismisses staff" {
  with_server(() => {
    office = log_in("office")
    expect add_staff(office, "meera", "east").status() == 400
    expect office.put("/wards/east", `{"name":"East"}`).status() == 200
    id = add_staff(office, "meera", "east").text_at("id")
    expect add_staff(office, "meera", none).status() == 409
    expect office.get("/staff").text_at("staff.0.ward") == "east"

    meera = log_in("meera")
    expect add_staff(meera, "friend", none).status() == 403
    expect office.delete("/staff/{id}").status() == 204
    expect meera.post("/logout", "").status() == 401
    expect office.get("/staff").int_at("staff.size") == 0
  })
}

test "a crew replaces the password that the office gave it" {
  with_server(() => {
    expect add_staff(log_in("office"), "crew", none).status() == 201
    change = `{"old_password":"crew password","new_password":"only we know this"}`
    expect log_in("crew").post("/password", change).status() == 200
    expect anonymous().post("/login", "name=crew&password=crew+password", :form).status() == 401
    expect anonymous().post("/login", "name=crew&password=only+we+know+this", :form).status() == 200
  })
}

test "a road keeps its permitted hours, and roads are listed in pages" {
  with_server(() => {
    office = log_in("office")
    expect put_road(office, "market", "22:00", "05:00", needs_help: true).status() == 200
    expect put_road(office, "lane", "09:00", "17:00").status() == 200
    expect put_road(office, "lane", "09:00", "25:00").status() == 400

    first = office.get("/roads?limit=1")
    expect first.int_at("items.size") == 1 and first.text_at("items.0.hours.0.to") == "17:00"
    second = office.get("/roads?limit=1&from={first.text_at("next")}")
    expect second.text_at("items.0.hours.0.to") == "05:00"
    expect second.json_at("items.0.needs_traffic_help") == "true"
  })
}

test "the pipe map has no loops and no loose ends" {
  with_server(() => {
    office = log_in("office")
    enter_map(office)
    expect put_manhole(office, "OUT", "A").status() == 409
    expect put_manhole(office, "A", "A").status() == 409
    expect put_manhole(office, "NEW", "NEW").status() == 400
    expect put_manhole(office, "NEW", "A", ward: "north").status() == 400
    expect put_manhole(office, "NEW", "A", road: "bypass").status() == 400
    expect put_manhole(office, "NEW", "A", depth_mm: 0).status() == 400
    expect office.get("/manholes").int_at("items.size") == 10

    expect put_manhole(office, "A", "B").status() == 200
    expect office.get("/manholes/A").text_at("drains_to") == "B"
  })
}

test "the fleet has robots, trucks and traffic teams, and no one to send down" {
  with_server(() => {
    office = log_in("office")
    enter_fleet(office)
    expect office.put("/fleet/diver", `{"kind":"person"}`).status() == 400
    expect office.put("/fleet/robot-2", `{"kind":"robot","max_depth_mm":4000}`).status() == 400
    expect office.delete("/fleet/truck-1").status() == 204
    expect office.delete("/fleet/truck-1").status() == 404

    listed = office.get("/fleet")
    expect listed.int_at("units.size") == 1 and listed.int_at("units.0.max_depth_mm") == 4_000
  })
}

test "a unit has up to 28 shifts, and keeps them until it's put without them" {
  with_server(() => {
    office = log_in("office")
    night = shift("22:00", "06:00", `["sun"]`)
    expect put_shifts(office, "r", small_robot, List.filled(28, night)).int_at("shifts.size") == 28
    expect put_shifts(office, "r", small_robot, []).json_at("shifts") == "[]"
    expect put_shifts(office, "r", small_robot, [night]).json_at("shifts.0") == night
    for bad in [
      List.filled(29, night),
      [shift("09:00", "09:00")],
      [shift("09:00", "17:00", "[]")],
    ] {
      expect put_shifts(office, "r", small_robot, bad).status() == 400
    }

    kill()
    start([])
    expect office.get("/fleet").json_at("units.0.shifts") == "[{night}]"
    expect office.put("/fleet/r", small_robot).status() == 200
    expect not office.get("/fleet").contains("shifts")
  })
}

test "a full fleet takes a new unit only once another is deleted" {
  with_server(() => {
    office = log_in("office")
    for n in 0..100 { expect office.put("/fleet/t{n}", truck).status() == 200 }
    refused = office.put("/fleet/new", truck)
    expect refused.status() == 409 and refused.text_at("message") == "The fleet is too large."
    expect office.put("/fleet/t0", truck).status() == 200
    expect office.delete("/fleet/t0").status() == 204
    expect office.put("/fleet/new", truck).status() == 200
  })
}
