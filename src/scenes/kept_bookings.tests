// What a change does to a booking that's still far off, is near, is under way or has ended.
import server/scenarios { TestClient, kill, start, wait }
import ../main { with_server }
import ./helpers {
  broken_robot, close, complain, complain_in_turn, expected_date, latest, log_in, open_town,
  open_town_at_four, planned, put_manhole, put_road, put_shifts, report, report_clear, report_shown,
  shift, small_robot, span_of, start_of, starts_of, status_of, Town, truck, wait_until,
}

with scenarios

// Makes the road need traffic help, and adds the team "police".
fn enter_traffic(office: TestClient) {
  expect office.put("/fleet/police", `{"kind":"traffic_team"}`).status() == 200
  expect put_road(office, "lane", "09:00", "17:00", needs_help: true).status() == 200
}

test "a later booking follows a cut in its work at once" {
  with_server(() => {
    Town { office, clerk, .. } = open_town_at_four()
    [a, x] = complain_in_turn(clerk, "A X") else panic("there are two")
    wait_until("03-01T16:10")
    expect put_manhole(office, "A", "J", work_minutes: 90).status() == 200
    expect span_of(clerk, a) == "03-02T09:00 to 10:30" and start_of(clerk, x) == "03-02T10:30"
  })
}

test "a crew that's about to set out keeps its booking when the job gets easier" {
  with_server(() => {
    Town { office, clerk, .. } = open_town_at_four()
    enter_traffic(office)
    [a, x] = complain_in_turn(clerk, "A X") else panic("there are two")
    wait_until("03-02T08:50")
    changed = match each("help", "time") {
      "help" => put_road(office, "lane", "09:00", "17:00")
      else => put_manhole(office, "A", "J", work_minutes: 90)
    }

    expect changed.status() == 200
    expect span_of(clerk, a) == "03-02T09:00 to 11:00" and start_of(clerk, x) == "03-02T11:00"
  })
}

test "a crew at work keeps its booking, without the team, when its road stops needing help" {
  with_server(() => {
    Town { office, clerk, crew } = open_town_at_four()
    enter_traffic(office)
    [a, x] = complain_in_turn(clerk, "A X") else panic("there are two")
    expect a.text_at("visit.booking.traffic_team") == "police"
    wait_until("03-02T10:50")
    b = complain(clerk, "B")
    expect put_road(office, "lane", "09:00", "17:00").status() == 200
    expect span_of(clerk, a) == "03-02T09:00 to 11:00"
    expect starts_of(clerk, [x, b]) == "03-02T11:00 03-02T13:00"
    expect not clerk.get("/visits").contains("police")

    wait_until("03-02T11:05")
    expect report_shown(crew, a, "cleared").status() == 201
    expect status_of(clerk, [a]) == "closed"
  })
}

test "a crew at work gives up its team for a quiet road, and is booked again if it needs one back" {
  with_server(() => {
    Town { office, clerk, .. } = open_town_at_four()
    enter_traffic(office)
    expect put_road(office, "quiet", "09:00", "17:00").status() == 200
    [a, x] = complain_in_turn(clerk, "A X") else panic("there are two")
    wait_until("03-02T10:00")
    expect put_manhole(office, "A", "J", ward: "west", road: "quiet").status() == 200
    expect span_of(clerk, a) == "03-02T09:00 to 11:00" and start_of(clerk, x) == "03-02T11:00"
    expect not latest(clerk, a).contains("police")
    expect latest(clerk, x).text_at("visit.booking.traffic_team") == "police"
    for ward in ["east", "west"] {
      expect clerk.get("/wards/{ward}").int_at("open_complaints") == 1
    }

    expect put_manhole(office, "A", "J").status() == 200
    expect starts_of(clerk, [a, x]) == "03-02T10:45 03-02T12:45"
    for entered in [a, x] {
      expect latest(clerk, entered).text_at("visit.booking.traffic_team") == "police"
    }
  })
}

test "a crew at work keeps its booking when the job takes less time, but not when it takes more" {
  with_server(() => {
    Town { office, clerk, crew } = open_town_at_four()
    [a, _] = complain_in_turn(clerk, "A X") else panic("there are two")
    wait_until("03-02T10:50")
    b = complain(clerk, "B")
    minutes = each(90, 150)
    expect put_manhole(office, "A", "J", work_minutes: minutes).status() == 200
    if minutes == 150 {
      expect planned(clerk) == "X J" and starts_of(clerk, [a, b]) == "03-02T13:00 03-02T13:00"
      return
    }

    // A login doesn't plan again, but it has to pass the check at each save.
    kill()
    start([])
    expect span_of(log_in("clerk"), a) == "03-02T09:00 to 11:00"
    wait_until("03-02T11:05")
    expect report_shown(crew, a, "cleared").status() == 201
  })
}

test "a crew at work keeps its booking when its work is cut and put back, so long as it fits" {
  with_server(() => {
    Town { office, clerk, .. } = open_town_at_four()
    a = complain(clerk, "A")
    wait_until("03-02T10:00")
    for minutes in [90, 120] {
      expect put_manhole(office, "A", "J", work_minutes: minutes).status() == 200
      expect span_of(clerk, a) == "03-02T09:00 to 11:00"
    }

    expect put_manhole(office, "A", "J", work_minutes: 121).status() == 200
    expect span_of(clerk, a) == "03-02T10:45 to 12:46"
  })
}

test "a closure rules out a booking even in the time that it has to spare" {
  with_server(() => {
    Town { office, clerk, .. } = open_town_at_four()
    a = complain(clerk, "A")
    wait_until("03-02T09:30")
    expect put_manhole(office, "A", "J", work_minutes: 60).status() == 200
    expect close(office, "c", "03-02T11:00", "03-02T12:00", "unit truck-1").status() == 200
    expect span_of(clerk, a) == "03-02T09:00 to 11:00"
    expect close(office, "c", "03-02T10:30", "03-02T12:00", "unit truck-1").status() == 200
    expect span_of(clerk, a) == "03-02T12:00 to 13:00"
  })
}

test "a change of shifts drops a booking that's under way" {
  with_server(() => {
    Town { office, clerk, .. } = open_town_at_four()
    x = complain(clerk, "X")
    wait_until("03-02T10:00")
    expect put_shifts(office, "truck-1", truck, [shift("09:00", "11:00")]).status() == 200
    expect start_of(clerk, x) == "03-02T09:00"
    shorter = [shift("08:00", "10:59"), shift("13:00", "17:00")]
    expect put_shifts(office, "truck-1", truck, shorter).status() == 200
    expect start_of(clerk, x) == "03-02T13:00"
  })
}

test "a closure drops a booking that's under way" {
  with_server(() => {
    Town { office, clerk, .. } = open_town_at_four()
    x = complain(clerk, "X")
    wait_until("03-02T10:00")
    expect close(office, "c", "03-02T10:30", "03-02T12:00", "unit truck-1").status() == 200
    expect start_of(clerk, x) == "03-02T12:00"
    expect latest(clerk, x).text_at("waiting_since") == x.text_at("waiting_since")
  })
}

test "work that has ended stands when its robot breaks down, until it's reported or missed" {
  with_server(() => {
    Town { office, clerk, crew } = open_town_at_four()
    a = complain(clerk, "A")
    wait_until("03-02T09:30")
    b = complain(clerk, "B")
    wait_until("03-02T11:30")
    expect office.put("/fleet/robot-1", broken_robot).status() == 200
    expect planned(clerk) == "A B" and latest(clerk, a).body == a.body
    expect latest(clerk, b).text_at("visit.reason") == "robot_out_of_service"

    if each("reported", "missed") == "reported" {
      expect report_shown(crew, a, "cleared").status() == 201
      expect status_of(clerk, [a, b]) == "closed open"
    } else {
      wait_until("03-02T23:01")
      shared = latest(clerk, a)
      expect planned(clerk) == "J" and shared.text_at("visit.status") == "waiting"
      expect shared.int_at("visit.complaint_count") == 2
    }
  })
}

test "work that has ended isn't booked again when the town changes" {
  with_server(() => {
    Town { office, clerk, crew } = open_town_at_four()
    entered = complain(clerk, "A")
    expect office.put("/fleet/spare", small_robot.replace("4000", "5000")).status() == 200
    wait_until("03-02T11:00")
    changed = match each("robot", "truck", "hours", "help", "depth", "pipe") {
      "robot" => office.put("/fleet/robot-1", broken_robot)
      "truck" => office.delete("/fleet/truck-1")
      "hours" => put_road(office, "lane", "12:00", "17:00")
      "help" => put_road(office, "lane", "09:00", "17:00", needs_help: true)
      "depth" => put_manhole(office, "A", "J", depth_mm: 5_000)
      else => put_manhole(office, "A", "X")
    }

    expect changed.status() < 300 and latest(clerk, entered).body == entered.body

    // A login doesn't plan again, but it has to pass the check at each save.
    kill()
    start([])
    expect latest(log_in("clerk"), entered).body == entered.body
    expect report(crew, entered, "cleared").status() == 201 and planned(clerk) == ""
  })
}

test "neither a closure nor a change of shifts drops a booking that has ended" {
  with_server(() => {
    Town { office, clerk, crew } = open_town_at_four()
    x = complain(clerk, "X")
    wait_until("03-02T11:30")
    expect close(office, "c", "03-02T09:00", "03-02T17:00").status() == 200
    expect put_shifts(office, "robot-1", small_robot, []).status() == 200
    expect start_of(clerk, x) == "03-02T09:00"
    expect complain(clerk, "Y").text_at("visit.reason") == "no_shared_shift"
    expect report(crew, x, "cleared").status() == 201
  })
}

test "work that has ended is still dropped if its complaints close or are traced elsewhere" {
  with_server(() => {
    Town { office, clerk, crew } = open_town_at_four()
    _ = complain(clerk, "A")
    visit = complain(clerk, "B").text_at("visit.id")
    wait_until("03-02T11:30")
    expect report_clear(crew, "A").status() == 201 and planned(clerk) == "J"
    changed = if each(true, false) {
      report_clear(crew, "B")
    } else {
      put_manhole(office, "B", "X")
    }

    expect changed.status() < 300 and clerk.get("/visits/{visit}").text_at("status") == "cancelled"
  })
}

test "a visit that gets no report is booked again, even if the server was down" {
  with_server(() => {
    Town { clerk, .. } = open_town()
    entered = complain(clerk, "A")
    wait(32h)  // It's 22:30 on Tuesday, and the visit ended at 11:00.
    expect start_of(clerk, entered) == "03-02T09:00"
    wait(1h)
    expect start_of(clerk, entered) == "03-03T09:00"

    kill()
    wait(72h)
    start([])
    wait(1m)
    expect start_of(clerk, entered) == "03-06T09:00"
    expect expected_date(clerk, "east") == `"2027-03-06"`
  })
}
