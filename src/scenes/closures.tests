// Closures of the town, a road or a unit, and the work that's booked around them.
import json
import server/scenarios { TestClient, kill, start, wait }
import ../main { with_server }
import ./helpers {
  close, complain, complain_in_turn, expected_date, open_town_at_four, planned, put_manhole,
  put_road, report, starts_of, Town, truck, wait_until, written,
}

with scenarios

// Their ids, in the order that they're listed.
fn closures_listed(client: TestClient) -> Text {
  listed = client.get("/closures")
  List.filled_by(listed.int_at("closures.size"), at => listed.text_at("closures.{at}.id")).join(" ")
}

// Puts J and K on a second road, "main", which has the same hours.
fn enter_main_road(office: TestClient) {
  expect put_road(office, "main", "09:00", "17:00").status() == 200
  expect put_manhole(office, "K", "OUT", road: "main").status() == 200
  expect put_manhole(office, "J", "K", road: "main").status() == 200
}

test "all staff see the closures in order, and only the office changes them" {
  with_server(() => {
    Town { office, clerk, crew } = open_town_at_four()
    sent = `{"from":"2027-03-02T03:30:00Z","to":"2027-03-02T17:00:00+05:30","road":"lane","note":"Pooram"}`
    expect office.put("/closures/b", sent).status() == 200
    expect close(office, "c", "03-01T09:00", "03-09T00:00").status() == 200
    expect close(office, "a", "03-02T09:00", "03-03T00:00", "unit truck-1").status() == 200
    for staff in [clerk, crew] {
      expect close(staff, "d", "03-02T09:00", "03-03T00:00").status() == 403
      expect staff.delete("/closures/a").status() == 403
      expect closures_listed(staff) == "c a b"
    }

    listed = clerk.get("/closures")
    expect listed.text_at("closures.1.unit") == "truck-1"
    expect listed.json_at("closures.2")
      == json.object()
        .put("id", "b")
        .put("from", written("03-02T09:00"))
        .put("to", written("03-02T17:00"))
        .put("road", "lane")
        .put("note", "Pooram")
        .finish()
    expect office.delete("/closures/c").status() == 204
    expect office.delete("/closures/c").status() == 404 and closures_listed(clerk) == "a b"
  })
}

test "a closure that makes no sense changes nothing" {
  with_server(() => {
    Town { office, .. } = open_town_at_four()
    expect close(office, "c", "03-02T09:00", "04-02T09:00").status() == 200
    before = office.get("/closures").body
    until = json.object().put("to", written("03-03T00:00"))
    both = until.put("from", written("03-02T09:00")).put("road", "lane").put("unit", "truck-1")
    for refused in [
      close(office, "c", "03-02T09:00", "03-02T09:00"),
      close(office, "c", "03-02T09:00", "03-02T08:00"),
      close(office, "c", "03-01T09:00", "03-01T16:00"),
      close(office, "c", "03-02T09:00", "04-02T09:01"),
      close(office, "c", "03-02T09:00", "03-03T00:00", "road truck-1"),
      close(office, "c", "03-02T09:00", "03-03T00:00", "unit lane"),
      office.put("/closures/c", both.finish()),
      office.put("/closures/c", until.put("from", "2027-03-02T09:00:30+05:30").finish()),
      office.put("/closures/c", until.put("from", "2027-03-02T09:00:00").finish()),
      office.put("/closures/c", until.finish()),
    ] {
      expect refused.status() == 400
    }

    expect office.get("/closures").body == before
    last_day = `{"from":"9999-12-31T00:00:00Z","to":"9999-12-31T23:59:00Z"}`
    expect office.put("/closures/far", last_day).status() == 200
    expect closures_listed(office) == "c far"
  })
}

test "a closure that has ended, or whose unit is deleted, is gone and leaves room for another" {
  set_time_limit(120s)
  with_server(() => {
    Town { office, .. } = open_town_at_four()
    expect close(office, "short", "03-01T09:00", "03-01T17:00").status() == 200
    expect close(office, "robot", "03-02T09:00", "03-03T00:00", "unit robot-1").status() == 200
    for n in 0..198 {
      expect close(office, "c{n}", "03-02T09:00", "03-03T00:00", "unit truck-1").status() == 200
    }

    expect close(office, "extra", "03-02T09:00", "03-03T00:00").status() == 409
    expect close(office, "c0", "03-04T09:00", "03-05T00:00").status() == 200

    wait_until("03-01T17:00")
    expect office.get("/closures").int_at("closures.size") == 199
    expect office.delete("/closures/short").status() == 404
    expect close(office, "extra", "03-02T09:00", "03-03T00:00").status() == 200

    expect office.delete("/fleet/truck-1").status() == 204
    expect office.put("/fleet/truck-1", truck).status() == 200
    expect closures_listed(office) == "extra robot c0"
  })
}

test "visits are booked around closures, and come forward when one is deleted" {
  with_server(() => {
    Town { office, clerk, .. } = open_town_at_four()
    entered = complain_in_turn(clerk, "X Y")
    expect close(office, "town", "03-02T11:00", "03-04T00:00").status() == 200
    expect starts_of(clerk, entered) == "03-02T09:00 03-04T09:00"
    expect expected_date(clerk, "east") == `"2027-03-04"`
    expect close(office, "service", "03-04T00:00", "03-04T10:10", "unit truck-1").status() == 200
    expect starts_of(clerk, entered) == "03-02T09:00 03-04T10:10"

    kill()
    start([])
    expect closures_listed(clerk) == "town service"
    expect office.delete("/closures/town").status() == 204
    expect starts_of(clerk, entered) == "03-02T09:00 03-02T11:00"
    expect expected_date(clerk, "east") == `"2027-03-02"`
  })
}

test "work upstream waits for a closed road downstream, and other work fills the gap" {
  with_server(() => {
    Town { office, clerk, crew } = open_town_at_four()
    enter_main_road(office)
    a = complain(clerk, "A")
    expect report(crew, a, "still_blocked").status() == 201
    wait(1m)
    entered = [a] + complain_in_turn(clerk, "K X")
    expect starts_of(clerk, entered) == "03-02T11:00 03-02T09:00 03-02T13:00"
    expect close(office, "c", "03-02T00:00", "03-03T00:00", "road main").status() == 200
    expect starts_of(clerk, entered) == "03-03T11:00 03-03T09:00 03-02T09:00"
  })
}

test "complaints are still merged at a manhole whose road is closed" {
  with_server(() => {
    Town { office, clerk, .. } = open_town_at_four()
    enter_main_road(office)
    expect close(office, "c", "03-02T00:00", "03-03T00:00", "road main").status() == 200
    entered = complain_in_turn(clerk, "A B")
    expect planned(clerk) == "J" and starts_of(clerk, entered) == "03-03T09:00 03-03T09:00"
  })
}
