// Moving a complaint that was entered at the wrong manhole.
import server/scenarios { anonymous, kill, start }
import ../main { with_server }
import ./helpers {
  add_staff, complain, complain_in_turn, correct, expected_date, latest, log_in, open_town_at_four,
  planned, report, report_clear, report_shown, start_of, starts_of, status_of, Town, visit_of,
  wait_until, written,
}

with scenarios

test "a corrected complaint keeps its place, and shows where it was first entered" {
  with_server(() => {
    Town { clerk, crew, .. } = open_town_at_four()
    [x, y] = complain_in_turn(crew, "X Y") else panic("there are two")
    expect starts_of(clerk, [x, y]) == "03-02T09:00 03-02T11:00"
    corrected = correct(clerk, x, "A")
    expect corrected.status() == 200 and corrected.body == latest(clerk, x).body
    expect corrected.text_at("manhole") == "A" and corrected.text_at("entered_manhole") == "X"
    for field in ["id", "note", "entered_by", "entered_at", "waiting_since"] {
      expect corrected.text_at(field) == x.text_at(field)
    }

    expect visit_of(clerk, x).text_at("status") == "cancelled"
    expect planned(clerk) == "A Y" and starts_of(clerk, [x, y]) == "03-02T09:00 03-02T11:00"
    expect not latest(clerk, y).contains("entered_manhole")

    kill()
    start([])
    for manhole in ["B", "X"] {
      again = correct(clerk, x, manhole)
      expect again.text_at("manhole") == manhole and again.text_at("entered_manhole") == "X"
    }
  })
}

test "a correction that makes no sense changes nothing" {
  with_server(() => {
    Town { office, clerk, .. } = open_town_at_four()
    x = complain(clerk, "X")
    expect correct(anonymous(), x, "A").status() == 401
    expect clerk.post("/complaints/unknown/correct", `{"manhole":"A"}`).status() == 404
    expect correct(clerk, x, "NOWHERE").status() == 400
    expect office.post("/complaints/{x.text_at("id")}/correct", `{}`).status() == 400
    expect latest(clerk, x).body == x.body and planned(clerk) == "X"
  })
}

test "only the office or a crew moves a complaint between wards" {
  with_server(() => {
    Town { office, clerk, crew } = open_town_at_four()
    expect add_staff(office, "west-clerk", "west").status() == 201
    (x, west_clerk) = (complain(clerk, "X"), log_in("west-clerk"))
    expect correct(clerk, x, "W").status() == 403
    for manhole in ["W", "X", "Y"] { expect correct(west_clerk, x, manhole).status() == 403 }
    expect latest(clerk, x).body == x.body

    expect correct(office, x, "W").text_at("ward") == "west"
    expect clerk.get("/wards/east").int_at("open_complaints") == 0
    expect expected_date(clerk, "east") == "null"
    expect clerk.get("/wards/west").int_at("open_complaints") == 1
    expect expected_date(clerk, "west") == `"2027-03-02"`
    expect clerk.get("/complaints?ward=west").text_at("items.0.id") == x.text_at("id")
    expect clerk.get("/complaints?ward=east").int_at("items.size") == 0

    expect correct(clerk, x, "X").status() == 403 and correct(crew, x, "X").status() == 200
  })
}

test "a corrected complaint is merged with its new neighbour's" {
  with_server(() => {
    Town { clerk, .. } = open_town_at_four()
    [x, y, b] = complain_in_turn(clerk, "X Y B") else panic("there are three")
    expect correct(clerk, x, "A").text_at("visit.id") == latest(clerk, b).text_at("visit.id")
    expect planned(clerk) == "J Y" and starts_of(clerk, [x, y]) == "03-02T09:00 03-02T11:00"
    expect latest(clerk, each(x, b)).text_at("waiting_since") == x.text_at("entered_at")
  })
}

test "a correction undoes a merge, and both complaints keep the merged waiting time" {
  with_server(() => {
    Town { clerk, .. } = open_town_at_four()
    [a, y, b] = complain_in_turn(clerk, "A Y B") else panic("there are three")
    expect b.text_at("visit.manhole") == "J" and correct(clerk, a, "X").status() == 200
    expect visit_of(clerk, b).text_at("status") == "cancelled"
    expect planned(clerk) == "B X Y"
    expect starts_of(clerk, [b, a, y]) == "03-02T09:00 03-02T11:00 03-02T13:00"
    expect latest(clerk, each(a, b)).text_at("waiting_since") == a.text_at("entered_at")
  })
}

test "a complaint that's corrected there and back doesn't jump another ward's queue" {
  with_server(() => {
    Town { clerk, crew, .. } = open_town_at_four()
    [c, w, x] = complain_in_turn(crew, "C W X") else panic("there are three")
    merged = correct(clerk, x, "A")
    expect merged.text_at("visit.id") == latest(clerk, c).text_at("visit.id")
    expect merged.text_at("visit.manhole") == "K"
    expect merged.text_at("waiting_since") == written("03-01T16:00")

    expect correct(clerk, x, "X").text_at("waiting_since") == written("03-01T16:02")
    expect starts_of(clerk, [c, w, x]) == "03-02T09:00 03-02T11:00 03-02T13:00"
  })
}

test "a corrected complaint leaves a merged waiting time behind, unless it isn't moved" {
  with_server(() => {
    Town { clerk, .. } = open_town_at_four()
    [a, y, b] = complain_in_turn(clerk, "A Y B") else panic("there are three")
    expect b.text_at("visit.manhole") == "J"
      and b.text_at("waiting_since") == written("03-01T16:00")
    expect correct(clerk, b, "B").body == b.body

    expect correct(clerk, b, "X").text_at("waiting_since") == written("03-01T16:02")
    expect planned(clerk) == "A Y X"
    expect starts_of(clerk, [a, y, b]) == "03-02T09:00 03-02T11:00 03-02T13:00"
  })
}

test "a correction begins the search afresh, unless it names the same manhole" {
  with_server(() => {
    Town { clerk, crew, .. } = open_town_at_four()
    [a, b] = complain_in_turn(clerk, "A B") else panic("there are two")
    expect report(crew, a, "cleared").status() == 201 and planned(clerk) == "A B"
    visits = clerk.get("/visits").body
    for (entered, manhole) in [(a, "A"), (b, "B")] {
      same = correct(clerk, entered, manhole)
      expect same.status() == 200 and not same.contains("entered_manhole")
    }

    expect clerk.get("/visits").body == visits
    expect correct(clerk, a, "B").status() == 200 and correct(clerk, b, "A").status() == 200
    expect planned(clerk) == "J" and clerk.get("/visits").int_at("visits.0.complaint_count") == 2
  })
}

test "only a later report closes a corrected complaint, as if it had always been there" {
  with_server(() => {
    Town { clerk, crew, .. } = open_town_at_four()
    x = complain(clerk, "X")
    wait_until("03-01T16:10")
    expect report_clear(crew, "Y").status() == 201
    wait_until("03-01T16:20")
    expect correct(clerk, x, "Y").text_at("status") == "open"
    expect report_clear(crew, "X").status() == 201
    expect report_clear(crew, "Y", written("03-01T15:59")).status() == 201
    expect status_of(clerk, [x]) == "open"

    expect report_clear(crew, "Y", written("03-01T16:15")).status() == 201
    closed = latest(clerk, x)
    expect closed.text_at("status") == "closed"
    expect correct(clerk, x, each("A", "Y")).status() == 409
    expect latest(clerk, x).body == closed.body
  })
}

test "a correction leaves work that has begun or ended, if that could still explain it" {
  with_server(() => {
    Town { clerk, .. } = open_town_at_four()
    entered = complain_in_turn(clerk, each("A B", "J"))
    before = latest(clerk, entered[0])
    wait_until(each("03-02T10:00", "03-02T12:00"))
    expect correct(clerk, entered[0], "B").json_at("visit") == before.json_at("visit")
    expect planned(clerk) == "J" and start_of(clerk, entered[0]) == "03-02T09:00"
  })
}

test "a correction drops work that has begun or ended in the wrong street" {
  with_server(() => {
    Town { clerk, .. } = open_town_at_four()
    x = complain(clerk, "X")
    (now, starts) = each(("03-02T10:00", "03-02T10:45"), ("03-02T12:00", "03-02T12:45"))
    wait_until(now)
    expect correct(clerk, x, "Y").status() == 200
    expect visit_of(clerk, x).text_at("status") == "cancelled"
    expect planned(clerk) == "Y" and start_of(clerk, x) == starts
  })
}

test "a correction can cancel a visit that's over, whose report is then refused" {
  with_server(() => {
    Town { clerk, crew, .. } = open_town_at_four()
    x = complain(clerk, "X")
    wait_until("03-02T11:05")
    expect correct(clerk, x, "Y").status() == 200 and start_of(clerk, x) == "03-02T11:45"
    refused = report_shown(crew, x, "still_blocked")
    expect refused.status() == 409 and refused.text_at("error") == "visit_closed"
    expect planned(clerk) == "Y" and clerk.get("/complaints").int_at("items.size") == 1
  })
}
