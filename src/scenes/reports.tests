// What a crew's report closes, where it sends the search, and how its time counts.
import server/scenarios { Reply, TestClient, wait }
import ../main { with_server }
import ./helpers {
  complain, latest, open_town, open_town_at_four, planned, put_manhole, report, report_clear,
  report_shown, start_of, status_of, Town, visit_of, wait_until, written,
}

with scenarios

// Reports A clear by either route: on the visit that a reply showed, or without one.
fn report_a_clear(crew: TestClient, visit: Reply?, seen_at: Str) -> Reply {
  shown = visit else return report_clear(crew, "A", seen_at)
  report_shown(crew, shown, "cleared", seen_at: seen_at)
}

test "a complaint stays open until its own location is reported clear" {
  with_server(() => {
    Town { clerk, crew, .. } = open_town()
    (first, second) = (complain(clerk, "A"), complain(clerk, "B"))
    expect report_clear(clerk, "A").status() == 403
    expect report_clear(crew, "NOWHERE").status() == 404
    expect report_clear(crew, "J").status() == 201
    expect clerk.get("/complaints").int_at("items.size") == 2
    expect planned(clerk) == "A B"

    visit = latest(clerk, first).text_at("visit.id")
    report = report_clear(crew, "A").text_at("id")
    expect latest(clerk, first).text_at("closed_by_report") == report
    expect clerk.get("/reports/{report}").json_at("clear") == `["A"]`
    expect clerk.get("/visits/{visit}").text_at("status") == "cancelled"
    expect latest(clerk, second).text_at("status") == "open" and planned(clerk) == "B"
    expect clerk.get("/complaints?status=closed").text_at("items.0.manhole") == "A"
  })
}

test "one visit closes the complaints that its crew checked, and adds a visit for the other" {
  with_server(() => {
    Town { clerk, crew, .. } = open_town()
    (a, b, j) = (complain(clerk, "A"), complain(clerk, "B"), complain(clerk, "J"))
    expect report(clerk, a, "cleared").status() == 403
    expect report(crew, a, "cleared", ["A"]).json_at("clear") == `["J","A"]`
    expect [a, b, j].map(each => latest(clerk, each).text_at("status"))
      == ["closed", "open", "closed"]
    expect planned(clerk) == "B"

    done = visit_of(clerk, j)
    expect done.text_at("status") == "done" and done.text_at("booking.robot") == "robot-1"
    expect report_shown(crew, j, "cleared").status() == 409
  })
}

test "a wrong guess splits its complaints by the branches above it" {
  with_server(() => {
    Town { clerk, crew, .. } = open_town()
    (a, _, c) = (complain(clerk, "A"), complain(clerk, "B"), complain(crew, "C"))
    expect planned(clerk) == "K"
    expect report(crew, a, "no_blockage").status() == 201
    expect planned(clerk) == "C J"
    expect report(crew, a, "no_blockage").status() == 201
    expect planned(clerk) == "A B C" and latest(clerk, c).text_at("status") == "open"
  })
}

test "a blockage further down merges the visit with the one there" {
  with_server(() => {
    Town { clerk, crew, .. } = open_town()
    first = complain(clerk, "A")
    wait(19h)
    second = complain(clerk, "B")
    expect planned(clerk) == "A B"
    expect report(crew, first, "blocked_downstream").status() == 201
    expect planned(clerk) == "J"
    expect latest(clerk, second).text_at("waiting_since") == first.text_at("entered_at")
    expect clerk.get("/visits/{second.text_at("visit.id")}").text_at("status") == "merged"
  })
}

test "a search that moves down passes a manhole that no robot fits, and waits there last" {
  with_server(() => {
    Town { office, clerk, crew } = open_town()
    expect put_manhole(office, "J", "K", opening_mm: 499).status() == 200
    entered = complain(clerk, "A")
    expect report(crew, entered, "blocked_downstream").status() == 201
    expect planned(clerk) == "K"
    expect report(crew, entered, "no_blockage").status() == 201
    expect planned(clerk) == "J"
      and latest(clerk, entered).text_at("visit.reason") == "no_robot_fits"
  })
}

test "a report that makes no sense changes nothing" {
  with_server(() => {
    Town { clerk, crew, .. } = open_town()
    entered = complain(clerk, "X")
    expect report(crew, entered, "blocked_downstream").status() == 409
    expect report(crew, entered, "still_blocked", ["X"]).status() == 400
    expect report(crew, entered, "cleared", ["NOWHERE"]).status() == 400
    expect report(crew, entered, "cleared", ["X".repeat(10_000)]).status() == 400
    expect report(crew, entered, "send_someone_down").status() == 400
    expect latest(clerk, entered).body == entered.body
  })
}

test "a late report doesn't close an overflow that came after the visit" {
  with_server(() => {
    Town { clerk, crew, .. } = open_town_at_four()
    first = complain(clerk, "A")
    wait_until("03-02T13:30")
    second = complain(clerk, "A")
    wait_until("03-02T17:30")
    late = report(crew, first, "cleared")
    expect status_of(clerk, [first, second]) == "closed open"
    expect late.text_at("seen_at") == "2027-03-02T11:00:00+05:30"
    expect planned(clerk) == "A" and start_of(clerk, second) == "03-03T09:00"
    expect latest(clerk, second).text_at("visit.id") != first.text_at("visit.id")
  })
}

test "a late report doesn't move the search for overflows that came after the visit" {
  with_server(() => {
    Town { clerk, crew, .. } = open_town_at_four()
    (a, k) = (complain(clerk, "A"), complain(clerk, "K"))
    wait_until("03-02T13:30")
    (b, c) = (complain(clerk, "B"), complain(crew, "C"))
    wait_until("03-02T17:30")
    expect report(crew, k, "cleared", ["A"]).status() == 201
    expect status_of(clerk, [a, k, b, c]) == "closed closed open open"
    expect planned(clerk) == "K" and start_of(clerk, b) == "03-03T09:00"
    expect latest(clerk, c).text_at("visit.id") != k.text_at("visit.id")
  })
}

test "a crew says when it looked, which has to be a time that has come" {
  with_server(() => {
    Town { clerk, crew, .. } = open_town_at_four()
    first = complain(clerk, "A")
    wait_until("03-02T13:30")
    second = complain(clerk, "A")
    wait_until("03-02T17:30")
    visit = each(some(first), none)
    for bad in [
      "noon",
      "",
      "2027-03-02T11:00:00",
      written("03-02T18:00"),
      "2027-03-02T17:30:01+05:30",
    ] {
      expect report_a_clear(crew, visit, bad).status() == 400
      expect latest(clerk, second).body == second.body
    }

    accepted = report_a_clear(crew, visit, second.text_at("entered_at"))
    expect accepted.text_at("seen_at") == written("03-02T13:30")
    expect clerk.get("/reports/{accepted.text_at("id")}").body == accepted.body
    expect status_of(clerk, [first, second]) == "closed closed" and planned(clerk) == ""
  })
}

test "a manhole that was seen clear between two complaints closes only the first" {
  with_server(() => {
    Town { clerk, crew, .. } = open_town_at_four()
    first = complain(clerk, "A")
    wait_until("03-01T16:30")
    second = complain(clerk, "A")
    wait_until("03-01T16:45")
    expect report_clear(crew, "A", "0000-01-01T00:00:00Z").status() == 201
    expect status_of(clerk, [first, second]) == "open open"

    expect report_clear(crew, "A", written("03-01T16:15")).status() == 201
    expect status_of(clerk, [first, second]) == "closed open"
    expect latest(clerk, second).text_at("visit.id") == first.text_at("visit.id")
    expect latest(clerk, second).text_at("waiting_since") == written("03-01T16:00")
    expect report_clear(crew, "A").text_at("seen_at") == written("03-01T16:45")
  })
}

test "a report on a visit that was booked again closes a later complaint, unless it has `seen_at`" {
  with_server(() => {
    Town { clerk, crew, .. } = open_town_at_four()
    first = complain(clerk, "X")
    wait_until("03-02T15:00")
    second = complain(clerk, "X")
    wait_until("03-03T08:00")
    expect start_of(clerk, first) == "03-03T09:00"

    if each("with seen_at", "without") == "with seen_at" {
      expect report_shown(crew, first, "cleared", seen_at: written("03-02T11:00")).status() == 201
      expect status_of(clerk, [first, second]) == "closed open"
      expect start_of(clerk, second) == "03-03T09:00"
    } else {
      expect report_shown(crew, first, "cleared").status() == 201
      expect status_of(clerk, [first, second]) == "closed closed"
    }
  })
}
