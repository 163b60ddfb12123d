// How far a complaint is traced, and where complaints are merged.
import server/scenarios { wait }
import ../main { with_server }
import ./helpers {
  complain, enter_long_sewer, latest, open_town, planned, put_manhole, put_road, report_clear,
  start_of, Town,
}

with scenarios

test "complaints from two streets become one visit, with the older one's waiting time" {
  with_server(() => {
    Town { clerk, .. } = open_town()
    first = complain(clerk, "A")
    expect first.text_at("visit.manhole") == "A"
    wait(10m)
    second = complain(clerk, "B")
    expect second.text_at("entered_at") != first.text_at("entered_at")
    expect second.text_at("waiting_since") == first.text_at("entered_at")

    _ = complain(clerk, "X")
    expect planned(clerk) == "J X"
    shared = second.text_at("visit.id")
    expect latest(clerk, first).text_at("visit.id") == shared
    expect clerk.get("/visits/{first.text_at("visit.id")}").text_at("merged_into") == shared
    expect clerk.get("/visits/{shared}").json_at("locations") == `["A","B"]`
  })
}

test "a merged complaint keeps the older waiting time after that one is closed" {
  with_server(() => {
    Town { clerk, crew, .. } = open_town()
    first = complain(clerk, "A")
    wait(5m)
    _ = complain(clerk, "X")
    wait(5m)
    last = complain(clerk, "B")
    expect report_clear(crew, "A").status() == 201
    expect latest(clerk, last).text_at("waiting_since") == first.text_at("entered_at")
    expect planned(clerk) == "B X"
  })
}

test "a complaint is traced ten pipes downstream, and no further" {
  with_server(() => {
    Town { office, clerk, .. } = open_town()
    enter_long_sewer(office, 11)
    _ = complain(clerk, "X")
    expect complain(clerk, "X10").text_at("visit.manhole") == "X"
    expect complain(clerk, "X11").text_at("visit.manhole") == "X11"
  })
}

test "correcting a pipe traces its complaints again" {
  with_server(() => {
    Town { office, clerk, .. } = open_town()
    for manhole in ["A", "B"] { _ = complain(clerk, manhole) }
    expect put_manhole(office, "B", "X").status() == 200
    expect planned(clerk) == "A B"
  })
}

test "complaints are merged below a junction that no robot fits" {
  with_server(() => {
    Town { office, clerk, .. } = open_town()
    for manhole in ["A", "B"] { _ = complain(clerk, manhole) }
    expect put_manhole(office, "J", "K", opening_mm: 499).status() == 200
    expect planned(clerk) == "K"
  })
}

test "a neighbour's complaint doesn't strand mine at a junction where no work can be booked" {
  with_server(() => {
    Town { office, clerk, .. } = open_town()
    (closes, needs_help) = each(("10:00", false), ("17:00", true))
    expect put_road(office, "main", "09:00", closes, needs_help).status() == 200
    expect put_manhole(office, "J", "K", road: "main").status() == 200
    first = complain(clerk, "A")
    _ = complain(clerk, "B")
    expect planned(clerk) == "K" and start_of(clerk, first) == "03-02T09:00"
  })
}

test "complaints aren't left at a junction where the crew finds that the robot doesn't fit" {
  with_server(() => {
    Town { office, clerk, .. } = open_town()
    for manhole in ["A", "B"] { _ = complain(clerk, manhole) }
    wait(19h)
    expect put_manhole(office, "J", "K", opening_mm: 499).status() == 200
    expect planned(clerk) == "K"
  })
}

test "merging doesn't call back a crew that has set out" {
  with_server(() => {
    Town { clerk, .. } = open_town()
    first = complain(clerk, "A")
    wait(19h)  // It's 09:30 on Tuesday.
    expect complain(clerk, "A").text_at("visit.id") == first.text_at("visit.id")
    second = complain(clerk, "B")
    expect planned(clerk) == "A B"
    expect start_of(clerk, first) == "03-02T09:00" and start_of(clerk, second) == "03-02T11:00"
  })
}

test "a merged visit isn't broken up because a crew sets out for another manhole" {
  with_server(() => {
    Town { office, clerk, .. } = open_town()
    enter_long_sewer(office, 12)
    for manhole in ["X3", "X12", "X"] { _ = complain(clerk, manhole) }
    expect planned(clerk) == "X X3"
    wait(19h)
    _ = complain(clerk, "A")  // in another sewer
    expect planned(clerk) == "X X3 A"
  })
}

test "a visit whose booking is dropped after its crew set out can be merged again" {
  with_server(() => {
    Town { office, clerk, .. } = open_town()
    _ = complain(clerk, "A")
    wait(19h)
    _ = complain(clerk, "B")
    expect put_road(office, "lane", "12:00", "17:00").status() == 200
    expect planned(clerk) == "J"
  })
}
