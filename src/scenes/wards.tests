// What a ward enters, and what it's shown.
import server/scenarios { wait }
import ../main { with_server }
import ./helpers {
  complain, complain_in_turn, expected_date, open_town, open_town_at_four, planned, put_manhole,
  put_road, report, report_clear, start_of, Town, wait_until,
}

with scenarios

test "a clerk enters overflows in their own ward, and a crew anywhere" {
  with_server(() => {
    Town { clerk, crew, .. } = open_town()
    entered = clerk.post("/complaints", `{"manhole":"A","note":"Outside the school"}`)
    expect entered.status() == 201
    expect entered.text_at("entered_at").starts_with("2027-03-01T14:30:")
    expect entered.text_at("entered_at").ends_with("+05:30")
    expect clerk.get("/complaints/{entered.text_at("id")}").text_at("note") == "Outside the school"

    expect complain(clerk, "C").status() == 403
    expect complain(clerk, "NOWHERE").status() == 400
    expect complain(crew, "C").status() == 201
    expect clerk.get("/complaints").int_at("items.size") == 2
    west = clerk.get("/complaints?ward=west")
    expect west.int_at("items.size") == 1 and west.text_at("items.0.manhole") == "C"
  })
}

test "a ward's complaints are listed in pages, without the other wards'" {
  with_server(() => {
    Town { clerk, crew, .. } = open_town()
    _ = complain_in_turn(crew, "A W X Y")
    first = clerk.get("/complaints?ward=east&limit=2")
    expect first.int_at("items.size") == 2
    expect first.text_at("items.0.manhole") == "A" and first.text_at("items.1.manhole") == "X"

    second = clerk.get("/complaints?ward=east&limit=2&from={first.text_at("next")}")
    expect second.int_at("items.size") == 1 and second.text_at("items.0.manhole") == "Y"
    expect second.json_at("next") == "null"
  })
}

test "each ward's expected date follows the crews' reports" {
  with_server(() => {
    Town { office, clerk, crew } = open_town()
    expect put_road(office, "lane", "22:00", "24:00").status() == 200  // one visit a night
    expect expected_date(clerk, "east") == "null"
    first = complain(clerk, "A")
    wait(1m)
    _ = complain(crew, "C")
    expect expected_date(clerk, each("east", "west")) == `"2027-03-01"`

    wait(9h)
    expect report(crew, first, "no_blockage").status() == 201
    expect expected_date(clerk, "east") == `"2027-03-02"`
    expect expected_date(clerk, "west") == `"2027-03-03"`

    expect report_clear(crew, "A").status() == 201
    expect expected_date(clerk, "east") == "null"
    expect expected_date(clerk, "west") == `"2027-03-02"`
  })
}

test "a ward counts the complaints that its date leaves out" {
  with_server(() => {
    Town { office, clerk, .. } = open_town()
    expect put_manhole(office, "X", none, opening_mm: 300).status() == 200
    for manhole in ["X", "A", "B"] { _ = complain(clerk, manhole) }
    wards = clerk.get("/wards")
    expect wards.int_at("wards.0.open_complaints") == 3
    expect wards.int_at("wards.0.unbooked_complaints") == 1
    expect wards.text_at("wards.0.expected_date") == "2027-03-02"
    expect wards.int_at("wards.1.open_complaints") == 0
  })
}

test "a complaint that comes in after its visit has ended gives its ward no date" {
  with_server(() => {
    Town { office, clerk, crew } = open_town_at_four()
    expect put_road(office, "lane", "15:00", "17:00").status() == 200
    for manhole in ["A", "K"] { _ = complain(clerk, manhole) }
    wait_until("03-03T00:30")
    late = complain(crew, "C")
    west = clerk.get("/wards/west")
    expect west.json_at("expected_date") == "null"
    expect west.int_at("open_complaints") == 1 and west.int_at("unbooked_complaints") == 1
    expect expected_date(clerk, "east") == `"2027-03-02"`

    wait_until("03-03T05:01")
    expect planned(clerk) == "K" and start_of(clerk, late) == "03-03T15:00"
    expect clerk.get("/wards/west").int_at("unbooked_complaints") == 0
    expect expected_date(clerk, "west") == `"2027-03-03"`
  })
}
