// What the scenes share: the town that they begin with, the requests that they send, and ways to
// read the answers.
import json
import time
import server/scenarios { Reply, TestClient, anonymous, as_user, wait }

// ---- Signing in, and setting up the town ----

pub fn log_in(name: Str) -> TestClient {
  as_user(name)
    .with_login(anonymous().post("/login", "name={name}&password={name}+password", :form))
}

pub fn add_staff(office: TestClient, name: Str, ward: Str?) -> Reply {
  form = json.object().put("name", name).put("password", "{name} password")
  office.post("/staff", match ward {
    some(id) => form.put("job", "clerk").put("ward", id).finish()
    none => form.put("job", "crew").finish()
  })
}

const every_day = `["mon","tue","wed","thu","fri","sat","sun"]`

pub fn put_road(
  office: TestClient,
  id: Str,
  from: Str,
  to: Str,
  needs_help: Bool = false,
) -> Reply {
  hours = `[{"days":` + every_day + `,"from":"` + from + `","to":"` + to + `"}]`
  office.put(
    "/roads/{id}",
    `{"name":"Road","hours":` + hours + ",\"needs_traffic_help\":{needs_help}}",
  )
}

pub fn put_manhole(
  office: TestClient,
  id: Str,
  drains_to: Str?,
  ward: Str = "east",
  road: Str = "lane",
  opening_mm: Int = 600,
  depth_mm: Int = 3_000,
  work_minutes: Int? = none,
) -> Reply {
  var form = json.object()
    .put("ward", ward)
    .put("road", road)
    .put("opening_mm", opening_mm)
    .put("depth_mm", depth_mm)
  if work_minutes is some(minutes) { form = form.put("work_minutes", minutes) }
  office.put("/manholes/{id}", match drains_to {
    some(below) => form.put("drains_to", below).finish()
    none => form.finish()
  })
}

// Enters the map that every scene begins with. C and W are in the west ward, and the rest are in
// the east. All are on the road "lane", where work is permitted from 09:00 to 17:00.
//
//     A ─┬─ J ─┬─ K ── OUT        W, X, Y and Z, which drain nowhere
//     B ─┘  C ─┘
pub fn enter_map(office: TestClient) {
  for ward in ["east", "west"] {
    expect office.put("/wards/{ward}", `{"name":"Ward"}`).status() == 200
  }

  expect put_road(office, "lane", "09:00", "17:00").status() == 200
  for id in ["OUT", "X", "Y", "Z"] { expect put_manhole(office, id, none).status() == 200 }
  for (id, below) in [("K", "OUT"), ("J", "K"), ("A", "J"), ("B", "J")] {
    expect put_manhole(office, id, below).status() == 200
  }

  expect put_manhole(office, "C", "K", ward: "west").status() == 200
  expect put_manhole(office, "W", none, ward: "west").status() == 200
}

// Adds X1, which drains to X, then X2, which drains to X1, and so on.
pub fn enter_long_sewer(office: TestClient, pipes: Int) {
  for n in 1..=pipes {
    expect put_manhole(office, "X{n}", if n == 1 { "X" } else { "X{n - 1}" }).status() == 200
  }
}

pub const small_robot = `{"kind":"robot","min_opening_mm":500,"max_depth_mm":4000}`

pub const broken_robot =
  `{"kind":"robot","min_opening_mm":500,"max_depth_mm":4000,"in_service":false}`

pub const truck = `{"kind":"truck"}`

pub fn enter_fleet(office: TestClient) {
  expect office.put("/fleet/robot-1", small_robot).status() == 200
  expect office.put("/fleet/truck-1", truck).status() == 200
}

pub fn shift(from: Str, to: Str, days: Str = every_day) -> Text {
  `{"days":` + days + `,"from":"` + from + `","to":"` + to + `"}`
}

// `unit` is the JSON of a unit that has no shifts.
pub fn put_shifts(office: TestClient, id: Str, unit: Str, shifts: [Text]) -> Reply {
  office.put("/fleet/{id}", `{"shifts":[` + shifts.join(",") + `],` + unit[1..])
}

// `of` is "" for the whole town, or as in "road lane". Times are as `written` takes them.
pub fn close(office: TestClient, id: Str, from: Str, to: Str, of: Str = "") -> Reply {
  form = json.object().put("from", written(from)).put("to", written(to))
  office.put("/closures/{id}", match of.cut(' ') {
    (field, some(name)) => form.put(field, name).finish()
    else => form.finish()
  })
}

// The clerk is the east ward's.
pub data Town { office: TestClient, clerk: TestClient, crew: TestClient }

pub fn open_town() -> Town {
  office = log_in("office")
  enter_map(office)
  enter_fleet(office)
  expect add_staff(office, "clerk", "east").status() == 201
  expect add_staff(office, "crew", none).status() == 201
  Town { office, clerk: log_in("clerk"), crew: log_in("crew") }
}

// It's Monday at 16:00, so the first visit will be on Tuesday from 09:00 to 11:00.
pub fn open_town_at_four() -> Town {
  town = open_town()
  wait_until("03-01T16:00")
  town
}

// ---- Time ----

// Takes a time in Kerala such as "03-02T11:00", and writes it as replies do.
pub fn written(day_and_time: Str) -> Text { "2027-{day_and_time}:00+05:30" }

// Stops in the middle of that minute's first second.
pub fn wait_until(day_and_time: Str) {
  moment = time.parse(written(day_and_time)) else panic("that's a time")
  wait(moment + 500ms - Clock.now())
}

// ---- Complaints and reports ----

pub fn complain(client: TestClient, manhole: Str) -> Reply {
  client.post("/complaints", json.object().put("manhole", manhole).finish())
}

// Complains about each manhole, a minute apart.
pub fn complain_in_turn(client: TestClient, manholes: Str) -> List<Reply> {
  manholes.words().map(manhole => {
    form = json.object().put("manhole", manhole).put("note", "Near {manhole}")
    entered = client.post("/complaints", form.finish())
    wait(1m)
    entered
  })
}

pub fn correct(client: TestClient, entered: Reply, manhole: Str) -> Reply {
  form = json.object().put("manhole", manhole)
  client.post("/complaints/{entered.text_at("id")}/correct", form.finish())
}

// Reports on the visit that the reply showed, even if its complaint has another by now.
pub fn report_shown(
  crew: TestClient,
  shown: Reply,
  finding: Str,
  also_clear: List<Text>? = none,
  seen_at: Str? = none,
  note: Str? = none,
) -> Reply {
  var form = json.object().put("finding", finding)
  if also_clear is some(given) { form = form.put("also_clear", given) }
  if seen_at is some(given) { form = form.put("seen_at", given) }
  if note is some(given) { form = form.put("note", given) }
  crew.post("/visits/{shown.text_at("visit.id")}/report", form.finish())
}

// Reports on the visit that the complaint has now.
pub fn report(
  crew: TestClient,
  entered: Reply,
  finding: Str,
  also_clear: List<Text> = [],
  seen_at: Str? = none,
) -> Reply {
  report_shown(crew, latest(crew, entered), finding, also_clear, seen_at)
}

pub fn report_clear(crew: TestClient, manhole: Str, seen_at: Str? = none) -> Reply {
  var form = json.object()
  if seen_at is some(given) { form = form.put("seen_at", given) }
  crew.post("/manholes/{manhole}/clear", form.finish())
}

// ---- Reading the book ----

// The complaint as it is now.
pub fn latest(client: TestClient, entered: Reply) -> Reply {
  client.get("/complaints/{entered.text_at("id")}")
}

// The open complaint that was entered last.
pub fn newest_complaint(client: TestClient) -> Reply {
  open = client.get("/complaints")
  client.get("/complaints/{open.text_at("items.{open.int_at("items.size") - 1}.id")}")
}

pub fn status_of(client: TestClient, entered: [Reply]) -> Text {
  entered.map(each => latest(client, each).text_at("status")).join(" ")
}

// The manholes of the open visits, in the order that they're listed.
pub fn planned(client: TestClient) -> Text {
  listed = client.get("/visits")
  List
    .filled_by(listed.int_at("visits.size"), at => listed.text_at("visits.{at}.manhole"))
    .join(" ")
}

// The visit that the reply showed, as it is now.
pub fn visit_of(client: TestClient, shown: Reply) -> Reply {
  client.get("/visits/{shown.text_at("visit.id")}")
}

// When the complaint's visit starts, as in "03-01T15:15".
pub fn start_of(client: TestClient, entered: Reply) -> Text {
  "{latest(client, entered).text_at("visit.booking.start")[5..16]}"
}

pub fn starts_of(client: TestClient, entered: [Reply]) -> Text {
  entered.map(each => start_of(client, each)).join(" ")
}

// When the complaint's visit starts and ends, as in "03-02T09:00 to 11:00".
pub fn span_of(client: TestClient, entered: Reply) -> Text {
  "{start_of(client, entered)} to {latest(client, entered).text_at("visit.booking.end")[11..16]}"
}

// As JSON.
pub fn expected_date(client: TestClient, ward: Str) -> Text {
  client.get("/wards/{ward}").json_at("expected_date")
}
