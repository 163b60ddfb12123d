// Tests of every route at once. The scenes for each topic are in scenes/.
import json
import server/access_test { Customer }
import server/request_search
import server/scenarios
import ./scenes/helpers {
  add_staff, close, complain, correct, enter_fleet, enter_map, log_in, put_shifts, report,
  report_clear, shift,
}

with scenarios

// Runs the real server on a simulated network, disk and clock, which begins on Monday 2027-03-01,
// just after 14:30 in Kerala.
pub fn with_server(scene: fn()) {
  scenarios.run(main, settings: ["OFFICE_NAME=office", "OFFICE_PASSWORD=office password"], scene)
}

// The town is the only customer, so each call adds more of its staff, and sends each route a
// request that works.
fn set_up_staff(name: Str) -> Customer {
  office = log_in("office")
  enter_map(office)
  enter_fleet(office)
  for (job, ward) in [("clerk", some("east")), ("crew", none)] {
    expect add_staff(office, "{name}-{job}", ward).status() == 201
  }

  for day in "mon tue wed thu fri sat sun".words() {
    shifts = [shift("08:00", "20:00", "[\"{day}\"]"), shift("20:00", "22:00")]
    expect put_shifts(office, "police", `{"kind":"traffic_team"}`, shifts).status() == 200
  }

  for (id, of) in [("town", ""), ("lane", "road lane"), ("police", "unit police")] {
    expect close(office, id, "03-20T00:00", "03-21T00:00", of).status() == 200
  }

  same = json.object()
    .put("old_password", "{name}-crew password")
    .put("new_password", "{name}-crew password")
  expect log_in("{name}-crew").post("/password", same.finish()).status() == 200

  (clerk, crew) = (log_in("{name}-clerk"), log_in("{name}-crew"))
  entered = complain(clerk, "A")
  for manhole in ["B", "A"] { expect correct(clerk, entered, manhole).status() == 200 }
  expect report(crew, entered, "blocked_downstream").status() == 201
  expect report_clear(crew, "B").status() == 201
  Customer {
    people: [office, crew, clerk],
    refused: [
      (crew, "PUT DELETE /*"),
      (crew, "/staff/*"),
      (
        clerk,
        "POST PUT DELETE /* except /complaints /complaints/:id/correct /login /logout /password",
      ),
      (clerk, "/staff/*"),
    ],
  }
}

test "each route refuses those who may not use it" {
  set_time_limit(5m)
  access_test.run(with_server, set_up_staff, [:shared("/*")])
}

test "no sequence of requests breaks a rule" (seed: request_search.Seed) {
  set_time_limit(5m)
  request_search.run(with_server, seed, set_up_staff)
}
