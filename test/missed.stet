// Runs the built server's missed-visit job with the map, the fleet, the closures and the backlog at
// their quotas. That job has no route, so this saves a town as it was four weeks ago, and starts
// the server on it.
import exec
import json { Json }
import settings
import system { HiddenSetting }
import time
import web
import server/members
import server/saved_state { Tx }
import /src/book { Complaint, Note }
import /src/diary { Span }
import /src/hours { Weekday, Window }
import /src/local_time
import /src/planning
import /src/searches
import /src/state { database, office_role, State }
import /src/town { Closure, Kind, Manhole, Road, Robot, Unit, Ward }

const sewers = 1_000
const manholes_per_sewer = 50

type FourWeeksAgo {}

FourWeeksAgo is Clock {
  fn now(self) -> Moment { Clock.now() - 24h * 28 }
  forward monotonic, monotonic_micros
}

// Sets every variable to "the office", which is then the account's name and its password.
type OfficeSettings {}

OfficeSettings is Env {
  fn get(self, _name: Literal) -> Setting? { "the office" }
  fn get_hidden(self, name: Literal) -> HiddenSetting? { HiddenSetting.of(try @get(name)) }
  forward get_any, args, names
}

// Planning is slowest when the sewers are separate, and the road has many windows but room for only
// one visit a day.
fn fill_town(edit state: State, edit tx: Tx) {
  window = Window { days: copy Weekday.all[..], opens: 9 * 60, length: 120 }
  state.roads.put("r", Road { name: "R", hours: List.filled(28, window), needs_traffic_help: true })
  state.wards.put("w", Ward { name: "W" })
  robot = Kind.robot(Robot { min_opening_mm: 500, max_depth_mm: 6_000 })
  for at, kind in List.filled(98, robot) + [:truck, :traffic_team] {
    shifts = List.filled_by(28, n => Window { ..window, opens: n * 50 + at % 40, length: 55 })
    state.units.put("u{at}", Unit { kind, in_service: true, shifts })
  }

  // Each unit has two service days, which are still to come.
  for n in 0..200 {
    start = local_time.minute_of(tx.now) + (30 + n) * 1_440
    span = Span { start, end: start + 1_440 }
    state.closures.put("c{n}", Closure { scope: :unit("u{n % 100}"), span, note: "" })
  }

  note = Note.of("മ".repeat(1_000)) else panic("that's the longest note")
  for sewer in 0..sewers {
    invariant every id: Text {
      if (old state).complaints.row(id) is some(earlier) {
        state.complaints.row(id) == some(earlier)
      }
    }

    for n in 0..manholes_per_sewer {
      state.manholes.put("m{sewer}-{n}", Manhole {
        ward: "w",
        road: "r",
        opening_mm: 600,
        depth_mm: 3_000,
        work_minutes: 120,
        drains_to: if n + 1 < manholes_per_sewer { "m{sewer}-{n + 1}" } else { none },
      })
    }

    state.complaints.insert(tx.new_id(), Complaint {
      manhole: "m{sewer}-0",
      note,
      entered_by: tx.user_id,
      entered_at: tx.now,
      waiting_since: tx.now,
      trail: searches.fresh(state, "m{sewer}-0"),
    })
  }

  planning.replan(edit state, edit tx)
}

fn save_old_town() {
  with Clock = FourWeeksAgo {}, saved_state.Store = database.open(), Env = OfficeSettings {} {
    members.add_admin_from_env_with("NAME", "PASSWORD", database, office_role, (draft, _) => {
      fill_town(edit draft.state, edit draft.tx)
    })

    database.close()
  }
}

data Session is Json { token: Text }
data Booking is Json { end: Text }
data Visit is Json { booking: Booking }
data Visits is Json { visits: List<Visit> }

fn main() {
  began = Clock.now()
  save_old_town()

  program = settings.program("PROGRAM") else panic("PROGRAM isn't set")
  options = exec.Start { output: :pipe, error: :inherit, overrides: exec.any_environment() }
  :started(server) = exec.start(program, options) else panic("the server didn't start")
  if Exec.stream(server, :output)?.next() is none { panic("the server didn't start") }

  url = settings.url("URL") else panic("URL isn't set")
  var api = web.Client { site: web.site(url) }
  token = api.post_json<Session>("/login", `{"name":"the office","password":"the office"}`).token
  api.auth = web.bearer_from_secret(copy token, url)

  for _ in 0..100 {
    visits = api.get_json<Visits>("/visits").visits
    if visits.size != sewers { panic("a visit is lost") }
    if visits.all(visit => time.parse(visit.booking.end) is some(end) and end + 12h > began) {
      if exec.stop(server, :term, 10s) is not :exited(0) { panic("the server didn't stop cleanly") }
      return
    }

    _ = Timer.sleep(300ms)
  }

  panic("the missed visits weren't booked again")
}
