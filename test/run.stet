// A check of the built server, on real sockets and files. It starts in an empty folder, with the
// program's path in PROGRAM, a free port in PORT, and its address in URL.
import exec
import json { Json }
import settings
import web

data Session is Json { token: Text }
data Visit is Json { id: Text, manhole: Text, status: Text, complaint_count: Int }
data Visits is Json { visits: List<Visit> }

// Starts the server, and waits until it says that it's ready.
fn start() -> exec.Child {
  program = settings.program("PROGRAM") else panic("PROGRAM isn't set")
  options = exec.Start {
    output: :pipe,
    error: :inherit,
    overrides: exec.any_environment(),
    settings: [
      exec.EnvVar { name: "OFFICE_NAME", value: "office" },
      exec.EnvVar { name: "OFFICE_PASSWORD", value: "a long password" },
    ],
  }

  :started(server) = exec.start(program, options) else panic("the server didn't start")
  if Exec.stream(server, :output)?.next() is none { panic("the server didn't start") }
  server
}

fn put(api: web.Client, table_name: Str, id: Str, body: Str) {
  _ = api.request("/{table_name}/{id}", web.Request { method: "PUT", body: :json(body) })
}

fn main() {
  url = settings.url("URL") else panic("URL isn't set")
  var api = web.Client { site: web.site(url) }, server = start()
  token = api.post_json<Session>("/login", `{"name":"office","password":"a long password"}`).token
  api.auth = web.bearer_from_secret(copy token, url)

  hours = `[{"days":["mon"],"from":"09:00","to":"17:00"}]`
  put(api, "roads", "lane", `{"name":"Lane","needs_traffic_help":false,"hours":` + hours + `}`)
  put(api, "wards", "east", `{"name":"East"}`)
  put(api, "fleet", "robot", `{"kind":"robot","min_opening_mm":500,"max_depth_mm":6000}`)
  put(api, "fleet", "truck", `{"kind":"truck"}`)
  manhole = `{"ward":"east","road":"lane","opening_mm":600,"depth_mm":3000`
  put(api, "manholes", "J", manhole + `}`)
  for id in ["A", "B"] {
    put(api, "manholes", id, manhole + `,"drains_to":"J"}`)
    longest = json.object().put("manhole", id).put("note", "മ".repeat(1_000)).finish()
    _ = api.post("/complaints", :json(longest))
  }

  booked = api.get_json<Visits>("/visits").visits
  if booked is not [Visit { manhole: "J", status: "booked", complaint_count: 2, .. }] {
    panic("the complaints don't share a booked visit")
  }

  // The visit is really on the disk.
  _ = exec.stop(server, :kill, 0s)
  server = start()
  if api.get_json<Visits>("/visits").visits != booked { panic("the visit is lost") }
  if exec.stop(server, :term, 10s) is not :exited(0) { panic("the server didn't stop cleanly") }
}
