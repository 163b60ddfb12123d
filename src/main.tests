// These tests run the real server on a simulated network, disk and clock. Each begins on Monday
// 2027-03-01, just after 14:30 in Kerala.
import json
import server/scenarios { Reply, TestClient, anonymous, as_user }

with scenarios

fn with_server(scene: fn()) {
  scenarios.run(main, settings: ["OFFICE_NAME=office", "OFFICE_PASSWORD=office password"], scene)
}

fn log_in(name: Str) -> TestClient {
  as_user(name)
    .with_login(anonymous().post("/login", "name={name}&password={name}+password", :form))
}

test "the office names a ward, and a stranger can't" {
  with_server(() => {
    office = log_in("office")
    expect office.put("/wards/east", `{"name":"കിഴക്കേക്കോട്ട"}`).text_at("name") == "കിഴക്കേക്കോട്ട"
    expect office.put("/wards/east", `{"name":""}`).status() == 400
    expect anonymous().put("/wards/east", `{"name":"East"}`).status() == 401
  })
}

fn add_staff(office: TestClient, name: Str, ward: Str?) -> Reply {
  form = json.object().put("name", name).put("password", "{name} password")
  office.post("/staff", match ward {
    some(id) => form.put("job", "clerk").put("ward", id).finish()
    none => form.put("job", "crew").finish()
  })
}

test "the office adds and dismisses staff" {
  with_server(() => {
    office = log_in("office")
    expect add_staff(office, "meera", "east").status() == 400
    expect office.put("/wards/east", `{"name":"East"}`).status() == 200
    id = add_staff(office, "meera", "east").text_at("id")
    expect add_staff(office, "meera", none).status() == 409
    expect office.get("/staff").text_at("staff.0.ward") == "east"

    meera = log_in("meera")
    expect add_staff(meera, "friend", none).status() == 403
    expect office.delete("/staff/{id}").status() == 204
    expect meera.post("/logout", "").status() == 401
    expect office.get("/staff").int_at("staff.size") == 0
  })
}

test "a crew replaces the password that the office gave it" {
  with_server(() => {
    expect add_staff(log_in("office"), "crew", none).status() == 201
    change = `{"old_password":"crew password","new_password":"only we know this"}`
    expect log_in("crew").post("/password", change).status() == 200
    expect anonymous().post("/login", "name=crew&password=crew+password", :form).status() == 401
    expect anonymous().post("/login", "name=crew&password=only+we+know+this", :form).status() == 200
  })
}
