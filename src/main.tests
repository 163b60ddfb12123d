// These tests run the real server on a simulated network, disk and clock. Each begins on Monday
// 2027-03-01, just after 14:30 in Kerala.
import server/scenarios { TestClient, anonymous, as_user }

with scenarios

fn with_server(scene: fn()) {
  scenarios.run(main, settings: ["OFFICE_NAME=office", "OFFICE_PASSWORD=office password"], scene)
}

fn log_in(name: Str) -> TestClient {
  as_user(name)
    .with_login(anonymous().post("/login", "name={name}&password={name}+password", :form))
}

test "the office names a ward, and a stranger can't" {
  with_server(() => {
    office = log_in("office")
    expect office.put("/wards/east", `{"name":"കിഴക്കേക്കോട്ട"}`).text_at("name") == "കിഴക്കേക്കോട്ട"
    expect office.put("/wards/east", `{"name":""}`).status() == 400
    expect anonymous().put("/wards/east", `{"name":"East"}`).status() == 401
  })
}
