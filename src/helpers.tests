// What the scenes share. A scene runs the real server on a simulated network, disk and clock, and
// starts on Monday 2027-03-01, just after 09:00 UTC.
import json
import server/scenarios { TestClient, anonymous, as_user }
import ./main

pub fn with_server(scene: fn()) { scenarios.run(main.main, scene) }

pub fn sign_up(name: Str) -> TestClient {
  as_user(name).with_login(anonymous().post("/join", "name={name}&password={name}+password", :form))
}

pub fn log_in(name: Str) -> TestClient {
  as_user(name)
    .with_login(anonymous().post("/login", "name={name}&password={name}+password", :form))
}

// A request's body that gives a partner's hours.
pub fn hours_in(time_zone: Str, quiet_from: Str = "23:00", quiet_until: Str = "07:00") -> Text {
  hours = json.object()
    .put("time_zone", time_zone)
    .put("quiet_from", quiet_from)
    .put("quiet_until", quiet_until)
  json.object().object("hours", hours).finish()
}
