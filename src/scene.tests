// Helpers for the tests that run the real server on a simulated network, disk and clock.
import json
import server/scenarios { Reply, TestClient, anonymous, as_user }
import ./main

pub fn with_server(scene: fn()) {
  scenarios.run(
    main.main,
    settings: ["LEAD_EMAIL=lead@example.com", "LEAD_PASSWORD=lead password"],
    scene,
  )
}

pub fn try_login(name: Str, password: Str) -> Reply {
  login = json.object().put("name", "{name}@example.com").put("password", password)
  anonymous().post("/login", login.finish())
}

pub fn log_in(name: Str) -> TestClient {
  as_user(name).with_login(try_login(name, "{name} password"))
}

pub fn add_host(lead: TestClient, name: Str) -> Reply {
  lead.post("/hosts", json.object().put("name", name).finish())
}
