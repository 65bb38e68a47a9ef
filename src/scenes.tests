// Helpers for the tests that run the real server on a simulated network, disk and clock.
import json
import server/scenarios { TestClient, anonymous, as_user }
import ./main

pub fn with_server(scene: fn()) {
  scenarios.run(main.main, settings: ["ADMIN_NAME=root", "ADMIN_PASSWORD=root password"], scene)
}

pub fn log_in(name: Str) -> TestClient {
  as_user(name)
    .with_login(anonymous().post("/login", "name={name}&password={name}+password", :form))
}

// Has the admin add a member, and logs them in.
pub fn hire(name: Str, role: Str) -> TestClient {
  member = json.object().put("name", name).put("password", "{name} password").put("role", role)
  expect log_in("root").post("/members", member.finish()).status() == 201
  log_in(name)
}

pub fn mark(
  archivist: TestClient,
  treat_as: Str,
  file: Str,
  start: Int,
  end: Int,
) -> scenarios.Reply {
  body = json.object().put("label", "Titles").put("treat_as", treat_as).put("file", file)
  archivist.post(
    "/marks",
    body.object("frames", json.object().put("start", start).put("end", end)).finish(),
  )
}

// Hires an archivist, who sets a policy that suits short sketches.
pub fn open_archive() -> TestClient {
  ann = hire("ann", "archivist")
  expect ann.put("/policy", `{"min_run":4,"max_mismatches":1,"common_in_files":4}`).status() == 200
  ann
}
