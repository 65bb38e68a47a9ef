// Helpers for the tests that run the real server on a simulated network, disk and clock.
import json
import server/scenarios { TestClient, anonymous, as_user }
import ./main

pub fn with_server(scene: fn()) {
  scenarios.run(main.main, settings: ["ADMIN_NAME=root", "ADMIN_PASSWORD=root password"], scene)
}

pub fn log_in(name: Str) -> TestClient {
  as_user(name)
    .with_login(anonymous().post("/login", "name={name}&password={name}+password", :form))
}

// Has the admin add a member, and logs them in.
pub fn hire(name: Str, role: Str) -> TestClient {
  member = json.object().put("name", name).put("password", "{name} password").put("role", role)
  expect log_in("root").post("/members", member.finish()).status() == 201
  log_in(name)
}

pub fn mark(
  archivist: TestClient,
  treat_as: Str,
  file: Str,
  start: Int,
  end: Int,
) -> scenarios.Reply {
  body = json.object().put("label", "Titles").put("treat_as", treat_as).put("file", file)
  archivist.post(
    "/marks",
    body.object("frames", json.object().put("start", start).put("end", end)).finish(),
  )
}

pub fn set_dub(archivist: TestClient, file: Str, is_dub: Bool) -> scenarios.Reply {
  archivist.put("/files/{file}/dub", json.object().put("is_dub", is_dub).finish())
}

// Hires an archivist, who sets a policy that suits short sketches.
pub fn open_archive() -> TestClient {
  ann = hire("ann", "archivist")
  expect ann.put("/policy", `{"min_run":4,"max_mismatches":1,"common_in_files":4}`).status() == 200
  ann
}

// Begins a download, and reads nothing until `pause` is over. Returns the length that was declared,
// and the body that arrived. The server can send 64 KiB meanwhile.
pub fn download_with_pause(client: TestClient, path: Str, pause: fn()) -> (Int, List<u8>) {
  headers = client.headers.map(((name, value)) => "{name}: {value}\r\n").join("")
  request = "GET {path} HTTP/1.1\r\nhost: localhost\r\nconnection: close\r\n{headers}\r\n"
  first = scenarios.write_bytes_until("slow", request, 0s, _ => true).bytes()
  scenarios.wait(1s)
  pause()
  arrived = first + scenarios.write_bytes_until("slow", [], 5s, it => it.is_closed()).bytes()
  scenarios.close("slow")

  (head, body) = arrived.cut_bytes("\r\n\r\n")
  expect head.starts_with("HTTP/1.1 200")
  length = head.cut_bytes("content-length: ").1?.cut('\r').0.to_int()
  (length else panic("it has a length"), copy (body else panic("it has a body")))
}
