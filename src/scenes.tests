// Helpers for the tests that run the real server on a simulated network, disk and clock.
import json
import random
import server/scenarios { TestClient, anonymous, as_user }
import ./frames { Fingerprint, Frame }
import ./main
import ./sketches

pub fn with_server(scene: fn()) {
  scenarios.run(main.main, settings: ["ADMIN_NAME=root", "ADMIN_PASSWORD=root password"], scene)
}

pub fn log_in(name: Str) -> TestClient {
  as_user(name)
    .with_login(anonymous().post("/login", "name={name}&password={name}+password", :form))
}

// Has the admin add a member, and logs them in.
pub fn hire(name: Str, role: Str) -> TestClient {
  member = json.object().put("name", name).put("password", "{name} password").put("role", role)
  expect log_in("root").post("/members", member.finish()).status() == 201
  log_in(name)
}

// Uploads a sketch with its frames, and returns its id. The video is the title, and then each of
// the sketch's letters `width` times.
pub fn upload(archivist: TestClient, kind: Str, title: Str, sketch: Str, width: Size = 1) -> Text {
  video = title + sketch.char_list().map(letter => "{letter}".repeat(width)).join("")
  upload_frames(archivist, kind, title, video, sketches.fingerprints(sketch), width, title.size)
}

// Uploads a video whose frames take `width` bytes each from byte `first`, and returns its id.
pub fn upload_frames(
  archivist: TestClient,
  kind: Str,
  title: Str,
  video: [u8],
  fingerprints: [u64],
  width: Size = 1,
  first: Size = 0,
) -> Text {
  id = archivist.call_with_bytes("POST", "/files?kind={kind}&title={title}", video).text_at("id")
  frames = List.filled_by(fingerprints.size, i => Frame {
    fingerprint: Fingerprint { bits: fingerprints[i] },
    offset: first + i * width,
  })

  expect archivist.put("/files/{id}/frames", json.object().put("frames", frames).finish()).status()
    == 200
  id
}

// Returns different fingerprints for the frames from `start` to `end` of a recording.
pub fn footage(start: Int, end: Int) -> List<u64> {
  List.filled_by(end - start, i => u64(1 + start + i))
}

pub fn mark(
  archivist: TestClient,
  treat_as: Str,
  file: Str,
  start: Int,
  end: Int,
) -> scenarios.Reply {
  body = json.object().put("label", "Titles").put("treat_as", treat_as).put("file", file)
  archivist.post(
    "/marks",
    body.object("frames", json.object().put("start", start).put("end", end)).finish(),
  )
}

pub fn set_dub(archivist: TestClient, file: Str, is_dub: Bool) -> scenarios.Reply {
  archivist.put("/files/{file}/dub", json.object().put("is_dub", is_dub).finish())
}

// Returns bytes that don't repeat at any short distance. Each title gets its own.
pub fn video_of(title: Str, size: Size) -> List<u8> {
  var rng = random.new(u64(title.bytes.sum(letter => Int(letter))))
  List.filled_by(size, _ => u8(rng.below(256)))
}

// Uploads the title's video, with frames of `width` bytes from byte 0, and returns its id.
pub fn add(ann: TestClient, kind: Str, title: Str, frames: [u64], width: Size = 1) -> Text {
  upload_frames(ann, kind, title, video_of(title, frames.size * width), frames, width)
}

// Hires an archivist, who sets a policy that suits short sketches.
pub fn open_archive() -> TestClient {
  ann = hire("ann", "archivist")
  expect ann.put("/policy", `{"min_run":4,"max_mismatches":1,"common_in_files":4}`).status() == 200
  ann
}

// Begins a download, and reads nothing until `pause` is over. Returns the length that was declared,
// and the body that arrived. The server can send 64 KiB meanwhile.
pub fn download_with_pause(client: TestClient, path: Str, pause: fn()) -> (Int, List<u8>) {
  headers = client.headers.map(((name, value)) => "{name}: {value}\r\n").join("")
  request = "GET {path} HTTP/1.1\r\nhost: localhost\r\nconnection: close\r\n{headers}\r\n"
  first = scenarios.write_bytes_until("slow", request, 0s, _ => true).bytes()
  scenarios.wait(1s)
  pause()
  arrived = first + scenarios.write_bytes_until("slow", [], 5s, it => it.is_closed()).bytes()
  scenarios.close("slow")

  (head, body) = arrived.cut_bytes("\r\n\r\n")
  expect head.starts_with("HTTP/1.1 200")
  length = head.cut_bytes("content-length: ").1?.cut('\r').0.to_int()
  (length else panic("it has a length"), copy (body else panic("it has a body")))
}
