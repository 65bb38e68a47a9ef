// Runs the built server, for what a simulation can't show: real sockets and files, and the longest
// files that it takes.
//
// It starts in an empty folder, with the program's path in PROGRAM and its address in URL.
import exec
import io
import json { Json }
import settings
import web

data Login is Json { name: Text, password: Text }
data Session is Json { token: Text }
data Uploaded is Json { id: Text }
data Checked is Json { is_damaged: Bool }
data Totals is Json { traced: Int, ambiguous: Int, untraced: Int }
data Trace is Json { totals: Totals }
data Uses is Json { uses: List<json.RawJson> }
data Survivors is Json { unique_frames: Int }
data Clip is Json { file: Text }
data Piece is Json { clip: Clip }
data Pull is Json { pieces: List<Piece> }

const max_frames = 1_000_000
const shot_frames = 1_000

// The source's frame i is 200 bytes of text that name it, so a download shows where it's from.
fn source_bytes(start: Int, end: Int) -> Text {
  List.filled_by(end - start, i => (start + i).zero_pad(200)).join("")
}

fn source_fingerprint(frame: Int) -> u64 { u64(frame + 1) *% 0x2545_f491_4f6c_dd1d }

// The program has the source's shots in reverse order, each with a caption over three frames. Its
// first shot, in place of the source's last, is found nowhere else.
fn program_fingerprint(frame: Int) -> u64 {
  (shot, at) = (frame / shot_frames, frame % shot_frames)
  if shot == 0 or 100 <= at < 103 { return source_fingerprint(max_frames + frame) }
  source_fingerprint(max_frames - (shot + 1) * shot_frames + at)
}

const admin = Login { name: "root", password: "a long password" }

// Starts the server, and waits until it says that it's ready.
fn start() -> exec.Child {
  program = settings.program("PROGRAM") else panic("PROGRAM isn't set")
  options = exec.Start {
    output: :pipe,
    error: :inherit,
    overrides: exec.any_environment(),
    env: [
      exec.Variable { name: "ADMIN_NAME", value: admin.name },
      exec.Variable { name: "ADMIN_PASSWORD", value: admin.password },
    ],
  }

  :started(server) = exec.start(program, options) else panic("the server didn't start")
  if Exec.stream(server, :output)?.next() is none { panic("the server didn't start") }
  server
}

fn sign_in() -> web.Client {
  url = settings.url("URL") else panic("URL isn't set")
  var api = web.Client { site: web.site(url), timeout: 5m }
  token = api.post_json<Session>("/login", json.encode(admin)).token
  api.auth = web.bearer_from_secret(copy token, url)
  api
}

fn check(holds: Bool, what: Literal) {
  if not holds { panic(what) }
}

fn upload(api: web.Client, kind: Str, video: Str) -> Text {
  api.post("/files?kind={kind}&title=Longest", :bytes("video/mp4", video)).parse_json<Uploaded>().id
}

fn put_frames(
  api: web.Client,
  id: Str,
  count: Int,
  width: Int,
  fingerprint: fn(Int) -> u64,
) -> u16? {
  frames = List.filled_by(
    count,
    i => "\{\"fingerprint\":\"{fingerprint(i).hex(16)}\",\"offset\":{i * width}}",
  )
  body = "\{\"frames\":[{frames.join(",")}]}"
  api.send("/files/{id}/frames", web.Request {
    method: "PUT",
    body: :bytes("application/json", body),
  }).status()
}

// Each has as many frames as a file may.
data Longest { source: Text, program: Text }

fn upload_longest(api: web.Client) -> Longest {
  source = upload(api, "source", source_bytes(0, max_frames))
  program = upload(api, "program", "p".repeat(max_frames + 1))
  check(upload(api, "program", "p".repeat(max_frames + 1)) == program, "a repeat made a new file")
  check(
    put_frames(api, source, max_frames, 200, source_fingerprint) == some(200),
    "source's frames",
  )
  check(
    put_frames(api, program, max_frames, 1, program_fingerprint) == some(200),
    "program's frames",
  )
  check(
    put_frames(api, program, max_frames + 1, 1, source_fingerprint) == some(400),
    "too many frames",
  )
  check(io.list_names("data/videos").size == 2, "a repeat's video was left behind")
  Longest { source, program }
}

fn check_longest_reports(api: web.Client, longest: Longest) {
  Longest { source, program } = longest
  totals = api.get_json<Trace>("/files/{program}/trace").totals
  check(totals == Totals { traced: 999_000, ambiguous: 0, untraced: 1_000 }, "wrong trace")
  check(api.get_json<Uses>("/files/{source}/uses").uses.size == 999, "wrong uses")
  for id in [source, program] {
    check(api.get_json<Survivors>("/files/{id}/unique").unique_frames == 1_000, "wrong survivors")
  }
}

fn check_longest_videos(api: web.Client, longest: Longest) {
  passage = api.get("/files/{longest.program}/passage/video?start=1050&end=2000").text()
  check(passage == source_bytes(998_050, 999_000), "wrong passage")
  checked = api.post("/files/{longest.source}/check", :empty).parse_json<Checked>()
  check(not checked.is_damaged, "a sound video failed its check")
}

// This program has all of the longest source in reverse order, in shots that are just long enough
// to match.
fn check_longest_pull(api: web.Client, source: Str) {
  (shot_size, shots) = (25, max_frames / 25)
  id = upload(api, "program", "m".repeat(max_frames))
  status = put_frames(api, id, max_frames, 1, frame => {
    source_fingerprint(max_frames - (frame / shot_size + 1) * shot_size + frame % shot_size)
  })

  check(status == some(200), "montage's frames")
  listed = api.get("/files/{id}/pull?start=0&end={max_frames}&handles=1").text()
  pieces = json.decode<Pull>(listed).pieces
  check(pieces.size == shots, "wrong number of pieces")
  check(pieces.all(piece => piece.clip.file == source), "a piece wasn't from the source")

  tar = api.request("/files/{id}/pull/video?start=0&end={max_frames}&handles=1", web.Request {
    max_body: 1 << 30,
  }).body

  names = exec.output("tar -xvf -", exec.Start { input_permit: exec.any_input() }, input: tar)
  check(names.lines().size == 1 + shots, "wrong number of clips")
  check(io.read_text("pull.json") == listed, "wrong list")
  for number in 1..=shots {
    start = max_frames - number * shot_size
    clip = source_bytes(max(start - 1, 0), min(start + shot_size + 1, max_frames))
    check(io.read_text("./{number.zero_pad(4)}") == clip, "wrong clip")
  }
}

// This program is one shot of a million frames. Its original has every other 25 of them, and a dub
// that's bulkier has them all.
fn check_longest_dub(api: web.Client) {
  (first, shot_size) = (2 * max_frames, 25)
  program = upload(api, "program", "q".repeat(max_frames))
  original = upload(api, "source", "o".repeat(max_frames))
  dub = upload(api, "source", "d".repeat(2 * max_frames))
  statuses = [
    put_frames(api, program, max_frames, 1, frame => source_fingerprint(first + frame)),
    put_frames(api, dub, max_frames, 2, frame => source_fingerprint(first + frame)),
    put_frames(api, original, max_frames, 1, frame => {
      if frame / shot_size % 2 == 0 { source_fingerprint(first + frame) } else { 0 }
    }),
    api.send("/files/{dub}/dub", web.Request {
      method: "PUT",
      body: :bytes("application/json", `{"is_dub":true}`),
    }).status(),
  ]

  check(statuses.all(status => status == some(200)), "dub's frames or flag")
  pieces = api.get_json<Pull>("/files/{program}/pull?start=0&end={max_frames}").pieces
  check(pieces.size == max_frames / shot_size, "wrong number of pieces with a dub")
  for i, piece in pieces {
    check(piece.clip.file == (if i % 2 == 0 { original } else { dub }), "wrong source with a dub")
  }

  passage = api.get("/files/{program}/passage/video?start=0&end={shot_size}").text()
  check(passage == "o".repeat(shot_size), "a passage wasn't from its original")
}

// The same still in two files is refused after about nine minutes.
fn check_long_still(api: web.Client) {
  ids = [upload(api, "source", "s".repeat(15_000)), upload(api, "program", "t".repeat(15_000))]
  for id in ids {
    check(put_frames(api, id, 15_000, 1, _ => 7) == some(200), "still's frames")
  }

  paths: List<Url> = [
    "/files/{ids[1]}/passage?start=0&end=10",
    "/files/{ids[1]}/pull?start=0&end=10",
    "/files/{ids[1]}/pull/video?start=0&end=10",
  ]

  for path in paths {
    reply = api.send(path, web.Request {})
    check(reply.status() == some(422), "a long still wasn't refused")
  }
}

fn main() {
  var server = start()
  api = sign_in()
  longest = upload_longest(api)

  // It's all really on the disk.
  _ = exec.stop(server, :kill, 0s)
  server = start()

  check_longest_reports(api, longest)
  check_longest_videos(api, longest)
  check_longest_pull(api, longest.source)
  check_longest_dub(api)
  check_long_still(api)
  check(exec.stop(server, :term, 10s) is :exited(0), "the server didn't stop cleanly")
}
