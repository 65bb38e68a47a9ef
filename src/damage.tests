// What the archive says and sends while some of its videos are damaged.
import file_details
import server/scenarios { TestClient, remove_file, write_file }
import ./replies { extents_at, is_refused_as_damaged, sources_in }
import ./scenes { hire, with_server }
import ./tapes { footage, upload_frames }

with scenarios

// A tape, a proxy of it at half the size, and a program that has their frames 10 to 90.
data Shelf { ann: TestClient, tape: Text, proxy: Text, news: Text }

const tape_video: List<u8> = List.filled_by(200, i => u8(i))
const proxy_video: List<u8> = List.filled_by(100, i => u8(255 - i))

fn Shelf.new() -> Shelf {
  ann = hire("ann", "archivist")
  tape = upload_frames(ann, "source", "Tape", tape_video, footage(0, 100), width: 2).id
  proxy = upload_frames(ann, "source", "Proxy", proxy_video, footage(0, 100)).id
  news = upload_frames(ann, "program", "News", "n".repeat(80), footage(10, 90)).id
  Shelf { ann, tape, proxy, news }
}

fn path_of(id: Str) -> Text { "data/videos/{id}" }

fn Shelf.unique(self, id: Str) -> List<Text> {
  extents_at(@ann.get("/files/{id}/unique"), "passages")
}

fn Shelf.check(self, id: Str) -> scenarios.Reply { @ann.post("/files/{id}/check", "") }

fn Shelf.checked_at(self, id: Str) -> Text { @ann.get("/files/{id}").json_at("checked_at") }

fn Shelf.overwrite_tape(self) { write_file(path_of(@tape), concat([tape_video[..199], "?"])) }

fn Shelf.upload_tape(self) -> scenarios.Reply {
  @ann.call_with_bytes("POST", "/files?kind=source&title=Tape", tape_video)
}

fn Shelf.damaged_ids(self) -> List<Text> {
  [@tape, @proxy, @news].filter(id => @ann.get("/files/{id}").json_at("is_damaged") == "true")
}

// Lists the sources of the program's first 40 frames, and whether each is damaged.
fn Shelf.sources(self) -> List<(Text, Bool)> {
  sources_in(@ann.get("/files/{@news}/passage?start=0&end=40"))
}

// Downloads those frames.
fn Shelf.download(self) -> scenarios.Reply {
  @ann.get("/files/{@news}/passage/video?start=0&end=40")
}

fn Shelf.expect_all_sound(self) {
  expect @download().bytes() == tape_video[20..100]
  expect @sources() == [(@tape, false), (@proxy, false)]
  expect @damaged_ids() == []
  for id in [@tape, @proxy, @news] { expect @unique(id) == [] }
}

fn Shelf.expect_tape_damaged(self) {
  expect @download().status() == 200 and @download().bytes() == proxy_video[10..50]
  expect @sources() == [(@proxy, false), (@tape, true)]
  expect @damaged_ids() == [@tape]
  expect @unique(@proxy) == ["0..10 at 0..10", "90..100 at 90..100"]
  expect @unique(@tape) == [] and @unique(@news) == []
  for client in [@ann, @ann.with_header("range", "bytes=0-1")] {
    expect is_refused_as_damaged(client.get("/files/{@tape}/video"))
  }

  expect @ann.get("/files/{@news}/trace").int_at("totals.ambiguous") == 80
}

test "a proxy takes the place of its tape for as long as the tape is cut short" {
  with_server(() => {
    shelf = Shelf()
    shelf.expect_all_sound()
    write_file(path_of(shelf.tape), tape_video[..25])
    shelf.expect_tape_damaged()
    for id in [shelf.tape, shelf.proxy, shelf.news] { expect shelf.checked_at(id) == "null" }
    write_file(path_of(shelf.tape), tape_video)
    shelf.expect_all_sound()
  })
}

test "a program is the only copy once its sources' videos are gone" {
  with_server(() => {
    shelf = Shelf()
    for id in [shelf.tape, shelf.proxy] { remove_file(path_of(id)) }
    expect shelf.unique(shelf.news) == ["0..80 at 0..80"]
    expect shelf.unique(shelf.tape) == ["0..10 at 0..20", "90..100 at 180..200"]
    expect shelf.unique(shelf.proxy) == ["0..10 at 0..10", "90..100 at 90..100"]
    expect shelf.sources() == [(shelf.tape, true), (shelf.proxy, true)]
    expect is_refused_as_damaged(shelf.download())
  })
}

test "a check finds damage that kept the size, and that outlasts a power failure" {
  with_server(() => {
    shelf = Shelf()
    shelf.overwrite_tape()
    shelf.expect_all_sound()

    checked = shelf.check(shelf.tape)
    expect checked.status() == 200 and checked.json_at("is_damaged") == "true"
    expect checked.is_time_near("checked_at", 0s)
    shelf.expect_tape_damaged()

    scenarios.power_loss()
    scenarios.start([])
    expect shelf.ann.get("/files/{shelf.tape}").body == checked.body
    shelf.expect_tape_damaged()
  })
}

test "uploading a file's bytes again makes up for a failed check" {
  with_server(() => {
    shelf = Shelf()
    shelf.overwrite_tape()
    checked_at = shelf.check(shelf.tape).json_at("checked_at")
    scenarios.wait(1m)

    again = shelf.upload_tape()
    expect again.status() == 200 and again.text_at("id") == shelf.tape
    expect again.json_at("is_damaged") == "false" and again.json_at("checked_at") == checked_at
    expect shelf.ann.get("/files/{shelf.tape}").body == again.body
    shelf.expect_all_sound()
  })
}

test "a video that's put back after a failed check is damaged until it's checked again" {
  with_server(() => {
    shelf = Shelf()
    shelf.overwrite_tape()

    // A check reads the video each time, even if it repeats a key.
    keyed = Shelf { ..shelf, ann: shelf.ann.with_header("idempotency-key", "k") }
    first = keyed.check(shelf.tape)
    write_file(path_of(shelf.tape), tape_video)
    shelf.expect_tape_damaged()

    second = keyed.check(shelf.tape)
    expect second.json_at("is_damaged") == "false"
    expect second.text_at("checked_at") > first.text_at("checked_at")
    shelf.expect_all_sound()
  })
}

test "a check needs an archivist and a file, but no frames" {
  with_server(() => {
    ann = hire("ann", "archivist")
    bare = ann.call_with_bytes("POST", "/files?kind=source&title=Bare", "abcd").text_at("id")
    path = "/files/{bare}/check"
    expect scenarios.anonymous().post(path, "").status() == 401
    expect hire("pat", "producer").post(path, "").status() == 403
    expect ann.post("/files/unknown/check", "").status() == 404

    checked = ann.post(path, "")
    expect checked.status() == 200 and checked.json_at("is_damaged") == "false"
    expect checked.is_time_near("checked_at", 0s)
  })
}

test "a damaged file can be given frames, and the reply says that it's damaged" {
  with_server(() => {
    shelf = Shelf()
    remove_file(path_of(shelf.tape))
    frames = `{"frames":[{"fingerprint":"0000000000000001","offset":0}]}`
    expect shelf.ann.put("/files/{shelf.tape}/frames", frames).json_at("is_damaged") == "true"
    expect shelf.ann.put("/files/{shelf.proxy}/frames", frames).json_at("is_damaged") == "false"
  })
}

test "a video that the disk can't look up is damaged, and stops no report" {
  with_server(() => {
    shelf = Shelf()
    remove_file(path_of(shelf.tape))
    file_details.make_symlink("loop", "data/videos/loop")
    file_details.make_symlink("loop", "data/videos/{shelf.tape}")
    since = scenarios.checkpoint()
    shelf.expect_tape_damaged()
    expect since.was_logged("couldn't look up a video")
  })
}
