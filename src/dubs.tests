// What flagging a source as a dub changes, and what it leaves alone.
import tasks
import server/scenarios { Reply, TestClient, anonymous, remove_file }
import ./replies { extents_at, pieces_in }
import ./scenes { hire, set_dub, with_server }
import ./tapes { add, footage, video_of }
import ./tar

with scenarios

// A tape, a bulkier copy of its middle, and a program that has more of the tape than the copy does.
data Shelf { ann: TestClient, harbor: Text, bulky: Text, news: Text }

const harbor_frames: List<u64> = footage(0, 200)
const harbor_video: List<u8> = video_of("Harbor", 800)
const copy_video: List<u8> = video_of("Copy", 1_000)

fn add_copy(ann: TestClient) -> Text {
  add(ann, "source", "Copy", harbor_frames[40..140], width: 10).id
}

fn Shelf.new() -> Shelf {
  ann = hire("ann", "archivist")
  Shelf {
    ann,
    harbor: add(ann, "source", "Harbor", harbor_frames, width: 4).id,
    bulky: add_copy(ann),
    news: add(ann, "program", "News", harbor_frames[20..170]).id,
  }
}

fn Shelf.flag(self, id: Str) { expect is_dub(set_dub(@ann, id, true)) }

fn Shelf.get(self, id: Str, route: Str) -> Reply { @ann.get("/files/{id}/{route}") }

fn is_dub(described: Reply) -> Bool { described.json_at("is_dub") == "true" }

// Returns `is_dub` as `GET /files` has it, for each file.
fn Shelf.flags(self) -> List<Text> {
  listed = @ann.get("/files")
  List.filled_by(listed.int_at("files.size"), i => listed.json_at("files.{i}.is_dub"))
}

fn lose_video(id: Str) { remove_file("data/videos/{id}") }

fn Shelf.title(self, id: Str) -> Text { @ann.get("/files/{id}").text_at("title") }

// Lists the sources of a passage, each with its title and what's wrong with it.
fn Shelf.sources(self, program: Str, query: Str) -> List<Text> {
  listed = @get(program, "passage?{query}")
  List.filled_by(listed.int_at("sources.size"), i => {
    notes = ["dub", "damaged"].filter(note => listed.json_at("sources.{i}.is_{note}") == "true")
    ([@title(listed.text_at("sources.{i}.file"))] + notes.map(note => "{note}")).join(", ")
  })
}

// Downloads a passage, and expects just the bytes that its headers name. Returns those headers, or
// else the refusal.
fn Shelf.sent(self, program: Str, query: Str) -> Text {
  video = @get(program, "passage/video?{query}")
  if video.status() != 200 { return "{video.status()} {video.text_at("error")}" }
  (file, bytes) = (video.header("x-source-file"), video.header("x-source-bytes"))
  [start, end] = bytes.split_text("..").filter_map(it => it.to_int()) else panic("it's a range")
  expect video.bytes() == @get(file, "video").bytes()[start..end]
  "{@title(file)} {video.header("x-source-frames")} at {bytes}"
}

fn Shelf.pieces(self, program: Str, query: Str) -> List<Text> {
  pieces_in(@get(program, "pull?{query}"))
}

// Returns the clips in a pull's download, and expects its list before them.
fn Shelf.clips(self, program: Str, query: Str) -> List<(Text, List<u8>)> {
  files = tar.unpack(@get(program, "pull/video?{query}").bytes())
  expect files[0] == ("pull.json", @get(program, "pull?{query}").bytes())
  copy files[1..]
}

const all_news = "start=0&end=150"

// These frames of News are in both Harbor and Copy.
const middle = "start=30&end=60"

fn Shelf.expect_unflagged_answers(self) {
  expect @sources(@news, middle) == ["Copy", "Harbor"]
  expect @sent(@news, middle) == "Copy 10..40 at 100..400"
  expect @pieces(@news, all_news) == [
    "0..20 sourced: Harbor 20..40 at 80..160",
    "20..120 sourced: Copy 0..100 at 0..1000",
    "120..150 sourced: Harbor 140..170 at 560..680",
  ]
}

test "no file is a dub until it's flagged, and then each description says so" {
  with_server(() => {
    shelf = Shelf()
    expect shelf.flags() == ["false", "false", "false"]
    flagged = set_dub(shelf.ann, shelf.bulky, true)
    expect flagged.status() == 200 and is_dub(flagged)
    expect shelf.ann.get("/files/{shelf.bulky}").body == flagged.body
    expect shelf.flags() == ["false", "true", "false"]
  })
}

test "a flag changes nothing in traces, uses, unique lists or the dub's own video" {
  with_server(() => {
    shelf = Shelf()
    paths = [shelf.harbor, shelf.bulky, shelf.news].flat_map(
      id => ["uses", "unique"].map(route => "/files/{id}/{route}")
    ) + ["/files/{shelf.news}/trace", "/unique"]
    before = paths.map(path => shelf.ann.get(path).body)
    shelf.flag(shelf.bulky)
    expect paths.map(path => shelf.ann.get(path).body) == before

    traced = shelf.get(shelf.news, "trace")
    expect extents_at(traced, "segments")
      == ["0..20 at 0..20", "20..120 at 20..120", "120..150 at 120..150"]
    for i, status in ["traced", "ambiguous", "traced"] {
      expect traced.text_at("segments.{i}.status") == status
    }

    expect extents_at(shelf.get(shelf.bulky, "uses"), "uses") == ["0..100 at 0..1000"]
    expect extents_at(shelf.get(shelf.harbor, "unique"), "passages")
      == ["0..20 at 0..80", "170..200 at 680..800"]
    expect shelf.get(shelf.bulky, "video").bytes() == copy_video
  })
}

test "a flag outlasts a check, new frames, a repeat upload and a restart, until it's cleared" {
  with_server(() => {
    shelf = Shelf()
    path = "/files/{shelf.bulky}"
    for _ in 0..2 { shelf.flag(shelf.bulky) }
    expect is_dub(shelf.ann.post("{path}/check", "")) and is_dub(shelf.ann.get(path))
    expect is_dub(
      shelf.ann.put("{path}/frames", `{"frames":[{"fingerprint":"0000000000000001","offset":0}]}`)
    )
    expect is_dub(shelf.ann.get(path))
    expect is_dub(shelf.ann.call_with_bytes("POST", "/files?kind=source&title=Again", copy_video))
    expect is_dub(shelf.ann.get(path))
    expect add_copy(shelf.ann) == shelf.bulky and is_dub(shelf.ann.get(path))
    scenarios.power_loss()
    scenarios.start([])
    expect is_dub(shelf.ann.get(path))

    expect set_dub(shelf.ann, shelf.bulky, false).json_at("is_dub") == "false"
    expect shelf.flags() == ["false", "false", "false"]
    shelf.expect_unflagged_answers()
  })
}

test "a flag that's set during a check and a repeat upload is kept, and so is the check" {
  set_time_limit(120s)
  with_server(() => {
    (ann, wanted) = (hire("ann", "archivist"), each(true, false))
    id = add(ann, "source", "Tape", footage(0, 2)).id
    expect set_dub(ann, id, not wanted).status() == 200
    _ = simulate(
      only: [],
      () => tasks.all(
        () => ann.post("/files/{id}/check", ""),
        () => add(ann, "source", "Tape", footage(0, 2)).id,
        () => set_dub(ann, id, wanted),
      ),
    )

    described = ann.get("/files/{id}")
    expect is_dub(described) == wanted and described.json_at("checked_at") != "null"
  })
}

test "a flag needs an archivist, a source, and true or false" {
  with_server(() => {
    shelf = Shelf()
    was_dub = each(false, true)
    expect set_dub(shelf.ann, shelf.bulky, was_dub).status() == 200
    before = shelf.ann.get("/files").body

    expect set_dub(anonymous(), shelf.bulky, not was_dub).status() == 401
    expect set_dub(hire("pat", "producer"), shelf.bulky, not was_dub).status() == 403
    expect set_dub(shelf.ann, "unknown", not was_dub).status() == 404
    refused = set_dub(shelf.ann, shelf.news, not was_dub)
    expect refused.status() == 409 and refused.text_at("error") == "not_a_source"
    for body in [
      `{}`,
      `{"is_dub":"yes"}`,
      `{"is_dub":"true"}`,
      `{"is_dub":1}`,
      `{"is_dub":null}`,
      "",
    ] {
      expect shelf.ann.put("/files/{shelf.bulky}/dub", body).status() == 400
    }

    expect shelf.ann.get("/files").body == before
  })
}

test "a source can be flagged without its frames or its video" {
  with_server(() => {
    ann = hire("ann", "archivist")
    bare = ann.call_with_bytes("POST", "/files?kind=source&title=Bare", "abcd")
    expect bare.json_at("is_dub") == "false"
    lose_video(bare.text_at("id"))
    flagged = set_dub(ann, bare.text_at("id"), true)
    expect flagged.status() == 200 and is_dub(flagged)
    expect flagged.json_at("frame_count") == "null" and flagged.json_at("is_damaged") == "true"
  })
}

test "a passage comes from its original once the bulkier copy is flagged" {
  with_server(() => {
    shelf = Shelf()
    shelf.expect_unflagged_answers()
    shelf.flag(shelf.bulky)
    expect shelf.sources(shelf.news, middle) == ["Harbor", "Copy, dub"]
    expect shelf.get(shelf.news, "passage?{middle}").json_at("sources.0.is_dub") == "false"
    expect shelf.sent(shelf.news, middle) == "Harbor 50..80 at 200..320"
  })
}

test "an original wins even if a dub differs in fewer frames" {
  with_server(() => {
    (shelf, whole) = (Shelf(), "start=0&end=60")
    frames = harbor_frames[..30] + footage(3000, 3003) + harbor_frames[33..60]
    talk = add(shelf.ann, "program", "Talk", frames).id
    air = add(shelf.ann, "source", "Air", frames, width: 2).id
    expect shelf.sent(talk, whole) == "Air 0..60 at 0..120"
    expect shelf.get(talk, "passage?{whole}").int_at("sources.0.differing_frames") == 0
    expect shelf.pieces(talk, whole) == ["0..60 sourced: Air 0..60 at 0..120"]

    shelf.flag(air)
    expect shelf.sent(talk, whole) == "Harbor 0..60 at 0..240"
    expect shelf.get(talk, "passage?{whole}").int_at("sources.0.differing_frames") == 3
    expect shelf.pieces(talk, whole) == ["0..60 sourced: Harbor 0..60 at 0..240, 3 differing"]
    expect shelf.clips(talk, whole) == [("0001", harbor_video[..240])]
  })
}

test "the best sound dub stands in once every original of a passage is damaged" {
  with_server(() => {
    shelf = Shelf()
    proxy = add(shelf.ann, "source", "Proxy", harbor_frames).id
    spare = add(shelf.ann, "source", "Spare", harbor_frames, width: 2).id
    for id in [shelf.bulky, spare] { shelf.flag(id) }
    expect shelf.sources(shelf.news, middle) == ["Harbor", "Proxy", "Copy, dub", "Spare, dub"]
    for (lost, sent) in [
      (shelf.harbor, "Proxy 50..80 at 50..80"),
      (proxy, "Copy 10..40 at 100..400"),
      (shelf.bulky, "Spare 50..80 at 100..160"),
      (spare, "500 damaged_video"),
    ] {
      lose_video(lost)
      expect shelf.sent(shelf.news, middle) == sent
      if lost != spare {
        expect sent.starts_with(shelf.sources(shelf.news, middle)[0].cut(',').0)
      }
    }

    // A flag doesn't change the order of the damaged ones.
    expect shelf.sources(shelf.news, middle)
      == ["Copy, dub, damaged", "Harbor, damaged", "Spare, dub, damaged", "Proxy, damaged"]
  })
}

test "a passage that only dubs hold comes from the first sound one in its list" {
  with_server(() => {
    shelf = Shelf()
    spare = add(shelf.ann, "source", "Spare", harbor_frames[40..140], width: 2).id
    for id in [shelf.bulky, spare] { shelf.flag(id) }
    expect shelf.ann.delete("/files/{shelf.harbor}").status() == 204
    expect shelf.sources(shelf.news, middle) == ["Copy, dub", "Spare, dub"]
    expect shelf.sent(shelf.news, middle) == "Copy 10..40 at 100..400"
    expect shelf.pieces(shelf.news, middle) == ["30..60 sourced: Copy 10..40 at 100..400"]
    expect shelf.sent(shelf.news, "start=0&end=60") == "409 no_source"

    for (lost, sent) in [(shelf.bulky, "Spare 10..40 at 20..80"), (spare, "500 damaged_video")] {
      lose_video(lost)
      expect shelf.sent(shelf.news, middle) == sent
      expect shelf.sent(shelf.news, "start=0&end=60") == "409 no_source"
    }

    expect shelf.pieces(shelf.news, middle) == ["30..60 damaged: News 30..60 at 30..60"]
  })
}

test "a shot isn't cut where a dub begins or ends" {
  with_server(() => {
    shelf = Shelf()
    shelf.flag(shelf.bulky)
    expect shelf.pieces(shelf.news, all_news) == ["0..150 sourced: Harbor 20..170 at 80..680"]
    expect shelf.clips(shelf.news, "{all_news}&handles=10") == [("0001", harbor_video[40..720])]
  })
}

test "a pull takes a damaged original's frames from a dub, and only the rest from the program" {
  with_server(() => {
    shelf = Shelf()
    shelf.flag(shelf.bulky)
    lose_video(shelf.harbor)
    expect shelf.pieces(shelf.news, all_news) == [
      "0..20 damaged: News 0..20 at 0..20",
      "20..120 sourced: Copy 0..100 at 0..1000",
      "120..150 damaged: News 120..150 at 120..150",
    ]

    // Nor is it refused if the program is damaged too.
    lose_video(shelf.news)
    expect shelf.clips(shelf.news, middle) == [("0001", copy_video[100..400])]
  })
}

test "a long caption that a dub holds comes from the dub, with nothing underneath" {
  with_server(() => {
    shelf = Shelf()
    frames = harbor_frames[..30] + footage(3000, 3010) + harbor_frames[40..70]
    talk = add(shelf.ann, "program", "Talk", frames).id
    shelf.flag(shelf.bulky)
    shelf.flag(add(shelf.ann, "source", "Air", frames, width: 20).id)
    expect shelf.pieces(talk, "start=0&end=70") == [
      "0..30 sourced: Harbor 0..30 at 0..120",
      "30..40 sourced: Air 30..40 at 600..800",
      "40..70 sourced: Harbor 40..70 at 160..280",
    ]
  })
}
