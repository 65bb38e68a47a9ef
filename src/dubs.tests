// What flagging a source as a dub changes, and what it leaves alone.
import tasks
import server/scenarios { Reply, TestClient, anonymous }
import ./replies { extents_at }
import ./scenes { hire, mark, with_server }
import ./tapes { Tape, add, add_harbor, add_news, footage, harbor_frames, post_video }

with scenarios

fn add_copy(ann: TestClient) -> Tape {
  add(ann, "source", "Copy", harbor_frames[40..140], width: 10)
}

// Returns a tape, a bulkier copy of its middle, and a program that has more of the tape than the
// copy does.
fn harbor_copy_and_news() -> (Tape, Tape, Tape) {
  ann = hire("ann", "archivist")
  (add_harbor(ann), add_copy(ann), add_news(ann))
}

fn is_dub(described: Reply) -> Bool { described.json_at("is_dub") == "true" }

// Returns `is_dub` as `GET /files` has it, for each file.
fn flags(client: TestClient) -> List<Text> {
  listed = client.get("/files")
  List.filled_by(listed.int_at("files.size"), i => listed.json_at("files.{i}.is_dub"))
}

fn title_of(client: TestClient, id: Str) -> Text { client.get("/files/{id}").text_at("title") }

// Lists the sources of a passage, each with its title and what's wrong with it.
fn sources(program: Tape, query: Str) -> List<Text> {
  listed = program.get("passage?{query}")
  List.filled_by(listed.int_at("sources.size"), i => {
    title = title_of(program.client, listed.text_at("sources.{i}.file"))
    notes = ["dub", "damaged"].filter(note => listed.json_at("sources.{i}.is_{note}") == "true")
    ([title] + notes.map(note => "{note}")).join(", ")
  })
}

// Downloads a passage, and expects just the bytes that its headers name. Returns those headers, or
// else the refusal.
fn sent(program: Tape, query: Str) -> Text {
  video = program.get("passage/video?{query}")
  if video.status() != 200 { return "{video.status()} {video.text_at("error")}" }
  (file, bytes) = (video.header("x-source-file"), video.header("x-source-bytes"))
  [start, end] = bytes.split_text("..").filter_map(it => it.to_int()) else panic("it's a range")
  expect video.bytes() == program.client.get("/files/{file}/video").bytes()[start..end]
  "{title_of(program.client, file)} {video.header("x-source-frames")} at {bytes}"
}

const all_news = "start=0&end=150"

// These frames of News are in both Harbor and Copy.
const middle = "start=30&end=60"

fn expect_unflagged_answers(news: Tape) {
  expect sources(news, middle) == ["Copy", "Harbor"]
  expect sent(news, middle) == "Copy 10..40 at 100..400"
  expect news.pieces(all_news) == [
    "0..20 sourced: Harbor 20..40 at 80..160",
    "20..120 sourced: Copy 0..100 at 0..1000",
    "120..150 sourced: Harbor 140..170 at 560..680",
  ]
}

test "no file is a dub until it's flagged, and then each description says so" {
  with_server(() => {
    (_, bulky, news) = harbor_copy_and_news()
    expect flags(news.client) == ["false", "false", "false"]
    flagged = bulky.set_dub(true)
    expect flagged.status() == 200 and is_dub(flagged)
    expect bulky.describe().body == flagged.body
    expect flags(news.client) == ["false", "true", "false"]
  })
}

test "a flag changes nothing in traces, uses, unique lists or the dub's own video" {
  with_server(() => {
    (harbor, bulky, news) = harbor_copy_and_news()
    paths = [harbor, bulky, news].flat_map(
      it => ["uses", "unique"].map(route => "/files/{it.id}/{route}")
    ) + ["/files/{news.id}/trace", "/unique"]
    before = paths.map(path => news.client.get(path).body)
    bulky.flag()
    expect paths.map(path => news.client.get(path).body) == before

    traced = news.get("trace")
    expect extents_at(traced, "segments")
      == ["0..20 at 0..20", "20..120 at 20..120", "120..150 at 120..150"]
    for i, status in ["traced", "ambiguous", "traced"] {
      expect traced.text_at("segments.{i}.status") == status
    }

    expect extents_at(bulky.get("uses"), "uses") == ["0..100 at 0..1000"]
    expect harbor.unique() == ["0..20 at 0..80", "170..200 at 680..800"]
    expect bulky.get("video").bytes() == bulky.video
  })
}

test "a flag outlasts a check, new frames, a repeat upload and a restart, until it's cleared" {
  with_server(() => {
    (_, bulky, news) = harbor_copy_and_news()
    for _ in 0..2 { bulky.flag() }
    expect is_dub(bulky.check()) and is_dub(bulky.describe())
    expect is_dub(bulky.put_frames([1])) and is_dub(bulky.describe())
    expect is_dub(bulky.upload_again()) and is_dub(bulky.describe())
    expect add_copy(bulky.client).id == bulky.id and is_dub(bulky.describe())
    scenarios.power_loss()
    scenarios.start([])
    expect is_dub(bulky.describe())

    expect bulky.set_dub(false).json_at("is_dub") == "false"
    expect flags(news.client) == ["false", "false", "false"]
    expect_unflagged_answers(news)
  })
}

test "a flag that's set during a check and a repeat upload is kept, and so is the check" {
  set_time_limit(120s)
  with_server(() => {
    (ann, wanted) = (hire("ann", "archivist"), each(true, false))
    tape = add(ann, "source", "Tape", footage(0, 2))
    expect tape.set_dub(not wanted).status() == 200
    _ = simulate(
      only: [],
      () => tasks.all(
        () => tape.check(),
        () => add(ann, "source", "Tape", footage(0, 2)),
        () => tape.set_dub(wanted),
      ),
    )

    described = tape.describe()
    expect is_dub(described) == wanted and described.json_at("checked_at") != "null"
  })
}

test "a flag needs an archivist, a source, and true or false" {
  with_server(() => {
    (_, bulky, news) = harbor_copy_and_news()
    was_dub = each(false, true)
    expect bulky.set_dub(was_dub).status() == 200
    before = news.client.get("/files").body

    expect bulky.via(anonymous()).set_dub(not was_dub).status() == 401
    expect bulky.via(hire("pat", "producer")).set_dub(not was_dub).status() == 403
    expect Tape { ..bulky, id: "unknown" }.set_dub(not was_dub).status() == 404
    refused = news.set_dub(not was_dub)
    expect refused.status() == 409 and refused.text_at("error") == "not_a_source"
    for body in [
      `{}`,
      `{"is_dub":"yes"}`,
      `{"is_dub":"true"}`,
      `{"is_dub":1}`,
      `{"is_dub":null}`,
      "",
    ] {
      expect news.client.put("/files/{bulky.id}/dub", body).status() == 400
    }

    expect news.client.get("/files").body == before
  })
}

test "a source can be flagged without its frames or its video" {
  with_server(() => {
    ann = hire("ann", "archivist")
    uploaded = post_video(ann, "abcd")
    expect uploaded.json_at("is_dub") == "false"
    bare = Tape { client: ann, id: uploaded.text_at("id"), video: "abcd" }
    bare.undergo(:lost)
    flagged = bare.set_dub(true)
    expect flagged.status() == 200 and is_dub(flagged)
    expect flagged.json_at("frame_count") == "null" and flagged.json_at("is_damaged") == "true"
  })
}

test "a passage comes from its original once the bulkier copy is flagged" {
  with_server(() => {
    (_, bulky, news) = harbor_copy_and_news()
    expect_unflagged_answers(news)
    bulky.flag()
    expect sources(news, middle) == ["Harbor", "Copy, dub"]
    expect news.get("passage?{middle}").json_at("sources.0.is_dub") == "false"
    expect sent(news, middle) == "Harbor 50..80 at 200..320"
  })
}

test "an original wins even if a dub differs in fewer frames" {
  with_server(() => {
    (harbor, _, news) = harbor_copy_and_news()
    whole = "start=0&end=60"
    frames = harbor_frames[..30] + footage(3000, 3003) + harbor_frames[33..60]
    talk = add(news.client, "program", "Talk", frames)
    air = add(news.client, "source", "Air", frames, width: 2)
    expect sent(talk, whole) == "Air 0..60 at 0..120"
    expect talk.get("passage?{whole}").int_at("sources.0.differing_frames") == 0
    expect talk.pieces(whole) == ["0..60 sourced: Air 0..60 at 0..120"]

    air.flag()
    expect sent(talk, whole) == "Harbor 0..60 at 0..240"
    expect talk.get("passage?{whole}").int_at("sources.0.differing_frames") == 3
    expect talk.pieces(whole) == ["0..60 sourced: Harbor 0..60 at 0..240, 3 differing"]
    expect talk.pull(whole) == [("0001", harbor.video[..240])]
  })
}

test "the best sound dub stands in once every original of a passage is damaged" {
  with_server(() => {
    (harbor, bulky, news) = harbor_copy_and_news()
    proxy = add(news.client, "source", "Proxy", harbor_frames)
    spare = add(news.client, "source", "Spare", harbor_frames, width: 2)
    for dub in [bulky, spare] { dub.flag() }
    expect sources(news, middle) == ["Harbor", "Proxy", "Copy, dub", "Spare, dub"]
    for (lost, next) in [
      (harbor, "Proxy 50..80 at 50..80"),
      (proxy, "Copy 10..40 at 100..400"),
      (bulky, "Spare 50..80 at 100..160"),
      (spare, "500 damaged_video"),
    ] {
      lost.undergo(:lost)
      expect sent(news, middle) == next
      if lost.id != spare.id { expect next.starts_with(sources(news, middle)[0].cut(',').0) }
    }

    // A flag doesn't change the order of the damaged ones.
    expect sources(news, middle)
      == ["Copy, dub, damaged", "Harbor, damaged", "Spare, dub, damaged", "Proxy, damaged"]
  })
}

test "a passage that only dubs hold comes from the first sound one in its list" {
  with_server(() => {
    (harbor, bulky, news) = harbor_copy_and_news()
    spare = add(news.client, "source", "Spare", harbor_frames[40..140], width: 2)
    for dub in [bulky, spare] { dub.flag() }
    expect harbor.remove().status() == 204
    expect sources(news, middle) == ["Copy, dub", "Spare, dub"]
    expect sent(news, middle) == "Copy 10..40 at 100..400"
    expect news.pieces(middle) == ["30..60 sourced: Copy 10..40 at 100..400"]
    expect sent(news, "start=0&end=60") == "409 no_source"

    for (lost, next) in [(bulky, "Spare 10..40 at 20..80"), (spare, "500 damaged_video")] {
      lost.undergo(:lost)
      expect sent(news, middle) == next
      expect sent(news, "start=0&end=60") == "409 no_source"
    }

    expect news.pieces(middle) == ["30..60 damaged: News 30..60 at 30..60"]
  })
}

test "a shot isn't cut where a dub begins or ends" {
  with_server(() => {
    (harbor, bulky, news) = harbor_copy_and_news()
    bulky.flag()
    expect news.pieces(all_news) == ["0..150 sourced: Harbor 20..170 at 80..680"]
    expect news.pull("{all_news}&handles=10") == [("0001", harbor.video[40..720])]
  })
}

test "a pull takes a damaged original's frames from a dub, and only the rest from the program" {
  with_server(() => {
    (harbor, bulky, news) = harbor_copy_and_news()
    bulky.flag()
    harbor.undergo(:lost)
    expect news.pieces(all_news) == [
      "0..20 damaged: News 0..20 at 0..20",
      "20..120 sourced: Copy 0..100 at 0..1000",
      "120..150 damaged: News 120..150 at 120..150",
    ]

    // Nor is it refused if the program is damaged too.
    news.undergo(:lost)
    expect news.pull(middle) == [("0001", bulky.video[100..400])]
  })
}

test "a long caption that a dub holds comes from the dub, with nothing underneath" {
  with_server(() => {
    (_, bulky, news) = harbor_copy_and_news()
    frames = harbor_frames[..30] + footage(3000, 3010) + harbor_frames[40..70]
    talk = add(news.client, "program", "Talk", frames)
    bulky.flag()
    add(news.client, "source", "Air", frames, width: 20).flag()
    expect talk.pieces("start=0&end=70") == [
      "0..30 sourced: Harbor 0..30 at 0..120",
      "30..40 sourced: Air 30..40 at 600..800",
      "40..70 sourced: Harbor 40..70 at 160..280",
    ]
  })
}

test "dubs and damaged files make footage common, even in its last copy, until it's marked" {
  with_server(() => {
    ann = hire("ann", "archivist")
    (harbor, news) = (add_harbor(ann), add_news(ann))
    dubs = List.filled_by(8, i => add(ann, "source", "Dub{i}", harbor_frames))
    for dub in dubs { dub.flag() }
    expect news.pieces(all_news) == ["0..150 filler: News 0..150 at 0..150"]

    for tape in dubs + [news] { tape.undergo(:lost) }
    expect harbor.unique() == ["0..20 at 0..80", "170..200 at 680..800"]

    expect mark(ann, "footage", harbor.id, 20, 170).status() == 201
    expect harbor.unique() == ["0..200 at 0..800"]
    expect news.pieces(all_news) == ["0..150 sourced: Harbor 20..170 at 80..680"]
  })
}

test "a long still in a dub stops a pull that doesn't need the dub, until it's marked" {
  set_time_limit(5m)
  with_server(() => {
    ann = hire("ann", "archivist")
    _ = add_harbor(ann)
    frames = harbor_frames + List.filled(15_000, u64(5000))
    talk = add(ann, "program", "Talk", frames)
    add(ann, "source", "Air", frames).flag()

    refused = talk.get("pull?start=0&end=200")
    expect refused.status() == 422 and refused.text_at("error") == "too_repetitive"
    listed = ann.get("/unique")
    expect listed.status() == 200 and listed.int_at("files.0.unique.unique_frames") == 0
    for i in 1..3 {
      expect listed.text_at("files.{i}.problem") == "too_repetitive"
      expect not listed.json_at("files.{i}").contains(`"unique"`)
    }

    expect mark(ann, "filler", talk.id, 200, 201).status() == 201
    expect talk.pieces("start=0&end=200") == ["0..200 sourced: Harbor 0..200 at 0..800"]
    marked = ann.get("/unique")
    for i in 0..3 { expect marked.int_at("files.{i}.unique.unique_frames") == 0 }
  })
}
