import server/scenarios { Reply, TestClient, anonymous, remove_file }
import ./replies { extent_at, extents_at, pieces_in }
import ./scenes { hire, with_server }
import ./tapes { add, footage }
import ./tar

with scenarios

// Two sources, and a program that has black, a shot from each, and then frames of its own.
data Shelf { ann: TestClient, pat: TestClient, harbor: Text, market: Text, news: Text }

const harbor_frames: List<u64> = footage(0, 200)
const market_frames: List<u64> = footage(1000, 1100)

const news_frames: List<u64> =
  List.filled(10, u64(0)) + harbor_frames[5..55] + market_frames[60..100] + footage(2000, 2020)

fn Shelf.new() -> Shelf {
  ann = hire("ann", "archivist")
  Shelf {
    ann,
    pat: hire("pat", "producer"),
    harbor: add(ann, "source", "Harbor", harbor_frames, width: 4).id,
    market: add(ann, "source", "Market", market_frames, width: 3).id,
    news: add(ann, "program", "News", news_frames).id,
  }
}

fn Shelf.add_reel(self) -> Text {
  add(@ann, "source", "Reel", news_frames[10..100], width: 2).id
}

fn Shelf.list(self, id: Str, query: Str) -> Reply { @pat.get("/files/{id}/pull?{query}") }

fn Shelf.download(self, id: Str, query: Str) -> Reply { @pat.get("/files/{id}/pull/video?{query}") }

// Expects a whole download of the list and the bytes that it names. Returns each clip's name and
// size.
fn Shelf.downloaded(self, id: Str, query: Str) -> List<(Text, Int)> {
  (listed, reply) = (@list(id, query), @download(id, query))
  expect reply.status() == 200 and reply.header("content-length") == "{reply.bytes().size}"
  files = tar.unpack(reply.bytes())
  expect files[0] == ("pull.json", listed.bytes())

  var named = List<List<u8>>()
  for i in 0..listed.int_at("pieces.size") {
    for clip in ["pieces.{i}.clip", "pieces.{i}.underneath"] {
      if listed.json_at(clip) == "null" { continue }
      video = @pat.get("/files/{listed.text_at("{clip}.file")}/video").bytes()
      bytes = "{clip}.with_handles.bytes"
      named.push(copy video[listed.int_at("{bytes}.start")..listed.int_at("{bytes}.end")])
    }
  }

  expect files[1..].map(((_, contents)) => copy contents) == named
  files[1..].map(((name, contents)) => (copy name, Int(contents.size)))
}

fn lose_video(id: Str) { remove_file("data/videos/{id}") }

fn handles_in(reply: Reply) -> List<Text> {
  List.filled_by(reply.int_at("pieces.size"), i => extent_at(reply, "pieces.{i}.clip.with_handles"))
}

const news_pieces: List<Text> = [
  "0..10 filler: News 0..10 at 0..10",
  "10..60 sourced: Harbor 5..55 at 20..220",
  "60..100 sourced: Market 60..100 at 180..300",
  "100..120 untraced: News 100..120 at 100..120",
]

test "a whole program is pulled from its sources, and the rest from itself" {
  with_server(() => {
    shelf = Shelf()
    listed = shelf.list(shelf.news, "start=0&end=120")
    expect pieces_in(listed) == news_pieces
    expect [listed.json_at("frames"), listed.json_at("bytes")].all(
      it => it == `{"start":0,"end":120}`
    )
    expect extents_at(listed, "pieces")
      == ["0..10 at 0..10", "10..60 at 10..60", "60..100 at 60..100", "100..120 at 100..120"]
    for i, file in [shelf.news, shelf.harbor, shelf.market, shelf.news] {
      expect listed.text_at("pieces.{i}.clip.file") == file
      expect handles_in(listed)[i] == extent_at(listed, "pieces.{i}.clip")
    }

    expect shelf.downloaded(shelf.news, "start=0&end=120")
      == [("0001", 10), ("0002", 200), ("0003", 120), ("0004", 20)]
  })
}

test "handles lengthen a source's clips as far as it goes, and not the program's" {
  with_server(() => {
    shelf = Shelf()
    listed = shelf.list(shelf.news, "start=0&end=120&handles=10")
    expect pieces_in(listed) == news_pieces
    expect handles_in(listed)
      == ["0..10 at 0..10", "0..65 at 0..260", "50..100 at 150..300", "100..120 at 100..120"]
    expect handles_in(shelf.list(shelf.news, "start=55&end=65&handles=1000"))
      == ["0..200 at 0..800", "0..100 at 0..300"]
    expect shelf.downloaded(shelf.news, "start=0&end=120&handles=10")
      == [("0001", 10), ("0002", 260), ("0003", 150), ("0004", 20)]
  })
}

test "the clean pictures are underneath a long caption, if the list has the shot on both sides" {
  with_server(() => {
    shelf = Shelf()
    own = footage(3000, 3063)
    frames =
      harbor_frames[..30] + own[..3] + harbor_frames[33..60] + own[3..] + harbor_frames[120..160]
    talk = add(shelf.ann, "program", "Talk", frames).id
    expect pieces_in(shelf.list(talk, "start=0&end=160")) == [
      "0..60 sourced: Harbor 0..60 at 0..240, 3 differing",
      "60..120 untraced: Talk 60..120 at 60..120, over Harbor 60..120 at 240..480, 60 differing",
      "120..160 sourced: Harbor 120..160 at 480..640",
    ]

    expect extent_at(
      shelf.list(talk, "start=0&end=160&handles=5"),
      "pieces.1.underneath.with_handles",
    ) == "55..125 at 220..500"
    expect shelf.downloaded(talk, "start=0&end=160")
      == [("0001", 240), ("0002", 60), ("0002-underneath", 240), ("0003", 160)]
    expect pieces_in(shelf.list(talk, "start=70&end=160")) == [
      "70..120 untraced: Talk 70..120 at 70..120",
      "120..160 sourced: Harbor 120..160 at 480..640",
    ]
  })
}

test "a pull crosses a cut that leaves a passage with no source" {
  with_server(() => {
    shelf = Shelf()
    expect pieces_in(shelf.list(shelf.news, "start=55&end=65"))
      == ["55..60 sourced: Harbor 50..55 at 200..220", "60..65 sourced: Market 60..65 at 180..195"]
    expect shelf.pat.get("/files/{shelf.news}/passage?start=55&end=65").json_at("sources") == "[]"
  })
}

test "each shot comes from its best source, though a poorer one holds them all" {
  with_server(() => {
    shelf = Shelf()
    reel = shelf.add_reel()
    _ = add(shelf.ann, "source", "Proxy", harbor_frames[20..50])
    expect pieces_in(shelf.list(shelf.news, "start=10&end=100")) == news_pieces[1..3]
    expect shelf.pat.get("/files/{shelf.news}/passage?start=10&end=100").text_at("sources.0.file")
      == reel
  })
}

test "as videos are lost, a shot comes from the next source, then the program, and then nowhere" {
  with_server(() => {
    shelf = Shelf()
    reel = shelf.add_reel()
    for (lost, first) in [
      (shelf.harbor, "10..60 sourced: Reel 0..50 at 0..100"),
      (reel, "10..60 damaged: News 10..60 at 10..60"),
      (shelf.news, "10..60 damaged: null"),
    ] {
      lose_video(lost)
      expect pieces_in(shelf.list(shelf.news, "start=10&end=100")) == [first, news_pieces[2]]
      if lost != shelf.news {
        expect shelf.downloaded(shelf.news, "start=10&end=100").size == 2
      }
    }

    since = scenarios.checkpoint()
    refused = shelf.download(shelf.news, "start=10&end=100")
    expect refused.status() == 500 and refused.text_at("error") == "damaged_video"
    expect since.log_lines().any(it => it.contains("damaged video") and it.contains(shelf.news))
    expect shelf.downloaded(shelf.news, "start=60&end=100") == [("0001", 120)]
  })
}

test "a cutaway from the same tape is pulled, though the trace takes it for an overlay" {
  with_server(() => {
    shelf = Shelf()
    policy = `{"min_run":4,"max_mismatches":5,"common_in_files":10}`
    expect shelf.ann.put("/policy", policy).status() == 200
    frames = harbor_frames[100..110] + harbor_frames[170..175] + harbor_frames[115..130]
    id = add(shelf.ann, "program", "Cutaway", frames).id

    report = shelf.pat.get("/files/{id}/trace")
    expect report.int_at("segments.size") == 1
    expect report.int_at("segments.0.sources.0.differing_frames") == 5
    expect pieces_in(shelf.list(id, "start=0&end=30")) == [
      "0..10 sourced: Harbor 100..110 at 400..440",
      "10..15 sourced: Harbor 170..175 at 680..700",
      "15..30 sourced: Harbor 115..130 at 460..520",
    ]
  })
}

test "a still that's held for longer than its source has it takes two pieces" {
  with_server(() => {
    shelf = Shelf()
    still = List.filled(60, u64(5000))
    _ = add(shelf.ann, "source", "Slide", footage(3000, 3010) + still[..40] + footage(3010, 3020))
    expect pieces_in(shelf.list(add(shelf.ann, "program", "Held", still).id, "start=0&end=60"))
      == ["0..40 sourced: Slide 10..50 at 10..50", "40..60 sourced: Slide 30..50 at 30..50"]
  })
}

test "a pull is refused just as a passage is, and for bad handles" {
  with_server(() => {
    shelf = Shelf()
    bare = shelf.ann.call_with_bytes("POST", "/files?kind=program&title=Bare", "abcd").text_at("id")
    route = each("pull", "pull/video")
    expect anonymous().get("/files/{shelf.news}/{route}?start=0&end=1").status() == 401
    for (id, query, status, code) in [
      ("unknown", "start=0&end=1", 404, "not_found"),
      (shelf.harbor[..], "start=0&end=1", 409, "not_a_program"),
      (bare[..], "start=0&end=1", 409, "no_frames"),
      (shelf.news[..], "start=5&end=5", 400, "bad_span"),
      (shelf.news[..], "start=0&end=121", 400, "bad_span"),
    ] {
      reply = shelf.pat.get("/files/{id}/{route}?{query}")
      expect reply.status() == status and reply.text_at("error") == code
      expect reply.body == shelf.pat.get("/files/{id}/passage?{query}").body
    }

    for handles in ["-1", "1001", "1.5", "few", ""] {
      expect shelf.pat.get("/files/{shelf.news}/{route}?start=0&end=120&handles={handles}").status()
        == 400
    }
  })
}
