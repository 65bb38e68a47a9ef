import server/scenarios { Reply, TestClient, anonymous }
import ./replies { extent_at, extents_at, is_refused_as_damaged, pieces_in }
import ./scenes { hire, with_server }
import ./tapes { Tape, add, add_harbor, footage, harbor_frames, upload_bare }

with scenarios

const market_frames: List<u64> = footage(1000, 1100)

const news_frames: List<u64> =
  List.filled(10, u64(0)) + harbor_frames[5..55] + market_frames[60..100] + footage(2000, 2020)

// Returns two sources, and a program that has black, a shot from each, and then frames of its own.
// It's a producer who asks about the program.
fn harbor_market_and_news() -> (Tape, Tape, Tape) {
  ann = hire("ann", "archivist")
  (harbor, market) = (add_harbor(ann), add(ann, "source", "Market", market_frames, width: 3))
  (harbor, market, add(ann, "program", "News", news_frames).via(hire("pat", "producer")))
}

fn add_reel(ann: TestClient) -> Tape { add(ann, "source", "Reel", news_frames[10..100], width: 2) }

fn clip_sizes(program: Tape, query: Str) -> List<(Text, Int)> {
  program.pull(query).map(((name, clip)) => (copy name, Int(clip.size)))
}

fn handles_in(reply: Reply) -> List<Text> {
  List.filled_by(reply.int_at("pieces.size"), i => extent_at(reply, "pieces.{i}.clip.with_handles"))
}

const news_pieces: List<Text> = [
  "0..10 filler: News 0..10 at 0..10",
  "10..60 sourced: Harbor 5..55 at 20..220",
  "60..100 sourced: Market 60..100 at 180..300",
  "100..120 untraced: News 100..120 at 100..120",
]

test "a whole program is pulled from its sources, and the rest from itself" {
  with_server(() => {
    (harbor, market, news) = harbor_market_and_news()
    listed = news.get("pull?start=0&end=120")
    expect pieces_in(listed) == news_pieces
    expect [listed.json_at("frames"), listed.json_at("bytes")].all(
      it => it == `{"start":0,"end":120}`
    )
    expect extents_at(listed, "pieces")
      == ["0..10 at 0..10", "10..60 at 10..60", "60..100 at 60..100", "100..120 at 100..120"]
    for i, file in [news, harbor, market, news] {
      expect listed.text_at("pieces.{i}.clip.file") == file.id
      expect handles_in(listed)[i] == extent_at(listed, "pieces.{i}.clip")
    }

    expect clip_sizes(news, "start=0&end=120")
      == [("0001", 10), ("0002", 200), ("0003", 120), ("0004", 20)]
  })
}

test "handles lengthen a source's clips as far as it goes, and not the program's" {
  with_server(() => {
    (_, _, news) = harbor_market_and_news()
    listed = news.get("pull?start=0&end=120&handles=10")
    expect pieces_in(listed) == news_pieces
    expect handles_in(listed)
      == ["0..10 at 0..10", "0..65 at 0..260", "50..100 at 150..300", "100..120 at 100..120"]
    expect handles_in(news.get("pull?start=55&end=65&handles=1000"))
      == ["0..200 at 0..800", "0..100 at 0..300"]
    expect clip_sizes(news, "start=0&end=120&handles=10")
      == [("0001", 10), ("0002", 260), ("0003", 150), ("0004", 20)]
  })
}

test "the clean pictures are underneath a long caption, if the list has the shot on both sides" {
  with_server(() => {
    (harbor, _, news) = harbor_market_and_news()
    own = footage(3000, 3063)
    frames =
      harbor_frames[..30] + own[..3] + harbor_frames[33..60] + own[3..] + harbor_frames[120..160]
    talk = add(harbor.client, "program", "Talk", frames).via(news.client)
    expect talk.pieces("start=0&end=160") == [
      "0..60 sourced: Harbor 0..60 at 0..240, 3 differing",
      "60..120 untraced: Talk 60..120 at 60..120, over Harbor 60..120 at 240..480, 60 differing",
      "120..160 sourced: Harbor 120..160 at 480..640",
    ]

    expect extent_at(talk.get("pull?start=0&end=160&handles=5"), "pieces.1.underneath.with_handles")
      == "55..125 at 220..500"
    expect clip_sizes(talk, "start=0&end=160")
      == [("0001", 240), ("0002", 60), ("0002-underneath", 240), ("0003", 160)]
    expect talk.pieces("start=70&end=160") == [
      "70..120 untraced: Talk 70..120 at 70..120",
      "120..160 sourced: Harbor 120..160 at 480..640",
    ]
  })
}

test "nothing is underneath a long caption that's too near a cut for the shot to match before it" {
  with_server(() => {
    ann = hire("ann", "archivist")
    _ = add_harbor(ann)
    frames = harbor_frames[..25] + footage(3000, 3040) + harbor_frames[65..]
    expect add(ann, "program", "Talk", frames).pieces("start=0&end=200") == [
      "0..25 sourced: Harbor 0..25 at 0..100",
      "25..65 untraced: Talk 25..65 at 25..65, over Harbor 25..65 at 100..260, 40 differing",
      "65..200 sourced: Harbor 65..200 at 260..800",
    ]

    expect add(ann, "program", "Late", frames[1..]).pieces("start=0&end=199")
      == ["0..64 untraced: Late 0..64 at 0..64", "64..199 sourced: Harbor 65..200 at 260..800"]
  })
}

test "a pull crosses a cut that leaves a passage with no source" {
  with_server(() => {
    (_, _, news) = harbor_market_and_news()
    expect news.pieces("start=55&end=65")
      == ["55..60 sourced: Harbor 50..55 at 200..220", "60..65 sourced: Market 60..65 at 180..195"]
    expect news.get("passage?start=55&end=65").json_at("sources") == "[]"
  })
}

test "each shot comes from its best source, though a poorer one holds them all" {
  with_server(() => {
    (harbor, _, news) = harbor_market_and_news()
    reel = add_reel(harbor.client)
    _ = add(harbor.client, "source", "Proxy", harbor_frames[20..50])
    expect news.pieces("start=10&end=100") == news_pieces[1..3]
    expect news.get("passage?start=10&end=100").text_at("sources.0.file") == reel.id
  })
}

test "as videos are lost, a shot comes from the next source, then the program, and then nowhere" {
  with_server(() => {
    (harbor, _, news) = harbor_market_and_news()
    reel = add_reel(harbor.client)
    for (lost, first) in [
      (harbor, "10..60 sourced: Reel 0..50 at 0..100"),
      (reel, "10..60 damaged: News 10..60 at 10..60"),
      (news, "10..60 damaged: null"),
    ] {
      lost.undergo(:lost)
      expect news.pieces("start=10&end=100") == [first, news_pieces[2]]
      if lost.id != news.id { expect clip_sizes(news, "start=10&end=100").size == 2 }
    }

    since = scenarios.checkpoint()
    refused = news.get("pull/video?start=10&end=100")
    expect is_refused_as_damaged(refused)
    expect since.log_lines().any(it => it.contains("damaged video") and it.contains(news.id))
    expect clip_sizes(news, "start=60&end=100") == [("0001", 120)]
  })
}

test "a cutaway from the same tape is pulled, though the trace takes it for an overlay" {
  with_server(() => {
    (harbor, _, news) = harbor_market_and_news()
    policy = `{"min_run":4,"max_mismatches":5,"common_in_files":10}`
    expect harbor.client.put("/policy", policy).status() == 200
    frames = harbor_frames[100..110] + harbor_frames[170..175] + harbor_frames[115..130]
    cutaway = add(harbor.client, "program", "Cutaway", frames).via(news.client)

    report = cutaway.get("trace")
    expect report.int_at("segments.size") == 1
    expect report.int_at("segments.0.sources.0.differing_frames") == 5
    expect cutaway.pieces("start=0&end=30") == [
      "0..10 sourced: Harbor 100..110 at 400..440",
      "10..15 sourced: Harbor 170..175 at 680..700",
      "15..30 sourced: Harbor 115..130 at 460..520",
    ]
  })
}

test "a still that's held for longer than its source has it takes two pieces" {
  with_server(() => {
    (harbor, _, news) = harbor_market_and_news()
    still = List.filled(60, u64(5000))
    _ = add(
      harbor.client,
      "source",
      "Slide",
      footage(3000, 3010) + still[..40] + footage(3010, 3020),
    )
    held = add(harbor.client, "program", "Held", still).via(news.client)
    expect held.pieces("start=0&end=60")
      == ["0..40 sourced: Slide 10..50 at 10..50", "40..60 sourced: Slide 30..50 at 30..50"]
  })
}

test "a pull is refused just as a passage is, and for bad handles" {
  with_server(() => {
    (harbor, _, news) = harbor_market_and_news()
    bare = upload_bare(harbor.client, "abcd", kind: "program")
    route = each("pull", "pull/video")
    expect news.via(anonymous()).get("{route}?start=0&end=1").status() == 401
    for (id, query, status, code) in [
      ("unknown", "start=0&end=1", 404, "not_found"),
      (harbor.id[..], "start=0&end=1", 409, "not_a_program"),
      (bare.id[..], "start=0&end=1", 409, "no_frames"),
      (news.id[..], "start=5&end=5", 400, "bad_span"),
      (news.id[..], "start=0&end=121", 400, "bad_span"),
    ] {
      reply = news.client.get("/files/{id}/{route}?{query}")
      expect reply.status() == status and reply.text_at("error") == code
      expect reply.body == news.client.get("/files/{id}/passage?{query}").body
    }

    for handles in ["-1", "1001", "1.5", "few", ""] {
      expect news.get("{route}?start=0&end=120&handles={handles}").status() == 400
    }
  })
}
