import json
import tasks
import server/scenarios
import ./frames { Fingerprint, Frame }
import ./replies { extent_at }
import ./scenes { hire, open_archive, with_server }
import ./tapes { upload, upload_bare }
import ./model { Archive }
import ./sketches { bytes_of, stored }

with scenarios

test "a producer downloads exactly the passage's bytes, from the best source" {
  with_server(() => {
    (ann, pat) = (open_archive(), hire("pat", "producer"))
    proxy = upload(ann, "source", "Proxy", "abcdefgh", width: 1).id
    camera = upload(ann, "source", "Camera", "zabcdefgh", width: 3).id
    path = "/files/{upload(ann, "program", "News", "..cdXfgh").id}/passage"

    listed = pat.get("{path}?start=3&end=6")
    expect listed.text_at("sources.0.file") == camera and listed.text_at("sources.1.file") == proxy
    expect extent_at(listed, "sources.0") == "4..7 at 18..27"

    // The overlay isn't in the source.
    video = pat.get("{path}/video?start=3&end=6")
    expect video.body == "dddeeefff" and video.header("content-length") == "9"
    expect video.header("x-source-file") == camera
    expect video.header("x-source-frames") == "4..7" and video.header("x-source-bytes") == "18..27"
    expect pat.get("{path}/video?start=7&end=8").body == "hhh"
  })
}

test "a download follows uneven offsets, and stops where the last frame ends" {
  with_server(() => {
    ann = open_archive()
    tape = upload_bare(ann, "<abbbccdddd>").id
    frames = List.filled_by(4, i => Frame {
      fingerprint: Fingerprint { bits: sketches.fingerprints("abcd")[i] },
      offset: [1, 2, 5, 7][i],
    })

    listed = json.object().put("frames", frames).put("end", 11).finish()
    expect ann.put("/files/{tape}/frames", listed).status() == 200
    path = "/files/{upload(ann, "program", "News", "abcd").id}/passage/video"
    expect ann.get("{path}?start=0&end=2").body == "abbb"
    expect ann.get("{path}?start=2&end=4").body == "ccdddd"
  })
}

test "equally good sources are offered in the order of their uploads, even if the clock goes back" {
  with_server(() => {
    ann = open_archive()
    expect ann.put("/policy", `{"min_run":4,"max_mismatches":1,"common_in_files":9}`).status()
      == 200
    first = upload(ann, "source", "Z", "abcd").id
    scenarios.move_clock(-10m)
    sources = [first, upload(ann, "source", "A", "abcd").id, upload(ann, "source", "M", "abcd").id]
    listed = ann.get("/files/{upload(ann, "program", "News", "abcd").id}/passage?start=0&end=4")
    for i, source in sources { expect listed.text_at("sources.{i}.file") == source }
  })
}

test "a passage that no source holds whole is refused, and never cut short" {
  with_server(() => {
    ann = open_archive()
    _ = upload(ann, "source", "Camera", "abcd")
    path = "/files/{upload(ann, "program", "News", "abcdQ").id}/passage"
    expect ann.get("{path}?start=0&end=5").json_at("sources") == "[]"
    expect ann.get("{path}/video?start=0&end=5").text_at("error") == "no_source"
    expect ann.get("{path}/video?start=0&end=5").text_at("message").contains("GET /files/:id/pull")
    for query in ["start=0&end=6", "start=2&end=2", "start=3&end=1", "start=-1&end=2", "start=0"] {
      expect ann.get("{path}/video?{query}").status() == 400
    }
  })
}

type Change =
  | remove_best
  | remove_program
  | add_better
  | mark_as_filler
  | upload_best_again
  | flag_best

test "a download that races with a change gets the reply from before it, or the one from after" {
  set_time_limit(120s)
  with_server(() => {
    (ann, pat) = (open_archive(), hire("pat", "producer"))
    camera = upload(ann, "source", "Camera", "abcd", width: 2)
    if each(false, true) { _ = upload(ann, "source", "Proxy", "abcd") }
    news = upload(ann, "program", "News", "abcd").id
    path = "/files/{news}/passage/video?start=1&end=3"
    change = each(Change.all)

    before = pat.get(path)
    expect before.body == "bbcc"
    (during, _) = simulate(
      only: [],
      () => tasks.all(
        () => pat.get(path),
        () => match change {
          :remove_best => camera.undergo(:removed)
          :remove_program => { expect ann.delete("/files/{news}").status() == 204 }
          :add_better => { _ = upload(ann, "source", "Master", "abcd", width: 3) }
          :mark_as_filler => {
            expect scenes.mark(ann, "filler", news, 0, 4).status() == 201
          }
          :upload_best_again => { _ = upload(ann, "source", "Camera", "abcd", width: 2) }
          :flag_best => { expect camera.set_dub(true).status() == 200 }
        },
      ),
    )

    expect [before, pat.get(path)].any(
      it => it.status() == during.status() and it.body == during.body
    )
  })
}

test "a download that races with its best source's removal is sent from that or the next best" {
  with_server(() => {
    (ann, pat) = (open_archive(), hire("pat", "producer"))
    camera = upload(ann, "source", "Camera", "abcd", width: 2)
    _ = upload(ann, "source", "Proxy", "abcd")
    news = upload(ann, "program", "News", "abcd").id
    (video, _) = simulate(
      only: [],
      () => tasks.all(
        () => pat.get("/files/{news}/passage/video?start=1&end=3"),
        () => camera.remove(),
      ),
    )

    expect video.body is "bbcc" | "bc"
  })
}

test "a download isn't refused if a source is added, and then its only other source is damaged" {
  with_server(() => {
    (ann, pat) = (open_archive(), hire("pat", "producer"))
    camera = upload(ann, "source", "Camera", "abcd", width: 2)
    news = upload(ann, "program", "News", "abcd").id
    proxy = upload_bare(ann, "Proxyabcd").id
    (video, _) = simulate(
      only: [],
      () => tasks.all(
        () => pat.get("/files/{news}/passage/video?start=1&end=3"),
        () => {
          expect upload(ann, "source", "Proxy", "abcd").id == proxy
          camera.undergo(:lost)
        },
      ),
    )

    expect video.body is "bbcc" | "bc"
  })
}

test "a download isn't from a dub if one original is added, and then the other is lost" {
  set_time_limit(120s)
  with_server(() => {
    (ann, pat) = (open_archive(), hire("pat", "producer"))
    expect ann.put("/policy", `{"min_run":4,"max_mismatches":1,"common_in_files":9}`).status()
      == 200
    camera = upload(ann, "source", "Camera", "abcd", width: 2)
    upload(ann, "source", "Dub", "abcd", width: 3).flag()
    news = upload(ann, "program", "News", "abcd").id
    (video, _) = simulate(
      only: [],
      () => tasks.all(
        () => pat.get("/files/{news}/passage/video?start=1&end=3"),
        () => {
          _ = upload(ann, "source", "Proxy", "abcd")
          camera.undergo(:lost)
        },
      ),
    )

    expect video.body is "bbcc" | "bc"
  })
}

test "a passage's sources are the model's, in its order" (seed: u64, from: u8, length: u8) {
  archive = Archive(seed)
  state = stored(archive)
  for id in archive.programs() {
    size = archive.files[id].reel.size
    start = Int(from) % size
    end = start + 1 + Int(length) % (size - start)
    passage = find_passage(state, "{id}", PassageQuery { start, end })
    expect passage.frames == Span { start, end }
    expect passage.bytes == bytes_of(archive.files[id], passage.frames)

    ranking = passage.sources.map(source => source.candidate.value)
    var ranks = List<(Int, Int, Int)>()
    for source in archive.sources() {
      runs = archive.matches(id, source)
      shifts = runs.map(run => run.shift).filter(shift => every frame in start..end {
        runs.any(run => run.shift == shift and run.start <= frame < run.end)
      })

      if shifts.is_empty() { continue }
      offered = ranking.first_where(it => it.file == "{source}") else panic("it's left out")
      shift = offered.frames.start - start
      expect shifts.has(shift) and offered.frames.end == end + shift
      expect offered.bytes == bytes_of(archive.files[source], offered.frames)
      expect offered.differing_frames == archive.differing(id, start, end, source, shift)
      expect shifts.all(other => {
        offered.differing_frames <= archive.differing(id, start, end, source, other)
      })

      ranks.push((offered.differing_frames, -archive.files[source].width, source))
    }

    expect ranking.map(it => it.file) == ranks.sorted().map(rank => "{rank.2}")
  }
}

test "a download is the passage itself if the source has it, and not what a longer match has there" {
  with_server(() => {
    ann = open_archive()
    expect ann.put("/policy", `{"min_run":4,"max_mismatches":4,"common_in_files":4}`).status()
      == 200

    // An interview goes on under a cutaway, which was shot later on the same tape.
    _ = upload(ann, "source", "Tape", "abcdefghijkl..WXYZ")
    news = upload(ann, "program", "News", "abcdWXYZijkl").id
    expect ann.get("/files/{news}/passage/video?start=4&end=8").body == "WXYZ"
  })
}
