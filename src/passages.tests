import tasks
import server/scenarios
import ./scenes { extent_at, hire, open_archive, upload, with_server }

with scenarios

test "a producer downloads exactly the passage's bytes, from the best source" {
  with_server(() => {
    (ann, pat) = (open_archive(), hire("pat", "producer"))
    proxy = upload(ann, "source", "Proxy", "abcdefgh", width: 1)
    camera = upload(ann, "source", "Camera", "zabcdefgh", width: 3)
    path = "/files/{upload(ann, "program", "News", "..cdXfgh")}/passage"

    listed = pat.get("{path}?start=3&end=6")
    expect listed.text_at("sources.0.file") == camera and listed.text_at("sources.1.file") == proxy
    expect extent_at(listed, "sources.0") == "4..7 at 18..27"

    // The overlay isn't in the source.
    video = pat.get("{path}/video?start=3&end=6")
    expect video.body == "dddeeefff" and video.header("content-length") == "9"
    expect video.header("x-source-file") == camera
    expect video.header("x-source-frames") == "4..7" and video.header("x-source-bytes") == "18..27"
    expect pat.get("{path}/video?start=7&end=8").body == "hhh"
  })
}

test "a passage that no source holds whole is refused, and never cut short" {
  with_server(() => {
    ann = open_archive()
    _ = upload(ann, "source", "Camera", "abcd")
    path = "/files/{upload(ann, "program", "News", "abcdQ")}/passage"
    expect ann.get("{path}?start=0&end=5").json_at("sources") == "[]"
    expect ann.get("{path}/video?start=0&end=5").text_at("error") == "no_source"
    for query in ["start=0&end=6", "start=2&end=2", "start=3&end=1", "start=-1&end=2", "start=0"] {
      expect ann.get("{path}/video?{query}").status() == 400
    }
  })
}

test "a download that races with its source's removal is whole, or is refused" {
  with_server(() => {
    (ann, pat) = (open_archive(), hire("pat", "producer"))
    camera = upload(ann, "source", "Camera", "abcd", width: 2)
    news = upload(ann, "program", "News", "abcd")
    replies = simulate(only: [], () => tasks.map_index(2, i => {
      if i == 0 {
        pat.get("/files/{news}/passage/video?start=1&end=3")
      } else {
        ann.delete("/files/{camera}")
      }
    }))

    expect replies[1].status() == 204
    if replies[0].status() == 200 {
      expect replies[0].body == "bbcc"
    } else {
      expect replies[0].status() is 404 | 409
    }
  })
}
