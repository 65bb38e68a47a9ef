import server/scenarios { kill, start }
import ./replies { extent_at }
import ./scenes { hire, mark, open_archive, with_server }
import ./tapes { upload }

with scenarios

test "the policy is checked and kept" {
  with_server(() => {
    ann = hire("ann", "archivist")
    expect ann.get("/policy").body == `{"min_run":25,"max_mismatches":5,"common_in_files":10}`
    strict = `{"min_run":50,"max_mismatches":0,"common_in_files":3}`
    expect ann.put("/policy", strict).status() == 200
    expect ann.put("/policy", strict.replace("50", "0")).text_at("field") == "min_run"
    expect ann.put("/policy", strict.replace("3", "2")).text_at("field") == "common_in_files"
    kill()
    start([])
    expect ann.get("/policy").body == strict
  })
}

test "a mark is taken from a file's frames, and outlasts the file" {
  with_server(() => {
    ann = hire("ann", "archivist")
    file = upload(ann, "program", "News", "TUUVabcd").id
    id = mark(ann, "filler", file, 0, 4).text_at("id")
    expect mark(ann, "filler", file, 0, 9).text_at("error") == "bad_span"
    expect mark(ann, "filler", file, 4, 4).status() == 400

    expect ann.delete("/files/{file}").status() == 204
    expect mark(ann, "filler", file, 0, 4).status() == 404
    expect ann.get("/marks").int_at("marks.0.fingerprint_count") == 3
    expect ann.delete("/marks/{id}").status() == 204
    expect ann.delete("/marks/{id}").status() == 404
  })
}

test "a footage mark has just its frames traced again, until it's removed" {
  with_server(() => {
    ann = open_archive()
    _ = upload(ann, "source", "Moon", "abcdefgh")
    programs =
      ["News", "Review", "Special"].map(title => upload(ann, "program", title, "abcdefgh").id)
    path = "/files/{programs[0]}/trace"
    expect ann.get(path).int_at("totals.traced") == 0

    id = mark(ann, "footage", programs[1], 2, 7).text_at("id")
    report = ann.get(path)
    expect report.int_at("totals.traced") == 5
    expect extent_at(report, "segments.1.sources.0") == "2..7 at 6..11"

    expect ann.delete("/marks/{id}").status() == 204
    expect ann.get(path).int_at("totals.traced") == 0
  })
}
