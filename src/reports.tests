import server/scenarios
import ./scenes { extent_at, hire, mark, open_archive, upload, with_server }

with scenarios

test "a trace accounts for every frame, with the offsets on both sides" {
  with_server(() => {
    ann = open_archive()
    harbor = upload(ann, "source", "Harbor", "abcdefghij", width: 10)
    (market, dub) = (upload(ann, "source", "Market", "wxyz"), upload(ann, "source", "Dub", "vwxyz"))
    news = upload(ann, "program", "News", "..cdXfgQQwxyz", width: 2)

    report = hire("pat", "producer").get("/files/{news}/trace")
    expect report.json_at("totals") == `{"traced":5,"ambiguous":4,"untraced":4}`
    expect List.filled_by(report.int_at("segments.size"), i => extent_at(report, "segments.{i}"))
      == ["0..2 at 4..8", "2..7 at 8..18", "7..9 at 18..22", "9..13 at 22..30"]
    expect report.json_at("segments.0.is_filler") == "true"
      and report.json_at("segments.2.is_filler") == "false"

    expect report.text_at("segments.1.status") == "traced"
      and report.text_at("segments.1.sources.0.file") == harbor
    expect extent_at(report, "segments.1.sources.0") == "2..7 at 26..76"
    expect report.int_at("segments.1.sources.0.differing_frames") == 1

    expect report.text_at("segments.3.status") == "ambiguous"
    expect [0, 1].all(i => report.text_at("segments.3.sources.{i}.file") == [market, dub][i])
    expect extent_at(report, "segments.3.sources.1") == "1..5 at 4..8"
  })
}

test "a trace follows the archive as it changes" {
  with_server(() => {
    ann = open_archive()
    news = upload(ann, "program", "News", "TUVWabcd")
    path = "/files/{news}/trace"
    expect ann.get(path).int_at("totals.traced") == 0

    _ = upload(ann, "source", "Titles", "TUVW")
    harbor = upload(ann, "source", "Harbor", "abcd")
    expect ann.get(path).int_at("totals.traced") == 8
    expect mark(ann, "filler", news, 0, 4).status() == 201
    expect ann.get(path).int_at("totals.traced") == 4
    expect ann.delete("/files/{harbor}").status() == 204
    expect ann.get(path).int_at("totals.traced") == 0
  })
}

test "only a program that has its frames can be traced" {
  with_server(() => {
    ann = open_archive()
    bare = ann.call_with_bytes("POST", "/files?kind=program&title=Bare", "abcd").text_at("id")
    expect ann.get("/files/{bare}/trace").text_at("error") == "no_frames"
    expect ann.get("/files/{upload(ann, "source", "Harbor", "abcd")}/trace").text_at("error")
      == "not_a_program"
    expect ann.get("/files/unknown/trace").status() == 404
  })
}

test "a source lists each use of its footage" {
  with_server(() => {
    ann = open_archive()
    harbor = upload(ann, "source", "Harbor", "abcdefghij", width: 10)
    _ = upload(ann, "source", "Dub", "ghij")
    news = upload(ann, "program", "News", "bcde..abcXef")
    review = upload(ann, "program", "Review", "QQghij")

    report = hire("pat", "producer").get("/files/{harbor}/uses")
    expect List.filled_by(
      report.int_at("uses.size"),
      i => (
        report.text_at("uses.{i}.program"),
        extent_at(report, "uses.{i}"),
        extent_at(report, "uses.{i}.in_program"),
      ),
    )
      == [
        (news, "1..5 at 16..56", "0..4 at 4..8"),
        (news, "0..6 at 6..66", "6..12 at 10..16"),
        (review, "6..10 at 66..106", "2..6 at 8..12"),
      ]

    expect report.int_at("uses.1.differing_frames") == 1
  })
}
