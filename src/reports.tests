import server/scenarios { TestClient }
import ./replies { extent_at, extents_at }
import ./scenes { hire, mark, open_archive, with_server }
import ./tapes { footage, upload, upload_bare, upload_frames }
import ./frames { Extent }
import ./model { Archive, Ruling }
import ./sketches { bytes_of, stored }

with scenarios

test "a trace accounts for every frame, with the offsets on both sides" {
  with_server(() => {
    ann = open_archive()
    harbor = upload(ann, "source", "Harbor", "abcdefghij", width: 10).id
    (market, proxy) =
      (upload(ann, "source", "Market", "wxyz").id, upload(ann, "source", "Proxy", "vwxyz").id)
    news = upload(ann, "program", "News", "..cdXfgQQwxyz", width: 2).id

    report = hire("pat", "producer").get("/files/{news}/trace")
    expect report.json_at("totals") == `{"traced":5,"ambiguous":4,"untraced":4}`
    expect List.filled_by(report.int_at("segments.size"), i => extent_at(report, "segments.{i}"))
      == ["0..2 at 4..8", "2..7 at 8..18", "7..9 at 18..22", "9..13 at 22..30"]
    expect report.json_at("segments.0.is_filler") == "true"
      and report.json_at("segments.2.is_filler") == "false"

    expect report.text_at("segments.1.status") == "traced"
      and report.text_at("segments.1.sources.0.file") == harbor
    expect extent_at(report, "segments.1.sources.0") == "2..7 at 26..76"
    expect report.int_at("segments.1.sources.0.differing_frames") == 1

    expect report.text_at("segments.3.status") == "ambiguous"
    expect [0, 1].all(i => report.text_at("segments.3.sources.{i}.file") == [market, proxy][i])
    expect extent_at(report, "segments.3.sources.1") == "1..5 at 6..10"
  })
}

test "a trace follows the archive as it changes" {
  with_server(() => {
    ann = open_archive()
    news = upload(ann, "program", "News", "TUVWabcd").id
    path = "/files/{news}/trace"
    expect ann.get(path).int_at("totals.traced") == 0

    _ = upload(ann, "source", "Titles", "TUVW")
    harbor = upload(ann, "source", "Harbor", "abcd").id
    expect ann.get(path).int_at("totals.traced") == 8
    expect mark(ann, "filler", news, 0, 4).status() == 201
    expect ann.get(path).int_at("totals.traced") == 4
    expect ann.delete("/files/{harbor}").status() == 204
    expect ann.get(path).int_at("totals.traced") == 0
  })
}

test "only a program that has its frames can be traced" {
  with_server(() => {
    ann = open_archive()
    bare = upload_bare(ann, "abcd", kind: "program").id
    expect ann.get("/files/{bare}/trace").text_at("error") == "no_frames"
    expect ann.get("/files/{upload(ann, "source", "Harbor", "abcd").id}/trace").text_at("error")
      == "not_a_program"
    expect ann.get("/files/unknown/trace").status() == 404
  })
}

test "a source lists each use of its footage" {
  with_server(() => {
    ann = open_archive()
    harbor = upload(ann, "source", "Harbor", "abcdefghij", width: 10).id
    _ = upload(ann, "source", "Proxy", "ghij")
    news = upload(ann, "program", "News", "bcde..abcXef").id
    review = upload(ann, "program", "Review", "QQghij").id

    report = hire("pat", "producer").get("/files/{harbor}/uses")
    expect List.filled_by(
      report.int_at("uses.size"),
      i => (
        report.text_at("uses.{i}.program"),
        extent_at(report, "uses.{i}"),
        extent_at(report, "uses.{i}.in_program"),
      ),
    )
      == [
        (news, "1..5 at 16..56", "0..4 at 4..8"),
        (news, "0..6 at 6..66", "6..12 at 10..16"),
        (review, "6..10 at 66..106", "2..6 at 8..12"),
      ]

    expect report.int_at("uses.1.differing_frames") == 1
  })
}

test "a shot is one use, even if the source has part of it twice" {
  var state = sketches.new_archive()
  sketches.add(edit state, "news", :program, "abcdef")
  sketches.add(edit state, "tape", :source, "abcdXYZcdef")
  expect use_report(state, "tape").uses.map(use => (use.frames.start, use.frames.end))
    == [(0, 4), (9, 11)]
}

test "each program's trace is the model's" (seed: u64) {
  archive = Archive(seed)
  state = stored(archive)
  for id in archive.programs() {
    report = trace_report(state, "{id}")
    runs = archive.sources().map(source => (source, archive.matches(id, source)))
    var statuses = List<TraceStatus>()
    for segment in report.segments {
      Span { start, end } = segment.frames
      expect start == statuses.size and segment.bytes == bytes_of(archive.files[id], segment.frames)
      for frame in start..end {
        places = runs.map(((source, its)) => (source, model.best_places(its, frame)))
        expect segment.sources.map(it => (it.candidate.value, it.is_repeated))
          == places.filter_map(((source, its)) => {
            shift = (try its.first()) - frame
            frames = Span { start: start + shift, end: end + shift }
            bytes = bytes_of(archive.files[source], frames)
            differing_frames = archive.differing(id, start, end, source, shift)
            (Candidate { file: "{source}", frames, bytes, differing_frames }, its.size > 1)
          })

        status: TraceStatus = match places.sum(((_, its)) => its.size) {
          0 => :untraced
          1 => :traced
          else => :ambiguous
        }

        is_filler = archive.is_filler(archive.files[id].reel[frame])
        expect segment.status == status and segment.is_filler == (status is :untraced and is_filler)
        statuses.push(status)
      }
    }

    expect report.frame_count == statuses.size and statuses.size == archive.files[id].reel.size
    expect [report.totals.traced, report.totals.ambiguous, report.totals.untraced][..]
      == TraceStatus.all.map(status => statuses.count(it => it == status))
  }
}

test "each file's uses are the model's" (seed: u64) {
  archive = Archive(seed)
  state = stored(archive)
  for id in archive.ids() {
    var expected = List<Use>()
    for program in archive.programs().filter(other => other != id) {
      (file, runs) = (archive.files[program], archive.matches(program, id))
      shifts = List.filled_by(
        file.reel.size,
        at => model.best_places(runs, at).first().map(place => place - at),
      )
      var start = 0
      for shot in shifts.chunks_by(shift => shift) {
        end = start + shot.size
        if shot[0] is some(shift) {
          (theirs, ours) = (Span { start, end }, Span { start: start + shift, end: end + shift })
          expected.push(Use {
            program: "{program}",
            frames: ours,
            bytes: bytes_of(archive.files[id], ours),
            in_program: Extent { frames: theirs, bytes: bytes_of(file, theirs) },
            differing_frames: archive.differing(program, start, end, id, shift),
          })
        }

        start = end
      }
    }

    expect use_report(state, "{id}").uses == expected
  }
}

test "each file's common stretches are the model's" (seed: u64) {
  archive = Archive(seed)
  for id, file in archive.files {
    var expected = List<Extent>(), start = 0
    for stretch in file.reel.bytes.chunks_by(letter => archive.is_common(letter)) {
      frames = Span { start, end: start + stretch.size }
      if archive.is_common(stretch[0]) {
        expected.push(Extent { frames, bytes: bytes_of(file, frames) })
      }

      start = frames.end
    }

    expect use_report(stored(archive), "{id}").common == expected
  }
}

test "marking a file's common stretches as footage brings back every use that was left out" (
  seed: u64,
) {
  archive = Archive(seed)
  with_nothing_common = stored(Archive { ..archive, common_in_files: archive.files.size + 3 })
  for id, file in archive.files {
    var marked = copy archive
    for stretch in use_report(stored(archive), "{id}").common {
      letters = file.reel[stretch.frames.start..stretch.frames.end]
      marked.marks.push(Ruling { letters, is_filler: false })
    }

    expect use_report(stored(marked), "{id}") == use_report(with_nothing_common, "{id}")
  }
}

// Uploads a program that has frames 50 to 150 of a source.
fn use_shot(ann: TestClient, source: [u64], number: Int) {
  _ = upload_frames(ann, "program", "News", number.zero_pad(100), source[50..150])
}

fn uses_and_common(ann: TestClient, id: Str) -> (Int, List<Text>) {
  report = ann.get("/files/{id}/uses")
  (report.int_at("uses.size"), extents_at(report, "common"))
}

test "a shot that a ninth program takes for filler is listed as common, until it's marked" {
  with_server(() => {
    (ann, source) = (hire("ann", "archivist"), footage(0, 200))
    tape = upload_frames(ann, "source", "Tape", "t".repeat(200), source).id
    for number in 1..=8 { use_shot(ann, source, number) }
    expect uses_and_common(ann, tape) == (8, [])

    use_shot(ann, source, 9)
    expect uses_and_common(ann, tape) == (0, ["50..150 at 50..150"])

    (treat_as, uses) = each(("footage", 9), ("filler", 0))
    expect mark(ann, treat_as, tape, 50, 150).status() == 201
    expect uses_and_common(ann, tape) == (uses, [])
  })
}

test "what's listed as common leaves out black and marked frames, however little remains" {
  with_server(() => {
    ann = hire("ann", "archivist")
    var source = footage(0, 200)
    source[100] = 0
    tape = upload_frames(ann, "source", "Tape", "t".repeat(200), source).id
    for number in 1..=9 { use_shot(ann, source, number) }
    expect uses_and_common(ann, tape) == (0, ["50..100 at 50..100", "101..150 at 101..150"])

    expect mark(ann, "filler", tape, 50, 149).status() == 201
    expect uses_and_common(ann, tape) == (0, ["149..150 at 149..150"])
  })
}
