// Keeps a drawn archive both in the model and on the server, while videos are damaged and mended
// and sources are flagged. The two have to agree on descriptions, unique lists, passages and pulls.
import json
import random
import server/scenarios { TestClient }
import ./model { Archive, Lineup, Shot }
import ./replies { is_refused_as_damaged, sources_in }
import ./scenes { hire, with_server }
import ./tapes { Event, Tape, upload }
import ./tar

with scenarios

// A file on the server, and what the model says has become of its video.
data Held {
  tape: Tape,
  on_disk: List<u8>?,
  checked_at: Text = "null",
  has_failed_check: Bool = false,
}

// A source of a passage, by its position among the files, and the bytes that it has for it.
data Holder { source: Int, bytes: List<u8> }

// A passage, and its sources in the order that they have while all are sound originals.
data Wanted { program: Tape, query: Text, holders: List<Holder> }

// A drawn archive, without its marks, as the model has it and as the server does.
data Mirror { ann: TestClient, archive: Archive, held: List<Held>, passages: List<Wanted> }

// A scene is slow, so this draws until a program has two sources, and damage can matter.
fn draw_sound_archive(seed: u64) -> Archive {
  var archive = Archive { ..Archive(seed), marks: [] }
  for edit file in archive.files { file.is_damaged = false }
  has_choice = archive.programs().any(program => {
    archive.sources().count(source => not archive.matches(program, source).is_empty()) >= 2
  })

  if has_choice { archive } else { draw_sound_archive(seed +% 1_000) }
}

fn Mirror.new(seed: u64) -> Mirror {
  (ann, archive) = (hire("ann", "archivist"), draw_sound_archive(seed))
  policy = json.object()
    .put("min_run", archive.limits.min_run)
    .put("max_mismatches", archive.limits.max_mismatches)
    .put("common_in_files", archive.common_in_files)
  expect ann.put("/policy", policy.finish()).status() == 200

  held = archive.ids().map(i => {
    file = archive.files[i]
    kind = if file.is_program { "program" } else { "source" }
    tape = upload(ann, kind, "{i}", file.reel, file.width)
    Held { tape, on_disk: tape.video }
  })

  passages = archive.programs().flat_map(i => first_frames_of_segments(held, held[i].tape))
  most_held = passages.sorted_by(wanted => -wanted.holders.size).first_items(3)
  Mirror { ann, archive, held, passages: most_held }
}

// Returns a passage of one frame from each segment of the program that has a source.
fn first_frames_of_segments(held: [Held], program: Tape) -> List<Wanted> {
  report = program.get("trace")
  List
    .filled_by(report.int_at("segments.size"), segment => {
      start = report.int_at("segments.{segment}.frames.start")
      query = "start={start}&end={start + 1}"
      listed = program.get("passage?{query}")
      holders = List.filled_by(listed.int_at("sources.size"), i => {
        id = listed.text_at("sources.{i}.file")
        source = held.find_where(it => it.tape.id == id) else panic("it was uploaded")
        bytes = "sources.{i}.bytes"
        (from, to) = (listed.int_at("{bytes}.start"), listed.int_at("{bytes}.end"))
        Holder { source, bytes: held[source].tape.video[from..to] }
      })

      Wanted { program, query, holders }
    })
    .filter(wanted => not wanted.holders.is_empty())
}

fn Mirror.apply(edit self, event: Event, i: Int) {
  edit it = @held[i]
  if event is :checked {
    reply = it.tape.check()
    it.has_failed_check = it.on_disk != some(it.tape.video)
    expect reply.status() == 200 and reply.json_at("is_damaged") == "{it.has_failed_check}"
    expect reply.json_at("checked_at") != it.checked_at
    it.checked_at = reply.json_at("checked_at")
  } else {
    it.tape.undergo(event)

    // Neither a check nor a restart may change a video, so the disk isn't read after them.
    if event is not :restarted { it.on_disk = it.tape.on_disk() }
    if event is :uploaded_again { it.has_failed_check = false }
  }

  is_damaged = it.has_failed_check or it.on_disk?.size != some(it.tape.video.size)
  @archive.files[i].is_damaged = is_damaged
}

fn Mirror.toggle_dub(edit self, i: Int) {
  edit file = @archive.files[i]
  file.is_dub = not file.is_dub
  expect @held[i].tape.set_dub(file.is_dub).json_at("is_dub") == "{file.is_dub}"
}

fn Mirror.expect_descriptions(self) {
  listed = @ann.get("/files")
  for i, file in @archive.files {
    expect listed.json_at("files.{i}.is_damaged") == "{file.is_damaged}"
    expect listed.json_at("files.{i}.checked_at") == @held[i].checked_at
    expect listed.json_at("files.{i}.is_dub") == "{file.is_dub}"
  }
}

fn Mirror.expect_unique_passages(self) {
  listed = @ann.get("/unique")
  for i, file in @archive.files {
    var is_listed = List.filled(file.reel.size, false)
    path = "files.{i}.unique.passages"
    for passage in 0..listed.int_at("{path}.size") {
      frames = "{path}.{passage}.frames"
      for at in listed.int_at("{frames}.start")..listed.int_at("{frames}.end") {
        is_listed[at] = true
      }
    }

    expect is_listed == @archive.unique_frames(i)
    expect listed.json_at("files.{i}.is_damaged") == "{file.is_damaged}"
  }
}

fn Mirror.expect_downloads(self) {
  for wanted in @passages {
    sound = wanted.holders.filter(it => not @archive.files[it.source].is_damaged)
    usable = sound.filter(it => not @archive.files[it.source].is_dub)
      + sound.filter(it => @archive.files[it.source].is_dub)
    holders = usable + wanted.holders.filter(it => @archive.files[it.source].is_damaged)
    listed = wanted.program.get("passage?{wanted.query}")
    expect sources_in(listed)
      == holders.map(it => (@held[it.source].tape.id, @archive.files[it.source].is_damaged))
    for i, it in holders {
      expect listed.json_at("sources.{i}.is_dub") == "{@archive.files[it.source].is_dub}"
    }

    video = wanted.program.get("passage/video?{wanted.query}")
    match usable.first() {
      some(best) => {
        expect video.status() == 200 and video.bytes() == best.bytes
        expect video.header("x-source-file") == @held[best.source].tape.id
      }
      none => { expect is_refused_as_damaged(video) }
    }
  }

  for i, it in @held {
    video = it.tape.get("video")
    expect if @archive.files[i].is_damaged {
      is_refused_as_damaged(video)
    } else {
      some(video.bytes()) == it.on_disk
    }
  }
}

// Pulls all of the program that has the most holders.
fn Mirror.expect_pull(self) {
  id = @held.find_where(it => it.tape.id == @passages[0].program.id) else panic("it was uploaded")
  size = @archive.files[id].reel.size
  listed = @held[id].tape.get("pull?start=0&end={size}")
  shots = @archive.pull(id, 0, size)
  expect List.filled_by(listed.int_at("pieces.size"), i => listed.text_at("pieces.{i}.status"))
    == shots.map(shot => copy shot.status)

  download = @held[id].tape.get("pull/video?start=0&end={size}")
  if @archive.files[id].is_damaged and shots.any(shot => shot.place is none) {
    expect is_refused_as_damaged(download)
    return
  }

  var expected: List<List<u8>> = [listed.bytes()]
  for shot in shots {
    expected.push(@on_disk(shot, shot.place else Lineup { source: id, shift: 0 }))
    if shot.underneath is some(place) { expected.push(@on_disk(shot, place)) }
  }

  expect tar.unpack(download.bytes()).map(((_, contents)) => copy contents) == expected
}

// A video's frames follow its title, which is one digit.
fn Mirror.on_disk(self, shot: Shot, place: Lineup) -> List<u8> {
  video = @held[place.source].on_disk else panic("a sound file has a video")
  width = @archive.files[place.source].width
  copy video[1 + (shot.start + place.shift) * width..1 + (shot.end + place.shift) * width]
}

fn Mirror.traces_and_uses(self) -> List<Text> {
  @archive.programs().map(i => @held[i].tape.get("trace").body)
    + @held.map(it => it.tape.get("uses").body)
}

fn follow_model(seed: u64, has_dubs: Bool) {
  with_server(() => {
    var mirror = Mirror(seed), rng = random.new(~seed)
    reports = mirror.traces_and_uses()
    events = Event.all.filter(event => event is not :removed)
    var file = 0
    for step in 0..16 {
      // Several things happen to one file in a row, since it's their order that matters.
      if step % 4 == 0 { file = rng.below(mirror.held.size) }
      mirror.apply(events[rng.below(events.size)], file)
      if has_dubs {
        sources = mirror.archive.sources()
        mirror.toggle_dub(sources[rng.below(sources.size)])
      }

      mirror.expect_descriptions()
      mirror.expect_unique_passages()
      mirror.expect_downloads()
      mirror.expect_pull()
    }

    expect mirror.traces_and_uses() == reports
  })
}

test "whatever happens to the videos, the server says what the model does" (seed: u64) {
  set_time_limit(120s)
  follow_model(seed, has_dubs: false)
}

test "it also says what the model does as sources are flagged as dubs and cleared" (seed: u64) {
  set_time_limit(120s)
  follow_model(seed, has_dubs: true)
}
