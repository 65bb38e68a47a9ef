import tasks
import server/scenarios { checkpoint, kill, read_file, remove_file, start, wait, write_file }
import ./scenes { open_archive, with_server }
import ./tapes { upload }

with scenarios

type Damage = cut_short | lengthened | missing | overwritten

fn damage(id: Str, how: Damage) {
  path = "data/videos/{id}"
  video = read_file(path) else panic("it was uploaded")
  match how {
    :cut_short => write_file(path, video[..video.size - 1])
    :lengthened => write_file(path, video + "!")
    :missing => remove_file(path)
    :overwritten => write_file(path, "?".repeat(video.size))
  }
}

test "no part of a video is sent while its size is wrong" {
  with_server(() => {
    ann = open_archive()
    (tape, news) =
      (upload(ann, "source", "Tape", "abcd").id, upload(ann, "program", "News", "abcd").id)
    damage(tape, each(:cut_short, :lengthened, :missing))

    since = checkpoint()
    replies = [
      ann.get("/files/{tape}/video"),
      ann.with_header("range", "bytes=0-1").get("/files/{tape}/video"),
      ann.get("/files/{news}/passage/video?start=0&end=1"),
      ann.get("/files/{news}/passage/video?start=3&end=4"),
    ]
    for reply in replies {
      expect reply.status() == 500 and reply.text_at("error") == "damaged_video"
    }

    expect since.log_lines().any(line => line.contains("damaged video") and line.contains(tape))

    write_file("data/videos/{tape}", "Tapeabcd")
    expect ann.get("/files/{news}/passage/video?start=3&end=4").body == "d"
  })
}

test "uploading a video again mends it, and its file stays as it was" {
  with_server(() => {
    ann = open_archive()
    tape = upload(ann, "source", "Tape", "abcd").id
    file = ann.get("/files/{tape}").body
    damage(tape, each(Damage.all))
    again = ann.call_with_bytes("POST", "/files?kind=program&title=Copy", "Tapeabcd")
    expect again.status() == 200 and again.body == file
    expect ann.get("/files/{tape}/video").body == "Tapeabcd"
    expect io.list_names("data/videos") == [tape]
  })
}

test "whatever fails, uploading a video again doesn't harm the archive's copy" {
  set_time_limit(120s)
  with_server(() => {
    ann = open_archive()
    tape = upload(ann, "source", "Tape", "abcd").id
    _ = simulate(() => ann.call_with_bytes("POST", "/files?kind=source&title=Tape", "Tapeabcd"))
    expect ann.get("/files/{tape}/video").body == "Tapeabcd"
  })
}

test "an upload that races with the same video's removal leaves a video just if it leaves a file" {
  with_server(() => {
    ann = open_archive()
    tape = upload(ann, "source", "Tape", "abcd").id
    (again, removed) = simulate(
      only: [],
      () => tasks.all(
        () => ann.call_with_bytes("POST", "/files?kind=source&title=Tape", "Tapeabcd"),
        () => ann.delete("/files/{tape}"),
      ),
    )

    expect removed.status() == 204
    if again.status() == 201 {
      expect io.list_names("data/videos") == [again.text_at("id")]
    } else {
      expect again.status() == 200 and io.list_names("data/videos").is_empty()
    }
  })
}

// Returns the path and the contents of each of the store's files.
fn back_up_store() -> List<(Text, List<u8>)> {
  io.list_names("data").filter(name => name != "videos").map(name => {
    ("data/{name}", scenarios.read_file_bytes("data/{name}") else panic("it was just listed"))
  })
}

test "a video outlasts a restore of the store, from a backup that was made as it arrived" {
  with_server(() => {
    ann = open_archive()
    slow = ann.with_slow_body(20s)
    (uploaded, backup) = tasks.all(
      () => slow.call_with_bytes("POST", "/files?kind=source&title=Tape", "the only copy"),
      () => {
        wait(10s)
        back_up_store()
      },
    )

    id = uploaded.text_at("id")
    kill()
    for (path, contents) in backup { write_file(path, contents) }
    start([])
    expect ann.get("/files/{id}").status() == 404
    expect read_file("data/videos/{id}") == some("the only copy")
  })
}

test "a video that a crash kept from its place is served, and is put there at the next start" {
  with_server(() => {
    ann = open_archive()
    tape = upload(ann, "source", "Tape", "abcd").id
    remove_file("data/videos/{tape}")
    write_file("data/videos/{tape}.part", "Tapeabcd")
    write_file("data/videos/unfinished.part", "Ta")
    expect ann.get("/files/{tape}/video").body == "Tapeabcd"

    kill()
    start([])
    expect io.list_names("data/videos") == [tape]
    expect ann.get("/files/{tape}/video").body == "Tapeabcd"
  })
}

test "an early part from a backup doesn't replace the finished video" {
  with_server(() => {
    ann = open_archive()
    tape = upload(ann, "source", "Tape", "abcd").id
    write_file("data/videos/{tape}.part", "Ta")
    expect ann.get("/files/{tape}/video").body == "Tapeabcd"

    kill()
    start([])
    expect io.list_names("data/videos") == [tape]
    expect ann.get("/files/{tape}/video").body == "Tapeabcd"
  })
}
