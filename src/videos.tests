import tasks
import server/scenarios { checkpoint, kill, read_file, start, wait, write_file }
import ./replies { is_refused_as_damaged }
import ./scenes { open_archive, with_server }
import ./tapes { post_video, upload, video_names, video_path }

with scenarios

test "no part of a video is sent while its size is wrong" {
  with_server(() => {
    ann = open_archive()
    (tape, news) = (upload(ann, "source", "Tape", "abcd"), upload(ann, "program", "News", "abcd"))
    tape.undergo(each(:cut_short, :lengthened, :lost))

    since = checkpoint()
    replies = [
      tape.get("video"),
      tape.via(ann.with_header("range", "bytes=0-1")).get("video"),
      news.get("passage/video?start=0&end=1"),
      news.get("passage/video?start=3&end=4"),
    ]
    for reply in replies { expect is_refused_as_damaged(reply) }

    expect since.log_lines().any(line => line.contains("damaged video") and line.contains(tape.id))

    tape.undergo(:put_back)
    expect news.get("passage/video?start=3&end=4").body == "d"
  })
}

test "uploading a video again mends it, and its file stays as it was" {
  with_server(() => {
    ann = open_archive()
    tape = upload(ann, "source", "Tape", "abcd")
    file = tape.describe().body
    tape.undergo(each(:cut_short, :lengthened, :lost, :overwritten))
    again = post_video(ann, tape.video, "program", "Copy")
    expect again.status() == 200 and again.body == file
    expect tape.get("video").body == "Tapeabcd"
    expect video_names() == [tape.id]
  })
}

test "whatever fails, uploading a video again doesn't harm the archive's copy" {
  set_time_limit(120s)
  with_server(() => {
    ann = open_archive()
    tape = upload(ann, "source", "Tape", "abcd")
    _ = simulate(() => tape.upload_again())
    expect tape.get("video").body == "Tapeabcd"
  })
}

test "an upload that races with the same video's removal leaves a video just if it leaves a file" {
  with_server(() => {
    ann = open_archive()
    tape = upload(ann, "source", "Tape", "abcd")
    (again, removed) =
      simulate(only: [], () => tasks.all(() => tape.upload_again(), () => tape.remove()))

    expect removed.status() == 204
    if again.status() == 201 {
      expect video_names() == [again.text_at("id")]
    } else {
      expect again.status() == 200 and video_names().is_empty()
    }
  })
}

// Returns the path and the contents of each of the store's files.
fn back_up_store() -> List<(Text, List<u8>)> {
  io.list_names("data").filter(name => name != "videos").map(name => {
    ("data/{name}", scenarios.read_file_bytes("data/{name}") else panic("it was just listed"))
  })
}

test "a video outlasts a restore of the store, from a backup that was made as it arrived" {
  with_server(() => {
    ann = open_archive()
    slow = ann.with_slow_body(20s)
    (uploaded, backup) = tasks.all(
      () => post_video(slow, "the only copy"),
      () => {
        wait(10s)
        back_up_store()
      },
    )

    id = uploaded.text_at("id")
    kill()
    for (path, contents) in backup { write_file(path, contents) }
    start([])
    expect ann.get("/files/{id}").status() == 404
    expect read_file(video_path(id)) == some("the only copy")
  })
}
