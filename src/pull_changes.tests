// What a pull sends while the archive or its disk changes.
import tasks
import server/scenarios { Reply, TestClient, remove_file, write_file }
import ./scenes { download_with_pause, hire, open_archive, with_server }
import ./tapes { footage, upload, upload_frames }
import ./tar

with scenarios

const titles: List<Text> = ["A", "B", "C"]

// B's is much more than the server sends to a client that has stopped reading.
fn video_of(title: Str) -> Text {
  title.repeat(if title == "B" { 800_000 } else { 40 })
}

// Three tapes, and a program that has all of each in turn.
data Shelf { ann: TestClient, tapes: List<Text>, path: Text }

fn Shelf.new() -> Shelf {
  ann = hire("ann", "archivist")
  ids = List.filled_by(3, i => {
    (video, frames) = (video_of(titles[i]), footage(40 * i, 40 * (i + 1)))
    upload_frames(ann, "source", titles[i], video, frames, width: video.size / 40).id
  })

  news = upload_frames(ann, "program", "News", "n".repeat(120), footage(0, 120)).id
  Shelf { ann, tapes: ids, path: "/files/{news}/pull/video?start=0&end=120" }
}

type Mishap =
  | cut_short
  | deleted
  | removed
  | uploaded_again
  | passes_check
  | overwritten
  | overwritten_and_checked

fn Shelf.suffer(self, mishap: Mishap, tape: Size) {
  (id, video) = (@tapes[tape], video_of(titles[tape]))
  path = "data/videos/{id}"
  match mishap {
    :cut_short => write_file(path, video[..video.size - 1])
    :deleted => remove_file(path)
    :removed => { expect @ann.delete("/files/{id}").status() == 204 }
    :uploaded_again => {
      expect @ann.call_with_bytes("POST", "/files?kind=source&title=Again", video).status() == 200
    }
    :passes_check => {
      expect @ann.post("/files/{id}/check", "").json_at("is_damaged") == "false"
    }
    :overwritten => write_file(path, "?".repeat(video.size))
    :overwritten_and_checked => {
      write_file(path, "?".repeat(video.size))
      expect @ann.post("/files/{id}/check", "").json_at("is_damaged") == "true"
    }
  }
}

// The first tape's clip has been sent, the second's is being read, and the third isn't open yet.
// Unlike a real disk, a scene loses the bytes of an open file that the test deletes.
table breaks_off(mishap: Mishap, tape: Size) -> Bool {
  :uploaded_again or :passes_check | _ => false
  :overwritten_and_checked         | _ => true
  _                                | 0 => false
  :removed                         | 1 => false
  _                                | _ => true
}

test "whatever happens to a video partway, the right bytes arrive or the download breaks off" {
  set_time_limit(120s)
  (mishap, tape) = (each(Mishap.all), each(0, 1, 2))

  // As for any download, only a check finds damage that kept the size of a video that isn't open.
  if mishap is :overwritten and tape == 2 { return }
  with_server(() => {
    shelf = Shelf()
    (length, body) = download_with_pause(shelf.ann, shelf.path, () => shelf.suffer(mishap, tape))
    if breaks_off(mishap, tape) {
      expect body.size < length
    } else {
      expect body.size == length
      expect tar.unpack(body)[1..].map(((_, clip)) => clip.utf8_lossy())
        == titles.map(title => video_of(title))
    }
  })
}

fn clips_in(download: Reply) -> List<Text> {
  tar.unpack(download.bytes())[1..].map(((_, clip)) => clip.utf8_lossy())
}

test "a pull takes nothing from a file that has failed its check, though its size is right" {
  with_server(() => {
    ann = open_archive()
    camera = upload(ann, "source", "Camera", "abcd", width: 2).id
    _ = upload(ann, "source", "Proxy", "abcd")
    path = "/files/{upload(ann, "program", "News", "abcdQ").id}/pull/video?start=1&end=5"
    expect clips_in(ann.get(path)) == ["bbccdd", "Q"]

    write_file("data/videos/{camera}", "Camera????????")
    expect ann.post("/files/{camera}/check", "").status() == 200
    expect clips_in(ann.get(path)) == ["bcd", "Q"]
  })
}

test "a pull isn't from the program if a source is added, and then its only other source is lost" {
  set_time_limit(120s)
  with_server(() => {
    (ann, pat) = (open_archive(), hire("pat", "producer"))
    camera = upload(ann, "source", "Camera", "abcd", width: 2).id
    news = upload(ann, "program", "News", "abcd").id
    is_removed = each(false, true)
    (listed, _) = simulate(
      only: [],
      () => tasks.all(
        () => pat.get("/files/{news}/pull?start=1&end=3"),
        () => {
          _ = upload(ann, "source", "Proxy", "abcd")
          if is_removed {
            expect ann.delete("/files/{camera}").status() == 204
          } else {
            remove_file("data/videos/{camera}")
          }
        },
      ),
    )

    expect listed.text_at("pieces.0.clip.title") is "Camera" | "Proxy"
  })
}

test "downloads that race with their best source's removal are never refused or mixed up" {
  set_time_limit(120s)
  with_server(() => {
    (ann, pat) = (open_archive(), hire("pat", "producer"))
    camera = upload(ann, "source", "Camera", "abcd", width: 2).id
    _ = upload(ann, "source", "Proxy", "abcd")
    path = "/files/{upload(ann, "program", "News", "abcdQ").id}/pull/video?start=1&end=5"
    before = pat.get(path).bytes()
    (downloads, _) = simulate(
      only: [],
      () => tasks.all(
        () => tasks.map_index(2, _ => pat.get(path)),
        () => ann.delete("/files/{camera}"),
      ),
    )

    after = pat.get(path)
    expect clips_in(after) == ["bcd", "Q"]
    for download in downloads {
      if download.end is :truncated {
        expect before.starts_with(download.bytes()) and download.bytes().size < before.size
      } else {
        expect download.status() == 200 and [before, after.bytes()].has(download.bytes())
      }
    }
  })
}

test "a disk that fails in the first clip breaks the download off" {
  with_server(() => {
    ann = open_archive()
    _ = upload(ann, "source", "Camera", "abcd")
    path = "/files/{upload(ann, "program", "News", "abcd").id}/pull/video?start=0&end=4"
    Disk.read_at_yielding.answer_next(:failed(:other))
    expect ann.get(path).end is :truncated
  })
}

test "other requests go on while a pull waits for its client" {
  with_server(() => {
    shelf = Shelf()
    (length, body) = download_with_pause(shelf.ann, shelf.path, () => {
      expect shelf.ann.get(shelf.path).status() == 200
      _ = upload(shelf.ann, "source", "New", "wxyz")
    })

    expect body.size == length
  })
}
