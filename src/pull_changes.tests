// What a pull sends while the archive or its disk changes.
import tasks
import server/scenarios
import ./pauses { Documentary }
import ./replies { clips_in }
import ./scenes { hire, open_archive, with_server }
import ./tapes { Event, upload }

with scenarios

const whole_pull = "pull/video?start=0&end=400"

const mishaps: List<List<Event>> = [
  [:cut_short],
  [:lost],
  [:removed],
  [:uploaded_again],
  [:checked],
  [:overwritten],
  [:overwritten, :checked],
]

// The first tape's clip has been sent, the second's is being read, and the third isn't open yet.
// Unlike a real disk, a scene loses the bytes of an open file that the test deletes.
table breaks_off(mishap: [Event], tape: Size) -> Bool {
  [:uploaded_again] or [:checked] | _ => false
  [:overwritten, :checked]        | _ => true
  _                               | 0 => false
  [:removed]                      | 1 => false
  _                               | _ => true
}

test "whatever happens to a video partway, the right bytes arrive or the download breaks off" {
  set_time_limit(120s)
  (mishap, tape) = (each(mishaps), each(0, 1, 2))

  // As for any download, only a check finds damage that kept the size of a video that isn't open.
  if mishap is [:overwritten] and tape == 2 { return }
  with_server(() => {
    doc = Documentary()
    arrived = doc.download(whole_pull, () => doc.sources()[tape].undergo_all(mishap))
    if breaks_off(mishap, tape) {
      expect arrived is none
    } else {
      expect arrived is some(body) and clips_in(body) == doc.sources().map(it => copy it.video)
    }
  })
}

test "a pull takes nothing from a file that has failed its check, though its size is right" {
  with_server(() => {
    ann = open_archive()
    camera = upload(ann, "source", "Camera", "abcd", width: 2)
    _ = upload(ann, "source", "Proxy", "abcd")
    path = "/files/{upload(ann, "program", "News", "abcdQ").id}/pull/video?start=1&end=5"
    expect clips_in(ann.get(path).bytes()) == ["bbccdd", "Q"]

    camera.write("Camera????????")
    camera.undergo(:checked)
    expect clips_in(ann.get(path).bytes()) == ["bcd", "Q"]
  })
}

test "a pull isn't from the program if a source is added, and then its only other source is lost" {
  set_time_limit(120s)
  with_server(() => {
    (ann, pat) = (open_archive(), hire("pat", "producer"))
    camera = upload(ann, "source", "Camera", "abcd", width: 2)
    news = upload(ann, "program", "News", "abcd").id
    loss: Event = each(:lost, :removed)
    (listed, _) = simulate(
      only: [],
      () => tasks.all(
        () => pat.get("/files/{news}/pull?start=1&end=3"),
        () => {
          _ = upload(ann, "source", "Proxy", "abcd")
          camera.undergo(loss)
        },
      ),
    )

    expect listed.text_at("pieces.0.clip.title") is "Camera" | "Proxy"
  })
}

test "downloads that race with their best source's removal are never refused or mixed up" {
  set_time_limit(120s)
  with_server(() => {
    (ann, pat) = (open_archive(), hire("pat", "producer"))
    camera = upload(ann, "source", "Camera", "abcd", width: 2)
    _ = upload(ann, "source", "Proxy", "abcd")
    path = "/files/{upload(ann, "program", "News", "abcdQ").id}/pull/video?start=1&end=5"
    before = pat.get(path).bytes()
    (downloads, _) = simulate(
      only: [],
      () => tasks.all(() => tasks.map_index(2, _ => pat.get(path)), () => camera.remove()),
    )

    after = pat.get(path)
    expect clips_in(after.bytes()) == ["bcd", "Q"]
    for download in downloads {
      if download.end is :truncated {
        expect before.starts_with(download.bytes()) and download.bytes().size < before.size
      } else {
        expect download.status() == 200 and [before, after.bytes()].has(download.bytes())
      }
    }
  })
}

test "a disk that fails in the first clip breaks the download off" {
  with_server(() => {
    ann = open_archive()
    _ = upload(ann, "source", "Camera", "abcd")
    path = "/files/{upload(ann, "program", "News", "abcd").id}/pull/video?start=0&end=4"
    Disk.read_at_yielding.answer_next(:failed(:other))
    expect ann.get(path).end is :truncated
  })
}

test "other requests go on while a pull waits for its client" {
  with_server(() => {
    doc = Documentary()
    arrived = doc.download(whole_pull, () => {
      expect doc.program.get(whole_pull).status() == 200
      _ = upload(doc.program.client, "source", "New", "wxyz")
    })

    expect arrived is not none
  })
}
