import tasks
import server/scenarios
import ./replies { says_damaged }
import ./scenes { hire, with_server }
import ./tapes { Tape, post_video, upload_bare, video_path }

with scenarios

// It takes several reads, between which other requests can run.
const video: Text = "v".repeat(300_000)

test "a check of the old copy never condemns the one that's uploaded meanwhile" {
  set_time_limit(120s)
  with_server(() => {
    ann = hire("ann", "archivist")
    tape = upload_bare(ann, video)
    tape.undergo(:overwritten)
    delay = each(0ms, 10ms, 20ms)
    (again, checked) = simulate(
      only: [],
      () => tasks.all(
        () => tape.upload_again(),
        () => {
          scenarios.wait(delay)
          tape.check()
        },
      ),
    )

    expect again.status() == 200 and checked.status() == 200
    expect checked.json_at("checked_at") != "null"
    expect not says_damaged(tape.describe())
  })
}

test "when several archivists check a video at once, they all get its outcome" {
  set_time_limit(120s)
  with_server(() => {
    archivists = [hire("ann", "archivist"), hire("bo", "archivist")]
    tape = upload_bare(archivists[0], video)
    is_overwritten = each(false, true)
    if is_overwritten { tape.undergo(:overwritten) }
    replies = simulate(only: [], () => tasks.map_index(2, i => tape.via(archivists[i]).check()))
    for reply in replies { expect says_damaged(reply) == is_overwritten }
  })
}

test "a check that races with its file's removal neither condemns it nor brings it back" {
  set_time_limit(120s)
  with_server(() => {
    ann = hire("ann", "archivist")
    tape = upload_bare(ann, video)
    (checked, _) = simulate(only: [], () => tasks.all(() => tape.check(), () => tape.remove()))
    expect checked.status() == 404 or not says_damaged(checked)
    expect ann.get("/files").int_at("files.size") == 0
  })
}

test "a video that can't be read to its end fails its check" {
  with_server(() => {
    ann = hire("ann", "archivist")
    tape = upload_bare(ann, video)
    Disk.read_at_yielding.answer_next(:failed(:other))
    expect says_damaged(tape.check())
    expect not says_damaged(tape.check())
  })
}

test "a check that finds the server out of open files has no outcome" {
  with_server(() => {
    ann = hire("ann", "archivist")
    uploaded = post_video(ann, video)
    tape = Tape { client: ann, id: uploaded.text_at("id"), video: video.bytes }
    Disk.open.answer_next(:failed(:too_many))
    expect tape.check().status() == 503
    expect tape.describe().body == uploaded.body
  })
}

// A hung disk holds up the core that opens the video. This scene's request for the policy
// reaches another core, but one more request before the check would put them on the same one.
test "other requests go on during a check, and a shutdown leaves it with no outcome" {
  with_server(() => {
    ann = hire("ann", "archivist")
    uploaded = post_video(ann, video)
    tape = Tape { client: ann, id: uploaded.text_at("id"), video: video.bytes }
    scenarios.set_disk_fault(:stalled(video_path(tape.id)))
    _ = tasks.all(
      () => tape.via(ann.with_timeout(1h)).check(),
      () => {
        scenarios.wait(1m)
        expect ann.get("/policy").status() == 200
        scenarios.send_sigterm()
      },
    )

    scenarios.set_disk_fault(:ok)
    scenarios.start([])
    expect tape.describe().body == uploaded.body
  })
}

test "whatever fails in an upload, a copy that failed its check is only sound once it's replaced" {
  set_time_limit(120s)
  with_server(() => {
    ann = hire("ann", "archivist")
    tape = upload_bare(ann, "good")
    tape.write("evil")
    expect says_damaged(tape.check())

    again = simulate(() => tape.upload_again())
    is_sound = not says_damaged(tape.describe())
    if again.end is :status(200) { expect is_sound }
    if is_sound { expect tape.get("video").body == "good" }
  })
}

test "a check that runs out of open files after its reading has no outcome" {
  with_server(() => {
    ann = hire("ann", "archivist")
    uploaded = post_video(ann, video)
    tape = Tape { client: ann, id: uploaded.text_at("id"), video: video.bytes }
    FileInfo.stat.answer_next(:failed(:too_many))
    expect tape.check().status() == 503
    expect tape.describe().body == uploaded.body
  })
}

test "a check needs an archivist and a file, but no frames" {
  with_server(() => {
    ann = hire("ann", "archivist")
    bare = upload_bare(ann, "abcd")
    expect bare.via(scenarios.anonymous()).check().status() == 401
    expect bare.via(hire("pat", "producer")).check().status() == 403
    expect ann.post("/files/unknown/check", "").status() == 404

    checked = bare.check()
    expect checked.status() == 200 and checked.json_at("is_damaged") == "false"
    expect checked.is_time_near("checked_at", 0s)
  })
}
