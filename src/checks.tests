import tasks
import server/scenarios { TestClient, read_file, write_file }
import ./scenes { hire, with_server }

with scenarios

// It takes several reads, between which other requests can run.
const video: Text = "v".repeat(300_000)

fn upload_video(client: TestClient) -> scenarios.Reply {
  client.call_with_bytes("POST", "/files?kind=source&title=Tape", video)
}

fn check(client: TestClient, id: Str) -> scenarios.Reply { client.post("/files/{id}/check", "") }

fn overwrite(id: Str) { write_file("data/videos/{id}", "?" + video[1..]) }

fn is_damaged(reply: scenarios.Reply) -> Bool { reply.json_at("is_damaged") == "true" }

test "a check of the old copy never condemns the one that's uploaded meanwhile" {
  set_time_limit(120s)
  with_server(() => {
    ann = hire("ann", "archivist")
    id = upload_video(ann).text_at("id")
    overwrite(id)
    delay = each(0ms, 10ms, 20ms)
    (again, checked) = simulate(
      only: [],
      () => tasks.all(
        () => upload_video(ann),
        () => {
          scenarios.wait(delay)
          check(ann, id)
        },
      ),
    )

    expect again.status() == 200 and checked.status() == 200
    expect checked.json_at("checked_at") != "null"
    expect not is_damaged(ann.get("/files/{id}"))
  })
}

test "a slow check doesn't overturn a later one" {
  has_passed = each(false, true)
  var checks = Checks()
  began_at = checks.revision
  expect checks.note_check(began_at, has_passed, Moment.epoch())
  expect not checks.note_check(began_at, not has_passed, Moment.epoch() + 1s)
  expect checks.has_failed == not has_passed

  // One that agrees needn't read the video again.
  expect checks.note_check(began_at, has_passed, Moment.epoch() + 1s)
}

test "when several archivists check a video at once, they all get its outcome" {
  set_time_limit(120s)
  with_server(() => {
    archivists = [hire("ann", "archivist"), hire("bo", "archivist")]
    id = upload_video(archivists[0]).text_at("id")
    is_overwritten = each(false, true)
    if is_overwritten { overwrite(id) }
    replies = simulate(only: [], () => tasks.map_index(2, i => check(archivists[i], id)))
    for reply in replies { expect is_damaged(reply) == is_overwritten }
  })
}

test "a check that races with its file's removal neither condemns it nor brings it back" {
  set_time_limit(120s)
  with_server(() => {
    ann = hire("ann", "archivist")
    id = upload_video(ann).text_at("id")
    (checked, _) =
      simulate(only: [], () => tasks.all(() => check(ann, id), () => ann.delete("/files/{id}")))
    expect checked.status() == 404 or not is_damaged(checked)
    expect ann.get("/files").int_at("files.size") == 0
  })
}

test "a video that can't be read to its end fails its check" {
  with_server(() => {
    ann = hire("ann", "archivist")
    id = upload_video(ann).text_at("id")
    Disk.read_at_yielding.answer_next(:failed(:other))
    expect is_damaged(check(ann, id))
    expect not is_damaged(check(ann, id))
  })
}

test "a check that finds the server out of open files has no outcome" {
  with_server(() => {
    ann = hire("ann", "archivist")
    uploaded = upload_video(ann)
    id = uploaded.text_at("id")
    Disk.open.answer_next(:failed(:too_many))
    expect check(ann, id).status() == 503
    expect ann.get("/files/{id}").body == uploaded.body
  })
}

test "other requests go on during a check, and a shutdown leaves it with no outcome" {
  with_server(() => {
    ann = hire("ann", "archivist")
    uploaded = upload_video(ann)
    id = uploaded.text_at("id")
    scenarios.set_disk_fault(:stalled("data/videos/{id}"))
    _ = tasks.all(
      () => check(ann.with_timeout(1h), id),
      () => {
        scenarios.wait(1m)
        expect ann.get("/policy").status() == 200
        scenarios.send_sigterm()
      },
    )

    scenarios.set_disk_fault(:ok)
    scenarios.start([])
    expect ann.get("/files/{id}").body == uploaded.body
  })
}

test "whatever fails in an upload, a copy that failed its check is only sound once it's replaced" {
  set_time_limit(120s)
  with_server(() => {
    ann = hire("ann", "archivist")
    path = "/files?kind=source&title=Tape"
    id = ann.call_with_bytes("POST", path, "good").text_at("id")
    write_file("data/videos/{id}", "evil")
    expect is_damaged(check(ann, id))

    again = simulate(() => ann.call_with_bytes("POST", path, "good"))
    is_sound = not is_damaged(ann.get("/files/{id}"))
    if again.end is :status(200) { expect is_sound }
    if is_sound { expect ann.get("/files/{id}/video").body == "good" }
  })
}

test "a check that runs out of open files after its reading has no outcome" {
  with_server(() => {
    ann = hire("ann", "archivist")
    uploaded = upload_video(ann)
    id = uploaded.text_at("id")
    FileInfo.stat.answer_next(:failed(:too_many))
    expect check(ann, id).status() == 503
    expect ann.get("/files/{id}").body == uploaded.body
  })
}
