import tasks
import server/scenarios { TestClient, read_file, write_file }
import ./scenes { hire, with_server }

with scenarios

// It takes several reads, between which other requests can run.
const video: Text = "v".repeat(300_000)

fn upload_video(client: TestClient) -> scenarios.Reply {
  client.call_with_bytes("POST", "/files?kind=source&title=Tape", video)
}

fn check(client: TestClient, id: Str) -> scenarios.Reply { client.post("/files/{id}/check", "") }

fn overwrite(id: Str) { write_file("data/videos/{id}", "?" + video[1..]) }

fn is_damaged(reply: scenarios.Reply) -> Bool { reply.json_at("is_damaged") == "true" }

test "a check of the old copy never condemns the one that's uploaded meanwhile" {
  set_time_limit(120s)
  with_server(() => {
    ann = hire("ann", "archivist")
    id = upload_video(ann).text_at("id")
    overwrite(id)
    delay = each(0ms, 10ms, 20ms)
    (again, checked) = simulate(
      only: [],
      () => tasks.all(
        () => upload_video(ann),
        () => {
          scenarios.wait(delay)
          check(ann, id)
        },
      ),
    )

    expect again.status() == 200 and checked.status() == 200
    expect checked.json_at("checked_at") != "null"
    expect not is_damaged(ann.get("/files/{id}"))
  })
}

test "a slow check doesn't overturn a later one" {
  has_passed = each(false, true)
  var checks = Checks()
  began_at = checks.revision
  expect checks.note_check(began_at, has_passed, Moment.epoch())
  expect not checks.note_check(began_at, not has_passed, Moment.epoch() + 1s)
  expect checks.has_failed == not has_passed

  // One that agrees needn't read the video again.
  expect checks.note_check(began_at, has_passed, Moment.epoch() + 1s)
}

test "when several archivists check a video at once, they all get its outcome" {
  set_time_limit(120s)
  with_server(() => {
    archivists = [hire("ann", "archivist"), hire("bo", "archivist")]
    id = upload_video(archivists[0]).text_at("id")
    is_overwritten = each(false, true)
    if is_overwritten { overwrite(id) }
    replies = simulate(only: [], () => tasks.map_index(2, i => check(archivists[i], id)))
    for reply in replies { expect is_damaged(reply) == is_overwritten }
  })
}

test "a check that races with its file's removal neither condemns it nor brings it back" {
  set_time_limit(120s)
  with_server(() => {
    ann = hire("ann", "archivist")
    id = upload_video(ann).text_at("id")
    (checked, _) =
      simulate(only: [], () => tasks.all(() => check(ann, id), () => ann.delete("/files/{id}")))
    expect checked.status() == 404 or not is_damaged(checked)
    expect ann.get("/files").int_at("files.size") == 0
  })
}
