// These tests find each route by themselves, including any that's added later.
import json
import server/access_test { Customer }
import server/request_search
import server/scenarios { anonymous }
import ./scenes { hire, log_in, mark, with_server }
import ./tapes { upload }

with scenarios

test "a new archive is empty, and only those who are signed in can see that" {
  with_server(() => {
    expect anonymous().get("/files").status() == 401
    expect log_in("root").get("/files").body == `{"files":[],"next":null}`
  })
}

// Everyone shares one archive, so a "customer" is just a set of people, one in each role.
fn set_up(name: Str) -> Customer {
  (archivist, producer) =
    (hire("{name}-archivist", "archivist"), hire("{name}-producer", "producer"))
  _ = archivist.put("/policy", `{"min_run":4,"max_mismatches":1,"common_in_files":9}`)
  _ = upload(archivist, "source", "{name}-tape", "abcdef")
  _ = upload(archivist, "source", "{name}-dub", "abcde").set_dub(true)
  program = upload(archivist, "program", "{name}-news", "abcdTU").id
  _ = mark(archivist, "filler", program, 4, 6)
  _ = producer.get("/files/{program}/passage?start=0&end=4")
  _ = producer.get("/files/{program}/passage/video?start=0&end=4")
  _ = producer.get("/files/{program}/pull?start=0&end=6")
  _ = producer.get("/files/{program}/pull/video?start=0&end=6&handles=1")
  _ = producer.post(
    "/password",
    json.object()
      .put("old_password", "{name}-producer password")
      .put("password", "{name}-producer password")
      .finish(),
  )
  current = log_in("{name}-producer")
  Customer {
    people: [archivist, current],
    staff: [log_in("root")],
    staff_only: ["/members/*"],
    refused: [
      (current, "POST PUT DELETE /* except /login /logout /password"),
      (current, "/unique"),
      (current, "/files/:id/unique"),
    ],
  }
}

test "each role can use only its own routes, and strangers none" {
  set_time_limit(5m)
  access_test.run(with_server, set_up, [:shared("/*")])
}

test "no sequence of requests breaks a rule or gets a 500" (seed: request_search.Seed) {
  set_time_limit(5m)
  request_search.run(with_server, seed, set_up)
}
