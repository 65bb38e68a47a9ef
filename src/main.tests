import server/scenarios { anonymous }
import ./scenes { log_in, with_server }

test "a new archive is empty, and only those who are signed in can see that" with scenarios {
  with_server(() => {
    expect anonymous().get("/files").status() == 401
    expect log_in("root").get("/files").body == `{"files":[],"next":null}`
  })
}
