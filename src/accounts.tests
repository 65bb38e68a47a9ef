import server/scenarios { anonymous }
import ./scenes { hire, with_server }

with scenarios

test "only an admin manages accounts" {
  with_server(() => {
    member = hire("ann", each("producer", "archivist"))
    expect member.get("/members").status() == 403
    expect member.post("/members", `{"name":"bo","password":"bo password","role":"admin"}`).status()
      == 403
  })
}

test "a removed member is signed out" {
  with_server(() => {
    (root, ann) = (scenes.log_in("root"), hire("ann", "archivist"))
    listed = root.get("/members")
    expect listed.text_at("members.1.name") == "ann"
      and listed.text_at("members.1.role") == "archivist"
    expect root.delete("/members/{listed.text_at("members.1.id")}").status() == 204
    expect ann.get("/files").status() == 401

    // The archive can't be left without an admin.
    expect root.delete("/members/{listed.text_at("members.0.id")}").status() == 403
  })
}

test "a member replaces the password that the admin gave them" {
  with_server(() => {
    ann = hire("ann", "producer")
    changed =
      ann.post("/password", `{"old_password":"ann password","password":"known to ann alone"}`)
    expect ann.get("/files").status() == 401
    expect ann.with_login(changed).get("/files").status() == 200
    expect anonymous().post("/login", `{"name":"ann","password":"ann password"}`).status() == 401
  })
}
