// Which uploads are taken for a whole video, by itself.
import gzip
import io
import server/scenarios { Reply, TestClient, write_file }
import ./scenes { hire, video_of, with_server }

with scenarios

const video: List<u8> = video_of("New", 100)

fn upload_with(ann: TestClient, headers: [(Str, Str)], body: [u8]) -> Reply {
  var client = copy ann
  for (name, value) in headers { client.headers.push((name, value)) }
  client.call_with_bytes("POST", "/files?kind=source&title=New", body)
}

fn is_refused(reply: Reply) -> Bool {
  reply.status() == 400 and reply.text_at("error") == "not_plain_video"
}

test "a form, a compressed body or a part of a video is refused, and leaves nothing" {
  with_server(() => {
    ann = hire("ann", "archivist")
    part = "--x\r\nContent-Disposition: form-data; name=\"file\"; filename=\"video\"\r\n\r\n"
    form = concat([part, video, "\r\n--x--\r\n"])
    for reply in [
      upload_with(ann, [("Content-Type", "multipart/form-data; boundary=x")], form),
      upload_with(ann, [("Content-Type", "Multipart/Mixed; boundary=x")], video),
      upload_with(ann, [("Content-Encoding", "gzip")], gzip.compress(video)),
      upload_with(ann, [("Content-Range", "bytes 0-99/200")], video),
    ] {
      expect is_refused(reply)
      expect reply.text_at("message") == "Send the whole video, by itself, as the body."
    }

    expect ann.get("/files").int_at("files.size") == 0 and io.list_names("data/videos") == []

    first = upload_with(ann, [("Content-Type", "application/x-www-form-urlencoded")], video)
    expect first.status() == 201 and first.int_at("size") == 100
    plain = [("Content-Type", "video/mp4"), ("Content-Encoding", "identity")]
    expect upload_with(ann, plain, video).status() == 200
  })
}

test "an upload that's refused mends nothing" {
  with_server(() => {
    ann = hire("ann", "archivist")
    id = upload_with(ann, [], video).text_at("id")
    write_file("data/videos/{id}", "short")
    expect is_refused(upload_with(ann, [("Content-Range", "bytes 0-99/100")], video))
    expect ann.get("/files/{id}").json_at("is_damaged") == "true"
  })
}
