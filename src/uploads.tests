import gzip
import random
import tasks
import server/scenarios { TestClient, kill, start }
import ./replies { says_damaged }
import ./scenes { hire, with_server }
import ./tapes { post_video, upload_bare, video_names, video_of }

with scenarios

test "an upload needs an archivist, a kind, a title and some bytes" {
  with_server(() => {
    ann = hire("ann", "archivist")
    expect post_video(hire("pat", "producer"), "abc").status() == 403
    expect post_video(ann, "").text_at("error") == "empty_video"
    expect post_video(ann, "abc", kind: "reel").status() == 400
    expect post_video(ann, "abc", title: "").status() == 400
    expect ann.get("/files").int_at("files.size") == 0
  })
}

test "when two archivists upload the same video at once, it's kept once" {
  with_server(() => {
    archivists = [
      hire("ann", "archivist"),
      hire("bo", "archivist").with_header("idempotency-key", "k"),
    ]
    replies = simulate(only: [], () => tasks.map_index(2, i => post_video(archivists[i], "abc")))
    expect replies.map(reply => reply.status()).sorted() == [200, 201]
    expect replies[0].body == replies[1].body
  })
}

// This runs many times, with a crash, a power loss or a disk fault at each write and sync in turn.
test "whatever fails, an acknowledged video is kept, and a retry doesn't save it twice" {
  set_time_limit(120s)
  with_server(() => {
    ann = hire("ann", "archivist")
    replies = simulate(() => tasks.map_index(2, i => post_video(ann, "video {i}")))
    for i, reply in replies {
      if reply.end is :status(201) {
        expect ann.get("/files/{reply.text_at("id")}/video").body == "video {i}"
      }

      id = post_video(ann, "video {i}").text_at("id")
      expect ann.get("/files/{id}/video").body == "video {i}"
    }

    expect ann.get("/files").int_at("files.size") == 2

    // The next start deletes whatever the failed uploads left.
    kill()
    start([])
    expect scenarios.stored_rows("loose_videos").is_empty()
    for i in 0..2 { expect scenarios.count_files_containing("video {i}") == 1 }
  })
}

const video: List<u8> = video_of("New", 100)

fn upload_with(ann: TestClient, headers: [(Str, Str)], body: [u8]) -> scenarios.Reply {
  var client = copy ann
  for (name, value) in headers { client.headers.push((name, value)) }
  post_video(client, body)
}

fn is_refused(reply: scenarios.Reply) -> Bool {
  reply.status() == 400 and reply.text_at("error") == "not_plain_video"
}

test "a form, a compressed body or a part of a video is refused, and leaves nothing" {
  with_server(() => {
    ann = hire("ann", "archivist")
    part = "--x\r\nContent-Disposition: form-data; name=\"file\"; filename=\"video\"\r\n\r\n"
    form = concat([part, video, "\r\n--x--\r\n"])
    for reply in [
      upload_with(ann, [("Content-Type", "multipart/form-data; boundary=x")], form),
      upload_with(ann, [("Content-Type", "Multipart/Mixed; boundary=x")], video),
      upload_with(ann, [("Content-Encoding", "gzip")], gzip.compress(video)),
      upload_with(ann, [("Content-Range", "bytes 0-99/200")], video),
    ] {
      expect is_refused(reply)
      expect reply.text_at("message") == "Send the whole video, by itself, as the body."
    }

    expect ann.get("/files").int_at("files.size") == 0 and video_names() == []

    first = upload_with(ann, [("Content-Type", "application/x-www-form-urlencoded")], video)
    expect first.status() == 201 and first.int_at("size") == 100
    plain = [("Content-Type", "video/mp4"), ("Content-Encoding", "identity")]
    expect upload_with(ann, plain, video).status() == 200
  })
}

test "an upload that's refused mends nothing" {
  with_server(() => {
    ann = hire("ann", "archivist")
    tape = upload_bare(ann, video)
    tape.undergo(:cut_short)
    expect is_refused(upload_with(ann, [("Content-Range", "bytes 0-99/100")], video))
    expect says_damaged(tape.describe())
  })
}

const plain_lines: List<List<u8>> = [
  "Content-Type: video/mp4",
  "Content-Type: application/json",
  "Content-Type: application/x-multipart",
  "Content-Type: multipartial/x",
  "Content-Type: video/mp4; was=\"a, multipart/mixed\"",
  "Content-Type:",
  concat(["Content-Type: video/mp4; name=caf", [0xe9]]),
  "Content-Encoding: identity",
  "Content-Encoding: identity, identity",
  "Content-Encoding:",
  "Accept-Encoding: gzip",
  "Content-Ranges: none",
]

const wrapped_lines: List<List<u8>> = [
  "Content-Type: multipart/form-data; boundary=x",
  "Content-Type:   multipart/byteranges",
  "Content-Type: multipart/x-new;x",
  "Content-Encoding: gzip",
  "Content-Encoding: unheard-of",
  "Content-Encoding: identity, br",
  "Content-Encoding: zstd,identity",
  "Content-Range: bytes 0-99/100",
  "Content-Range: bytes */200",
  "Content-Range:",
]

// Sends the header lines just as they are, and returns all of the reply.
fn upload_lines(ann: TestClient, lines: [List<u8>], body: [u8]) -> Text {
  request = concat([
    "POST /files?kind=source&title=New HTTP/1.1\r\nhost: localhost\r\nconnection: close\r\n",
    ann.headers.map(((name, value)) => "{name}: {value}\r\n").join(""),
    lines.map(line => line + "\r\n").join([]),
    "content-length: {body.size}\r\n\r\n",
    body,
  ])

  reply = scenarios.write_bytes_until("raw", request, 5s, it => it.is_closed())
  scenarios.close("raw")
  reply.bytes().utf8_lossy()
}

test "an upload is refused just if one of its headers says that it's not plain" (seed: u64) {
  with_server(() => {
    var rng = random.new(seed), accepted = 0
    ann = hire("ann", "archivist")
    for number in 0..20 {
      is_plain = rng.below(2) == 0
      var lines = List.filled_by(rng.below(3), _ => copy plain_lines[rng.below(plain_lines.size)])
      if not is_plain { lines.push(wrapped_lines[rng.below(wrapped_lines.size)]) }
      rng.shuffle(edit lines)
      for edit line in lines {
        line = line.map(it => if rng.below(2) == 0 { it.upper_ascii() } else { it.lower_ascii() })
      }

      // The body is never what decides it.
      reply = upload_lines(ann, lines, gzip.compress("--x\r\n\r\n{number}\r\n--x--\r\n"))
      if is_plain {
        expect reply.starts_with("HTTP/1.1 201")
        accepted += 1
      } else {
        expect reply.starts_with("HTTP/1.1 400") and reply.contains(`"not_plain_video"`)
      }

      expect video_names().size == accepted
    }
  })
}

test "a form is refused even if its header isn't UTF-8" {
  with_server(() => {
    line = concat(["Content-Type: multipart/mixed; boundary=", [0xe9]])
    expect upload_lines(hire("ann", "archivist"), [line], video).contains(`"not_plain_video"`)
  })
}
