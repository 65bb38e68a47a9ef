import tasks
import server/scenarios { anonymous, kill, power_loss, read_file, start }
import ./scenes { hire, with_server }
import ./tapes { post_video, video_path }

with scenarios

test "a video survives a power failure, and can be read whole or in part" {
  with_server(() => {
    (ann, pat) = (hire("ann", "archivist"), hire("pat", "producer"))
    id = post_video(ann, "abc").text_at("id")
    power_loss()
    start([])

    expect pat.get("/files/{id}").text_at("sha256")
      == "ba7816bf8f01cfea414140de5dae2223b00361a396177a9cb410ff61f20015ad"
    expect pat.get("/files/{id}/video").body == "abc"
    part = pat.with_header("range", "bytes=1-1").get("/files/{id}/video")
    expect part.status() == 206 and part.body == "b"
    expect anonymous().get("/files/{id}/video").status() == 401
  })
}

test "when two archivists remove a file at once, one succeeds and the video is deleted" {
  with_server(() => {
    archivists = [hire("ann", "archivist"), hire("bo", "archivist")]
    id = post_video(archivists[0], "abc").text_at("id")
    expect read_file(video_path(id)) == some("abc")
    statuses = simulate(
      only: [],
      () => tasks.map_index(2, i => archivists[i].delete("/files/{id}").status()),
    )
    expect statuses.has(204) and statuses.has(404)
    expect read_file(video_path(id)) is none
  })
}

test "a video that the store doesn't know of is left alone" {
  with_server(() => {
    kill()
    scenarios.write_file(video_path("newer-than-the-backup"), "abc")
    start([])
    expect read_file(video_path("newer-than-the-backup")) == some("abc")
  })
}

fn frame_list(offsets: [Int]) -> Text {
  frames =
    offsets.map(offset => "\{\"fingerprint\":\"{offset.abs().hex(16)}\",\"offset\":{offset}}")
  "\{\"frames\":[{frames.join(",")}]}"
}

test "a list of frames is kept, can be corrected, and goes with its file" {
  with_server(() => {
    ann = hire("ann", "archivist")
    uploaded = post_video(ann, "abcdef")
    expect uploaded.json_at("frame_count") == "null"
    path = "/files/{uploaded.text_at("id")}"
    expect ann.put("{path}/frames", frame_list([0, 2])).int_at("frame_count") == 2
    expect ann.put("{path}/frames", frame_list([0, 2, 5])).status() == 200
    kill()
    start([])
    expect ann.get(path).int_at("frame_count") == 3
    expect ann.delete(path).status() == 204
    expect ann.put("{path}/frames", frame_list([0])).status() == 404
  })
}

test "frames that don't fit the video are refused" {
  with_server(() => {
    ann = hire("ann", "archivist")
    path = "/files/{post_video(ann, "abcdef").text_at("id")}/frames"
    expect ann.put(path, frame_list([0, 3, 3])).text_at("message")
      == "Frame 1 has to end after it starts."
    expect ann.put(path, frame_list([0, 6])).text_at("error") == "bad_frames"
    expect ann.put(path, frame_list([])).text_at("error") == "bad_frames"
    expect ann.put(path, frame_list([-1, 2])).text_at("field") == "frames[0].offset"
    expect ann.put(path, `{"frames":[{"fingerprint":"0000000000000001","offset":0}],"end":7}`)
        .text_at("error")
      == "bad_frames"
  })
}
