import server/scenarios { kill, start }
import ./scenes { hire, with_server }
import ./tapes { post_video }

with scenarios

fn frame_list(offsets: [Int]) -> Text {
  frames =
    offsets.map(offset => "\{\"fingerprint\":\"{offset.abs().hex(16)}\",\"offset\":{offset}}")
  "\{\"frames\":[{frames.join(",")}]}"
}

test "a list of frames is kept, can be corrected, and goes with its file" {
  with_server(() => {
    ann = hire("ann", "archivist")
    uploaded = post_video(ann, "abcdef")
    expect uploaded.json_at("frame_count") == "null"
    path = "/files/{uploaded.text_at("id")}"
    expect ann.put("{path}/frames", frame_list([0, 2])).int_at("frame_count") == 2
    expect ann.put("{path}/frames", frame_list([0, 2, 5])).status() == 200
    kill()
    start([])
    expect ann.get(path).int_at("frame_count") == 3
    expect ann.delete(path).status() == 204
    expect ann.put("{path}/frames", frame_list([0])).status() == 404
  })
}

test "frames that don't fit the video are refused" {
  with_server(() => {
    ann = hire("ann", "archivist")
    path = "/files/{post_video(ann, "abcdef").text_at("id")}/frames"
    expect ann.put(path, frame_list([0, 3, 3])).text_at("message")
      == "Frame 1 has to end after it starts."
    expect ann.put(path, frame_list([0, 6])).text_at("error") == "bad_frames"
    expect ann.put(path, frame_list([])).text_at("error") == "bad_frames"
    expect ann.put(path, frame_list([-1, 2])).text_at("field") == "frames[0].offset"
    expect ann.put(path, `{"frames":[{"fingerprint":"0000000000000001","offset":0}],"end":7}`)
        .text_at("error")
      == "bad_frames"
  })
}
