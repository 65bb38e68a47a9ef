import server/scenarios { write_file }
import ./scenes { open_archive, with_server }
import ./tapes { upload, video_names, video_path }

with scenarios

test "a video that a crash kept from its place is served, and is put there at the next start" {
  with_server(() => {
    ann = open_archive()
    tape = upload(ann, "source", "Tape", "abcd")
    tape.undergo(:lost)
    write_file(video_path("{tape.id}.part"), "Tapeabcd")
    write_file(video_path("unfinished.part"), "Ta")
    expect tape.get("video").body == "Tapeabcd"

    tape.undergo(:restarted)
    expect video_names() == [tape.id]
    expect tape.get("video").body == "Tapeabcd"
  })
}

test "an early part from a backup doesn't replace the finished video" {
  with_server(() => {
    ann = open_archive()
    tape = upload(ann, "source", "Tape", "abcd")
    write_file(video_path("{tape.id}.part"), "Ta")
    expect tape.get("video").body == "Tapeabcd"

    tape.undergo(:restarted)
    expect video_names() == [tape.id]
    expect tape.get("video").body == "Tapeabcd"
  })
}
