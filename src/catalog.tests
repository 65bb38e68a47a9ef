import tasks
import server/scenarios { kill, read_file, start }
import ./scenes { hire, with_server }
import ./tapes { post_video, video_path }

with scenarios

test "when two archivists remove a file at once, one succeeds and the video is deleted" {
  with_server(() => {
    archivists = [hire("ann", "archivist"), hire("bo", "archivist")]
    id = post_video(archivists[0], "abc").text_at("id")
    expect read_file(video_path(id)) == some("abc")
    statuses = simulate(
      only: [],
      () => tasks.map_index(2, i => archivists[i].delete("/files/{id}").status()),
    )
    expect statuses.has(204) and statuses.has(404)
    expect read_file(video_path(id)) is none
  })
}

test "a video that the store doesn't know of is left alone" {
  with_server(() => {
    kill()
    scenarios.write_file(video_path("newer-than-the-backup"), "abc")
    start([])
    expect read_file(video_path("newer-than-the-backup")) == some("abc")
  })
}
