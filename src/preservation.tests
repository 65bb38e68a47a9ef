import server/scenarios
import ./replies { extent_at }
import ./scenes { hire, open_archive, with_server }
import ./tapes { upload, upload_bare }
import ./model { Archive }
import ./sketches { bytes_of, stored }

with scenarios

test "a program's passage becomes unique when its source is removed" {
  with_server(() => {
    ann = open_archive()
    harbor = upload(ann, "source", "Harbor", "abcdef").id
    path = "/files/{upload(ann, "program", "News", "..abcdQR", width: 2).id}/unique"
    before = ann.get(path)
    expect before.int_at("unique_frames") == 2
      and extent_at(before, "passages.0") == "6..8 at 16..20"
    expect extent_at(ann.get("/files/{harbor}/unique"), "passages.0") == "4..6 at 10..12"

    expect ann.delete("/files/{harbor}").status() == 204
    expect extent_at(ann.get(path), "passages.0") == "2..8 at 8..20"
    expect hire("pat", "producer").get(path).status() == 403
  })
}

test "the archive's list has every file, even one that can't be compared" {
  with_server(() => {
    ann = open_archive()
    _ = upload_bare(ann, "abcd")
    _ = upload(ann, "source", "Harbor", "abcdef")
    _ = upload(ann, "program", "News", "abcd")

    first = ann.get("/unique?limit=2")
    expect first.int_at("files.size") == 2
    expect first.text_at("files.0.problem") == "no_frames"
    expect first.int_at("files.1.unique.unique_frames") == 2

    second = ann.get("/unique?limit=2&from={first.text_at("next")}")
    expect second.text_at("files.0.title") == "News"
      and second.json_at("files.0.unique.passages") == "[]"
    expect second.json_at("next") == "null"
  })
}

test "each file's unique passages are the model's" (seed: u64) {
  archive = Archive(seed)
  state = stored(archive)
  damaged = Set.of(archive.ids().filter(id => archive.files[id].is_damaged).map(id => "{id}"))
  for id, file in archive.files {
    is_unique = archive.unique_frames(id)
    listed = survivors(state, damaged, "{id}")
    expect listed.frame_count == file.reel.size
      and listed.unique_frames == is_unique.count(it => it)
    for at, expected in is_unique {
      expect listed.passages.count(passage => passage.frames.has(at)) == Int(expected)
    }

    for passage in listed.passages { expect passage.bytes == bytes_of(file, passage.frames) }
  }
}
