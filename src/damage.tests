// What the archive says and sends while some of its videos are damaged.
import server/scenarios { TestClient, remove_file, write_file }
import ./scenes { extents_at, footage, hire, upload_frames, with_server }

with scenarios

// A tape, a dub of it at half the size, and a program that has their frames 10 to 90.
data Shelf { ann: TestClient, tape: Text, dub: Text, news: Text }

const tape_video: List<u8> = List.filled_by(200, i => u8(i))
const dub_video: List<u8> = List.filled_by(100, i => u8(255 - i))

fn Shelf.new() -> Shelf {
  ann = hire("ann", "archivist")
  tape = upload_frames(ann, "source", "Tape", tape_video, footage(0, 100), width: 2)
  dub = upload_frames(ann, "source", "Dub", dub_video, footage(0, 100))
  news = upload_frames(ann, "program", "News", "n".repeat(80), footage(10, 90))
  Shelf { ann, tape, dub, news }
}

fn path_of(id: Str) -> Text { "data/videos/{id}" }

fn Shelf.unique(self, id: Str) -> List<Text> {
  extents_at(@ann.get("/files/{id}/unique"), "passages")
}

fn Shelf.expect_all_sound(self) {
  for id in [@tape, @dub, @news] { expect @unique(id) == [] }
}

fn Shelf.expect_tape_damaged(self) {
  expect @unique(@dub) == ["0..10 at 0..10", "90..100 at 90..100"]
  expect @unique(@tape) == [] and @unique(@news) == []
  expect @ann.get("/files/{@news}/trace").int_at("totals.ambiguous") == 80
}

test "a dub takes the place of its tape for as long as the tape is cut short" {
  with_server(() => {
    shelf = Shelf()
    shelf.expect_all_sound()
    write_file(path_of(shelf.tape), tape_video[..25])
    shelf.expect_tape_damaged()
    write_file(path_of(shelf.tape), tape_video)
    shelf.expect_all_sound()
  })
}

test "a program is the only copy once its sources' videos are gone" {
  with_server(() => {
    shelf = Shelf()
    for id in [shelf.tape, shelf.dub] { remove_file(path_of(id)) }
    expect shelf.unique(shelf.news) == ["0..80 at 0..80"]
    expect shelf.unique(shelf.tape) == ["0..10 at 0..20", "90..100 at 180..200"]
    expect shelf.unique(shelf.dub) == ["0..10 at 0..10", "90..100 at 90..100"]
  })
}
