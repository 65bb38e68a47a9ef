// The files that a scene uploads, the requests that it makes about them, and all that can happen to
// their videos.
import io
import json
import random
import server/scenarios { Reply, TestClient }
import ./frames { Fingerprint, Frame }
import ./replies { extents_at, pieces_in }
import ./sketches
import ./tar

// A source or a program on the server. `video` is what was uploaded, and `client` makes the calls.
pub data Tape { client: TestClient, id: Text, video: List<u8> }

// Returns bytes that don't repeat at any short distance. Each title gets its own.
pub fn video_of(title: Str, size: Size) -> List<u8> {
  var rng = random.new(u64(title.bytes.sum(letter => Int(letter))))
  List.filled_by(size, _ => u8(rng.below(256)))
}

// Returns different fingerprints for the frames from `start` to `end` of a recording.
pub fn footage(start: Int, end: Int) -> List<u64> {
  List.filled_by(end - start, i => u64(1 + start + i))
}

pub fn post_video(
  client: TestClient,
  video: [u8],
  kind: Str = "source",
  title: Str = "Tape",
) -> Reply {
  client.call_with_bytes("POST", "/files?kind={kind}&title={title}", video)
}

// Uploads a video, and no frames.
pub fn upload_bare(
  client: TestClient,
  video: [u8],
  kind: Str = "source",
  title: Str = "Tape",
) -> Tape {
  Tape { client, id: post_video(client, video, kind, title).text_at("id"), video }
}

// Uploads a video whose frames take `width` bytes each from byte `first`.
pub fn upload_frames(
  client: TestClient,
  kind: Str,
  title: Str,
  video: [u8],
  fingerprints: [u64],
  width: Size = 1,
  first: Size = 0,
) -> Tape {
  tape = upload_bare(client, video, kind, title)
  expect tape.put_frames(fingerprints, width, first).status() == 200
  tape
}

// Uploads the title's video, with frames of `width` bytes from byte 0.
pub fn add(client: TestClient, kind: Str, title: Str, frames: [u64], width: Size = 1) -> Tape {
  upload_frames(client, kind, title, video_of(title, frames.size * width), frames, width)
}

// Uploads a sketch with its frames. The video is the title, and then each of the sketch's letters
// `width` times.
pub fn upload(client: TestClient, kind: Str, title: Str, sketch: Str, width: Size = 1) -> Tape {
  video = title + sketch.char_list().map(letter => "{letter}".repeat(width)).join("")
  upload_frames(client, kind, title, video, sketches.fingerprints(sketch), width, title.size)
}

pub const harbor_frames: List<u64> = footage(0, 200)

pub fn add_harbor(client: TestClient) -> Tape {
  add(client, "source", "Harbor", harbor_frames, width: 4)
}

// This program has Harbor's frames 20 to 170.
pub fn add_news(client: TestClient) -> Tape {
  add(client, "program", "News", harbor_frames[20..170])
}

// Returns the same file, with another client to make the calls.
pub fn Tape.via(self, client: TestClient) -> Tape { Tape { ..self, client } }

pub fn Tape.describe(self) -> Reply { @client.get("/files/{@id}") }

pub fn Tape.get(self, route: Str) -> Reply { @client.get("/files/{@id}/{route}") }

// Returns the frames and the bytes of each of its unique passages.
pub fn Tape.unique(self) -> List<Text> { extents_at(@get("unique"), "passages") }

pub fn Tape.pieces(self, query: Str) -> List<Text> { pieces_in(@get("pull?{query}")) }

// Expects a whole download of a pull's list and the bytes that it names. Returns each clip's name
// and bytes.
pub fn Tape.pull(self, query: Str) -> List<(Text, List<u8>)> {
  (listed, reply) = (@get("pull?{query}"), @get("pull/video?{query}"))
  expect reply.status() == 200 and reply.header("content-length") == "{reply.bytes().size}"
  files = tar.unpack(reply.bytes())
  expect files[0] == ("pull.json", listed.bytes())

  var named = List<List<u8>>()
  for i in 0..listed.int_at("pieces.size") {
    for clip in ["pieces.{i}.clip", "pieces.{i}.underneath"] {
      if listed.json_at(clip) == "null" { continue }
      video = @client.get("/files/{listed.text_at("{clip}.file")}/video").bytes()
      bytes = "{clip}.with_handles.bytes"
      named.push(copy video[listed.int_at("{bytes}.start")..listed.int_at("{bytes}.end")])
    }
  }

  expect files[1..].map(((_, contents)) => copy contents) == named
  copy files[1..]
}

pub fn Tape.put_frames(self, fingerprints: [u64], width: Size = 1, first: Size = 0) -> Reply {
  frames = List.filled_by(fingerprints.size, i => Frame {
    fingerprint: Fingerprint { bits: fingerprints[i] },
    offset: first + i * width,
  })

  @client.put("/files/{@id}/frames", json.object().put("frames", frames).finish())
}

pub fn Tape.set_dub(self, is_dub: Bool) -> Reply {
  @client.put("/files/{@id}/dub", json.object().put("is_dub", is_dub).finish())
}

// Flags it as a dub.
pub fn Tape.flag(self) { expect @set_dub(true).json_at("is_dub") == "true" }

pub fn Tape.check(self) -> Reply { @client.post("/files/{@id}/check", "") }

pub fn Tape.upload_again(self) -> Reply { post_video(@client, @video, title: "Again") }

pub fn Tape.remove(self) -> Reply { @client.delete("/files/{@id}") }

pub const video_folder: Path = "data/videos"

// `name` is a file's id, or that of anything else in the folder.
pub fn video_path(name: Str) -> Text { "{video_folder.display()}/{name}" }

pub fn video_names() -> List<Text> { io.list_names(video_folder) }

pub fn Tape.on_disk(self) -> List<u8>? { scenarios.read_file_bytes(video_path(@id)) }

pub fn Tape.write(self, contents: [u8]) { scenarios.write_file(video_path(@id), contents) }

// Leaves a video of the right size on the disk, with one wrong byte.
pub fn Tape.overwrite(self, at: Size) {
  @write(concat([@video[..at], [@video[at] ^ 1], @video[at + 1..]]))
}

// The first five are done on the disk, behind the server's back.
pub type Event =
  | cut_short
  | lengthened
  | overwritten
  | lost
  | put_back
  | checked
  | uploaded_again
  | removed
  | restarted

// Makes the event happen, and expects the answer that it has to get in any scene.
pub fn Tape.undergo(self, event: Event) {
  match event {
    :cut_short => @write(@video[..@video.size - 1])
    :lengthened => @write(@video + "!")
    :overwritten => @overwrite(at: 0)
    :lost => if @on_disk() is not none { scenarios.remove_file(video_path(@id)) }
    :put_back => @write(@video)
    :checked => {
      is_whole = @on_disk() == some(@video)
      checked = @check()
      expect checked.status() == 200 and checked.json_at("is_damaged") == "{not is_whole}"
    }
    :uploaded_again => {
      again = @upload_again()
      expect again.status() == 200 and again.text_at("id") == @id
      expect again.json_at("is_damaged") == "false" and @on_disk() == some(@video)
    }
    :removed => { expect @remove().status() == 204 }
    :restarted => {
      scenarios.kill()
      scenarios.start([])
    }
  }
}

pub fn Tape.undergo_all(self, events: [Event]) {
  for event in events { @undergo(event) }
}
