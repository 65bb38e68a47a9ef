// The routes for the archive's files.
import error
import json { Json }
import server/http { Request, Response, SignedIn, Stream }
import server/verbs { Verbs }
import ./access { Archivist, check_archivist }
import ./damage
import ./frames { BadFrames, Frame, Frames }
import ./inputs { Paging }
import ./state { File, Kind, State, database }
import ./videos

// This is 11 hours at 25 frames a second.
const max_frames = 1_000_000

pub fn add_routes(edit router: http.Router<Text>) {
  router.read("GET /files", list)
  router.read("GET /files/:id", show)
  router.stream("GET /files/:id/video", download)
  router.write("PUT /files/:id/dub", set_dub)
  router.write("DELETE /files/:id", remove)

  router.with(
    http.Options { max_body: 128 << 20, memory: 1 << 30, cpu: 10s, time_limit: 30m },
    group => { group.write("PUT /files/:id/frames", set_frames) },
  )
}

pub data FileView {
  id: Text,
  kind: Kind,
  title: Text,
  size: Size,
  sha256: Text,
  uploaded_at: Moment,
  frame_count: Size?,
  is_damaged: Bool,
  checked_at: Moment?,
  is_dub: Bool,
}

pub FileView is Json { writes_null = true }

pub fn view(state: State, id: Str, file: File, is_damaged: Bool) -> FileView {
  File { kind, title, video, uploaded_at, checks, is_dub } = file
  frame_count = state.frames.read(id, frames => frames.count())
  FileView {
    id,
    kind,
    title,
    size: video.size,
    sha256: video.sha256,
    uploaded_at,
    frame_count,
    is_damaged,
    checked_at: checks.last_at,
    is_dub,
  }
}

// Returns none if the archive has no such file.
fn describe(id: Str) -> FileView? {
  is_damaged = try damage.is_damaged(id)
  state = database.state()
  view(state, id, try state.files.get(id), is_damaged)
}

data FilePage { files: List<FileView>, next: Text? }
FilePage is Json { writes_null = true }

fn list(_: SignedIn<Text>, request: Request, paging: Paging) -> FilePage {
  page = database.read(request, state => {
    state.files.all().page(paging.from, paging.limit, (id, _) => copy id)
  })

  FilePage { files: page.items.filter_map(id => describe(id)), next: page.next }
}

fn show(_: SignedIn<Text>, id: Str) -> FileView { error.found(describe(id)) }

type ListedFrames = List<Frame> where it.size <= max_frames

// `end` is where the last frame ends, if something follows it in the video.
data FrameList is Json { frames: ListedFrames, end: Size? }

fn set_frames(archivist: Archivist, request: Request, id: Str, listed: FrameList) -> Response {
  size = error.found(database.state().files.get(id)).video.size
  frames = Frozen.of(Frames(listed.frames, listed.end else size, size)) catch e { fail refusal(e) }
  is_damaged = error.found(damage.is_damaged(id))
  database.write(request, archivist.caller, (state, tx) => {
    check_archivist(tx)
    file = error.found(state.files.get(id))
    if frames.offsets[frames.count()] > file.video.size { fail refusal(:past_the_video) }
    state.frames.put(id, frames)
    http.json_of(200, view(state, id, file, is_damaged))
  })
}

fn refusal(problem: BadFrames) -> error.Error {
  reason: error.Sentence = match problem {
    :empty => "A file has at least one frame."
    :has_no_bytes(frame) => "Frame {frame} has to end after it starts."
    :past_the_video => "The frames run past the end of the video."
  }

  error.bad_request(reason, code: "bad_frames")
}

data DubFlag is Json { is_dub: Bool }

fn set_dub(archivist: Archivist, request: Request, id: Str, flag: DubFlag) -> Response {
  is_damaged = error.found(damage.is_damaged(id))
  database.write(request, archivist.caller, (state, tx) => {
    check_archivist(tx)
    file = File { ..error.found(state.files.get(id)), is_dub: flag.is_dub }
    if file.kind is not :source {
      fail error.conflict("Only a source can be a dub.", code: "not_a_source")
    }

    state.files.put(id, file)
    http.json_of(200, view(state, id, file, is_damaged))
  })
}

// A video never changes, so this serves any range that's asked for, as a player needs.
fn download(_: SignedIn<Text>, edit out: Stream, request: Request, id: Str) {
  file = error.found(database.state().files.get(id))
  video = match damage.open_if_sound(id) {
    :sound(video) => video
    :damaged => fail damage.refusal()
    :no_such_file => fail error.not_found()
  }

  out.send_file(
    request,
    video,
    http.download(file.title, []).header("etag", "\"{file.video.sha256}\""),
  )
}

fn remove(archivist: Archivist, request: Request, id: Str) -> Response {
  response = database.write(request, archivist.caller, (state, tx) => {
    check_archivist(tx)
    if not state.files.has(id) { fail error.not_found() }
    state.files.remove(id)
    state.frames.remove(id)
    state.loose_videos.insert(id, tx.now)
    http.empty(204)
  })

  videos.delete_if_loose(id)
  response
}
