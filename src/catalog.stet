// The routes for the archive's files.
import error
import io
import json { Json }
import server/http { Created, Reply, Request, Response, SignedIn, Stream }
import server/rules
import server/verbs { Verbs }
import ./access { Archivist, check_archivist }
import ./damage { Outcome }
import ./frames { BadFrames, Frame, Frames }
import ./inputs { Paging }
import ./parts { Part }
import ./state { File, Kind, State, Title, database }
import ./videos

const max_video_bytes = 1 << 40

// This is 11 hours at 25 frames a second.
const max_frames = 1_000_000

pub fn add_routes(edit router: http.Router<Text>) {
  router.read("GET /files", list)
  router.read("GET /files/:id", show)
  router.stream("GET /files/:id/video", download)
  router.write("PUT /files/:id/dub", set_dub)
  router.write("DELETE /files/:id", remove)

  // Any limit on CPU time would be a limit on a video's size. A check yields after every chunk. A
  // repeat upload frees the old copy in one system call, which takes longer the larger that is.
  router.any_cpu(unlimited => {
    unlimited.with(http.Options { time_limit: 48h }, group => {
      group.write("POST /files/:id/check", check)
    })

    unlimited.with(
      http.Options { max_body: max_video_bytes, stream_body: true, time_limit: 48h },
      group => { group.write_stream("POST /files", try_upload) },
    )
  })

  router.with(
    http.Options { max_body: 128 << 20, memory: 1 << 30, cpu: 10s, time_limit: 30m },
    group => { group.write("PUT /files/:id/frames", set_frames) },
  )
}

data FileView {
  id: Text,
  kind: Kind,
  title: Text,
  size: Size,
  sha256: Text,
  uploaded_at: Moment,
  frame_count: Size?,
  is_damaged: Bool,
  checked_at: Moment?,
  is_dub: Bool,
}

FileView is Json { writes_null = true }

fn view(state: State, id: Str, file: File, is_damaged: Bool) -> FileView {
  File { kind, title, video, uploaded_at, checks, is_dub } = file
  frame_count = state.frames.read(id, frames => frames.count())
  FileView {
    id,
    kind,
    title,
    size: video.size,
    sha256: video.sha256,
    uploaded_at,
    frame_count,
    is_damaged,
    checked_at: checks.last_at,
    is_dub,
  }
}

// Returns none if the archive has no such file.
fn describe(id: Str) -> FileView? {
  is_damaged = try damage.is_damaged(id)
  state = database.state()
  view(state, id, try state.files.get(id), is_damaged)
}

data FilePage { files: List<FileView>, next: Text? }
FilePage is Json { writes_null = true }

fn list(_: SignedIn<Text>, request: Request, paging: Paging) -> FilePage {
  page = database.read(request, state => {
    state.files.all().page(paging.from, paging.limit, (id, _) => copy id)
  })

  FilePage { files: page.items.filter_map(id => describe(id)), next: page.next }
}

fn show(_: SignedIn<Text>, id: Str) -> FileView { error.found(describe(id)) }

data NewFile is http.Query { kind: Kind, title: Title }

// An upload opens files before it changes the archive, but after it has taken an id from the store.
// So if it runs out of them, the server would call its failure `unsure`, though it's safe to retry.
fn try_upload(archivist: Archivist, edit out: Stream, request: Request, new: NewFile) {
  upload(archivist, edit out, request, new) catch io.Error(e) {
    if e.reason is not :too_many { fail e }
    Log.line("couldn't take an upload: {e}")
    out.send(http.coded_errors(request, e.no_effect_error()).header("retry-after", "1"))
  }
}

// A video that's already here gets 200 and the file that has it. So an upload is safe to repeat
// without an idempotency key, and a repeat can't pass for a second copy of the footage. The new
// bytes replace the old, which mends any damage without reading up to a terabyte to look for it.
fn upload(archivist: Archivist, edit out: Stream, request: Request, new: NewFile) {
  // An archivist who is told that the archive has a video may throw their own copy away. So they're
  // only told once the bytes that they sent are in place, whatever was there before.
  claim before Stream.send(_, _) {
    any parts.receive returned received {
      any Part.keep(kept, _) returned _ { kept.id == received.0.id }
    }
  }

  claim parts.receive.calls.size <= 1 and Part.keep.calls.size <= 1

  // A failed check is only set aside once a good copy has replaced the one that failed it.
  claim before note_replacement(_, cleared) {
    last Part.keep(_, kept) returned _ and kept == cleared
  }

  error.check(
    is_plain_video(request),
    "Send the whole video, by itself, as the body.",
    code: "not_plain_video",
  )

  (part, video) = parts.receive(request, edit out)
  id = part.id
  uploader = rules.caller(archivist.caller).ignore_idempotency_key()
  response = database.write(request, uploader, (state, tx) => {
    check_archivist(tx)
    if state.files.find(it => it.sha256, video.sha256) is some((first_id, first)) {
      return http.json_of(200, view(state, first_id, first, is_damaged: false))
    }

    if state.loose_videos.has(id) { panic("a new id is unused") }
    file = File { kind: new.kind, title: new.title, video, uploaded_at: tx.now }
    state.files.insert(id, file)
    Created(view(state, id, file, is_damaged: false)).respond()
  }) catch e {
    // If the change may have been saved, only the next start can tell whether to keep the video.
    if e.had_no_effect() { part.discard() }
    fail e
  }

  holder = database.state().files.find(it => it.sha256, video.sha256)?.0 else id
  part.keep(holder)
  if holder != id { note_replacement(archivist, holder) }
  out.send(response)
}

// A video is opaque, so only the headers can show that the body is a form, compressed or a part.
fn is_plain_video(request: Request) -> Bool {
  is_form = header_values(request, "content-type").any(it => it.starts_with("multipart/"))
  is_encoded = header_values(request, "content-encoding")
    .any(listed => listed.split(',').any(it => it.trim() is not "identity" | ""))
  not is_form and not is_encoded and header_values(request, "content-range").is_empty()
}

// Returns each value that was sent for the header, in lowercase.
fn header_values(request: Request, name: Str) -> List<Text> {
  value = request.header_bytes(http.HeaderToRead.of(name)) catch _ {
    // It was sent on several lines.
    return request.headers_to_forward([name]).map(((_, line)) => line.lower_ascii())
  }

  if value is some(bytes) { [bytes.utf8_lossy().lower_ascii()] } else { [] }
}

// The bytes are in place by now, so this is saved even if the archivist has hung up.
fn note_replacement(archivist: Archivist, id: Str) {
  as_cleanup(() => database.change(archivist.caller, (state, tx) => {
    check_archivist(tx)
    _ = state.files.update(id, file => file.checks.note_upload())
  }))
}

// It reads the video each time, even if the request repeats an idempotency key.
fn check(archivist: Archivist, id: Str) -> FileView {
  loop {
    file = error.found(database.state().files.get(id))
    Outcome { has_passed, is_damaged } = damage.examine(id, file.video)
    described = database.change(archivist.caller, (state, tx) => {
      check_archivist(tx)
      var current = error.found(state.files.get(id))
      if not current.checks.note_check(file.checks.revision, has_passed, tx.now) { return none }
      state.files.put(id, current)
      if not has_passed {
        state.failed_checks.put(id, (state.failed_checks.get(id) else 0) + 1)
        tx.log_after_commit("damaged video: {id} failed its check")
      }

      some(view(state, id, current, is_damaged))
    })

    return described else continue
  }
}

type ListedFrames = List<Frame> where it.size <= max_frames

// `end` is where the last frame ends, if something follows it in the video.
data FrameList is Json { frames: ListedFrames, end: Size? }

fn set_frames(archivist: Archivist, request: Request, id: Str, listed: FrameList) -> Response {
  size = error.found(database.state().files.get(id)).video.size
  frames = Frozen.of(Frames(listed.frames, listed.end else size, size)) catch e { fail refusal(e) }
  is_damaged = error.found(damage.is_damaged(id))
  database.write(request, archivist.caller, (state, tx) => {
    check_archivist(tx)
    file = error.found(state.files.get(id))
    if frames.offsets[frames.count()] > file.video.size { fail refusal(:past_the_video) }
    state.frames.put(id, frames)
    http.json_of(200, view(state, id, file, is_damaged))
  })
}

fn refusal(problem: BadFrames) -> error.Error {
  reason: error.Sentence = match problem {
    :empty => "A file has at least one frame."
    :has_no_bytes(frame) => "Frame {frame} has to end after it starts."
    :past_the_video => "The frames run past the end of the video."
  }

  error.bad_request(reason, code: "bad_frames")
}

data DubFlag is Json { is_dub: Bool }

fn set_dub(archivist: Archivist, request: Request, id: Str, flag: DubFlag) -> Response {
  is_damaged = error.found(damage.is_damaged(id))
  database.write(request, archivist.caller, (state, tx) => {
    check_archivist(tx)
    file = File { ..error.found(state.files.get(id)), is_dub: flag.is_dub }
    if file.kind is not :source {
      fail error.conflict("Only a source can be a dub.", code: "not_a_source")
    }

    state.files.put(id, file)
    http.json_of(200, view(state, id, file, is_damaged))
  })
}

// A video never changes, so this serves any range that's asked for, as a player needs.
fn download(_: SignedIn<Text>, edit out: Stream, request: Request, id: Str) {
  file = error.found(database.state().files.get(id))
  video = match damage.open_if_sound(id) {
    :sound(video) => video
    :damaged => fail damage.refusal()
    :no_such_file => fail error.not_found()
  }

  out.send_file(
    request,
    video,
    http.download(file.title, []).header("etag", "\"{file.video.sha256}\""),
  )
}

fn remove(archivist: Archivist, request: Request, id: Str) -> Response {
  response = database.write(request, archivist.caller, (state, tx) => {
    check_archivist(tx)
    if not state.files.has(id) { fail error.not_found() }
    state.files.remove(id)
    state.frames.remove(id)
    state.loose_videos.insert(id, tx.now)
    http.empty(204)
  })

  videos.delete_if_loose(id)
  response
}
