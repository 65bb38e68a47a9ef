// The route by which an archivist adds a video to the archive, or mends one that it has.
import error
import io
import server/http { Created, Reply, Request, Response, Stream }
import server/rules
import server/verbs { Verbs }
import ./access { Archivist, check_archivist }
import ./catalog { view }
import ./parts { Part }
import ./state { File, Kind, Title, Video, database }

const max_video_bytes = 1 << 40

pub fn add_routes(edit router: http.Router<Text>) {
  // A repeat upload frees the old copy in one system call, which takes longer the larger that is.
  // So any limit on CPU time would limit a video's size.
  router.any_cpu(unlimited => {
    unlimited.with(
      http.Options { max_body: max_video_bytes, stream_body: true, time_limit: 48h },
      group => { group.write_stream("POST /files", upload) },
    )
  })
}

data NewFile is http.Query { kind: Kind, title: Title }

spec fn ran_out_of_open_files() -> Bool {
  (any parts.receive failed problem { problem is io.Error(e) and e.reason is :too_many })
    or any Part.keep failed e { e.reason is :too_many }
}

// A video that's already here gets 200 and the file that has it. So an upload is safe to repeat
// without an idempotency key, and a repeat can't pass for a second copy of the footage. The new
// bytes replace the old, which mends any damage without reading up to a terabyte to look for it.
fn upload(archivist: Archivist, edit out: Stream, request: Request, new: NewFile) {
  // An archivist who is told that the archive has a video may throw their own copy away. So they're
  // only told once the bytes that they sent are in place, whatever was there before.
  claim before Stream.send(_, _) {
    ran_out_of_open_files() or any parts.receive returned received {
      any Part.keep(kept, _) returned _ { kept.id == received.0.id }
    }
  }

  claim parts.receive.calls.size <= 1 and Part.keep.calls.size <= 1

  // A failed check is only set aside once a good copy has replaced the one that failed it.
  claim before note_replacement(_, cleared) {
    last Part.keep(_, kept) returned _ and kept == cleared
  }

  error.check(
    is_plain_video(request),
    "Send the whole video, by itself, as the body.",
    code: "not_plain_video",
  )

  response = {
    (part, video) = parts.receive(request, edit out)
    described = find_or_add_file(archivist, request, new, part.id, video) catch e {
      // If the change may have been saved, only the next start can tell whether to keep the video.
      if e.had_no_effect() { part.discard() }
      fail e
    }

    holder = database.state().files.find(it => it.sha256, video.sha256)?.0 else part.id
    part.keep(holder)
    if holder != part.id { note_replacement(archivist, holder) }
    described
  } catch io.Error(e) {
    // It may have taken an id from the store by now, so the server would call this failure
    // `unsure`, though it's safe to retry.
    if e.reason is not :too_many { fail e }
    Log.line("couldn't take an upload: {e}")
    http.coded_errors(request, e.no_effect_error()).header("retry-after", "1")
  }

  out.send(response)
}

// Describes the file that has this video, and adds it under `id` if there's none.
fn find_or_add_file(
  archivist: Archivist,
  request: Request,
  new: NewFile,
  id: Str,
  video: Video,
) -> Response {
  uploader = rules.caller(archivist.caller).ignore_idempotency_key()
  database.write(request, uploader, (state, tx) => {
    check_archivist(tx)
    if state.files.find(it => it.sha256, video.sha256) is some((first_id, first)) {
      return http.json_of(200, view(state, first_id, first, is_damaged: false))
    }

    if state.loose_videos.has(id) { panic("a new id is unused") }
    file = File { kind: new.kind, title: new.title, video, uploaded_at: tx.now }
    state.files.insert(id, file)
    Created(view(state, id, file, is_damaged: false)).respond()
  })
}

// A video is opaque, so only the headers can show that the body is a form, compressed or a part.
fn is_plain_video(request: Request) -> Bool {
  is_form = header_values(request, "content-type").any(it => it.starts_with("multipart/"))
  is_encoded = header_values(request, "content-encoding")
    .any(listed => listed.split(',').any(it => it.trim() is not "identity" | ""))
  not is_form and not is_encoded and header_values(request, "content-range").is_empty()
}

// Returns each value that was sent for the header, in lowercase.
fn header_values(request: Request, name: Str) -> List<Text> {
  value = request.header_bytes(http.HeaderToRead.of(name)) catch _ {
    // It was sent on several lines.
    return request.headers_to_forward([name]).map(((_, line)) => line.lower_ascii())
  }

  if value is some(bytes) { [bytes.utf8_lossy().lower_ascii()] } else { [] }
}

// The bytes are in place by now, so this is saved even if the archivist has hung up.
fn note_replacement(archivist: Archivist, id: Str) {
  as_cleanup(() => database.change(archivist.caller, (state, tx) => {
    check_archivist(tx)
    _ = state.files.update(id, file => file.checks.note_upload())
  }))
}
