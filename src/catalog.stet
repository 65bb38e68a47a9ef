// The routes for the archive's files.
import error
import json { Json }
import server/http { Created, Reply, Request, Response, SignedIn, Stream }
import server/rules
import server/verbs { Verbs }
import ./access { Archivist }
import ./state { File, Kind, Title, database }
import ./videos

pub fn add_routes(edit router: http.Router<Text>) {
  router.read("GET /files", list)
  router.read("GET /files/:id", show)
  router.stream("GET /files/:id/video", download)
  router.write("DELETE /files/:id", remove)
  router.with(
    http.Options { max_body: videos.max_bytes, stream_body: true, time_limit: 48h },
    group => { group.write_stream("POST /files", upload) },
  )
}

data FileView is Json {
  id: Text,
  kind: Kind,
  title: Text,
  size: Size,
  sha256: Text,
  uploaded_at: Moment,
}

fn view(id: Str, file: File) -> FileView {
  File { kind, title, video, uploaded_at } = file
  FileView { id, kind, title, size: video.size, sha256: video.sha256, uploaded_at }
}

pub type PageSize = Int where 1 <= it <= 200
pub data Paging is http.Query { from: Text = "", limit: PageSize = 50 }

data FilePage { files: List<FileView>, next: Text? }
FilePage is Json { writes_null = true }

fn list(_: SignedIn<Text>, request: Request, paging: Paging) -> FilePage {
  database.read(request, state => {
    page = state.files.all().page(paging.from, paging.limit, (id, file) => view(id, file))
    FilePage { files: page.items, next: page.next }
  })
}

fn show(_: SignedIn<Text>, request: Request, id: Str) -> FileView {
  database.read(request, state => view(id, error.found(state.files.get(id))))
}

data NewFile is http.Query { kind: Kind, title: Title }

// A video that's already here gets 200 and the file that has it. So an upload is safe to repeat
// without an idempotency key, and a repeat can't pass for a second copy of the footage.
fn upload(archivist: Archivist, edit out: Stream, request: Request, new: NewFile) {
  (id, video) = videos.receive(request, edit out)
  uploader = rules.caller(archivist.caller).ignore_idempotency_key()
  response = database.write(request, uploader, (state, tx) => {
    if state.files.find(it => it.sha256, video.sha256) is some((first_id, first)) {
      return http.json_of(200, view(first_id, first))
    }

    file = File { kind: new.kind, title: new.title, video, uploaded_at: tx.now }
    state.loose_videos.remove(id)
    state.files.insert(id, file)
    Created(view(id, file)).respond()
  }) catch e {
    // If the change may have been saved, only the next start can tell whether the video is loose.
    if e.had_no_effect() { videos.delete_if_loose(id) }
    fail e
  }

  // It's still loose if the archive already had it.
  videos.delete_if_loose(id)
  out.send(response)
}

// A video never changes, so this serves any range that's asked for, as a player needs.
fn download(_: SignedIn<Text>, edit out: Stream, request: Request, id: Str) {
  file = error.found(database.state().files.get(id))
  out.send_file(
    request,
    videos.open(id),
    http.download(file.title, []).header("etag", "\"{file.video.sha256}\""),
  )
}

fn remove(archivist: Archivist, request: Request, id: Str) -> Response {
  response = database.write(request, archivist.caller, (state, tx) => {
    if not state.files.has(id) { fail error.not_found() }
    state.files.remove(id)
    state.loose_videos.insert(id, tx.now)
    http.empty(204)
  })

  videos.delete_if_loose(id)
  response
}
