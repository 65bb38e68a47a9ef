// The routes that list, describe and remove the archive's files.
import error
import json { Json }
import server/http { Request, Response, SignedIn }
import server/verbs { Verbs }
import ./access { Archivist, check_archivist }
import ./damage
import ./inputs { Paging }
import ./state { File, Kind, State, database }
import ./videos

pub fn add_routes(edit router: http.Router<Text>) {
  router.read("GET /files", list)
  router.read("GET /files/:id", show)
  router.write("DELETE /files/:id", remove)
}

pub data FileView {
  id: Text,
  kind: Kind,
  title: Text,
  size: Size,
  sha256: Text,
  uploaded_at: Moment,
  frame_count: Size?,
  is_damaged: Bool,
  checked_at: Moment?,
  is_dub: Bool,
}

pub FileView is Json { writes_null = true }

pub fn view(state: State, id: Str, file: File, is_damaged: Bool) -> FileView {
  File { kind, title, video, uploaded_at, checks, is_dub } = file
  frame_count = state.frames.read(id, frames => frames.count())
  FileView {
    id,
    kind,
    title,
    size: video.size,
    sha256: video.sha256,
    uploaded_at,
    frame_count,
    is_damaged,
    checked_at: checks.last_at,
    is_dub,
  }
}

// Returns none if the archive has no such file.
fn describe(id: Str) -> FileView? {
  is_damaged = try damage.is_damaged(id)
  state = database.state()
  view(state, id, try state.files.get(id), is_damaged)
}

data FilePage { files: List<FileView>, next: Text? }
FilePage is Json { writes_null = true }

fn list(_: SignedIn<Text>, request: Request, paging: Paging) -> FilePage {
  page = database.read(request, state => {
    state.files.all().page(paging.from, paging.limit, (id, _) => copy id)
  })

  FilePage { files: page.items.filter_map(id => describe(id)), next: page.next }
}

fn show(_: SignedIn<Text>, id: Str) -> FileView { error.found(describe(id)) }

fn remove(archivist: Archivist, request: Request, id: Str) -> Response {
  response = database.write(request, archivist.caller, (state, tx) => {
    check_archivist(tx)
    if not state.files.has(id) { fail error.not_found() }
    state.files.remove(id)
    state.frames.remove(id)
    state.loose_videos.insert(id, tx.now)
    http.empty(204)
  })

  videos.delete_if_loose(id)
  response
}
