// The routes that show archivists which passages exist in only one file.
import json { Json }
import server/http { Request }
import server/verbs { Verbs }
import ./access { Archivist }
import ./comparison { compare }
import ./frames { Extent }
import ./state { Kind, State, database }
import ./survival { unique_passages }

pub fn add_routes(edit router: http.Router<Text>) {
  router.read("GET /files/:id/unique", show)
  router.read("GET /unique", list)
}

data Survivors is Json { frame_count: Size, unique_frames: Size, passages: List<Extent> }

fn survivors(state: State, id: Str) -> Survivors {
  found = compare(state, id, Kind.all)
  passages = unique_passages(found.pictures, found.related.flat_map(other => other.matches))
  Survivors {
    frame_count: found.frames.count(),
    unique_frames: passages.sum(passage => passage.size()),
    passages: passages.map(passage => found.frames.extent(passage)),
  }
}

fn show(_: Archivist, request: Request, id: Str) -> Survivors {
  database.read(request, state => survivors(state, id))
}

// Each file on a page is compared with the whole archive, so pages are short.
type FilesPerPage = Int where 1 <= it <= 50
data Paging is http.Query { from: Text = "", limit: FilesPerPage = 10 }

// A file that can't be compared has the code of its `problem` in place of `unique`. It isn't left
// out, since that would look as if all of it were safe.
data Entry is Json {
  file: Text,
  kind: Kind,
  title: Text,
  unique: Survivors? = none,
  problem: Text? = none,
}

data EntryPage { files: List<Entry>, next: Text? }
EntryPage is Json { writes_null = true }

fn list(_: Archivist, request: Request, paging: Paging) -> EntryPage {
  database.read(request, state => {
    page = state.files.all().page(paging.from, paging.limit, (id, file) => Entry {
      file: id,
      kind: file.kind,
      title: file.title,
    })

    var files = page.items
    for edit entry in files {
      entry.unique = survivors(state, entry.file) catch e {
        entry.problem = e.client_code()
        continue
      }
    }

    EntryPage { files, next: page.next }
  })
}
