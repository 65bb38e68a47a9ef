// The routes for the archive's files.
import json { Json }
import server/http { Request, SignedIn }
import server/verbs { Verbs }
import ./state { File, Kind, database }

pub fn add_routes(edit router: http.Router<Text>) { router.read("GET /files", list) }

data FileView is Json { id: Text, kind: Kind, title: Text, uploaded_at: Moment }

fn view(id: Str, file: File) -> FileView {
  FileView { id, kind: file.kind, title: file.title, uploaded_at: file.uploaded_at }
}

pub type PageSize = Int where 1 <= it <= 200
pub data Paging is http.Query { from: Text = "", limit: PageSize = 50 }

data FilePage { files: List<FileView>, next: Text? }
FilePage is Json { writes_null = true }

fn list(_: SignedIn<Text>, request: Request, paging: Paging) -> FilePage {
  database.read(request, state => {
    page = state.files.all().page(paging.from, paging.limit, (id, file) => view(id, file))
    FilePage { files: page.items, next: page.next }
  })
}
