// The routes by which archivists say what counts as a match, and what's filler.
import error
import json { Json }
import server/http { Created, Reply, Request, Response, SignedIn }
import server/verbs { Verbs }
import ./access { Archivist, check_archivist }
import ./filler { Mark, Policy, Treatment }
import ./frames { Span }
import ./inputs { Paging, check_within }
import ./state { Title, database }

pub fn add_routes(edit router: http.Router<Text>) {
  router.read("GET /policy", (_: SignedIn<Text>) => database.state().policy)

  // allow(mass-assignment): an archivist sets every field of the policy.
  router.write("PUT /policy", set_policy)
  router.read("GET /marks", list_marks)
  router.write("POST /marks", add_mark)
  router.write("DELETE /marks/:id", remove_mark)
}

fn set_policy(archivist: Archivist, request: Request, policy: Policy) -> Response {
  database.write(request, archivist.caller, (state, tx) => {
    check_archivist(tx)
    state.policy = policy
    http.json_of(200, policy)
  })
}

data MarkView is Json { id: Text, label: Text, treat_as: Treatment, fingerprint_count: Size }

fn view(id: Str, mark: Mark) -> MarkView {
  MarkView {
    id,
    label: mark.label,
    treat_as: mark.treat_as,
    fingerprint_count: mark.fingerprints.size,
  }
}

data MarkPage { marks: List<MarkView>, next: Text? }
MarkPage is Json { writes_null = true }

fn list_marks(_: SignedIn<Text>, request: Request, paging: Paging) -> MarkPage {
  database.read(request, state => {
    page = state.marks.all().page(paging.from, paging.limit, (id, mark) => view(id, mark))
    MarkPage { marks: page.items, next: page.next }
  })
}

// `file` and `frames` point at one example. The mark keeps its fingerprints, and outlasts the file.
data NewMark is Json { label: Title, treat_as: Treatment, file: Text, frames: Span }

fn add_mark(archivist: Archivist, request: Request, new: NewMark) -> Response {
  database.write(request, archivist.caller, (state, tx) => {
    check_archivist(tx)
    frames = state.frames_of(new.file)
    check_within(frames, new.frames)
    fingerprints = Set.of(frames.fingerprints[new.frames.start..new.frames.end]).keys()
    (id, mark) = (tx.new_id(), Mark { label: new.label, treat_as: new.treat_as, fingerprints })
    state.marks.insert(id, mark)
    Created(view(id, mark)).respond()
  })
}

fn remove_mark(archivist: Archivist, request: Request, id: Str) -> Response {
  database.write(request, archivist.caller, (state, tx) => {
    check_archivist(tx)
    if not state.marks.has(id) { fail error.not_found() }
    state.marks.remove(id)
    http.empty(204)
  })
}
