// The route by which an archivist flags a source as a copy of a camera tape.
import error
import json { Json }
import server/http { Request, Response }
import server/verbs { Verbs }
import ./access { Archivist, check_archivist }
import ./catalog { view }
import ./damage
import ./state { File, database }

pub fn add_routes(edit router: http.Router<Text>) { router.write("PUT /files/:id/dub", set_dub) }

data DubFlag is Json { is_dub: Bool }

fn set_dub(archivist: Archivist, request: Request, id: Str, flag: DubFlag) -> Response {
  is_damaged = error.found(damage.is_damaged(id))
  database.write(request, archivist.caller, (state, tx) => {
    check_archivist(tx)
    file = File { ..error.found(state.files.get(id)), is_dub: flag.is_dub }
    if file.kind is not :source {
      fail error.conflict("Only a source can be a dub.", code: "not_a_source")
    }

    state.files.put(id, file)
    http.json_of(200, view(state, id, file, is_damaged))
  })
}
