// The route by which an archivist checks that a video is still the one that was uploaded.
import error
import server/http
import server/verbs { Verbs }
import ./access { Archivist, check_archivist }
import ./catalog { FileView, view }
import ./damage { Outcome }
import ./state { database }

pub fn add_routes(edit router: http.Router<Text>) {
  // A check yields after every chunk, and any limit on its CPU time would limit a video's size.
  router.any_cpu(unlimited => {
    unlimited.with(http.Options { time_limit: 48h }, group => {
      group.write("POST /files/:id/check", check)
    })
  })
}

// It reads the video each time, even if the request repeats an idempotency key.
fn check(archivist: Archivist, id: Str) -> FileView {
  // An upload or another check may be recorded while this one is reading. If they disagree, this
  // one may have read an older copy, so it starts again.
  loop {
    file = error.found(database.state().files.get(id))
    outcome = damage.examine(id, file.video)
    if record(archivist, id, file.checks.revision, outcome) is some(described) { return described }
  }
}

// Returns none, with nothing saved, if the outcome disagrees with one that's newer than the
// revision `began_at`. It doesn't look at the disk, so no error can follow the save.
fn record(archivist: Archivist, id: Str, began_at: Int, outcome: Outcome) -> FileView? {
  database.change(archivist.caller, (state, tx) => {
    check_archivist(tx)
    var file = error.found(state.files.get(id))
    if not file.checks.note_check(began_at, outcome.has_passed, tx.now) { return none }
    state.files.put(id, file)
    if not outcome.has_passed {
      state.failed_checks.put(id, (state.failed_checks.get(id) else 0) + 1)
      tx.log_after_commit("damaged video: {id} failed its check")
    }

    some(view(state, id, file, outcome.is_damaged))
  })
}
