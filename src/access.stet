// Who may do what. Everyone who's signed in may see the whole archive.
import error
import json { Json }
import server/http
import server/saved_state { Tx }
import server/verbs

// Each role includes the ones before it.
pub table Role | level: Int {
  producer     | 0
  archivist    | 1
  admin        | 2
}

pub Role is Json

// A handler's first parameter is one of these, or a plain `SignedIn` if producers may call it.
pub type Archivist = verbs.HasRole<Text, 1>
pub type Admin = http.Staff<Text>

// Call this in each change to the archive, whose rules go by the role that the caller has by then.
pub fn check_archivist(tx: Tx) {
  claim succeeds == (tx.role >= Role.archivist.level)

  if tx.role < Role.archivist.level { fail error.forbidden() }
}
