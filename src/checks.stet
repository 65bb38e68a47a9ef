// What the archive remembers of the checks of one file's video.
import server/store

pub type Checks {
  pub readonly last_at: Moment? = none,

  // This is set from a failed check until one passes, or the video is uploaded again.
  pub readonly has_failed: Bool = false,

  // This goes up with each check and upload, so a check can tell that one came while it was
  // reading.
  pub readonly revision: Int = 0,
}

pub Checks is store.Row

pub fn Checks.new() -> Checks { Checks {} }

// `began_at` is the revision from before the check opened the video. Returns false, with nothing
// noted, if the check has to be made again.
pub fn Checks.note_check(edit self, began_at: Int, has_passed: Bool, now: Moment) -> Bool {
  claim if result {
    @has_failed == not has_passed and @last_at == some(now) and @revision > old @revision
  } else {
    self == old self
  }

  claim if began_at == old @revision { result }

  // A check that may have read an older copy neither condemns the newer one nor clears it.
  claim if began_at != old @revision { @has_failed == old @has_failed }

  if began_at != @revision and has_passed == @has_failed { return false }
  self = Checks { last_at: now, has_failed: not has_passed, revision: @revision + 1 }
  true
}

// Call this once the upload's bytes are in place.
pub fn Checks.note_upload(edit self) {
  claim not @has_failed and @last_at == old @last_at and @revision > old @revision

  self = Checks { ..self, has_failed: false, revision: @revision + 1 }
}
