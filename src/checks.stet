// What the archive remembers of the checks of one file's video.

// `has_failed` is set from a failed check until one passes, or the video is uploaded again.
pub data Checks { last_at: Moment? = none, has_failed: Bool = false }

pub fn Checks.note_check(edit self, has_passed: Bool, at: Moment) {
  (@last_at, @has_failed) = (at, not has_passed)
}

pub fn Checks.note_upload(edit self) { @has_failed = false }
