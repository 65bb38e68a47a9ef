// Keeps a passage or a pull from arriving whole if a file that it's from fails a check meanwhile.
import error
import server/http { BodyWriter }
import server/saved_state
import ./state { FailureCounts, State, database }

pub type Download { failed_before: FailureCounts }

// Call this before looking at any video.
pub fn Download.begin() -> Download {
  Download { failed_before: copy database.state().failed_checks }
}

// Adds the last bytes of the body, unless any of the files has failed a check since it began.
pub fn Download.finish(self, edit to: BodyWriter, ending: [u8], files: [Text]) {
  require not ending.is_empty()
  claim before BodyWriter.add(_, _) {
    last saved_state.Database<State>.state returned state
      and every id in files { state.failed_checks.row(id) == @failed_before.row(id) }
  }

  // A slow client may hold this up for hours, so the very last byte waits until it's over.
  last = ending.size - 1
  to.add_now(ending[..last])
  state = database.state()
  if files.first_where(id => state.failed_checks.get(id) != @failed_before.get(id)) is some(id) {
    fail error.other("video {id} failed a check during the download")
  }

  to.add(ending[last..])
}
