// What the downloads of a passage and of a pull share. Once either has begun, it arrives right or
// breaks off short of its length.
import error
import io
import server/http { BodyWriter }
import server/saved_state
import ./frames { Span }
import ./state { FailureCounts, State, database }

// Call this before looking at any video, and keep the counts for `finish`.
pub fn failure_counts() -> FailureCounts { copy database.state().failed_checks }

// A video that fails after this breaks the download off. Before it, the download would be refused,
// though another source may hold the footage.
pub fn send_status(edit to: BodyWriter) { to.add_now([]) }

// Passes each chunk of the video's range to `add`, once the status has been sent. It fails if the
// video is written to meanwhile.
pub fn write_range(
  edit to: BodyWriter,
  video: io.File,
  bytes: Span,
  add: fn(edit BodyWriter, [u8]) fails error.Error,
) {
  video.fail_if_changed(() => {
    if to.size_so_far == 0 { send_status(edit to) }
    video.read_with(at: bytes.start, max_bytes: bytes.size(), chunk => add(edit to, chunk))
  })
}

// Adds the last bytes of the body, unless any of the files has failed a check since `failed_before`
// was counted.
pub fn finish(edit to: BodyWriter, ending: [u8], files: [Text], failed_before: FailureCounts) {
  require not ending.is_empty()
  claim before BodyWriter.add(_, _) {
    last saved_state.Database<State>.state returned state
      and every id in files { state.failed_checks.row(id) == failed_before.row(id) }
  }

  // A slow client may hold this up for hours, so the very last byte waits until it's over.
  last = ending.size - 1
  to.add_now(ending[..last])
  state = database.state()
  if files.first_where(id => state.failed_checks.get(id) != failed_before.get(id)) is some(id) {
    fail error.other("video {id} failed a check during the download")
  }

  to.add(ending[last..])
}
