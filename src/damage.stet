// Judges whether a file is sound or damaged, by its video on the disk and by its checks.
import codec
import error
import io
import sha256
import tasks
import server/saved_state
import ./state { State, Video, database }
import ./videos

// A shortage of open files says nothing about any video, so no verdict may rest on one.
spec fn had_enough_open_files() -> Bool {
  (every io.stat(_) failed e { e.reason is not :too_many })
    and every io.open(_) failed e { e.reason is not :too_many }
}

// The definition of damage: the file has failed a check, or its video is missing or isn't the size
// that was uploaded.
fn counts_as_damaged(id: Str, uploaded: Video, has_failed_check: Bool) -> Bool {
  claim if succeeds { had_enough_open_files() }

  has_failed_check or not (videos.look_up(id) is some(found) and fits(found, uploaded))
}

fn fits(found: io.Stat, video: Video) -> Bool { found.kind is :file and found.size == video.size }

// Returns none if the archive has no such file.
pub fn is_damaged(id: Str) -> Bool? {
  claim if succeeds { had_enough_open_files() }

  file = try database.state().files.get(id)
  if not counts_as_damaged(id, file.video, file.checks.has_failed) { return false }

  // The file may have been removed since it was looked up.
  if database.state().files.has(id) { true } else { none }
}

// Returns those of the files that are damaged or have been removed.
pub fn unsound_among(ids: [Text]) -> Set<Text> {
  var unsound = Set<Text>()
  for id in ids {
    take_turns()
    if is_damaged(id) != some(false) { unsound.add(id) }
  }

  unsound
}

// The same, among all of the archive's files.
pub fn unsound_files() -> Set<Text> { unsound_among(database.state().files.all().keys()) }

// Lets other requests run during long work, and fails if this one has been canceled.
fn take_turns() {
  if not tasks.yield_now() { fail error.stopped("The request was stopped.") }
}

pub type Opened = sound(io.File) | damaged | no_such_file

// Opens a file's video for a download, unless the file is damaged. The hash isn't checked, since
// that would read up to a terabyte for each request.
pub fn open_if_sound(id: Str) -> Opened {
  claim if succeeds { had_enough_open_files() }
  claim if succeeds and result is :sound(_) {
    last saved_state.Database<State>.state returned state
      and state.files.get(id) is some(file)
      and not file.checks.has_failed
      and last io.File.stat returned on_disk
      and on_disk.size == file.video.size
  }

  file = database.state().files.get(id) else return :no_such_file
  if file.checks.has_failed {
    Log.line("damaged video: {id} failed its last check")
    return :damaged
  }

  video = videos.open(id) else {
    // The file may have been removed since it was looked up.
    if not database.state().files.has(id) { return :no_such_file }
    Log.line("damaged video: {id} is missing")
    return :damaged
  }

  found = video.stat()
  if not fits(found, file.video) {
    Log.line("damaged video: {id} has {found.size} bytes, and should have {file.video.size}")
    return :damaged
  }

  :sound(video)
}

// The error for a download from a damaged file.
pub fn refusal() -> error.Error {
  error.with_client_message(
    error.new(500, code: "damaged_video"),
    "The archive's copy of this video is damaged, and has to be restored or uploaded again.",
  )
}

// A video that passes may have been lost since it was opened, and its file is then still damaged.
pub data Outcome { has_passed: Bool, is_damaged: Bool }

// Reads all of the file's video, to see whether it's the one that was uploaded. This only fails for
// a reason that says nothing about the video.
pub fn examine(id: Str, uploaded: Video) -> Outcome {
  claim if succeeds { had_enough_open_files() }

  has_passed = is_intact(id, uploaded) catch io.Error(e) {
    if e.reason is :too_many or tasks.is_canceled() { fail e }
    Log.line("couldn't read video {id}: {e}")
    false
  }

  Outcome {
    has_passed,
    is_damaged: counts_as_damaged(id, uploaded, has_failed_check: not has_passed),
  }
}

fn is_intact(id: Str, uploaded: Video) -> Bool {
  video = videos.open(id) else return false
  if not fits(video.stat(), uploaded) { return false }

  var hash = sha256.Sha256.new()
  video.read_with(chunk => {
    hash.add(chunk)
    take_turns()
  })

  codec.hex(hash.digest()) == uploaded.sha256
}
